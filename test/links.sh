#!/bin/sh
# Tests real links, and that the built program's limits keep it from reading through them.
set -eu

mkdir specs outside
echo 'scenario "inside" {}' > specs/a.scn
echo 'scenario "outside" { check false }' > outside/b.scn

# Usage: expect_run CODE TOTALS LINKS-REPORTED OPERAND...
expect_run() {
  expected="$1; $2; $3"
  shift 3
  code=0
  timeout 30 "$PROGRAM" "$@" > out 2> err || code=$?
  reported=$(sed -n "s/^scenario: \(.*\): a link isn't searched unless it's named\$/\1/p" err)
  got="$code; $(tail -n 1 out); $reported"
  if [ "$got" != "$expected" ]; then
    echo "$* with $(ls -l specs): expected '$expected', but got '$got': $(cat err)"
    exit 1
  fi
}

one_bad="1 passed, 0 failed, 1 file couldn't be run"

# What's outside can't be looked at, so even a plain file there isn't known to be one.
mkfifo specs/pipe
for target in ../outside "$PWD/outside" ../outside/b.scn . .. pipe gone link; do
  ln -s "$target" specs/link
  expect_run 2 "$one_bad" '"specs/link"' specs
  rm specs/link
done

for target in a.scn "$PWD/specs/a.scn"; do
  ln -s "$target" specs/link
  expect_run 0 '1 passed, 0 failed' '' specs
  rm specs/link
done

ln -s ../outside/b.scn specs/link.scn
expect_run 2 "$one_bad" '' specs
rm specs/link.scn

for link in specs/billing "$(printf 'specs/not\377utf8')"; do
  ln -s ../outside "$link"
  expect_run 1 '1 passed, 1 failed' '' specs "$link"
  expect_run 1 '1 passed, 1 failed' '' "$link/" specs/
  rm "$link"
done

ln -s ../outside "$(printf 'specs/two\nlines')"
expect_run 2 "$one_bad" '"specs/two\nlines"' specs
