#!/bin/sh
# Checks that a report's work is bounded as a whole. Each shape of large value is put in every
# argument of a call, which is then explained once as a surprise, and once for ten expectations.
# Each takes a few seconds, and minutes if a limit starts again for each argument or expectation.
set -eu

# Usage: expect_quick TITLE < SETUP THAT DECLARES `wanted` AND `got`
expect_quick() {
  cat > report.scn <<END
service S { f(a, b, c, d) }
scenario "$1" {
  $(cat)
  scenario "a surprise" {
    expect S.f(wanted, wanted, wanted, wanted)
    S.f(got, got, got, got)
  }
  scenario "outstanding" {
    allow S.f(any, any, any, any)
    S.f(got, got, got, got)
    for i in range(0, 10) { expect S.f(wanted, wanted, wanted, wanted) }
  }
}
END
  timeout 60 "$PROGRAM" report.scn > out 2>&1 || true
  explained=$(grep -c '^ *d[.[]' out || true)
  if [ "$(tail -n 1 out)" != '0 passed, 2 failed' ] || [ "$explained" -lt 11 ]; then
    echo "$1: expected the last argument explained 11 times within 60 seconds, but got:"
    head -c 2000 out
    exit 1
  fi
}

expect_quick 'lists with nothing in common' <<END
  let wanted = range(0, 4000000)
  let got = range(4000000, 8000000)
END

# Usage: deep_in WRAPPER, which has @ for the value that it wraps
deep_in() {
  cat <<END
  let got = range(0, 4000000)
  let wanted = got + [1]
  for i in range(0, 190) {
    got = $(echo "$1" | sed 's/@/got/')
    wanted = $(echo "$1" | sed 's/@/wanted/')
  }
END
}

deep_in '[0, @]' | expect_quick 'deep lists'
deep_in "{$(head -c 160 /dev/zero | tr '\0' n): @}" | expect_quick 'deep records with long names'
