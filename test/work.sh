#!/bin/sh
# Checks that the step limit bounds a run's work. Each scenario does as much as it can in each step.
# They take up to a few seconds, and from ten times as long to hours if that work isn't counted.
set -eu

# Usage: expect_failure TITLE TEXT-THAT-THE-REPORT-HAS < SETUP
expect_failure() {
  {
    printf 'service S { f(x)\n g(x) }\nscenario "%s" {\n' "$1"
    cat
    printf '}\nscenario "after" { check true }\n'
  } > work.scn
  timeout 30 "$PROGRAM" --quiet work.scn > out 2>&1 || true
  if [ "$(tail -n 1 out)" != '1 passed, 1 failed' ] || ! grep -qF -- "$2" out; then
    echo "$1: expected '$2' within 30 seconds, but got: $(head -c 2000 out)"
    exit 1
  fi
}

expect_stop() { expect_failure "$1" 'still running after 10,000,000 steps'; }

# `long` is a text of 2 MB, and `wide` is a record that's large enough to hash the names it's given.
large_values='
  let long = "k"
  for i in range(0, 21) { long += long }
  let wide = {}
  for i in range(0, 30) { wide[text(i)] = 1 }
'

expect_stop 'a record with a long name in it' <<END
  $large_values
  let keyed = {}
  keyed[long] = 1
  keyed += wide
  wide.x = 1
  while true { check keyed != wide }
END

expect_stop 'sorting' <<END
  let numbers = []
  for i in range(0, 2000) { numbers += [i * 7919 % 2003] }
  for i in range(0, 8) { numbers += numbers }
  while true { sorted(numbers) }
END

expect_stop 'many large patterns' <<END
  let wanted = range(0, 100000) + [1]
  let sent = range(0, 100000) + [2]
  for i in range(0, 2000) { allow S.f(wanted) }
  allow S.f(any)
  while true { S.f(sent) }
END

expect_stop 'one call that would compare a trillion items' <<END
  let wanted = range(0, 3000000) + [1]
  for i in range(0, 400000) { expect S.f(wanted) never }
  S.f(range(0, 3000000) + [2])
END

expect_stop 'a pattern that looks for a long name' <<END
  $large_values
  allow S.f(contains long)
  allow S.f(any)
  while true { S.f(wide) }
END

expect_stop 'a sequence in each nested scenario' <<END
  for i in range(0, 20000) { allow S.g(1) }
  $(for _ in $(seq 90); do printf 'scenario "inner" {\n in order { allow S.f(any) }\n'; done)
  while true { S.f(1) }
  $(for _ in $(seq 90); do echo '}'; done)
END

name=$(head -c 500000 /dev/zero | tr '\0' n)
expect_stop 'a variable with a long name' <<END
  let $name = 1
  while true { $name += 1 }
END

# The report on a failure has to be quick too.
expect_failure 'large lists that differ far down' '[1][4000000]: missing, expected 1' <<END
  let got = range(0, 4000000)
  let wanted = got + [1]
  for i in range(0, 190) {
    got = [0, got]
    wanted = [0, wanted]
  }
  check got == wanted
END

expect_failure 'a surprise among many large patterns' 'a later one may be closer' <<END
  let wanted = range(0, 100000)
  for i in range(0, 20000) { allow S.f(wanted) }
  S.f([1])
END

expect_failure 'a large pattern that many calls missed' 'a later one may be closer' <<END
  expect S.f(range(0, 100000))
  allow S.f(any)
  for i in range(0, 20000) { S.f([i]) }
END

expect_failure 'a long pattern that many calls missed' 'closest call: S.f(0)' <<END
  expect S.f([$(seq -s , 50000), ..])
  allow S.f(any)
  for i in range(0, 100000) { S.f(i) }
END

expect_failure 'many list patterns that nearly fit one item later' 'a later one may be closer' <<END
  let large = range(0, 3000000)
  for i in range(0, 20000) { allow S.f([0, large, > 5]) }
  S.f([1, 0, large, 5])
END

expect_failure 'one item more than a large list pattern' '[0]: unexpected -1' <<END
  check [-1] + range(0, 50000) matches [$(seq -s , 0 49998), any]
END

# A search of this size is still complete, and so finds the last one.
expect_failure 'a surprise among many documents' 'x.version: expected 1999, got -1' <<END
  let page = text(range(0, 1000))
  for i in range(0, 2000) { expect S.f({id: i, version: i, page: page}) }
  S.f({id: 1999, version: -1, page: page})
END

expect_failure 'ten large expectations that one call missed' 'x[0]: missing, expected 0' <<END
  let wanted = range(0, 9000000)
  for i in range(0, 10) { expect S.f(wanted) }
  allow S.f(any)
  S.f(range(1, 9000001))
END
