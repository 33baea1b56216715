#!/bin/sh
# Runs large and runaway scenarios through the built program, each beside one that has to survive.
set -eu

# Usage: expect_totals FILE TOTALS [TEXT THAT THE REPORT HAS]
expect_totals() {
  echo 'scenario "survivor" { check true }' >> "$1"
  timeout 60 "$PROGRAM" --quiet "$1" > out 2>&1 || true
  if [ "$(tail -n 1 out)" != "$2" ] || ! grep -qF -- "${3:-$2}" out; then
    echo "$1: expected '$2' and '${3:-}', but got: $(head -c 2000 out)"
    exit 1
  fi
}

awk 'BEGIN {
  print "scenario \"rows\" {\n check a * 2 == b\n examples {\n | a | b |"
  for (i = 0; i < 100000; i++) print "|", i, "|", i * 2, "|"
  print "}\n}"
}' > rows.scn
expect_totals rows.scn '100001 passed, 0 failed'

cat > sequence.scn <<'END'
service S { f(x) }
scenario "a long sequence" {
  in order { for i in range(0, 5000) { expect S.f(i) } }
  for i in range(0, 5000) { S.f(i) }
}
scenario "many expectations that fit, but are out of turn" {
  in order {
    for i in range(0, 2000) { allow S.f(1) }
    expect S.f(1) times 5000
    for i in range(0, 2000) { expect S.f(1) }
  }
  for i in range(0, 7000) { S.f(1) }
}
END
expect_totals sequence.scn '3 passed, 0 failed'

cat > runaway.scn <<'END'
service S { f(x) }
fn forever(n) = 1 + forever(n)
scenario "runaway" {
  let x = "a"
  scenario "loop" { while true {} }
  scenario "recursion" { forever(1) }
  scenario "size" { while true { x += x } }
  scenario "nesting" { while true { x = [x] } }
  scenario "calls" {
    allow S.f(any)
    while true { S.f(x) }
  }
}
END
expect_totals runaway.scn '1 passed, 5 failed'

# The limits on blocks and on expressions are reached together, which takes the most stack.
awk 'BEGIN {
  printf "fn f() { "
  for (i = 0; i < 45; i++) printf "try { for n%d in [1] { ", i
  printf "return "
  for (i = 0; i < 45; i++) printf "size({a: "
  printf "f()"
  for (i = 0; i < 45; i++) printf "})"
  for (i = 0; i < 45; i++) printf " } } catch e {}"
  print " }\nscenario \"deep\" { f() }"
}' > stack.scn
expect_totals stack.scn '1 passed, 1 failed' 'calls are nested too deeply'

cat > long.scn <<'END'
scenario "long lists" { check range(0, 200000) == range(1, 200001) }
END
expect_totals long.scn '1 passed, 1 failed' '[200000]: missing, expected 200000'
