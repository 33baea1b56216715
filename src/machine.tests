import ./expressions
import ./parser
import ./runs
import ./statements
import ./token_reader { Reader }
import ./tokens { SourceError }

const functions = `
  fn double(n) = n * 2
  fn nothing() { return }
  fn first_even(numbers) {
    for n in numbers {
      while n % 2 == 0 { return n }
    }
    fail "no even number"
  }
  fn deeper(n) {
    if n == 0 { return 0 }
    return 1 + deeper(n - 1)
  }
  `

fn value_of(source: Str) -> Text {
  program = parser.parse(functions)
  var input = Reader(source), machine = Machine { program, meter: Meter(100_000) }
  expression = expressions.parse(edit input)
  machine.evaluate(expression).source() catch Mistake(mistake) { mistake.message }
}

test value_of {
  "1 + 2 * 3 - 4"                    => "3"
  "1_0 -3 - -2"                      => "9"
  "10 - 3 - 2"                       => "5"
  "-(1 + 2) * 3 % 5"                 => "-4"
  "1 +\n2\n+ 3"                      => "6"
  `"a" + "b"`                        => `"ab"`
  "[1] + [[2]]"                      => "[1, [2]]"
  `{a: 1, b: 2} + {a: 3, c: 4}`      => `{a: 3, b: 2, c: 4}`
  `{a: [5, {"b c": 6}]}.a[1]["b c"]` => "6"
  `{a: 1, b: 2} == {b: 2, a: 1}`     => "true"
  `1 == "1"`                         => "false"
  `"abc" contains "bc"`              => "true"
  `[[1]] contains [1]`               => "true"
  `{a: 1} contains "b"`              => "false"
  `"ab" < "b"`                       => "true"
  "true or false and false"          => "true"
  "not 1 == 2 and true"              => "true"
  "false and 1 / 0 == 1"             => "false"
  "true or 1 / 0 == 1"               => "true"
  "1 and true"                       => "needed true or false, but got 1"
  `1 + "a"`                          => "can't use `+` on 1 and \"a\""
  `1 < "a"`                          => "can't use `<` on 1 and \"a\""
  `{a: 1}.b`                         => `{a: 1} has no field "b"`
  "0" + "+1".repeat(20_000)          => "20000"
  "0" + "+1".repeat(60_000)          => "still running after 100,000 steps (--max-steps)"
}

// Runs statements, with `;` for each line break, and returns what they leave in x.
fn final_x(source: Str) -> Text {
  program = parser.parse(functions)
  var input = Reader("\{ {source.replace(";", "\n")} }")
  var machine = Machine { program, meter: Meter(100_000) }
  body = statements.block(edit input) catch SourceError(error) { return error.message }
  _ = machine.run_block(body) catch e {
    return match e {
      Mistake(mistake) => "line {machine.frame.line}: {mistake.message}"
      Raised(raised) => "line {machine.frame.line}: failed with {raised.value.source()}"
      Problem(problem) => problem.summary
      TooDeep(_) => "too deep"
    }
  }

  machine.variable("x").source()
}

test "variables and their parts can be assigned to" {
  expect final_x("let x = 1; x += 4; x -= 2") == "3"
  expect final_x(`let x = {a: [1, 2]}; x.a[1] += 5; x["b"] = 0`) == `{a: [1, 7], b: 0}`
  expect final_x("let x = [1]; let y = x; y[0] = 2") == "[1]"
  expect final_x(`let x = {}; x.a += 1`) == `line 2: {} has no field "a"`
  expect final_x("let x = 1; x + 1 = 2") == "only a variable or a part of one can be assigned to"
  expect final_x("let x = 1 x = 2") == "expected the end of the line, but found `x`"
}

test "the first true branch is taken" (n: u8) {
  source = "let x = {n};" + `if x < 5 { x = "a" } else if x < 9 { x = "b" }; else { x = "c" }`
  expect final_x(source) == if n < 5 { `"a"` } else if n < 9 { `"b"` } else { `"c"` }
}

test "loops can skip a round and stop early" {
  body = `if n == 2 { continue }; if n == 4 { break }; x += [n]`
  expect final_x("let x = []; for n in [1, 2, 3, 4, 5] \{ {body} }") == "[1, 3]"
  expect final_x("let x = []; let n = 0; while true \{ n += 1; {body} }") == "[1, 3]"
  expect final_x(`for x in 3 {}`) == "line 1: needed a list, but got 3"
  expect final_x(`while true {}`) == "line 1: still running after 100,000 steps (--max-steps)"
}

test "`try` catches what `fail` raises, and no mistake" {
  expect final_x(`let x = [1]; try { x += [2]; fail 3; x = 0 } catch e { x += [e] }`) == "[1, 2, 3]"
  expect final_x(`try { fail 1 } catch e {; fail e + 1 }`) == "line 2: failed with 2"
  expect final_x(`try { let x = 1 / 0 } catch e {}`) == "line 1: 1 / 0 divides by zero"
}

test "functions return values, and have their own variables" {
  expect value_of("[double(double(3)), nothing(), first_even([1, 4, 6])]") == "[12, none, 4]"
  expect final_x("let n = 1; let x = double(5) + n") == "11"
  expect final_x("let x = first_even([1])") == `line 7: failed with "no even number"`
}

test "catching a function's failure brings back the catcher's variables" {
  expect final_x(`let x = "a: "; try { double(first_even([])) } catch e { x += e }`)
    == `"a: no even number"`
}

test "recursion goes a thousand deep, and stops before the stack runs out" {
  expect value_of("deeper(1000)") == "1000"
  expect final_x("let x = deeper(-1)") == "too deep"
}

test "the built-in functions" {
  expect value_of(`[size("né"), size([1, 2, 3]), size({})]`) == "[2, 3, 0]"
  expect value_of(`[text("a"), text(["a", 1])]`) == `["a", "[\"a\", 1]"]`
  expect value_of(`[number("-12"), number("x")]`) == "[-12, none]"
  expect value_of(`keys({b: 1, a: 2})`) == `["b", "a"]`
  expect value_of("[range(2, 5), range(5, 2)]") == "[[2, 3, 4], []]"
  expect value_of(`[slice("éaéa", 1, 3), slice([1, 2, 3], 2, 3)]`) == `["aé", [3]]`
  expect value_of(`[split("a,,b", ","), split("né", "")]`) == `[["a", "", "b"], ["n", "é"]]`
  expect value_of(`join(["a", "b"], ", ")`) == `"a, b"`
  expect value_of(`[sorted([3, 1, 2]), sorted(["b", "a"])]`) == `[[1, 2, 3], ["a", "b"]]`
  expect value_of("[min(1, 2), min(2, 1), max(1, 2), max(2, 1)]") == "[1, 1, 2, 2]"
}

test "the built-in functions refuse what they can't do" {
  expect value_of("size(1)") == "needed a text, a list or a record, but got 1"
  expect value_of("slice([1], 1, 2)") == "[1] has no slice from 1 to 2"
  expect value_of(`join([1], "")`) == "needed a text, but got 1"
  expect value_of("slice(1, 0, 0)") == "needed a text or a list, but got 1"
  expect value_of("range(0, none)") == "needed a number, but got none"
  expect value_of("keys([])") == "needed a record, but got []"
  expect value_of("sorted([none, none])") == "can't use `<` on none and none"
  expect value_of("range(-9223372036854775807, 9223372036854775807)")
    == "a value holds more than 10,000,000 items and bytes"
}

fn outcomes_of(source: Str) -> List<Outcome> {
  program = parser.parse(source)
  var found = List<Outcome>()
  runs.visit_selected(program, runs.Selection {}, run => found.push(perform(program, run, 100_000)))
  found
}

fn verdicts(source: Str) -> List<Text> {
  outcomes_of(source).map(outcome => outcome.stop?.problem.summary else "pass")
}

test "each branch gets the setup above it, and nothing from its siblings" {
  source = `
    scenario "a" {
      let log = ["a"]
      scenario "b" {
        log += ["b"]
        scenario "c" {
          log += ["c"]
          check log == ["a", "b", "c"]
        }
        scenario "d" { while true {} }
        scenario "e" { check log == ["a", "b"] }
      }
      scenario "f" { check log == ["a"] }
    }
    `
  expect verdicts(source)
    == ["pass", "error: still running after 100,000 steps (--max-steps)", "pass", "pass"]
}

test "a failed check can't be caught" {
  expect verdicts(`scenario "a" { try { check false } catch e {} }`) == ["check failed"]
}

test "a stop is traced from the innermost call" {
  [outcome] = outcomes_of("fn f() \{\n fail 1\n}\nscenario \"a\" \{ f() }") else panic("one run")
  expect outcome.stop?.problem.summary == "uncaught failure: 1"
  expect outcome.stop?.trace
    == [Location { line: 2, function: "f" }, Location { line: 4, function: none }]
}

test "a row's cells are set before the setup, and a bad one spoils only its own run" {
  source = `
    scenario "a" {
      let base = 10
      scenario "b" {
        base += n
        check base == total
        examples {
          | n     | total    |
          | 1     | base + 1 |
          | 1 / 0 | 0        |
          | 2     | 13       |
          | 2     | 12       |
        }
      }
    }
    `
  expect verdicts(source) == ["pass", "error: 1 / 0 divides by zero", "check failed", "pass"]
}

// Returns what's said about a scenario that has just this check.
fn checked(check: Str) -> Text {
  [outcome] = outcomes_of("{functions}\nscenario \"s\" \{ check {check} }") else panic("one run")
  stop = outcome.stop else return "pass"
  ([stop.problem.summary] + stop.problem.details).join("; ").trim_prefix("check failed; ")
}

fn does_match(value: Str, pattern: Str) -> Bool { checked("{value} matches {pattern}") == "pass" }

test does_match {
  "none", "any"                      => true
  "4", "2 + 2"                       => true
  "4", "!= 4"                        => false
  "4", ">= 4"                        => true
  `"4"`, ">= 4"                      => false
  `"abc"`, `contains "b"`            => true
  "[1, 2]", "[1, any]"               => true
  "[1, 2]", "[any]"                  => false
  "[1, 2]", "[1, ..]"                => true
  "[1, 2]", "[2, ..]"                => false
  "[1]", "[1, any, ..]"              => false
  "[]", "[..]"                       => true
  "1", "[..]"                        => false
  `{a: 1, b: 2}`, `{b: > 1, a: 1}`   => true
  `{a: 1, b: 2}`, `{b: any}`         => false
  `{a: 1, b: [2]}`, `{b: [any], ..}` => true
  `{a: 1}`, `{b: any, ..}`           => false
}

test "a check can ask for a failure" {
  expect checked("first_even([]) fails") == "pass"
  expect checked(`first_even([]) fails contains "even"`) == "pass"
  expect checked("first_even([2]) fails") == "expected a failure, got 2"
  expect checked("first_even([]) fails 1")
    == `check failed: it's a different failure; expected 1, got "no even number"`
  expect checked("1 / 0 fails") == "error: 1 / 0 divides by zero"
}

test "a pattern that nothing could fit is a mistake" {
  expect checked("1 matches < [2]") == "error: needed a number or a text after `<`, but got [2]"
}

test "a failed comparison shows its values" {
  expect checked("double(2) == 5") == "expected 5, got 4"
  expect checked(`1 == 1 and "a" == "b" and 1 / 0 == 0`) == `expected "b", got "a"`
  expect checked("7 < 5") == "expected < 5, got 7"
  expect checked("[1] contains 2") == "expected contains 2, got [1]"
  expect checked("1 == 2 or 1 == 3") == "check failed"
  expect checked("1") == "error: needed true or false, but got 1"
}

// Leaves out the two lines that show the whole values.
fn differences_in(check: Str) -> List<Text> {
  checked(check).split_text("; ")[2..].map(line => "{line}")
}

test "differences are located inside lists and records" {
  expect checked("[1] == [2]") == "expected: [2];      got: [1]; [0]: expected 2, got 1"
  expect differences_in(`{a: [{b: 1}], "c d": 2} == {e: 3, a: [{b: 2}]}`)
    == [".e: missing, expected 3", ".a[0].b: expected 2, got 1", `["c d"]: unexpected 2`]
  expect differences_in("[0, 1, 2, 4, 5] == [1, 2, 3, 4, 5]")
    == ["[0]: unexpected 0", "[3]: missing, expected 3"]
  expect differences_in(`{a: [1, 2], b: 0} matches {a: [> 1], ..}`) == [".a[0]: unexpected 1"]
  expect differences_in(`{a: [1, 2], b: 0} matches {a: [> 2], ..}`)
    == [".a[0]: expected > 2, got 1", ".a[1]: unexpected 2"]
}

// Runs a scenario that may call S.f(n), and has `;` for each line break.
fn with_service(setup: Str) -> Text {
  source = "service S \{ f(n) }\nscenario \"s\" \{ {setup.replace(";", "\n")} }"
  [outcome] = outcomes_of(source) else panic("one run")
  if outcome.stop is some(stop) { return stop.problem.summary.cut_text(": S.f").0 }
  if outcome.is_pass() { "pass" } else { "outstanding" }
}

test "each way of writing a count allows just its numbers of calls" {
  (written, least, most) = each(
    ("expect S.f(1)", 1, 1),
    ("expect S.f(1) never", 0, 0),
    ("expect S.f(1) times 1 + 1", 2, 2),
    ("expect S.f(1) times 1 to 3", 1, 3),
    ("expect S.f(1) at least 2", 2, 99),
    ("expect S.f(1) at most 2", 0, 2),
    ("expect S.f(1) returns 1 then returns 2 then returns 3", 3, 3),
    ("allow S.f(1)", 0, 99),
  )
  calls = each(0..5)
  verdict = if calls < least {
    "outstanding"
  } else if calls > most {
    "surprising call"
  } else {
    "pass"
  }

  expect with_service("{written}; for n in range(0, {calls}) \{ S.f(1) }") == verdict
}

test "a count has to make sense" {
  expect with_service("expect S.f(1) times -1") == "error: needed a number of calls, but got -1"
  expect with_service("expect S.f(1) times 3 to 2") == "error: no count is from 3 to 2"
}

test "a stand-in gives its canned replies" {
  expect with_service("expect S.f(1); check S.f(1) == none") == "pass"
  expect with_service(
    `allow S.f(any); fails "busy"; then returns 2; check S.f(0) fails "busy"; check S.f(0) + S.f(0) == 4`
  ) == "pass"
  expect with_service("let n = 1; expect S.f(n) returns n; n = 2; check S.f(1) == 1") == "pass"
}

test "a surprising call can't be caught" {
  expect with_service("try \{ S.f(1) } catch e \{}") == "surprising call"
  expect with_service("check S.f(1) fails") == "surprising call"
}

test "an inner scenario overrides an outer allowance, and inherits its expectations" {
  outer = "allow S.f(any) returns 1; expect S.f(5); scenario \"t\" \{ allow S.f(any) returns 2"
  expect with_service(outer + "; S.f(5); check S.f(5) == 2 }") == "pass"
  expect with_service(outer + "; check S.f(4) == 2 }") == "outstanding"
}

// Returns which of the lists of arguments pass, if S.f is called with each in turn.
fn passing_orders(setup: Str, orders: [Str]) -> List<Str> {
  orders.filter(order => with_service("{setup}; for n in [{order}] \{ S.f(n) }") == "pass")
}

const orders_of_three: List<Str> = ["1,2,3", "1,3,2", "2,1,3", "2,3,1", "3,1,2", "3,2,1"]

test "only the expectations in a sequence are ordered" {
  expect passing_orders("for k in [1, 2, 3] \{ expect S.f(k) }", orders_of_three).size == 6
  expect passing_orders("in order \{ for k in [1, 2, 3] \{ expect S.f(k) } }", orders_of_three)
    == ["1,2,3"]
  expect passing_orders(
    `in order { expect S.f(1); expect S.f(2) }; in order { expect S.f(3) }`,
    orders_of_three,
  ) == ["1,2,3", "1,3,2", "3,1,2"]
}

test "a group within a sequence is met in any order" {
  setup = `in order { any order { expect S.f(1); expect S.f(2) }; expect S.f(3) }`
  expect passing_orders(setup, orders_of_three) == ["1,2,3", "2,1,3"]
}

test "a named sequence goes on where it left off" {
  setup =
    `in order "a" { expect S.f(3) }; in order "b" { expect S.f(2) }; in order "a" { expect S.f(1) }`
  expect passing_orders(setup, orders_of_three) == ["2,3,1", "3,1,2", "3,2,1"]
}

test "an optional step can be skipped, but not returned to" {
  setup = `in order { allow S.f(1); expect S.f(2) at least 1 }`
  expect passing_orders(setup, ["2", "1,1,2,2", "1,2,1", "2,1", "1"]) == ["2", "1,1,2,2"]
}

test "a sequence ends with its block, even if a failure left it" {
  setup = `try { in order { expect S.f(1); fail 0 } } catch e { expect S.f(2) }`
  expect passing_orders(setup, ["1,2", "2,1"]).size == 2
}

test "a function that reaches its end returns none" {
  expect verdicts("fn f() \{}\nscenario \"s\" \{ check not f() != none }") == ["pass"]
}

// Returns how many steps `measured` takes, after `setup`. Both have `;` for each line break.
fn steps_of(setup: Str, measured: Str) -> Int { steps_in("{setup}; {measured}") - steps_in(setup) }

fn steps_in(setup: Str, declarations: Str = "service S \{ f(x) }") -> Int {
  program = parser.parse("{declarations}\nscenario \"s\" \{ {setup.replace(";", "\n")} }")
  var machine = Machine { program, meter: Meter(1_000_000) }
  _ = machine.run_block(program.scenarios[0].setup)
  machine.meter.steps
}

const large_values = `
  let numbers = range(1, 1000)
  let early = [0] + numbers
  let late = numbers + [0]
  let later = numbers + [1]
  let long = join(split(slice(text(numbers), 0, 500), ""), ".") + "."
  let keyed = {}
  keyed[long] = 0
  `

// Returns the work of a statement in thousands of items and bytes, which each take 100 steps.
fn thousands_in(statement: Str) -> Int { steps_of(large_values, statement) / 100 }

test "a comparison counts the items and bytes that it looks at" {
  expect thousands_in("check late != later") == 1
  expect thousands_in("check [late, late] == [late, late]") == 2
  expect thousands_in("check early != late") == 0
  expect thousands_in("check late contains 0") == 1
  expect thousands_in("check early contains 0") == 0
  expect thousands_in("check long == long") == 1
  expect thousands_in("check long <= long") == 1
  expect thousands_in(`check long contains "."`) == 1
  expect thousands_in("check keyed == keyed") == 1
  expect thousands_in("check keyed contains long") == 1
}

test "sorting counts its comparisons" {
  shuffled = "let x = {List.filled_by(1000, n => n * 387 % 1000)}"

  // No sort can do it in fewer than log2(1000!) of them.
  expect steps_of(shuffled, "sorted(x)") >= 8529 / 10
}

// Returns the work of calling S.f, if nine expectations are tried before the one that takes it.
fn thousands_in_call(expectation: Str, argument: Str) -> Int {
  setup = "{large_values}; for n in range(0, 9) \{ {expectation} }; allow S.f(any)"
  steps_of(setup, "S.f({argument})") / 100
}

// The argument itself counts for one thousand.
test thousands_in_call {
  "allow S.f(later)", "late"               => 10
  "expect S.f(later) never", "late"        => 10
  "allow S.f([later, ..])", "[late]"       => 10
  `allow S.f({a: later, ..})`, `{a: late}` => 10
  "allow S.f(contains -1)", "late"         => 10
  "allow S.f(early)", "late"               => 1
  "allow S.f(late)", "late"                => 2
}

test "a call counts the expectations that it passes over" {
  expect steps_of("for n in range(0, 1000) \{ allow S.f(any) }", "S.f(1)") / 100 == 1
}

test "a very long name counts each time that it's handled" {
  (declarations, setup, times) = each(
    ("", "let NAME = 1; check NAME == 1", 2),
    ("", `in order "NAME" {}`, 1),
    ("", `check {NAME: 1} matches {NAME: any}`, 3),
    ("fn NAME() = 1", "NAME()", 1),
    ("fn f(NAME) = 1", "f(1)", 1),
    ("service S \{ f(NAME) }", "allow S.f(any)", 1),
    ("service S \{ NAME() }", "allow S.NAME(); S.NAME()", 3),
  )
  name = "n".repeat(1000)
  expect steps_in(setup.replace("NAME", name), declarations.replace("NAME", name)) / 100 == times
}

test "each operation counts what it reads and what it builds" {
  expect thousands_in("let x = late + late") == 2
  expect thousands_in("let x = long + long") == 2
  expect thousands_in("let x = keyed + keyed") == 1
  expect thousands_in("let x = keyed[long]") == 1
  expect thousands_in("late[0] = 1") == 1
  expect thousands_in("keyed.a = 1") == 1
  expect thousands_in("range(0, 1000)") == 1
  expect thousands_in("size(long)") == 1
  expect thousands_in("number(long)") == 1
  expect thousands_in("keys(keyed)") == 1
  expect thousands_in("slice(long, 0, 1)") == 1
  expect thousands_in(`split(long, "none")`) == 1
  expect thousands_in(`join([long], "")`) == 2
  expect thousands_in("check late matches (late)") == 1
}

test "sharing a value costs nothing more" {
  expect thousands_in("let x = [late, \{a: long}, size(late), slice(late, 0, 1)]") == 0
}

test "each part of a pattern counts when it's tried" {
  anys = List.filled(1000, "any").join(", ")
  setup = "let x = range(0, 1000); allow S.f([{anys}])"

  // The argument itself counts for one thousand.
  expect steps_of(setup, "S.f(x)") / 100 == 2
}

test "a call counts each further search of a sequence" {
  bans = `for n in range(0, 1000) { expect S.f(0) never }`
  slots = bans + `; in order { allow S.f(1) }; in order { expect S.f(1) }`

  // It passes over each slot, tries each `never`, and searches again for the one that's owed.
  expect steps_of(slots, "S.f(1)") / 100 == 3
}

test "lists of records are lined up whatever the order of their fields" {
  got = `[{id: 0, name: "z"}, {id: 1, name: "a"}, {id: 2, name: "b"}]`
  expect differences_in(got + ` == [{name: "a", id: 1}, {name: "b", id: 2}]`)
    == [`[0]: unexpected {id: 0, name: "z"}`]
}

test "the lowest number can be written" {
  expect checked("-9223372036854775807 - 1 == -9223372036854775808") == "pass"
}

test "any number reads back as a report shows it" (number: Int) {
  shown = Value.number(each(number, Int.min_value(), Int.max_value())).source()
  expect value_of(shown) == shown
}
