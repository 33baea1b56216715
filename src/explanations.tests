import ./machine
import ./parser
import ./runs

const services = "service Mail \{ send(to, body)\nquit() }\nservice Sms \{ send(to, body)\nping() }"

// Runs a scenario whose setup has `;` for each line break, and begins on line 1.
fn outcome_of(setup: Str) -> Outcome {
  program = parser.parse("scenario \"s\" \{ {setup.replace(";", "\n")} }\n{services}")
  var found = List<Outcome>()
  runs.visit_selected(
    program,
    runs.Selection {},
    run => found.push(machine.perform(program, run, 100_000)),
  )
  found[0]
}

fn surprise_in(setup: Str) -> List<Text> { outcome_of(setup).stop?.problem.details else [] }

test "the closest expectation has the fewest wrong arguments" {
  setup =
    `expect Mail.send("bo", {n: 2}); expect Mail.send("ann", {n: 1}); Mail.send("ann", {n: 3})`
  expect outcome_of(setup).stop?.problem.summary == `surprising call: Mail.send("ann", {n: 3})`
  expect surprise_in(setup) == [
    `closest expectation: Mail.send("ann", {n: 1}) once (line 2)`,
    "  body.n: expected 1, got 3",
  ]
}

// Returns the line of the closest of two expectations.
fn closest_line(first: Str, second: Str, call: Str) -> Str {
  if surprise_in("{first}; {second}; {call}")[0].ends_with("(line 1)") { "first" } else { "second" }
}

test "which expectation is closest doesn't depend on where it's declared" {
  (near, far, call) = each(
    (`allow Mail.send(1, 2)`, `expect Sms.send(3, 4)`, `Mail.send(3, 4)`),
    (`allow Mail.quit()`, `expect Sms.ping()`, `Mail.send(3, 4)`),
    (`allow Mail.send(1, [1, 0])`, `expect Mail.send(1, [0, 0])`, `Mail.send(1, [1, 1])`),
    (
      `allow Mail.send([0, 1], [1, 0])`,
      `expect Mail.send([0, 0], [1, 0])`,
      `Mail.send([1, 1], [1, 1])`,
    ),
    (`allow Mail.send("ann", 1)`, `expect Mail.send("bo", 1)`, `Mail.send("anne", 1)`),
    (`expect Mail.send(1, 1)`, `allow Mail.send(1, 2)`, `Mail.send(1, 3)`),
    (`allow Mail.send(0, 0)`, `expect Mail.send(1, 2) never`, `Mail.send(1, 3)`),
    (`expect Mail.send(1, any) never`, `expect Mail.send(1, 3)`, `Mail.send(1, 3)`),
  )
  expect closest_line(near, far, call) == "first" and closest_line(far, near, call) == "second"
}

test "an expectation that has room is closer than one that's full" {
  setup = `expect Mail.send(1, 1); allow Mail.send(1, 2); Mail.send(1, 1); Mail.send(1, 3)`
  expect surprise_in(setup)[0]
    == "closest expectation: Mail.send(1, 2) any number of times (line 2)"
}

test "each kind of surprise has its reason" {
  expect surprise_in("Mail.quit()") == ["no call had been expected or allowed"]
  expect surprise_in("allow Sms.ping(); Mail.quit()")[1] == "  nothing was expected of Mail.quit"
  expect surprise_in("expect Mail.quit() never; Mail.quit()")[1] == "  it forbids this call"
  expect surprise_in("expect Sms.send(any, 0); Sms.send(1, 0); Sms.send(2, 0)")[1]
    == "  one too many: it has already been called once, last by Sms.send(1, 0) on line 2"
  expect surprise_in(`in order { expect Sms.ping(); expect Mail.quit() }; Mail.quit()`)[1]
    == "  too early: it has to wait for Sms.ping() once (line 1)"
  expect surprise_in(
    `in order { allow Sms.ping(); expect Mail.quit() }; Mail.quit(); Sms.ping()`
  )[1] == "  too late: its sequence has moved on to Mail.quit() once (line 2)"
}

test "a `never` that's fitted, of another operation or beside an allowance has the usual reason" {
  ban = `expect Mail.send("boss@x.org", any) never`
  heading = `closest expectation: Mail.send("boss@x.org", any) never (line 1)`
  expect surprise_in(ban + `; Mail.send("boss@x.org", "hi")`) == [heading, "  it forbids this call"]
  expect surprise_in(ban + `; Mail.quit()`) == [heading, "  nothing was expected of Mail.quit"]
  expect surprise_in(ban + `; allow Mail.send("bob@x.org", any); Mail.send("ann@x.org", "hi")`) == [
    `closest expectation: Mail.send("bob@x.org", any) any number of times (line 2)`,
    `  to: expected "bob@x.org", got "ann@x.org"`,
  ]
}

test describe_count {
  Count { least: 0, most: none } => "any number of times"
  Count { least: 2, most: none } => "at least twice"
  Count { least: 0, most: 0 }    => "never"
  Count { least: 3, most: 3 }    => "3 times"
  Count { least: 0, most: 1 }    => "at most once"
  Count { least: 1, most: 2 }    => "1 to 2 times"
}

fn outstanding_in(setup: Str) -> List<Text> {
  outstanding(outcome_of(setup)).flat_map(problem => [problem.summary] + problem.details)
}

test "an outstanding expectation says how often it was called" {
  expect outstanding_in("expect Sms.ping(); expect Mail.quit() at least 2; Mail.quit()") == [
    "outstanding: Sms.ping() once (line 1), which got no calls",
    "outstanding: Mail.quit() at least twice (line 2), which got only 1 call",
  ]
  expect outstanding_in("expect Sms.ping(); check false")
    == ["outstanding when it stopped: Sms.ping() once (line 1), which got no calls"]
}

test "an outstanding expectation names the call that came closest" {
  expect outstanding_in(
    "allow Sms.send(any, any); expect Sms.send(1, 2); Sms.send(0, 0); Sms.send(1, 3)"
  )[1..] == ["closest call: Sms.send(1, 3) on line 4", "  body: expected 2, got 3"]
  expect outstanding_in("expect Sms.send(any, any); expect Sms.send(1, 2); Sms.send(1, 2)")[2]
    == "  it fits, but went to Sms.send(any, any) once (line 1)"
  expect outstanding_in("allow Sms.ping(); Sms.ping(); expect Sms.ping()")[2]
    == "  it fits, but was made before this expectation was declared"
}

test "long lists of expectations and calls are cut short" {
  setup =
    `for n in range(0, 25) { expect Sms.send(n, 0) }; for n in range(0, 11) { Sms.send(n, 0) }`
  expect outstanding_in(setup).last() == "... and 4 more outstanding"
  expect calls_taken(outcome_of(setup).ledger)[..2]
    == ["... 1 earlier call", "Sms.send(1, 0) satisfied line 1"]
}

test "twelve differences are closer than forty" {
  far = "expect Mail.send(1, range(100, 140))"
  near = "expect Mail.send(1, range(0, 28) + range(200, 212))"
  expect closest_line(far, near, "Mail.send(1, range(0, 40))") == "second"
}

test "a text that's more alike is closer inside a record too" {
  far = `expect Mail.send(1, {cc: "bo@example.org"})`
  near = `expect Mail.send(1, {cc: "ann@example.com"})`
  expect closest_line(far, near, `Mail.send(1, {cc: "anne@example.com"})`) == "second"
}

fn reasons_for(check: Str) -> List<Text> {
  outcome_of("check {check}").stop?.problem.details else []
}

test "one item more or fewer than a list pattern is one difference" {
  ids = `[{id: 1, ..}, {id: 2, ..}, {id: 3, ..}]`
  expect reasons_for(`[{id: 0}, {id: 1}, {id: 2}, {id: 3}] matches ` + ids) == [
    "expected: {ids}",
    `     got: [{id: 0}, {id: 1}, {id: 2}, {id: 3}]`,
    `[0]: unexpected {id: 0}`,
  ]
  expect reasons_for(`{tags: ["a", "c", 7]} matches {tags: ["a", contains "b", "c", > 5]}`)[2..]
    == [`.tags[1]: missing, expected contains "b"`]
}

test "one item more counts as one difference in choosing the closest" {
  setup = "allow Sms.send([0, 1, 8, 9, > 3], 0); allow Sms.send([1, 2, 3, > 3], 0)"
  expect surprise_in("{setup}; Sms.send([0, 1, 2, 3, 4], 0)") == [
    "closest expectation: Sms.send([1, 2, 3, > 3], 0) any number of times (line 2)",
    "  to[0]: unexpected 0",
  ]
}

test "a list pattern that's open, or whose other items don't all fit, is compared by position" {
  expect reasons_for("[0, 1, 2] matches [1, 2, ..]")[2..]
    == ["[0]: expected 1, got 0", "[1]: expected 2, got 1"]
  expect reasons_for("[0, 1, 2] matches [1, > 5]")[2..]
    == ["[0]: expected 1, got 0", "[1]: expected > 5, got 1", "[2]: unexpected 2"]
}

test "unequal texts that may look equal have their first difference spelled out" {
  expect reasons_for(`"Jos\u{e9}" == "Jose\u{301}"`) == [
    "expected \"Jose\u{301}\", got \"Jos\u{e9}\""
      + ` (first difference: expected \u{65}, got \u{e9})`,
  ]
  expect reasons_for(`{name: "Jose\u{301}"} == {name: "Jose"}`) == [
    `expected: {name: "Jose"}`,
    "     got: \{name: \"Jose\u{301}\"}",
    ".name: expected \"Jose\", got \"Jose\u{301}\""
      + ` (first difference: expected nothing, got \u{301})`,
  ]
  expect surprise_in(`allow Mail.send("ann@x.org", 0); Mail.send("\u{430}nn@x.org", 0)`)[1..] == [
    "  to: expected \"ann@x.org\", got \"\u{430}nn@x.org\""
      + ` (first difference: expected \u{61}, got \u{430})`,
  ]
}

test "texts that differ in ASCII, fields' names and `text()` get no note on a character" {
  expect reasons_for(`"caf\u{e9} 1" == "caf\u{e9} 2"`)
    == ["expected \"caf\u{e9} 2\", got \"caf\u{e9} 1\""]
  expect reasons_for(`{"\u{e9}": 1} == {"e\u{301}": 1}`)[2..]
    == ["[\"e\u{301}\"]: missing, expected 1", "[\"\u{e9}\"]: unexpected 1"]
  expect outcome_of(`check size(text(["e\u{301}"])) == 6`).is_pass()
}

// Characters of each width, with some that share their first bytes, and those on each side of the
// end of ASCII.
table Letter | code: Str | is_ascii: Bool {
  e          | "65"      | true
  line_feed  | "a"       | true
  delete     | "7f"      | true
  padding    | "80"      | false
  e_grave    | "e8"      | false
  e_acute    | "e9"      | false
  accent     | "301"     | false
  euro       | "20ac"    | false
  grin       | "1f600"   | false
  beam       | "1f601"   | false
}

type Letters = List<Letter> where it.size <= 3

fn escaped(letter: Letter?) -> Text {
  if letter is some(known) { "\\u\{{known.code}}" } else { "nothing" }
}

fn text_source(start: Str, letters: [Letter]) -> Text {
  "\"{start}{letters.map(letter => escaped(letter)).join("")}\""
}

// Each way for a report to say that the text GOT isn't the text WANTED.
const comparisons: List<Text> = [
  `check GOT == WANTED`,
  `check GOT matches WANTED`,
  `check [1, GOT, 2] == [1, WANTED, 2]`,
  `check {a: [GOT, 1]} matches {a: [WANTED, any], ..}`,
  `allow Sms.ping() fails GOT; check Sms.ping() fails WANTED`,
  `allow Sms.send(1, WANTED); Sms.send(1, GOT)`,
  `expect Sms.send({a: WANTED}, 1); allow Sms.send(any, any); Sms.send({a: GOT}, 1)`,
]

test "any report of unequal texts names their first difference, just if it's outside ASCII" (
  wanted: Letters,
  got: Letters,
  shared: Letter,
) {
  if wanted == got { return }
  var first = 0
  while wanted.get(first) == got.get(first) { first += 1 }
  is_ascii = [wanted.get(first), got.get(first)].all(letter => letter?.is_ascii else true)
  note = " (first difference: expected {escaped(wanted.get(first))}, got {escaped(got.get(first))})"

  // Long texts are worded in another way.
  for repeats in [0, 1, 36, 200] {
    start = escaped(shared).repeat(repeats)
    for comparison in comparisons {
      setup = comparison
        .replace("WANTED", text_source(start, wanted))
        .replace("GOT", text_source(start, got))
      outcome = outcome_of(setup)
      details = (outcome.stop?.problem else outstanding(outcome)[0]).details
      expect details.count(line => line.contains("first difference"))
        == if is_ascii { 0 } else { 1 }
      expect is_ascii or details[details.size - 1].ends_with(note)
    }
  }
}
