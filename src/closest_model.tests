// Writes generated expectations and calls as a scenario, and compares what its report calls closest
// with a plain model of the order in NOTES.md.
import ./explanations
import ./machine
import ./outcomes { Outcome }
import ./parser
import ./runs

table Operation | service: Str | action: Str {
  mail_send     | "Mail"       | "send"
  mail_save     | "Mail"       | "save"
  sms_send      | "Sms"        | "send"
  sms_ping      | "Sms"        | "ping"
}

// Some share their beginnings or their ends.
type Person = ann | anne | joanne | bo

data Body { a: Bool, b: Bool }

// Each operation takes a person and a body, apart from a ping, which has no body.
data Sent { operation: Operation, to: Person, body: Body }

table Times | source: Str  | least: Int | most: Int {
  once      | ""           | 1          | 1
  twice     | "times 2"    | 2          | 2
  maybe     | "at most 1"  | 0          | 1
  often     | "at least 0" | 0          | 999
  banned    | "never"      | 0          | 0
}

// An argument is none for `any`. With `is_nested`, it begins a scenario inside the one before.
data Declared { operation: Operation, to: Person?, body: Body?, times: Times, is_nested: Bool }

type Declarations = List<Declared> where 1 <= it.size <= 8
type Calls = List<Sent> where it.size <= 8

data Wish { declared: Declared, line: Int, depth: Int, calls: Int = 0 }

fn Wish.is_short(self) -> Bool { @calls < @declared.times.least }

fn Wish.is_full(self) -> Bool { @calls == @declared.times.most }

fn Wish.is_ban(self) -> Bool { @declared.times is :banned }

fn Wish.fits(self, sent: Sent) -> Bool {
  @declared.operation == sent.operation and distance(@declared, sent).0 == 0
}

// Returns the wrong arguments, the differences in them, and the letters in common as a negative.
fn distance(declared: Declared, sent: Sent) -> (Int, Int, Int) {
  var wrong = 0, inside = 0, letters = 0
  if declared.to is some(to) and to != sent.to {
    wrong += 1
    inside += 1
    for size in 1..=min(to.name.size, sent.to.name.size) {
      if sent.to.name.starts_with(to.name.first_bytes(size)) { letters += 1 }
      if sent.to.name.ends_with(to.name.last_bytes(size)) { letters += 1 }
    }
  }

  pings = [declared.operation, sent.operation].count(operation => operation is :sms_ping)
  if pings == 1 { wrong += 1 }
  if pings == 0 and declared.body is some(body) and body != sent.body {
    wrong += 1
    inside += [body.a != sent.body.a, body.b != sent.body.b].count(differs => differs)
  }

  (wrong, inside, -letters)
}

// Keeps the wishes that have the least of something.
fn narrow(edit wishes: List<Wish>, measure: fn(Wish) -> Int) {
  least = wishes.map(wish => measure(wish)).min()
  wishes.retain(wish => measure(wish) == least)
}

fn prefer(edit wishes: List<Wish>, is_better: fn(Wish) -> Bool) {
  narrow(edit wishes, wish => if is_better(wish) { 0 } else { 1 })
}

fn closest_wish(take wishes: List<Wish>, sent: Sent) -> Wish {
  if wishes.first_where(wish => wish.is_ban() and wish.fits(sent)) is some(ban) { return ban }
  prefer(edit wishes, wish => wish.declared.operation == sent.operation)
  prefer(edit wishes, wish => {
    wish.declared.operation.service == sent.operation.service
      or wish.declared.operation.action == sent.operation.action
  })

  prefer(edit wishes, wish => not wish.is_ban())
  narrow(edit wishes, wish => distance(wish.declared, sent).0)
  narrow(edit wishes, wish => distance(wish.declared, sent).1)
  narrow(edit wishes, wish => distance(wish.declared, sent).2)
  prefer(edit wishes, wish => wish.is_short())
  prefer(edit wishes, wish => not wish.is_full())
  narrow(edit wishes, wish => -wish.depth)
  wishes[0]
}

fn taker(wishes: [Wish], sent: Sent) -> Int? {
  if wishes.any(wish => wish.is_ban() and wish.fits(sent)) { return none }
  open = wishes.filter(wish => wish.fits(sent) and not wish.is_full())
  line = try open.sorted_by(wish => (not wish.is_short(), -wish.depth, wish.line)).first()?.line
  line - 1
}

fn call_source(operation: Operation, to: Person?, body: Body?) -> Text {
  first = if to is some(person) { "\"{person.name}\"" } else { "any" }
  second = if body is some(fields) { "\{a: {fields.a}, b: {fields.b}}" } else { "any" }
  arguments = if operation is :sms_ping { first } else { "{first}, {second}" }
  "{operation.service}.{operation.action}({arguments})"
}

// A call that was taken, with its line and the line of the wish that took it.
data Made { sent: Sent, line: Int, taker_line: Int }

// A scenario with one expectation or call on each line, and what the model makes of it.
data Script { source: Text = "", wishes: List<Wish> = [], made: List<Made> = [] }

fn script_of(declarations: [Declared]) -> Script {
  var script = Script {}, depth = 0
  for index, declared in declarations {
    if declared.is_nested or index == 0 {
      script.source.add("scenario \"s\" \{ ")
      depth += 1
    }

    pattern = call_source(declared.operation, declared.to, declared.body)
    script.source.add("expect {pattern} {declared.times.source}\n")
    script.wishes.push(Wish { declared, line: index + 1, depth })
  }

  script
}

// Adds each of the calls that isn't a surprise.
fn Script.add_taken(edit self, calls: [Sent]) {
  for sent in calls {
    index = taker(@wishes, sent) else continue
    @wishes[index].calls += 1
    @made.push(Made { sent, line: @source.count("\n") + 1, taker_line: index + 1 })
    @source.add("{call_source(sent.operation, sent.to, sent.body)}\n")
  }
}

fn Script.outcome(self, last_line: Str) -> Outcome {
  closers = "}\n".repeat(@wishes[@wishes.size - 1].depth)
  outcome_of("{@source}{last_line}\n{closers}")
}

fn outcome_of(scenario: Str) -> Outcome {
  services = """
    service Mail \{ send(to, body)\nsave(to, body) }
    service Sms \{ send(to, body)\nping(to) }
    """
  program = parser.parse("{scenario}{services}")
  var found = List<Outcome>()
  runs.visit_selected(
    program,
    runs.Selection {},
    run => found.push(machine.perform(program, run, 100_000)),
  )
  found[0]
}

// Most ties are among expectations of one operation, so this gives them all the same one.
fn crowd(edit declarations: List<Declared>, edit calls: List<Sent>, operation: Operation) {
  for edit declared in declarations { declared.operation = operation }
  for edit sent in calls { sent.operation = operation }
}

test "a surprise names the closest expectation, and a true reason" (
  drawn: Declarations,
  earlier: Calls,
  sent: Sent,
  is_crowded: Bool,
) {
  var declarations: List<Declared> = drawn, calls: List<Sent> = earlier
  if is_crowded { crowd(edit declarations, edit calls, sent.operation) }
  var script = script_of(declarations)
  script.add_taken(calls + [sent, sent])
  if taker(script.wishes, sent) is not none { return }

  wish = closest_wish(script.wishes, sent)
  outcome = script.outcome(call_source(sent.operation, sent.to, sent.body))
  details = outcome.stop?.problem.details else []
  expect details[0].starts_with("closest expectation: ")
    and details[0].ends_with("(line {wish.line})")
  if wish.declared.operation != sent.operation {
    expect not declarations.any(declared => declared.operation == sent.operation)
    expect details[1].starts_with("  nothing was expected of ")
  } else if wish.fits(sent) {
    expect details[1].starts_with(if wish.is_ban() { "  it forbids" } else { "  one too many" })
  } else if wish.is_ban() {
    expect details[1..] == ["  it doesn't forbid this call, but nothing allows it"]
  } else {
    expect details[1..].count(line => line.contains(": expected ")) == details.size - 1
    expect details.size - 1 == distance(wish.declared, sent).1
  }
}

test "an outstanding expectation names the closest call that went elsewhere" (
  drawn: Declarations,
  earlier: Calls,
  is_crowded: Bool,
) {
  var declarations: List<Declared> = drawn, calls: List<Sent> = earlier
  if is_crowded { crowd(edit declarations, edit calls, :mail_send) }
  var script = script_of(declarations)
  script.add_taken(calls)

  owed = script.wishes.filter(wish => wish.is_short())
  problems = explanations.outstanding(script.outcome(""))
  expect problems.size == owed.size
  for index, wish in owed {
    expect problems[index].summary.contains("(line {wish.line})")
    others = script.made.filter(made => {
      made.sent.operation == wish.declared.operation and made.taker_line != wish.line
    })

    details = problems[index].details
    if others.sorted_by(made => distance(wish.declared, made.sent)).first() is some(made) {
      expect details[0].ends_with(" on line {made.line}")
      expect details[1].ends_with("(line {made.taker_line})") == wish.fits(made.sent)
    } else {
      expect details.is_empty()
    }
  }
}

// Ways to hold some texts in one argument.
table Holder | opener: Str       | closer: Str {
  list       | "["               | "]"
  open_list  | "["               | ", ..]"
  record     | "\{"              | "}"
  nested     | "\{inner: [1, \{" | "}]}"
}

// Holds 30 texts. The first few have a mark in place of some of their eight letters.
data Marked { texts: MarkedTexts, letters: MarkedLetters }

type MarkedTexts = Int where 1 <= it <= 30
type MarkedLetters = Int where 1 <= it <= 8
type Candidates = List<Marked> where 2 <= it.size <= 4

fn held(holder: Holder, marked: Int, letters: Int) -> Text {
  parts = List.filled_by(30, index => {
    name = if holder is :record | :nested { "n{index}: " } else { "" }
    marks = if index < marked { letters } else { 0 }
    "{name}\"{"x".repeat(8 - marks)}{"?".repeat(marks)}{index}\""
  })

  "{holder.opener}{parts.join(", ")}{holder.closer}"
}

test "the closest has the fewest differences and then the most alike texts, wherever they are" (
  holder: Holder,
  drawn: Candidates,
  is_tied: Bool,
) {
  candidates =
    drawn.map(each => if is_tied { Marked { ..each, texts: drawn[0].texts } } else { each })
  var source = "scenario \"s\" \{ "
  for each in candidates {
    source.add("expect Sms.ping({held(holder, each.texts, each.letters)})\n")
  }

  call = "Sms.ping({held(holder, 0, 0).replace(", ..", "")})"
  details = outcome_of("{source}{call}\n}\n").stop?.problem.details else []
  closest = candidates.find_min_by(each => (each.texts, each.letters)) else panic("there are two")
  expect details[0].ends_with("(line {closest + 1})")
}
