// Explains what went wrong between the calls that were made and those that were expected.
import ./closest { Found }
import ./differences
import ./efforts { Effort }
import ./outcomes { Outcome, Problem }
import ./patterns
import ./stand_ins { Call, Count, Expectation, Ledger }

const max_listed = 10

// The ledger has to be as it was when it refused the call.
pub fn surprise(ledger: Ledger, call: Call) -> Problem {
  summary = "surprising call: {describe_call(call)}"
  var searching = efforts.for_searches()
  found = closest.expectation_for(ledger.slots, call, edit searching)
    else return Problem { summary, details: ["no call had been expected or allowed"] }

  heading = "closest expectation: {describe(ledger.slots[found.index].expectation)}"
  Problem { summary, details: explained(found, heading, objections(ledger, found.index, call)) }
}

fn explained(found: Found, take heading: Text, reasons: [Text]) -> List<Text> {
  var lines = [heading] + outcomes.indented(reasons)
  if found.is_partial {
    lines.push("there was too much to compare, so a later one may be closer")
  }

  lines
}

// Says why a slot didn't take a call.
fn objections(ledger: Ledger, index: Size, call: Call) -> List<Text> {
  slot = ledger.slots[index]
  expectation = slot.expectation
  if expectation.operation != call.operation { return ["nothing was expected of {call.operation}"] }
  if not expectation.fits(call) {
    if expectation.is_ban() {
      return ["it doesn't forbid this call, but nothing allows it"]
    }

    var listing = efforts.for_listing()
    return argument_differences(expectation, call, edit listing)
  }

  if expectation.is_ban() { return ["it forbids this call"] }
  if slot.is_full() {
    last = ledger.log.last_where(entry => entry.slot == index) else panic("it has taken a call")
    latest = "{describe_call(last.call)} on line {last.call.line}"
    return ["one too many: it has already been called {times(slot.taken)}, last by {latest}"]
  }

  if ledger.find_awaited(index) is some(earlier) {
    return ["too early: it has to wait for {describe(ledger.slots[earlier].expectation)}"]
  }

  later = ledger.find_overtaker(index) else panic("nothing else makes a slot refuse a call")
  ["too late: its sequence has moved on to {describe(ledger.slots[later].expectation)}"]
}

// Returns a problem for each expectation that's still owed calls, up to a limit.
pub fn outstanding(outcome: Outcome) -> List<Problem> {
  ledger = outcome.ledger
  var problems = List<Problem>()
  var searching = efforts.for_searches(), listing = efforts.for_listing()
  for index, slot in ledger.slots {
    if not slot.is_owed() { continue }
    if problems.size == max_listed {
      more = ledger.slots[index..].count(each => each.is_owed())
      problems.push(Problem { summary: "... and {more} more outstanding" })
      break
    }

    got = if slot.taken == 0 { "no calls" } else { "only {slot.taken.with_noun("call", "calls")}" }
    unmet = "{describe(slot.expectation)}, which got {got}"

    // If the run stopped early, the call may just not have been reached.
    problems.push(
      if outcome.stop is none {
        details = near_miss(ledger, index, edit searching, edit listing)
        Problem { summary: "outstanding: {unmet}", details }
      } else {
        Problem { summary: "outstanding when it stopped: {unmet}" }
      }
    )
  }

  problems
}

// Finds the call that came closest to counting toward a slot, and says why it didn't.
fn near_miss(
  ledger: Ledger,
  index: Size,
  edit searching: Effort,
  edit listing: Effort,
) -> List<Text> {
  proved require index < ledger.slots.size and ledger.slots[index].is_owed()

  slot = ledger.slots[index]
  expectation = slot.expectation
  found = closest.call_for(ledger, index, edit searching) else return []
  entry = ledger.log[found.index]
  reasons: List<Text> = if not expectation.fits(entry.call) {
    argument_differences(expectation, entry.call, edit listing)
  } else if found.index < slot.since {
    ["it fits, but was made before this expectation was declared"]
  } else {
    ["it fits, but went to {describe(ledger.slots[entry.slot].expectation)}"]
  }

  explained(found, "closest call: {describe_call(entry.call)} on line {entry.call.line}", reasons)
}

// Lists the latest calls that the stand-ins took, with the expectation that took each.
pub fn calls_taken(ledger: Ledger) -> List<Text> {
  var lines = List<Text>()
  skipped = ledger.log.size - max_listed
  if skipped > 0 {
    lines.push("... {skipped.with_noun("earlier call", "earlier calls")}")
  }

  for entry in ledger.log.last_items(max_listed) {
    lines.push(
      "{describe_call(entry.call)} satisfied line {ledger.slots[entry.slot].expectation.line}"
    )
  }

  lines
}

// The call has to be of the expectation's operation.
fn argument_differences(expectation: Expectation, call: Call, edit effort: Effort) -> List<Text> {
  // These tell the reader how to make the call fit, so they're never about an expectation of zero
  // calls.
  proved require expectation.count.most != 0

  var lines = List<Text>()
  for index, pattern in expectation.arguments {
    name = expectation.parameters[index]
    lines.append(differences.list(name, pattern, call.arguments[index], edit effort))
  }

  lines
}

fn describe_call(call: Call) -> Text {
  "{call.operation}({call.arguments.map(argument => argument.brief()).join(", ")})"
}

fn describe(expectation: Expectation) -> Text {
  arguments = expectation.arguments.map(pattern => patterns.brief(pattern)).join(", ")
  "{expectation.operation}({arguments}) {describe_count(expectation.count)} (line {expectation.line})"
}

fn describe_count(count: Count) -> Text {
  match (count.least, count.most) {
    (0, none) => "any number of times"
    (least, none) => "at least {times(least)}"
    (least, some(most)) if least == most => times(most)
    (0, some(most)) => "at most {times(most)}"
    (least, some(most)) => "{least} to {most} times"
  }
}

fn times(count: Size) -> Text {
  match count {
    0 => "never"
    1 => "once"
    2 => "twice"
    else => "{count} times"
  }
}
