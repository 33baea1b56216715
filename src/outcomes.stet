// What came of one run.
import ./stand_ins { Ledger }

// Why a run couldn't go on.
pub data Problem { summary: Text, details: List<Text> = [] }

pub fn indented(lines: [Text]) -> List<Text> { lines.map(line => "  {line}") }

// The function is none for a line of a scenario.
pub data Location { line: Int, function: Text? }

// The trace begins with the innermost call.
pub data Stop { problem: Problem, trace: List<Location> }

pub data Outcome { stop: Stop?, ledger: Ledger }

pub fn Outcome.is_pass(self) -> Bool {
  // A run passes exactly when it finished, nothing surprised it, and the log has all the calls that
  // each expectation asks for.
  claim result
    == (@stop is none and @ledger.surprise is none and every index, slot in @ledger.slots {
      stand_ins.calls_to(@ledger.log, index) >= slot.expectation.count.least
    })

  @stop is none and @ledger.is_satisfied()
}
