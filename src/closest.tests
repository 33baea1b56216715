import ./meter { Meter }
import ./patterns { Pattern }
import ./stand_ins { Count }
import ./values { Value }

fn expecting(operation: Str, argument: Pattern<Value>, least: Size = 1) -> Expectation {
  count = Count { least, most: none }
  Expectation {
    operation,
    parameters: ["x"],
    arguments: [argument],
    count,
    replies: [],
    depth: 0,
    line: 0,
  }
}

fn exactly(text: Str) -> Pattern<Value> { :compare(:equal, values.of_text(text)) }

fn call_of(text: Str) -> Call {
  Call { operation: "S.f", arguments: [values.of_text(text)], line: 0 }
}

fn search_slots(slots: [Slot], call: Call, limit: Size = 100_000) -> Found? {
  var effort = Effort { limit }
  expectation_for(slots, call, edit effort)
}

fn search_log(ledger: Ledger, wanting: Size, limit: Size = 100_000) -> Found? {
  var effort = Effort { limit }
  call_for(ledger, wanting, edit effort)
}

test "a search for an expectation that's cut short says so, and keeps to the call's operation" {
  var ledger = Ledger()
  ledger.declare(expecting("S.g", exactly("anne")))
  ledger.declare(expecting("S.f", exactly("bo")))
  ledger.declare(expecting("S.f", exactly("ann")))
  expect search_slots(ledger.slots, call_of("anne")) == Found { index: 2 }
  expect search_slots(ledger.slots, call_of("anne"), 0) == Found { index: 1, is_partial: true }
  expect search_slots(ledger.slots[..2], call_of("anne"), 0) == Found { index: 1 }
}

test "a search for a call that's cut short says so" {
  var ledger = Ledger(), meter = Meter(100)
  ledger.declare(expecting("S.f", exactly("anne")))
  ledger.declare(expecting("S.f", :anything, least: 0))
  for text in ["bo", "ann"] { _ = ledger.receive(call_of(text), edit meter) }
  expect search_log(ledger, 0) == Found { index: 1 }
  expect search_log(ledger, 0, 0) == Found { index: 0, is_partial: true }
}

test "of two equal calls, the closest is the one that wasn't too early" {
  var ledger = Ledger(), meter = Meter(100)
  ledger.declare(expecting("S.f", :anything, least: 0))
  _ = ledger.receive(call_of("ann"), edit meter)
  ledger.declare(expecting("S.f", exactly("anne")))
  _ = ledger.receive(call_of("ann"), edit meter)
  expect search_log(ledger, 1) == Found { index: 1 }
}
