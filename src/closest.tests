import ./meter { Meter }
import ./stand_ins { Count }

fn expecting(operation: Str, argument: Pattern<Value>, least: Size = 1) -> Expectation {
  count = Count { least, most: none }
  Expectation {
    operation,
    parameters: ["x"],
    arguments: [argument],
    count,
    replies: [],
    depth: 0,
    line: 0,
  }
}

fn exactly(text: Str) -> Pattern<Value> { :compare(:equal, values.of_text(text)) }

fn call_of(text: Str) -> Call {
  Call { operation: "S.f", arguments: [values.of_text(text)], line: 0 }
}

test "a search for an expectation that's cut short says so, and keeps to the call's operation" {
  var ledger = Ledger()
  ledger.declare(expecting("S.g", exactly("anne")))
  ledger.declare(expecting("S.f", exactly("bo")))
  ledger.declare(expecting("S.f", exactly("ann")))
  expect expectation_for(ledger.slots, call_of("anne")) == Found { index: 2 }
  expect expectation_for(ledger.slots, call_of("anne"), 0) == Found { index: 1, is_partial: true }
  expect expectation_for(ledger.slots[..2], call_of("anne"), 0) == Found { index: 1 }
}

test "a search for a call that's cut short says so" {
  var ledger = Ledger(), meter = Meter(100)
  ledger.declare(expecting("S.f", exactly("anne")))
  ledger.declare(expecting("S.f", :anything, least: 0))
  for text in ["bo", "ann"] { _ = ledger.receive(call_of(text), edit meter) }
  expect call_for(ledger, 0) == Found { index: 1 }
  expect call_for(ledger, 0, 0) == Found { index: 0, is_partial: true }
}

test "of two equal calls, the closest is the one that wasn't too early" {
  var ledger = Ledger(), meter = Meter(100)
  ledger.declare(expecting("S.f", :anything, least: 0))
  _ = ledger.receive(call_of("ann"), edit meter)
  ledger.declare(expecting("S.f", exactly("anne")))
  _ = ledger.receive(call_of("ann"), edit meter)
  expect call_for(ledger, 1) == Found { index: 1 }
}
