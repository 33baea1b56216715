import ./values { Mistake }

// An expectation of S.f(argument), where none stands for `any`. It replies with its line.
fn expecting(line: Int, argument: Int?, least: Size, most: Size?, depth: Size = 0) -> Expectation {
  pattern: Pattern<Value> = if argument is some(number) {
    :compare(:equal, :number(number))
  } else {
    :anything
  }

  Expectation {
    operation: "S.f",
    parameters: ["n"],
    arguments: [pattern],
    count: Count { least, most },
    replies: [:give(:number(line))],
    depth,
    line,
  }
}

fn ledger_of(expectations: [Expectation]) -> Ledger {
  var ledger = Ledger()
  for expectation in expectations { ledger.declare(expectation) }
  ledger
}

// Returns the reply to S.f(argument), or none for a surprise.
fn Ledger.try_call(edit self, argument: Int) -> Int? {
  var meter = Meter(100)
  call = Call { operation: "S.f", arguments: [:number(argument)], line: 0 }
  :give(:number(number)) = try @receive(call, edit meter) else {
    panic("these tests only reply with numbers")
  }

  number
}

// Returns the reply to each call, with 0 for a surprise.
fn replies(expectations: [Expectation], arguments: [Int]) -> List<Int> {
  var ledger = ledger_of(expectations)
  arguments.map(argument => ledger.try_call(argument) else 0)
}

test "equal expectations take one call each, in the order declared" {
  expect replies([expecting(1, 7, 1, 1), expecting(2, 7, 1, 1)], [7, 7, 7]) == [1, 2, 0]
}

test "an expectation that's owed a call comes before any that isn't" {
  expect replies([expecting(1, none, 0, none, depth: 1), expecting(2, 7, 1, 2)], [8, 7, 7])
    == [1, 2, 1]
}

test "an inner scenario's expectation comes before an outer one's" {
  expect replies([expecting(1, none, 0, none), expecting(2, none, 0, 1, depth: 1)], [7, 7])
    == [2, 1]
}

test "a ban beats everything" {
  expect replies([expecting(1, 7, 0, 0), expecting(2, none, 2, 2, depth: 1)], [7, 8]) == [0, 2]
}

test "replies are given in turn, and the last repeats" {
  expectation = Expectation {
    ..expecting(1, none, 0, none),
    replies: [:give(:number(4)), :give(:number(5))],
  }

  expect replies([expectation], [7, 7, 7]) == [4, 5, 5]
}

test "a ledger is satisfied once nothing is owed, and never after a surprise" {
  var ledger = ledger_of([expecting(1, 7, 2, none)])
  expect ledger.try_call(7) == 1 and not ledger.is_satisfied()
  expect ledger.try_call(7) == 1 and ledger.is_satisfied()
  expect ledger.try_call(8) is none and not ledger.is_satisfied()
  expect ledger.try_call(7) == 1 and not ledger.is_satisfied()
}

test "a call is given up partway through its search, once the steps have run out" {
  long = Value.text(Frozen.of("x".repeat(999)))
  unlike = Expectation { ..expecting(1, none, 0, none), arguments: [:compare(:unequal, long)] }
  var ledger = ledger_of(List.filled(50, unlike)), meter = Meter(1000)
  expect ledger.receive(
    Call { operation: "S.f", arguments: [long], line: 0 },
    edit meter,
  ) fails Mistake { .. }
  expect meter.steps == 1005 and ledger.log.is_empty() and ledger.surprise is none
}
