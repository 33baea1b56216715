test "a meter allows exactly its limit" {
  var meter = Meter(5)
  meter.spend(9)
  meter.spend(39)
  expect meter.steps == 5 and not meter.is_overdrawn()
  expect meter.spend(0) fails Mistake { message: "still running after 5 steps (--max-steps)" }
}

test "small amounts of work add up" (amounts: List<u8>) {
  var meter = Meter(1_000_000)
  for amount in amounts { meter.count(amount) }
  expect meter.steps == amounts.sum(amount => Int(amount)) / 10
}
