test "a pattern is shown as it would be written, and cut short if it's long" {
  above: Pattern<Value> = :compare(:above, :number(1))
  expect brief(:record([("a b", :list([above, :anything], true))], false))
    == `{"a b": [> 1, any, ..]}`
  expect brief(:list(List.filled(500, above), true)) == "[{"> 1, ".repeat(31)}> 1,..."
  expect brief(:record([("n".repeat(500), above)], true)) == "\{{"n".repeat(159)}..."
}
