fn record(fields: [(Str, Value)]) -> Value {
  of_record(Map.of(fields, ((name, value)) => ("{name}", value)))
}

test "a value is shown as it would be written" {
  items = of_list([:nothing, :bool(true), :number(-3), of_text("a\"\\\n")])
  expect record([("a", items), ("b c", record([]))]).source()
    == `{a: [none, true, -3, "a\"\\\n"], "b c": {}}`
}

test quote {
  "é ü"        => `"é ü"`
  "\u{1b}[0m"  => `"\u{1b}[0m"`
  "a\u{a0}b"   => `"a\u{a0}b"`
  "a\u{200b}b" => `"a\u{200b}b"`
}

test "the order of a record's fields doesn't affect equality" {
  expect record([("a", :number(1)), ("b", :nothing)])
    == record([("b", :nothing), ("a", :number(1))])
}

test "a long value is cut short" {
  expect of_text("x".repeat(500)).brief() == "\"{"x".repeat(159)}..."
  expect of_list(List.filled(500, Value.number(10))).brief() == "[{"10, ".repeat(39)}10,..."
}

test "a value that doubles is refused before it's too large to compare" {
  var value = Value.nothing
  for _ in 0..22 { value = of_list([value, value]) }
  expect of_list([value, value]) fails Mistake { .. }
}

test "a value is refused before it's too deep to compare" {
  var value = Value.nothing
  for _ in 0..200 { value = of_list([value]) }
  expect of_list([value]) fails Mistake { message: "a value is nested more than 200 deep" }
}

test "a text that's cut between wide characters doesn't look whole" {
  expect of_text("ab" + "語".repeat(100)).brief() == "\"ab{"語".repeat(52)}..."
}

test "a value is shown whole, or as the start of its source and then dots" {
  text =
    "a".repeat(each(0..4)) + each("a", "é", "語", "😀", "\n").repeat(each(39, 52, 79, 158, 200))
  value = each(of_text(text), of_list([of_text(text)]), record([(text, of_text(text))]))
  source = value.source()
  expect value.brief() == if source.size <= 160 { source } else { "{source.first_bytes(160)}..." }
}
