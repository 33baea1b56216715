// A few values that often coincide.
type Sample = number(Bool) | word(Bool) | list(List<Sample>) | record(Map<Bool, Sample>)

fn Sample.value(self) -> Value {
  match self {
    :number(bit) => :number(if bit { 1 } else { 0 })
    :word(bit) => values.of_text("{bit}")
    :list(items) => values.of_list(items.map(item => item.value()))
    :record(fields) => {
      values.of_record(Map.of_pairs(fields.map((key, field) => ("{key}", field.value()))))
    }
  }
}

test "two values have differences exactly when they're unequal" (a: Sample, b: Sample) {
  expect list("", exactly(a.value()), b.value()).is_empty() == (a == b)
}

test "a difference is found however far into a long list it is" {
  var items = List.filled(5000, Value.number(0))
  wanted = values.of_list(items)
  items[4321] = :number(1)
  expect list("x", exactly(wanted), values.of_list(items)) == ["x[4321]: expected 0, got 1"]
}

test "only the first few differences are listed" {
  found = list("", exactly(values.of_list([])), values.of_list(List.filled(50, Value.nothing)))
  expect found[9..] == ["[9]: unexpected none", "... and more differences"]
}

test "a long text is shown around its first difference" {
  start = "é".repeat(30)
  expect text_difference(start + "cat", start + "cow")
    == `from character 32, expected ..."éééécat", got ..."éééécow"`
  expect text_difference("a\n\nbc" + start, "a\n\nb")
    == `from line 3, character 2, expected "a\n\nbc` + "é".repeat(19) + `"..., got "a\n\nb"`
}
