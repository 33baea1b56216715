// A few values that often coincide.
type Sample = number(Bool) | word(Bool) | list(List<Sample>) | record(Map<Bool, Sample>)

fn Sample.value(self) -> Value {
  match self {
    :number(bit) => :number(if bit { 1 } else { 0 })
    :word(bit) => values.of_text("{bit}")
    :list(items) => values.of_list(items.map(item => item.value()))
    :record(fields) => {
      values.of_record(Map.of_pairs(fields.map((key, field) => ("{key}", field.value()))))
    }
  }
}

fn listed(root: Str, pattern: Pattern<Value>, value: Value) -> List<Text> {
  var effort = efforts.for_listing()
  list(root, pattern, value, edit effort)
}

test "two values have differences exactly when they're unequal" (a: Sample, b: Sample) {
  expect listed("", exactly(a.value()), b.value()).is_empty() == (a == b)
}

test "a difference is found however far into a long list it is" {
  var items = List.filled(5000, Value.number(0))
  wanted = values.of_list(items)
  items[4321] = :number(1)
  expect listed("x", exactly(wanted), values.of_list(items)) == ["x[4321]: expected 0, got 1"]
}

test "only the first few differences are listed" {
  found = listed("", exactly(values.of_list([])), values.of_list(List.filled(50, Value.nothing)))
  expect found[9..] == ["[9]: unexpected none", "... and more differences"]
}

test "a long text is shown around its first difference" {
  start = "é".repeat(30)
  expect text_difference(start + "cat", start + "cow")
    == `from character 32, expected ..."éééécat", got ..."éééécow"`
  expect text_difference("a\n\nbc" + start, "a\n\nb")
    == `from line 3, character 2, expected "a\n\nbc` + "é".repeat(19) + `"..., got "a\n\nb"`
}

// Returns an equal value, with the fields of each record in the opposite order.
fn reordered(value: Value) -> Value {
  match value {
    :list(items, _) => values.of_list(items.value.map(item => reordered(item)))
    :record(fields, _) => {
      pairs = fields.value.map((name, field) => (name, reordered(field)))
      values.of_record(Map.of_pairs(pairs.reversed()))
    }
    else => value
  }
}

test "one insertion or removal is one difference, however the rest is written" (
  samples: List<Sample>,
  extra: Sample,
  place: u8,
) {
  shorter = samples.map(sample => sample.value())
  var longer = shorter.map(item => reordered(item))
  longer.insert(Int(place) % (shorter.size + 1), extra.value())
  added = listed("", exactly(values.of_list(shorter)), values.of_list(longer))
  expect added.size == 1 and added[0].contains("]: unexpected ")
  removed = listed("", exactly(values.of_list(longer)), values.of_list(shorter))
  expect removed.size == 1 and removed[0].contains("]: missing, ")
}

test "with no effort left, values still have differences exactly when they're unequal" (
  a: Sample,
  b: Sample,
) {
  var spent = Effort { limit: 0, work: 1 }
  expect list("", exactly(a.value()), b.value(), edit spent).is_empty() == (a == b)
}
