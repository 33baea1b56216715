// A few values that often coincide.
type Sample = number(Bool) | word(Bool) | list(List<Sample>) | record(Map<Bool, Sample>)

fn Sample.value(self) -> Value {
  match self {
    :number(bit) => :number(if bit { 1 } else { 0 })
    :word(bit) => values.of_text("{bit}")
    :list(items) => values.of_list(items.map(item => item.value()))
    :record(fields) => {
      values.of_record(Map.of_pairs(fields.map((key, field) => ("{key}", field.value()))))
    }
  }
}

fn listed(root: Str, pattern: Pattern<Value>, value: Value) -> List<Text> {
  var effort = efforts.for_listing()
  list(root, pattern, value, edit effort)
}

test "two values have differences exactly when they're unequal" (a: Sample, b: Sample) {
  expect listed("", exactly(a.value()), b.value()).is_empty() == (a == b)
}

test "a difference is found however far into a long list it is" {
  var items = List.filled(5000, Value.number(0))
  wanted = values.of_list(items)
  items[4321] = :number(1)
  expect listed("x", exactly(wanted), values.of_list(items)) == ["x[4321]: expected 0, got 1"]
}

test "only the first few differences are listed" {
  found = listed("", exactly(values.of_list([])), values.of_list(List.filled(50, Value.nothing)))
  expect found[9..] == ["[9]: unexpected none", "... and more differences"]
}

test "a long text is shown around its first difference" {
  start = "é".repeat(30)
  expect text_difference(start + "cat", start + "cow")
    == `from character 32, expected ..."éééécat", got ..."éééécow"`
  expect text_difference("a\n\nbc" + start, "a\n\nb")
    == `from line 3, character 2, expected "a\n\nbc` + "é".repeat(19) + `"..., got "a\n\nb"`
}

// Returns an equal value, with the fields of each record in the opposite order.
fn reordered(value: Value) -> Value {
  match value {
    :list(items, _) => values.of_list(items.value.map(item => reordered(item)))
    :record(fields, _) => {
      pairs = fields.value.map((name, field) => (name, reordered(field)))
      values.of_record(Map.of_pairs(pairs.reversed()))
    }
    else => value
  }
}

test "one insertion or removal is one difference, however the rest is written" (
  samples: List<Sample>,
  extra: Sample,
  place: u8,
) {
  shorter = samples.map(sample => sample.value())
  var longer = shorter.map(item => reordered(item))
  longer.insert(Int(place) % (shorter.size + 1), extra.value())
  added = listed("", exactly(values.of_list(shorter)), values.of_list(longer))
  expect added.size == 1 and added[0].contains("]: unexpected ")
  removed = listed("", exactly(values.of_list(longer)), values.of_list(shorter))
  expect removed.size == 1 and removed[0].contains("]: missing, ")
}

test "with no effort left, values still have differences exactly when they're unequal" (
  a: Sample,
  b: Sample,
) {
  var spent = Effort { limit: 0, work: 1 }
  expect list("", exactly(a.value()), b.value(), edit spent).is_empty() == (a == b)
}

// Patterns for digits. They overlap, so that several items could often be the odd one.
type Digit = Int where 0 <= it <= 3
type Want = anything | just(Digit) | at_least(Digit)
type Wants = List<Want> where it.size <= 6

fn Want.pattern(self) -> Pattern<Value> {
  match self {
    :anything => :anything
    :just(digit) => exactly(:number(digit))
    :at_least(digit) => :compare(:at_least, :number(digit))
  }
}

fn Want.accepts(self, number: Int) -> Bool {
  match self {
    :anything => true
    :just(digit) => number == digit
    :at_least(digit) => number >= digit
  }
}

fn Want.example(self) -> Int {
  if self is :just(digit) | :at_least(digit) { digit } else { 0 }
}

fn all_accept(wants: [Want], got: [Int]) -> Bool {
  if wants.size != got.size { return false }
  for at, want in wants {
    if not want.accepts(got[at]) { return false }
  }

  true
}

// Tries leaving out each item in turn, and returns a line for each that would do.
fn odd_items(path: Str, wants: List<Want>, got: List<Int>) -> List<Text> {
  var lines = List<Text>()
  for at, number in got {
    if all_accept(wants, without(got, at)) { lines.push("{path}[{at}]: unexpected {number}") }
  }

  for at, want in wants {
    if all_accept(without(wants, at), got) {
      lines.push("{path}[{at}]: missing, expected {patterns.brief(want.pattern())}")
    }
  }

  lines
}

fn without<T: Copy>(take items: List<T>, at: Int) -> List<T> {
  _ = items.remove(at)
  items
}

fn by_position(path: Str, wants: [Want], is_open: Bool, got: [Int]) -> List<Text> {
  var lines = List<Text>()
  for at, want in wants {
    shown = patterns.brief(want.pattern())
    if at >= got.size {
      lines.push("{path}[{got.size}]: missing, expected {shown}")
    } else if not want.accepts(got[at]) {
      lines.push("{path}[{at}]: expected {shown}, got {got[at]}")
    }
  }

  for at, number in got {
    if at >= wants.size and not is_open { lines.push("{path}[{at}]: unexpected {number}") }
  }

  lines
}

// A change to a list that fits.
type Slip = insert(u8, Digit) | remove(u8)
type Slips = List<Slip> where it.size <= 3

fn slipped(wants: [Want], slips: [Slip]) -> List<Int> {
  var got = wants.map(want => want.example())
  for slip in slips {
    match slip {
      :insert(place, digit) => got.insert(Int(place) % (got.size + 1), digit)
      :remove(place) => if not got.is_empty() { _ = got.remove(Int(place) % got.size) }
    }
  }

  got
}

// What a list is inside.
type Shell = in_list | in_open_list | in_record
type Shells = List<Shell> where it.size <= 3

test "a list pattern has one difference if one item is odd, and else goes by position" (
  wants: Wants,
  slips: Slips,
  shells: Shells,
) {
  is_open = each(false, true)
  limit = each(1_000_000, 0)
  got = slipped(wants, slips)
  var pattern: Pattern<Value> = :list(wants.map(want => want.pattern()), is_open)
  var value = values.of_list(got.map(number => Value.number(number))), path = ""
  for shell in shells {
    if shell is :in_record {
      pattern = :record([("f", pattern)], false)
      value = values.of_record(Map.of_pairs([("f", value)]))
      path = ".f{path}"
    } else {
      pattern = :list([pattern], shell is :in_open_list)
      value = values.of_list([value])
      path = "[0]{path}"
    }
  }

  var listing = Effort { limit, work: 1 }, measuring = Effort { limit, work: 1 }
  found = list("x", pattern, value, edit listing)
  odd = odd_items("x{path}", wants, got)
  if is_open or limit == 0 or odd.is_empty() {
    expect found == by_position("x{path}", wants, is_open, got)
  } else {
    expect found.size == 1 and odd.has(found[0])
  }

  if limit > 0 {
    expect measure(pattern, value, edit measuring).count == found.size
  }
}
