// The functions that every file can call.
import ./operators { Comparison }
import ./values { Mistake, Value }

pub table Builtin | arity: Size {
  size            | 1
  text            | 1
  number          | 1
  keys            | 1
  range           | 2
  slice           | 3
  split           | 2
  join            | 2
  sorted          | 1
  min             | 2
  max             | 2
}

// Adds the items and bytes that it read or compared to `work`.
pub fn Builtin.apply(self, arguments: [Value], edit work: Int) -> Value {
  require arguments.size == @arity

  work += @input_weight(arguments)
  first = arguments[0]
  match self {
    :size => :number(size_of(first))
    :text => if first is :text(_) { first } else { values.of_text(first.source()) }
    :number => if first.as_text().to_int() is some(number) { :number(number) } else { :nothing }
    :keys => values.of_list(first.as_record().keys().map(name => values.of_text(name)))
    :range => range(first.as_number(), arguments[1].as_number())
    :slice => slice(first, arguments[1].as_number(), arguments[2].as_number())
    :split => split(first.as_text(), arguments[1].as_text())
    :join => join(first.as_list(), arguments[1].as_text())
    :sorted => sorted(first.as_list(), edit work)
    :min => if Comparison.above.apply(first, arguments[1], edit work) {
      arguments[1]
    } else {
      first
    }
    :max => if Comparison.below.apply(first, arguments[1], edit work) {
      arguments[1]
    } else {
      first
    }
  }
}

// Returns roughly how many items and bytes the function has to read.
fn Builtin.input_weight(self, arguments: [Value]) -> Int {
  match (self, arguments) {
    (:size, [:list(_, _) | :record(_, _)]) | (:slice, [:list(_, _), ..]) => 0
    else => arguments.sum(argument => argument.weight())
  }
}

fn size_of(value: Value) -> Int {
  match value {
    :text(text) => text.value.char_count()
    :list(items, _) => items.value.size
    :record(fields, _) => fields.value.size
    else => fail values.not_a("a text, a list or a record", value)
  }
}

fn range(start: Int, end: Int) -> Value {
  if i128(end) - i128(start) >= values.max_weight { fail values.too_large() }
  var numbers = List<Value>()
  for number in start..end { numbers.push(:number(number)) }
  values.of_list(numbers)
}

fn slice(whole: Value, start: Int, end: Int) -> Value {
  if whole is not :text(_) | :list(_, _) { fail values.not_a("a text or a list", whole) }
  if not 0 <= start <= end <= size_of(whole) {
    fail Mistake { message: "{whole.brief()} has no slice from {start} to {end}" }
  }

  :text(text) = whole else return values.of_list(copy whole.as_list()[start..end])
  values.of_text(text.value.first_chars(end).trim_prefix(text.value.first_chars(start)))
}

fn split(text: Str, separator: Str) -> Value {
  if separator.is_empty() {
    return values.of_list(text.char_list().map(char => values.of_text("{char}")))
  }

  values.of_list(text.split_text(separator).map(piece => values.of_text(piece)))
}

fn join(items: [Value], separator: Str) -> Value {
  var joined = ""
  for index, item in items {
    if index > 0 { joined.add(separator) }
    joined.add(item.as_text())
    if joined.size >= values.max_weight { fail values.too_large() }
  }

  values.of_text(joined)
}

fn sorted(items: [Value], edit work: Int) -> Value {
  var ordered = copy items
  ordered.sort_with((a, b) => Comparison.below.apply(a, b, edit work))
  values.of_list(ordered)
}
