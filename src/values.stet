// The values that scenarios compute with. They never change, so copies share their contents.
import unicode

// These keep one run from using up the memory or the stack that the other runs need.
pub const max_weight = 10_000_000
pub const max_nesting = 200

// How much of a value a report shows on one line.
pub const brief_bytes = 160

pub type Value =
  | nothing
  | bool(Bool)
  | number(Int)
  | text(Frozen<Text>)
  | list(Frozen<List<Value>>, Bulk)
  | record(Frozen<Map<Text, Value>>, Bulk)

// The weight counts each value and each byte of text inside a list or a record. It counts shared
// parts as often as they appear, since that's the work of comparing or showing it.
pub type Bulk { pub readonly weight: Size, nesting: Size }

// An operation that made no sense, such as adding a text to a number.
pub data Mistake { message: Text }

pub fn of_text(take text: Text) -> Value {
  if text.size >= max_weight { fail too_large() }
  :text(Frozen.of(text))
}

pub fn of_list(take items: List<Value>) -> Value {
  var bulk = Bulk { weight: 1, nesting: 1 }
  for item in items { bulk.include(item, name: "") }
  :list(Frozen.of(items), bulk)
}

pub fn of_record(take fields: Map<Text, Value>) -> Value {
  var bulk = Bulk { weight: 1, nesting: 1 }
  for name, value in fields { bulk.include(value, name) }
  :record(Frozen.of(fields), bulk)
}

fn Bulk.include(edit self, part: Value, name: Str) {
  @weight += part.weight() + name.size
  if @weight > max_weight { fail too_large() }
  if part is :list(_, inner) | :record(_, inner) { @nesting = max(@nesting, inner.nesting + 1) }
  if @nesting > max_nesting {
    fail Mistake { message: "a value is nested more than {max_nesting} deep" }
  }
}

pub fn not_a(wanted: Str, value: Value) -> Mistake {
  Mistake { message: "needed {wanted}, but got {value.brief()}" }
}

pub fn too_large() -> Mistake {
  Mistake { message: "a value holds more than {max_weight.with_commas()} items and bytes" }
}

pub fn Value.as_number(self) -> Int {
  :number(number) = self else fail not_a("a number", self)
  number
}

pub fn Value.as_text(self) -> Str {
  :text(text) = self else fail not_a("a text", self)
  text.value
}

pub fn Value.as_record(self) -> read Map<Text, Value> {
  :record(fields, _) = self else fail not_a("a record", self)
  fields.value
}

pub fn Value.as_list(self) -> [Value] {
  :list(items, _) = self else fail not_a("a list", self)
  items.value
}

pub fn Value.weight(self) -> Int {
  match self {
    :nothing | :bool(_) | :number(_) => 1
    :text(text) => 1 + text.value.size
    :list(_, bulk) | :record(_, bulk) => bulk.weight
  }
}

// Like `weight`, but leaves out what's inside the parts, which a copy shares.
pub fn Value.width(self) -> Int {
  match self {
    :list(items, _) => items.value.size
    :record(fields, _) => {
      var width = 0
      for name, _ in fields.value { width += 1 + name.size }
      width
    }
    else => @weight()
  }
}

// What the language means by `==`, for the claims.
pub spec fn are_equal(left: Value, right: Value) -> Bool {
  match (left, right) {
    (:nothing, :nothing) => true
    (:bool(a), :bool(b)) => a == b
    (:number(a), :number(b)) => a == b
    (:text(a), :text(b)) => a.value == b.value
    (:list(a, _), :list(b, _)) => a.value.size == b.value.size
      and every index in 0..a.value.size { are_equal(a.value[index], b.value[index]) }
    (:record(a, _), :record(b, _)) => a.value.size == b.value.size
      and every name, field in a.value {
        b.value.get(name) is some(other) and are_equal(field, other)
      }
    else => false
  }
}

// Like `==`, but adds the items and bytes that it looked at to `work`.
pub fn Value.equals(self, other: Value, edit work: Int) -> Bool {
  claim result == are_equal(self, other)

  work += 1
  match (self, other) {
    (:text(mine), :text(theirs)) => {
      if mine.value.size != theirs.value.size { return false }
      is_equal = mine.value == theirs.value
      work += if is_equal { mine.value.size } else { mine.value.common_prefix(theirs.value).size }
      is_equal
    }
    (:list(mine, _), :list(theirs, _)) => are_equal_items(mine.value, theirs.value, edit work)
    (:record(mine, _), :record(theirs, _)) => are_equal_fields(mine.value, theirs.value, edit work)
    else => self == other
  }
}

fn are_equal_items(mine: [Value], theirs: [Value], edit work: Int) -> Bool {
  claim result
    == (mine.size == theirs.size
      and every index in 0..mine.size { are_equal(mine[index], theirs[index]) })

  if mine.size != theirs.size { return false }
  for index, item in mine {
    // Long lists are mostly of numbers, which are twice as quick to compare here.
    if (item, theirs[index]) is (:number(a), :number(b)) {
      work += 1
      if a != b { return false }
    } else if not item.equals(theirs[index], edit work) {
      return false
    }
  }

  true
}

fn are_equal_fields(mine: Map<Text, Value>, theirs: Map<Text, Value>, edit work: Int) -> Bool {
  claim result
    == (mine.size == theirs.size
      and every name, field in mine { theirs.get(name) is some(other) and are_equal(field, other) })

  if mine.size != theirs.size { return false }
  for name, field in mine {
    work += name.size
    other = theirs.get(name) else return false
    if not field.equals(other, edit work) { return false }
  }

  true
}

// Returns the value as it would be written in a scenario.
pub fn Value.source(self) -> Text {
  var out = ""
  @write(edit out, Int.max_value())
  out
}

// Like `source`, but a long value is cut short.
pub fn Value.brief(self) -> Text {
  var out = ""
  @write(edit out, brief_bytes)
  shorten(out)
}

pub fn shorten(text: Str) -> Text {
  if text.size > brief_bytes { "{text.first_bytes(brief_bytes)}..." } else { text }
}

// Returns the whole text, or else more than `enough` bytes of it, so that `shorten` will mark the
// cut. A character takes up to four.
pub fn start_of(text: Str, enough: Int) -> Str { text.first_bytes(min(enough, text.size) + 4) }

// May stop early once `out` is longer than `enough`.
fn Value.write(self, edit out: Text, enough: Int) {
  match self {
    :nothing => out.add("none")
    :bool(truth) => out.add("{truth}")
    :number(number) => out.add_int(number)
    :text(text) => out.add(quote(start_of(text.value, enough)))
    :list(items, _) => {
      out.add("[")
      for index, item in items.value {
        if out.size > enough { return }
        if index > 0 { out.add(", ") }
        item.write(edit out, enough)
      }

      out.add("]")
    }
    :record(fields, _) => {
      out.add("\{")
      var separator = ""
      for name, value in fields.value {
        if out.size > enough { return }
        out.add("{separator}{field_label(start_of(name, enough))}: ")
        value.write(edit out, enough)
        separator = ", "
      }

      out.add("}")
    }
  }
}

// Characters that can't be seen are escaped, so that texts which differ look different.
pub fn quote(text: Str) -> Text {
  var out = "\""
  for char in text.chars {
    match char {
      '"' => out.add("\\\"")
      '\\' => out.add("\\\\")
      '\n' => out.add("\\n")
      '\r' => out.add("\\r")
      '\t' => out.add("\\t")
      else => if is_visible(char) { out.push_char(char) } else { out.add(escape(char)) }
    }
  }

  out + "\""
}

pub fn escape(char: Char) -> Text { "\\u\{{Int(char).hex(1)}}" }

fn is_visible(char: Char) -> Bool {
  unicode.is_printable(char) and not unicode.is_default_ignorable(char)
}

pub const word_bytes = ascii_set_where(c => c is 'a'..='z' | 'A'..='Z' | '0'..='9' | '_')

pub fn is_word(text: Str) -> Bool {
  text.get(0) is some(first) and not first.is_digit() and text.skip(0, word_bytes) == text.size
}

pub fn field_label(name: Str) -> Text {
  if is_word(name) { name } else { quote(name) }
}
