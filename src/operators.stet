// What the operators do to values. Each fails with a Mistake if it's given the wrong kinds.
import ./patterns
import ./values { Mistake, Value }

pub table Arithmetic | symbol: Str {
  add                | "+"
  subtract           | "-"
  multiply           | "*"
  divide             | "/"
  remainder          | "%"
}

pub table Comparison | symbol: Str {
  equal              | "=="
  unequal            | "!="
  below              | "<"
  at_most            | "<="
  above              | ">"
  at_least           | ">="
  contains           | "contains"
}

pub fn Arithmetic.apply(self, left: Value, right: Value) -> Value {
  match (self, left, right) {
    (_, :number(a), :number(b)) => :number(@on_numbers(a, b))
    (:add, :text(a), :text(b)) => values.of_text("{a.value}{b.value}")
    (:add, :list(a, _), :list(b, _)) => values.of_list(a.value + copy b.value)
    (:add, :record(a, _), :record(b, _)) => {
      var fields = copy a.value
      for name, value in b.value { fields[name] = value }
      values.of_record(fields)
    }
    else => fail misused(@symbol, left, right)
  }
}

fn Arithmetic.on_numbers(self, a: Int, b: Int) -> Int {
  if self is :divide | :remainder and b == 0 {
    fail Mistake { message: "{a} {@symbol} 0 divides by zero" }
  }

  answer = match self {
    :add => a.checked_add(b)
    :subtract => a.checked_sub(b)
    :multiply => a.checked_mul(b)
    :divide => a.checked_div(b)
    :remainder => Int.of(i128(a) % i128(b))
  }

  answer else fail Mistake { message: "{a} {@symbol} {b} doesn't fit in 64 bits" }
}

pub fn Comparison.is_ordering(self) -> Bool { self is :below | :at_most | :above | :at_least }

// Returns none if values of these kinds can't be compared in this way. Adds the items and bytes
// that it looked at to `work`.
pub fn Comparison.holds(self, left: Value, right: Value, edit work: Int) -> Bool? {
  claim (result == true) == patterns.is_true_of(left, self, right)

  match self {
    :equal => left.equals(right, edit work)
    :unequal => not left.equals(right, edit work)
    :below => is_below(left, right, edit work)
    :at_most => not try is_below(right, left, edit work)
    :above => is_below(right, left, edit work)
    :at_least => not try is_below(left, right, edit work)
    :contains => contains(left, right, edit work)
  }
}

pub fn Comparison.apply(self, left: Value, right: Value, edit work: Int) -> Bool {
  @holds(left, right, edit work) else fail misused(@symbol, left, right)
}

fn is_below(left: Value, right: Value, edit work: Int) -> Bool? {
  work += 1
  match (left, right) {
    (:number(a), :number(b)) => a < b
    (:text(a), :text(b)) => {
      work += min(a.value.size, b.value.size)
      a.value < b.value
    }
    else => none
  }
}

fn contains(whole: Value, wanted: Value, edit work: Int) -> Bool? {
  match (whole, wanted) {
    (:list(items, _), _) => {
      for item in items.value {
        if item.equals(wanted, edit work) { return true }
      }

      false
    }
    (:text(text), :text(piece)) => {
      work += whole.weight()
      text.value.contains(piece.value)
    }
    (:record(fields, _), :text(name)) => {
      work += wanted.weight()
      fields.value.has(name.value)
    }
    else => none
  }
}

fn misused(symbol: Str, left: Value, right: Value) -> Mistake {
  Mistake { message: "can't use `{symbol}` on {left.brief()} and {right.brief()}" }
}

// Returns an item of a list, or a field of a record.
pub fn part(whole: Value, key: Value) -> Value {
  match (whole, key) {
    (:list(items, _), :number(index)) => items.value.get(index) else fail no_part(whole, key)
    (:record(fields, _), :text(name)) => fields.value.get(name.value) else fail no_part(whole, key)
    else => fail no_part(whole, key)
  }
}

// Replaces an item of a list, or sets a field of a record, which may be a new one.
pub fn with_part(whole: Value, key: Value, new_part: Value) -> Value {
  match (whole, key) {
    (:list(items, _), :number(index)) if 0 <= index < items.value.size => {
      var changed = copy items.value
      changed[index] = new_part
      values.of_list(changed)
    }
    (:record(fields, _), :text(name)) => {
      var changed = copy fields.value
      changed[name.value] = new_part
      values.of_record(changed)
    }
    else => fail no_part(whole, key)
  }
}

fn no_part(whole: Value, key: Value) -> Mistake {
  noun = if key is :text(_) { "field" } else { "item" }
  Mistake { message: "{whole.brief()} has no {noun} {key.brief()}" }
}
