// What the operators do to values. Each fails with a Mistake if it's given the wrong kinds.
import ./values { Mistake, Value }

pub table Arithmetic | symbol: Str {
  add                | "+"
  subtract           | "-"
  multiply           | "*"
  divide             | "/"
  remainder          | "%"
}

pub table Comparison | symbol: Str {
  equal              | "=="
  unequal            | "!="
  below              | "<"
  at_most            | "<="
  above              | ">"
  at_least           | ">="
  contains           | "contains"
}

pub fn Arithmetic.apply(self, left: Value, right: Value) -> Value {
  match (self, left, right) {
    (_, :number(a), :number(b)) => :number(@on_numbers(a, b))
    (:add, :text(a), :text(b)) => values.of_text("{a.value}{b.value}")
    (:add, :list(a, _), :list(b, _)) => values.of_list(a.value + copy b.value)
    (:add, :record(a, _), :record(b, _)) => {
      var fields = copy a.value
      for name, value in b.value { fields[name] = value }
      values.of_record(fields)
    }
    else => fail misused(@symbol, left, right)
  }
}

fn Arithmetic.on_numbers(self, a: Int, b: Int) -> Int {
  if self is :divide | :remainder and b == 0 {
    fail Mistake { message: "{a} {@symbol} 0 divides by zero" }
  }

  answer = match self {
    :add => a.checked_add(b)
    :subtract => a.checked_sub(b)
    :multiply => a.checked_mul(b)
    :divide => a.checked_div(b)
    :remainder => Int.of(i128(a) % i128(b))
  }

  answer else fail Mistake { message: "{a} {@symbol} {b} doesn't fit in 64 bits" }
}

pub fn Comparison.is_ordering(self) -> Bool { self is :below | :at_most | :above | :at_least }

// Returns none if values of these kinds can't be compared in this way.
pub fn Comparison.holds(self, left: Value, right: Value) -> Bool? {
  match self {
    :equal => left == right
    :unequal => left != right
    :below => is_below(left, right)
    :at_most => not try is_below(right, left)
    :above => is_below(right, left)
    :at_least => not try is_below(left, right)
    :contains => match (left, right) {
      (:list(items, _), _) => items.value.has(right)
      (:text(whole), :text(part)) => whole.value.contains(part.value)
      (:record(fields, _), :text(name)) => fields.value.has(name.value)
      else => none
    }
  }
}

pub fn Comparison.apply(self, left: Value, right: Value) -> Bool {
  @holds(left, right) else fail misused(@symbol, left, right)
}

// Returns roughly how many items and bytes the comparison may have to look at.
pub fn Comparison.work(self, left: Value, right: Value) -> Int {
  match (self, left) {
    (:contains, :record(_, _)) => right.weight()
    (:contains, _) => left.weight()
    else => min(left.weight(), right.weight())
  }
}

fn is_below(left: Value, right: Value) -> Bool? {
  match (left, right) {
    (:number(a), :number(b)) => a < b
    (:text(a), :text(b)) => a.value < b.value
    else => none
  }
}

fn misused(symbol: Str, left: Value, right: Value) -> Mistake {
  Mistake { message: "can't use `{symbol}` on {left.brief()} and {right.brief()}" }
}

// Returns an item of a list, or a field of a record.
pub fn part(whole: Value, key: Value) -> Value {
  match (whole, key) {
    (:list(items, _), :number(index)) => items.value.get(index) else fail no_part(whole, key)
    (:record(fields, _), :text(name)) => fields.value.get(name.value) else fail no_part(whole, key)
    else => fail no_part(whole, key)
  }
}

// Replaces an item of a list, or sets a field of a record, which may be a new one.
pub fn with_part(whole: Value, key: Value, new_part: Value) -> Value {
  match (whole, key) {
    (:list(items, _), :number(index)) if 0 <= index < items.value.size => {
      var changed = copy items.value
      changed[index] = new_part
      values.of_list(changed)
    }
    (:record(fields, _), :text(name)) => {
      var changed = copy fields.value
      changed[name.value] = new_part
      values.of_record(changed)
    }
    else => fail no_part(whole, key)
  }
}

fn no_part(whole: Value, key: Value) -> Mistake {
  noun = if key is :text(_) { "field" } else { "item" }
  Mistake { message: "{whole.brief()} has no {noun} {key.brief()}" }
}
