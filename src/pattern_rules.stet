// What fits a pattern, as LANGUAGE.md words it, for the claims. It calls none of the code that it
// judges. Keep it that way, so that one slip can't change both.
part of patterns

pub spec fn is_fit(pattern: Pattern<Value>, value: Value) -> Bool {
  match pattern {
    :anything => true
    :compare(comparison, operand) => is_true_of(value, comparison, operand)
    :list(wanted, is_open) => {
      :list(items, _) = value else return false
      (if is_open { items.value.size >= wanted.size } else { items.value.size == wanted.size })
        and every index in 0..wanted.size { is_fit(wanted[index], items.value[index]) }
    }
    :record(wanted, is_open) => {
      :record(fields, _) = value else return false
      (is_open or fields.value.size == wanted.size) and every index in 0..wanted.size {
        fields.value.get(wanted[index].0) is some(field) and is_fit(wanted[index].1, field)
      }
    }
  }
}

pub spec fn are_fits(patterns: [Pattern<Value>], items: [Value]) -> Bool {
  patterns.size == items.size
    and every index in 0..items.size { is_fit(patterns[index], items[index]) }
}

pub spec fn is_true_of(left: Value, comparison: Comparison, right: Value) -> Bool {
  match (left, comparison, right) {
    (_, :equal, _) => values.are_equal(left, right)
    (_, :unequal, _) => not values.are_equal(left, right)
    (:number(a), :below, :number(b)) => a < b
    (:number(a), :at_most, :number(b)) => a <= b
    (:number(a), :above, :number(b)) => a > b
    (:number(a), :at_least, :number(b)) => a >= b
    (:text(a), :below, :text(b)) => a.value < b.value
    (:text(a), :at_most, :text(b)) => a.value <= b.value
    (:text(a), :above, :text(b)) => a.value > b.value
    (:text(a), :at_least, :text(b)) => a.value >= b.value
    (:list(items, _), :contains, _) => any item in items.value { values.are_equal(item, right) }
    (:text(whole), :contains, :text(piece)) => whole.value.contains(piece.value)
    (:record(fields, _), :contains, :text(name)) => fields.value.has(name.value)
    else => false
  }
}

// A check or an expectation can't overlook a field, unless its pattern says `..`. The parser
// refuses a pattern that names a field twice.
pub proof fn no_field_is_overlooked(
  wanted: List<(Text, Pattern<Value>)>,
  fields: Frozen<Map<Text, Value>>,
  bulk: values.Bulk,
) {
  require wanted.all_distinct(part => part.0)
  require is_fit(:record(wanted, false), :record(fields, bulk))

  claim every name, _ in fields.value {
    any part in wanted { part.0 == name }
  }

  pigeonhole(wanted, part => part.0, fields.value.keys())
}
