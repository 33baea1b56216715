// Patterns, which say what a value should look like.
part pattern_rules

import ./operators { Comparison }
import ./values { Value }

// T is an Expression in a parsed file, and a Value once that has been evaluated. An open list or
// record, written with `..`, may have more than is listed.
pub type Pattern<T> =
  | anything
  | compare(Comparison, T)
  | list(List<Pattern<T>>, is_open: Bool)
  | record(List<(Text, Pattern<T>)>, is_open: Bool)

// A value of the wrong kind, such as a text for `< 5`, just doesn't fit. Adds the items and bytes
// that it looked at to `work`.
pub fn fits(pattern: Pattern<Value>, value: Value, edit work: Int) -> Bool {
  claim result == is_fit(pattern, value)

  if pattern is :compare(comparison, operand) {
    return comparison.holds(value, operand, edit work) == true
  }

  work += 1
  match (pattern, value) {
    (:anything, _) => true
    (:list(wanted, is_open), :list(items, _)) => {
      size = items.value.size
      (size == wanted.size or (is_open and size > wanted.size))
        and fit_in_turn(wanted, items.value[..wanted.size], edit work)
    }
    (:record(wanted, is_open), :record(fields, _)) => {
      (is_open or fields.value.size == wanted.size) and fit_by_name(wanted, fields.value, edit work)
    }
    else => false
  }
}

pub fn fit_in_turn(patterns: [Pattern<Value>], items: [Value], edit work: Int) -> Bool {
  claim result == are_fits(patterns, items)

  if patterns.size != items.size { return false }
  for index, pattern in patterns {
    if not fits(pattern, items[index], edit work) { return false }
  }

  true
}

fn fit_by_name(wanted: [(Text, Pattern<Value>)], fields: Map<Text, Value>, edit work: Int) -> Bool {
  claim result == every index in 0..wanted.size {
    fields.get(wanted[index].0) is some(field) and is_fit(wanted[index].1, field)
  }

  for (name, pattern) in wanted {
    work += name.size
    field = fields.get(name) else return false
    if not fits(pattern, field, edit work) { return false }
  }

  true
}

// Returns the pattern as it would be written, cut short if it's long.
pub fn brief(pattern: Pattern<Value>) -> Text {
  match pattern {
    :anything => "any"
    :compare(:equal, value) => value.brief()
    :compare(comparison, value) => "{comparison.symbol} {value.brief()}"
    :list(items, is_open) => bracket("[", items, item => brief(item), is_open, "]")
    :record(fields, is_open) => {
      bracket("\{", fields, ((name, field)) => brief_field(name, field), is_open, "}")
    }
  }
}

fn brief_field(name: Str, field: Pattern<Value>) -> Text {
  "{values.field_label(values.start_of(name, values.brief_bytes))}: {brief(field)}"
}

// Doesn't look at the parts that would be cut off, so a long pattern is as quick as a short one.
fn bracket<T>(opener: Str, parts: [T], show: fn(T) -> Text, is_open: Bool, closer: Str) -> Text {
  var shown = List<Text>(), size = 0
  for part in parts {
    if size > values.brief_bytes { break }
    text = show(part)
    size += text.size
    shown.push(text)
  }

  if is_open { shown.push("..") }
  values.shorten("{opener}{shown.join(", ")}{closer}")
}
