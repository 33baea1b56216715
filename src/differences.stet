// Says where a value departs from what was expected.
import diff
import ./patterns { Pattern }
import ./values { Value }

const max_listed = 10

// Texts up to this size are shown whole, and longer ones for this far around their first
// difference.
const context_bytes = 40

// Lining up two lists reads all that's in them, and the lists inside are then lined up again. This
// much is enough for any one pair. Once it's used up, lists are compared by position.
const max_aligned = 2 * values.max_weight

// Writing out a path, an item or a byte of a message takes about as long as comparing this many
// items.
const work_per_write = 10

// Returns the details for a failed check. The value mustn't fit the pattern.
pub fn explain(pattern: Pattern<Value>, value: Value) -> List<Text> {
  found = list("", pattern, value)
  if found == [mismatch(pattern, value)] { return found }
  ["expected: {patterns.brief(pattern)}", "     got: {value.brief()}"] + found
}

// Returns a line for each of the first few differences, with paths that start from `root`.
pub fn list(root: Str, pattern: Pattern<Value>, value: Value) -> List<Text> {
  search(root, pattern, value).lines
}

// Returns how many lines `list` would, and adds what finding them took to `work`.
pub fn count(pattern: Pattern<Value>, value: Value, edit work: Int) -> Int {
  findings = search("", pattern, value)
  work += findings.work
  findings.lines.size
}

fn search(root: Str, pattern: Pattern<Value>, value: Value) -> Findings {
  var findings = Findings {}
  findings.against_pattern(root, pattern, value) catch Enough(_) {
    findings.lines.push("... and more differences")
  }

  findings
}

type Findings { lines: List<Text> = [], aligned: Int = 0, work: Int = 0 }

// Ends the search once enough has been found.
data Enough {}

fn Findings.note(edit self, path: Str, message: Str) {
  if @lines.size == max_listed { fail Enough {} }
  @work += work_per_write * message.size
  @lines.push(if path.is_empty() { message } else { "{path}: {message}" })
}

fn Findings.missing(edit self, path: Str, wanted: Str) { @note(path, "missing, expected {wanted}") }

fn Findings.extra(edit self, path: Str, value: Value) { @note(path, "unexpected {value.brief()}") }

fn mismatch(pattern: Pattern<Value>, value: Value) -> Text {
  "expected {patterns.brief(pattern)}, got {value.brief()}"
}

fn field_path(path: Str, name: Str) -> Text {
  label = values.shorten(values.field_label(name))
  if values.is_word(name) { "{path}.{label}" } else { "{path}[{label}]" }
}

fn exactly(value: Value) -> Pattern<Value> { :compare(:equal, value) }

fn Findings.against_pattern(edit self, path: Str, pattern: Pattern<Value>, value: Value) {
  @work += work_per_write + path.size
  if patterns.fits(pattern, value, edit @work) { return }
  match (pattern, value) {
    (:compare(:equal, :text(wanted)), :text(got)) => {
      @work += min(wanted.value.size, got.value.size)
      @note(path, text_difference(wanted.value, got.value))
    }
    (:compare(:equal, :list(wanted, wanted_bulk)), :list(got, got_bulk)) => {
      weight = wanted_bulk.weight + got_bulk.weight
      @work += work_per_write * weight
      if @aligned + weight > max_aligned {
        return @against_stretch(path, wanted.value, got.value, 0)
      }

      @aligned += weight
      @align(path, wanted.value, got.value)
    }
    (:compare(:equal, :record(wanted, _)), :record(got, _)) => {
      fields = wanted.value.map((name, field) => (name, exactly(field)))
      @against_fields(path, fields, false, got.value)
    }
    (:list(wanted, is_open), :list(got, _)) => @against_items(path, wanted, is_open, got.value, 0)
    (:record(wanted, is_open), :record(got, _)) => @against_fields(path, wanted, is_open, got.value)
    else => @note(path, mismatch(pattern, value))
  }
}

fn Findings.against_fields(
  edit self,
  path: Str,
  wanted: [(Text, Pattern<Value>)],
  is_open: Bool,
  got: Map<Text, Value>,
) {
  for (name, _) in wanted { @work += work_per_write + name.size }
  for (name, pattern) in wanted {
    if got.get(name) is some(field) {
      @against_pattern(field_path(path, name), pattern, field)
    } else {
      @missing(field_path(path, name), patterns.brief(pattern))
    }
  }

  if is_open { return }
  names = Set.of(wanted.map(((name, _)) => name))
  for name, field in got {
    @work += work_per_write + name.size
    if not names.has(name) { @extra(field_path(path, name), field) }
  }
}

// Compares by position. `got` begins at the index `start` of its list.
fn Findings.against_items(
  edit self,
  path: Str,
  wanted: [Pattern<Value>],
  is_open: Bool,
  got: [Value],
  start: Int,
) {
  for index, pattern in wanted {
    if got.get(index) is some(item) {
      @against_pattern("{path}[{start + index}]", pattern, item)
    } else {
      @missing("{path}[{start + got.size}]", patterns.brief(pattern))
    }
  }

  if is_open { return }
  for index in wanted.size..got.size { @extra("{path}[{start + index}]", got[index]) }
}

// Lines up the items that two lists share, so that one insertion is one difference. The indexes
// that it reports are those of the list that was got.
fn Findings.align(edit self, path: Str, wanted: [Value], got: [Value]) {
  changes = diff.items(wanted.map(item => key_of(item)), got.map(item => key_of(item)))

  // Among repeated items, a diff may take one changed item for an insertion and a distant removal.
  edits = changes.count(change => change is not :same(_, _))
  if wanted.size == got.size and unequal_positions(wanted, got) <= edits {
    return @against_stretch(path, wanted, got, 0)
  }

  var wanted_from = 0, got_from = 0
  for change in changes {
    :same(wanted_at, got_at) = change else continue
    @against_stretch(path, wanted[wanted_from..wanted_at], got[got_from..got_at], got_from)
    wanted_from = wanted_at + 1
    got_from = got_at + 1
  }

  @against_stretch(path, wanted[wanted_from..], got[got_from..], got_from)
}

// Returns a text that two values share exactly when they're equal. Their source wouldn't do, since
// it shows the order of fields.
fn key_of(value: Value) -> Text {
  var key = ""
  write_key(value, edit key)
  key
}

fn write_key(value: Value, edit key: Text) {
  match value {
    :list(items, _) => {
      key.add("[")
      for item in items.value { write_key(item, edit key) }
      key.add("]")
    }
    :record(fields, _) => {
      key.add("\{")
      for name in fields.value.keys().sorted() {
        key.add(values.quote(name))
        write_key(fields.value[name], edit key)
      }

      key.add("}")
    }
    else => key.add("{value.source()},")
  }
}

fn unequal_positions(wanted: [Value], got: [Value]) -> Int {
  var count = 0
  for index, item in wanted {
    if item != got[index] { count += 1 }
  }

  count
}

fn Findings.against_stretch(edit self, path: Str, wanted: [Value], got: [Value], start: Int) {
  @against_items(path, wanted.map(item => exactly(item)), false, got, start)
}

fn text_difference(wanted: Str, got: Str) -> Text {
  if max(wanted.size, got.size) <= context_bytes {
    return "expected {values.quote(wanted)}, got {values.quote(got)}"
  }

  same = wanted.common_prefix(got)
  (before, last_line) = same.cut_last('\n')
  place = if last_line is some(line) {
    "line {before.count("\n") + 2}, character {line.char_count() + 1}"
  } else {
    "character {same.char_count() + 1}"
  }

  "from {place}, expected {excerpt(wanted, same)}, got {excerpt(got, same)}"
}

// Quotes the part of a text that's around the end of its prefix `same`.
fn excerpt(text: Str, same: Str) -> Text {
  lead = same.last_bytes(context_bytes / 4)
  rest = text.trim_prefix(same)
  shown = rest.first_bytes(context_bytes)
  opener = if lead.size < same.size { "..." } else { "" }
  closer = if shown.size < rest.size { "..." } else { "" }
  "{opener}{values.quote(lead + shown)}{closer}"
}
