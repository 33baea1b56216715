// Says where a value departs from what was expected.
import diff
import ./efforts { Effort, work_per_write }
import ./patterns { Pattern }
import ./values { Value }

const max_listed = 10

// Texts up to this size are shown whole, and longer ones for this far around their first
// difference.
const context_bytes = 40

// Returns the details for a failed check. The value mustn't fit the pattern.
pub fn explain(pattern: Pattern<Value>, value: Value) -> List<Text> {
  var effort = efforts.for_listing()
  found = list("", pattern, value, edit effort)
  if found == [mismatch(pattern, value)] { return found }
  ["expected: {patterns.brief(pattern)}", "     got: {value.brief()}"] + found
}

// Returns a line for each of the first few differences, with paths that start from `root`. Once the
// effort is spent, lists are compared by position, which reads each item just once.
pub fn list(root: Str, pattern: Pattern<Value>, value: Value, edit effort: Effort) -> List<Text> {
  var findings = Findings { is_listing: true, path: root, effort }
  findings.against_pattern(pattern, value) catch Enough(_) {
    findings.lines.push("... and more differences")
  }

  effort = findings.effort
  findings.lines
}

// How many differences there are, and how many bytes the unequal texts share at their ends.
pub data Extent { count: Int = 0, shared_bytes: Int = 0 }

// Takes in all the differences, however few a report would list. It stops short if the effort is
// spent.
pub fn measure(pattern: Pattern<Value>, value: Value, edit effort: Effort) -> Extent {
  var findings = Findings { is_listing: false, path: "", effort }
  findings.against_pattern(pattern, value) catch Enough(_) {}
  effort = findings.effort
  findings.extent
}

type Findings {
  // If it's false, the differences are only measured.
  is_listing: Bool,
  // Leads to the part that's being compared.
  path: Text,
  effort: Effort,
  extent: Extent = Extent {},
  lines: List<Text> = [],
}

// Ends the search once enough has been found.
data Enough {}

fn Findings.note(edit self, describe: fn() -> Text) {
  @extent.count += 1
  if not @is_listing {
    if @effort.is_spent() { fail Enough {} }
    return
  }

  if @lines.size == max_listed { fail Enough {} }
  message = describe()
  @lines.push(if @path.is_empty() { message } else { "{@path}: {message}" })
}

fn mismatch(pattern: Pattern<Value>, value: Value) -> Text {
  line = "expected {patterns.brief(pattern)}, got {value.brief()}"
  (:compare(:equal, :text(wanted)), :text(got)) = (pattern, value) else return line
  line + character_note(wanted.value, got.value)
}

// An item of a list, or a field of a record.
type Place = item(Int) | field(Str)

fn Place.label(self) -> Text {
  match self {
    :item(index) => "[{index}]"
    :field(name) => {
      label = values.shorten(values.field_label(values.start_of(name, values.brief_bytes)))
      if values.is_word(name) { ".{label}" } else { "[{label}]" }
    }
  }
}

fn exactly(value: Value) -> Pattern<Value> { :compare(:equal, value) }

// It goes into a list or a record without asking first whether that fits, since each level would
// then read all that's below it again.
fn Findings.against_pattern(edit self, pattern: Pattern<Value>, value: Value) {
  match (pattern, value) {
    (:compare(:equal, :list(wanted, _)), :list(got, _)) => @align(wanted.value, got.value)
    (:compare(:equal, :record(wanted, _)), :record(got, _)) => {
      @against_fields(wanted.value.map((name, field) => (name, exactly(field))), false, got.value)
    }
    (:list(wanted, is_open), :list(got, _)) => @against_items(wanted, is_open, got.value)
    (:record(wanted, is_open), :record(got, _)) => @against_fields(wanted, is_open, got.value)
    _ if patterns.fits(pattern, value, edit @effort.work) => {}
    (:compare(:equal, :text(wanted)), :text(got)) => {
      shared =
        wanted.value.common_prefix(got.value).size + wanted.value.common_suffix(got.value).size
      @extent.shared_bytes += shared
      @effort.work += shared
      @note(
        () => text_difference(wanted.value, got.value) + character_note(wanted.value, got.value)
      )
    }
    else => @note(() => mismatch(pattern, value))
  }
}

// Compares what's wanted at a place with what was got there. Either may be absent.
fn Findings.against_part(edit self, place: Place, wanted: Pattern<Value>?, got: Value?) {
  // Most parts are plain values that fit, and need no path.
  if wanted is some(pattern)
      and got is some(value)
      and value is not :list(_, _) | :record(_, _)
      and patterns.fits(pattern, value, edit @effort.work) {
    return
  }

  outer = @path.size
  if @is_listing { @path.add(place.label()) }
  @effort.work += work_per_write
  match (wanted, got) {
    (some(pattern), some(value)) => @against_pattern(pattern, value)
    (some(pattern), none) => @note(() => "missing, expected {patterns.brief(pattern)}")
    (none, some(value)) => @note(() => "unexpected {value.brief()}")
    (none, none) => {}
  }

  @path.truncate(outer)
}

fn Findings.against_fields(
  edit self,
  wanted: [(Text, Pattern<Value>)],
  is_open: Bool,
  got: Map<Text, Value>,
) {
  for (name, _) in wanted { @effort.work += work_per_write + name.size }
  for (name, pattern) in wanted { @against_part(:field(name), pattern, got.get(name)) }
  if is_open { return }
  names = Set.of(wanted.map(((name, _)) => name))
  for name, field in got {
    @effort.work += work_per_write + name.size
    if not names.has(name) { @against_part(:field(name), none, field) }
  }
}

// Compares by position, unless all that's wrong is one item too many or too few.
fn Findings.against_items(edit self, wanted: [Pattern<Value>], is_open: Bool, got: [Value]) {
  var head = 0
  if not is_open and (got.size - wanted.size).abs() == 1 and not @effort.is_spent() {
    shortest = min(wanted.size, got.size)
    while head < shortest and patterns.fits(wanted[head], got[head], edit @effort.work) {
      head += 1
    }

    // The odd item can't be after the first misfit. If an earlier one would do, so will that one.
    if got.size > wanted.size {
      if patterns.fit_in_turn(wanted[head..], got[head + 1..], edit @effort.work) {
        return @against_part(:item(head), none, got[head])
      }
    } else if patterns.fit_in_turn(wanted[head + 1..], got[head..], edit @effort.work) {
      return @against_part(:item(head), wanted[head], none)
    }
  }

  for index in head..wanted.size {
    @against_part(:item(min(index, got.size)), wanted[index], got.get(index))
  }

  if is_open { return }
  for index in wanted.size..got.size { @against_part(:item(index), none, got[index]) }
}

// Compares by position. `got` begins at the index `start` of its list.
fn Findings.against_stretch(edit self, wanted: [Value], got: [Value], start: Int) {
  for index, item in wanted {
    // Long lists are mostly of numbers, which are several times as quick to pass over here.
    @effort.work += 1
    if item is :number(a) and index < got.size and got[index] is :number(b) and a == b { continue }
    @against_part(:item(start + min(index, got.size)), exactly(item), got.get(index))
  }

  for index in wanted.size..got.size { @against_part(:item(start + index), none, got[index]) }
}

// Lines up the items that two lists share, so that one insertion is one difference. The indexes
// that it reports are those of the list that was got.
fn Findings.align(edit self, wanted: [Value], got: [Value]) {
  if @effort.is_spent() { return @against_stretch(wanted, got, 0) }

  // Passing over the ends that they share is much quicker than a diff.
  shortest = min(wanted.size, got.size)
  var head = 0, tail = 0
  while head < shortest and wanted[head].equals(got[head], edit @effort.work) { head += 1 }
  while head + tail < shortest
      and wanted[wanted.size - 1 - tail].equals(got[got.size - 1 - tail], edit @effort.work) {
    tail += 1
  }

  @align_middles(wanted[head..wanted.size - tail], got[head..got.size - tail], head)
}

fn Findings.align_middles(edit self, wanted: [Value], got: [Value], start: Int) {
  if wanted.is_empty() or got.is_empty() or (wanted.size == 1 and got.size == 1) {
    return @against_stretch(wanted, got, start)
  }

  weight = wanted.sum(item => item.weight()) + got.sum(item => item.weight())
  @effort.work += work_per_write * weight
  if @effort.is_spent() { return @against_stretch(wanted, got, start) }
  changes = diff.items(wanted.map(item => key_of(item)), got.map(item => key_of(item)))

  // Among repeated items, a diff may take one changed item for an insertion and a distant removal.
  edits = changes.count(change => change is not :same(_, _))
  if wanted.size == got.size and unequal_positions(wanted, got) <= edits {
    return @against_stretch(wanted, got, start)
  }

  var wanted_from = 0, got_from = 0
  for change in changes {
    :same(wanted_at, got_at) = change else continue
    @against_stretch(wanted[wanted_from..wanted_at], got[got_from..got_at], start + got_from)
    wanted_from = wanted_at + 1
    got_from = got_at + 1
  }

  @against_stretch(wanted[wanted_from..], got[got_from..], start + got_from)
}

// Returns a text that two values share exactly when they're equal. Their source wouldn't do, since
// it shows the order of fields.
fn key_of(value: Value) -> Text {
  var key = ""
  write_key(value, edit key)
  key
}

fn write_key(value: Value, edit key: Text) {
  match value {
    :list(items, _) => {
      key.add("[")
      for item in items.value { write_key(item, edit key) }
      key.add("]")
    }
    :record(fields, _) => {
      key.add("\{")
      for name in fields.value.keys().sorted() {
        key.add(values.quote(name))
        write_key(fields.value[name], edit key)
      }

      key.add("}")
    }
    else => key.add("{value.source()},")
  }
}

fn unequal_positions(wanted: [Value], got: [Value]) -> Int {
  var count = 0
  for index, item in wanted {
    if item != got[index] { count += 1 }
  }

  count
}

fn text_difference(wanted: Str, got: Str) -> Text {
  if max(wanted.size, got.size) <= context_bytes {
    return "expected {values.quote(wanted)}, got {values.quote(got)}"
  }

  same = wanted.common_prefix(got)
  (before, last_line) = same.cut_last('\n')
  place = if last_line is some(line) {
    "line {before.count("\n") + 2}, character {line.char_count() + 1}"
  } else {
    "character {same.char_count() + 1}"
  }

  "from {place}, expected {excerpt(wanted, same)}, got {excerpt(got, same)}"
}

// Quotes the part of a text that's around the end of its prefix `same`.
fn excerpt(text: Str, same: Str) -> Text {
  lead = same.last_bytes(context_bytes / 4)
  rest = text.trim_prefix(same)
  shown = rest.first_bytes(context_bytes)
  opener = if lead.size < same.size { "..." } else { "" }
  closer = if shown.size < rest.size { "..." } else { "" }
  "{opener}{values.quote(lead + shown)}{closer}"
}

// Outside ASCII, different characters can look alike, so this spells out the first two that differ.
// It's empty if neither is outside ASCII.
fn character_note(wanted: Str, got: Str) -> Text {
  same = wanted.common_prefix(got)
  wanted_char = wanted.trim_prefix(same).chars.first()
  got_char = got.trim_prefix(same).chars.first()
  if [wanted_char, got_char].all(char => char is none | some('\u{0}'..='\u{7f}')) { return "" }
  " (first difference: expected {spelled(wanted_char)}, got {spelled(got_char)})"
}

fn spelled(char: Char?) -> Text {
  if char is some(known) { values.escape(known) } else { "nothing" }
}
