// Writes generated values and patterns as source, and compares what each use of a pattern makes of
// them with a plain model of LANGUAGE.md. The claims begin where the pattern has been parsed and
// evaluated, so this covers the way there, and the differences that are reported.
import ./machine
import ./operators { Comparison }
import ./outcomes { Outcome }
import ./parser
import ./runs

// With few names and numbers, values often coincide. Some names are pieces of others.
type Word = a | ab | b
type Small = Int where -1 <= it <= 1

type Sample =
  | nothing
  | truth(Bool)
  | number(Small)
  | word(Word)
  | list(List<Sample>)
  | record(Map<Word, Sample>)

type Shape =
  | anything
  | exact(Sample)
  | condition(Comparison, Sample)
  | list(List<Shape>, is_open: Bool)
  | record(Map<Word, Shape>, is_open: Bool)

fn Sample.source(self) -> Text {
  match self {
    :nothing => "none"
    :truth(truth) => "{truth}"
    :number(number) => "{number}"
    :word(word) => "\"{word.name}\""
    :list(items) => "[{items.map(item => item.source()).join(", ")}]"
    :record(fields) => "\{{fields.map((key, field) => "{key.name}: {field.source()}").join(", ")}}"
  }
}

fn Shape.source(self) -> Text {
  match self {
    :anything => "any"
    :exact(sample) => sample.source()
    :condition(comparison, sample) => "{comparison.symbol} {sample.source()}"
    :list(items, is_open) => "[{listed(items.map(item => item.source()), is_open)}]"
    :record(fields, is_open) => {
      "\{{listed(fields.map((key, field) => "{key.name}: {field.source()}"), is_open)}}"
    }
  }
}

fn listed(take parts: List<Text>, is_open: Bool) -> Text {
  if is_open { parts.push("..") }
  parts.join(", ")
}

// Whether it has a part such as `< [1]`, which is an error.
fn Shape.is_senseless(self) -> Bool {
  match self {
    :condition(:below | :at_most | :above | :at_least, sample) => {
      sample is not :number(_) | :word(_)
    }
    :list(items, _) => items.any(item => item.is_senseless())
    :record(fields, _) => fields.any((_, field) => field.is_senseless())
    else => false
  }
}

fn Shape.accepts(self, sample: Sample) -> Bool {
  match (self, sample) {
    (:anything, _) => true
    (:exact(wanted) | :condition(:equal, wanted), _) => sample == wanted
    (:condition(:unequal, unwanted), _) => sample != unwanted
    (:condition(:contains, item), :list(items)) => items.has(item)
    (:condition(:contains, :word(piece)), :word(word)) => word.name.contains(piece.name)
    (:condition(:contains, :word(key)), :record(fields)) => fields.has(key)
    (:condition(order, :number(limit)), :number(number)) => is_on_side(order, number - limit)
    (:condition(order, :word(limit)), :word(word)) => is_on_side(order, Int(word) - Int(limit))
    (:list(wanted, is_open), :list(items)) => {
      for index, shape in wanted {
        if not (items.get(index) is some(item) and shape.accepts(item)) { return false }
      }

      is_open or items.size == wanted.size
    }
    (:record(wanted, is_open), :record(fields)) => {
      wanted.all((key, shape) => fields.get(key) is some(field) and shape.accepts(field))
        and (is_open or fields.all((key, _) => wanted.has(key)))
    }
    else => false
  }
}

fn is_on_side(order: Comparison, excess: Int) -> Bool {
  match order.symbol {
    "<" => excess < 0
    "<=" => excess <= 0
    ">" => excess > 0
    ">=" => excess >= 0
    else => false
  }
}

// How a value that's made for a pattern may depart from it.
type Slip = no_slip | one_more | one_fewer | other_part

// A random value seldom comes near a random pattern, so this makes one that does.
fn Shape.example(self, slip: Slip, other: Sample) -> Sample {
  match self {
    :anything => other
    :condition(:contains, item) => :list(if slip is :one_fewer { [other] } else { [other, item] })
    :exact(sample) | :condition(_, sample) => if slip is :other_part { other } else { sample }
    :list(shapes, _) => {
      var items = shapes.map(shape => shape.example(slip, other))
      if slip is :one_more { items.push(other) }
      if slip is :one_fewer { _ = items.pop() }
      :list(items)
    }
    :record(shapes, _) => {
      var fields = shapes.map((key, shape) => (key, shape.example(slip, other))).reversed()
      if slip is :one_more and not shapes.has(:b) { fields.push((:b, other)) }
      if slip is :one_fewer { _ = fields.pop() }
      :record(Map.of_pairs(fields))
    }
  }
}

fn outcomes_of(pattern: Str, value: Str) -> List<Outcome> {
  program = parser.parse("""
    service S \{ f(x) }
    fn raise(value) \{ fail value }
    scenario "a check" \{ check {value} matches {pattern} }
    scenario "a failure" \{ check raise({value}) fails {pattern} }
    scenario "a call" \{
      expect S.f({pattern})
      S.f({value})
    }
    scenario "a ban" \{
      allow S.f(any)
      expect S.f({pattern}) never
      S.f({value})
    }
    """)
  var found = List<Outcome>()
  runs.visit_selected(
    program,
    runs.Selection {},
    run => found.push(machine.perform(program, run, 1_000_000)),
  )
  found
}

fn expect_agreement(shape: Shape, sample: Sample) {
  outcomes = outcomes_of(shape.source(), sample.source())
  if shape.is_senseless() {
    summaries = outcomes.map(outcome => outcome.stop?.problem.summary else "")
    expect summaries.count(summary => summary.starts_with("error: needed a number or a text")) == 4
    return
  }

  fits = shape.accepts(sample)
  expect outcomes.map(outcome => outcome.is_pass()) == [fits, fits, fits, not fits]

  // The line after the closest expectation has to say what's wrong.
  if not fits {
    expect outcomes[2].stop?.problem.details.get(1)?.starts_with("  x") == true
  }
}

test "a value fits a pattern just when the model says so" (shape: Shape, sample: Sample) {
  expect_agreement(shape, sample)
  for slip in Slip.all { expect_agreement(shape, shape.example(slip, sample)) }
}

test "each condition agrees with the model on each kind of value, alone or nested" {
  samples: List<Sample> = [
    :nothing,
    :truth(false),
    :number(-1),
    :number(0),
    :word(:a),
    :word(:ab),
    :word(:b),
    :list([]),
    :list([:number(0), :word(:a)]),
    :record(Map.of_pairs([(Word.a, Sample.number(0))])),
  ]
  for comparison in Comparison.all {
    for operand in samples {
      shape = Shape.condition(comparison, operand)
      for sample in samples {
        expect_agreement(shape, sample)
        expect_agreement(:list([shape], false), :list([sample]))
        expect_agreement(
          :record(Map.of_pairs([(Word.a, shape)]), false),
          :record(Map.of_pairs([(Word.a, sample)])),
        )
      }
    }
  }
}
