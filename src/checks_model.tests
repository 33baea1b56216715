// Writes generated checks, and compares their verdicts with what a reader would take them to say.
import ./machine
import ./parser
import ./runs

// The value is none for a call that raises a failure.
table Operand | source: Str | value: Bool? {
  yes         | "true"      | true
  no          | "false"     | false
  raises      | "boom()"    | none
}

table Ending    | source: Str {
  plain         | ""
  failing       | " fails"
  matches_true  | " matches true"
  matches_false | " matches false"
}

// `is_or` chooses the word that joins it to the term before.
data Term { is_or: Bool, is_negated: Bool, operand: Operand }

type Terms = List<Term> where 1 <= it.size <= 3

fn source_of(terms: [Term], ending: Ending) -> Text {
  var source = ""
  for index, term in terms {
    if index > 0 {
      source.add(if term.is_or { " or " } else { " and " })
    }

    if term.is_negated { source.add("not ") }
    source.add(term.operand.source)
  }

  source + ending.source
}

// Returns none if the failure isn't caught.
fn value_of(operand: Operand, ending: Ending) -> Bool? {
  match ending {
    :plain | :matches_true => operand.value
    :failing => operand.value is none
    :matches_false => not try operand.value
  }
}

// A reader takes the ending to be about the operand that it follows, as `contains` would be.
fn reads_as_true(terms: [Term], ending: Ending) -> Bool {
  var is_true = true
  for index, term in terms {
    if index > 0 and term.is_or {
      if is_true { return true }
    } else if not is_true {
      continue
    }

    value = value_of(term.operand, if index == terms.size - 1 { ending } else { :plain })
      else return false

    is_true = value != term.is_negated
  }

  is_true
}

// Returns none if the file is refused.
fn passes(check: Str) -> Bool? {
  program = parser.parse("fn boom() \{ fail 1 }\nscenario \"s\" \{ check {check} }") catch _ {
    return none
  }

  var is_pass = false
  runs.visit_selected(program, runs.Selection {}, run => {
    is_pass = machine.perform(program, run, 1000).is_pass()
  })

  is_pass
}

test "a check passes exactly when it reads as true, or else it's refused" (
  terms: Terms,
  ending: Ending,
) {
  if passes(source_of(terms, ending)) is some(is_pass) {
    expect is_pass == reads_as_true(terms, ending)
  } else {
    expect ending is not :plain and (terms.size > 1 or terms[0].is_negated)
  }
}

test "parentheses make a condition the subject of `fails` or `matches`" {
  expect passes("(true and boom()) fails") == true and passes("(not true) matches false") == true
}
