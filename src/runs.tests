import ./parser

fn titles(source: Str, selection: Selection = Selection {}) -> List<Text> {
  var found = List<Text>()
  visit_selected(parser.parse(source), selection, run => found.push(run.title()))
  found
}

test "only the innermost scenarios are run, in order" {
  source = `
    scenario "a" {
      scenario "b" { scenario "c" {} }
      scenario "d" {}
    }
    scenario "e" {}
    `
  expect titles(source) == ["a > b > c", "a > d", "e"]
}

test "a scenario runs once for each row, and nested tables multiply" {
  source = `
    scenario "a" {
      examples {
        | x | y        |
        | 1 | [1,  -2] |
        | 2 | "|"      |
      }
      scenario "b" {
        examples {
          | z |
          | 3 |
          | x |
        }
      }
      scenario "c" {}
    }
    `
  expect titles(source) == [
    "a [x = 1, y = [1, -2]] > b [z = 3]",
    "a [x = 1, y = [1, -2]] > b [z = x]",
    "a [x = 1, y = [1, -2]] > c",
    `a [x = 2, y = "|"] > b [z = 3]`,
    `a [x = 2, y = "|"] > b [z = x]`,
    `a [x = 2, y = "|"] > c`,
  ]
}

const numbered = `
  scenario "a" {
    examples {
      | x |
      | 1 |
      | 2 |
    }
    scenario "b" {
      check true
    }
    scenario "c" {}
  }

  scenario "d" {}
  `

fn at_lines(lines: List<Int>) -> Text { titles(numbered, Selection { lines }).join("; ") }

test at_lines {
  [2]      => "a [x = 1] > b; a [x = 1] > c; a [x = 2] > b; a [x = 2] > c"
  [5]      => "a [x = 2] > b; a [x = 2] > c"
  [8]      => "a [x = 1] > b; a [x = 2] > b"
  [10, 4]  => "a [x = 1] > c"
  [13]     => "d"
  [4, 5]   => ""
  [8, 10]  => ""
  [12]     => ""
  [13, 99] => ""
}

test "runs can be selected by a part of their title" {
  expect titles(numbered, Selection { title_part: "2] > c" }) == ["a [x = 2] > c"]
}
