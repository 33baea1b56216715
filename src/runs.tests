import ./parser

fn titles(source: Str) -> List<Text> {
  var found = List<Text>()
  visit_all(parser.parse(source), run => found.push(run.title()))
  found
}

test "only the innermost scenarios are run, in order" {
  source = `
    scenario "a" {
      scenario "b" { scenario "c" {} }
      scenario "d" {}
    }
    scenario "e" {}
    `
  expect titles(source) == ["a > b > c", "a > d", "e"]
}

test "a scenario runs once for each row, and nested tables multiply" {
  source = `
    scenario "a" {
      examples {
        | x | y        |
        | 1 | [1,  -2] |
        | 2 | "|"      |
      }
      scenario "b" {
        examples {
          | z |
          | 3 |
          | x |
        }
      }
      scenario "c" {}
    }
    `
  expect titles(source) == [
    "a [x = 1, y = [1, -2]] > b [z = 3]",
    "a [x = 1, y = [1, -2]] > b [z = x]",
    "a [x = 1, y = [1, -2]] > c",
    `a [x = 2, y = "|"] > b [z = 3]`,
    `a [x = 2, y = "|"] > b [z = x]`,
    `a [x = 2, y = "|"] > c`,
  ]
}
