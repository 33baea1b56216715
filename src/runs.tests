import ./parser

fn titles(source: Str) -> List<Text> {
  var found = List<Text>()
  visit_all(parser.parse(source), run => found.push(run.title()))
  found
}

test "only the innermost scenarios are run, in order" {
  source = `
    scenario "a" {
      scenario "b" { scenario "c" {} }
      scenario "d" {}
    }
    scenario "e" {}
    `
  expect titles(source) == ["a > b > c", "a > d", "e"]
}
