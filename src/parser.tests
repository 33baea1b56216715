fn complaint(source: Str) -> Text {
  _ = parse(source) catch e { return "{e.at.line}:{e.at.column}: {e.message}" }
  "accepted"
}

test "functions are declared once, each on its own lines" {
  expect complaint("fn f(a, b) = a\nfn g() \{ return }") == "accepted"
  expect complaint("fn f() = 1\nfn f() = 2") == "2:4: `f` is declared twice"
  expect complaint("fn f() = 1 fn g() = 2") == "1:12: expected the end of the line, but found `fn`"
  expect complaint("fn f() \{\n  g()") == "2:6: expected `}`, but found the end of the file"
  expect complaint("fn f() = {"[".repeat(200)}") == "1:110: this is nested more than 100 deep"
}

test "a scenario has a title, then its setup, then its nested scenarios" {
  expect complaint("scenario \{}") == "1:10: expected a title in quotes, but found `\{`"
  expect complaint("scenario \"a\" \{\n scenario \"b\" \{}\n check true\n}")
    == "3:2: setup goes above the nested scenarios that share it"
  expect complaint(`scenario "a" {`.repeat(200)) == "1:1401: this is nested more than 100 deep"
}

fn table_complaint(rows: Str) -> Text {
  complaint("scenario \"a\" \{ examples \{\n{rows.replace(";", "\n")}\n} }")
}

test table_complaint {
  "| a | b |; | 1 | 2 |"   => "accepted"
  "| a |"                  => "3:1: a table needs at least one row below its column names"
  "| a | b |;| 1 |"        => "3:1: each row needs 2 cells, but this has 1"
  "| a |;| 1;| 2 |"        => "4:1: expected `|` to end the cell, on its line, but found `|`"
  "| a |;| 1 | };examples" => "4:1: a scenario has at most one table of examples"
}

// With a name twice, a pattern's count of fields would let it overlook another.
test "a pattern can't name a field twice" {
  expect complaint(`scenario "s" { check 1 matches {a: any, "a": any} }`)
    == `1:41: the field "a" is given twice`
}

test "`not` can't turn a check for a failure around" {
  expect complaint(`scenario "s" { check not pay() fails }`)
    == "1:32: `fails` makes a check of its own, and can't be joined with `not`, `and` or `or`"
}
