fn complaint(source: Str) -> Text {
  _ = parse(source) catch e { return "{e.at.line}:{e.at.column}: {e.message}" }
  "accepted"
}

test "functions are declared once, each on its own lines" {
  expect complaint("fn f(a, b) = a\nfn g() \{ return }") == "accepted"
  expect complaint("fn f() = 1\nfn f() = 2") == "2:4: `f` is declared twice"
  expect complaint("fn f() = 1 fn g() = 2") == "1:12: expected the end of the line, but found `fn`"
  expect complaint("fn f() \{\n  g()") == "2:6: expected `}`, but found the end of the file"
  expect complaint("fn f() = {"[".repeat(200)}") == "1:110: this is nested more than 100 deep"
}
