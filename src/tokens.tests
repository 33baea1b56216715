fn spellings(source: Str) -> Text { split(source).map(token => token.spelling).join(" ").trim() }

test spellings {
  ""                      => ""
  "a<=b+=1_000 # comment" => "a <= b += 1_000"
  `f("# a \" b",..)`      => `f ( "# a \" b" , .. )`
  "\u{feff}a\r\nb"        => "a b"
}

test "tokens know their places" {
  tokens = split("\n  \"é\" 1_0")
  expect tokens[0].starts_line and tokens[0].at == Position { line: 2, column: 3 }
  expect not tokens[1].starts_line and tokens[1].at == Position { line: 2, column: 7 }
  expect tokens[1].kind == :number and tokens[2].kind == :end
}

fn complaint(source: Str) -> Text {
  _ = split(source) catch e { return "{e.at.column}: {e.message}" }
  "accepted"
}

test complaint {
  `a "b`       => "3: this text has no closing quote"
  "a ; b"      => `3: unexpected character ";"`
  "1.5"        => "1: numbers are whole, so count in a smaller unit, such as cents"
  `"\q"`       => `1: a \ in a text is followed by n, r, t, ", \ or u{hex}`
  `"\u{d800}"` => `1: a \ in a text is followed by n, r, t, ", \ or u{hex}`
}

test "any quoted text reads back the same" (text: Text) {
  expect split(values.quote(text))[0].kind == :text(text)
}

table Line   | source: Str {
  blank      | ""
  code       | "check a"
  comment    | "# check b"
  code_noted | "check c  # d"
}

table Break | source: Str {
  lf        | "\n"
  cr_lf     | "\r\n"
  cr        | "\r"
}

test "however its lines end, a file is refused or all its code is read" (lines: [(Line, Break)]) {
  source = lines.map(((line, end)) => "{line.source}{end.source}").join("")
  found = spellings(source) catch _ {
    expect lines.any(((_, end)) => end is :cr)
    return
  }

  code = lines.map(((line, _)) => "{line.source.cut('#').0} ").join("")
  expect found == code.words().list().join(" ")
}
