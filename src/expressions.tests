fn complaint(source: Str) -> Text {
  var input = Reader(source)
  _ = parse(edit input) catch e {
    return match e {
      SourceError(error) => "{error.at.column}: {error.message}"
      else => "too deep"
    }
  }

  "accepted"
}

test complaint {
  "[1, \{a: -2,},]"   => "accepted"
  "order.check"       => "accepted"
  "1 +"               => "4: expected a value, but found the end of the file"
  "[1 2]"             => "4: expected `,` or `]`, but found `2`"
  "[,]"               => "2: expected a value, but found `,`"
  "(1]"               => "3: expected `)`, but found `]`"
  "1 + while"         => "5: expected a value, but found `while`"
  "1 < 2 < 3"         => "7: comparisons don't chain, so join them with `and`"
  `{a: 1, "a": 2}`    => `8: the field "a" is given twice`
  "(".repeat(5000)    => "too deep"
  "-".repeat(5000)    => "too deep"
  "not ".repeat(5000) => "too deep"
}
