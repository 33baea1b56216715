fn complaint(source: Str) -> Text {
  var input = Reader(source)
  _ = parse(edit input) catch e {
    return match e {
      SourceError(error) => "{error.at.column}: {error.message}"
      else => "too deep"
    }
  }

  "accepted"
}

test complaint {
  "[1, \{a: -2,},]"        => "accepted"
  "order.check"            => "accepted"
  "1 +"                    => "4: expected a value, but found the end of the file"
  "[1 2]"                  => "4: expected `,` or `]`, but found `2`"
  "[,]"                    => "2: expected a value, but found `,`"
  "(1]"                    => "3: expected `)`, but found `]`"
  "1 + while"              => "5: expected a value, but found `while`"
  "1 < 2 < 3"              => "7: comparisons don't chain, so join them with `and`"
  `{a: 1, "a": 2}`         => `8: the field "a" is given twice`
  "9223372036854775807"    => "accepted"
  "9223372036854775808"    => "1: `9223372036854775808` isn't a number that fits in 64 bits"
  "3x"                     => "1: `3x` isn't a number that fits in 64 bits"
  "-9223372036854775809"   => "2: `-9223372036854775809` isn't a number that fits in 64 bits"
  "1 -9223372036854775808" => "4: `9223372036854775808` isn't a number that fits in 64 bits"
  "(".repeat(5000)         => "too deep"
  "-".repeat(5000)         => "too deep"
  "not ".repeat(5000)      => "too deep"
}
