import ./expressions
import ./token_reader { Reader }

fn value_of(source: Str) -> Text {
  var input = Reader(source), machine = Machine(max_steps: 100_000)
  expression = expressions.parse(edit input)
  machine.evaluate(expression).source() catch Mistake(mistake) { mistake.message }
}

test value_of {
  "1 + 2 * 3 - 4"                    => "3"
  "10 - 3 - 2"                       => "5"
  "-(1 + 2) * 3 % 5"                 => "-4"
  "1 +\n2\n+ 3"                      => "6"
  `"a" + "b"`                        => `"ab"`
  "[1] + [[2]]"                      => "[1, [2]]"
  `{a: 1, b: 2} + {a: 3, c: 4}`      => `{a: 3, b: 2, c: 4}`
  `{a: [5, {"b c": 6}]}.a[1]["b c"]` => "6"
  `{a: 1, b: 2} == {b: 2, a: 1}`     => "true"
  `1 == "1"`                         => "false"
  `"abc" contains "bc"`              => "true"
  `[[1]] contains [1]`               => "true"
  `{a: 1} contains "b"`              => "false"
  `"ab" < "b"`                       => "true"
  "true or false and false"          => "true"
  "not 1 == 2 and true"              => "true"
  "false and 1 / 0 == 1"             => "false"
  "true or 1 / 0 == 1"               => "true"
  "1 and true"                       => "needed true or false, but got 1"
  `1 + "a"`                          => "can't use `+` on 1 and \"a\""
  `1 < "a"`                          => "can't use `<` on 1 and \"a\""
  `{a: 1}.b`                         => `{a: 1} has no field "b"`
  "0" + "+1".repeat(20_000)          => "20000"
  "0" + "+1".repeat(60_000)          => "still running after 100,000 steps (--max-steps)"
}
