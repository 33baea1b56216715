fn on_numbers(a: Int, operator: Arithmetic, b: Int) -> Text {
  operator.apply(:number(a), :number(b)).source() catch e { e.message }
}

test on_numbers {
  -7, :divide, 2                  => "-3"
  -7, :remainder, 2               => "-1"
  1, :remainder, 0                => "1 % 0 divides by zero"
  Int.max_value(), :add, 1        => "9223372036854775807 + 1 doesn't fit in 64 bits"
  Int.min_value(), :divide, -1    => "-9223372036854775808 / -1 doesn't fit in 64 bits"
  Int.min_value(), :remainder, -1 => "0"
}

test "numbers compare as they do in Stet" (a: Int, b: Int) {
  var work = 0
  answers = Comparison.all.map(comparison => comparison.holds(:number(a), :number(b), edit work))
  expect answers == [some(a == b), a != b, a < b, a <= b, a > b, a >= b, none]
}

test "replacing a part leaves the original as it was" {
  original = values.of_list([:number(1), :number(2)])
  expect with_part(original, :number(1), :nothing).source() == "[1, none]"
  expect part(original, :number(1)) == :number(2)
  expect part(original, :number(-1)) fails Mistake { message: "[1, 2] has no item -1" }
  expect with_part(original, :number(2), :nothing) fails Mistake { message: "[1, 2] has no item 2" }
}
