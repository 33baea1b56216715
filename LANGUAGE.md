# The scenario language
A file holds services, functions and scenarios, in any order, and stands alone. Each statement ends
with its line, though an expression may go on over several. `#` begins a comment. Names and argument
counts are checked for the whole file before any of it runs.

## Scenarios
A scenario has a title, then its setup, and then any nested scenarios. Only the innermost ones are
run. Each run starts from nothing, and carries out the setup of every scenario on its way down, so
it has their variables and expectations. It stops at the first thing that goes wrong.

```
scenario "a cart" {
  let cart = ["tea"]

  scenario "grows" {
    examples {
      | added          | count |
      | []             | 1     |
      | ["pot", "cup"] | 3     |
    }
    cart += added
    check size(cart) == count
  }

  scenario "is left alone by the scenario above" { check cart == ["tea"] }
}
```

A scenario may have one `examples` table, anywhere in it. The row's cells are set before its setup,
and may use the outer scenarios' variables. A table covers the nested scenarios too, and nested
tables multiply.

| Check | Passes if |
|-|-|
| `check got == expected`, or any other condition | it's true |
| `check value matches PATTERN` | the value fits the pattern |
| `check f() fails`, `check f() fails PATTERN` | it raises a failure, which fits the pattern |

`matches` and `fails` can't be joined with `not`, `and` or `or`, so give each a check of its own. To
check that a call doesn't fail, just make it.

## Stand-ins
A service lists its operations, one on each line. Any code can call one, as in
`Bank.charge("visa", 100)`, and the running scenario's expectations answer.

```
service Bank {
  charge(card, cents)
  refund(payment)
}
```

An expectation has a pattern for each argument, then a count, and then replies. Its values are
worked out where it's declared, and it only covers the calls that come after that.

| Expectation | Calls |
|-|-|
| `expect Bank.refund(any)` | one, or one for each reply |
| `expect Bank.refund(any) times 3` | exactly three |
| `expect Bank.refund(any) times 1 to 3` | from one to three |
| `expect Bank.refund(any) at least 2`, or `at most 2` | with just that limit |
| `expect Bank.refund(any) never` | none, for the rest of the run, whatever else would take them |
| `allow Bank.refund(any)` | any number |

A reply is `returns VALUE` or `fails VALUE`. Join several with `then`, as in
`fails "timeout" then returns "paid"`. The last one repeats, and with no reply a call returns `none`.

[README.md](README.md#which-expectation-a-call-satisfies) gives the order that chooses between
expectations. A full one is passed over, so an `allow` may take the calls beyond its count.

### Orderings
The expectations that are declared inside `in order { … }` make a sequence. Each has to wait until
those before it have had their minimum, and takes no more calls once a later one has had any. Inside
a sequence, `any order { … }` makes several into one step. Blocks with the same name, as in
`in order "sale" { … }`, add to one sequence, so a nested scenario can go on with an outer one's.

### Patterns
| Pattern | Fits |
|-|-|
| `any` | anything |
| `price + 1`, or another value | an equal value |
| `!= 0`, `< 5`, `<= 5`, `> 5`, `>= 5`, `contains "x"` | a value of which that's true |
| `[1, any]`, `{id: > 0, name: any}` | a list or a record with just those parts |
| `[1, ..]`, `{id: 7, ..}` | one that may have more |

Put parentheses around a condition, or a longer expression that begins with `[` or `{`, to use its
value as a pattern.

## Functions and statements
```
fn double(n) = n * 2

fn first_even(numbers) {
  for n in numbers {
    if n % 2 == 0 { return n }
  }
  fail "no even number"
}
```

- A function sees only its parameters and its own variables. It can't hold checks or expectations.
- `let x = 1` declares a variable, which lasts to the end of its block and can't hide another.
- `=`, `+=` and `-=` change a variable or a part of it, as in `cart[0].quantity += 1`. Every variable
  has its own value, so that changes no other.
- There are `if`, `else if` and `else`, `for x in list`, `while`, `break` and `continue`.
- `fail VALUE` raises a failure, and `try { … } catch problem { … }` catches one, from `fail` or from
  a stand-in's reply. A failed check, a surprising call and an error such as `1 / 0` can't be caught.

## Values
There are `none`, `true` and `false`, whole numbers of 64 bits, texts such as `"a\n\u{e9}"`, lists
such as `[1, 2]` and records such as `{name: "Ann", "any text": 1}`. Read a part with `list[0]`,
`record.name` or `record[key]`. A missing part is an error, and so is overflow.

From the loosest to the tightest, the operators are:

| Operators | Notes |
|-|-|
| `or`, then `and`, then `not` | A condition has to be true or false. |
| `==` `!=` `<` `<=` `>` `>=` `contains` | `==` ignores the order of fields. `<` takes two numbers or two texts. `contains` looks for an item, a piece of text or a field's name. |
| `+` `-` | `+` also joins texts or lists, and merges records, where the right one wins. |
| `*` `/` `%` | Division rounds toward zero. |

| Built-in function | Returns |
|-|-|
| `size(x)` | the number of characters, items or fields |
| `text(x)`, `number(text)` | a value as text; a text as a number, or `none` |
| `keys(record)` | the fields' names, in the order they were added |
| `range(start, end)` | the numbers from `start`, up to but not including `end` |
| `slice(x, start, end)` | that part of a text or a list |
| `split(text, separator)`, `join(texts, separator)` | the pieces; the whole |
| `sorted(list)`, `min(a, b)`, `max(a, b)` | as `<` orders them |

A file's own function takes the place of a built-in one with the same name.

## Limits
A run that goes over a limit fails, and the others go on. The limits count work and not time, so they
give the same result on every machine.

- A run may take 10,000,000 steps, or as many as `--max-steps` says. A step is a statement, an
  expression, or ten items or bytes that are copied or compared. That also bounds a run's memory,
  though code that hoards lists or records can reach about 6.5 GB at the default.
- Every comparison counts, including those that `sorted` makes, and those between a call and each
  pattern that it's tried on. A test for equality counts only as far as the first difference. A call
  also counts its arguments, and one item for each expectation so far. A name of over 100 bytes
  counts each time that it's used.
- A value may hold 10,000,000 items and bytes, nested 200 deep.
- Running code may nest 4,000 expressions and 4,000 blocks, so a simple function can recurse more
  than 1,000 deep.

A file is refused if its source is nested more than 100 deep, or has a CR without an LF after it.
