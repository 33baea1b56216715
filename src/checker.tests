import ./parser

// The source has `;` for each line break.
fn complaints(source: Str) -> List<Text> {
  errors = find_errors(parser.parse(source.replace(";", "\n")))
  errors.map(error => "{error.at.line}: {error.message}")
}

test "a scenario sees the variables above it, and not its siblings'" {
  source = `scenario "a" { let x = 1; scenario "b" { let y = x }; scenario "c" { x = y } }`
  expect complaints(source) == ["3: there's no variable `y` here"]
}

test "a function sees only its own variables" {
  expect complaints(`fn f(a) = a + x; scenario "s" { let x = f(a) }`)
    == ["1: there's no variable `x` here", "2: there's no variable `a` here"]
}

test "a variable ends with its block, and can't hide another" {
  expect complaints(`fn f() { for n in [] { let m = n }; let n = m }`)
    == ["2: there's no variable `m` here"]
  expect complaints(`fn f(a) {; if true { let a = 1 }; return a }`)
    == ["2: `a` is already declared on line 1"]
  expect complaints(`fn f() { let a = not a }`) == ["1: there's no variable `a` here"]
  expect complaints(`fn f() { let a = a }`) == ["1: there's no variable `a` here"]
}

test "a call names a function, and gives all its arguments" {
  expect complaints(`fn f(a) = g(); fn h() = f() + size(1, 2)`) == [
    "1: there's no function `g`",
    "2: `f` takes 1 argument, not 0",
    "2: `size` takes 1 argument, not 2",
  ]
  expect complaints(`fn size(a, b) = size(1, 2)`) == []
}

test "statements have their places" {
  expect complaints(`scenario "s" { return }; fn f() { break; check true }`) == [
    "1: `return` belongs in a function",
    "2: `break` and `continue` belong in a loop",
    "3: `check` belongs in a scenario",
  ]
}

test "a cell sees the outer scenarios' variables, and not its own scenario's" {
  table = `examples { | a | b |; | x + y | a | }`
  expect complaints(`scenario "s" { let x = 1; scenario "t" { let y = b; ` + table + "} }")
    == ["4: there's no variable `y` here", "4: there's no variable `a` here"]
}

test "calls and expectations name a declared operation" {
  source =
    `service S { f(a) }; scenario "s" { T.f(); S.g(); expect S.f() }; fn f() { allow S.f(1) }`
  expect complaints(source) == [
    "2: there's no service `T`",
    "3: there's no operation `S.g`",
    "4: `f` takes 1 argument, not 0",
    "5: `expect` and `allow` belong in a scenario",
  ]
  expect complaints(
    `service S { f(a) }; scenario "s" { expect S.f([a, ..]) times b to c fails d }`
  ).size == 4
}

test "ordering blocks have their places" {
  expect complaints(
    `scenario "s" { any order {}; in order { in order {} } }; fn f() { in order {} }`
  )
    == [
      "1: `any order` belongs inside `in order`",
      "2: `in order` can't be inside another",
      "3: `in order` belongs in a scenario",
    ]
}
