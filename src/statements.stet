// Parses statements and blocks.
import ./expressions
import ./operators { Arithmetic }
import ./patterns { Pattern }
import ./syntax {
  Action, Assignment, Branch, Check, Expectation, Expression, Reply, Statement, Times,
  max_source_nesting,
}
import ./token_reader { Reader }
import ./tokens { SourceError }

pub fn block(edit input: Reader) -> List<Statement> {
  max_depth max_source_nesting

  input.demand("\{")
  var statements = List<Statement>()
  while not input.eat_closing_brace() { statements.push(parse(edit input)) }
  statements
}

pub fn parse(edit input: Reader) -> Statement {
  statement = Statement { at: copy input.peek().at, action: action(edit input) }
  input.end_line()
  statement
}

fn action(edit input: Reader) -> Action {
  if input.eat("let") {
    name = input.name("a variable's name")
    input.demand("=")
    return :define(name, expressions.parse(edit input))
  }

  if input.eat("for") {
    name = input.name("a variable's name")
    input.demand("in")
    return :for_each(name, expressions.parse(edit input), block(edit input))
  }

  if input.eat("try") {
    body = block(edit input)
    input.demand("catch")
    return :attempt(body, input.name("a name for the failure"), block(edit input))
  }

  if input.eat_pair("in", "order") { return :in_order(input.eat_text(), block(edit input)) }
  if input.eat_pair("any", "order") { return :any_order(block(edit input)) }
  if input.eat("if") { return branches(edit input) }
  if input.eat("while") {
    return :repeat(expressions.parse(edit input), block(edit input))
  }

  if input.eat("break") { return :stop_loop }
  if input.eat("continue") { return :next_round }
  if input.eat("fail") { return :raise(expressions.parse(edit input)) }
  if input.eat("check") { return :verify(check(edit input)) }
  if input.sees("expect") or input.sees("allow") { return :expectation(expectation(edit input)) }
  if input.eat("return") {
    return :give(
      if input.is_at_line_end() { :literal(:nothing) } else { expressions.parse(edit input) }
    )
  }

  call_or_assignment(edit input)
}

fn branches(edit input: Reader) -> Action {
  var found = List<Branch>()
  loop {
    line = input.peek().at.line
    found.push(Branch { line, condition: expressions.parse(edit input), body: block(edit input) })
    if not input.eat("else") { return :branch(found, []) }
    if not input.eat("if") { return :branch(found, block(edit input)) }
  }
}

fn check(edit input: Reader) -> Check {
  is_negated = input.sees("not")
  first = expressions.negation(edit input)
  if not is_negated {
    if input.eat("matches") { return :matches(first, expressions.pattern(edit input)) }
    if input.eat("fails") { return :raises(first, failure_pattern(edit input)) }
  }

  // If the whole condition were the subject, `check not f() fails` would pass when f fails.
  condition = expressions.disjunction(first, edit input)
  if input.sees("matches") or input.sees("fails") {
    word = input.peek().spelling
    fail input.error(
      "`{word}` makes a check of its own, and can't be joined with `not`, `and` or `or`"
    )
  }

  :holds(condition)
}

fn failure_pattern(edit input: Reader) -> Pattern<Expression> {
  if input.is_at_line_end() { :anything } else { expressions.pattern(edit input) }
}

fn expectation(edit input: Reader) -> Expectation {
  is_allowance = input.sees("allow")
  input.advance()
  operation = expressions.operation(edit input)
  var arguments = List<Pattern<Expression>>()
  while input.has_item(arguments.is_empty(), ")") {
    arguments.push(expressions.pattern(edit input))
  }

  zero = Expression.literal(:number(0))
  if is_allowance {
    Expectation { operation, arguments, times: :at_least(zero), replies: replies(edit input) }
  } else if input.eat("never") {
    Expectation { operation, arguments, times: :exactly(zero), replies: [] }
  } else {
    Expectation { operation, arguments, times: times(edit input), replies: replies(edit input) }
  }
}

fn times(edit input: Reader) -> Times {
  if input.eat_pair("at", "least") { return :at_least(expressions.parse(edit input)) }
  if input.eat_pair("at", "most") { return :at_most(expressions.parse(edit input)) }
  if not input.eat("times") { return :unstated }
  first = expressions.parse(edit input)
  if input.eat_on_this_line("to") {
    :between(first, expressions.parse(edit input))
  } else {
    :exactly(first)
  }
}

fn replies(edit input: Reader) -> List<Reply> {
  if not (input.sees("returns") or input.sees("fails")) { return [] }
  var found: List<Reply> = [reply(edit input)]
  while input.eat("then") { found.push(reply(edit input)) }
  found
}

fn reply(edit input: Reader) -> Reply {
  if input.eat("returns") { return :give(reply_value(edit input)) }
  if input.eat("fails") { return :raise(reply_value(edit input)) }
  fail input.unexpected("`returns` or `fails`")
}

// A bare `fails` mustn't take the next line's call as its value, and so swallow that statement.
fn reply_value(edit input: Reader) -> Expression {
  if input.is_at_line_end() { fail input.unexpected("the reply's value on the same line") }
  expressions.parse(edit input)
}

fn call_or_assignment(edit input: Reader) -> Action {
  if not input.sees_name() { fail input.unexpected("a statement") }
  at = input.peek().at
  target = expressions.parse(edit input)
  if target is :call(_, _) | :call_service(_, _) and input.is_at_line_end() {
    return :perform(target)
  }

  var operator: Arithmetic? = none
  if input.eat("+=") {
    operator = :add
  } else if input.eat("-=") {
    operator = :subtract
  } else if not input.eat("=") {
    fail SourceError { at, message: "this value isn't used" }
  }

  (name, keys) = match target {
    :variable(name) => (name, List<Expression>())
    :part(:variable(name), keys) => (name, keys)
    else => fail SourceError { at, message: "only a variable or a part of one can be assigned to" }
  }

  :assign(Assignment { name, keys, operator, value: expressions.parse(edit input) })
}
