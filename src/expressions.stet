// Parses expressions and patterns. The functions go from the loosest operator to the tightest.
import ./operators { Arithmetic, Comparison }
import ./patterns { Pattern }
import ./syntax { Expression, Operation, max_source_nesting }
import ./token_reader { Reader }
import ./tokens { SourceError }
import ./values

pub fn parse(edit input: Reader) -> Expression {
  max_depth max_source_nesting

  disjunction(negation(edit input), edit input)
}

// Reads the rest of an expression, given all that comes before its first `and` or `or`.
pub fn disjunction(take start: Expression, edit input: Reader) -> Expression {
  first = conjunction(start, edit input)
  if not input.sees("or") { return first }
  var operands: List<Expression> = [first]
  while input.eat("or") { operands.push(conjunction(negation(edit input), edit input)) }
  :either(operands)
}

fn conjunction(take first: Expression, edit input: Reader) -> Expression {
  if not input.sees("and") { return first }
  var operands: List<Expression> = [first]
  while input.eat("and") { operands.push(negation(edit input)) }
  :all(operands)
}

pub fn negation(edit input: Reader) -> Expression {
  max_depth max_source_nesting

  if input.eat("not") { return :opposite(negation(edit input)) }
  left = sum(edit input)
  comparison = eat_comparison(edit input) else return left
  right = sum(edit input)
  if Comparison.all.any(next => input.sees(next.symbol)) {
    fail input.error("comparisons don't chain, so join them with `and`")
  }

  :compare(left, comparison, right)
}

fn eat_comparison(edit input: Reader) -> Comparison? {
  comparison = try Comparison.all.first_where(each => input.sees(each.symbol))
  input.advance()
  comparison
}

fn sum(edit input: Reader) -> Expression {
  first = product(edit input)
  var rest = List<(Arithmetic, Expression)>()
  while eat_operator(edit input, [:add, :subtract]) is some(operator) {
    rest.push((operator, product(edit input)))
  }

  if rest.is_empty() { first } else { :arithmetic(first, rest) }
}

fn product(edit input: Reader) -> Expression {
  first = operand(edit input)
  var rest = List<(Arithmetic, Expression)>()
  while eat_operator(edit input, [:multiply, :divide, :remainder]) is some(operator) {
    rest.push((operator, operand(edit input)))
  }

  if rest.is_empty() { first } else { :arithmetic(first, rest) }
}

fn eat_operator(edit input: Reader, choices: [Arithmetic]) -> Arithmetic? {
  operator = try choices.first_where(each => input.sees(each.symbol))
  input.advance()
  operator
}

fn operand(edit input: Reader) -> Expression {
  max_depth max_source_nesting

  if not input.sees_number() and input.eat("-") {
    return :arithmetic(:literal(:number(0)), [(:subtract, operand(edit input))])
  }

  whole = primary(edit input)
  var keys = List<Expression>()
  loop {
    if input.eat(".") {
      keys.push(:literal(values.of_text(input.word("a field's name").text)))
    } else if input.eat_on_this_line("[") {
      keys.push(parse(edit input))
      input.demand("]")
    } else {
      return if keys.is_empty() { whole } else { :part(whole, keys) }
    }
  }
}

fn primary(edit input: Reader) -> Expression {
  if input.sees_number() { return :literal(:number(input.number())) }
  if input.eat_text() is some(text) { return :literal(values.of_text(text)) }
  if input.eat("true") { return :literal(:bool(true)) }
  if input.eat("false") { return :literal(:bool(false)) }
  if input.eat("none") { return :literal(:nothing) }
  if input.eat("[") { return :list(items(edit input, "]")) }
  if input.eat("\{") { return record(edit input) }
  if input.eat("(") {
    inner = parse(edit input)
    input.demand(")")
    return inner
  }

  // Values have no methods, so `a.b(` can only be a call of a service.
  if input.peek(1).spelling == "." and input.peek(3).spelling == "(" {
    return :call_service(operation(edit input), items(edit input, ")"))
  }

  name = input.name("a value")
  if input.eat_on_this_line("(") { :call(name, items(edit input, ")")) } else { :variable(name) }
}

// Reads `Service.operation(`.
pub fn operation(edit input: Reader) -> Operation {
  service = input.name("a service's name")
  input.demand(".")
  name = input.word("an operation's name")
  input.demand("(")
  Operation { service, name }
}

fn items(edit input: Reader, closer: Str) -> List<Expression> {
  var found = List<Expression>()
  while input.has_item(found.is_empty(), closer) { found.push(parse(edit input)) }
  found
}

fn record(edit input: Reader) -> Expression {
  var fields = List<(Text, Expression)>(), names = Set<Text>()
  while input.has_item(fields.is_empty(), "}") {
    name = field_name(edit input, edit names)
    fields.push((name, parse(edit input)))
  }

  :record(fields)
}

// Reads `name:` or `"any text":`.
fn field_name(edit input: Reader, edit earlier: Set<Text>) -> Text {
  at = input.peek().at
  name = input.eat_text() else input.word("a field's name").text
  if earlier.has(name) {
    fail SourceError { at, message: "the field {values.quote(name)} is given twice" }
  }

  earlier.add(name)
  input.demand(":")
  name
}

pub fn pattern(edit input: Reader) -> Pattern<Expression> {
  max_depth max_source_nesting

  if input.eat("any") { return :anything }
  if input.eat("[") { return list_pattern(edit input) }
  if input.eat("\{") { return record_pattern(edit input) }
  comparison = eat_comparison(edit input) else :equal
  :compare(comparison, sum(edit input))
}

// A list or a record whose parts are all exact is read as one value, whose differences from another
// are easier to explain.
fn list_pattern(edit input: Reader) -> Pattern<Expression> {
  var parts = List<Pattern<Expression>>()
  while input.has_item(parts.is_empty(), "]") {
    if eat_open_end(edit input, "]") { return :list(parts, true) }
    parts.push(pattern(edit input))
  }

  exact = parts.filter_map(part => exact_value(part))
  if exact.size == parts.size { :compare(:equal, :list(exact)) } else { :list(parts, false) }
}

fn record_pattern(edit input: Reader) -> Pattern<Expression> {
  var parts = List<(Text, Pattern<Expression>)>(), names = Set<Text>()
  while input.has_item(parts.is_empty(), "}") {
    if eat_open_end(edit input, "}") { return :record(parts, true) }
    name = field_name(edit input, edit names)
    parts.push((name, pattern(edit input)))
  }

  exact = parts.filter_map(((name, part)) => (name, try exact_value(part)))
  if exact.size == parts.size { :compare(:equal, :record(exact)) } else { :record(parts, false) }
}

fn eat_open_end(edit input: Reader, closer: Str) -> Bool {
  if not input.eat("..") { return false }
  _ = input.eat(",")
  input.demand(closer)
  true
}

fn exact_value(part: Pattern<Expression>) -> Expression? {
  if part is :compare(:equal, value) { value } else { none }
}
