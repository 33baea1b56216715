// Parses a whole scenario file.
import ./expressions
import ./statements
import ./syntax { Function, Name, Program, Scenario, Statement, max_source_nesting }
import ./token_reader { Reader }
import ./tokens { SourceError }
import ./values { Mistake }

// Stops at the first error, since later ones are mostly its echoes.
pub fn parse(source: Str) -> Program fails SourceError {
  var input = Reader(source)
  declarations(edit input) catch e {
    fail match e {
      SourceError(error) => error
      Mistake(mistake) => input.error(mistake.message)
      TooDeep(_) => input.error("this is nested more than {max_source_nesting} deep")
    }
  }
}

fn declarations(edit input: Reader) -> Program {
  var program = Program {}
  while input.peek().kind is not :end {
    if input.eat("fn") {
      name = input.name("a function's name")
      declare(edit program.functions, name, function(edit input, name))
    } else if input.sees("scenario") {
      program.scenarios.push(scenario(edit input))
    } else {
      fail input.unexpected("`fn` or `scenario`")
    }

    input.end_line()
  }

  program
}

fn declare<T>(edit declared: Map<Text, T>, name: Name, take meaning: T) {
  if declared.has(name.text) {
    fail SourceError { at: name.at, message: "`{name.text}` is declared twice" }
  }

  declared[name.text] = meaning
}

fn function(edit input: Reader, name: Name) -> Function {
  parameters = parameter_list(edit input)
  if not input.eat("=") {
    return Function { name, parameters, body: statements.block(edit input) }
  }

  at = input.peek().at
  only = Statement { at, action: :give(expressions.parse(edit input)) }
  Function { name, parameters, body: [only] }
}

fn parameter_list(edit input: Reader) -> List<Name> {
  input.demand("(")
  var names = List<Name>()
  while input.has_item(names.is_empty(), ")") { names.push(input.name("a parameter's name")) }
  names
}

fn scenario(edit input: Reader) -> Frozen<Scenario> {
  max_depth max_source_nesting

  input.demand("scenario")
  title = input.eat_text() else fail input.unexpected("a title in quotes")
  var found = Scenario { title }
  input.demand("\{")
  while not input.eat_closing_brace() {
    if input.sees("scenario") {
      found.children.push(scenario(edit input))
    } else if found.children.is_empty() {
      found.setup.push(statements.parse(edit input))
    } else {
      fail input.error("setup goes above the nested scenarios that share it")
    }

    input.end_line()
  }

  Frozen.of(found)
}
