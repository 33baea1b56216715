// Parses a whole scenario file.
import ./expressions
import ./statements
import ./syntax {
  Expression, Function, Name, Program, Row, Scenario, Service, Statement, Table, max_source_nesting,
}
import ./token_reader { Reader }
import ./tokens { SourceError }
import ./values { Mistake }

// Stops at the first error, since later ones are mostly its echoes.
pub fn parse(source: Str) -> Program fails SourceError {
  var input = Reader(source)
  declarations(edit input) catch e {
    fail match e {
      SourceError(error) => error
      Mistake(mistake) => input.error(mistake.message)
      TooDeep(_) => input.error("this is nested more than {max_source_nesting} deep")
    }
  }
}

fn declarations(edit input: Reader) -> Program {
  var program = Program {}
  while input.peek().kind is not :end {
    if input.eat("fn") {
      name = input.name("a function's name")
      declare(edit program.functions, name, function(edit input, name))
    } else if input.eat("service") {
      name = input.name("a service's name")
      declare(edit program.services, name, service(edit input))
    } else if input.sees("scenario") {
      program.scenarios.push(scenario(edit input))
    } else {
      fail input.unexpected("`service`, `fn` or `scenario`")
    }

    input.end_line()
  }

  program
}

fn declare<T>(edit declared: Map<Text, T>, name: Name, take meaning: T) {
  if declared.has(name.text) {
    fail SourceError { at: name.at, message: "`{name.text}` is declared twice" }
  }

  declared[name.text] = meaning
}

fn service(edit input: Reader) -> Service {
  var operations = Map<Text, List<Name>>()
  input.demand("\{")
  while not input.eat_closing_brace() {
    name = input.word("an operation's name")
    declare(edit operations, name, parameter_list(edit input))
    input.end_line()
  }

  Service { operations }
}

fn function(edit input: Reader, name: Name) -> Function {
  parameters = parameter_list(edit input)
  if not input.eat("=") {
    return Function { name, parameters, body: statements.block(edit input) }
  }

  at = input.peek().at
  only = Statement { at, action: :give(expressions.parse(edit input)) }
  Function { name, parameters, body: [only] }
}

fn parameter_list(edit input: Reader) -> List<Name> {
  input.demand("(")
  var names = List<Name>()
  while input.has_item(names.is_empty(), ")") { names.push(input.name("a parameter's name")) }
  names
}

fn scenario(edit input: Reader) -> Frozen<Scenario> {
  max_depth max_source_nesting

  first_line = input.peek().at.line
  input.demand("scenario")
  title = input.eat_text() else fail input.unexpected("a title in quotes")
  var found = Scenario { title, first_line, last_line: first_line }
  input.demand("\{")
  while not input.eat_closing_brace() {
    if input.sees("scenario") {
      found.children.push(scenario(edit input))
    } else if input.sees("examples") {
      if found.examples is not none {
        fail input.error("a scenario has at most one table of examples")
      }

      found.examples = examples(edit input)
    } else if found.children.is_empty() {
      found.setup.push(statements.parse(edit input))
    } else {
      fail input.error("setup goes above the nested scenarios that share it")
    }

    input.end_line()
  }

  found.last_line = input.previous_line()
  Frozen.of(found)
}

fn examples(edit input: Reader) -> Table {
  input.demand("examples")
  input.demand("\{")
  var columns = List<Name>(), rows = List<Frozen<Row>>()
  each_cell(edit input, cell => columns.push(cell.name("a column's name")))

  // With no rows, the scenario would silently never run.
  if input.sees("}") {
    fail input.error("a table needs at least one row below its column names")
  }

  while not input.eat_closing_brace() { rows.push(Frozen.of(row(edit input, columns))) }
  Table { columns, rows }
}

fn row(edit input: Reader, columns: [Name]) -> Row {
  at = input.peek().at
  var cells = List<Expression>(), sources = List<Text>()
  each_cell(edit input, cell => {
    start = cell.next
    cells.push(expressions.parse(edit cell))
    sources.push(cell.source_since(start))
  })

  if cells.size != columns.size {
    wanted = columns.size.with_noun("cell", "cells")
    fail SourceError { at, message: "each row needs {wanted}, but this has {cells.size}" }
  }

  var labels = List<Text>()
  for index, column in columns {
    labels.push("{column.text} = {values.shorten(sources[index])}")
  }

  Row { line: at.line, label: labels.join(", "), cells }
}

// Reads one line of a table, such as `| a | b |`.
fn each_cell<E>(edit input: Reader, read_cell: fn(edit Reader) fails E) {
  input.demand("|")
  loop {
    read_cell(edit input)
    if not input.eat_on_this_line("|") { fail input.unexpected("`|` to end the cell, on its line") }
    if input.is_at_line_end() { return }
  }
}
