// Finds the mistakes in a parsed file that don't depend on any value, such as a misspelled name.
// The machine relies on this, and panics at a name that it doesn't know.
import ./builtins { Builtin }
import ./patterns { Pattern }
import ./syntax { Expectation, Expression, Name, Operation, Program, Scenario, Statement }
import ./tokens { Position, SourceError }

type Checker {
  program: read Program,
  errors: List<SourceError> = [],
  // The variables that are in scope, with the line that declares each.
  variables: Map<Text, Int> = Map(),
  // The same names, oldest first.
  declared: List<Text> = [],
}

// What surrounds a statement.
data Context { in_function: Bool = false, in_loop: Bool = false, in_order: Bool = false }

// Returns the errors in the order of their positions.
pub fn find_errors(program: Program) -> List<SourceError> {
  var checker = Checker { program }
  for _, function in program.functions {
    checker.block(function.body, Context { in_function: true }, function.parameters)
  }

  for scenario in program.scenarios { checker.scenario(scenario.value) }
  checker.errors.sorted_by(error => (error.at.line, error.at.column))
}

fn Checker.complain(edit self, at: Position, message: Str) {
  @errors.push(SourceError { at, message })
}

fn Checker.declare(edit self, name: Name) {
  if @variables.get(name.text) is some(line) {
    @complain(name.at, "`{name.text}` is already declared on line {line}")
  } else {
    @variables[name.text] = name.at.line
    @declared.push(name.text)
  }
}

// Ends a scope that began when there were this many variables.
fn Checker.leave_scope(edit self, outer: Size) {
  for name in copy @declared[outer..] { _ = @variables.swap_remove(name) }
  @declared.truncate(outer)
}

fn Checker.scenario(edit self, scenario: Scenario) {
  outer = @declared.size
  if scenario.examples is some(table) {
    for row in table.rows { @expressions(row.cells) }
    for column in table.columns { @declare(column) }
  }

  for statement in scenario.setup { @statement(statement, Context {}) }
  for child in scenario.children { @scenario(child.value) }
  @leave_scope(outer)
}

fn Checker.block(edit self, body: [Statement], context: Context, given: [Name] = []) {
  outer = @declared.size
  for name in given { @declare(name) }
  for statement in body { @statement(statement, context) }
  @leave_scope(outer)
}

fn Checker.statement(edit self, statement: Statement, context: Context) {
  if misplacement(statement, context) is some(message) { @complain(statement.at, message) }
  match statement.action {
    :define(name, value) => {
      @expression(value)
      @declare(name)
    }
    :assign(assignment) => {
      @variable(assignment.name)
      @expressions(assignment.keys)
      @expression(assignment.value)
    }
    :branch(branches, otherwise) => {
      for branch in branches {
        @expression(branch.condition)
        @block(branch.body, context)
      }

      @block(otherwise, context)
    }
    :for_each(name, list, body) => {
      @expression(list)
      @block(body, Context { ..context, in_loop: true }, [name])
    }
    :repeat(condition, body) => {
      @expression(condition)
      @block(body, Context { ..context, in_loop: true })
    }
    :attempt(body, caught, handler) => {
      @block(body, context)
      @block(handler, context, [caught])
    }
    :perform(value) | :give(value) | :raise(value) | :verify(:holds(value)) => @expression(value)
    :verify(:matches(subject, pattern) | :raises(subject, pattern)) => {
      @expression(subject)
      @pattern(pattern)
    }
    :expectation(expectation) => @expectation(expectation)
    :in_order(_, body) | :any_order(body) => @block(body, Context { ..context, in_order: true })
    :stop_loop | :next_round => {}
  }
}

// A scenario can't skip the rest of its checks, and the code under test can't judge itself.
fn misplacement(statement: Statement, context: Context) -> Str? {
  match statement.action {
    :give(_) if not context.in_function => "`return` belongs in a function"
    :stop_loop | :next_round if not context.in_loop => "`break` and `continue` belong in a loop"
    :verify(_) if context.in_function => "`check` belongs in a scenario"
    :expectation(_) if context.in_function => "`expect` and `allow` belong in a scenario"
    :in_order(_, _) if context.in_function => "`in order` belongs in a scenario"
    :in_order(_, _) if context.in_order => "`in order` can't be inside another"
    :any_order(_) if not context.in_order => "`any order` belongs inside `in order`"
    else => none
  }
}

fn Checker.expectation(edit self, expectation: Expectation) {
  @operation(expectation.operation, expectation.arguments.size)
  for pattern in expectation.arguments { @pattern(pattern) }
  match expectation.times {
    :unstated => {}
    :exactly(count) | :at_least(count) | :at_most(count) => @expression(count)
    :between(least, most) => @expressions([least, most])
  }

  for reply in expectation.replies {
    match reply {
      :give(value) | :raise(value) => @expression(value)
    }
  }
}

fn Checker.expressions(edit self, expressions: [Expression]) {
  for expression in expressions { @expression(expression) }
}

fn Checker.expression(edit self, expression: Expression) {
  match expression {
    :literal(_) => {}
    :variable(name) => @variable(name)
    :list(items) | :all(items) | :either(items) => @expressions(items)
    :record(fields) => for (_, field) in fields { @expression(field) }
    :part(whole, keys) => {
      @expression(whole)
      @expressions(keys)
    }
    :arithmetic(first, rest) => {
      @expression(first)
      for (_, operand) in rest { @expression(operand) }
    }
    :compare(left, _, right) => {
      @expression(left)
      @expression(right)
    }
    :opposite(operand) => @expression(operand)
    :call(name, arguments) => {
      @call(name, arguments.size)
      @expressions(arguments)
    }
    :call_service(operation, arguments) => {
      @operation(operation, arguments.size)
      @expressions(arguments)
    }
  }
}

fn Checker.pattern(edit self, pattern: Pattern<Expression>) {
  match pattern {
    :anything => {}
    :compare(_, operand) => @expression(operand)
    :list(items, _) => for item in items { @pattern(item) }
    :record(fields, _) => for (_, field) in fields { @pattern(field) }
  }
}

fn Checker.variable(edit self, name: Name) {
  if not @variables.has(name.text) { @complain(name.at, "there's no variable `{name.text}` here") }
}

fn Checker.call(edit self, name: Name, given: Size) {
  arity =
    @program.functions.get(name.text)?.parameters.size else Builtin.from_name(name.text)?.arity
  if arity is some(wanted) {
    @argument_count(name, wanted, given)
  } else {
    @complain(name.at, "there's no function `{name.text}`")
  }
}

fn Checker.operation(edit self, operation: Operation, given: Size) {
  service = @program.services.get(operation.service.text)
    else return @complain(operation.service.at, "there's no service `{operation.service.text}`")

  parameters = service.operations.get(operation.name.text)
    else return @complain(operation.name.at, "there's no operation `{operation.text()}`")

  @argument_count(operation.name, parameters.size, given)
}

fn Checker.argument_count(edit self, name: Name, wanted: Size, given: Size) {
  if given == wanted { return }
  @complain(name.at, "`{name.text}` takes {wanted.with_noun("argument", "arguments")}, not {given}")
}
