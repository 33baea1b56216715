// Runs a scenario's code. A Machine holds all that the code can change, and serves one run.
part machine_checks, machine_services

import ./builtins { Builtin }
import ./differences
import ./explanations
import ./meter { Meter }
import ./operators
import ./operators { Arithmetic, Comparison }
import ./outcomes { Location, Outcome, Problem, Stop }
import ./patterns { Pattern }
import ./runs { Run }
import ./stand_ins { Call, Count, Ledger, Turn }
import ./syntax { Assignment, Branch, Check, Expression, Function, Program, Statement }
import ./values { Mistake, Value }

// This many levels of expressions, and as many of blocks, fit on the stack.
const max_levels = 4000

type Machine {
  program: read Program,
  meter: Meter,
  ledger: Ledger = Ledger(),
  // How many scenarios enclose the one whose setup is running.
  scenario_depth: Size = 0,
  ordering: Ordering = :unordered,
  sequence_ids: Map<Text, Size> = Map(),
  last_id: Size = 0,
  // The function that's running, or the scenario itself.
  frame: Frame = Frame {},
  // A failure leaves these as they are, to show where it happened.
  callers: List<Frame> = [],
}

type Frame {
  function: Text? = none,
  line: Int = 0,
  // Names were checked before the run, and none hides another, so blocks need no scopes here.
  variables: Map<Text, Value> = Map(),
}

// What `fail` raises. It's the only failure that a scenario's code can catch.
data Raised { value: Value }

// Where a statement sends control.
type Flow = onward | stop_loop | next_round | returned(Value)

// Carries out one run from a clean start. It can't use a port or change its arguments, and there's
// nothing else that runs could share, so no run can affect another.
pub fn perform(program: Program, run: Run, max_steps: Int) -> Outcome uses nothing {
  var machine = Machine { program, meter: Meter(max_steps) }
  machine.run_levels(run) catch e {
    problem = match e {
      Problem(problem) => problem
      Mistake(mistake) => Problem { summary: "error: {mistake.message}" }
      Raised(raised) => Problem { summary: "uncaught failure: {raised.value.brief()}" }
      TooDeep(_) => Problem { summary: "error: calls are nested too deeply" }
    }

    return Outcome { stop: Stop { problem, trace: machine.trace() }, ledger: machine.ledger }
  }

  Outcome { stop: none, ledger: machine.ledger }
}

fn Machine.run_levels(edit self, run: Run) {
  for depth, level in run.levels {
    @scenario_depth = depth
    if level.row is some(row) and level.scenario.examples is some(table) {
      @frame.line = row.line
      for index, column in table.columns { @set(column.text, @evaluate(row.cells[index])) }
    }

    _ = @run_block(level.scenario.setup)
  }
}

fn Machine.trace(self) -> List<Location> {
  var trace = @callers.map(frame => frame.location())
  trace.push(@frame.location())
  trace.reversed()
}

fn Frame.location(self) -> Location { Location { line: @line, function: @function } }

// Counts the work of building a value whose parts already existed.
fn Machine.built(edit self, take value: Value) -> Value {
  @meter.spend(value.width())
  value
}

fn Machine.run_block(edit self, statements: [Statement]) -> Flow {
  max_depth max_levels

  for statement in statements {
    flow = @execute(statement)
    if flow is not :onward { return flow }
  }

  :onward
}

fn Machine.execute(edit self, statement: Statement) -> Flow {
  @frame.line = statement.at.line
  @meter.spend(0)
  match statement.action {
    :define(name, value) => @set(name.text, @evaluate(value))
    :assign(assignment) => @assign(assignment)
    :branch(branches, otherwise) => return @run_branch(branches, otherwise)
    :for_each(name, list, body) => return @run_for(name.text, @evaluate(list), body)
    :repeat(condition, body) => return @run_while(condition, body)
    :perform(call) => _ = @evaluate(call)
    :give(value) => return :returned(@evaluate(value))
    :stop_loop => return :stop_loop
    :next_round => return :next_round
    :raise(value) => fail Raised { value: @evaluate(value) }
    :attempt(body, caught, handler) => return @run_attempt(body, caught.text, handler)
    :verify(check) => @verify(check)
    :expectation(expectation) => @declare_expectation(expectation)
    :in_order(name, body) => return @run_in_order(name, body)
    :any_order(body) => return @run_any_order(body)
  }

  :onward
}

fn Machine.run_branch(edit self, branches: [Branch], otherwise: [Statement]) -> Flow {
  for branch in branches {
    @frame.line = branch.line
    if @is_true(branch.condition) { return @run_block(branch.body) }
  }

  @run_block(otherwise)
}

fn Machine.run_for(edit self, name: Str, list: Value, body: [Statement]) -> Flow {
  for item in list.as_list() {
    @meter.spend(0)
    @set(name, item)
    match @run_block(body) {
      :onward | :next_round => {}
      :stop_loop => break
      :returned(value) => return :returned(value)
    }
  }

  :onward
}

fn Machine.run_while(edit self, condition: Expression, body: [Statement]) -> Flow {
  line = @frame.line
  while @is_true(condition) {
    match @run_block(body) {
      :onward | :next_round => @frame.line = line
      :stop_loop => break
      :returned(value) => return :returned(value)
    }
  }

  :onward
}

fn Machine.run_attempt(edit self, body: [Statement], caught: Str, handler: [Statement]) -> Flow {
  depth = @callers.size
  ordering = @ordering
  @run_block(body) catch Raised(raised) {
    @ordering = ordering
    @return_to(depth)
    @set(caught, raised.value)
    @run_block(handler)
  }
}

fn Machine.call(edit self, name: Str, arguments: [Value]) -> Value {
  @meter.count_name(name)
  if @program.functions.get(name) is some(function) { return @call_function(function, arguments) }
  builtin = Builtin.from_name(name) else panic("names are checked before a run")
  var work = 0
  value = builtin.apply(arguments, edit work)
  @meter.spend(work)
  @built(value)
}

fn Machine.call_function(edit self, function: Function, arguments: [Value]) -> Value {
  var frame = Frame { function: function.name.text, line: function.name.at.line }
  for index, parameter in function.parameters {
    @meter.count_name(parameter.text)
    frame.variables[parameter.text] = arguments[index]
  }

  depth = @callers.size
  caller = replace(edit @frame, frame)
  @callers.push(caller)
  flow = @run_block(function.body)
  @return_to(depth)
  if flow is :returned(value) { value } else { :nothing }
}

// Goes back to the frame that had this many callers.
fn Machine.return_to(edit self, depth: Size) {
  while @callers.size > depth and @callers.pop() is some(caller) { @frame = caller }
}

fn Machine.variable(edit self, name: Str) -> Value {
  @meter.count_name(name)
  @frame.variables.get(name) else panic("names are checked before a run")
}

fn Machine.set(edit self, name: Str, take value: Value) {
  @meter.count_name(name)
  @frame.variables[name] = value
}

fn Machine.assign(edit self, assignment: Assignment) {
  keys = @evaluate_all(assignment.keys)
  var value = @evaluate(assignment.value)

  // The variable, and then each part on the way down to the one that changes.
  var path: List<Value> = [@variable(assignment.name.text)]
  for index, key in keys {
    // Plain `=` may add a field, so it doesn't look up the last key.
    is_last = index == keys.size - 1
    if not is_last or assignment.operator is not none { path.push(@part(path[index], key)) }
  }

  if assignment.operator is some(operator) { value = @calculate(path[keys.size], operator, value) }
  for index, key in reverse keys { value = @built(operators.with_part(path[index], key, value)) }
  @set(assignment.name.text, value)
}

fn Machine.evaluate(edit self, expression: Expression) -> Value {
  max_depth max_levels

  @meter.spend(0)
  match expression {
    :literal(value) => value
    :variable(name) => @variable(name.text)
    :list(items) => values.of_list(@evaluate_all(items))
    :record(fields) => {
      var found = Map<Text, Value>()
      for (name, field) in fields { found[name] = @evaluate(field) }
      @built(values.of_record(found))
    }
    :part(whole, keys) => {
      var value = @evaluate(whole)
      for key in keys { value = @part(value, @evaluate(key)) }
      value
    }
    :arithmetic(first, rest) => {
      var value = @evaluate(first)
      for (operator, operand) in rest { value = @calculate(value, operator, @evaluate(operand)) }
      value
    }
    :compare(left, comparison, right) => {
      :bool(@compare(@evaluate(left), comparison, @evaluate(right)))
    }
    :opposite(operand) => :bool(not @is_true(operand))
    :all(operands) => :bool(operands.all(operand => @is_true(operand)))
    :either(operands) => :bool(operands.any(operand => @is_true(operand)))
    :call(name, arguments) => @call(name.text, @evaluate_all(arguments))
    :call_service(operation, arguments) => @call_service(operation, @evaluate_all(arguments))
  }
}

fn Machine.evaluate_all(edit self, expressions: [Expression]) -> List<Value> {
  expressions.map(expression => @evaluate(expression))
}

fn Machine.is_true(edit self, condition: Expression) -> Bool {
  value = @evaluate(condition)
  :bool(truth) = value else fail values.not_a("true or false", value)
  truth
}

fn Machine.part(edit self, whole: Value, key: Value) -> Value {
  @meter.spend(key.width())
  operators.part(whole, key)
}

fn Machine.calculate(edit self, left: Value, operator: Arithmetic, right: Value) -> Value {
  @built(operator.apply(left, right))
}

fn Machine.compare(edit self, left: Value, comparison: Comparison, right: Value) -> Bool {
  var work = 0
  holds = comparison.apply(left, right, edit work)
  @meter.spend(work)
  holds
}
