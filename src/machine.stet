// Runs a scenario's code. A Machine holds all that the code can change, and serves one run.
import ./operators
import ./operators { Arithmetic, Comparison }
import ./syntax { Expression }
import ./values { Mistake, Value }

// This many levels of expressions, and as many of blocks, fit on the stack.
const max_levels = 4000

// Copying or comparing this many items or bytes counts as one step.
const items_per_step = 10

pub type Machine { max_steps: Size, steps: Size = 0, variables: Map<Text, Value> = Map() }

pub fn Machine.new(max_steps: Size) -> Machine { Machine { max_steps } }

// Counts a step that handles this many items or bytes.
fn Machine.spend(edit self, items: Int) {
  cost = 1 + items / items_per_step
  if cost > @max_steps - @steps {
    fail Mistake { message: "still running after {@max_steps.with_commas()} steps (--max-steps)" }
  }

  @steps += cost
}

// Counts the work of building a value whose parts already existed.
fn Machine.built(edit self, take value: Value) -> Value {
  @spend(value.width())
  value
}

fn Machine.evaluate(edit self, expression: Expression) -> Value {
  max_depth max_levels

  @spend(0)
  match expression {
    :literal(value) => value
    :variable(name) => @variables.get(name.text) else panic("names are checked before a run")
    :list(items) => values.of_list(@evaluate_all(items))
    :record(fields) => {
      var found = Map<Text, Value>()
      for (name, field) in fields { found[name] = @evaluate(field) }
      @built(values.of_record(found))
    }
    :part(whole, keys) => {
      var value = @evaluate(whole)
      for key in keys { value = @part(value, @evaluate(key)) }
      value
    }
    :arithmetic(first, rest) => {
      var value = @evaluate(first)
      for (operator, operand) in rest { value = @calculate(value, operator, @evaluate(operand)) }
      value
    }
    :compare(left, comparison, right) => {
      :bool(@compare(@evaluate(left), comparison, @evaluate(right)))
    }
    :opposite(operand) => :bool(not @is_true(operand))
    :all(operands) => :bool(operands.all(operand => @is_true(operand)))
    :either(operands) => :bool(operands.any(operand => @is_true(operand)))
  }
}

fn Machine.evaluate_all(edit self, expressions: [Expression]) -> List<Value> {
  expressions.map(expression => @evaluate(expression))
}

fn Machine.is_true(edit self, condition: Expression) -> Bool {
  value = @evaluate(condition)
  :bool(truth) = value else fail values.not_a("true or false", value)
  truth
}

fn Machine.part(edit self, whole: Value, key: Value) -> Value {
  @spend(key.width())
  operators.part(whole, key)
}

fn Machine.calculate(edit self, left: Value, operator: Arithmetic, right: Value) -> Value {
  @built(operator.apply(left, right))
}

fn Machine.compare(edit self, left: Value, comparison: Comparison, right: Value) -> Bool {
  @spend(comparison.work(left, right))
  comparison.apply(left, right)
}
