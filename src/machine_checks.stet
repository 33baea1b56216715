// Carries out `check` statements.
part of machine

fn Machine.verify(edit self, check: Check) {
  match check {
    :holds(condition) => @demand_true(condition)
    :matches(subject, pattern) => @demand_fit(@evaluate(subject), @resolve(pattern), "check failed")
    :raises(subject, pattern) => {
      @demand_fit(@failure_of(subject), @resolve(pattern), "check failed: it's a different failure")
    }
  }
}

// Takes a condition apart where it can, to show the values that made it false.
fn Machine.demand_true(edit self, condition: Expression) {
  match condition {
    :all(operands) => for operand in operands { @demand_true(operand) }
    :compare(left, comparison, right) => {
      got = @evaluate(left)
      wanted = @evaluate(right)
      if @compare(got, comparison, wanted) { return }
      details = differences.explain(:compare(comparison, wanted), got)
      fail Problem { summary: "check failed", details }
    }
    else => if not @is_true(condition) { fail Problem { summary: "check failed" } }
  }
}

fn Machine.demand_fit(edit self, value: Value, pattern: Pattern<Value>, summary: Str) {
  var work = 0
  does_fit = patterns.fits(pattern, value, edit work)
  @meter.spend(work)
  if does_fit { return }
  fail Problem { summary, details: differences.explain(pattern, value) }
}

fn Machine.failure_of(edit self, subject: Expression) -> Value {
  depth = @callers.size
  value = @evaluate(subject) catch Raised(raised) {
    @return_to(depth)
    return raised.value
  }

  fail Problem { summary: "check failed", details: ["expected a failure, got {value.brief()}"] }
}

fn Machine.resolve(edit self, pattern: Pattern<Expression>) -> Pattern<Value> {
  @meter.spend(0)
  match pattern {
    :anything => :anything
    :compare(comparison, operand) => {
      value = @evaluate(operand)

      // Such a pattern would fit nothing, so forbidding it would silently forbid nothing.
      if comparison.is_ordering() and value is not :number(_) | :text(_) {
        fail values.not_a("a number or a text after `{comparison.symbol}`", value)
      }

      :compare(comparison, value)
    }
    :list(items, is_open) => :list(items.map(item => @resolve(item)), is_open)
    :record(fields, is_open) => {
      for (name, _) in fields { @meter.count_name(name) }
      :record(fields.map(((name, field)) => (name, @resolve(field))), is_open)
    }
  }
}
