// Declares expectations, and passes calls of services to their stand-ins.
part of machine

// An expectation's patterns, counts and replies are evaluated here, and not when it's called.
fn Machine.declare_expectation(edit self, written: syntax.Expectation) {
  expectation = stand_ins.Expectation {
    operation: written.operation.text(),
    arguments: written.arguments.map(pattern => @resolve(pattern)),
    count: @count(written),
    replies: written.replies.map(reply => @reply(reply)),
    depth: @scenario_depth,
    line: @frame.line,
  }

  @ledger.declare(expectation)
}

fn Machine.count(edit self, written: syntax.Expectation) -> Count {
  match written.times {
    :unstated => exactly(max(written.replies.size, 1))
    :exactly(times) => exactly(@call_count(times))
    :at_least(least) => Count { least: @call_count(least), most: none }
    :at_most(most) => Count { least: 0, most: @call_count(most) }
    :between(low, high) => {
      least = @call_count(low)
      most = @call_count(high)
      if least > most {
        fail Mistake { message: "no count is from {least} to {most}" }
      }

      Count { least, most }
    }
  }
}

fn exactly(times: Size) -> Count { Count { least: times, most: times } }

fn Machine.call_count(edit self, expression: Expression) -> Size {
  value = @evaluate(expression)
  Size.of(value.as_number()) else fail values.not_a("a number of calls", value)
}

fn Machine.reply(edit self, written: syntax.Reply) -> stand_ins.Reply {
  match written {
    :give(value) => :give(@evaluate(value))
    :raise(value) => :raise(@evaluate(value))
  }
}

fn Machine.call_service(
  edit self,
  operation: syntax.Operation,
  take arguments: List<Value>,
) -> Value {
  @spend(@ledger.slots.size + arguments.sum(argument => argument.weight()))
  call = Call { operation: operation.text(), arguments, line: @frame.line }
  reply = @ledger.receive(call) else fail Problem { summary: "surprising call" }
  match reply {
    :give(value) => value
    :raise(value) => fail Raised { value }
  }
}
