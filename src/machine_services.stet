// Declares expectations, and passes calls of services to their stand-ins.
part of machine

// The innermost ordering block that's running.
type Ordering = unordered | in_order(sequence: Size) | any_order(Turn)

// An expectation's patterns, counts and replies are evaluated here, and not when it's called.
fn Machine.declare_expectation(edit self, written: syntax.Expectation) {
  expectation = stand_ins.Expectation {
    operation: written.operation.text(),
    parameters: @parameter_names(written.operation),
    arguments: written.arguments.map(pattern => @resolve(pattern)),
    count: @count(written),
    replies: written.replies.map(reply => @reply(reply)),
    turn: @next_turn(),
    depth: @scenario_depth,
    line: @frame.line,
  }

  @meter.count_name(expectation.operation)
  for parameter in expectation.parameters { @meter.count_name(parameter) }
  @ledger.declare(expectation)
}

fn Machine.parameter_names(self, operation: syntax.Operation) -> List<Text> {
  service =
    @program.services.get(operation.service.text) else panic("names are checked before a run")
  parameters =
    service.operations.get(operation.name.text) else panic("names are checked before a run")
  parameters.map(parameter => parameter.text)
}

fn Machine.count(edit self, written: syntax.Expectation) -> Count {
  match written.times {
    :unstated => exactly(max(written.replies.size, 1))
    :exactly(times) => exactly(@call_count(times))
    :at_least(least) => Count { least: @call_count(least), most: none }
    :at_most(most) => Count { least: 0, most: @call_count(most) }
    :between(low, high) => {
      least = @call_count(low)
      most = @call_count(high)
      if least > most {
        fail Mistake { message: "no count is from {least} to {most}" }
      }

      Count { least, most }
    }
  }
}

fn exactly(times: Size) -> Count { Count { least: times, most: times } }

fn Machine.call_count(edit self, expression: Expression) -> Size {
  value = @evaluate(expression)
  Size.of(value.as_number()) else fail values.not_a("a number of calls", value)
}

fn Machine.reply(edit self, written: syntax.Reply) -> stand_ins.Reply {
  match written {
    :give(value) => :give(@evaluate(value))
    :raise(value) => :raise(@evaluate(value))
  }
}

// Blocks with the same name add to one sequence.
fn Machine.run_in_order(edit self, name: Text?, body: [Statement]) -> Flow {
  @meter.count_name(name else "")
  fresh = @new_id()
  sequence = if name is some(text) { @sequence_ids.get_or_insert(text, fresh) } else { fresh }
  @run_ordered(:in_order(sequence), body)
}

fn Machine.run_any_order(edit self, body: [Statement]) -> Flow {
  turn = @next_turn() else panic("`any order` is checked to be inside `in order`")
  @run_ordered(:any_order(turn), body)
}

fn Machine.run_ordered(edit self, ordering: Ordering, body: [Statement]) -> Flow {
  outer = replace(edit @ordering, ordering)
  flow = @run_block(body)
  @ordering = outer
  flow
}

fn Machine.next_turn(edit self) -> Turn? {
  match @ordering {
    :unordered => none
    :in_order(sequence) => Turn { sequence, group: @new_id() }
    :any_order(turn) => turn
  }
}

// Returns a number for a sequence or a group.
fn Machine.new_id(edit self) -> Size {
  @last_id += 1
  @last_id
}

fn Machine.call_service(
  edit self,
  operation: syntax.Operation,
  take arguments: List<Value>,
) -> Value {
  @meter.spend(arguments.sum(argument => argument.weight()))
  call = Call { operation: operation.text(), arguments, line: @frame.line }
  @meter.count_name(call.operation)
  reply = @ledger.receive(call, edit @meter) else fail explanations.surprise(@ledger, call)
  match reply {
    :give(value) => value
    :raise(value) => fail Raised { value }
  }
}
