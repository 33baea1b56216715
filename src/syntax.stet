// The tree that a scenario file is parsed into. Chains such as `a + b + c` are kept as lists, so
// that a tree is only as deep as its source is nested.
import ./operators { Arithmetic, Comparison }
import ./patterns { Pattern }
import ./tokens { Position }
import ./values { Value }

pub const max_source_nesting = 100

pub data Name { text: Text, at: Position }

pub data Program {
  services: Map<Text, Service> = Map(),
  functions: Map<Text, Function> = Map(),
  scenarios: List<Frozen<Scenario>> = [],
}

pub data Scenario {
  title: Text,
  first_line: Int,
  last_line: Int,
  examples: Table? = none,
  setup: List<Statement> = [],
  children: List<Frozen<Scenario>> = [],
}

pub data Table { columns: List<Name>, rows: List<Frozen<Row>> }

// A row has one cell for each column. Its label is how they were written, as in `a = 1, b = 2`.
pub data Row { line: Int, label: Text, cells: List<Expression> }

// Has each operation's parameters.
pub data Service { operations: Map<Text, List<Name>> }

pub data Operation { service: Name, name: Name }

pub fn Operation.text(self) -> Text { "{@service.text}.{@name.text}" }

pub data Function { name: Name, parameters: List<Name>, body: List<Statement> }

pub type Expression =
  | literal(Value)
  | variable(Name)
  | list(List<Expression>)
  | record(List<(Text, Expression)>)
  | part(whole: Expression, keys: List<Expression>)  // `a.b` is read as `a["b"]`.
  | arithmetic(first: Expression, rest: List<(Arithmetic, Expression)>)
  | compare(Expression, Comparison, Expression)
  | opposite(Expression)
  | all(List<Expression>)
  | either(List<Expression>)
  | call(Name, arguments: List<Expression>)
  | call_service(Operation, arguments: List<Expression>)

pub data Statement { at: Position, action: Action }

pub type Action =
  | define(Name, Expression)
  | assign(Assignment)
  | branch(List<Branch>, otherwise: List<Statement>)
  | for_each(Name, Expression, body: List<Statement>)
  | repeat(condition: Expression, body: List<Statement>)
  | perform(Expression)
  | give(Expression)  // `return`
  | stop_loop
  | next_round
  | raise(Expression)
  | attempt(body: List<Statement>, caught: Name, handler: List<Statement>)
  | verify(Check)
  | expectation(Expectation)
  | in_order(name: Text?, body: List<Statement>)
  | any_order(body: List<Statement>)

pub type Check =
  | holds(Expression)
  | matches(Expression, Pattern<Expression>)
  | raises(Expression, Pattern<Expression>)

// `name[key][key] = value`, with an operator for `+=` and `-=`.
pub data Assignment { name: Name, keys: List<Expression>, operator: Arithmetic?, value: Expression }

pub data Branch { line: Int, condition: Expression, body: List<Statement> }

pub data Expectation {
  operation: Operation,
  arguments: List<Pattern<Expression>>,
  times: Times,
  replies: List<Reply>,
}

// `never` is read as exactly 0, and `allow` as at least 0.
pub type Times =
  | unstated
  | exactly(Expression)
  | at_least(Expression)
  | at_most(Expression)
  | between(Expression, Expression)

pub type Reply = give(Expression) | raise(Expression)
