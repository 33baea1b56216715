// The tree that a scenario file is parsed into. Chains such as `a + b + c` are kept as lists, so
// that a tree is only as deep as its source is nested.
import ./operators { Arithmetic, Comparison }
import ./tokens { Position }
import ./values { Value }

pub const max_source_nesting = 100

pub data Name { text: Text, at: Position }

pub type Expression =
  | literal(Value)
  | variable(Name)
  | list(List<Expression>)
  | record(List<(Text, Expression)>)
  | part(whole: Expression, keys: List<Expression>)  // `a.b` is read as `a["b"]`.
  | arithmetic(first: Expression, rest: List<(Arithmetic, Expression)>)
  | compare(Expression, Comparison, Expression)
  | opposite(Expression)
  | all(List<Expression>)
  | either(List<Expression>)
