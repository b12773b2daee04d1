// The Python that the analysis can follow. It keeps what decides which values are read, shared and
// changed, and forgets the rest.

pub type Expr =
  | name(Text)
  | number
  | computed(List<Expr>)  // a string, a truth value or a number that's made from these
  | either(List<Expr>)    // `a or b` and `a and b`, which give one of their operands
  | conditional(test: Expr, choices: List<Expr>)
  | binary(operator: Text, left: Expr, right: Expr)
  | sequence(List<Expr>)    // a tuple or a list
  | collection(List<Expr>)  // a set, or a dict's keys and values
  | comprehension(Comprehension)
  | generator(Comprehension)
  | index(container: Expr, key: Expr)
  | slice(container: Expr, bounds: List<Expr>)
  | attribute(owner: Expr, name: Text)
  | call(callee: Expr, Arguments)
  | lambda(parameters: List<Text>, body: Expr)
  | starred(Expr)

pub data Arguments { positional: List<Expr> = [], named: List<(Text, Expr)> = [] }
pub data Comprehension { results: List<Expr>, loops: List<Loop> }
pub data Loop { target: Expr, source: Expr, filters: List<Expr> }

// Something that's either not Python or not supported. The caller knows the line.
pub data Unsupported { reason: Text }

pub fn unsupported(take reason: Text) -> Unsupported { Unsupported { reason } }
