// The Python that the analysis can follow. It keeps what decides which values are read, shared and
// changed, and forgets the rest.

pub type Expr =
  | name(Text)
  | number(Text)  // as it's written, with any signs
  | string(Text?)  // one without fields, and its text if it has no prefix or escape
  | computed(List<Expr>)  // a string, a truth value or a number that's made from these
  | either(List<Expr>)  // `a or b` and `a and b`, which give one of their operands
  | membership(item: Expr, container: Expr)  // `in` and `not in`
  | conditional(test: Expr, choices: List<Expr>)
  | binary(operator: Text, left: Expr, right: Expr)
  | sequence(List<Expr>)    // a tuple or a list
  | collection(List<Expr>)  // a set
  | mapping(List<(Expr, Expr)>)
  | comprehension(Comprehension)
  | generator(Comprehension)
  | index(container: Expr, key: Expr)
  | slice(container: Expr, bounds: List<Expr>)
  | attribute(owner: Expr, name: Text)
  | call(callee: Expr, Arguments)
  | lambda(parameters: List<Text>, body: Expr)
  | starred(Expr)

pub data Arguments { positional: List<Expr> = [], named: List<(Text, Expr)> = [] }
pub data Comprehension { results: List<Expr>, loops: List<Loop> }
pub data Loop { target: Expr, source: Expr, filters: List<Expr> }

// Something that's either not Python or not supported. The caller knows the line.
pub data Unsupported { reason: Text }

pub fn unsupported(take reason: Text) -> Unsupported { Unsupported { reason } }

// One line. A header such as `if a:` is a statement by itself, without its block.
pub type Statement =
  | assign(targets: List<Expr>, value: Expr, annotations: List<Expr>)
  | update(operator: Text, target: Expr, value: Expr)  // `+=` and its like, without the `=`
  | delete(Expr)
  | evaluate(Expr)
  | leave(Exit, values: List<Expr>)
  | use_module(module: Text, name: Text)
  | use_members(module: Text, List<Member>)
  | test(Role, condition: Expr)  // if, elif or while
  | otherwise
  | for_each(target: Expr, source: Expr)
  | define(Function)

// What a line may cut short: `break` and `continue`, `return`, `raise` and `assert`, or `exit()`.
pub type Exit = iteration | function | error | program

pub data Member { original: Text, name: Text }

pub data Function { name: Text, parameters: List<Parameter>, result_type: Expr? }
pub data Parameter { name: Text, annotation: Expr? = none, default: Expr? = none }

// A line's part in the structure. Every role but `simple` opens a block.
pub type Role = simple | first_branch | next_branch | last_branch | repeat | definition

pub fn Statement.role(self) -> Role {
  match self {
    :test(role, _) => role
    :otherwise => :last_branch
    :for_each(_, _) => :repeat
    :define(_) => :definition
    else => :simple
  }
}
