// What each name in a solution stands for. As in Python, a name that a function assigns to anywhere
// is local to all of it, so rearranging a function's lines never changes a name's meaning.
import ./effects { Scope, Variable }
import ./program { Program }
import ./syntax { Expr, Function, Statement }

pub type Meaning =
  | data
  | parameter
  | function(Function)
  | module(Text)
  | member(module: Text, name: Text)

pub type Names { meanings: Map<Variable, Meaning> }

pub fn Names.of(program: Program) -> Names {
  var meanings = Map<Variable, Meaning>()
  for line, statement in program.statements {
    for (variable, meaning) in bindings(statement, scope_of(program, line)) {
      earlier = meanings.get(variable) else {
        meanings[variable] = meaning
        continue
      }

      if meaning != :data or earlier is not :data | :parameter {
        fail program.refusal(line, "`{variable.name}` already stands for something else")
      }
    }
  }

  Names { meanings }
}

pub fn scope_of(program: Program, line: Size) -> Scope {
  if program.function_around(line) is some(name) { :function(name) } else { :file }
}

// Returns none for a name that the solution never sets, which may be one of Python's own.
pub fn Names.find(self, scope: Scope, name: Str) -> Variable? {
  [scope, :file].map(outer => Variable { scope: outer, name }).first_where(v => @meanings.has(v))
}

// The variables of comprehensions and lambdas aren't listed, and they only hold data.
pub fn Names.meaning(self, variable: Variable) -> Meaning { @meanings.get(variable) else :data }

fn bindings(statement: Statement, scope: Scope) -> List<(Variable, Meaning)> {
  match statement {
    :assign(targets, _, _) => targets.flat_map(target => data_in(target, scope))
    :update(_, target, _) | :for_each(target, _) => data_in(target, scope)
    :use_module(module, name) => [(Variable { scope, name }, :module(module))]
    :use_members(module, members) => members.map(member => {
      (Variable { scope, name: member.name }, Meaning.member(module, member.original))
    })
    :define(function) => {
      inner = Scope.function(function.name)
      var found: List<(Variable, Meaning)> = []
      found.push((Variable { scope, name: function.name }, :function(function)))
      for parameter in function.parameters {
        found.push((Variable { scope: inner, name: parameter.name }, :parameter))
      }

      found
    }
    :delete(_) | :evaluate(_) | :leave(_, _) | :test(_, _) | :otherwise => []
  }
}

fn data_in(target: Expr, scope: Scope) -> List<(Variable, Meaning)> {
  assigned_by(target).map(name => (Variable { scope, name }, Meaning.data))
}

pub fn assigned_by(target: Expr) -> List<Text> {
  match target {
    :name(name) => [name]
    :sequence(targets) => targets.flat_map(inner => assigned_by(inner))
    else => []
  }
}
