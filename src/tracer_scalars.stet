// Finds the names in functions that only ever hold numbers or strings, so that `+=` changes nothing
// else. It takes a trace of its own, because no other kind of line may rely on what calls pass.
part of tracer

type Scalars = Set<Variable>

fn find_scalars(program: Program, names: Names) -> Scalars {
  updated = updated_names(program)
  if updated.is_empty() { return Scalars() }

  called = called_functions(program, names)
  var tracer = Tracer { names, callers: :evident(called) }
  _ = tracer.settle(program)
  updated.filter(variable => {
    variable.scope is :function(name)
      and called.has(name)
      and tracer.facts.values[variable].is_empty()
  })
}

// The variables that functions apply `+=` and its like to.
fn updated_names(program: Program) -> Set<Variable> {
  var updated = Set<Variable>()
  for line, statement in program.statements {
    :update(_, :name(name), _) = statement else continue
    scope = scope_of(program, line)
    if scope != :file { updated.add(Variable { scope, name }) }
  }

  updated
}

// The functions that the top level calls, directly or through others. A line that calls a function
// reads its name, which one pass is enough to see.
fn called_functions(program: Program, names: Names) -> Set<Text> {
  var tracer = Tracer { names, callers: :this_file }, called = Set<Text>(), visited = 0
  for line, effects in tracer.trace_lines(program) {
    if scope_of(program, line) == :file { called.extend(functions_read(effects, names)) }
  }

  while visited < called.size {
    called.extend(functions_read(tracer.summary(called.key_at(visited)).effects, names))
    visited += 1
  }

  called
}

fn functions_read(effects: Effects, names: Names) -> List<Text> {
  effects.reads.filter_map(place => {
    :variable(variable) = place else return none
    if names.meaning(variable) is :function(_) { variable.name } else { none }
  })
}

fn Tracer.is_scalar(self, target: Expr) -> Bool {
  target is :name(name) and @scalars.has(Variable { scope: @scope, name })
}
