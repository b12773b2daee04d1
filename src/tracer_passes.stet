// The passes that `trace` makes over a solution. All that one of them assumes and another doesn't
// is in this file, so no other part has to know which one is running.
//
// A stranger is a caller from outside the solution, such as a teacher's tests. It may call any
// function, but only once the top level has finished.
part of tracer

type Pass =
  // Finds which functions the top level calls, for the next pass. No stranger calls anything.
  | calls
  // Finds the updates in functions, such as `x += dx`, that only meet numbers or strings. It trusts
  // the solution's calls and annotations, so a stranger only calls a function that isn't `called`,
  // and passes what's annotated. Only updates may rely on that, so its effects are thrown away.
  | evidence(called: Set<Text>)
  // Gives the effects of the lines in functions. They have to work whoever calls, so a stranger
  // may pass anything to any function, apart from what the `Scalars` rule out for updates.
  | functions(Scalars)
  // Gives the effects of the other lines. They run before any stranger calls, so they only meet the
  // values that the solution makes, and knowing that ties fewer of them together.
  | top_level(Scalars)

pub fn trace(program: Program, names: Names) -> Trace {
  // Most solutions have no update that needs the first two passes.
  var scalars = Scalars()
  updates = updates_in_functions(program)
  if not updates.is_empty() {
    called = called_functions(program, Tracer { names, pass: :calls })
    scalars = find_scalars(program, Tracer { names, pass: :evidence(called) }, updates, called)
  }

  var functions = Tracer { names, pass: :functions(scalars) }
  var found = functions.settle(program)

  // A function that only a stranger calls can still show the order of a dict's keys.
  var top_level = Tracer { names, pass: :top_level(scalars) }
  top_level.facts.dicts.exposed = functions.facts.dicts.exposed
  for line, effects in top_level.settle(program).effects {
    if scope_of(program, line) == :file { found.effects[line] = effects }
  }

  keep_output_before_checks(program, names, edit found.effects)
  found
}

fn Pass.has_strangers(self) -> Bool {
  match self {
    :evidence(_) | :functions(_) => true
    :calls | :top_level(_) => false
  }
}

// What a stranger could pass for this parameter.
fn Tracer.passed_by_stranger(edit self, function: Function, parameter: Parameter) -> Value {
  // Every pass makes both, so that the objects after them have the same ids in all passes.
  anything = @new_unknown()
  annotated = @new_annotated(function, parameter)

  match @pass {
    :evidence(called) => if called.has(function.name) { Value() } else { annotated }
    :functions(_) => if is_scalar(parameter) { Value() } else { anything }
    :calls | :top_level(_) => Value()
  }
}

// What a parameter is taken to hold when it's given this.
fn Tracer.received(self, parameter: Variable, take value: Value) -> Value {
  match @pass {
    :evidence(_) => @facts.updates.fill_in_unstated(parameter, value)
    :calls | :functions(_) | :top_level(_) => value
  }
}

// Whether this could be a dict's view, which makes a set even with a string, as in
// `"ab" - d.keys()`. Only the evidence relies on a stranger not passing one.
fn Pass.may_be_view(self, value: Value) -> Bool {
  match self {
    :evidence(_) => not is_unstated(value)
    :calls | :functions(_) | :top_level(_) => true
  }
}

// Which of the objects that an update finds in its target it could change in place.
fn Pass.changed_by_update(self, line: Size, found: Value) -> Value {
  match self {
    :functions(scalars) | :top_level(scalars) =>
      found.intersection(scalars.get(line) else return found)
    :calls | :evidence(_) => found
  }
}
