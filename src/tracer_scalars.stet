// Finds the names in functions that calls or annotations show to hold numbers or strings, so that
// `+=` changes nothing else. It takes a trace of its own, because no other line may rely on that.
part of tracer

// Each line that updates such a name has the objects that an update could have turned it into, as
// `n *= [0]` does. Nearly always, there are none.
type Scalars = Map<Size, Value>

// What `find_scalars` has to know.
type UpdateFacts {
  found: Map<Size, Value> = Map(),          // what each line such as `a += b` finds in its target
  made: Value = Set(),                      // the objects that any such line makes
  annotated: Map<Variable, Value> = Map(),  // what each parameter's annotation says it holds
}

// In that trace, this stands for a stranger's value that no annotation describes, and for all
// that's inside it. No other object has the id 0.
fn unstated() -> Value { Set.of([0]) }

fn find_scalars(program: Program, names: Names) -> Scalars {
  var scalars = Scalars()
  updated = updates_in_functions(program)
  if updated.is_empty() { return scalars }

  called = called_functions(program, names)
  var tracer = Tracer { names, callers: :evident(called) }
  tracer.facts.objects.hold(unstated(), unstated())
  _ = tracer.settle(program)
  for line, function in updated {
    held = tracer.facts.updates.found[line]
    has_evidence = called.has(function) or is_annotated(function, names)
    if has_evidence and tracer.facts.updates.made.has_all(held) { scalars[line] = held }
  }

  scalars
}

fn Tracer.changed_by_update(self, current: Value) -> Value {
  current.intersection(@scalars.get(@line) else return current)
}

// The updates of names that could change a container, each with its function. `n += 1` never does.
fn updates_in_functions(program: Program) -> Map<Size, Text> {
  var updated = Map<Size, Text>()
  for line, statement in program.statements {
    :update(operator, :name(_), value) = statement else continue
    if not works_on_containers(operator, has_number: value is :number(_)) { continue }
    updated[line] = program.function_around(line) else continue
  }

  updated
}

// The functions that the top level calls, directly or through others. A line that calls a function
// reads its name, which one pass is enough to see.
fn called_functions(program: Program, names: Names) -> Set<Text> {
  var tracer = Tracer { names, callers: :this_file }, called = Set<Text>(), visited = 0
  for line, effects in tracer.trace_lines(program) {
    if scope_of(program, line) == :file { called.extend(functions_read(effects, names)) }
  }

  while visited < called.size {
    called.extend(functions_read(tracer.summary(called.key_at(visited)).effects, names))
    visited += 1
  }

  called
}

fn functions_read(effects: Effects, names: Names) -> List<Text> {
  effects.reads.filter_map(place => {
    :variable(variable) = place else return none
    if names.meaning(variable) is :function(_) { variable.name } else { none }
  })
}

fn is_annotated(name: Str, names: Names) -> Bool {
  names.meaning(Variable { scope: :file, name }) is :function(function)
    and function.parameters.any(parameter => parameter.annotation is not none)
}

// The objects that a value of this type could be.
fn Tracer.of_type(edit self, written: Expr) -> Value {
  max_depth max_chain

  match written {
    :name(name) if @is_built_in_type(name) => {
      if library.is_scalar_type(name) { Value() } else { @new_container(unstated()) }
    }
    :index(:name(name), inside) if @is_built_in_type(name) => {
      parts: List<Expr> = if inside is :sequence(several) { several } else { [inside] }
      items = parts.map(item => @of_type(item))
      if name == "dict" and items is [key, item] { return @new_dict([(key, item)]) }
      has_positions = name == "tuple" and parts is not [_, :computed([])]
      if has_positions { @new_sequence(items) } else { @new_container(any_of(items)) }
    }
    :binary("|", left, right) => any_of([@of_type(left), @of_type(right)])
    :computed([]) => Value()  // `None` or `...`
    else => unstated()
  }
}
