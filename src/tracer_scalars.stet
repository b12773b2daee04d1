// Finds the names in functions that calls or annotations show to hold numbers or strings, so that
// `+=` changes nothing else. The passes `:calls` and `:evidence` are for this.
part of tracer

// Each line that updates such a name has the objects that an update could have turned it into, as
// `n *= [0]` does. Nearly always, there are none.
type Scalars = Map<Size, Value>

// What `find_scalars` has to know.
type UpdateFacts {
  found: Map<Size, Value> = Map(),          // what each line such as `a += b` finds in its target
  made: Value = Set(),                      // the objects that any such line makes
  annotated: Map<Variable, Value> = Map(),  // what each parameter's annotation says it holds
}

// In the evidence, this stands for a stranger's value that no annotation describes, and for all
// that's inside it. No other object has the id 0, and no other part has to know of it.
fn unstated() -> Value { Set.of([0]) }

fn is_unstated(value: Value) -> Bool { value == unstated() }

// What a call passes outranks the annotation, unless nothing says what that is.
fn UpdateFacts.fill_in_unstated(self, parameter: Variable, value: Value) -> Value {
  var filled = value.difference(unstated())
  if value.has_any(unstated()) and @annotated.get(parameter) is some(stated) {
    filled.add_all(stated)
  }

  filled
}

fn find_scalars(
  program: Program,
  take tracer: Tracer,
  updates: Map<Size, Text>,
  called: Set<Text>,
) -> Scalars {
  tracer.facts.objects.hold(unstated(), unstated())
  _ = tracer.settle(program)

  var scalars = Scalars()
  for line, function in updates {
    held = tracer.facts.updates.found[line]
    has_evidence = called.has(function) or is_annotated(function, tracer.names)
    if has_evidence and tracer.facts.updates.made.has_all(held) { scalars[line] = held }
  }

  scalars
}

// The updates of names that could change a container, each with its function. `n += 1` never does.
fn updates_in_functions(program: Program) -> Map<Size, Text> {
  var updated = Map<Size, Text>()
  for line, statement in program.statements {
    :update(operator, :name(_), value) = statement else continue
    if not works_on_containers(operator, has_number: value is :number(_)) { continue }
    updated[line] = program.function_around(line) else continue
  }

  updated
}

// The functions that the top level calls, directly or through others. A line that calls a function
// reads its name, which one sweep is enough to see.
fn called_functions(program: Program, take tracer: Tracer) -> Set<Text> {
  var called = Set<Text>(), visited = 0
  for line, effects in tracer.sweep(program) {
    if scope_of(program, line) == :file { called.extend(functions_read(effects, tracer.names)) }
  }

  while visited < called.size {
    body = tracer.summary(called.key_at(visited)).effects
    called.extend(functions_read(body, tracer.names))
    visited += 1
  }

  called
}

fn functions_read(effects: Effects, names: Names) -> List<Text> {
  effects.reads.filter_map(place => {
    :variable(variable) = place else return none
    if names.meaning(variable) is :function(_) { variable.name } else { none }
  })
}

fn is_annotated(name: Str, names: Names) -> Bool {
  names.meaning(Variable { scope: :file, name }) is :function(function)
    and function.parameters.any(parameter => parameter.annotation is not none)
}

// What the parameter holds, if its annotation is true.
fn Tracer.new_annotated(edit self, function: Function, parameter: Parameter) -> Value {
  stated = if parameter.annotation is some(written) { @of_type(written) } else { unstated() }
  @facts.updates.annotated[parameter_of(function, parameter.name)] = stated
  stated
}

// The objects that a value of this type could be.
fn Tracer.of_type(edit self, written: Expr) -> Value {
  max_depth max_chain

  match written {
    :name(name) if @is_built_in_type(name) => {
      if library.is_scalar_type(name) { Value() } else { @new_container(unstated()) }
    }
    :index(:name(name), inside) if @is_built_in_type(name) => {
      parts: List<Expr> = if inside is :sequence(several) { several } else { [inside] }
      items = parts.map(item => @of_type(item))
      if name == "dict" and items is [key, item] { return @new_dict([(key, item)]) }
      has_positions = name == "tuple" and parts is not [_, :computed([])]
      if has_positions { @new_sequence(items) } else { @new_container(any_of(items)) }
    }
    :binary("|", left, right) => any_of([@of_type(left), @of_type(right)])
    :computed([]) => Value()  // `None` or `...`
    else => unstated()
  }
}
