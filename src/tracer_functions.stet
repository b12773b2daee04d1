// The solution's own functions. All the calls of one function share its parameters and its result.
part of tracer

// What a function's body does, and the objects that it could return.
type Summary { effects: Effects = Effects {}, result: Value = Set() }

// The `def` line only sets the function's name. That variable holds the defaults, which all the
// calls share.
fn Tracer.define(edit self, function: Function) {
  var defaults = Value()
  for parameter in function.parameters {
    if parameter.annotation is some(annotation) { @read_type(annotation) }
    default = if parameter.default is some(written) { @evaluate(written) } else { Value() }
    defaults.add_all(default)
    @start_parameter(function, parameter, default)
  }

  if function.result_type is some(annotation) { @read_type(annotation) }
  @set(function.name, defaults)
}

// The body begins with all that any caller could have given the parameter.
fn Tracer.start_parameter(edit self, function: Function, parameter: Parameter, default: Value) {
  variable = parameter_of(function, parameter.name)
  @give(variable, default.union(@passed_by_stranger(function, parameter)))
  @rebind(variable, @facts.arguments[variable])
}

fn parameter_of(function: Function, name: Str) -> Variable {
  Variable { scope: :function(function.name), name }
}

fn Tracer.give(edit self, parameter: Variable, value: Value) {
  received = @received(parameter, value)
  @facts.arguments.get_or_insert(parameter, Value()).add_all(received)
}

// A stranger passes each parameter its own object, which may be nested to any depth.
fn Tracer.new_unknown(edit self) -> Value {
  inside = @new_container(Value())
  @facts.objects.hold(inside, inside)
  unknown = @new_container(inside)
  @facts.from_strangers.add_all(@as_dict(any_of([inside, unknown])))
  unknown
}

fn is_scalar(parameter: Parameter) -> Bool {
  parameter.annotation is some(:name(name)) and library.is_scalar_type(name)
}

fn Tracer.own_function(self, value: Expr) -> Function? {
  :name(name) = value else return none
  if @names.meaning(try @find(name)) is :function(function) { function } else { none }
}

fn Tracer.call_own(edit self, function: Function, given: Given) -> Value {
  var visible = @use(Variable { scope: :file, name: function.name })
  for (name, value) in match_arguments(function, given) {
    @give(parameter_of(function, name), value)
    visible.add_all(value)
  }

  summary: Summary = @facts.summaries.get(function.name) else Summary {}
  for place in summary.effects.reads {
    if place is :variable(outer) and outer.scope == :file {
      if @scope == :file { @show_to_functions(outer) }
      visible.add_all(@use(outer))
    }
  }

  // The caller can't notice a change to an object that this call makes for itself.
  visible_objects = @facts.objects.reachable(visible)
  for place in summary.effects.changes {
    is_noticed = match place {
      :object(object) => visible_objects.has(object)
      :console | :chance | :reached(:error | :program) => true
      :variable(_) | :output_of(_) | :reached(:iteration | :function) => false
    }

    if is_noticed { @effects.changes.add(place) }
  }

  summary.result
}

fn match_arguments(function: Function, given: Given) -> List<(Text, Value)> {
  mismatch = unsupported("the arguments don't match the parameters of `{function.name}`")
  var matched = List<(Text, Value)>()
  for i, value in given.positional {
    parameter = function.parameters.get(i) else fail mismatch
    matched.push((parameter.name, value))
  }

  for (name, value) in given.named {
    if not function.parameters.any(parameter => parameter.name == name) { fail mismatch }
    matched.push((name, value))
  }

  matched
}

fn Tracer.summary(edit self, function: Str) -> edit Summary {
  @facts.summaries.get_or_insert(function, Summary {})
}
