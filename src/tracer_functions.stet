// The solution's own functions. All the calls of one function share its parameters and its result.
part of tracer

// What a function's body does, and the objects that it could return.
type Summary { effects: Effects = Effects {}, result: Value = Set() }

// The `def` line only sets the function's name. That variable holds the defaults, which all the
// calls share.
fn Tracer.define(edit self, function: Function) {
  var defaults = Value()
  for parameter in function.parameters {
    var value = Value()
    if parameter.annotation is some(annotation) { @read_type(annotation) }
    if parameter.default is some(default) { value = @evaluate(default) }
    defaults.add_all(value)

    // A stranger passes each parameter its own object, which may be nested to any depth.
    inside = @new_container(Value())
    @facts.objects.hold(inside, inside)
    unknown = @new_container(inside)
    @facts.from_strangers.add_all(@as_dict(any_of([inside, unknown])))
    if @callers == :anyone and not is_scalar(parameter) { value.add_all(unknown) }

    stated = if parameter.annotation is some(annotation) {
      @of_type(annotation)
    } else {
      unstated()
    }

    variable = Variable { scope: :function(function.name), name: parameter.name }
    @facts.updates.annotated[variable] = stated
    if @callers is :evident(called) and not called.has(function.name) { value.add_all(stated) }
    @pass(function, parameter.name, value)
    @rebind(variable, @facts.arguments[variable])
  }

  if function.result_type is some(annotation) { @read_type(annotation) }
  @set(function.name, defaults)
}

fn is_scalar(parameter: Parameter) -> Bool {
  parameter.annotation is some(:name(name)) and library.is_scalar_type(name)
}

// What a call passes outranks the annotation, unless nothing says what that is.
fn Tracer.pass(edit self, function: Function, name: Str, value: Value) {
  parameter = Variable { scope: :function(function.name), name }
  edit held = @facts.arguments.get_or_insert(parameter, Value())
  held.add_all(value.difference(unstated()))
  if value.has_any(unstated()) and @facts.updates.annotated.get(parameter) is some(stated) {
    held.add_all(stated)
  }
}

fn Tracer.own_function(self, value: Expr) -> Function? {
  :name(name) = value else return none
  if @names.meaning(try @find(name)) is :function(function) { function } else { none }
}

fn Tracer.call_own(edit self, function: Function, given: Given) -> Value {
  var visible = @use(Variable { scope: :file, name: function.name })
  for (name, value) in match_arguments(function, given) {
    @pass(function, name, value)
    visible.add_all(value)
  }

  summary: Summary = @facts.summaries.get(function.name) else Summary {}
  for place in summary.effects.reads {
    if place is :variable(outer) and outer.scope == :file {
      if @scope == :file { @show_to_functions(outer) }
      visible.add_all(@use(outer))
    }
  }

  // The caller can't notice a change to an object that this call makes for itself.
  visible_objects = @facts.objects.reachable(visible)
  for place in summary.effects.changes {
    is_noticed = match place {
      :object(object) => visible_objects.has(object)
      :console | :chance | :reached(:error | :program) => true
      :variable(_) | :output_of(_) | :reached(:iteration | :function) => false
    }

    if is_noticed { @effects.changes.add(place) }
  }

  summary.result
}

fn match_arguments(function: Function, given: Given) -> List<(Text, Value)> {
  mismatch = unsupported("the arguments don't match the parameters of `{function.name}`")
  var matched = List<(Text, Value)>()
  for i, value in given.positional {
    parameter = function.parameters.get(i) else fail mismatch
    matched.push((parameter.name, value))
  }

  for (name, value) in given.named {
    if not function.parameters.any(parameter => parameter.name == name) { fail mismatch }
    matched.push((name, value))
  }

  matched
}

fn Tracer.summary(edit self, function: Str) -> edit Summary {
  @facts.summaries.get_or_insert(function, Summary {})
}
