part of tracer

// Records what an expression reads and changes, and returns the objects that it could give.
// `is_by_key` says that it's only used in a way that can't show the order of a dict's keys.
fn Tracer.evaluate(edit self, value: Expr, is_by_key: Bool = false) -> Value {
  max_depth max_chain

  if @library_name(value) is some(name) {
    routine = library.function(name)
    if library.is_constant(name) or routine?.behavior == :exception { return Value() }
    if routine is not none { fail only_called(name) }
    if name.contains(".") { fail unsupported("it isn't known what `{name}` holds") }
    fail unsupported("`{name}` is never given a value")
  }

  match value {
    :name(name) => {
      held = @look_up(name)
      if not is_by_key { @facts.dicts.exposed.add_all(held) }
      held
    }
    :number(_) | :string(_) => Value()
    :computed(operands) => {
      _ = @evaluate_all(operands)
      Value()
    }
    :either(operands) => @evaluate_all(operands)
    :membership(item, container) => {
      _ = @evaluate(item)
      _ = @evaluate(container, is_by_key: true)
      Value()
    }
    :conditional(test, choices) => {
      _ = @evaluate(test)
      @evaluate_all(choices)
    }
    :binary(operator, left, right) => {
      operands = (@evaluate(left), @evaluate(right))
      has_number = left is :number(_) or right is :number(_)
      @operate(operator, operands.0, operands.1, has_number)
    }
    :sequence(items) => {
      held = items.map(item => @evaluate(item))
      @new_sequence(held)
    }
    :collection(items) => {
      held = @evaluate_all(items)
      @new_container(held)
    }
    :mapping(entries) => {
      held = entries.map(((key, item)) => (@evaluate(key), @evaluate(item)))
      @new_dict(held, names: entries.filter_map(((key, _)) => plain_text(key)))
    }
    :comprehension(comprehension) => @comprehend(comprehension)
    :index(container, key) => {
      indexed = @evaluate(container, is_by_key: true)
      _ = @evaluate(key)
      @facts.objects.items_of(indexed, slots_for(key))
    }
    :slice(container, bounds) => {
      sliced = @evaluate(container)
      _ = @evaluate_all(bounds)
      @new_copy(sliced)
    }
    :attribute(_, name) => fail unsupported("the attribute `{name}` can't be followed")
    :call(function, arguments) => @call(function, arguments)
    :generator(_) => fail unsupported("this generator runs later than its line, so use a list")
    :lambda(_, _) => fail unsupported("a lambda can only be followed as a sort's `key`")
    :starred(_) => fail unsupported("`*` can only be followed in a call to print")
  }
}

fn plain_text(value: Expr) -> Text? {
  if value is :string(text) { text } else { none }
}

// Where `container[key]` looks.
fn slots_for(key: Expr) -> List<Slot> {
  if key is :number(written) and written.to_int() is some(i) { return [:position(i), :values] }
  if plain_text(key) is some(name) { [:entry(name), :values] } else { [:values] }
}

fn Tracer.evaluate_all(edit self, values: [Expr]) -> Value {
  any_of(values.map(value => @evaluate(value)))
}

fn Tracer.find(self, name: Str) -> Variable? {
  @temporaries.last_where(variable => variable.name == name) else @names.find(@scope, name)
}

fn Tracer.look_up(edit self, name: Str) -> Value {
  variable = @find(name) else panic("any other name is looked up in the library")
  if @names.meaning(variable) is not :data | :parameter { fail only_called(name) }
  @use(variable)
}

fn only_called(name: Str) -> Unsupported {
  unsupported("`{name}` is used as a value, which hides where it's called")
}

// Using a variable counts as reading everything in it, however deep.
fn Tracer.use(edit self, variable: Variable) -> Value {
  if variable.scope is not :expression(_) { @effects.reads.add(:variable(variable)) }
  value = @held_by(variable)
  for object in @facts.objects.reachable(value) {
    @effects.reads.add(:object(object))
    if @facts.objects.is_iterator(object) { @change(Set.of([object]), variable.name) }
  }

  value
}

// Without slots, any item could be any other.
fn Tracer.new_container(edit self, items: Value, slots: [(Slot, Value)] = []) -> Value {
  container = @new_id()
  @facts.objects.create(container, items, slots)
  Set.of([container])
}

fn Tracer.new_sequence(edit self, items: [Value]) -> Value {
  var slots = List<(Slot, Value)>()
  for i, item in items {
    slots += [(:position(i), item), (:position(i - items.size), item)]
  }

  @new_container(any_of(items), slots)
}

// `names` are the keys that are plain strings. Any other key could equal one of them.
fn Tracer.new_dict(edit self, entries: [(Value, Value)], names: [Text] = []) -> Value {
  var items = Value(), slots: List<(Slot, Value)> = [(:keys, Value()), (:values, Value())]
  for i, (key, item) in entries {
    items.add_all(any_of([key, item]))
    slots += [(:keys, key), (:values, item)]
    if names.size == entries.size { slots.push((:entry(names[i]), item)) }
  }

  @as_dict(@new_container(items, slots))
}

// A copy of a string is only a string.
fn Tracer.new_copy(edit self, originals: Value) -> Value {
  container = @new_container(@facts.objects.items_of(originals))
  if originals.is_empty() { Value() } else { container }
}

// What a container gains when another is merged into it. A dict also takes pairs apart.
fn Tracer.merged_items(self, source: Value) -> Value {
  items = @facts.objects.items_of(source)
  @facts.objects.items_of(items).union(items)
}

// Whether the operator could work on lists, sets or dicts, given that a side may be a number.
table works_on_containers(operator: Str, has_number: Bool) -> Bool {
  "*"                             | _     => true
  "+" or "-" or "|" or "&" or "^" | false => true
  _                               | _     => false
}

fn Tracer.operate(edit self, operator: Str, left: Value, right: Value, has_number: Bool) -> Value {
  joined = @new_copy(any_of([left, right]))
  if operator == "|" { @facts.dicts.possible.add_all(joined) }

  // With a number or a string on one side, `+` never gives a container, and `*` may. The rest only
  // do with a dict's view.
  stays_scalar = (left.is_empty() or right.is_empty())
    and (operator == "+" or (operator != "*" and not @pass.may_be_view(any_of([left, right]))))
  if works_on_containers(operator, has_number) and not stays_scalar { joined } else { Value() }
}

fn Tracer.comprehend(edit self, comprehension: Comprehension) -> Value {
  scope = Scope.expression(@new_id())
  outer_count = @temporaries.size
  for step in comprehension.loops {
    source = @evaluate(step.source)
    for name in assigned_by(step.target) { @temporaries.push(Variable { scope, name }) }
    @assign(step.target, @facts.objects.elements_of(source))
    _ = @evaluate_all(step.filters)
  }

  results = comprehension.results.map(inner => @evaluate(inner))
  @temporaries.truncate(outer_count)
  if results is [key, item] { @new_dict([(key, item)]) } else { @new_container(any_of(results)) }
}
