part of tracer

// A method has a receiver, which is `owner` in the source.
type Callee { name: Text, routine: Routine, receiver: Value? = none, owner: Text? = none }

// What a call's arguments could be. `slots` is where a method such as `get` would look.
type Given { positional: List<Value> = [], named: List<(Text, Value)> = [], slots: List<Slot> = [] }

fn Callee.positional(self, given: Given) -> List<Value> {
  if @receiver is some(receiver) { [receiver] + given.positional } else { given.positional }
}

fn Tracer.call(edit self, function: Expr, arguments: Arguments) -> Value {
  if @own_function(function) is some(own) {
    positional = arguments.positional.map(argument => @evaluate(argument))
    named = arguments.named.map(((name, argument)) => (name, @evaluate(argument)))
    return @call_own(own, Given { positional, named })
  }

  callee = @callee(function, is_called_here: true)
  var given = Given {}, key: read Expr? = none
  for i, argument in arguments.positional {
    given.positional.push(@argument(callee, argument, i, arguments.positional.size))
  }

  for (name, argument) in arguments.named {
    if name == "key" and callee.routine.has(:takes_key) {
      key = argument
    } else {
      given.named.push((name, @evaluate(argument)))
    }
  }

  if arguments.positional is [first, ..] { given.slots = slots_for(first) }
  if key is some(sort_key) { @apply_key(sort_key, callee, given) }
  first_name = if arguments.positional is [first, ..] { root_name(first) } else { none }
  @apply(callee, given, first_name)
}

// A method that's only passed on, as in `key=t.get`, doesn't count as using its receiver by key.
fn Tracer.callee(edit self, function: Expr, is_called_here: Bool = false) -> Callee {
  if @library_name(function) is some(name) {
    routine =
      library.function(name) else fail unsupported("it isn't known what `{name}` reads and changes")
    return Callee { name, routine }
  }

  :attribute(owner, name) = function else {
    variable = root_name(function) else fail unsupported("it isn't known which function is called")
    fail unsupported("it isn't known which function `{variable}` is")
  }

  method = library.method(name)
  receiver = @evaluate(owner, is_by_key: is_called_here and method?.has(:by_key) == true)
  routine =
    method else fail unsupported("it isn't known what the method `{name}` reads and changes")
  Callee { name, routine, receiver, owner: root_name(owner) }
}

// The full name, such as "len" or "math.pi", of something that the solution doesn't define. If it
// was imported, this records that the line needs the import.
fn Tracer.library_name(edit self, value: Expr) -> Text? {
  (name, member): (Text, Text?) = match value {
    :name(name) => (name, none)
    :attribute(:name(name), member) => (name, member)
    else => return none
  }

  variable = @find(name) else return if member is none { name } else { none }
  full_name = match (@names.meaning(variable), member) {
    (:module(module), some(inside)) => "{module}.{inside}"
    (:member(module, original), none) => "{module}.{original}"
    else => return none
  }

  _ = @use(variable)
  full_name
}

// A few functions take something that isn't allowed as a value anywhere else.
fn Tracer.argument(edit self, callee: Callee, argument: Expr, index: Size, count: Size) -> Value {
  routine = callee.routine
  match argument {
    :generator(inner) if count == 1 and routine.has(:drains_generator) => @comprehend(inner)
    :starred(inner) if routine.has(:takes_star) => @evaluate(inner)
    _ if routine.behavior == :test_type and index == 1 => {
      @read_type(argument)
      Value()
    }
    _ if routine.behavior == :iterate(:converted) and index == 0 => {
      if @own_function(argument) is some(own) { fail called_late(own.name) }
      converter = @callee(argument)
      is_fixed = (converter.receiver else Value()).is_empty() and not converter.routine.has(:random)
      if converter.routine.behavior != :compute or not is_fixed { fail called_late(converter.name) }

      Value()
    }
    // A method looks in its receiver, and not in these.
    else => @evaluate(argument, is_by_key: routine.has(:by_key) and callee.receiver is none)
  }
}

fn called_late(name: Str) -> Unsupported {
  unsupported("map calls `{name}` later than its line, so use a list")
}

// Reads an annotation, or the type that isinstance tests for.
fn Tracer.read_type(edit self, written: Expr) {
  max_depth max_chain

  match written {
    :name(name) if @is_built_in_type(name) => {}
    :sequence(parts) => for inner in parts { @read_type(inner) }
    :index(left, right) | :binary(_, left, right) => {
      @read_type(left)
      @read_type(right)
    }
    else => { _ = @evaluate(written) }
  }
}

fn Tracer.is_built_in_type(self, name: Str) -> Bool {
  @find(name) is none and library.is_type(name)
}

fn Tracer.apply_key(edit self, key: Expr, sorter: Callee, given: Given) {
  candidates = @candidates(sorter.positional(given))
  if key is :lambda([name], body) {
    @temporaries.push(Variable { scope: :expression(@new_id()), name })
    @set(name, candidates)
    _ = @evaluate(body)
    _ = @temporaries.pop()
  } else if @own_function(key) is some(own) {
    _ = @call_own(own, Given { positional: [candidates] })
  } else {
    callee = @callee(key)
    _ = @apply(callee, Given { positional: [candidates] }, first_name: none)
  }
}

// What min and max choose from.
fn Tracer.candidates(self, arguments: [Value]) -> Value {
  if arguments is [only] { @facts.objects.elements_of(only) } else { any_of(arguments) }
}

fn Tracer.apply(edit self, callee: Callee, given: Given, first_name: Text?) -> Value {
  // Without a seed, nobody can tell which of two draws came first.
  behavior = callee.routine.behavior
  if behavior == :seed { @facts.is_seeded = true }
  if callee.routine.has(:random) and @facts.is_seeded { @effects.changes.add(:chance) }

  positional = callee.positional(given)
  named = given.named.map(((_, value)) => value)
  arguments = positional + named
  (first, rest) = (any_of(arguments.first_items(1)), any_of(arguments[min(1, arguments.size)..]))
  all = any_of(arguments)
  if behavior.changes_first_argument() {
    @change(first, if callee.receiver is none { first_name } else { callee.owner })
  }

  match behavior {
    :compute | :test_type | :seed => Value()
    :talk | :stop => {
      @effects.changes.add(if behavior == :talk { :console } else { :reached(:program) })
      Value()
    }
    :collect => @new_container(@facts.objects.items_of(all))
    :collect_loop => @new_container(@facts.objects.elements_of(all))
    :duplicate => {
      made = @new_container(@facts.objects.items_of(all))
      if all.has_any(@facts.dicts.possible) { @as_dict(made) } else { made }
    }
    :collect_pairs =>
      @as_dict(@new_container(@merged_items(any_of(positional)).union(any_of(named))))
    :add_up => {
      joined = @new_container(@merged_items(all))
      if rest.is_empty() { Value() } else { joined.union(rest) }
    }
    :extreme => @candidates(positional).union(any_of(named))
    // Reordering really gives None. Taking that for an item can only tie more lines together.
    :fetch | :remove | :reorder => @facts.objects.items_of(first, given.slots).union(rest)
    :advance => {
      // A stranger is otherwise assumed not to pass an iterator.
      @facts.objects.make_iterators(first.intersection(@facts.from_strangers))
      @facts.objects.items_of(first, given.slots).union(rest)
    }
    :store(key_at) => {
      @facts.objects.hold_under(first, keys: arguments.get(key_at) else Value(), rest)
      @facts.objects.items_of(first)
    }
    :merge => {
      @facts.objects.hold(first, @merged_items(rest).union(any_of(named)))
      Value()
    }
    :exception => @new_view(:elements, positional, all)
    :view(yields) => @new_view(yields, positional, all)
    :iterate(yields) => {
      iterator = @new_view(yields, positional, all)
      @facts.objects.make_iterators(iterator)
      iterator
    }
  }
}

fn Tracer.new_view(edit self, yields: Yield, positional: [Value], sources: Value) -> Value {
  (elements, values) =
    (@facts.objects.elements_of(sources), @facts.objects.items_of(sources, [:values]))
  tuple = @new_sequence(match yields {
    :numbered => [Value(), elements]
    :entries => [elements, values]
    else => positional.map(source => @facts.objects.elements_of(source))
  })

  view = @new_container(match yields {
    :elements => elements
    :values => values
    :entries | :numbered | :zipped => tuple
    :converted => Value()
  })

  @facts.objects.watch(view, sources)
  view
}

fn Tracer.import_name(edit self, module: Str, name: Str) {
  if not library.is_module(module) {
    fail unsupported("it isn't known what the module `{module}` reads and changes")
  }

  @set(name, Value())
}
