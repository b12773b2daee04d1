// Which changeable objects a value could be. After `b = a`, changing b's list changes a's too, and
// this is how the analysis knows. One object stands for all that one place in the source creates.

// The objects that a value could be. It's empty for numbers and strings, which never change.
pub type Value = Set<Size>

pub type Objects {
  items: Map<Size, Value> = Map(),    // what each container could hold
  watched: Map<Size, Value> = Map(),  // what a view such as `d.keys()` looks at when it's used
  iterators: Value = Set(),           // Using one of these uses it up.
}

pub fn Objects.new() -> Objects { Objects {} }

pub fn Objects.hold(edit self, containers: Value, items: Value) {
  for container in containers { @items.get_or_insert(container, Set()).add_all(items) }
}

pub fn Objects.watch(edit self, views: Value, sources: Value) {
  for view in views { @watched.get_or_insert(view, Set()).add_all(sources) }
}

pub fn Objects.make_iterators(edit self, value: Value) { @iterators.add_all(value) }

pub fn Objects.is_iterator(self, object: Size) -> Bool { @iterators.has(object) }

pub fn Objects.items_of(self, containers: Value) -> Value {
  var found = Value()
  for container in containers {
    if @items.get(container) is some(items) { found.add_all(items) }
  }

  found
}

// The value's objects and all that can be seen through them.
pub fn Objects.reachable(self, take value: Value) -> Value {
  var found = value, visited = 0
  while visited < found.size {
    object = found.key_at(visited)
    if @items.get(object) is some(items) { found.add_all(items) }
    if @watched.get(object) is some(sources) { found.add_all(sources) }
    visited += 1
  }

  found
}

pub fn any_of(values: [Value]) -> Value {
  var all = Value()
  for value in values { all.add_all(value) }
  all
}
