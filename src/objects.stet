// Which changeable objects a value could be. After `b = a`, changing b's list changes a's too, and
// this is how the analysis knows. One object stands for all that one place in the source creates.

// The objects that a value could be. It's empty for numbers and strings, which never change.
pub type Value = Set<Size>

// A part of a container: a place in a list or a tuple, what a dict has for one string, or all of a
// dict's keys or values.
pub type Slot = position(Int) | entry(Text) | keys | values

// Which of a container's items are where. Those in `anywhere` could be in any slot but the keys.
type Layout { slots: Map<Slot, Value> = Map(), anywhere: Value = Set() }

fn Layout.items_in(self, wanted: [Slot]) -> Value? {
  slot = try wanted.first_where(each => @slots.has(each))
  if slot == :keys { @slots[slot] } else { @slots[slot].union(@anywhere) }
}

pub type Objects {
  items: Map<Size, Value> = Map(),     // what each container could hold
  layouts: Map<Size, Layout> = Map(),  // for the containers that were made with slots
  watched: Map<Size, Value> = Map(),   // what a view such as `d.keys()` looks at when it's used
  iterators: Value = Set(),            // Using one of these uses it up.
}

pub fn Objects.new() -> Objects { Objects {} }

pub fn Objects.create(edit self, container: Size, items: Value, slots: [(Slot, Value)]) {
  @items.get_or_insert(container, Set()).add_all(items)
  for (slot, held) in slots {
    @layouts.get_or_insert(container, Layout {}).slots.get_or_insert(slot, Set()).add_all(held)
  }
}

// What's stored in a container after it's made could be in any of its slots.
pub fn Objects.hold(edit self, containers: Value, items: Value) {
  @hold_under(containers, keys: items, items)
}

// The same, where it's known what a dict would take for its keys.
pub fn Objects.hold_under(edit self, containers: Value, keys: Value, items: Value) {
  all = keys.union(items)
  for container in containers {
    @items.get_or_insert(container, Set()).add_all(all)
    edit layout = @layouts.get(container) else continue
    layout.anywhere.add_all(items)
    if edit layout.slots.get(:keys) is some(held) { held.add_all(keys) }
  }
}

// A change to a list may move any of its items, but a dict's stay under their keys.
pub fn Objects.rearrange(edit self, container: Size) {
  if edit @layouts.get(container) is some(layout) and not layout.slots.has(:keys) {
    layout.anywhere.add_all(@items[container])
  }
}

pub fn Objects.watch(edit self, views: Value, sources: Value) {
  for view in views { @watched.get_or_insert(view, Set()).add_all(sources) }
}

pub fn Objects.make_iterators(edit self, value: Value) { @iterators.add_all(value) }

pub fn Objects.is_iterator(self, object: Size) -> Bool { @iterators.has(object) }

// What each container has in the first of these slots that it's known to have, or else anywhere.
pub fn Objects.items_of(self, containers: Value, wanted: [Slot] = []) -> Value {
  var found = Value()
  for container in containers {
    if @layouts.get(container) is some(layout) and layout.items_in(wanted) is some(items) {
      found.add_all(items)
    } else if @items.get(container) is some(items) {
      found.add_all(items)
    }
  }

  found
}

// What a loop over the containers could give.
pub fn Objects.elements_of(self, containers: Value) -> Value { @items_of(containers, [:keys]) }

// The value's objects and all that can be seen through them.
pub fn Objects.reachable(self, take value: Value) -> Value {
  var found = value, visited = 0
  while visited < found.size {
    object = found.key_at(visited)
    if @items.get(object) is some(items) { found.add_all(items) }
    if @watched.get(object) is some(sources) { found.add_all(sources) }
    visited += 1
  }

  found
}

pub fn any_of(values: [Value]) -> Value {
  var all = Value()
  for value in values { all.add_all(value) }
  all
}
