// Finds the assignments to an item, as in `prime[0] = False`, that may trade places with those to
// another item of the same list or dict.
part of tracer

// What `set_item` has to know of dicts, which remember the order in which their keys were added.
type DictFacts {
  possible: Value = Set(),   // the objects that could be one
  exposed: Value = Set(),    // those that a name gives to more than `[]`, `get`, `in` and `len`
  in_braces: Value = Set(),  // the dicts that are written in braces, and given to names alone
}

fn Tracer.as_dict(edit self, take value: Value) -> Value {
  @facts.dicts.possible.add_all(value)
  value
}

fn DictFacts.note_assignment(edit self, targets: [Expr], value: Expr, assigned: Value) {
  if is_dict_in_braces(value) and targets.all(target => target is :name(_)) {
    @in_braces.add_all(assigned)
  }
}

// Whether the value can only be a dict, and no line can tell the order of its keys.
fn DictFacts.hide_order(self, value: Value) -> Bool {
  @in_braces.has_all(value) and not value.has_any(@exposed)
}

// Traces `name[key] = value`.
fn Tracer.set_item(edit self, name: Str, key: Expr, value: Expr) {
  stored = @evaluate(value)
  used = objects_in(@effects.reads).union(objects_in(@effects.changes))
  @change_items(:name(name), [key], stored)

  variable = @find(name) else return
  spelling = plain_key(key) else return
  held = @held_by(variable)
  is_list = key is :number(_) and not held.has_any(@facts.dicts.possible)
  if (is_list or @facts.dicts.hide_order(held)) and not held.has_any(used) {
    @effects.assignment = :to_item(Item { container: variable, key: spelling, used })
  }
}

fn objects_in(places: Set<Place>) -> Value {
  Set.of(places.filter_map(place => if place is :object(object) { object } else { none }))
}

// Two of these are the same key only if they come out the same.
fn plain_key(key: Expr) -> Text? {
  if plain_text(key) is some(text) { return "\"{text}\"" }
  :number(written) = key else return none
  if not written.bytes.all(byte => byte.is_digit()) { return none }
  if written.starts_with("0") { "0" } else { written }  // Python allows `00`, but not `01`.
}

fn is_dict_in_braces(value: Expr) -> Bool {
  match value {
    :mapping(_) => true
    :comprehension(comprehension) => comprehension.results.size == 2
    :conditional(_, choices) => choices.all(is_dict_in_braces)
    else => false
  }
}
