// Finds the assignments to an item, as in `prime[0] = False`, that may trade places with those to
// another item of the same list or dict.
part of tracer

// Traces `name[key] = value`.
fn Tracer.set_item(edit self, name: Str, key: Expr, value: Expr) {
  stored = @evaluate(value)
  used = objects_in(@effects.reads).union(objects_in(@effects.changes))
  @change_items(:name(name), [key], stored)

  variable = @find(name) else return
  spelling = plain_key(key) else return
  held = @held_by(variable)
  is_list = key is :number(_) and not held.has_any(@facts.dicts)
  is_unordered_dict = @facts.in_braces.has_all(held) and not held.has_any(@facts.exposed)
  if (is_list or is_unordered_dict) and not held.has_any(used) {
    @effects.assignment = :to_item(Item { container: variable, key: spelling, used })
  }
}

fn objects_in(places: Set<Place>) -> Value {
  Set.of(places.filter_map(place => if place is :object(object) { object } else { none }))
}

// Two of these are the same key only if they come out the same.
fn plain_key(key: Expr) -> Text? {
  if plain_text(key) is some(text) { return "\"{text}\"" }
  :number(written) = key else return none
  if not written.bytes.all(byte => byte.is_digit()) { return none }
  if written.starts_with("0") { "0" } else { written }  // Python allows `00`, but not `01`.
}

fn is_dict_in_braces(value: Expr) -> Bool {
  match value {
    :mapping(_) => true
    :comprehension(comprehension) => comprehension.results.size == 2
    :conditional(_, choices) => choices.all(is_dict_in_braces)
    else => false
  }
}
