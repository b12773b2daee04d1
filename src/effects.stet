// What a line reads and changes. Everything that ties two lines together is a Place, so one rule
// decides whether they may trade places.
import ./syntax { Exit }

// `scope` tells apart variables of the same name in different functions and comprehensions.
pub data Variable { scope: Scope, name: Text }

pub type Scope = file | function(Text) | expression(Size)

pub type Place =
  | variable(Variable)
  | object(Size)     // the contents of a list, a dict, a set or an iterator
  | console          // what's printed and typed
  | output_of(Size)  // what one line prints, for a later line that could fail before it
  | chance           // the state of a seeded random generator
  | reached(Exit)    // A line that may leave changes this, and a line that it could skip reads it.

// A kind of line that may trade places with its like, even though they share something.
pub type Assignment =
  | to_item(Item)
  | quiet  // to plain names, and it neither prints nor asks for input

// `container[key] = value`, where no line can tell in which order different keys were assigned to.
// `used` has the objects that the value reads or changes, and the container isn't among them.
pub data Item { container: Variable, key: Text, used: Set<Size> }

pub data Effects {
  reads: Set<Place> = Set(),
  changes: Set<Place> = Set(),
  assignment: Assignment? = none,
}

// `assignment` is about a line by itself, so it isn't passed on to a block or a call.
pub fn Effects.add(edit self, other: Effects) {
  @reads.add_all(other.reads)
  @changes.add_all(other.changes)
}

pub spec fn Effects.touches(self, place: Place) -> Bool { @reads.has(place) or @changes.has(place) }

// Whether two lines may trade places even if they share this.
pub fn is_excused(a: Effects, b: Effects, place: Place) -> Bool {
  // No variable, output or seeded draw is ever let off.
  claim if result { place is :object(_) | :reached(:error) }

  match (place, a.assignment, b.assignment) {
    (:object(object), some(:to_item(one)), some(:to_item(other))) => {
      is_in_both_values = one.used.has(object) and other.used.has(object)
      one.container == other.container and one.key != other.key and not is_in_both_values
    }
    (:reached(:error), some(:quiet), some(:quiet)) => true
    else => false
  }
}

// Whether neither changes anything that the other reads or changes, apart from what's excused.
pub spec fn are_independent(a: Effects, b: Effects) -> Bool {
  every place in a.changes { not b.touches(place) or is_excused(a, b, place) }
    and every place in b.changes { not a.touches(place) or is_excused(a, b, place) }
}

pub fn conflict(a: Effects, b: Effects) -> Bool {
  claim result == not are_independent(a, b)

  if a.assignment is none or b.assignment is none {
    return a.changes.has_any(b.reads) or a.changes.has_any(b.changes) or b.changes.has_any(a.reads)
  }

  a.changes.any(
    place => (b.reads.has(place) or b.changes.has(place)) and not is_excused(a, b, place)
  ) or b.changes.any(place => a.reads.has(place) and not is_excused(a, b, place))
}
