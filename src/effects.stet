// What a line reads and changes. Everything that ties two lines together is a Place, so one rule
// decides whether they may trade places.
import ./syntax { Exit }

// `scope` tells apart variables of the same name in different functions and comprehensions.
pub data Variable { scope: Scope, name: Text }

pub type Scope = file | function(Text) | expression(Size)

pub type Place =
  | variable(Variable)
  | object(Size)   // the contents of a list, a dict, a set or an iterator
  | console        // what's printed and typed
  | chance         // the state of a seeded random generator
  | reached(Exit)  // A line that may leave changes this, and a line that it could skip reads it.

pub data Effects { reads: Set<Place> = Set(), changes: Set<Place> = Set() }

pub fn Effects.add(edit self, other: Effects) {
  @reads.add_all(other.reads)
  @changes.add_all(other.changes)
}

pub spec fn Effects.touches(self, place: Place) -> Bool { @reads.has(place) or @changes.has(place) }

// Whether neither changes anything that the other reads or changes.
pub spec fn are_independent(a: Effects, b: Effects) -> Bool {
  every place in a.changes { not b.touches(place) }
    and every place in b.changes { not a.touches(place) }
}

pub fn conflict(a: Effects, b: Effects) -> Bool {
  claim result == not are_independent(a, b)

  a.changes.has_any(b.reads) or a.changes.has_any(b.changes) or b.changes.has_any(a.reads)
}
