// Decides whether an order of a solution's lines works. Every mark and every shuffle ends here.
import ./effects { Effects, Place, are_independent, conflict, is_excused }
import ./outline { Shape, anchor_of, is_laid_out }

// A line of the solution. `effects` covers the whole statement that it begins, with its blocks, so
// it's empty for `elif` and `else`. Statements with the same anchor are in the same block.
pub data Step { shape: Shape, anchor: Size?, effects: Effects }

pub spec fn shapes_of(steps: [Step]) -> [Shape] { steps.map(step => step.shape) }

// Whether the steps are in the solution's order, so that their anchors follow from their shapes.
pub spec fn is_outline(steps: [Step]) -> Bool {
  is_laid_out(shapes_of(steps))
    and every line, step in steps { step.anchor == anchor_of(shapes_of(steps), line) }
}

// Lines are numbered as in the solution, and positions as in the rearranged program.
pub type Order { pub readonly lines: List<Size>, pub readonly positions: List<Size> }
  // Every line is used exactly once.
  claim @lines.size == @positions.size
  claim every line, position in @positions { position < @lines.size and @lines[position] == line }
  claim every position, line in @lines { line < @lines.size and @positions[line] == position }

pub fn Order.of(take lines: List<Size>) -> Order? {
  claim if result is some(order) { order.lines == old lines }
  claim (result is not none) == every line in 0..(old lines).size { (old lines).has(line) }

  var positions = List<Size>()
  for line in 0..lines.size { positions.push(try lines.find(line)) }
  proof pigeonhole_in_range(positions, position => position, 0, lines.size)
  Order { lines, positions }
}

pub type Mistake =
  | wrong_anchor(line: Size)
  | flipped(earlier: Size, later: Size)  // two statements, as they come in the solution

pub fn first_mistake(steps: [Step], order: Order) -> Mistake? {
  require order.lines.size == steps.size

  claim (result is none) == (keeps_blocks(steps, order) and keeps_dependencies(steps, order))

  if first_wrong_anchor(steps, order) is some(line) { return :wrong_anchor(line) }
  (earlier, later) = try first_flipped(steps, order)
  :flipped(earlier, later)
}

pub spec fn keeps_blocks(steps: [Step], order: Order) -> Bool {
  every line in 0..steps.size { new_anchor(steps, order, line) == steps[line].anchor }
}

// The line that `line` hangs from once the lines are rearranged.
spec fn new_anchor(steps: [Step], order: Order, line: Int) -> Int? {
  above = anchor_of(shapes_in(steps, order), order.positions[line]) else return none
  order.lines[above]
}

pub spec fn shapes_in(steps: [Step], order: Order) -> [Shape] {
  require order.lines.size == steps.size

  claim result.size == steps.size
  claim every position, line in order.lines { result[position] == steps[line].shape }

  order.lines.map(line => steps[line].shape)
}

pub spec fn keeps_dependencies(steps: [Step], order: Order) -> Bool {
  every later in 0..steps.size {
    every earlier in 0..later {
      if steps[earlier].anchor == steps[later].anchor
          and order.positions[earlier] > order.positions[later] {
        are_independent(steps[earlier].effects, steps[later].effects)
      }
    }
  }
}

fn anchor_in(steps: [Step], order: Order, line: Size) -> Size? {
  require order.lines.size == steps.size, line < steps.size

  claim result == new_anchor(steps, order, line)

  shape = steps[line].shape
  order.lines[..order.positions[line]].last_where(above => shape.can_hang_from(steps[above].shape))
}

fn first_wrong_anchor(steps: [Step], order: Order) -> Size? {
  require order.lines.size == steps.size

  claim (result is none) == keeps_blocks(steps, order)

  for line, step in steps {
    if anchor_in(steps, order, line) != step.anchor { return line }
  }

  none
}

fn first_flipped(steps: [Step], order: Order) -> (Size, Size)? {
  require order.lines.size == steps.size

  claim (result is none) == keeps_dependencies(steps, order)

  for later in 0..steps.size {
    for earlier in 0..later {
      is_flipped = order.positions[earlier] > order.positions[later]
      if is_flipped and must_stay_in_order(steps[earlier], steps[later]) { return (earlier, later) }
    }
  }

  none
}

pub fn must_stay_in_order(a: Step, b: Step) -> Bool {
  a.anchor == b.anchor and conflict(a.effects, b.effects)
}

// The rest says what an accepted order can never do, and what a student may always do.

// Whether `writer` changes `place` before `reader` runs, and no statement of their block overwrites
// that in between. One that's excused, as it assigns to another item, doesn't overwrite it.
spec fn sees(steps: [Step], positions: [Int], reader: Int, writer: Int, place: Place) -> Bool {
  changes_beside(steps, writer, reader, place)
    and positions[writer] < positions[reader]
    and every other in 0..steps.size {
      if changes_beside(steps, other, reader, place)
          and changes_beside(steps, other, writer, place) {
        not (positions[writer] < positions[other] < positions[reader])
      }
    }
}

spec fn changes_beside(steps: [Step], line: Int, neighbor: Int, place: Place) -> Bool {
  steps[line].anchor == steps[neighbor].anchor
    and steps[line].effects.changes.has(place)
    and not is_excused(steps[line].effects, steps[neighbor].effects, place)
}

// A statement gets each value from the same statement as in the solution, so it never reads one too
// early or too late.
pub proof fn sees_the_same_values(
  steps: [Step],
  order: Order,
  reader: Size,
  writer: Size,
  place: Place,
) {
  require order.lines.size == steps.size, reader < steps.size, writer < steps.size
  require steps[reader].effects.reads.has(place)

  claim if first_mistake(steps, order) returns none {
    sees(steps, order.positions, reader, writer, place)
      == sees(steps, range_list(0, steps.size), reader, writer, place)
  }
}

// Only README.md's two kinds of swap ever reverse a change and a use of it. So no statement crosses
// one that changes a variable that it uses, or that assigns to the same item, and the statements of
// a block that print or make seeded draws keep their order.
pub proof fn keeps_changes_in_order(
  steps: [Step],
  order: Order,
  writer: Size,
  user: Size,
  place: Place,
) {
  require order.lines.size == steps.size, writer < steps.size, user < steps.size
  require steps[writer].anchor == steps[user].anchor
  require steps[writer].effects.changes.has(place), steps[user].effects.touches(place)

  claim if first_mistake(steps, order) returns none
      and (order.positions[writer] < order.positions[user]) != (writer < user) {
    match (place, steps[writer].effects.assignment, steps[user].effects.assignment) {
      (:object(_), some(:to_item(a)), some(:to_item(b))) =>
        a.container == b.container and a.key != b.key
      (:reached(:error), some(:quiet), some(:quiet)) => true
      else => false
    }
  }
}

// Whether two lines of a block open no blocks, and are independent of each other and of the
// statements between them.
pub spec fn are_free_to_swap(steps: [Step], first: Int, second: Int) -> Bool {
  0 <= first < second < steps.size
    and steps[first].shape.role == :simple
    and steps[second].shape.role == :simple
    and steps[first].anchor == steps[second].anchor
    and are_independent(steps[first].effects, steps[second].effects)
    and every line in first + 1..second {
      if steps[line].anchor == steps[first].anchor {
        are_independent(steps[first].effects, steps[line].effects)
          and are_independent(steps[line].effects, steps[second].effects)
      }
    }
}

pub spec fn is_swap(order: Order, first: Int, second: Int) -> Bool {
  every line, position in order.positions {
    position == if line == first { second } else if line == second { first } else { line }
  }
}

pub proof fn a_free_swap_is_no_mistake(steps: [Step], order: Order, first: Size, second: Size) {
  require order.lines.size == steps.size, is_outline(steps)
  require are_free_to_swap(steps, first, second), is_swap(order, first, second)

  claim keeps_blocks(steps, order) and keeps_dependencies(steps, order)

  // The two lines have one shape, and no line hangs from either, so the layout stays as it was.
  prove shapes_in(steps, order) == shapes_of(steps)
}

// Swapping two neighbors that are independent never counts as breaking a dependency. Unlike
// `a_free_swap_is_no_mistake`, this covers headers and lines of different blocks too, and so it
// can't say that the blocks are kept.
pub proof fn independent_neighbors_may_swap(steps: [Step], order: Order, first: Size) {
  require order.lines.size == steps.size, first + 1 < steps.size
  require are_independent(steps[first].effects, steps[first + 1].effects)
  require is_swap(order, first, first + 1)

  claim first_mistake(steps, order) is not some(:flipped(_, _))
}
