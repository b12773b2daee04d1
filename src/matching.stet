// A solution may have the same line twice, and it can't matter which copy a student picks. So an
// order is judged by its text: each position is matched afresh to the copy that fits there best.
import ./ordering { Order }
import ./outline { Shape }
import ./solution { Solution }

// Returns an order with the same text as `given`.
pub fn best_match(solution: Solution, given: Order) -> Order {
  keys = solution.lines.map(line => line.key())
  wanted_contents = contents(solution)

  given_shapes = given.lines.map(line => solution.steps[line].shape)
  given_keys = given.lines.map(line => keys[line])
  given_contents = contents_of(given_shapes, given_keys)

  var unused = range_of(keys.size).group_by(line => keys[line]), matched = List<Size>()
  for position, key in given_keys {
    anchor = outline.anchor(given_shapes, position).map(above => matched[above])
    edit copies = unused.get(key) else panic("the given lines are the solution's")

    // The earliest copy wins a tie.
    best = copies.find_min_by(line => {
      (solution.steps[line].anchor != anchor, wanted_contents[line] != given_contents[position])
    }) else panic("each copy is given once")

    matched.push(copies.remove(best))
  }

  Order.of(matched) else panic("each line is matched once")
}

pub fn range_of(size: Size) -> List<Size> { List.filled_by(size, i => i) }

// For each line, the lines of the statement that it begins, sorted so that their order is ignored.
// Of two statements in a block with the same contents, the earlier is always matched first.
pub fn contents(solution: Solution) -> List<List<Text>> {
  contents_of(solution.steps.map(step => step.shape), solution.lines.map(line => line.key()))
}

fn contents_of(shapes: [Shape], keys: [Text]) -> List<List<Text>> {
  List.filled_by(keys.size, line => keys[line..outline.statement_end(shapes, line)].sorted())
}

// Whether an order gets full credit.
pub fn works(solution: Solution, given: Order) -> Bool {
  ordering.first_mistake(solution.steps, best_match(solution, given)) is none
}
