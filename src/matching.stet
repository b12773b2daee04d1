// A solution may have the same line twice, and it can't matter which copy a student picks. So an
// order is judged by its text: each position is matched afresh to the copy that fits there best.
import ./ordering { Order, keeps_blocks, keeps_dependencies }
import ./outline { Shape }
import ./solution { Solution, are_copies }

// Whether two orders are the same program, as they have copies of one line at each position.
pub spec fn have_same_text(solution: Solution, a: Order, b: Order) -> Bool {
  a.lines.size == b.lines.size == solution.lines.size and every position in 0..a.lines.size {
    are_copies(solution, a.lines[position], b.lines[position])
  }
}

pub fn best_match(solution: Solution, given: Order) -> Order {
  require given.lines.size == solution.lines.size

  claim have_same_text(solution, result, given)

  shapes = given.lines.map(line => solution.steps[line].shape)
  match_text(solution, shapes, given.lines.map(line => solution.wordings[line]))
}

// This isn't told which copies the student picked.
fn match_text(solution: Solution, shapes: [Shape], wordings: [Size]) -> Order {
  require shapes.size == wordings.size == solution.lines.size

  claim result.lines.map(line => solution.wordings[line]) == wordings

  (wanted_contents, given_contents) = (contents(solution), contents_of(shapes, wordings))
  copies = range_of(shapes.size).group_by(line => solution.wordings[line])
  var is_used = List.filled(shapes.size, false), matched = List<Size>()
  for position, wording in wordings {
    invariant matched.size == position
    invariant every at, line in matched {
      line < shapes.size and solution.wordings[line] == wordings[at]
    }

    anchor = outline.anchor(shapes, position).map(above => matched[above])
    best = copies[wording].min_by(line => {
      is_misplaced = solution.steps[line].anchor != anchor
      (is_used[line], is_misplaced, wanted_contents[line] != given_contents[position], line)
    }) else panic("the given lines are the solution's")

    is_used[best] = true
    matched.push(best)
  }

  Order.of(matched) else panic("each line is matched once")
}

pub fn range_of(size: Size) -> List<Size> { List.filled_by(size, i => i) }

// For each line, the lines of the statement that it begins, sorted so that their order is ignored.
// Of two statements in a block with the same contents, the earlier is always matched first.
pub fn contents(solution: Solution) -> List<List<Size>> {
  contents_of(solution.steps.map(step => step.shape), solution.wordings)
}

fn contents_of(shapes: [Shape], wordings: [Size]) -> List<List<Size>> {
  List.filled_by(shapes.size, line => wordings[line..outline.statement_end(shapes, line)].sorted())
}

// Whether some order with the same text keeps the solution's blocks and dependencies.
pub spec fn is_right(solution: Solution, given: Order) -> Bool {
  any order: Order {
    have_same_text(solution, order, given)
      and keeps_blocks(solution.steps, order)
      and keeps_dependencies(solution.steps, order)
  }
}

// Whether an order gets full credit.
pub fn works(solution: Solution, given: Order) -> Bool {
  claim if result { is_right(solution, given) }

  ordering.first_mistake(solution.steps, best_match(solution, given)) is none
}

pub proof fn copies_are_interchangeable(solution: Solution, a: Order, b: Order) {
  require have_same_text(solution, a, b)

  claim if works(solution, a) returns first and works(solution, b) returns second {
    first == second
  }

  prove identical(
    a.lines.map(line => solution.steps[line].shape),
    b.lines.map(line => solution.steps[line].shape),
  )
  prove identical(
    a.lines.map(line => solution.wordings[line]),
    b.lines.map(line => solution.wordings[line]),
  )
}
