// A solution may have the same line twice, and it can't matter which copy a student picks. So an
// order is judged by its text: each position is matched afresh to the copy that fits there best.
part proofs/matching

import ./lists { range_of }
import ./ordering {
  Order, are_free_to_swap, is_swap, keeps_blocks, keeps_dependencies, shapes_in, shapes_of,
}
import ./outline { Shape, anchor_of, end_of_statement }
import ./solution { Solution, are_copies }

// Whether two orders are the same program, as they have copies of one line at each position.
pub spec fn have_same_text(solution: Solution, a: Order, b: Order) -> Bool {
  a.lines.size == b.lines.size == solution.lines.size and every position in 0..a.lines.size {
    are_copies(solution, a.lines[position], b.lines[position])
  }
}

// Returns an order with the same text as `given`.
pub fn best_match(solution: Solution, given: Order) -> Order {
  require given.lines.size == solution.lines.size

  claim have_same_text(solution, result, given)
  claim every order: Order {
    if is_its_own_match(solution, order) and have_same_text(solution, order, given) {
      result == order
    }
  }

  shapes = given.lines.map(line => solution.steps[line].shape)
  wordings = given.lines.map(line => solution.wordings[line])
  prove every order: Order {
    if is_its_own_match(solution, order) and have_same_text(solution, order, given) {
      is_match(solution, shapes, wordings, order)
    }
  }

  match_text(solution, shapes, wordings)
}

// This isn't told which copies the student picked.
fn match_text(solution: Solution, shapes: [Shape], wordings: [Size]) -> Order {
  require shapes.size == wordings.size == solution.lines.size

  claim result.lines.map(line => solution.wordings[line]) == wordings
  claim every order: Order {
    if is_match(solution, shapes, wordings, order) { result == order }
  }

  (wanted_contents, given_contents) = (contents(solution), contents_of(shapes, wordings))
  proof contents_agree(solution, shapes, wordings, wanted_contents, given_contents)

  copies = lines_by_wording(solution)
  intact = Set.of(given_contents)
  is_spoken_for = wanted_contents.map(wanted => intact.has(wanted))
  var is_used = List.filled(shapes.size, false), matched = List<Size>()
  for position, wording in wordings {
    invariant matched.size == position
    invariant every at, line in matched {
      line < shapes.size and solution.wordings[line] == wordings[at]
    }

    invariant is_used.size == shapes.size
    invariant every line, used in is_used { used == matched.has(line) }
    invariant every order: Order {
      if is_match(solution, shapes, wordings, order) { matched == order.lines[..position] }
    }

    // If no copy fits, this leaves those that fit elsewhere, so that the hint doesn't blame them.
    // The earliest copy wins a tie.
    anchor = outline.anchor(shapes, position).map(above => matched[above])
    best = copies[wording].min_by(line => {
      is_misplaced = solution.steps[line].anchor != anchor
      misfit = if wanted_contents[line] == given_contents[position] {
        0
      } else if is_spoken_for[line] {
        2
      } else {
        1
      }

      (is_used[line], is_misplaced, misfit, line)
    }) else panic("the given lines are the solution's")

    // In an order that's its own match, the line here fits perfectly, and no earlier copy does.
    prove every order: Order {
      if is_match(solution, shapes, wordings, order) { best == order.lines[position] }
    } by {
      spec line = order.lines[position]
      prove anchor == solution.steps[line].anchor
      prove not is_used[line]
      prove copies[wording].has(line)
      prove not is_used[best] and solution.steps[best].anchor == anchor and best <= line
      prove order.positions[best] >= position
    }

    is_used[best] = true
    matched.push(best)
  }

  Order.of(matched) else panic("each line is matched once")
}

fn lines_by_wording(solution: Solution) -> Map<Size, List<Size>> {
  claim every line, wording in solution.wordings {
    result.has(wording) and result[wording].has(line)
  }

  claim every wording, lines in result {
    every line in lines {
      line < solution.lines.size and solution.wordings[line] == wording
    }
  }

  range_of(solution.lines.size).group_by(line => solution.wordings[line])
}

// For each line, the lines of the statement that it begins, sorted so that their order is ignored.
// Of two statements in a block with the same contents, the earlier is always matched first.
pub fn contents(solution: Solution) -> List<List<Size>> {
  contents_of(solution.steps.map(step => step.shape), solution.wordings)
}

fn contents_of(shapes: [Shape], wordings: [Size]) -> List<List<Size>> {
  require shapes.size == wordings.size

  claim are_contents(result, shapes, wordings)

  List.filled_by(shapes.size, line => wordings[line..outline.statement_end(shapes, line)].sorted())
}

// Whether some order with the same text keeps the solution's blocks and dependencies.
pub spec fn is_right(solution: Solution, given: Order) -> Bool {
  any order: Order {
    have_same_text(solution, order, given)
      and keeps_blocks(solution.steps, order)
      and keeps_dependencies(solution.steps, order)
  }
}

// Whether it's the teacher's own program, or that with two lines swapped that may be.
pub spec fn is_owed_credit(solution: Solution, given: Order) -> Bool {
  any order: Order {
    have_same_text(solution, order, given) and is_plainly_right(solution, order)
  }
}

spec fn is_plainly_right(solution: Solution, order: Order) -> Bool {
  order.lines == range_list(0, solution.lines.size) or any second in 0..solution.lines.size {
    any first in 0..second {
      may_swap(solution, first, second) and is_swap(order, first, second)
    }
  }
}

// Whether two lines are free to swap, and neither would cross a copy of itself in their block.
spec fn may_swap(solution: Solution, first: Int, second: Int) -> Bool {
  are_free_to_swap(solution.steps, first, second) and every line in first..=second {
    if solution.steps[line].anchor == solution.steps[first].anchor {
      (line == first or not are_copies(solution, line, first))
        and (line == second or not are_copies(solution, line, second))
    }
  }
}

// Whether an order gets full credit.
pub fn works(solution: Solution, given: Order) -> Bool {
  claim if result { is_right(solution, given) }
  claim if is_owed_credit(solution, given) { result }

  proof plainly_right_orders_pass(solution)
  ordering.first_mistake(solution.steps, best_match(solution, given)) is none
}

pub proof fn copies_are_interchangeable(solution: Solution, a: Order, b: Order) {
  require have_same_text(solution, a, b)

  claim if works(solution, a) returns first and works(solution, b) returns second {
    first == second
  }

  prove identical(
    a.lines.map(line => solution.wordings[line]),
    b.lines.map(line => solution.wordings[line]),
  )
}
