// Why the matching can't cost a student the credit for a right order.
part of matching

// The wordings of the statement that begins at `line`.
spec fn statement_at(shapes: [Shape], wordings: [Int], line: Int) -> [Int] {
  wordings[line..end_of_statement(shapes, line)]
}

spec fn wordings_in(solution: Solution, order: Order) -> [Int] {
  require order.lines.size == solution.lines.size

  claim result.size == order.lines.size
  claim every position, line in order.lines { result[position] == solution.wordings[line] }

  order.lines.map(line => solution.wordings[line])
}

// Whether each line is under its own header and over its own lines, with a block's copies in order.
spec fn is_its_own_match(solution: Solution, order: Order) -> Bool {
  order.lines.size == solution.lines.size
    and keeps_blocks(solution.steps, order)
    and keeps_contents(solution, order)
    and keeps_copies_in_order(solution, order)
}

spec fn keeps_contents(solution: Solution, order: Order) -> Bool {
  every position, line in order.lines {
    is_permutation(
      statement_at(shapes_of(solution.steps), solution.wordings, line),
      statement_at(shapes_in(solution.steps, order), wordings_in(solution, order), position),
    )
  }
}

spec fn keeps_copies_in_order(solution: Solution, order: Order) -> Bool {
  every later in 0..solution.lines.size {
    every earlier in 0..later {
      if solution.wordings[earlier] == solution.wordings[later]
          and solution.steps[earlier].anchor == solution.steps[later].anchor {
        order.positions[earlier] < order.positions[later]
      }
    }
  }
}

spec fn is_match(solution: Solution, shapes: [Shape], wordings: [Int], order: Order) -> Bool {
  is_its_own_match(solution, order)
    and identical(shapes, shapes_in(solution.steps, order))
    and identical(wordings, wordings_in(solution, order))
}

spec fn are_contents(found: [List<Size>], shapes: [Shape], wordings: [Int]) -> Bool {
  found.size == shapes.size == wordings.size and every line, sorted in found {
    sorted.is_sorted() and is_permutation(sorted, statement_at(shapes, wordings, line))
  }
}

proof fn contents_agree(
  solution: Solution,
  shapes: [Shape],
  wordings: [Int],
  wanted: [List<Size>],
  given: [List<Size>],
) {
  require are_contents(wanted, shapes_of(solution.steps), solution.wordings)
  require are_contents(given, shapes, wordings)

  claim every order: Order {
    if is_match(solution, shapes, wordings, order) {
      every position, line in order.lines { wanted[line] == given[position] }
    }
  } by {
    prove every position, line in order.lines { wanted[line] == given[position] } by {
      spec before = statement_at(shapes_of(solution.steps), solution.wordings, line)
      sort_alike(wanted[line], given[position], before, statement_at(shapes, wordings, position))
    }
  }
}

proof fn sort_alike(a: [Int], b: [Int], from_a: [Int], from_b: [Int]) {
  require a.is_sorted(), b.is_sorted()
  require is_permutation(a, from_a), is_permutation(b, from_b), is_permutation(from_a, from_b)

  claim a == b

  permutation_sorted(a, b, (x, y) => x < y)
}

proof fn plainly_right_orders_pass(solution: Solution) {
  claim every order: Order {
    if order.lines.size == solution.lines.size and is_plainly_right(solution, order) {
      passes(solution, order)
    }
  } by {
    prove every second in 0..solution.lines.size {
      every first in 0..second {
        if may_swap(solution, first, second) and is_swap(order, first, second) {
          passes(solution, order)
        }
      }
    } by {
      a_swap_passes(solution, order, first, second)
    }
  }
}

spec fn passes(solution: Solution, order: Order) -> Bool {
  is_its_own_match(solution, order) and keeps_dependencies(solution.steps, order)
}

proof fn a_swap_passes(solution: Solution, order: Order, first: Size, second: Size) {
  require order.lines.size == solution.lines.size
  require may_swap(solution, first, second), is_swap(order, first, second)

  claim passes(solution, order)

  ordering.a_free_swap_is_no_mistake(solution.steps, order, first, second)
  swap_keeps_contents(solution, order, first, second)
}

// A swap leaves each statement with the same lines.
proof fn swap_keeps_contents(solution: Solution, order: Order, first: Size, second: Size) {
  require order.lines.size == solution.lines.size
  require are_free_to_swap(solution.steps, first, second), is_swap(order, first, second)

  claim keeps_contents(solution, order)

  spec shapes = shapes_of(solution.steps)
  prove shapes[first] == shapes[second]
  prove identical(shapes_in(solution.steps, order), shapes)
  prove every position, line in order.lines {
    is_permutation(
      statement_at(shapes, solution.wordings, line),
      statement_at(shapes, solution.wordings.swapped(first, second), position),
    )
  } by {
    swap_keeps_statement(shapes, solution.wordings, first, second, line, position)
  }
}

proof fn swap_keeps_statement(
  shapes: [Shape],
  wordings: [Int],
  first: Int,
  second: Int,
  line: Int,
  position: Int,
) {
  require shapes.size == wordings.size, outline.is_laid_out(shapes)
  require 0 <= first < second < shapes.size, 0 <= line < shapes.size
  require shapes[first].role == :simple, shapes[first] == shapes[second]
  require anchor_of(shapes, first) == anchor_of(shapes, second)
  require position == if line == first { second } else if line == second { first } else { line }

  claim is_permutation(
    statement_at(shapes, wordings, line),
    statement_at(shapes, wordings.swapped(first, second), position),
  )

  if line == first or line == second {
    simple_line_stands_alone(shapes, first)
  } else if line < first < end_of_statement(shapes, line) {
    // A statement that holds one of the two lines holds both.
    prove second < end_of_statement(shapes, line)
  }
}

proof fn simple_line_stands_alone(shapes: [Shape], line: Int) {
  require outline.is_laid_out(shapes), 0 <= line < shapes.size, shapes[line].role == :simple

  claim end_of_statement(shapes, line) == line + 1
}
