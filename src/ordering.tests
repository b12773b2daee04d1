import ./effects { Variable }
import ./syntax { Role }

fn places(names: Str) -> Set<Place> {
  Set.of(names.words().map(name => Place.variable(Variable { scope: :file, name })))
}

fn step(changes: Str, reads: Str, anchor: Size? = none, role: Role = :simple) -> Step {
  shape = Shape { depth: if anchor is none { 0 } else { 1 }, role }
  Step { shape, anchor, effects: Effects { reads: places(reads), changes: places(changes) } }
}

fn mistake_in(take lines: List<Size>) -> Mistake? {
  steps = [
    step("a", ""),
    step("b", ""),
    step("c d", "a", role: :first_branch),
    step("c", "", anchor: 2),
    step("d", "", anchor: 2),
    step("a", ""),
  ]

  first_mistake(steps, Order.of(lines) else panic("each line is used once"))
}

test mistake_in {
  [0, 1, 2, 3, 4, 5] => none
  [1, 0, 2, 4, 3, 5] => none
  [0, 2, 3, 4, 5, 1] => none
  [1, 2, 3, 4, 0, 5] => :flipped(0, 2)
  [0, 1, 5, 2, 3, 4] => :flipped(2, 5)
  [5, 0, 1, 2, 3, 4] => :flipped(0, 5)
  [0, 2, 3, 1, 4, 5] => :wrong_anchor(4)
}

test "an order has each line once" {
  expect Order.of([2, 0, 1])?.positions == [1, 2, 0]
  expect Order.of([0, 0]) is none and Order.of([0, 2]) is none
}
