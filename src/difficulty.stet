// Rates a puzzle by how much a student has to get right, so lines that can go anywhere add nothing.
import ./counting
import ./solution { Solution }

pub type Difficulty = easy | medium | hard

// A statement that has to follow another is worth one point, and a block is worth two.
fn points(solution: Solution) -> Int {
  blocks = counting.blocks(solution).values()
  tied = blocks.sum(block => block.needs.count(needed => not needed.is_empty()))
  tied + 2 * solution.steps.count(step => step.shape.role != :simple)
}

pub fn rate(solution: Solution) -> Difficulty { for_points(points(solution)) }

table for_points(points: Int) -> Difficulty {
  0..=5  => :easy
  6..=11 => :medium
  else   => :hard
}

test "points come from ties and blocks, and not from length" {
  expect points(Solution.of("a = 1\nb = 2\nc = 3\nd = 4\nprint(a)")) == 1
  expect points(Solution.of("a = 1\nif a:\n  b = 1\n  print(b)\nelse:\n  pass")) == 6
}

test "each rating's bounds" {
  ratings = [6, 7, 12, 13].map(lines => rate(Solution.of("print(1)\n".repeat(lines))))
  expect ratings == [:easy, :medium, :medium, :hard]
}
