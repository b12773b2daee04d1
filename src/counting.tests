import ./helpers { Part, grown, permutations, ten_thousand_answers }
import ./ordering { Order }

fn count_in(source: Str) -> Count { count_answers(Solution.of(source)) }

test count_in {
  "a = 1"                     => :exactly(1)
  "a = 1\nb = 2\nprint(a, b)" => :exactly(2)
  "a = 1\nb = 2\nif a:\n  c = 1\n  d = 1\nelse:\n  c = 2\n  d = 2" => :exactly(12)
  "pass\npass\na = 1"         => :exactly(3)
}

fn assignments(count: Size, indent: Str = "") -> Text {
  List.filled_by(count, i => "{indent}v{i} = 0\n").join("")
}

test "the count is exact up to the cap" {
  expect count_in(assignments(7)) == :exactly(5040)
  expect count_in(assignments(8)) == :over_cap and count_in(assignments(200)) == :over_cap

  source = ten_thousand_answers()
  expect count_in(source) == :exactly(cap)
  expect count_in(source + "if input():\n{assignments(2, "  ")}") == :over_cap
}

test "a long program with few answers is counted exactly" {
  expect count_in("a = 0\n" + "print(1)\n".repeat(150)) == :exactly(151)
}

test "the count is the number of different texts that are accepted" (parts: List<Part>) {
  source = grown("a = 1\n", parts, max_lines: 6)
  solution = Solution.of(source)
  var accepted = Set<List<Text>>()
  for lines in permutations(solution.lines.size) {
    if matching.works(solution, Order.of(lines) else panic("it's a permutation")) {
      accepted.add(lines.map(line => solution.lines[line].indented()))
    }
  }

  expect count_answers(solution) == :exactly(accepted.size)
}
