import ./helpers { ten_thousand_answers }
import ./ordering { Order }

fn count_in(source: Str) -> Count { count_answers(Solution.of(source)) }

test count_in {
  "a = 1"                     => :exactly(1)
  "a = 1\nb = 2\nprint(a, b)" => :exactly(2)
  "a = 1\nb = 2\nif a:\n  c = 1\n  d = 1\nelse:\n  c = 2\n  d = 2" => :exactly(12)
  "pass\npass\na = 1"         => :exactly(3)
}

fn assignments(count: Size, indent: Str = "") -> Text {
  List.filled_by(count, i => "{indent}v{i} = 0\n").join("")
}

test "the count is exact up to the cap" {
  expect count_in(assignments(7)) == :exactly(5040)
  expect count_in(assignments(8)) == :over_cap and count_in(assignments(200)) == :over_cap

  source = ten_thousand_answers()
  expect count_in(source) == :exactly(cap)
  expect count_in(source + "if input():\n{assignments(2, "  ")}") == :over_cap
}

test "a long program with few answers is counted exactly" {
  expect count_in("a = 0\n" + "print(1)\n".repeat(150)) == :exactly(151)
}

table Part | text: Str {
  set_a    | "a = 1"
  set_b    | "b = 2"
  show     | "print(1)"
  nothing  | "pass"
  idle_if  | "if 1:\n  pass"
  if_a     | "if 1:\n  a = 1"
  if_both  | "if 1:\n  a = 1\n  b = 2"
  if_else  | "if 1:\n  pass\nelse:\n  b = 2"
  nested   | "for c in '':\n  if 1:\n    pass"
}

fn permutations(size: Size) -> List<List<Size>> {
  if size == 0 { return [[]] }
  permutations(size - 1).flat_map(rest => List.filled_by(size, at => {
    var longer = copy rest
    longer.insert(at, size - 1)
    longer
  }))
}

test "the count is the number of different texts that are accepted" (parts: List<Part>) {
  var source = "a = 1\n"
  for part in parts {
    if source.lines().size + part.text.lines().size <= 6 { source.add("{part.text}\n") }
  }

  solution = Solution.of(source)
  var accepted = Set<List<Text>>()
  for lines in permutations(solution.lines.size) {
    if matching.works(solution, Order.of(lines) else panic("it's a permutation")) {
      accepted.add(lines.map(line => solution.lines[line].indented()))
    }
  }

  expect count_answers(solution) == :exactly(accepted.size)
}
