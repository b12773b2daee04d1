import ./helpers { Part, grown, permutations }
import ./matching
import ./ordering { Order }

fn right_orders(source: Str) -> RightOrders {
  RightOrders.of(Solution.of(source)) else panic("it has few answers")
}

// `lines` are the solution's, counted from 0.
fn kept_in(source: Str, lines: [Size]) -> Size {
  right_orders(source).most_kept(lines.map(line => Size.of(line)))
}

test kept_in {
  "a = 1\nb = 2\nprint(a, b)", [1, 0, 2]          => 3
  "a = 1\nb = 2\nprint(a, b)", [2, 1, 0]          => 2
  "a = 1\nb = 2\nprint(a, b)", [0, 1, 0, 1, 2, 2] => 3
  "a = 1\nb = 2\nprint(a, b)", []                 => 0
  "print(0)\nprint(1)\nprint(0)", [2, 1, 2]       => 3
  "if 1:\n  a = 1\nelse:\n  a = 2", [2, 3, 0, 1]  => 2
}

test "a line that's free to move still can't be kept inside another's block" {
  expect kept_in("a = 1\nif 1:\n  b = 1\n  print(b)", [1, 2, 0, 3]) == 3
}

test "an invented letter is never kept" {
  expect right_orders("a = 1\nprint(a)").most_kept([none, 0, none, 1]) == 2
}

fn longest_in_both(a: [Text], b: [Text]) -> Int {
  if a.is_empty() or b.is_empty() { return 0 }
  if a[0] == b[0] { return 1 + longest_in_both(a[1..], b[1..]) }
  max(longest_in_both(a[1..], b), longest_in_both(a, b[1..]))
}

test "what's kept is the best of trying every accepted order" (parts: List<Part>, picks: [u8; 7]) {
  source = grown("a = 1\n", parts, max_lines: 6)
  (solution, texts) = (Solution.of(source), source.lines().map(line => Text(line)))
  lines: List<Size> = picks.map(pick => Int(pick) % texts.size)
  best = permutations(texts.size)
    .filter(order => matching.works(solution, Order.of(order) else panic("it has each line")))
    .map(order => longest_in_both(order.map(line => texts[line]), lines.map(line => texts[line])))
    .max()
  expect kept_in(source, lines) == best
}
