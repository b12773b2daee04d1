import ./helpers { prints, puzzle_of }

fn handed_out(puzzle: Puzzle) -> Text {
  puzzle.handout.lines.map(line => puzzle.solution.lines[line].indented()).join("\n")
}

test label {
  0   => "A"
  25  => "Z"
  26  => "AA"
  701 => "ZZ"
  702 => "AAA"
}

test "no order that works is handed out" (seed: u32) {
  expect handed_out(puzzle_of("a = 1\nprint(a)", seed)) == "print(a)\na = 1"
  expect not handed_out(puzzle_of("a = 1\nb = 2\nprint(a, b)", seed)).ends_with("print(a, b)")

  palindrome = "print(1)\nprint(2)\nprint(1)"
  expect handed_out(puzzle_of(palindrome, seed)) != palindrome
}

test "a solution that can't be scrambled is refused" {
  source = each("\nprint(1)", "\na = 1\nb = 2", "\nprint(1)\nprint(1)")
  expect puzzle_of(source) fails Refusal {
    row: 2,
    reason: "every order of the lines works, so there's nothing to solve",
  }
}

test "comments and spacing don't change a puzzle, but its code and seed do" {
  source = prints(9)
  original = puzzle_of(source).fingerprint()
  expect puzzle_of("# Week 2\n" + source.replace("(", " (")).fingerprint() == original
  expect puzzle_of(source.replace("8", "9")).fingerprint() != original
  expect puzzle_of(source, 1).fingerprint() != original
}
