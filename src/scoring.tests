import ./helpers { key_of, prints, puzzle_of, ten_thousand_answers }

fn scheme_of(source: Str) -> Scheme { Scheme.of(puzzle_of(source)) }

test part_marks {
  9, 9, 8  => 7
  9, 9, 9  => 7
  9, 7, 7  => 5
  9, 12, 9 => 3
  9, 9, 4  => 0
  9, 0, 0  => 0
}

// Every answer that has one letter moved, left out, mistyped or added.
fn slips_from(right: [Text]) -> List<List<Text>> {
  var slips = List<List<Text>>()
  for at, letter in right {
    rest = right[..at] + right[at + 1..]
    slips.push(rest)
    for to in 0..=rest.size { slips.push(rest[..to] + [letter] + rest[to..]) }
    for typed in right + ["Z"] {
      slips.push(rest[..at] + [typed] + rest[at..])
      slips.push(right[..at] + [typed] + right[at..])
      slips.push(right + [typed])
    }
  }

  slips
}

test "one slip from a right answer costs two points, unless it's right too" {
  scheme = scheme_of("a = 1\nb = 2\nif a:\n  print(0)\n  c = b\n  print(0)\nelse:\n  print(0)")
  key = key_of(scheme.puzzle)
  lines = each([0, 1, 2, 3, 4, 5, 6, 7], [1, 0, 2, 4, 7, 3, 6, 5], [1, 0, 2, 5, 3, 4, 6, 7])
  right = lines.map(line => key[line])
  expect scheme.score(right.join(" ")) == Score { mark: :correct, points: 8 }
  for slip in slips_from(right) {
    score = scheme.score(slip.join(" "))
    expect score.points == if score.mark is :correct { 8 } else { 6 }
  }
}

test "each extra letter costs two points, down to 0" {
  scheme = scheme_of(prints(each(7, 30)))
  for extra in 0..70 {
    answer = key_of(scheme.puzzle).join(" ") + " ?1".repeat(extra)
    expect scheme.score(answer).points == max(scheme.worth() - 2 * extra, 0)
  }
}

test "there are part marks up to exactly 10,000 answers" {
  source = ten_thousand_answers()
  (at_limit, over) = (scheme_of(source), scheme_of(source + "if input():\n  b = 0\n  c = 0"))
  expect not at_limit.is_all_or_nothing() and over.is_all_or_nothing()
  expect at_limit.score(key_of(at_limit.puzzle)[1..].join(" ")).points == 42
  expect over.score(key_of(over.puzzle)[1..].join(" ")).points == 0
  expect over.score(key_of(over.puzzle).join(" ")).points == 47
}
