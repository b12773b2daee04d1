import ./solution { Solution }

test "each answer gets a row, or the whole file is refused" {
  exercise = Exercise { file: "p.py", puzzle: Puzzle.of(Solution.of("a = 1\nprint(a)"), 0) }
  proper = "student,puzzle,order\n"
  headings = each(proper, "", "\n", ",,\n", "name,code,answer\n", "student,puzzle,\n")
  (code, count) = (each(exercise.code(), "unknown"), each(0..=3))
  text = headings + "Ana,{code},B A\n".repeat(count) + each("", "\n", ",,\n")
  marks = mark_all(text, [exercise]) catch _ {
    expect headings != proper
    return
  }

  expect marks.table.count("Ana,") == count
}
