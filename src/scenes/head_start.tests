// `--start`, which fills in a worksheet's first letters.
import server/scenarios { CommandResult, run_command, write_file }
import ../main { class_answers, code_of, with_examples }

const head_start_note = "Letters that are already filled in are part of your answer.\n"

test "a head start fills in the key's first letters" with scenarios {
  with_examples(() => {
    expect run_command("--start 2 worksheet average.py") == CommandResult {
      stdout: """
        Name: ______________________________

        Put each program's lines back in order, and write their letters in that order.
        Use every line once. The indentation is already right. More than one order may work.
        Letters that are already filled in are part of your answer.

        Puzzle average-42bf64 (easy)
        Print the average of the scores.

          A |  total = 0
          B |      total += score
          C |  for score in scores:
          D |  print(f"Average: \{total / len(scores):.1f}")
          E |  scores = [72, 88, 95]

        Order: E A ___ ___ ___

        """,
    }

    expect run_command("--start 0 worksheet average.py") == run_command("worksheet average.py")
  })
}

// What `command` prints, with the note and with these letters in each puzzle's first blanks.
fn filled_by_hand(command: Str, starts: [Str]) -> Text {
  parts = run_command(command).stdout.split_text("Order: ").list()
  var page = parts[0].replace("may work.\n", "may work.\n{head_start_note}")
  for at, start in starts {
    blanks = start.words().map(_ => "___").join(" ")
    page.add("Order: {start}{parts[at + 1].trim_prefix(blanks)}")
  }

  page
}

test "each puzzle gets the head start, and the rest of the sheet is unchanged" with scenarios {
  with_examples(() => {
    expect run_command("worksheet --start 3 evens.py week1/receipt.py") == CommandResult {
      stdout: filled_by_hand("worksheet evens.py week1/receipt.py", ["K F I", "B A F"]),
    }

    steps = List.filled_by(26, i => "total = total * 2 + {i + 1}\n").join("")
    write_file("doubling.py", "total = 0\n{steps}print(total)\n")
    expect run_command("--seed 28 --start 3 worksheet doubling.py")
      == CommandResult { stdout: filled_by_hand("--seed 28 worksheet doubling.py", ["AA G W"]) }
  })
}

test "a refused solution doesn't stop the others' head start" with scenarios {
  with_examples(() => {
    write_file("notes.py", "f = open(\"notes.txt\")\nprint(f.read())\n")
    stderr = "puzzles: notes.py, line 1: it isn't known what `open` reads and changes\n"
    stdout = filled_by_hand("--seed 7 worksheet average.py", ["D"])
    expect run_command("--start 1 --seed 7 worksheet notes.py average.py")
      == CommandResult { exit_code: 1, stdout, stderr }
    expect run_command("--start 1 worksheet notes.py") == CommandResult { exit_code: 1, stderr }
  })
}

fn cut_short(code: Str, given: Int) -> Text {
  "puzzles: `{code}` gets a head start of {given}, since more would solve it\n"
}

test "a head start that would solve a puzzle is cut short, with a warning" with scenarios {
  with_examples(() => {
    stdout = filled_by_hand("worksheet average.py", ["E A"])
    expect run_command("--start 2 worksheet average.py") == CommandResult { stdout }
    expect run_command("--start {each(3, 4, 5, 6, Int.max_value())} worksheet average.py")
      == CommandResult { stdout, stderr: cut_short("average-42bf64", 2) }
  })
}

test "a head start that copying down the page would finish is cut short" with scenarios {
  with_examples(() => {
    write_file(
      "temp.py",
      """
        celsius = float(input("Celsius: "))
        fahrenheit = celsius * 9 / 5 + 32
        kelvin = celsius + 273.15
        print(fahrenheit)
        print(kelvin)
        """,
    )

    expect run_command("--start 2 worksheet temp.py average.py") == CommandResult {
      stdout: filled_by_hand("worksheet temp.py average.py", ["E", "E A"]),
      stderr: cut_short("temp-9f75d6", 1),
    }

    write_file(
      "bubble.py",
      """
        items = [5, 2, 9, 1]
        n = len(items)
        for i in range(n):
            for j in range(n - 1 - i):
                if items[j] > items[j + 1]:
                    items[j], items[j + 1] = items[j + 1], items[j]
        print(items)
        """,
    )

    command = "worksheet average.py bubble.py week1/receipt.py"
    expect run_command("--start 3 {command}") == CommandResult {
      stdout: filled_by_hand(command, ["E A", "D E", "B A F"]),
      stderr: cut_short("average-42bf64", 2) + cut_short("bubble-739aa9", 2),
    }
  })
}

test "a short puzzle may get no letters, while the others get theirs" with scenarios {
  with_examples(() => {
    write_file("two.py", "a = 1\nprint(a)\n")
    code = code_of("two.py")
    expect run_command("--start 2 worksheet two.py average.py") == CommandResult {
      stdout: filled_by_hand("worksheet two.py average.py", ["", "E A"]),
      stderr: cut_short(code, 0),
    }
  })
}

test "students with a head start still hand in a whole order, and any that works" with scenarios {
  with_examples(() => {
    write_file(
      "class.csv",
      """
        student,puzzle,order
        Ana,average-42bf64,E A C B D
        Ben,average-42bf64,A E C B D
        Cy,average-42bf64,C B D
        """,
    )

    expect run_command("--start 2 points class.csv average.py") == CommandResult {
      stdout: """
        student,puzzle,mark,points,out_of,hint
        Ana,average-42bf64,correct,5,5,
        Ben,average-42bf64,correct,5,5,
        Cy,average-42bf64,wrong,1,5,Line A is left out.

        """,
    }
  })
}

test "every other command ignores a head start" with scenarios {
  with_examples(() => {
    write_file("a.csv", class_answers)
    command = each("check", "key", "mark a.csv", "points a.csv", "gradebook a.csv", "summary a.csv")
    plain = run_command("{command} average.py evens.py")
    expect plain.exit_code == 0
    expect run_command("--start 2 {command} average.py evens.py") == plain
    expect run_command("{command} average.py evens.py --start 99") == plain
  })
}

test "a head start has to be a whole number" with scenarios {
  with_examples(() => {
    done = run_command("--start {each("two", "-1", "1.5")} {each("worksheet", "key")} average.py")
    expect (done.exit_code, done.stdout) == (2, "") and done.stderr.contains("--start")
  })
}

test "the help shows the head start" with scenarios {
  with_examples(() => {
    expect run_command(each("--help", "worksheet --help")).stdout.contains("--start N")
  })
}
