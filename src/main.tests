// These tests run the real main, and the real Python, on a simulated machine.
import server/scenarios { CommandResult, run_command, write_file }

const average: [u8] = embed "../examples/average.py"
const evens: [u8] = embed "../examples/evens.py"
const receipt: [u8] = embed "../examples/receipt.py"

fn with_examples(scene: fn()) {
  scenarios.run(
    main,
    autostart: false,
    files: [("average.py", average), ("evens.py", evens), ("week1/receipt.py", receipt)],
    scene,
  )
}

test "check shows which puzzles have many answers" with scenarios {
  with_examples(() => {
    expect run_command("check average.py evens.py week1/receipt.py") == CommandResult {
      stdout: """
        Solution          Lines  Answers  Difficulty
        average.py            5        2  easy
        evens.py             12        2  hard
        week1/receipt.py      6       40  easy        many answers

        """,
    }
  })
}

test "the worksheet has the task and the scrambled lines" with scenarios {
  with_examples(() => {
    expect run_command("worksheet average.py") == CommandResult {
      stdout: """
        Name: ______________________________

        Put each program's lines back in order, and write their letters in that order.
        Use every line once. The indentation is already right. More than one order may work.

        Puzzle average-42bf64 (easy)
        Print the average of the scores.

          A |  total = 0
          B |      total += score
          C |  for score in scores:
          D |  print(f"Average: \{total / len(scores):.1f}")
          E |  scores = [72, 88, 95]

        Order: ___ ___ ___ ___ ___

        """,
    }

    expect run_command("worksheet week1/receipt.py").stdout.contains("Puzzle receipt-eaae1f ")
    expect not run_command("worksheet average.py --seed 1").stdout.contains("42bf64")
  })
}

test "the key has an answer, and what each line reads and changes" with scenarios {
  with_examples(() => {
    expect run_command("key average.py") == CommandResult {
      stdout: """
        Puzzle average-42bf64 (easy)
        Order: E A C B D
        Orders that work: 2

           Line                                          Reads          Changes
        E  scores = [72, 88, 95]                                        scores
        A  total = 0                                                    total
        C  for score in scores:                          scores         score
        B      total += score                            total, score   total
        D  print(f"Average: \{total / len(scores):.1f}")  total, scores  (the screen)

        """,
    }

    expect run_command("key evens.py").stdout
      .contains("odds, odds[...], n                  odds[...]\n")
  })
}

test "a refused solution is explained, and the others are still used" with scenarios {
  with_examples(() => {
    write_file("files.py", "name = 'a.txt'\n\nprint(open(name).read())\n")
    write_file("latin.py", concat(["a = 1\nprint('", [0xe9], "')\n"]))
    expect run_command("check files.py average.py latin.py") == CommandResult {
      exit_code: 1,
      stdout: "Solution    Lines  Answers  Difficulty\naverage.py      5        2  easy\n",
      stderr: """
        puzzles: files.py, line 3: it isn't known what `open` reads and changes
        puzzles: latin.py, line 2: the text isn't UTF-8

        """,
    }
  })
}

test "a missing file or a wrong command line stops everything" with scenarios {
  with_examples(() => {
    expect run_command("check average.py x")
      == CommandResult { exit_code: 2, stderr: "puzzles: \"x\": no such file or folder\n" }
    expect run_command("check").exit_code == 2
    expect run_command("check average.py --seed -1").exit_code == 2
  })
}
