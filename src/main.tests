// These tests run the real main, and the real Python, on a simulated machine.
import server/scenarios { CommandResult, run_command, write_file }

const average: [u8] = embed "../examples/average.py"
const evens: [u8] = embed "../examples/evens.py"
const receipt: [u8] = embed "../examples/receipt.py"

fn with_examples(scene: fn()) {
  scenarios.run(
    main,
    autostart: false,
    files: [("average.py", average), ("evens.py", evens), ("week1/receipt.py", receipt)],
    scene,
  )
}

test "check shows which puzzles have many answers" with scenarios {
  with_examples(() => {
    expect run_command("check average.py evens.py week1/receipt.py") == CommandResult {
      stdout: """
        Solution          Lines  Answers  Difficulty
        average.py            5        2  easy
        evens.py             12        2  hard
        week1/receipt.py      6       40  easy        many answers

        """,
    }
  })
}

test "a refused solution is explained, and the others are still used" with scenarios {
  with_examples(() => {
    write_file("files.py", "name = 'a.txt'\n\nprint(open(name).read())\n")
    write_file("latin.py", concat(["a = 1\nprint('", [0xe9], "')\n"]))
    expect run_command("check files.py average.py latin.py") == CommandResult {
      exit_code: 1,
      stdout: "Solution    Lines  Answers  Difficulty\naverage.py      5        2  easy\n",
      stderr: """
        puzzles: files.py, line 3: it isn't known what `open` reads and changes
        puzzles: latin.py, line 2: the text isn't UTF-8

        """,
    }
  })
}

test "a missing file or a wrong command line stops everything" with scenarios {
  with_examples(() => {
    expect run_command("check average.py x")
      == CommandResult { exit_code: 2, stderr: "puzzles: \"x\": no such file or folder\n" }
    expect run_command("check").exit_code == 2
    expect run_command("check average.py --seed -1").exit_code == 2
  })
}
