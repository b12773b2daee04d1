// Solutions that make no puzzle.
import server/scenarios { CommandResult, run_command, write_file }
import ../main { with_examples }

test "a refused solution is explained, and the others are still used" with scenarios {
  with_examples(() => {
    write_file("files.py", "name = 'a.txt'\n\nprint(open(name).read())\n")
    write_file("latin.py", concat(["a = 1\nprint('", [0xe9], "')\n"]))
    expect run_command("check files.py average.py latin.py") == CommandResult {
      exit_code: 1,
      stdout: "Solution    Lines  Answers  Difficulty\naverage.py      5        2  easy\n",
      stderr: """
        puzzles: files.py, line 3: it isn't known what `open` reads and changes
        puzzles: latin.py, line 2: the text isn't UTF-8

        """,
    }
  })
}

test "a tab that's typed inside a string is refused, and other tabs aren't" with scenarios {
  with_examples(() => {
    write_file("tab.py", "name = \"Ana\"\nscore = 3\nprint(name + \"\t\" + str(score))\n")
    write_file("escape.py", "name = \"Ana\"  #\tthe student\nif name:\n\tprint(name + \"\\t3\")\n")
    expect run_command("check tab.py escape.py") == CommandResult {
      exit_code: 1,
      stdout: "Solution   Lines  Answers  Difficulty\nescape.py      3        1  easy\n",
      stderr: "puzzles: tab.py, line 3: the character U+0009 can't be printed, "
        + "so write an escape, such as `\\t` for a tab\n",
    }
  })
}
