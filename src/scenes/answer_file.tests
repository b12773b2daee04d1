// Reading a class's answers from CSV, and writing CSV that's safe to open.
import csv
import server/scenarios { CommandResult, run_command, write_file }
import ../helpers { prints }
import ../main { average, code_of, with_examples }

test "extra cells are more of the order, if that's the last heading" with scenarios {
  with_examples(() => {
    write_file(
      "a.csv",
      """
        student,puzzle,order
        Ana,average-42bf64,E A C B D,
        Ben,average-42bf64,E,A,C,B,D
        ,
        ,,,,,
        Dee,average-42bf64,E,A,D,C,B
        """,
    )

    expect run_command("mark a.csv average.py") == CommandResult {
      stdout: """
        student,puzzle,mark,hint
        Ana,average-42bf64,correct,
        Ben,average-42bf64,correct,
        Dee,average-42bf64,wrong,Line D uses total before line B has changed it.

        """,
    }
  })
}

test "blank headings after order aren't columns" with scenarios {
  with_examples(() => {
    write_file(
      "a.csv",
      """
        student,puzzle,order,,,,
        Ana,average-42bf64,E A C B D,,,,
        Ben,average-42bf64,E,A,C,B,D
        Cy,average-42bf64,A E C B D
        Dee,average-42bf64,E,A,D,C,B
        """,
    )

    expect run_command("mark a.csv average.py") == CommandResult {
      stdout: """
        student,puzzle,mark,hint
        Ana,average-42bf64,correct,
        Ben,average-42bf64,correct,
        Cy,average-42bf64,correct,
        Dee,average-42bf64,wrong,Line D uses total before line B has changed it.

        """,
    }
  })
}

test "blank headings after order are part of it, whichever heading follows" with scenarios {
  with_examples(() => {
    write_file(
      "a.csv",
      """
        student,puzzle,order,,,,,notes
        Ana,average-42bf64,E,A,C,B,D,late
        Ben,average-42bf64,A,E,C,B,D,
        Cy,average-42bf64,E A C B D,,,,,second try
        Dee,average-42bf64,E,A,D,C,B,came late
        """,
    )

    expect run_command("points a.csv average.py") == CommandResult {
      stdout: """
        student,puzzle,mark,points,out_of,hint
        Ana,average-42bf64,correct,5,5,
        Ben,average-42bf64,correct,5,5,
        Cy,average-42bf64,correct,5,5,
        Dee,average-42bf64,wrong,3,5,Line D uses total before line B has changed it.

        """,
    }

    write_file(
      "a.csv",
      """
        puzzle,order,,,,,student
        average-42bf64,E,A,C,B,D,Ana
        average-42bf64,E,A,C,B,,Ben
        average-42bf64,E,A,D,C,B,Dee
        """,
    )

    expect run_command("gradebook a.csv average.py") == CommandResult {
      stdout: "student,average-42bf64,total,out_of\nAna,5,5,5\nBen,3,3,5\nDee,3,3,5\n",
    }
  })
}

test "a row has to fit the headings if another follows the order's" with scenarios {
  with_examples(() => {
    (cells, amount) = each(("E,A,C,B,D", "few"), ("E A C B D", "few"), ("E,A,C,B,D,,late", "many"))
    write_file("a.csv", "student,puzzle,order,,,,,notes\nAna,average-42bf64,{cells}\n")
    done = run_command("mark a.csv average.py")
    expect done.stdout == "student,puzzle,mark,hint\nAna,average-42bf64,unmarked,\n"
    expect done.exit_code == 1 and done.stderr.contains("line 2: the row has too {amount} cells")
  })
}

test "any other blank heading is still a column" with scenarios {
  with_examples(() => {
    (headings, row) = each(
      ("student,puzzle,order,note,", "Ana,average-42bf64,EACBD,,late"),
      ("student,order,puzzle,,", "Ana,EACBD,average-42bf64,late,"),
      ("student,,puzzle,order, ,", "Ana,late,average-42bf64,EACBD"),
    )

    write_file("a.csv", "{headings}\n{row}\n{row.cut_last(',').0}\n")
    expect run_command("mark a.csv average.py") == CommandResult {
      exit_code: 1,
      stdout: "student,puzzle,mark,hint\nAna,average-42bf64,correct,\n"
        + "Ana,average-42bf64,unmarked,\n",
      stderr: "puzzles: a.csv, line 3: the row has too few cells\n",
    }
  })
}

test "any other uneven row is unmarked, and the rest are marked" with scenarios {
  with_examples(() => {
    write_file(
      "a.csv",
      """
        student,order,puzzle
        Ana,E A C B D,average-42bf64
        Ben,E,A,C,B,D,average-42bf64
        Cy
        Dee,A E C B D,average-42bf64
        """,
    )

    expect run_command("mark a.csv average.py") == CommandResult {
      exit_code: 1,
      stdout: """
        student,puzzle,mark,hint
        Ana,average-42bf64,correct,
        Ben,A,unmarked,
        Cy,,unmarked,
        Dee,average-42bf64,correct,

        """,
      stderr: """
        puzzles: a.csv, line 3: the row has too many cells. Does one with a comma need quotes?
        puzzles: a.csv, line 4: the row has too few cells

        """,
    }

    write_file("a.csv", "student,puzzle,order\nAna,average-42bf64\nBen,average-42bf64,E A C B D\n")
    expect run_command("mark a.csv average.py") == CommandResult {
      exit_code: 1,
      stdout: """
        student,puzzle,mark,hint
        Ana,average-42bf64,unmarked,
        Ben,average-42bf64,correct,

        """,
      stderr: "puzzles: a.csv, line 2: the row has too few cells\n",
    }
  })
}

fn unclear_order(line: Int) -> Text {
  "puzzles: a.csv, line {line}: the order's cells may hold something else too. "
    + "Does a name need quotes, or a note a heading?\n"
}

test "a name or a note that runs into the order isn't a wrong answer" with scenarios {
  with_examples(() => {
    write_file(
      "a.csv",
      """
        puzzle,student,order
        average-42bf64,Lee,E A C B D
        average-42bf64,Lee, Bo,E A C B D
        average-42bf64,Ana,E,A,C,B,D,late
        average-42bf64,Ben,E A, C B D
        average-42bf64,Cy,E A D C B,,
        average-42bf64,Dee,E,A,D,C,B
        """,
    )

    expect run_command("points a.csv average.py") == CommandResult {
      exit_code: 1,
      stdout: """
        student,puzzle,mark,points,out_of,hint
        Lee,average-42bf64,correct,5,5,
        Lee,average-42bf64,unmarked,,,
        Ana,average-42bf64,unmarked,,,
        Ben,average-42bf64,correct,5,5,
        Cy,average-42bf64,wrong,3,5,Line D uses total before line B has changed it.
        Dee,average-42bf64,wrong,3,5,Line D uses total before line B has changed it.

        """,
      stderr: unclear_order(3) + unclear_order(4),
    }

    expect run_command("gradebook a.csv average.py").stdout.contains("\nLee,5,unmarked,5\n")
  })
}

test "in a long puzzle, a cell such as AA holds one letter" with scenarios {
  with_examples(() => {
    write_file("long.py", prints(28))
    code = code_of("long.py")
    write_file("a.csv", "student,puzzle,order\nAna,{code},AA,AB\nBen,{code},AA,A B\n")
    done = run_command("mark a.csv long.py")
    expect done.stdout.contains("Ana,{code},wrong,") and done.stderr == unclear_order(3)
  })
}

test "answers that can't be read aren't marked at all" with scenarios {
  with_examples(() => {
    write_file("a.csv", "student,puzzle,order\nAna\nBen,average-42bf64,\"E,A,C,B,D\n")
    expect run_command("mark a.csv average.py")
      == CommandResult { exit_code: 2, stderr: "puzzles: a.csv: a quote isn't closed, on line 3\n" }

    write_file("a.csv", "student,puzzle,order,Order\nAna,average-42bf64,EACBD,\n")
    expect run_command("mark a.csv average.py") == CommandResult {
      exit_code: 2,
      stderr: "puzzles: a.csv: two columns have the same name, on line 1\n",
    }

    write_file("a.csv", "student,puzzle\nAna,average-42bf64\n")
    expect run_command("mark a.csv average.py") == CommandResult {
      exit_code: 2,
      stderr: "puzzles: a.csv: the first row has no heading `order`\n",
    }
  })
}

test "an answer isn't taken for the headings" with scenarios {
  with_examples(() => {
    write_file("a.csv", "Ana,average-42bf64,E A C B D\n")
    expect run_command("mark a.csv average.py") == CommandResult {
      exit_code: 2,
      stderr: "puzzles: a.csv: the first row has no heading `student`\n",
    }
  })
}

test "there's no summary without the heading order" with scenarios {
  with_examples(() => {
    write_file("a.csv", "student,puzzle,answer\nAna,average-42bf64,E A C B D\n")
    expect run_command("summary a.csv average.py") == CommandResult {
      exit_code: 2,
      stderr: "puzzles: a.csv: the first row has no heading `order`\n",
    }
  })
}

test "a file that stops the marking stops the points too" with scenarios {
  with_examples(() => {
    write_file("a.csv", each("student,puzzle\n", "student,puzzle,order\nAna,p,\"A\n"))
    expect run_command("{each("points", "gradebook", "summary")} a.csv average.py")
      == run_command("mark a.csv average.py")
  })
}

test "a spreadsheet's export is read, and the marks are safe to open in one" with scenarios {
  with_examples(() => {
    write_file(
      "a.csv",
      "\u{feff}Order,Note, Puzzle ,Student\r\n\"e,a,c,b,d\",late, AVERAGE-42BF64,=1+1\r\n,,,\r\n"
        + ",,average-42bf64,\x1bEd\r\n",
    )

    expect run_command("mark a.csv average.py") == CommandResult {
      stdout: """
        student,puzzle,mark,hint
        "'=1+1"," AVERAGE-42BF64","correct",\"\"
        \u{fffd}Ed,average-42bf64,wrong,There's no answer.

        """,
    }
  })
}

test "names, codes and hints are safe to open in a spreadsheet" with scenarios {
  with_examples(() => {
    write_file("=a.py", average)
    write_file("a.csv", "student,puzzle,order\n =1+1\x1b,=a-42bf64,\x1b\n")
    (name, code, hint) = ("1+1\u{fffd}", "'=a-42bf64", "There's no line \u{fffd}.")
    expect cells_from("points")[1] == [" ={name}", code, "wrong", "0", "5", hint]
    expect cells_from("gradebook")
      == [["student", code, "total", "out_of"], ["'={name}", "0", "0", "5"]]
    expect cells_from("summary")[1] == [code, "1", "0", "0.0", "5", hint, "1"]
  })
}

fn cells_from(command: Str) -> List<List<Text>> {
  csv.rows(run_command("{command} a.csv =a.py").stdout, ',') catch _ { panic("it's CSV") }
}
