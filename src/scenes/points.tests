// The part marks of `points`.
import server/scenarios { CommandResult, run_command, write_file }
import ../main { frame, unknown_code, with_examples }

test "each slip costs two points" with scenarios {
  with_examples(() => {
    write_file(
      "a.csv",
      """
        student,puzzle,order
        right,average-42bf64,A E C B D
        moved,average-42bf64,E A D C B
        left out,average-42bf64,E A C B
        repeated,average-42bf64,D E A C B D
        mistyped,average-42bf64,E D C B D
        invented,average-42bf64,E A C Z B D
        two slips,average-42bf64,D A E B C
        backwards,average-42bf64,D B C A E
        twice over,average-42bf64,EACBD EACBD
        blank,average-42bf64,
        """,
    )

    expect run_command("points a.csv average.py") == CommandResult {
      stdout: """
        student,puzzle,mark,points,out_of,hint
        right,average-42bf64,correct,5,5,
        moved,average-42bf64,wrong,3,5,Line D uses total before line B has changed it.
        left out,average-42bf64,wrong,3,5,Line D is left out.
        repeated,average-42bf64,wrong,3,5,Line D is used more than once.
        mistyped,average-42bf64,wrong,3,5,Line D is used more than once.
        invented,average-42bf64,wrong,3,5,There's no line Z.
        two slips,average-42bf64,wrong,1,5,Line B is indented further than the line above it allows.
        backwards,average-42bf64,wrong,0,5,Line B is indented further than the line above it allows.
        twice over,average-42bf64,wrong,0,5,Line E is used more than once.
        blank,average-42bf64,wrong,0,5,There's no answer.

        """,
    }
  })
}

test "an arrow that points back is an invented letter, and costs a slip" with scenarios {
  with_examples(() => {
    write_file(
      "a.csv",
      "\u{feff}Order,Note,Puzzle,Student\r\n\"e,a,c,b,d\",late,AVERAGE-42BF64,Ana\r\n,,,\r\n"
        + "A -> E -> C -> B -> D,,average-42bf64,Ben\r\nE A C B <- D,,average-42bf64,Cy\r\n",
    )

    expect run_command("points a.csv average.py") == CommandResult {
      stdout: """
        student,puzzle,mark,points,out_of,hint
        Ana,AVERAGE-42BF64,correct,5,5,
        Ben,average-42bf64,correct,5,5,
        Cy,average-42bf64,wrong,3,5,There's no line <.

        """,
    }
  })
}

test "slips are counted from the nearest right order, and copies are alike" with scenarios {
  with_examples(() => {
    write_file("frame.py", frame)
    write_file(
      "a.csv",
      """
        student,puzzle,order
        Ana,receipt-eaae1f,E F A B D C
        Ben,receipt-eaae1f,C D E F A B
        Cy,frame-c3d933,C F G D B E H I A
        Dee,frame-c3d933,C F G D B E H A I
        Eve,frame-c3d933,F C G E B E H I A
        Fay,frame-c3d933,F C H I G E B D A
        Gus,frame-000000,F C G E B D H I A
        """,
    )

    expect run_command("points a.csv week1/receipt.py frame.py") == CommandResult {
      exit_code: 1,
      stdout: """
        student,puzzle,mark,points,out_of,hint
        Ana,receipt-eaae1f,wrong,4,6,subtotal is used before it has a value. Look at line D.
        Ben,receipt-eaae1f,wrong,2,6,price is used before it has a value. Look at line C.
        Cy,frame-c3d933,correct,9,9,
        Dee,frame-c3d933,wrong,7,9,Line H needs an indented line of code right below it.
        Eve,frame-c3d933,wrong,7,9,Line E is used more than once.
        Fay,frame-c3d933,wrong,5,9,Line H has no matching `if` right above it.
        Gus,frame-000000,unmarked,,,

        """,
      stderr: unknown_code(8, "frame-000000"),
    }
  })
}

test "a blank name is no problem for points" with scenarios {
  with_examples(() => {
    write_file("a.csv", "student,puzzle,order\n,average-42bf64,EACBD\n")
    expect run_command("points a.csv average.py") == CommandResult {
      stdout: "student,puzzle,mark,points,out_of,hint\n,average-42bf64,correct,5,5,\n",
    }
  })
}

// Assignments that may come in any order, and then a line that reads them all.
fn sum_of(names: Str) -> Text {
  var source = ""
  for at, name in names.char_list() { source.add("{name} = {at + 1}\n") }
  source + "print({names.char_list().map(name => "{name}").join(" + ")})\n"
}

const eight_warning =
  "puzzles: `eight-151b4e` has over 10,000 answers, so it earns all or nothing\n"

test "a puzzle with over 10,000 answers earns all or nothing" with scenarios {
  with_examples(() => {
    write_file("seven.py", sum_of("abcdefg"))
    write_file("eight.py", sum_of("abcdefgh"))
    write_file(
      "a.csv",
      """
        student,puzzle,order
        Ana,seven-94636e,G A D C H B F E
        Ben,seven-94636e,F G A D C H B E
        Ana,eight-151b4e,E H A B C I D G F
        Ben,eight-151b4e,G D I C B A H F E
        """,
    )

    expect run_command("points a.csv seven.py eight.py") == CommandResult {
      stdout: """
        student,puzzle,mark,points,out_of,hint
        Ana,seven-94636e,wrong,6,8,a is used before it has a value. Look at line F.
        Ben,seven-94636e,wrong,6,8,a is used before it has a value. Look at line F.
        Ana,eight-151b4e,correct,9,9,
        Ben,eight-151b4e,wrong,0,9,h is used before it has a value. Look at line F.

        """,
      stderr: eight_warning,
    }
  })
}

test "each command with points warns once of a puzzle that earns all or nothing" with scenarios {
  with_examples(() => {
    write_file("eight.py", sum_of("abcdefgh"))
    write_file("a.csv", "student,puzzle,order\n" + "Ana,eight-151b4e,A\n".repeat(each(0, 2)))
    done = run_command("{each("points", "gradebook", "summary")} a.csv eight.py eight.py")
    expect (done.exit_code, done.stderr) == (0, eight_warning)
    expect run_command("mark a.csv eight.py").stderr == ""
  })
}
