// `gradebook`, and `summary`, which uses the same answers.
import server/scenarios { CommandResult, run_command, write_file }
import ../main { frame, shared_code, unknown_code, with_examples, write_two_with_one_code }

const class_with_retries = """
  student,puzzle,order
  Ana,average-42bf64,E A C B D
  Ben,receipt-eaae1f,B A F E D C
  Cy,average-42bf64,E A C B D
   ANA ,receipt-eaae1f,E F A B C D
  Ben,average-42bf64,E A D C B
  Cy,average-42bf64,E C B A D
  Dee,average-42bf64,E C B A D
  ben,average-42bf64,A E C B D
  Dee,receipt-eaae1f,
  """

test "the gradebook has each student's last answer to each puzzle" with scenarios {
  with_examples(() => {
    write_file("a.csv", class_with_retries)
    expect run_command("gradebook a.csv week1/receipt.py average.py week1/receipt.py")
      == CommandResult {
        stdout: """
          student,receipt-eaae1f,average-42bf64,total,out_of
          Ana,6,5,11,11
          Ben,4,5,9,11
          Cy,,3,3,11
          Dee,0,3,3,11

          """,
      }
  })
}

fn blank_name(line: Int) -> Text {
  "puzzles: a.csv, line {line}: the name is blank, so the row is left out\n"
}

test "an unmarked row leaves no total, and a row with no name is left out" with scenarios {
  with_examples(() => {
    write_file("files.py", "with open(\"a.txt\") as f:\n    print(f.read())\n")
    write_file(
      "a.csv",
      """
        student,puzzle,order
        Ana,average-42bf64,E A C B D
        Ben,average-42bf64,E A D C B
        Ben,average-000000,E A C B D
        ,average-42bf64,E A C B D
        Cy,average-42bf64,A E C B D
        Cy,average-42bf64
        Dee,files-123456,A B
        """,
    )

    expect run_command("gradebook a.csv files.py average.py") == CommandResult {
      exit_code: 1,
      stdout: """
        student,average-42bf64,total,out_of
        Ana,5,5,5
        Ben,3,unmarked,5
        Cy,5,unmarked,5
        Dee,,unmarked,5

        """,
      stderr: "puzzles: files.py, line 1: `with` runs code that isn't in the solution\n"
        + unknown_code(4, "average-000000")
        + blank_name(5)
        + "puzzles: a.csv, line 7: the row has too few cells\n"
        + unknown_code(8, "files-123456"),
    }
  })
}

test "a code that different puzzles share gets no column" with scenarios {
  with_examples(() => {
    write_two_with_one_code()
    write_file("a.csv", "student,puzzle,order\nAna,average-42bf64,EACBD\n")
    expect run_command("gradebook a.csv n.py average.py week1/n.py")
      == CommandResult { stdout: "student,average-42bf64,total,out_of\nAna,5,5,5\n" }
  })
}

test "an answer with a shared code leaves its student no total" with scenarios {
  with_examples(() => {
    write_two_with_one_code()
    write_file(
      "a.csv",
      """
        student,puzzle,order
        Ana,n-53a364,C B A
        Ana,average-42bf64,EACBD
        Ben,average-42bf64,EADCB
        """,
    )

    expect run_command("gradebook a.csv n.py average.py week1/n.py") == CommandResult {
      exit_code: 1,
      stdout: """
        student,average-42bf64,total,out_of
        Ana,5,unmarked,5
        Ben,3,3,5

        """,
      stderr: shared_code(2),
    }
  })
}

test "the summary uses the answers that count in the gradebook" with scenarios {
  with_examples(() => {
    write_file("frame.py", frame)
    write_file("a.csv", class_with_retries)
    expect run_command("summary a.csv average.py frame.py week1/receipt.py") == CommandResult {
      stdout: """
        puzzle,students,correct,average,out_of,hint,times
        average-42bf64,4,2,4.0,5,total is used before it has a value. Look at line B.,2
        frame-c3d933,0,0,,9,,
        receipt-eaae1f,3,1,3.3,6,subtotal is used before it has a value. Look at line D.,1

        """,
    }
  })
}

test "a tie between hints goes to the counted answer that comes first" with scenarios {
  with_examples(() => {
    write_file(
      "a.csv",
      """
        student,puzzle,order
        Ana,average-42bf64,E C B A D
        Ben,average-42bf64,E A D C B
        Cy,average-42bf64,D B C A E
        Ana,average-42bf64,E A C B
        Dee,average-42bf64,A E C B D
        Dee,receipt-eaae1f,B A F E C D
        ,receipt-eaae1f,
        """,
    )

    expect run_command("summary a.csv average.py week1/receipt.py") == CommandResult {
      exit_code: 1,
      stdout: """
        puzzle,students,correct,average,out_of,hint,times
        average-42bf64,4,1,2.8,5,Line D uses total before line B has changed it.,1
        receipt-eaae1f,1,1,6.0,6,,

        """,
      stderr: blank_name(8),
    }
  })
}
