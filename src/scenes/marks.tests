// The marks and hints of `mark`, and which puzzle an answer is marked against.
import server/scenarios { CommandResult, run_command, write_file }
import ../main {
  average, class_answers, dice, shared_code, unknown_code, with_examples, write_two_with_one_code,
}

test "a class's answers are marked" with scenarios {
  with_examples(() => {
    write_file("answers.csv", class_answers)
    expect run_command("mark answers.csv average.py evens.py") == CommandResult {
      stdout: """
        student,puzzle,mark,hint
        Ana,average-42bf64,correct,
        Ben,average-42bf64,correct,
        Cy,average-42bf64,wrong,total is used before it has a value. Look at line B.
        Dee,average-42bf64,wrong,Line D uses total before line B has changed it.
        Ana,evens-4e22e6,wrong,Line J is in the wrong block.
        Ben,evens-4e22e6,wrong,Lines L and H print or ask for input in the wrong order.

        """,
    }
  })
}

test "hints about old values, output, draws and checks" with scenarios {
  with_examples(() => {
    write_file("dice.py", dice)
    write_file(
      "fib.py",
      """
        a = 0
        b = 1
        old = a
        a = b
        b = old + b
        print(a)
        print(b)
        """,
    )

    write_file(
      "a.csv",
      """
        student,puzzle,order
        Ana,fib-f19c92,A C B F E G D
        Ben,fib-f19c92,A B F C G E D
        Cy,fib-f19c92,B F A C G E D
        Dee,fib-f19c92,A B C F G D E
        Ana,dice-d92aef,D F I B G H C K A E J
        Ben,dice-d92aef,F C K A I G B D E H J
        Cy,dice-d92aef,F C K A I B G H D E J
        """,
    )

    expect run_command("mark a.csv fib.py dice.py") == CommandResult {
      stdout: """
        student,puzzle,mark,hint
        Ana,fib-f19c92,correct,
        Ben,fib-f19c92,wrong,Line F changes a while line C still needs its old value.
        Cy,fib-f19c92,wrong,Line A overwrites a after line F has set it.
        Dee,fib-f19c92,wrong,Lines D and E print or ask for input in the wrong order.
        Ana,dice-d92aef,correct,
        Ben,dice-d92aef,wrong,Lines G and B use the random generator in the wrong order.
        Cy,dice-d92aef,wrong,Line H could fail before line D has printed or asked for input.

        """,
    }
  })
}

test "hints about returns, branches and blocks" with scenarios {
  with_examples(() => {
    write_file(
      "grade.py",
      """
        def grade(score):
            print("Checking")
            if score < 0:
                return "?"
            band = score // 10
            if band >= 9:
                letter = "A"
            elif band >= 7:
                letter = "B"
            elif band >= 5:
                letter = "C"
            else:
                letter = "F"
            return letter
        print(grade(75))
        """,
    )

    write_file(
      "a.csv",
      """
        student,puzzle,order
        Ana,grade-bf502e,G O L C K F E I D A N J M H B
        Ben,grade-bf502e,G C K O L F E I D A N J M H B
        Cy,grade-bf502e,G O C K L F E A N I D J M H B
        Dee,grade-bf502e,G O C K L F D I E A N J M H B
        """,
    )

    expect run_command("mark a.csv grade.py") == CommandResult {
      stdout: """
        student,puzzle,mark,hint
        Ana,grade-bf502e,wrong,Line L runs too early: line K may have to skip it.
        Ben,grade-bf502e,wrong,"Line K could skip line O, which has to run first."
        Cy,grade-bf502e,wrong,Line I follows the wrong branch.
        Dee,grade-bf502e,wrong,Line E is in the wrong block.

        """,
    }
  })
}

test "an answer isn't marked against another shuffle or an edited solution" with scenarios {
  with_examples(() => {
    write_file("a.csv", "student,puzzle,order\nAna,average-42bf64,E A C B D\n")
    unmarked = CommandResult {
      exit_code: 1,
      stdout: "student,puzzle,mark,hint\nAna,average-42bf64,unmarked,\n",
      stderr: unknown_code(2, "average-42bf64"),
    }

    expect run_command("mark a.csv average.py --seed 1") == unmarked
    write_file("average.py", average.replace("72", "73"))
    expect run_command("mark a.csv average.py") == unmarked
  })
}

test "an answer isn't marked if different puzzles have its code" with scenarios {
  with_examples(() => {
    write_two_with_one_code()
    write_file("a.csv", "student,puzzle,order\nAna,n-53a364,C B A\n")
    expect run_command("mark a.csv n.py week1/n.py") == CommandResult {
      exit_code: 1,
      stdout: "student,puzzle,mark,hint\nAna,n-53a364,unmarked,\n",
      stderr: shared_code(2),
    }

    expect run_command("mark a.csv n.py n.py")
      == CommandResult { stdout: "student,puzzle,mark,hint\nAna,n-53a364,correct,\n" }
  })
}
