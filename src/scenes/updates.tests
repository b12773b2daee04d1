// Which updates in a function, such as `x += dx`, may be swapped.
import server/scenarios { CommandResult, run_command, write_file }
import ../main { with_examples }

const step = """
  def step(point, dx, dy):
      x, y = point
      x += dx
      y += dy
      return x, y
  print(step((1, 2), 3, 4))
  """

const stats = """
  def stats(values):
      total = values[0]
      best = values[0]
      for v in values[1:]:
          total += v
          best = max(best, v)
      return total, best
  print(stats([4, 9, 1]))
  """

const grow = """
  def grow(start, extra):
      longer = start
      longer += extra
      size = len(start)
      return longer, size

  """

test "two updates of numbers in a function may be swapped" with scenarios {
  with_examples(() => {
    write_file("step.py", step)
    write_file("stats.py", stats)
    write_file(
      "answers.csv",
      """
        student,puzzle,order
        s1,step-3bdc81,B C E F A D
        s2,step-3bdc81,B C F E A D
        s3,step-3bdc81,B E C F A D
        s1,stats-849e2e,H G C A D F B E
        s2,stats-849e2e,H C G A D F B E
        s3,stats-849e2e,H G A F D C B E
        """,
    )

    expect run_command("mark answers.csv step.py stats.py") == CommandResult {
      stdout: """
        student,puzzle,mark,hint
        s1,step-3bdc81,correct,
        s2,step-3bdc81,correct,
        s3,step-3bdc81,wrong,x is used before it has a value. Look at line E.
        s1,stats-849e2e,correct,
        s2,stats-849e2e,correct,
        s3,stats-849e2e,wrong,best is used before it has a value. Look at line D.

        """,
    }

    expect run_command("key step.py").stdout.contains("x += dx                x, dx  x\n")
  })
}

test "calls show that a name holds a number or a string" with scenarios {
  with_examples(() => {
    write_file("step.py", step)
    write_file("stats.py", stats)
    write_file(
      "ball.py",
      """
        def tick(ball):
            x = ball["x"]
            y = ball["y"]
            x += ball["dx"]
            y += ball["dy"]
            return x, y
        print(tick(\{"x": 0, "y": 0, "dx": 1, "dy": 2}))
        """,
    )

    write_file(
      "greet.py",
      """
        def greet(name):
            text = name
            text += "!"
            size = len(name)
            return text, size
        def main():
            print(greet(input()))
        main()
        """,
    )

    expect run_command("check step.py stats.py ball.py greet.py") == CommandResult {
      stdout: """
        Solution  Lines  Answers  Difficulty
        step.py       6        2  medium
        stats.py      8        4  medium
        ball.py       7        6  medium
        greet.py      8        6  medium

        """,
    }
  })
}

test "annotations show that a name holds a number" with scenarios {
  with_examples(() => {
    write_file(
      "typed.py",
      """
        def step(point: tuple[int, int], dx: int, dy: int):
            x, y = point
            x += dx
            y += dy
            return x, y
        """,
    )

    write_file(
      "summary.py",
      """
        def summary(values: list[int]):
            total = values[0]
            best = values[0]
            for v in values[1:]:
                total += v
                best = max(best, v)
            return total, best
        """,
    )

    expect run_command("check typed.py summary.py") == CommandResult {
      stdout: """
        Solution    Lines  Answers  Difficulty
        typed.py        5        2  easy
        summary.py      7        4  medium

        """,
    }
  })
}

test "a line that could change a list keeps its order" with scenarios {
  with_examples(() => {
    write_file("alone.py", grow)
    write_file("both.py", grow + "print(grow(\"a\", \"b\"))\nprint(grow([1], [2]))\n")
    write_file(
      "nested.py",
      """
        def grow(rows: list[list[int]], extra: list[int]):
            longer = rows[0]
            longer += extra
            size = len(rows[0])
            return longer, size
        """,
    )

    write_file(
      "pad.py",
      """
        def pad(rows):
            for row in rows:
                row.append(0)
                print(row)
        pad([])
        """,
    )

    expect run_command("check both.py nested.py alone.py pad.py") == CommandResult {
      stdout: """
        Solution   Lines  Answers  Difficulty
        both.py        7        1  medium
        nested.py      5        1  easy
        alone.py       5        1  easy
        pad.py         5        1  medium

        """,
    }
  })
}
