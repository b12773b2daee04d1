// These tests run the real main, and the real Python, on a simulated machine. This file has the
// command line, and what the others share. They're in scenes/, with a file for each subject.
import server/scenarios { CommandResult, run_command, write_file }

pub const average: [u8] = embed "../examples/average.py"
const evens: [u8] = embed "../examples/evens.py"
const receipt: [u8] = embed "../examples/receipt.py"
pub const class_answers: [u8] = embed "../examples/answers.csv"

pub fn with_examples(scene: fn()) {
  scenarios.run(
    main,
    autostart: false,
    files: [("average.py", average), ("evens.py", evens), ("week1/receipt.py", receipt)],
    scene,
  )
}

pub fn code_of(file: Str) -> Text {
  run_command("key {file}").stdout.words().get(1) else panic("it has a heading")
}

// These both get the code n-53a364. They were found by trying thousands of numbers.
pub fn write_two_with_one_code() {
  write_file("n.py", "a = 559\nprint(a)\nprint(0)\n")
  write_file("week1/n.py", "a = 1517\nprint(a)\nprint(0)\n")
}

pub const dice = """
  import random
  def share(total, people):
      assert people > 0
      return total // people
  random.seed(4)
  pot = random.randint(10, 20)
  players = random.randint(2, 4)
  print("Sharing")
  each = share(pot, players)
  left = pot % players
  print(each, left)
  """

pub const shelf = """
  def restock(item):
      stock.append(item)
  stock = ["tea"]
  spare = stock
  stock = sorted(stock)
  restock("jam")
  count = len(spare)
  print(stock, count)
  """

pub const frame = """
  a = 1
  b = 2
  if a < b:
      print("-")
      print(a)
      print("-")
  else:
      print(b)
  print("done")
  """

pub fn unknown_code(line: Int, code: Str) -> Text {
  "puzzles: a.csv, line {line}: no puzzle has the code `{code}`. "
    + "Is it mistyped, or has the solution or the seed changed?\n"
}

pub fn shared_code(line: Int) -> Text {
  "puzzles: a.csv, line {line}: different puzzles have the code `n-53a364`. "
    + "Mark each one's answers separately.\n"
}

test "a missing file or a wrong command line stops everything" with scenarios {
  with_examples(() => {
    expect run_command("check average.py x")
      == CommandResult { exit_code: 2, stderr: "puzzles: \"x\": no such file or folder\n" }
    expect run_command("check").exit_code == 2
    expect run_command("check average.py --seed -1").exit_code == 2
  })
}

const step = """
  def step(point, dx, dy):
      x, y = point
      x += dx
      y += dy
      return x, y
  print(step((1, 2), 3, 4))
  """

const stats = """
  def stats(values):
      total = values[0]
      best = values[0]
      for v in values[1:]:
          total += v
          best = max(best, v)
      return total, best
  print(stats([4, 9, 1]))
  """

const grow = """
  def grow(start, extra):
      longer = start
      longer += extra
      size = len(start)
      return longer, size

  """

test "two updates of numbers in a function may be swapped" with scenarios {
  with_examples(() => {
    write_file("step.py", step)
    write_file("stats.py", stats)
    write_file(
      "answers.csv",
      """
        student,puzzle,order
        s1,step-3bdc81,B C E F A D
        s2,step-3bdc81,B C F E A D
        s3,step-3bdc81,B E C F A D
        s1,stats-849e2e,H G C A D F B E
        s2,stats-849e2e,H C G A D F B E
        s3,stats-849e2e,H G A F D C B E
        """,
    )

    expect run_command("mark answers.csv step.py stats.py") == CommandResult {
      stdout: """
        student,puzzle,mark,hint
        s1,step-3bdc81,correct,
        s2,step-3bdc81,correct,
        s3,step-3bdc81,wrong,x is used before it has a value. Look at line E.
        s1,stats-849e2e,correct,
        s2,stats-849e2e,correct,
        s3,stats-849e2e,wrong,best is used before it has a value. Look at line D.

        """,
    }

    expect run_command("key step.py").stdout.contains("x += dx                x, dx  x\n")
  })
}

test "calls show that a name holds a number or a string" with scenarios {
  with_examples(() => {
    write_file("step.py", step)
    write_file("stats.py", stats)
    write_file(
      "ball.py",
      """
        def tick(ball):
            x = ball["x"]
            y = ball["y"]
            x += ball["dx"]
            y += ball["dy"]
            return x, y
        print(tick(\{"x": 0, "y": 0, "dx": 1, "dy": 2}))
        """,
    )

    write_file(
      "greet.py",
      """
        def greet(name):
            text = name
            text += "!"
            size = len(name)
            return text, size
        def main():
            print(greet(input()))
        main()
        """,
    )

    expect run_command("check step.py stats.py ball.py greet.py") == CommandResult {
      stdout: """
        Solution  Lines  Answers  Difficulty
        step.py       6        2  medium
        stats.py      8        4  medium
        ball.py       7        6  medium
        greet.py      8        6  medium

        """,
    }
  })
}

test "annotations show that a name holds a number" with scenarios {
  with_examples(() => {
    write_file(
      "typed.py",
      """
        def step(point: tuple[int, int], dx: int, dy: int):
            x, y = point
            x += dx
            y += dy
            return x, y
        """,
    )

    write_file(
      "summary.py",
      """
        def summary(values: list[int]):
            total = values[0]
            best = values[0]
            for v in values[1:]:
                total += v
                best = max(best, v)
            return total, best
        """,
    )

    expect run_command("check typed.py summary.py") == CommandResult {
      stdout: """
        Solution    Lines  Answers  Difficulty
        typed.py        5        2  easy
        summary.py      7        4  medium

        """,
    }
  })
}

test "a line that could change a list keeps its order" with scenarios {
  with_examples(() => {
    write_file("alone.py", grow)
    write_file("both.py", grow + "print(grow(\"a\", \"b\"))\nprint(grow([1], [2]))\n")
    write_file(
      "nested.py",
      """
        def grow(rows: list[list[int]], extra: list[int]):
            longer = rows[0]
            longer += extra
            size = len(rows[0])
            return longer, size
        """,
    )

    write_file(
      "pad.py",
      """
        def pad(rows):
            for row in rows:
                row.append(0)
                print(row)
        pad([])
        """,
    )

    expect run_command("check both.py nested.py alone.py pad.py") == CommandResult {
      stdout: """
        Solution   Lines  Answers  Difficulty
        both.py        7        1  medium
        nested.py      5        1  easy
        alone.py       5        1  easy
        pad.py         5        1  medium

        """,
    }
  })
}

test "a name that's reused for a new list costs no credit" with scenarios {
  with_examples(() => {
    write_file(
      "spread.py",
      """
        nums = map(int, input().split())
        nums = list(nums)
        low = min(nums)
        high = max(nums)
        print(high - low)
        """,
    )

    write_file(
      "drop.py",
      """
        def drop_lowest(scores):
            scores = sorted(scores)
            scores.pop(0)
            return scores
        marks = [70, 90, 80]
        best = drop_lowest(marks)
        count = len(marks)
        print(best, count)
        """,
    )

    write_file(
      "a.csv",
      "student,puzzle,order\nAna,spread-84fc10,E C D A B\nAna,drop-c827a6,F H C G E D A B\n",
    )

    expect run_command("points a.csv spread.py drop.py") == CommandResult {
      stdout: """
        student,puzzle,mark,points,out_of,hint
        Ana,spread-84fc10,correct,5,5,
        Ana,drop-c827a6,correct,8,8,

        """,
    }

    expect run_command("check spread.py drop.py") == CommandResult {
      stdout: """
        Solution   Lines  Answers  Difficulty
        spread.py      5        2  easy
        drop.py        8        5  medium

        """,
    }
  })
}

test "a line that may still meet a name's old value keeps its order" with scenarios {
  with_examples(() => {
    write_file(
      "maybe.py",
      """
        nums = map(int, input().split())
        if input() == "y":
            nums = list(nums)
        total = sum(nums)
        count = len(list(nums))
        print(total, count)
        """,
    )

    write_file(
      "kept.py",
      """
        def drop_first(scores):
            kept = scores
            scores = sorted(scores)
            kept.pop(0)
            return scores
        marks = [70, 90, 80]
        best = drop_first(marks)
        count = len(marks)
        print(best, count)
        """,
    )

    write_file(
      "trim.py",
      """
        def trim(rows):
            rows = list(rows)
            rows[0].pop()
            return rows
        grid = [[1, 2], [3, 4]]
        short = trim(grid)
        width = len(grid[0])
        print(short, width)
        """,
    )

    expect run_command("check maybe.py kept.py trim.py") == CommandResult {
      stdout: """
        Solution  Lines  Answers  Difficulty
        maybe.py      6        1  medium
        kept.py       9        2  medium
        trim.py       8        2  medium

        """,
    }
  })
}

test "a string or a number that came with a list isn't taken for it" with scenarios {
  with_examples(() => {
    write_file(
      "report.py",
      """
        def report(name: str, marks: list[int]):
            title = name.upper()
            last = marks.pop()
            print(title, last)
        for name, marks in \{"Ana": [70, 90]}.items():
            report(name, marks)
        """,
    )

    write_file(
      "game.py",
      """
        def new_game() -> tuple[int, int, list[str]]:
            return 100, 0, []
        health, score, items = new_game()
        damage = int(input())
        health -= damage
        score += damage
        print(health, score, items)
        """,
    )

    write_file(
      "records.py",
      """
        students = [("Ann", [1, 2]), ("Bo", [3])]
        for name, marks in students:
            label = name
            label += ":"
            n = len(marks)
            print(label, n)
        """,
    )

    write_file(
      "rounds.py",
      """
        rounds = [[3, 1], [2, 5]]
        for n, scores in enumerate(rounds):
            n += 1
            last = scores.pop()
            print(n, last)
        """,
    )

    write_file(
      "a.csv",
      """
        student,puzzle,order
        Ana,report-7e96db,D E A F B C
        Ana,game-b036e4,B D E A F G C
        Ana,records-217a2e,E F A C D B
        Ana,rounds-b5252e,B C A D E
        """,
    )

    expect run_command("points a.csv report.py game.py records.py rounds.py") == CommandResult {
      stdout: """
        student,puzzle,mark,points,out_of,hint
        Ana,report-7e96db,correct,6,6,
        Ana,game-b036e4,correct,7,7,
        Ana,records-217a2e,correct,6,6,
        Ana,rounds-b5252e,correct,5,5,

        """,
    }

    expect run_command("check report.py game.py records.py rounds.py") == CommandResult {
      stdout: """
        Solution    Lines  Answers  Difficulty
        report.py       6        2  medium
        game.py         7        6  medium
        records.py      6        3  easy
        rounds.py       5        2  easy

        """,
    }
  })
}

test "a list that came twice with a number is still one list" with scenarios {
  with_examples(() => {
    write_file(
      "bag.py",
      """
        def new_game():
            bag = []
            return 100, bag, bag
        health, mine, yours = new_game()
        mine += ["key"]
        yours += ["map"]
        print(health, mine)
        """,
    )

    expect run_command("check bag.py").stdout.ends_with("bag.py        7        1  medium\n")
  })
}

test "lists are followed through calls, loops and containers" with scenarios {
  with_examples(() => {
    write_file("shelf.py", shelf)
    write_file(
      "groups.py",
      """
        groups = \{}
        for word in ["ant", "ape", "bee"]:
            groups.setdefault(word[0], []).append(word)
        for initial, words in groups.items():
            title = initial.upper()
            last = words.pop()
            print(title, last)
        """,
    )

    write_file(
      "piles.py",
      """
        piles = ([1, 2], [3])
        left, right = piles
        top = left.pop()
        size = len(right)
        print(top, size)
        """,
    )

    write_file(
      "show.py",
      """
        def show(record):
            name, marks = record
            title = name.upper()
            last = marks.pop()
            print(title, last)
        show(("Ann", [1, 2]))
        """,
    )

    write_file(
      "rounds.py",
      """
        first = [1]
        row = first
        for n in range(2):
            row.append(n)
            size = len(first)
            row = [size]
        print(first, row)
        """,
    )

    expect run_command("check shelf.py groups.py piles.py show.py rounds.py") == CommandResult {
      stdout: """
        Solution   Lines  Answers  Difficulty
        shelf.py       8       14  medium
        groups.py      7        2  medium
        piles.py       5        2  easy
        show.py        6        1  medium
        rounds.py      7        1  medium

        """,
    }
  })
}

const sieve = "prime = [True] * 20\nprime[0] = False\nprime[1] = False\nprint(prime)\n"

test "assignments to different items of a list may be swapped" with scenarios {
  with_examples(() => {
    write_file("sieve.py", sieve)
    write_file("a.csv", "student,puzzle,order\ns1,sieve-0c6a91,D A C B\ns2,sieve-0c6a91,D C B A\n")
    expect run_command("mark a.csv sieve.py") == CommandResult {
      stdout: """
        student,puzzle,mark,hint
        s1,sieve-0c6a91,correct,
        s2,sieve-0c6a91,wrong,Line B uses what's in prime before line A has changed it.

        """,
    }

    write_file(
      "fib.py",
      """
        def fib(n):
            table = [0] * (n + 1)
            table[0] = 1
            table[1] = 1
            for i in range(2, n + 1):
                table[i] = table[i - 1] + table[i - 2]
            return table[n]
        print(fib(8))
        """,
    )

    write_file("same.py", "t = [0, 0]\nt[0] = 1\nt[0] = 2\nprint(t)\n")
    write_file("last.py", "t = [0]\nt[0] = 1\nt[-1] = 2\nprint(t)\n")
    write_file("chain.py", "t = [0, 0]\nt[0] = 1\nt[1] = t[0] + 1\nprint(t)\n")
    expect run_command("check sieve.py fib.py same.py last.py chain.py") == CommandResult {
      stdout: """
        Solution  Lines  Answers  Difficulty
        sieve.py      4        2  easy
        fib.py        8        2  medium
        same.py       4        1  easy
        last.py       4        1  easy
        chain.py      4        1  easy

        """,
    }

    expect run_command("key sieve.py").stdout.contains("  prime[0]\n")
  })
}

test "a dict's items may be swapped, unless the order of its keys could show" with scenarios {
  with_examples(() => {
    start = "prices = \{}\nprices[\"tea\"] = 2\nprices[\"cake\"] = 3\n"
    total = `print(prices["tea"] + prices.get("jam"), len(prices))`
    write_file("prices.py", start + "prices[\"jam\"] = 4\n" + total)
    write_file("menu.py", start + "print(prices)\n")
    write_file("memo.py", "memo = \{}\nmemo[0] = 1\nmemo[1] = 1\nfor n in memo:\n    print(n)\n")
    expect run_command("check prices.py menu.py memo.py") == CommandResult {
      stdout: """
        Solution   Lines  Answers  Difficulty
        prices.py      5        6  easy
        menu.py        4        1  easy
        memo.py        5        1  easy

        """,
    }

    expect run_command("key prices.py").stdout.contains("  prices[\"tea\"]\n")
  })
}

const area = "def area(side):\n    assert side > 0\n    return side * side\n"

test "a function's assert or raise doesn't tie two assignments together" with scenarios {
  with_examples(() => {
    write_file("sieve.py", sieve)
    write_file("area.py", area + "a = area(1)\nb = area(2)\nprint(a + b)\n")
    write_file(
      "a.csv",
      "student,puzzle,order\ns3,area-2322e2,E C F A D B\ns4,area-2322e2,E C F D B A\n",
    )

    expect run_command("mark a.csv sieve.py area.py") == CommandResult {
      stdout: """
        student,puzzle,mark,hint
        s3,area-2322e2,correct,
        s4,area-2322e2,wrong,b is used before it has a value. Look at line B.

        """,
    }

    write_file(
      "edge.py",
      """
        def area(side):
            if side < 0:
                raise ValueError("negative")
            return side * side
        w = int(input())
        a = area(w)
        edge = 4 * w
        print(a, edge)
        """,
    )

    write_file("ask.py", area + "a = area(1)\nname = input(\"Name? \")\nprint(name, a)\n")
    loud = area.replace("    return", "    print(side)\n    return")
    write_file("loud.py", loud + "a = area(1)\nb = area(2)\nprint(a + b)\n")
    expect run_command("check area.py edge.py ask.py loud.py") == CommandResult {
      stdout: """
        Solution  Lines  Answers  Difficulty
        area.py       6        2  medium
        edge.py       8        5  medium
        ask.py        6        1  medium
        loud.py       7        1  medium

        """,
    }

    expect run_command("key area.py").stdout.contains("  (may raise an error), a\n")
  })
}
