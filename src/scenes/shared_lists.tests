// Which lines meet the same list, when a name is reused or a container mixes lists with numbers.
import server/scenarios { CommandResult, run_command, write_file }
import ../main { shelf, with_examples }

test "a name that's reused for a new list costs no credit" with scenarios {
  with_examples(() => {
    write_file(
      "spread.py",
      """
        nums = map(int, input().split())
        nums = list(nums)
        low = min(nums)
        high = max(nums)
        print(high - low)
        """,
    )

    write_file(
      "drop.py",
      """
        def drop_lowest(scores):
            scores = sorted(scores)
            scores.pop(0)
            return scores
        marks = [70, 90, 80]
        best = drop_lowest(marks)
        count = len(marks)
        print(best, count)
        """,
    )

    write_file(
      "a.csv",
      "student,puzzle,order\nAna,spread-84fc10,E C D A B\nAna,drop-c827a6,F H C G E D A B\n",
    )

    expect run_command("points a.csv spread.py drop.py") == CommandResult {
      stdout: """
        student,puzzle,mark,points,out_of,hint
        Ana,spread-84fc10,correct,5,5,
        Ana,drop-c827a6,correct,8,8,

        """,
    }

    expect run_command("check spread.py drop.py") == CommandResult {
      stdout: """
        Solution   Lines  Answers  Difficulty
        spread.py      5        2  easy
        drop.py        8        5  medium

        """,
    }
  })
}

test "a line that may still meet a name's old value keeps its order" with scenarios {
  with_examples(() => {
    write_file(
      "maybe.py",
      """
        nums = map(int, input().split())
        if input() == "y":
            nums = list(nums)
        total = sum(nums)
        count = len(list(nums))
        print(total, count)
        """,
    )

    write_file(
      "kept.py",
      """
        def drop_first(scores):
            kept = scores
            scores = sorted(scores)
            kept.pop(0)
            return scores
        marks = [70, 90, 80]
        best = drop_first(marks)
        count = len(marks)
        print(best, count)
        """,
    )

    write_file(
      "trim.py",
      """
        def trim(rows):
            rows = list(rows)
            rows[0].pop()
            return rows
        grid = [[1, 2], [3, 4]]
        short = trim(grid)
        width = len(grid[0])
        print(short, width)
        """,
    )

    expect run_command("check maybe.py kept.py trim.py") == CommandResult {
      stdout: """
        Solution  Lines  Answers  Difficulty
        maybe.py      6        1  medium
        kept.py       9        2  medium
        trim.py       8        2  medium

        """,
    }
  })
}

test "a string or a number that came with a list isn't taken for it" with scenarios {
  with_examples(() => {
    write_file(
      "report.py",
      """
        def report(name: str, marks: list[int]):
            title = name.upper()
            last = marks.pop()
            print(title, last)
        for name, marks in \{"Ana": [70, 90]}.items():
            report(name, marks)
        """,
    )

    write_file(
      "game.py",
      """
        def new_game() -> tuple[int, int, list[str]]:
            return 100, 0, []
        health, score, items = new_game()
        damage = int(input())
        health -= damage
        score += damage
        print(health, score, items)
        """,
    )

    write_file(
      "records.py",
      """
        students = [("Ann", [1, 2]), ("Bo", [3])]
        for name, marks in students:
            label = name
            label += ":"
            n = len(marks)
            print(label, n)
        """,
    )

    write_file(
      "rounds.py",
      """
        rounds = [[3, 1], [2, 5]]
        for n, scores in enumerate(rounds):
            n += 1
            last = scores.pop()
            print(n, last)
        """,
    )

    write_file(
      "a.csv",
      """
        student,puzzle,order
        Ana,report-7e96db,D E A F B C
        Ana,game-b036e4,B D E A F G C
        Ana,records-217a2e,E F A C D B
        Ana,rounds-b5252e,B C A D E
        """,
    )

    expect run_command("points a.csv report.py game.py records.py rounds.py") == CommandResult {
      stdout: """
        student,puzzle,mark,points,out_of,hint
        Ana,report-7e96db,correct,6,6,
        Ana,game-b036e4,correct,7,7,
        Ana,records-217a2e,correct,6,6,
        Ana,rounds-b5252e,correct,5,5,

        """,
    }

    expect run_command("check report.py game.py records.py rounds.py") == CommandResult {
      stdout: """
        Solution    Lines  Answers  Difficulty
        report.py       6        2  medium
        game.py         7        6  medium
        records.py      6        3  easy
        rounds.py       5        2  easy

        """,
    }
  })
}

test "a list that came twice with a number is still one list" with scenarios {
  with_examples(() => {
    write_file(
      "bag.py",
      """
        def new_game():
            bag = []
            return 100, bag, bag
        health, mine, yours = new_game()
        mine += ["key"]
        yours += ["map"]
        print(health, mine)
        """,
    )

    expect run_command("check bag.py").stdout.ends_with("bag.py        7        1  medium\n")
  })
}

test "lists are followed through calls, loops and containers" with scenarios {
  with_examples(() => {
    write_file("shelf.py", shelf)
    write_file(
      "groups.py",
      """
        groups = \{}
        for word in ["ant", "ape", "bee"]:
            groups.setdefault(word[0], []).append(word)
        for initial, words in groups.items():
            title = initial.upper()
            last = words.pop()
            print(title, last)
        """,
    )

    write_file(
      "piles.py",
      """
        piles = ([1, 2], [3])
        left, right = piles
        top = left.pop()
        size = len(right)
        print(top, size)
        """,
    )

    write_file(
      "show.py",
      """
        def show(record):
            name, marks = record
            title = name.upper()
            last = marks.pop()
            print(title, last)
        show(("Ann", [1, 2]))
        """,
    )

    write_file(
      "rounds.py",
      """
        first = [1]
        row = first
        for n in range(2):
            row.append(n)
            size = len(first)
            row = [size]
        print(first, row)
        """,
    )

    expect run_command("check shelf.py groups.py piles.py show.py rounds.py") == CommandResult {
      stdout: """
        Solution   Lines  Answers  Difficulty
        shelf.py       8       14  medium
        groups.py      7        2  medium
        piles.py       5        2  easy
        show.py        6        1  medium
        rounds.py      7        1  medium

        """,
    }
  })
}
