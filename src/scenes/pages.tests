// What `check`, `worksheet` and `key` print.
import server/scenarios { CommandResult, run_command, write_file }
import ../main { dice, shelf, with_examples }

test "check shows which puzzles have many answers" with scenarios {
  with_examples(() => {
    expect run_command("check average.py evens.py week1/receipt.py") == CommandResult {
      stdout: """
        Solution          Lines  Answers  Difficulty
        average.py            5        2  easy
        evens.py             12        2  hard
        week1/receipt.py      6       40  easy        many answers

        """,
    }
  })
}

test "the worksheet has the task and the scrambled lines" with scenarios {
  with_examples(() => {
    expect run_command("worksheet average.py") == CommandResult {
      stdout: """
        Name: ______________________________

        Put each program's lines back in order, and write their letters in that order.
        Use every line once. The indentation is already right. More than one order may work.

        Puzzle average-42bf64 (easy)
        Print the average of the scores.

          A |  total = 0
          B |      total += score
          C |  for score in scores:
          D |  print(f"Average: \{total / len(scores):.1f}")
          E |  scores = [72, 88, 95]

        Order: ___ ___ ___ ___ ___

        """,
    }

    expect run_command("worksheet week1/receipt.py").stdout.contains("Puzzle receipt-eaae1f ")
    expect not run_command("worksheet average.py --seed 1").stdout.contains("42bf64")
  })
}

test "the task keeps its layout, and reads as it does in Python" with scenarios {
  with_examples(() => {
    task = "'''\\\nPrint this \\'tree\\':\n\n    *\n   ***\n  *****\n  '''\n"
    write_file("tree.py", task + "a = 1\nprint(a)\n")
    page = run_command("worksheet tree.py").stdout
    expect page.contains("(easy)\nPrint this 'tree':\n\n  *\n ***\n*****\n\n  A |")
  })
}

test "a line that spans rows is joined, and a broken solution is left out" with scenarios {
  with_examples(() => {
    write_file("path.py", "name = \"Ana\"\n\nprint(\"C:\\Users\", name)\n")
    write_file(
      "menu.py",
      """
        \"\"\"Print the menu, like this:

            tea 2

        Use one row for each item.
        \"\"\"
        # The prices are in pounds.
        prices = \{
        \t"tea": 2,  # a pot
        \t"cake": 3,
        }
        for name, price in prices.items():
        \t\"\"\"One row.\"\"\"
        \tprint(name,\tprice)
        """,
    )

    done = run_command("worksheet path.py menu.py")
    expect done.exit_code == 1
    expect done.stderr.starts_with("puzzles: path.py, line 3: Python can't compile this: ")
    expect done.stdout == """
      Name: ______________________________

      Put each program's lines back in order, and write their letters in that order.
      Use every line once. The indentation is already right. More than one order may work.

      Puzzle menu-4f0330 (easy)
      Print the menu, like this:

          tea 2

      Use one row for each item.

        A |  for name, price in prices.items():
        B |  prices = \{"tea": 2, "cake": 3,}
        C |      print(name, price)

      Order: ___ ___ ___

      """
  })
}

test "the key has an answer, and what each line reads and changes" with scenarios {
  with_examples(() => {
    expect run_command("key average.py") == CommandResult {
      stdout: """
        Puzzle average-42bf64 (easy)
        Order: E A C B D
        Orders that work: 2

           Line                                          Reads          Changes
        E  scores = [72, 88, 95]                                        scores
        A  total = 0                                                    total
        C  for score in scores:                          scores         score
        B      total += score                            total, score   total
        D  print(f"Average: \{total / len(scores):.1f}")  total, scores  (the screen)

        """,
    }

    expect run_command("key evens.py").stdout
      .contains("odds, odds[...], n                  odds[...]\n")
  })
}

test "the key shows draws, checks, earlier output and what a call changes" with scenarios {
  with_examples(() => {
    write_file("dice.py", dice)
    write_file("shelf.py", shelf)
    expect run_command("key dice.py shelf.py") == CommandResult {
      stdout: """
        Puzzle dice-d92aef (medium)
        Order: F C K A I B G D E H J
        Orders that work: 65

           Line                            Reads                           Changes
        F  import random                                                   random
        C  def share(total, people):                                       share
        K      assert people > 0           people                          (what runs next)
        A      return total // people      total, people                   (what runs next)
        I  random.seed(4)                  random                          (random numbers)
        B  pot = random.randint(10, 20)    random                          (random numbers), pot
        G  players = random.randint(2, 4)  random                          (random numbers), players
        D  print("Sharing")                                                (the screen)
        E  each = share(pot, players)      pot, players, share             (may raise an error), each
        H  left = pot % players            pot, players, (earlier output)  left
        J  print(each, left)               each, left                      (the screen)

        Puzzle shelf-15c05c (medium)
        Order: A H D F B G C E
        Orders that work: 14

           Line                    Reads                       Changes
        A  def restock(item):                                  restock
        H      stock.append(item)  stock, stock[...], item     stock[...]
        D  stock = ["tea"]                                     stock
        F  spare = stock           stock                       spare
        B  stock = sorted(stock)   stock                       stock
        G  restock("jam")          restock, stock, stock[...]  stock[...]
        C  count = len(spare)      spare                       count
        E  print(stock, count)     stock, stock[...], count    (the screen)

        """,
    }
  })
}
