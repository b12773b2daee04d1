// Assignments that may be swapped though they share a container, or a called function's check.
import server/scenarios { CommandResult, run_command, write_file }
import ../main { with_examples }

const sieve = "prime = [True] * 20\nprime[0] = False\nprime[1] = False\nprint(prime)\n"

test "assignments to different items of a list may be swapped" with scenarios {
  with_examples(() => {
    write_file("sieve.py", sieve)
    write_file("a.csv", "student,puzzle,order\ns1,sieve-0c6a91,D A C B\ns2,sieve-0c6a91,D C B A\n")
    expect run_command("mark a.csv sieve.py") == CommandResult {
      stdout: """
        student,puzzle,mark,hint
        s1,sieve-0c6a91,correct,
        s2,sieve-0c6a91,wrong,Line B uses what's in prime before line A has changed it.

        """,
    }

    write_file(
      "fib.py",
      """
        def fib(n):
            table = [0] * (n + 1)
            table[0] = 1
            table[1] = 1
            for i in range(2, n + 1):
                table[i] = table[i - 1] + table[i - 2]
            return table[n]
        print(fib(8))
        """,
    )

    write_file("same.py", "t = [0, 0]\nt[0] = 1\nt[0] = 2\nprint(t)\n")
    write_file("last.py", "t = [0]\nt[0] = 1\nt[-1] = 2\nprint(t)\n")
    write_file("chain.py", "t = [0, 0]\nt[0] = 1\nt[1] = t[0] + 1\nprint(t)\n")
    expect run_command("check sieve.py fib.py same.py last.py chain.py") == CommandResult {
      stdout: """
        Solution  Lines  Answers  Difficulty
        sieve.py      4        2  easy
        fib.py        8        2  medium
        same.py       4        1  easy
        last.py       4        1  easy
        chain.py      4        1  easy

        """,
    }

    expect run_command("key sieve.py").stdout.contains("  prime[0]\n")
  })
}

test "a dict's items may be swapped, unless the order of its keys could show" with scenarios {
  with_examples(() => {
    start = "prices = \{}\nprices[\"tea\"] = 2\nprices[\"cake\"] = 3\n"
    total = `print(prices["tea"] + prices.get("jam"), len(prices))`
    write_file("prices.py", start + "prices[\"jam\"] = 4\n" + total)
    write_file("menu.py", start + "print(prices)\n")
    write_file("memo.py", "memo = \{}\nmemo[0] = 1\nmemo[1] = 1\nfor n in memo:\n    print(n)\n")
    expect run_command("check prices.py menu.py memo.py") == CommandResult {
      stdout: """
        Solution   Lines  Answers  Difficulty
        prices.py      5        6  easy
        menu.py        4        1  easy
        memo.py        5        1  easy

        """,
    }

    expect run_command("key prices.py").stdout.contains("  prices[\"tea\"]\n")
  })
}

const area = "def area(side):\n    assert side > 0\n    return side * side\n"

test "a function's assert or raise doesn't tie two assignments together" with scenarios {
  with_examples(() => {
    write_file("sieve.py", sieve)
    write_file("area.py", area + "a = area(1)\nb = area(2)\nprint(a + b)\n")
    write_file(
      "a.csv",
      "student,puzzle,order\ns3,area-2322e2,E C F A D B\ns4,area-2322e2,E C F D B A\n",
    )

    expect run_command("mark a.csv sieve.py area.py") == CommandResult {
      stdout: """
        student,puzzle,mark,hint
        s3,area-2322e2,correct,
        s4,area-2322e2,wrong,b is used before it has a value. Look at line B.

        """,
    }

    write_file(
      "edge.py",
      """
        def area(side):
            if side < 0:
                raise ValueError("negative")
            return side * side
        w = int(input())
        a = area(w)
        edge = 4 * w
        print(a, edge)
        """,
    )

    write_file("ask.py", area + "a = area(1)\nname = input(\"Name? \")\nprint(name, a)\n")
    loud = area.replace("    return", "    print(side)\n    return")
    write_file("loud.py", loud + "a = area(1)\nb = area(2)\nprint(a + b)\n")
    expect run_command("check area.py edge.py ask.py loud.py") == CommandResult {
      stdout: """
        Solution  Lines  Answers  Difficulty
        area.py       6        2  medium
        edge.py       8        5  medium
        ask.py        6        1  medium
        loud.py       7        1  medium

        """,
    }

    expect run_command("key area.py").stdout.contains("  (may raise an error), a\n")
  })
}
