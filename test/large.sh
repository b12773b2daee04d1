#!/bin/sh
# Runs each command on far more than a teacher would give it.
set -eu

python3 - <<'PYTHON'
with open("long.py", "w") as file:
    file.write("v0 = [0]\n" + "".join(f"v{i} = v{i - 1} + [{i}]\nprint(v{i})\n" for i in range(1, 1000)))
with open("copies.py", "w") as file:
    file.write("a = 0\n" + "a += 1\nprint(a)\n" * 1000)
with open("short.py", "w") as file:
    file.write("".join(f"print({i})\n" for i in range(20)))
with open("updates.py", "w") as file:
    body = "".join(f"    v{i} = p[0][0]\n    v{i} += p[0][1]\n" for i in range(1000))
    file.write("def f(p):\n" + body + "rows = [" + "[1, 2], " * 1000 + "]\nrows.reverse()\nf(rows)\n")
with open("items.py", "w") as file:
    file.write("t = {}\n" + "".join(f"t[{i}] = {i}\n" for i in range(2000)) + "print(len(t))\n")
with open("checks.py", "w") as file:
    body = "".join(f"a{i} = f(n)\nb{i} = 1 / n\n" for i in range(1000))
    file.write("def f(n):\n    assert n\nn = int(input())\n" + body)
with open("reused.py", "w") as file:
    file.write("a = [0]\n" + "for x in a:\n    if x:\n        a = a + [x]\n" * 600 + "print(a)\n")
with open("records.py", "w") as file:
    file.write("rows = [" + "('a', [1]), " * 3000 + "]\nfor name, marks in rows:\n")
    file.write("    title = name.upper()\n    last = marks.pop()\n    print(title, last)\n")
with open("branches.py", "w") as file:
    file.write("a = 1\nif a:\n    print(a)\n" + "elif a:\n    print(a)\n" * 2980)
with open("thirty.py", "w") as file:
    file.write("".join(f"{name} = 1\n" for name in "abcdefg"))
    file.write("".join(f"print(a, b, c, d, e, f, g, {i})\n" for i in range(23)))
with open("floating.py", "w") as file:
    file.write("a = 0\n" + "".join(f"print({i})\n" for i in range(1999)))
with open("same.py", "w") as file:
    file.write("a = 0\nprint(0)\n" + "print(a)\n" * 1998)
with open("chain.py", "w") as file:
    file.write("a = 1" + " + 1" * 50_000)
PYTHON

"$PROGRAM" check long.py copies.py updates.py items.py checks.py reused.py records.py > overview
grep -q '^long.py  *1999  *over 10,000  *hard  *many answers$' overview
grep -q '^updates.py  *2004  *over 10,000  *hard  *many answers$' overview
grep -q '^items.py  *2002  *over 10,000  *hard  *many answers$' overview
grep -q '^checks.py  *2003  *over 10,000  *hard  *many answers$' overview
grep -q '^copies.py  *2001  *1  *hard$' overview
grep -q '^reused.py  *1802  *1  *hard$' overview
grep -q '^records.py  *5  *2  *easy$' overview

"$PROGRAM" worksheet long.py copies.py > worksheet
test "$(grep -c ' |  ' worksheet)" = 4000

# Each gets as long a head start as leaves it unsolved. The last three lines of copies.py are
# printed in a right order, and the last lines of same.py are all alike.
timeout 20 "$PROGRAM" worksheet --start 5000 copies.py items.py same.py > worksheet 2> warnings
test "$(awk '/^Order:/ { printf "%d ", gsub(/___/, "") }' worksheet)" = "4 2 1999 "
test "$(grep -c 'more would solve it' warnings)" = 3

# Prints a row with the key's own answer to a solution.
answer_to() {
  "$PROGRAM" key "$1" | awk 'NR == 1 { code = $2 } NR == 2 { print "Ana," code "," substr($0, 8) }'
}

{
  echo student,puzzle,order
  answer_to long.py
  answer_to copies.py
  answer_to items.py | tr ' ' ,
  answer_to short.py | awk '{ for (i = 0; i < 20000; i++) print }'
} > answers.csv
"$PROGRAM" mark answers.csv long.py copies.py items.py short.py > marks
test "$(grep -c ',correct,$' marks)" = 20003

"$PROGRAM" summary answers.csv long.py copies.py items.py short.py > summary 2> warnings
test "$(grep -c '^[^,]*,1,1,' summary)" = 4
test "$(grep -c 'all or nothing' warnings)" = 2

# 300 students each put the last line first, in a puzzle of 30 lines with 5,040 right orders.
{
  echo student,puzzle,order
  answer_to thirty.py | sed -E 's/^Ana(,.*,)(.*) (.*)$/\1\3 \2/' \
    | awk '{ for (i = 0; i < 300; i++) print "s" i $0 }'
} > class.csv
"$PROGRAM" check thirty.py | grep -q '^thirty.py  *30  *5,040 '
timeout 10 "$PROGRAM" points class.csv thirty.py > points
timeout 10 "$PROGRAM" gradebook class.csv thirty.py > gradebook
timeout 10 "$PROGRAM" summary class.csv thirty.py > summary
test "$(grep -c ',wrong,28,30,' points)" = 300
test "$(grep -c ',28,28,30$' gradebook)" = 300
grep -q ',300,0,28.0,30,.*,300$' summary

# Two long puzzles' answers lack their last line, and one answer has a million letters too many.
{
  echo student,puzzle,order
  answer_to copies.py | sed 's/ [A-Z]*$//'
  answer_to floating.py | sed 's/ [A-Z]*$//'
  answer_to thirty.py | awk '{ printf "%s", $0; for (i = 0; i < 1e6; i++) printf " A"; print "" }'
} > class.csv
"$PROGRAM" gradebook class.csv copies.py floating.py thirty.py > gradebook
grep -q '^Ana,1999,1998,0,3997,4031$' gradebook

code=0
"$PROGRAM" check chain.py branches.py > overview 2> complaint || code=$?
test "$code" = 1
grep -q 'chain.py, line 1: the expression is nested too deeply' complaint
grep -q 'branches.py, line 1: .* the file is nested too deeply' complaint
