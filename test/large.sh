#!/bin/sh
# Runs each command on far more than a teacher would give it.
set -eu

python3 - <<'PYTHON'
with open("long.py", "w") as file:
    file.write("v0 = [0]\n" + "".join(f"v{i} = v{i - 1} + [{i}]\nprint(v{i})\n" for i in range(1, 1000)))
with open("copies.py", "w") as file:
    file.write("a = 0\n" + "a += 1\nprint(a)\n" * 1000)
with open("short.py", "w") as file:
    file.write("".join(f"print({i})\n" for i in range(20)))
with open("updates.py", "w") as file:
    body = "".join(f"    v{i} = p[0][0]\n    v{i} += p[0][1]\n" for i in range(1000))
    file.write("def f(p):\n" + body + "rows = [" + "[1, 2], " * 1000 + "]\nrows.reverse()\nf(rows)\n")
with open("items.py", "w") as file:
    file.write("t = {}\n" + "".join(f"t[{i}] = {i}\n" for i in range(2000)) + "print(len(t))\n")
with open("checks.py", "w") as file:
    body = "".join(f"a{i} = f(n)\nb{i} = 1 / n\n" for i in range(1000))
    file.write("def f(n):\n    assert n\nn = int(input())\n" + body)
with open("branches.py", "w") as file:
    file.write("a = 1\nif a:\n    print(a)\n" + "elif a:\n    print(a)\n" * 2980)
with open("chain.py", "w") as file:
    file.write("a = 1" + " + 1" * 50_000)
PYTHON

"$PROGRAM" check long.py copies.py updates.py items.py checks.py > overview
grep -q '^long.py  *1999  *over 10,000  *hard  *many answers$' overview
grep -q '^updates.py  *2004  *over 10,000  *hard  *many answers$' overview
grep -q '^items.py  *2002  *over 10,000  *hard  *many answers$' overview
grep -q '^checks.py  *2003  *over 10,000  *hard  *many answers$' overview
grep -q '^copies.py  *2001  *1  *hard$' overview

"$PROGRAM" worksheet long.py copies.py > worksheet
test "$(grep -c ' |  ' worksheet)" = 4000

# Prints a row with the key's own answer to a solution.
answer_to() {
  "$PROGRAM" key "$1" | awk 'NR == 1 { code = $2 } NR == 2 { print "Ana," code "," substr($0, 8) }'
}

{
  echo student,puzzle,order
  answer_to long.py
  answer_to copies.py
  answer_to items.py | tr ' ' ,
  answer_to short.py | awk '{ for (i = 0; i < 20000; i++) print }'
} > answers.csv
"$PROGRAM" mark answers.csv long.py copies.py items.py short.py > marks
test "$(grep -c ',correct,$' marks)" = 20003

code=0
"$PROGRAM" check chain.py branches.py > overview 2> complaint || code=$?
test "$code" = 1
grep -q 'chain.py, line 1: the expression is nested too deeply' complaint
grep -q 'branches.py, line 1: .* the file is nested too deeply' complaint
