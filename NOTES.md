# Notes

## Open questions
- **Is an order right if it only happens to behave the same?** Two updates of one total, or two
  `elif` branches that exclude each other, could be swapped without harm. The spec accepts orders
  that preserve dependencies, so these are marked wrong.
- **Do students choose the indentation?** The spec only speaks of order, so each line is handed out
  with its indentation.

## Rules that must always hold
1. An order that reads a variable too early, changes which value a line sees, or rearranges printed
   output is never accepted.
2. A student who swaps two independent assignments gets full credit.
3. No puzzle is handed out already solved, in the teacher's order or in any other that works.
4. The count that the teacher sees is the number of different programs that get full credit.
5. When a solution uses something that the analysis can't follow, the teacher is told which line and
   why, and no puzzle is made from it.
6. A solution is never run, and no token is used unless the source has it at that position.
7. An answer is never marked against a puzzle other than the one that the student was given.
