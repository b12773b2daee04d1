// These tests run the real main, and the real Python, on a simulated machine. This file has the
// command line, and what the others share. They're in scenes/, with a file for each subject.
import server/scenarios { CommandResult, run_command, write_file }

pub const average: [u8] = embed "../examples/average.py"
const evens: [u8] = embed "../examples/evens.py"
const receipt: [u8] = embed "../examples/receipt.py"
pub const class_answers: [u8] = embed "../examples/answers.csv"

pub fn with_examples(scene: fn()) {
  scenarios.run(
    main,
    autostart: false,
    files: [("average.py", average), ("evens.py", evens), ("week1/receipt.py", receipt)],
    scene,
  )
}

pub fn code_of(file: Str) -> Text {
  run_command("key {file}").stdout.words().get(1) else panic("it has a heading")
}

// These both get the code n-53a364. They were found by trying thousands of numbers.
pub fn write_two_with_one_code() {
  write_file("n.py", "a = 559\nprint(a)\nprint(0)\n")
  write_file("week1/n.py", "a = 1517\nprint(a)\nprint(0)\n")
}

pub const dice = """
  import random
  def share(total, people):
      assert people > 0
      return total // people
  random.seed(4)
  pot = random.randint(10, 20)
  players = random.randint(2, 4)
  print("Sharing")
  each = share(pot, players)
  left = pot % players
  print(each, left)
  """

pub const shelf = """
  def restock(item):
      stock.append(item)
  stock = ["tea"]
  spare = stock
  stock = sorted(stock)
  restock("jam")
  count = len(spare)
  print(stock, count)
  """

pub const frame = """
  a = 1
  b = 2
  if a < b:
      print("-")
      print(a)
      print("-")
  else:
      print(b)
  print("done")
  """

pub fn unknown_code(line: Int, code: Str) -> Text {
  "puzzles: a.csv, line {line}: no puzzle has the code `{code}`. "
    + "Is it mistyped, or has the solution or the seed changed?\n"
}

pub fn shared_code(line: Int) -> Text {
  "puzzles: a.csv, line {line}: different puzzles have the code `n-53a364`. "
    + "Mark each one's answers separately.\n"
}

test "a missing file or a wrong command line stops everything" with scenarios {
  with_examples(() => {
    expect run_command("check average.py x")
      == CommandResult { exit_code: 2, stderr: "puzzles: \"x\": no such file or folder\n" }
    expect run_command("check").exit_code == 2
    expect run_command("check average.py --seed -1").exit_code == 2
  })
}
