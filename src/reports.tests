import ./helpers { exercise_of }
import ./refusal { Refusal }

// The worksheet leaves out these invisible marks, which Hebrew and Arabic text often has.
fn is_left_out(char: Char) -> Bool { char is '\u{61c}' | '\u{200e}' | '\u{200f}' }

fn plain_worksheet(exercise: Exercise) -> Text {
  var warnings = List<Text>()
  worksheet([exercise], 0, edit warnings)
}

// Whether the worksheet and the key both have this line just as it's written.
fn is_handed_out(line: Str) -> Bool {
  exercise = exercise_of("a = 1\n{line}")
  shown = line.char_list().filter(char => not is_left_out(char)).map(char => "{char}").join("")
  plain_worksheet(exercise).contains("|  {shown}\n")
    and answer_key([exercise]).contains("  {shown}  ")
}

fn all_chars() -> List<Char> {
  List.filled_by(0x11_0000, code => code).filter_map(code => Char.of(u32(code)))
}

test "a line is refused if it would be printed with a character replaced" {
  (start, end) = each(("print(a, '", "')"), ("print(a, r'''", "''')"), ("print(f'\{a}", "')"))
  for char in all_chars().filter(char => char.is_unsafe_to_print() and not is_left_out(char)) {
    expect is_handed_out("{start}{char}{end}") fails Refusal { row: 2, .. }
  }
}

test "every other character is handed out as it's written" {
  others = all_chars().filter(char => not char.is_unsafe_to_print() or is_left_out(char))
  text = others.map(char => "{char}").join("").replace("\\", "").replace("'", "")
  expect is_handed_out("print(a, '{text}')")
}

test "comments, docstrings and spacing may have tabs" {
  source = "'''Say\tit.'''\ndef f():\t#\tone\n\t'Two\twords.'\n\tprint(1,\t2)\nf()"
  page = plain_worksheet(exercise_of(source))
  expect page.contains("|      print(1, 2)\n") and not page.contains("\u{fffd}")
}
