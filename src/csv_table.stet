// CSV that's safe to show in a terminal and to open in a spreadsheet, whatever its cells hold.
import csv
import printf

pub type Table { writer: csv.Writer }

pub fn Table.new(headings: [Text]) -> Table {
  var table = Table { writer: csv.Writer.for_people(',', line_ending: :lf) }
  table.add(headings)
  table
}

pub fn Table.add(edit self, cells: [Text]) {
  for cell in cells { @writer.write_cell(printf.replace_control_chars(cell)) }
  @writer.end_row()
}

pub fn Table.take_text(edit self) -> Text { @writer.take_text() }

pub fn cell_for(number: Size?) -> Text {
  if number is some(known) { "{known}" } else { "" }
}
