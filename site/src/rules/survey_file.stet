// The survey as a CSV file, with a line for each original as it was found.
import csv
import unicode
import ./block { Place, Slot, row_count, row_length, slot_count }
import ./corrections { read_number, read_watts }
import ./panels { Panel, Survey, most_watts }

const header: List<Text> = ["Row", "Pos", "Watts", "State"]

// Lines count from 1, and blank ones count too.
pub data BadLine { number: Int, fault: Text }

pub fn to_csv(survey: Survey) -> Text {
  var writer = csv.Writer.for_people(',')
  writer.write_row(header)
  for slot in 0..slot_count {
    (row, position) = (block.row_of(slot) + 1, block.column_of(slot) + 1)
    state = if survey[slot].is_broken { "broken" } else { "sound" }
    writer.write_row(["{row}", "{position}", "{survey[slot].watts}", state])
  }

  writer.take_text()
}

// What a file says was found in each position that it lists. It fails at the first bad line.
pub fn from_csv(text: Str) -> Map<Slot, Panel> fails BadLine {
  var listed = Map<Slot, Panel>(), has_header = false, number = 0

  // No good cell has a line break in it, so each line is read by itself.
  for line in (text.strip_prefix("\u{feff}") else text).split('\n') {
    number += 1
    if line.is_blank() { continue }
    if not has_header {
      if not is_header(line) { fail missing_header(number) }
      has_header = true
      continue
    }

    (slot, panel) = read_line(line, number)
    if listed.has(slot) {
      fail BadLine { number, fault: "{Place.rack(slot).label()} is listed twice." }
    }

    listed[slot] = panel
  }

  if not has_header { fail missing_header(1) }
  listed
}

fn missing_header(number: Int) -> BadLine {
  BadLine { number, fault: "The file has to begin with the header {header.join(",")}." }
}

fn is_header(line: Str) -> Bool {
  names = cells_of(line) catch csv.ParseError(_) { return false }
  names.map(name => name.lower_ascii()) == header.map(name => name.lower_ascii())
}

fn cells_of(line: Str) -> List<Text> {
  // A line with more cells is bad whatever they hold, so they needn't all be read.
  var reader = csv.reader(line.strip_suffix("\r") else line, ',')
  reader.max_cells = header.size
  if reader.next() { reader.row.map(cell => unicode.trim(cell)) } else { [] }
}

fn read_line(line: Str, number: Int) -> (Slot, Panel) {
  wrong_size = BadLine { number, fault: "It has to have four cells: {header.join(", ")}." }
  cells = cells_of(line) catch problem {
    if problem.kind == :too_many_cells { fail wrong_size }
    fail BadLine { number, fault: "It isn't CSV, since {problem.kind.message()}." }
  }

  [row_cell, position_cell, watts_cell, state] = cells else fail wrong_size
  row = counted(row_cell, row_count) else fail out_of_range(number, "Row", row_count)
  position = counted(position_cell, row_length) else fail out_of_range(number, "Pos", row_length)
  watts = read_watts(watts_cell) else fail out_of_range(number, "Watts", most_watts)
  is_broken = match state.lower_ascii() {
    "sound" => false
    "broken" => true
    else => fail BadLine { number, fault: "State has to be sound or broken." }
  }

  (Slot((row - 1) * row_length + position - 1), Panel { watts, is_broken })
}

// A whole number from 1 to `last`.
fn counted(cell: Str, last: Int) -> Int? {
  number = try read_number(cell)
  if 1 <= number <= last { number } else { none }
}

fn out_of_range(number: Int, column: Str, last: Int) -> BadLine {
  BadLine { number, fault: "{column} has to be a whole number from 1 to {last}." }
}
