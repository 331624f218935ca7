// The move sheet in the crew's words, for the screen, paper and a spreadsheet.
import csv
import fields
import ./block { string_name }
import ./panels { Survey }
import ./sheet { Move }

pub data Line {
  number: Int,
  string: Text,
  job: Text,
  panel: Text,
  from: Text,
  to: Text,
  meters: Int,
}

pub Line is fields.Fields

pub fn lines_of(survey: Survey, moves: [Move]) -> List<Line> {
  // The order is what makes the sheet safe, so each move has one line, in its turn.
  claim result.size == moves.size
  claim every i, line in result {
    line.number == i + 1 and line.from == moves[i].from.label() and line.to == moves[i].to.label()
  }

  // A line names the string that its panel goes into, or else the one that it leaves, if any.
  claim every i, line in result {
    line.string == match (moves[i].from, moves[i].to) {
      (_, :rack(slot)) | (:rack(slot), _) => string_name(block.string_of(slot))
      else => ""
    }
  }

  // The crew is never told to scrap a panel that's going anywhere else.
  claim every i, line in result { (line.job == "Scrap") == (moves[i].to == :scrap) }

  List.filled_by(moves.size, i => Line {
    number: i + 1,
    string: moves[i].string().map(string_name) else "",
    job: moves[i].job().label,
    panel: panels.describe(survey, moves[i].panel),
    from: moves[i].from.label(),
    to: moves[i].to.label(),
    meters: moves[i].meters(),
  })
}

pub fn to_csv(lines: [Line]) -> Text {
  var writer = csv.Writer.for_people(',')
  writer.write_row(["No.", "String", "Job", "Panel", "From", "To", "Meters"])
  for line in lines {
    writer.write_row([
      "{line.number}",
      line.string,
      line.job,
      line.panel,
      line.from,
      line.to,
      "{line.meters}",
    ])
  }

  writer.take_text()
}
