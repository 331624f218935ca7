// Reads the move sheet's lines back, from the screen or from a download.
import csv
import test_tabs { BrowserTab, css }

pub data Line {
  number: Text,
  string: Text,
  job: Text,
  panel: Text,
  from: Text,
  to: Text,
  meters: Text,
}

// The panel's label without its rating, such as "P003".
pub fn Line.serial(self) -> Text { @panel.cut(',').0 }

pub fn Line.text(self) -> Text {
  "{@number}|{@string}|{@job}|{@panel}|{@from}|{@to}|{@meters}"
}

// The sheet has to be open, on paper or in a window that's wide enough for the Job column.
pub fn shown_lines(tab: BrowserTab) -> List<Line> {
  tab.texts(css(".lines td")).chunks(7).map(cells => line_of(cells))
}

pub fn lines_in_csv(text: Str) -> List<Line> {
  rows = csv.rows(text, ',')
  expect rows[0] == ["No.", "String", "Job", "Panel", "From", "To", "Meters"]
  rows[1..].map(cells => line_of(cells))
}

fn line_of(cells: [Text]) -> Line {
  [number, string, job, panel, from, to, meters] = cells else panic("a line has seven cells")
  Line { number, string, job, panel, from, to, meters }
}
