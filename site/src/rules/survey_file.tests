import ./plan { Plan }
import ./storm { StormNumber }

fn fault_in(text: Str) -> Text {
  _ = from_csv(text) catch bad { return "{bad.number}: {bad.fault}" }
  "none"
}

test "a saved file has the originals as found, row by row" {
  var plan = Plan.for_storm(1)
  plan.fill_with_new(0)
  lines = to_csv(plan.survey).lines()
  expect lines.size == 193 and lines[..2] == ["Row,Pos,Watts,State", "1,1,330,sound"]
  expect lines[23] == "1,23,298,broken" and lines[25] == "2,1,332,sound"
  expect lines[192] == "8,24,303,sound"
}

test "loading a saved file brings back exactly its ratings and damage" (
  storms: (StormNumber, StormNumber),
  changes: List<(Slot, Panel)>,
) {
  var saved = Plan.for_storm(storms.0), plan = Plan.for_storm(storms.1)
  saved.correct(:load(Map.of(changes, change => change)))
  plan.correct(:load(from_csv(to_csv(saved.survey))))
  expect plan.survey == saved.survey
}

test "a file may have any case, quotes, spaces, blank lines and line ends, and any order" {
  lines = ["", `row, POS ,"Watts",sTaTe`, "8 , 24,\t999, BROKEN ", "  ", `"1","1","1","Sound"`]
  listed = from_csv(each("", "\u{feff}") + lines.join(each("\n", "\r\n")) + each("", "\r\n\r\n"))
  expect listed.keys() == [191, 0]
  expect listed.values() == [Panel { watts: 999, is_broken: true }, Panel { watts: 1 }]
}

expect from_csv("Row,Pos,Watts,State").size == 0

// There's a second bad line after this one, which is the fourth.
fn fault_in_line(line: Str) -> Text {
  fault_in(["Row,Pos,Watts,State", "1,1,250,sound", "", line, "nonsense"].join("\r\n"))
}

test fault_in_line {
  "1,1,260,sound"                => "4: Row 1, pos 1 is listed twice."
  "01,1,250,sound"               => "4: Row 1, pos 1 is listed twice."
  "9,1,300,sound"                => "4: Row has to be a whole number from 1 to 8."
  "0,1,300,sound"                => "4: Row has to be a whole number from 1 to 8."
  "Row,Pos,Watts,State"          => "4: Row has to be a whole number from 1 to 8."
  "1,25,300,sound"               => "4: Pos has to be a whole number from 1 to 24."
  "2,0,300,sound"                => "4: Pos has to be a whole number from 1 to 24."
  "1,2,,broken"                  => "4: Watts has to be a whole number from 1 to 999."
  "1,2,1000,sound"               => "4: Watts has to be a whole number from 1 to 999."
  "1,2,296.5,sound"              => "4: Watts has to be a whole number from 1 to 999."
  "1,2,300,cracked"              => "4: State has to be sound or broken."
  "1,2,300"                      => "4: It has to have four cells: Row, Pos, Watts, State."
  "1,2,300,sound,"               => "4: It has to have four cells: Row, Pos, Watts, State."
  `1,2,"300,sound`               => "4: It isn't CSV, since a quote isn't closed."
  "1,2,300,sound\r1,3,300,sound" => "4: It isn't CSV, since a CR isn't followed by an LF."
  "1,2,300,sound"                => "5: It has to have four cells: Row, Pos, Watts, State."
}

test "a file without its header is refused at the line where that should be" {
  (text, number) = each(("", 1), ("1,1,330,sound", 1), ("\n\nPos,Row,Watts,State", 3), ("\"Row", 1))
  expect fault_in(text) == "{number}: The file has to begin with the header Row,Pos,Watts,State."
}

test "no file makes the reader panic" (text: Text) { _ = fault_in("Row,Pos,Watts,State\n{text}") }
