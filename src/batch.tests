import system { FakeDisk }
import ./samples

with Fs, Disk, FileInfo, FileControl = FakeDisk.new()

// Loads the sample batch, with other contents for one file.
fn load_with(name: Str, contents: Str) -> Tray {
  for (file, text) in samples.files {
    Fs.files["job/{file}"] = copy (if file == name { contents } else { text[..] }).bytes
  }

  load("job")
}

fn complaint(name: Str, contents: Str) -> Text {
  _ = load_with(name, contents) catch problem { return problem.message }
  "none"
}

const lens_header = "id,diameter_um,thickness_um\n"

test "the four files make a tray" { expect load_with("", "") == samples.tray_in_files() }

test "a spreadsheet's export is read, with its extra columns and empty rows" {
  exported =
    "\u{feff}thickness_um;note;id;diameter_um\r\n5000;ok;L1; 25000\r\n5000;;L2 ;25008\r\n;;;\r\n"
  expect load_with("lenses.csv", exported) == samples.tray_in_files()
}

fn left_open(name: Str, line: Int) -> Text {
  "{name}: a cell can't run over more than one line, but a quote or a ditto mark is left open on line {line}"
}

test "ditto marks in a last column of notes are refused" {
  lines = [
    "id,bore_um,seat_um,note",
    "B1,25409,12041,new",
    "B2,25414,12012,black",
    `B3,25416,12073,"`,
    `B4,25418,11996,"`,
    "B5,25413,12055,plain",
    "",
  ]

  text = lines.join(each("\n", "\r\n")).replace(",", each(",", ";"))
  expect complaint("barrels.csv", text) == left_open("barrels.csv", 4)
}

test "a quoted cell on one line may hold quotes and separators" {
  text = "id,note,diameter_um,thickness_um\n" + `L1,"1"" mount, coated",25398,6004`
  expect load_with("lenses.csv", text).lenses
    == [Lens { id: "L1", diameter: 25_398, thickness: 6_004 }]
}

test "a quote in the middle of a cell is refused with its own advice" {
  expect complaint("lenses.csv", "id,note,diameter_um,thickness_um\nL1,1\" mount,25398,6004\n")
    .starts_with("lenses.csv: an unquoted cell contains a quote, on line 2")
}

// What someone might type, or a spreadsheet might write, in a column that's ignored.
table Note | cell: Str                 | runs_on: Bool {
  empty    | ""                        | false
  plain    | "coated"                  | false
  quoted   | `"a, b; c"`               | false
  inches   | `"1"" mount"`             | false
  ditto    | `""""`                    | false
  by_hand  | `"`                       | true
  unclosed | `"as above`               | true
  two_lf   | "\"one\ntwo\""            | true
  two_crlf | "\"one \"\"\r\n\r\ntwo\"" | true
  two_cr   | "\"one\rtwo\""            | true
}

test "each part has the measurements on its own line, or the first cell that runs on is named" (
  notes: [Note; 3],
  place: u8,
  has_blank_lines: Bool,
) {
  for (name, text) in samples.files {
    for (separator, ending) in [
      (",", "\n"),
      (",", "\r\n"),
      (";", "\r\n"),
      ("\t", "\n"),
      ("|", "\n"),
    ] {
      var lines = List<Text>(), runs_on_at: Int? = none
      for at, row in text.lines() {
        var cells = row.split(',').map(cell => Text(cell))
        cells.insert(place % (cells.size + 1), notes[at].cell)
        lines.push(cells.join(separator))
        if notes[at].runs_on and runs_on_at is none { runs_on_at = lines.size }
        if has_blank_lines { lines.push("") }
      }

      if runs_on_at is some(line) {
        expect complaint(name, lines.join(ending)) == left_open(name, line)
      } else {
        expect load_with(name, lines.join(ending)) == samples.tray_in_files()
      }
    }
  }
}

test "rows of spacers of one thickness add up" {
  expect load_with("spacers.csv", "thickness_um,count\n10,1\n20,1\n10,1\n")
    == samples.tray_in_files()
}

test "a drawer can hold billions" {
  tray = load_with("spacers.csv", "thickness_um,count\n10,4000000000\n10,4000000000\n")
  expect tray.spacers.count(10) == 8_000_000_000
}

test "a header alone means that there are no such parts" {
  expect load_with("spacers.csv", "thickness_um,count\n").spacers == Stock {}
}

test "a measurement that isn't a whole number of microns in range is refused" {
  for bad in ["25000.5", "25.000", "-1", "0", "1000001", "", "25 mm"] {
    message = complaint("lenses.csv", "{lens_header}L1,{bad},5000\n")
    expect message.starts_with("lenses.csv: diameter_um: ") and message.ends_with("on line 2")
  }
}

test "a missing column or file is named" {
  expect complaint("barrels.csv", "id,bore_um\nB1,25020\n")
    == "barrels.csv: seat_um: there's no column with this name, on line 1"
  expect complaint("barrels.csv", "") == "barrels.csv: its first line has to be id,bore_um,seat_um"
  expect load("nowhere") fails Problem { message: "nowhere/limits.csv: no such file or folder" }
}

test "an id can't be blank, repeated or able to disturb the screen" {
  expect complaint("lenses.csv", "{lens_header} ,25000,5000\n").contains("can't be blank")
  expect complaint("lenses.csv", "{lens_header}L\x1b1,25000,5000\n").contains("control characters")
  expect complaint("lenses.csv", "{lens_header}L1,25000,5000\nl1,25001,5000\n")
    == "lenses.csv: l1 is listed twice"
  expect complaint("barrels.csv", "id,bore_um,seat_um\nB,1,1\nB,1,1\n")
    == "barrels.csv: B is listed twice"
}

test "an invisible character doesn't make a second part out of one id" {
  invisible = each("\u{200b}", "\u{feff}", "\u{ad}", "\u{2060}")
  pasted = each("{invisible}L1", "L{invisible}1", "L1{invisible}", "L1 {invisible}")
  expect complaint("lenses.csv", "{lens_header}L1,25000,5000\n{pasted},25000,5000\n")
    == "lenses.csv: {pasted} is listed twice"
}

test "there's one row of limits, each the right way round" {
  header = "min_clearance_um,max_clearance_um,min_length_um,max_length_um\n"
  expect complaint("limits.csv", header) == "limits.csv: it has to have exactly one row of limits"
  expect complaint("limits.csv", "{header}20,10,1,2\n")
    == "limits.csv: min_clearance_um is above max_clearance_um"
  expect complaint("limits.csv", "{header}10,20,2,1\n")
    == "limits.csv: min_length_um is above max_length_um"
}

// The sample batch's limits, with one more column at this place.
fn limits_with(cell: Str, place: Size, separator: Str, heading: Str = "max_spacers") -> Text {
  var names: List<Text> = ["min_clearance_um", "max_clearance_um", "min_length_um", "max_length_um"]
  var cells: List<Text> = ["10", "20", "15000", "15004"]
  names.insert(place, heading)
  cells.insert(place, cell)
  "{names.join(separator)}\n{cells.join(separator)}\n"
}

test "max_spacers is read from any column, and a blank cell is no limit" {
  (place, separator) = (each(0..=4), each(",", ";", "\t"))
  cells: List<(Text, SpacerLimit?)> = [
    ("0", 0),
    (" 3 ", 3),
    ("99", 99),
    ("", none),
    ("  ", none),
    (`""`, none),
  ]
  for (cell, limit) in cells {
    expect load_with("limits.csv", limits_with(cell, place, separator))
      == samples.limited(samples.tray_in_files(), limit)
  }
}

test "anything else under max_spacers is refused" {
  (place, separator) = (each(0..=4), each(",", ";", "\t"))
  for bad in ["-1", "2.5", "two", "100", "none", "null", "-", "2 3", `"2,5"`, "9".repeat(30)] {
    message = complaint("limits.csv", limits_with(bad, place, separator))
    expect message.starts_with("limits.csv: max_spacers: ") and message.ends_with("on line 2")
  }
}

// What someone might type or paste on either side of a word in a heading.
table Affix  | text: Str {
  nothing    | ""
  max        | "max_"
  capital    | "Max "
  plural     | "s"
  unit       | "s (per set)"
  space      | " "
  no_break   | "\u{a0}"
  zero_width | "\u{200b}"
}

test "a heading that mentions spacers sets the limit, or else is named as the file is refused" {
  (before, after, last) = (each(Affix.all), each(Affix.all), each(Affix.all))
  for place, word in ["spacer", "Spacer", "SPACER", "sPaCeR", "spa\u{ad}cer"] {
    heading = "{before.text}{word}{after.text}{last.text}"
    for (separator, start, quote) in [(",", "", ""), (";", "\u{feff}", `"`), ("\t", "\n", "")] {
      text = start + limits_with("1", place, separator, quote + heading + quote)
      if heading.trim() == "max_spacers" {
        expect load_with("limits.csv", text).limits.max_spacers == 1
      } else {
        message = complaint("limits.csv", text)
        expect message.starts_with("limits.csv: ") and message.ends_with(" max_spacers")
        expect message.contains("\"{heading.trim()}\"")
      }
    }
  }
}

test "max_spacers may have spaces around it, but can't head two columns" {
  padded = each(" max_spacers", "max_spacers ", "\"max_spacers\t\"")
  expect load_with("limits.csv", limits_with("1", 0, ",", padded)).limits.max_spacers == 1
  twice = limits_with(",1", 4, ",", "max_spacers," + each("max_spacers", padded))
  expect complaint("limits.csv", twice).starts_with("limits.csv: ")
}

test "a misspelled heading is named even if it heads two columns" {
  expect complaint("limits.csv", limits_with("1,1", 4, ",", "Spacers,Spacers"))
    .contains(`"Spacers"`)
}

test "only limits.csv is asked about its headings" {
  noted = "id,diameter_um,thickness_um,Spacers\nL1,25000,5000,2\nL2,25008,5000,\n"
  expect load_with("lenses.csv", noted) == samples.tray_in_files()
}

test "an empty limits.csv is told only of the columns that it has to have" {
  expect complaint("limits.csv", "")
    == "limits.csv: its first line has to be min_clearance_um,max_clearance_um,min_length_um,max_length_um"
}
