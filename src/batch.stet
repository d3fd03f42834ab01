// Reads the measurements of a batch from the four CSV files in its folder.
import csv
import io
import unicode
import ./parts { Barrel, Lens, Limits, Measure, Microns, Range, SpacerLimit }
import ./stock { Stock }
import ./tray { Tray }

// Why the program can't start, in words for the assembler.
pub data Problem { message: Text }

type Id = Text
  where not it.is_blank(), "can't be blank",
    not it.chars.any(char => char.is_unsafe_to_print()), "can't have control characters"

data LimitsRow is csv.Csv {
  min_clearance_um: Microns,
  max_clearance_um: Microns,
  min_length_um: Microns,
  max_length_um: Microns,
  max_spacers: SpacerLimit?,
}

data LensRow is csv.Csv { id: Id, diameter_um: Measure, thickness_um: Measure }
data BarrelRow is csv.Csv { id: Id, bore_um: Measure, seat_um: Measure }
data SpacerRow is csv.Csv { thickness_um: Measure, count: u32 }

pub fn load(folder: Path) -> Tray {
  limits = read_limits(folder)
  lenses = read_rows<LensRow>(folder, "lenses.csv")
    .map(row => Lens { id: row.id, diameter: row.diameter_um, thickness: row.thickness_um })
  barrels = read_rows<BarrelRow>(folder, "barrels.csv")
    .map(row => Barrel { id: row.id, bore: row.bore_um, seat: row.seat_um })
  refuse_repeats("lenses.csv", lenses.map(lens => lens.id))
  refuse_repeats("barrels.csv", barrels.map(barrel => barrel.id))

  var spacers = Stock {}
  for row in read_rows<SpacerRow>(folder, "spacers.csv") {
    spacers.counts.get_or_insert(row.thickness_um, 0) += row.count
  }

  Tray { limits, lenses, barrels, spacers }
}

fn read_rows<Row: csv.Csv + Owned>(folder: Path, name: Str) -> List<Row> {
  decode_rows<Row>(name, read_text(folder, name))
}

fn read_text(folder: Path, name: Str) -> Text {
  text = io.read_text("{folder}/{name}") catch e { fail Problem { message: "{e.unquoted()}" } }

  // To a CSV reader, two ditto marks are one cell that has swallowed the rows between them.
  if text.lines().find_where(leaves_quote_open) is some(at) {
    fail Problem {
      message: "{name}: a cell can't run over more than one line, but a quote or a ditto mark is left open on line {at + 1}",
    }
  }

  text
}

fn decode_rows<Row: csv.Csv + Owned>(name: Str, text: Str, optional: [Str] = []) -> List<Row> {
  if text.is_blank() {
    columns = csv.column_names<Row>().filter(column => not optional.has(column))
    fail Problem { message: "{name}: its first line has to be {columns.join(",")}" }
  }

  options = csv.Options { separator: csv.guess_separator(text) }
  csv.decode_with<Row>(text, options, skip_empty_rows: true, records: csv.RecordOptions {
    allow_missing: optional,
    trim_cells: true,
  }) catch e {
    fail Problem { message: "{name}: {e}" }
  }
}

// Every separator that could be guessed is tried, since an open quote can upset the guess.
const separators: List<csv.Separator> = [',', ';', '\t', '|']

// A CR by itself ends a line too, as it does in an editor.
fn leaves_quote_open(line: Str) -> Bool {
  separators.any(separator => {
    _ = csv.rows(line.cut('\r').0, separator) catch e { return e.kind is :unclosed_quote }
    false
  })
}

fn read_limits(folder: Path) -> Limits {
  text = read_text(folder, "limits.csv")
  refuse_misspelled_limit(text)
  rows = decode_rows<LimitsRow>("limits.csv", text, optional: ["max_spacers"])
  [row] = rows else fail Problem { message: "limits.csv: it has to have exactly one row of limits" }
  Limits {
    clearance: range("clearance", row.min_clearance_um, row.max_clearance_um),
    length: range("length", row.min_length_um, row.max_length_um),
    max_spacers: row.max_spacers,
  }
}

// The column is optional, so under any other heading it would be ignored, and set no limit.
fn refuse_misspelled_limit(text: Str) {
  var reader = csv.reader(text, csv.guess_separator(text))
  _ = reader.next() catch e { fail Problem { message: "limits.csv: {e}" } }
  for name in reader.row {
    heading = name.trim_chars(cell_padding)
    if heading != "max_spacers" and as_seen(heading).contains("spacer") {
      fail Problem {
        message: "limits.csv: the heading \"{heading}\" mentions spacers, so it has to be spelled exactly max_spacers",
      }
    }
  }
}

// What `trim_cells` takes off a heading.
const cell_padding = ascii_set(" \t")

fn range(name: Str, min: Microns, max: Microns) -> Range {
  if min > max {
    fail Problem { message: "limits.csv: min_{name}_um is above max_{name}_um" }
  }

  Range { min, max }
}

// A part that's listed twice could be built twice, even if one line has it in lower case, or with
// a character that can't be seen.
fn refuse_repeats(file: Str, ids: [Text]) {
  var seen = Set<Text>()
  for id in ids {
    if not seen.add(as_seen(id)) { fail Problem { message: "{file}: {id} is listed twice" } }
  }
}

// In lower case, and without the characters that can't be seen.
fn as_seen(name: Str) -> Text {
  unicode.name_key(unicode.split_where(name, unicode.is_default_ignorable).join(""))
}
