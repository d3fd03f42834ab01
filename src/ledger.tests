import system { FakeDisk }
import ./bench { Assembly }
import ./decisions { built, taken_apart }
import ./parts { Kit }
import ./queue { queue_of }
import ./samples { barrel, lens, limits }

with Fs, Disk, FileInfo, FileControl = samples.disk_with_batch()

const first_sheet = "job/sheets/assembly-0001.txt"
const second_sheet = "job/sheets/assembly-0002.txt"

// Saves a decision of each kind, but no sheet.
fn saved_bench() -> Bench {
  var bench = resume("job").bench
  bench.apply(built(samples.tray_in_files(), "L2", "B1", [20, 10]))
  bench.apply(:damaged(:spacer(10)))
  bench.apply(:deferred("L1"))
  _ = save("job", bench, [])
  bench
}

fn rewrite(path: Str, before: Str, after: Str) {
  Fs.files[path] = Fs.files[path].replace(before, after)
}

fn complaint() -> Text {
  _ = resume("job") catch problem { return problem.message }
  "none"
}

test "a bench is resumed where it was left" {
  saved = saved_bench()
  resumed = resume("job").bench
  expect resumed.decisions == saved.decisions and resumed.tray == saved.tray
}

test "a missing sheet is written, and one that's there is left alone" {
  _ = saved_bench()
  _ = resume("job")
  expect Fs.files[first_sheet].contains("Lens L2")
  rewrite(first_sheet, "Built by", "Built by Ada")
  _ = resume("job")
  expect Fs.files[first_sheet].contains("Ada")
}

// Saves both lenses' sets, with other decisions before and between them, but no sheet.
fn save_two_sets() {
  var bench = resume("job").bench
  second = Kit { lens: lens("L1"), barrel: barrel("B2", 12), spacers: [] }
  bench.apply(:deferred("L1"))
  bench.apply(built(samples.tray_in_files(), "L2", "B1", [20, 10]))
  bench.apply(:damaged(:spacer(10)))
  bench.apply(:built(Assembly { kit: second, limits, accepted_at: Moment.epoch() + 1h }))
  _ = save("job", bench, [])
}

test "whichever sheets are missing, each comes back with its own assembly's parts" {
  save_two_sets()
  _ = resume("job")
  for path in [first_sheet, second_sheet] {
    if each(true, false) { _ = Fs.files.swap_remove(path) }
  }

  _ = resume("job")
  for words in ["SHEET 0001", "00:00 UTC", "Lens L2", "Barrel B1", "1 spacer of 20"] {
    expect Fs.files[first_sheet].contains(words)
  }

  for words in ["SHEET 0002", "01:00 UTC", "Lens L1", "Barrel B2", "No spacers"] {
    expect Fs.files[second_sheet].contains(words)
  }

  expect io.list_names("job/sheets").size == 2
}

test "a start fails if a missing sheet can't be written" {
  save_two_sets()
  Fs.free_bytes = 0
  expect complaint().starts_with("job/sheets")
}

test "new parts join the tray, and a built part stays used if it's measured again" {
  _ = saved_bench()
  rewrite("job/lenses.csv", "L2,25008,5000", "L2,25009,5000\nL3,25000,5000")
  rewrite("job/spacers.csv", "20,1", "20,1\n20,5")
  bench = resume("job").bench
  expect bench.tray.lenses.map(each_lens => each_lens.id) == ["L1", "L3"]
  expect bench.tray.spacers.count(20) == 5
  expect Fs.files[first_sheet].contains("diameter 25,008 µm")
}

test "a lens that was only deferred can have its id corrected, or be taken off the list" {
  saved = saved_bench()
  (row, left) = each(("L7,25000,5000\n", 1), ("", 0))
  rewrite("job/lenses.csv", "L1,25000,5000\n", row)
  expect complaint() == "none"
  bench = resume("job").bench
  expect bench.decisions == saved.decisions and queue_of(bench).size == left
}

test "a used part can't come back under another spelling" {
  _ = saved_bench()
  rewrite("job/lenses.csv", "L2", "l2")
  expect complaint()
    .starts_with("decisions.json has lens L2, which the CSV files don't account for")
}

test "a record that's been deleted is noticed by its sheets" {
  _ = saved_bench()
  _ = resume("job")
  io.remove("job/decisions.json")
  expect complaint() == "sheets/assembly-0001.txt is for an assembly that isn't in decisions.json"
}

test "a deleted record is noticed by a later sheet, if the first has been taken away" {
  save_two_sets()
  _ = resume("job")
  io.remove("job/decisions.json")
  io.remove("job/sheets/assembly-0001.txt")
  expect complaint() == "sheets/assembly-0002.txt is for an assembly that isn't in decisions.json"
}

test "other files among the sheets are ignored" {
  name = each("notes.txt", "assembly-0002.txt.bak", "assembly-2.txt", "assembly-0002 copy.txt")
  Fs.files["job/sheets/{name}"] = []
  expect complaint() == "none"
}

test "a record that can't be read isn't taken for an empty one" {
  _ = saved_bench()
  Fs.denied.push("job/decisions.json")
  expect complaint().starts_with("job/decisions.json: ")
}

test "a record that's damaged, or has a set outside its limits, is refused" {
  _ = saved_bench()
  rewrite("job/decisions.json", "[20,10]", each("[20]", "[20,"))
  expect complaint().starts_with("decisions.json: ")
}

test "a record is refused if a set has more spacers than its own limit" {
  _ = saved_bench()
  rewrite("job/decisions.json", `"limits":{`, `"limits":{"max_spacers":2,`)
  expect complaint() == "none"
  rewrite("job/decisions.json", `"max_spacers":2`, `"max_spacers":1`)
  expect complaint().contains("a set doesn't meet its limits")
}

test "a plan that can't be read costs no decision" {
  saved = saved_bench()
  bad = each(
    "7",
    "null",
    `"x"`,
    "[[]]",
    `[{"lens":"L1"}]`,
    `{"a":1,"a":2}`,
    "[".repeat(500) + "]".repeat(500),
  )
  rewrite("job/decisions.json", `"plan":[]`, `"plan":` + bad)
  expect Fs.files["job/decisions.json"].contains(bad)
  resumed = resume("job")
  expect resumed.bench.decisions == saved.decisions and resumed.plan.is_empty()
}

test "a record that has anything else that's unknown is still refused" {
  _ = saved_bench()
  rewrite("job/decisions.json", `"plan"`, `"later"`)
  expect complaint().starts_with("decisions.json: ")
}

const first_void = "job/sheets/assembly-0001-void.txt"

// Writes both sets' sheets, and then saves that the first was taken apart, but doesn't void it.
fn take_first_apart() -> Bench {
  save_two_sets()
  var bench = resume("job").bench
  bench.apply(taken_apart(1, [:spacer(20)]))
  _ = save("job", bench, [])
  bench
}

test "a start leaves just the void sheet, whichever of the two it finds, and writes over none" {
  saved = take_first_apart()
  rewrite(second_sheet, "Built by", "Built by Ada")
  if each(true, false) { io.remove("job/sheets/assembly-0001.txt") }
  had_void = each(true, false)
  if had_void { Fs.files[first_void] = copy "her own copy".bytes }

  expect resume("job").bench.tray == saved.tray
  expect io.list_names("job/sheets") == ["assembly-0001-void.txt", "assembly-0002.txt"]
  expect Fs.files[first_void].starts_with(
    if had_void { "her own" } else { "VOID: BUILD SHEET 0001" }
  )
  expect Fs.files[second_sheet].contains("Ada")
}

test "a void sheet for an assembly that stands, or isn't there, stops a start before any change" {
  _ = take_first_apart()
  name = "assembly-{each("0000", "0002", "0003", "-9223372036854775808")}-void.txt"
  Fs.files["job/sheets/{name}"] = []
  before = copy Fs.files
  expect complaint()
    == "sheets/{name} is for an assembly that decisions.json doesn't have as taken apart"
  expect Fs.files == before
}

test "a start fails if a sheet that should be void can't be removed" {
  _ = take_first_apart()
  Fs.denied.push(first_sheet)
  expect complaint().starts_with(first_sheet)
}

test "a record that takes a set apart twice is refused" {
  _ = take_first_apart()
  again = `{"taken_apart":{"number":1,"damaged":[],"taken_apart_at":"2027-01-07T14:00:00Z"}}`
  rewrite("job/decisions.json", `],"plan"`, "," + again + `],"plan"`)
  expect complaint() == "decisions.json: a decision gives back parts that weren't in use or damaged"
}
