// The tests in this folder run the real main on a simulated machine, which can crash or run it
// twice. These are the helpers that they share.
import extra/tui
import server/scenarios { HostProcess, becomes_true, read_file, start_command }
import /src/samples { write_batch }
import /src/tray { Tray }

pub const notice = "Changed measurements"

pub fn start() -> HostProcess { start_command("job", has_terminal: true) }

pub fn quit(run: HostProcess) {
  run.type_text("q")
  expect becomes_true(2s, () => run.exit_code() == 0)
}

pub fn cut_power(run: HostProcess) {
  run.signal(:kill)
  _ = run.wait_for_exit(1s)
  scenarios.power_loss()
}

fn screen_of(run: HostProcess) -> Text {
  var pane = tui.Pane.new(80, 24, 0)
  _ = pane.push(run.terminal_output().bytes)
  pane.frame(0).text()
}

pub fn shows(run: HostProcess, text: Str) -> Bool {
  becomes_true(2s, () => screen_of(run).contains(text))
}

// Types the keys, and expects all these words on the screen.
pub fn press(run: HostProcess, keys: Str, words: [Text]) {
  run.type_text(keys)
  for phrase in words { expect shows(run, phrase) }
}

// Each row of offers on the screen, such as "B3 25 + 10 0 no loss".
pub fn offer_rows(run: HostProcess) -> List<Text> {
  screen = screen_of(run)
  rows = screen.lines().filter_map(line => line.cut_text("││").1)
  rows[1..]
    .map(row => row.replace("│", " ").words().list().join(" "))
    .filter(row => not row.is_empty())
}

// The text of each sheet in the folder, by the end of its name, such as "0002-void".
pub fn sheets() -> Map<Text, Text> {
  var found = Map<Text, Text>()
  for number in 1..=9 {
    for name in ["000{number}", "000{number}-void"] {
      found[name] = read_file("job/sheets/assembly-{name}.txt") else continue
    }
  }

  found
}

pub fn sheet_has(number: Int, words: Str) -> Bool {
  read_file("job/sheets/assembly-000{number}.txt") is some(text) and text.contains(words)
}

pub fn record_and_sheets() -> (Text?, Map<Text, Text>) {
  (read_file("job/decisions.json"), sheets())
}

// Takes the first offer for each of these sheets. A warning would keep its sheet from showing.
pub fn build(run: HostProcess, first: Int, last: Int) {
  for number in first..=last {
    expect shows(run, "No pair is lost.")
    run.type_text("a")
    expect shows(run, "BUILD SHEET 000{number}")
    run.type_text("\r")
  }
}

pub fn start_and_build(tray: Tray, sets: Int) -> HostProcess {
  write_batch(tray)
  run = start()
  expect shows(run, "Barrels for L1")
  build(run, 1, sets)
  run
}
