// Follows a sheet that can't be voided through later decisions, on a fake disk and with no screen.
import io
import ./app { App }
import ./decisions { accept_unwarned, taken_apart }
import ./ledger
import ./main { carry_out, open }
import ./samples

with Fs, Disk, FileInfo, FileControl = samples.disk_with_batch()

fn accept(hold: ledger.Hold, edit app: App) {
  carry_out("job", hold, edit app, accept_unwarned(edit app))
}

test "while a sheet can't be voided, she's told, and its parts get no other sheet" {
  run_as_written()
  hold = ledger.lock("job")
  var app = open("job")
  accept(hold, edit app)
  Fs.denied.push("job/sheets/assembly-0001.txt")
  carry_out("job", hold, edit app, taken_apart(1))
  expect app.dialog is some(:failure(message))
    and message.starts_with("The set is taken apart, but sheet 0001 won't be voided")

  // L1 and B2 are built again, and then L2 and B1, which that sheet doesn't have.
  app.select_lens(0)
  accept(hold, edit app)
  expect app.dialog is some(:failure(later)) and later.starts_with("The set is accepted")
  accept(hold, edit app)
  expect io.list_names("job/sheets") == ["assembly-0001.txt", "assembly-0003.txt"]

  Fs.denied.clear()
  expect open("job").bench.assembly_count() == 2
  expect io.list_names("job/sheets")
    == ["assembly-0001-void.txt", "assembly-0002.txt", "assembly-0003.txt"]
}

test "a sheet that couldn't be voided goes before a new one has its parts" {
  run_as_written()
  hold = ledger.lock("job")
  var app = open("job")
  accept(hold, edit app)
  Fs.denied.push("job/sheets/assembly-0001.txt")
  carry_out("job", hold, edit app, taken_apart(1))
  Fs.denied.clear()
  app.select_lens(0)
  accept(hold, edit app)
  expect app.dialog == :sheet(2) and io.list_names("job/sheets") == ["assembly-0002.txt"]
}
