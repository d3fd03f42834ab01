// Keeps the decisions and the build sheets in a batch's folder, beside its measurements.
//
// decisions.json is the record. A sheet is only written once its assembly is in there, so a crash
// can't leave a sheet for parts that are still on offer, and a missing one can be written again.
// Likewise a sheet is only voided once the record has its set taken apart.
import io
import json { Json }
import ./batch { Problem }
import ./bench { Bench, Build, Decision, NotOut, Unavailable }
import ./parts { Kit }
import ./sheet
import ./wording

const record_name = "decisions.json"

// The plan is saved with the decisions, so that no crash can leave it a decision behind.
data Record { decisions: List<Decision>, plan: List<Kit>? = none }
Record is Json { is_saved = true }

// The same file, with its plan skipped.
data BareRecord { decisions: List<Decision> }

BareRecord is Json {
  is_saved = true
  removed = ["plan"]
}

// The CSV files may have changed since `plan` was saved, so its sets have yet to be checked.
pub data Resumed { bench: Bench, plan: List<Kit> }

// The lock stays with the folder that it was taken on, even if another is given that one's name.
pub type Hold { lock: io.Lock, folder: io.Stat }

// Two runs on one folder could each give away the same part.
pub fn lock(folder: Path) -> Hold {
  held = io.lock("{folder}/", 0s) catch e {
    if e.reason is :busy {
      fail Problem { message: "this batch is open in another window" }
    }

    fail Problem { message: "{e.unquoted()}" }
  }

  stat = io.stat(folder) catch e { fail Problem { message: "{e.unquoted()}" } }
  Hold { lock: held, folder: stat else fail Problem { message: "the folder has gone" } }
}

// Whether a save would now go to some other batch, or erase decisions that the bench doesn't have.
// A record that's missing or damaged has none to erase, and the save mends it.
pub fn is_taken_over(folder: Path, hold: Hold, bench: Bench) -> Bool {
  if not (io.stat(folder) is some(now) and now.is_same_file(hold.folder)) { return true }
  bytes = io.read(record_path(folder)) catch io.Error { reason: :missing, .. } { return false }
  record = decode(bytes) catch _ { return false }
  record.decisions != bench.decisions.first_items(record.decisions.size)
}

// Returns the bench and the plan as the last run left them, and brings the sheets up to date.
pub fn resume(folder: Path) -> Resumed {
  claim if succeeds {
    last read_record(from) returned record
      and from == folder
      and result.bench.decisions == record.decisions
      and result.plan == (record.plan else [])
  }

  claim if succeeds {
    last batch.load(_) returned loaded and identical(result.bench.received, loaded)
  }

  claim if succeeds {
    any restore_sheets(into, builds) returned _ {
      into == folder and builds == result.bench.used.builds
    }
  }

  received = batch.load(folder)
  record = read_record(folder)
  bench = Bench.replay(received, record.decisions) catch e {
    fail Problem {
      message: match e {
        Unavailable(missing) => "{record_name} has {wording.part_name(missing.part)}, which the CSV files don't account for. They have to list used and damaged parts too"
        NotOut(_) => "{record_name}: a decision gives back parts that weren't in use or damaged"
      },
    }
  }

  restore_sheets(folder, bench.used.builds) catch io.Error(e) {
    fail Problem { message: "{e.unquoted()}" }
  }

  Resumed { bench, plan: record.plan else [] }
}

// Returns false if there was only room for the decisions, which never wait for the plan.
pub fn save(folder: Path, bench: Bench, plan: List<Kit>) -> Bool {
  claim if succeeds {
    any write_record(into, record) returned _ {
      into == folder and record.decisions == bench.decisions and (if result { record.plan == plan })
    }
  }

  // No write has other decisions, and none leaves out the plan unless the disk has refused it.
  claim before write_record(into, record) {
    into == folder
      and record.decisions == bench.decisions
      and (record.plan == plan
        or write_record(_, _) failed io.Error { reason: :full | :too_large, .. })
  }

  record = Record { decisions: bench.decisions, plan }
  write_record(folder, record) catch io.Error { reason: :full | :too_large, .. } {
    write_record(folder, Record { ..record, plan: none })

    // That has freed the room that the last plan took. The decisions are safe if this fails.
    write_record(folder, record) catch _ { return false }
  }

  true
}

fn write_record(folder: Path, record: Record) {
  claim if succeeds {
    any io.save(path, bytes, is_durable) returned _ {
      path == record_path(folder) and json.spells(bytes, record) and is_durable
    }
  }

  io.save(record_path(folder), json.encode(record))
}

// Writes the sheet that has this number, which is void if its set has been taken apart.
pub fn save_sheet(folder: Path, builds: [Build], number: Int) {
  require 1 <= number <= builds.size

  spec own = builds[number - 1]
  claim if succeeds {
    any io.save(path, bytes, is_durable) returned _ {
      path == sheet_path(folder, number, sheet.kind_of(own))
        and bytes == sheet.text(number, own).bytes
        and is_durable
    }
  }

  // **No lens or barrel is on two sheets that aren't void.** Any set that had one of these, and has
  // been taken apart, loses its old sheet first.
  claim before io.save(_, _, _) {
    every index in 0..builds.size {
      if sheet.kind_of(builds[index]) is :void
          and (builds[index].assembly.kit.lens.id == own.assembly.kit.lens.id
            or builds[index].assembly.kit.barrel.id == own.assembly.kit.barrel.id) {
        is_withdrawn(folder, index + 1)
      }
    }
  }

  claim before withdraw_sheet(from, withdrawn) {
    from == folder and calls_for(builds, withdrawn, :void)
  }

  build = builds[number - 1]
  kit = build.assembly.kit
  io.make_folders("{folder}/sheets")

  // Don't skip a sheet that seems to be gone. An earlier removal may have failed to reach the disk.
  for index, other in builds {
    had = other.assembly.kit
    if sheet.kind_of(other) is :void
        and (had.lens.id == kit.lens.id or had.barrel.id == kit.barrel.id) {
      withdraw_sheet(folder, index + 1)
    }
  }

  io.save(sheet_path(folder, number, sheet.kind_of(build)), sheet.text(number, build))
}

// Removes the sheet that a set had while it stood.
pub fn withdraw_sheet(folder: Path, number: Int) {
  claim before io.remove(path, is_durable) {
    path == sheet_path(folder, number, :valid) and is_durable
  }

  claim if succeeds { io.remove returned _ }

  io.remove(sheet_path(folder, number, :valid))
}

spec fn is_withdrawn(folder: Path, number: Int) -> Bool {
  withdraw_sheet(folder, number) returned _
}

// Whether the record has an assembly with this number, whose sheet is of this kind.
fn calls_for(builds: [Build], number: Int, kind: sheet.Kind) -> Bool {
  1 <= number <= builds.size and sheet.kind_of(builds[number - 1]) == kind
}

fn record_path(folder: Path) -> Path { "{folder}/{record_name}" }

fn sheet_path(folder: Path, number: Int, kind: sheet.Kind) -> Path {
  "{folder}/sheets/{sheet.file_name(number, kind)}"
}

fn read_record(folder: Path) -> Record {
  // A record that can't be read is never taken for an empty one.
  claim if succeeds {
    io.read(record_path(folder), _) failed io.Error { reason: :missing, .. }
      or any io.read(path, _) returned saved {
        path == record_path(folder) and decode(saved) == result
      }
  }

  bytes = io.read(record_path(folder)) catch e {
    if e.reason is :missing { return Record { decisions: [] } }
    fail Problem { message: "{e.unquoted()}" }
  }

  decode(bytes) catch e { fail Problem { message: "{record_name}: {e}" } }
}

// A plan that can't be read is only a search to do again, so it's dropped.
fn decode(bytes: [u8]) -> Record {
  claim if succeeds {
    json.decode_saved<Record>(bytes) returned result
      or (json.decode_saved<Record>(bytes) failed _
        and result.decisions == json.decode_saved<BareRecord>(bytes).decisions)
  }

  json.decode_saved<Record>(bytes) catch _ {
    Record { decisions: json.decode_saved<BareRecord>(bytes).decisions }
  }
}

fn restore_sheets(folder: Path, builds: [Build]) {
  // **Every assembly has its sheet,** and one that was taken apart has only a void one.
  claim if succeeds {
    every index in 0..builds.size { has_sheet(folder, index + 1, sheet.kind_of(builds[index])) }
  }

  claim if succeeds {
    every index in 0..builds.size {
      sheet.kind_of(builds[index]) is :valid or has_no_valid_sheet(folder, index + 1)
    }
  }

  // A sheet is only written where there's none, and only removed if its set was taken apart.
  claim before save_sheet(into, all, number) {
    into == folder
      and all == builds
      and 1 <= number <= builds.size
      and last io.exists(
        sheet_path(folder, number, sheet.kind_of(builds[number - 1]))
      ) returned false
  }

  claim before withdraw_sheet(from, number) { from == folder and calls_for(builds, number, :void) }

  refuse_stray_sheets(folder, builds)
  for index, build in builds {
    if sheet.kind_of(build) is :void and io.exists(sheet_path(folder, index + 1, :valid)) {
      withdraw_sheet(folder, index + 1)
    }
  }

  for index, build in builds {
    if not io.exists(sheet_path(folder, index + 1, sheet.kind_of(build))) {
      save_sheet(folder, builds, index + 1)
    }
  }
}

// A stray sheet shows that the record has been deleted or replaced, and is wrong about its parts.
fn refuse_stray_sheets(folder: Path, builds: [Build]) {
  names = io.list_names("{folder}/sheets") catch io.Error { reason: :missing | :not_folder, .. } {
    return
  }

  for name in names {
    number =
      name.trim_prefix("assembly-").trim_suffix(".txt").trim_suffix("-void").to_int() else continue
    if name == sheet.file_name(number, :valid) and number > builds.size {
      fail Problem { message: "sheets/{name} is for an assembly that isn't in {record_name}" }
    }

    if name == sheet.file_name(number, :void) and not calls_for(builds, number, :void) {
      fail Problem {
        message: "sheets/{name} is for an assembly that {record_name} doesn't have as taken apart",
      }
    }
  }
}

spec fn has_sheet(folder: Path, number: Int, kind: sheet.Kind) -> Bool {
  io.exists(sheet_path(folder, number, kind)) returned true
    or save_sheet(folder, _, number) returned _
}

spec fn has_no_valid_sheet(folder: Path, number: Int) -> Bool {
  io.exists(sheet_path(folder, number, :valid)) returned false or is_withdrawn(folder, number)
}
