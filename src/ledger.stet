// Keeps the decisions and the build sheets in a batch's folder, beside its measurements.
//
// decisions.json is the record. A sheet is only written once its assembly is in there, so a crash
// can't leave a sheet for parts that are still on offer, and a missing one can be written again.
import io
import json { Json }
import ./batch { Problem }
import ./bench { Assembly, Bench, Decision, NotOut, Unavailable }
import ./parts { Kit }
import ./sheet

const record_name = "decisions.json"

// The plan is saved with the decisions, so that no crash can leave it a decision behind.
data Record { decisions: List<Decision>, plan: List<Kit>? = none }
Record is Json { is_saved = true }

// The same file, with its plan skipped.
data BareRecord { decisions: List<Decision> }

BareRecord is Json {
  is_saved = true
  removed = ["plan"]
}

// The CSV files may have changed since `plan` was saved, so its sets have yet to be checked.
pub data Resumed { bench: Bench, plan: List<Kit> }

// The lock stays with the folder that it was taken on, even if another is given that one's name.
pub type Hold { lock: io.Lock, folder: io.Stat }

// Two runs on one folder could each give away the same part.
pub fn lock(folder: Path) -> Hold {
  held = io.lock("{folder}/", 0s) catch e {
    if e.reason is :busy {
      fail Problem { message: "this batch is open in another window" }
    }

    fail Problem { message: "{e.unquoted()}" }
  }

  stat = io.stat(folder) catch e { fail Problem { message: "{e.unquoted()}" } }
  Hold { lock: held, folder: stat else fail Problem { message: "the folder has gone" } }
}

// Whether a save would now go to some other batch, or erase decisions that the bench doesn't have.
// A record that's missing or damaged has none to erase, and the save mends it.
pub fn is_taken_over(folder: Path, hold: Hold, bench: Bench) -> Bool {
  if not (io.stat(folder) is some(now) and now.is_same_file(hold.folder)) { return true }
  bytes = io.read(record_path(folder)) catch io.Error { reason: :missing, .. } { return false }
  record = decode(bytes) catch _ { return false }
  record.decisions != bench.decisions.first_items(record.decisions.size)
}

// Returns the bench and the plan as the last run left them, and writes any sheets that are missing.
pub fn resume(folder: Path) -> Resumed {
  claim if succeeds {
    last read_record(from) returned record
      and from == folder
      and result.bench.decisions == record.decisions
      and result.plan == (record.plan else [])
  }

  claim if succeeds {
    last batch.load(_) returned loaded and identical(result.bench.received, loaded)
  }

  claim if succeeds {
    any restore_sheets(into, assemblies) returned _ {
      into == folder and assemblies == result.bench.assemblies()
    }
  }

  received = batch.load(folder)
  record = read_record(folder)
  bench = Bench.replay(received, record.decisions) catch e {
    fail Problem {
      message: match e {
        Unavailable(missing) => "{record_name} has {missing.part.title()}, which the CSV files don't account for. They have to list used and damaged parts too"
        NotOut(_) => "{record_name}: a decision gives back parts that weren't in use or damaged"
      },
    }
  }

  restore_sheets(folder, bench.assemblies()) catch io.Error(e) {
    fail Problem { message: "{e.unquoted()}" }
  }

  Resumed { bench, plan: record.plan else [] }
}

// Returns false if there was only room for the decisions, which never wait for the plan.
pub fn save(folder: Path, bench: Bench, plan: List<Kit>) -> Bool {
  claim if succeeds {
    any write_record(into, record) returned _ {
      into == folder and record.decisions == bench.decisions and (if result { record.plan == plan })
    }
  }

  // No write has other decisions, and none leaves out the plan unless the disk has refused it.
  claim before write_record(into, record) {
    into == folder
      and record.decisions == bench.decisions
      and (record.plan == plan
        or write_record(_, _) failed io.Error { reason: :full | :too_large, .. })
  }

  record = Record { decisions: bench.decisions, plan }
  write_record(folder, record) catch io.Error { reason: :full | :too_large, .. } {
    write_record(folder, Record { ..record, plan: none })

    // That has freed the room that the last plan took. The decisions are safe if this fails.
    write_record(folder, record) catch _ { return false }
  }

  true
}

fn write_record(folder: Path, record: Record) {
  claim if succeeds {
    any io.save(path, bytes, is_durable) returned _ {
      path == record_path(folder) and json.spells(bytes, record) and is_durable
    }
  }

  io.save(record_path(folder), json.encode(record))
}

pub fn save_sheet(folder: Path, number: Int, assembly: Assembly) {
  claim if succeeds {
    any io.save(path, bytes, is_durable) returned _ {
      path == sheet_path(folder, number)
        and bytes == sheet.text(number, assembly).bytes
        and is_durable
    }
  }

  io.make_folders("{folder}/sheets")
  io.save(sheet_path(folder, number), sheet.text(number, assembly))
}

pub fn sheet_name(number: Int) -> Text { "assembly-{number.zero_pad(4)}.txt" }

fn record_path(folder: Path) -> Path { "{folder}/{record_name}" }

fn sheet_path(folder: Path, number: Int) -> Path { "{folder}/sheets/{sheet_name(number)}" }

fn read_record(folder: Path) -> Record {
  // A record that can't be read is never taken for an empty one.
  claim if succeeds {
    io.read(record_path(folder), _) failed io.Error { reason: :missing, .. }
      or any io.read(path, _) returned saved {
        path == record_path(folder) and decode(saved) == result
      }
  }

  bytes = io.read(record_path(folder)) catch e {
    if e.reason is :missing { return Record { decisions: [] } }
    fail Problem { message: "{e.unquoted()}" }
  }

  decode(bytes) catch e { fail Problem { message: "{record_name}: {e}" } }
}

// A plan that can't be read is only a search to do again, so it's dropped.
fn decode(bytes: [u8]) -> Record {
  claim if succeeds {
    json.decode_saved<Record>(bytes) returned result
      or (json.decode_saved<Record>(bytes) failed _
        and result.decisions == json.decode_saved<BareRecord>(bytes).decisions)
  }

  json.decode_saved<Record>(bytes) catch _ {
    Record { decisions: json.decode_saved<BareRecord>(bytes).decisions }
  }
}

fn restore_sheets(folder: Path, assemblies: [Assembly]) {
  // **Every assembly has its sheet.**
  claim if succeeds {
    every index in 0..assemblies.size { has_sheet(folder, index + 1) }
  }

  // A sheet is only written where there's none, and is for the assembly that has its number.
  claim before save_sheet(into, number, assembly) {
    into == folder
      and assemblies.get(number - 1) == assembly
      and last io.exists(sheet_path(folder, number)) returned false
  }

  // The record must have been deleted or replaced, and would offer that sheet's parts again.
  if sheet_numbers(folder).first_where(number => number > assemblies.size) is some(stray) {
    fail Problem {
      message: "sheets/{sheet_name(stray)} is for an assembly that isn't in {record_name}",
    }
  }

  for index, assembly in assemblies {
    if not io.exists(sheet_path(folder, index + 1)) { save_sheet(folder, index + 1, assembly) }
  }
}

fn sheet_numbers(folder: Path) -> List<Int> {
  names = io.list_names("{folder}/sheets") catch io.Error { reason: :missing | :not_folder, .. } {
    return []
  }

  names.filter_map(name => {
    number = try name.trim_prefix("assembly-").trim_suffix(".txt").to_int()
    if name == sheet_name(number) { number } else { none }
  })
}

spec fn has_sheet(folder: Path, number: Int) -> Bool {
  io.exists(sheet_path(folder, number)) returned true or save_sheet(folder, number, _) returned _
}
