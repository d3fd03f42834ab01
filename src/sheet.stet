// The build sheet for an assembly, and the void sheet that replaces it once it's taken apart.
import time
import ./bench { Build }
import ./parts { Kit }
import ./tray { Part }
import ./wording { fit_lines, microns, part_name, sheet_number }

pub table Kind | ending: Str {
  valid        | ".txt"
  void         | "-void.txt"
}

pub fn kind_of(build: Build) -> Kind {
  claim (result is :void) == (build.teardown is not none)

  if build.stands() { :valid } else { :void }
}

pub fn file_name(number: Int, kind: Kind) -> Text { "assembly-{sheet_number(number)}{kind.ending}" }

pub fn text(number: Int, build: Build) -> Text {
  assembly = build.assembly
  title = "BUILD SHEET {sheet_number(number)}"
  accepted = "Accepted {when(assembly.accepted_at)}"
  fit = fit_lines(assembly.kit, assembly.limits)
  var lines = List<Text>()
  if build.teardown is some(teardown) {
    lines.append([
      "VOID: {title}",
      accepted,
      "Taken apart {when(teardown.taken_apart_at)}",
      "Damaged: {listed(teardown.damaged)}",
      "",
      "Parts, as they were accepted",
    ])
    lines.append(part_lines(assembly.kit, "   ") + [""] + fit)
  } else {
    lines.append([title, accepted, "", "Parts, in the order that they go together"])
    lines.append(part_lines(assembly.kit, "[ ]") + [""] + fit)
    lines.append(["", "Built by ____________________  on ____________"])
  }

  lines.join("\n") + "\n"
}

fn when(moment: Moment) -> Text {
  clock = time.time_of_day(moment)
  "{time.date(moment)} at {clock.hour.zero_pad(2)}:{clock.minute.zero_pad(2)} UTC"
}

fn part_lines(kit: Kit, box: Str) -> List<Text> {
  var lines: List<Text> = [
    "{box} Barrel {kit.barrel.id}: bore {microns(kit.barrel.bore)}, seat {microns(kit.barrel.seat)}",
  ]

  if kit.spacers.is_empty() { lines.push("    No spacers") }
  for run in kit.spacers.chunks_by(thickness => thickness) {
    lines.push("{box} {spacers(run.size, run[0])}")
  }

  lines.push(
    "{box} Lens {kit.lens.id}: diameter {microns(kit.lens.diameter)}, thickness {microns(kit.lens.thickness)}"
  )
  lines
}

fn listed(parts: [Part]) -> Text {
  if parts.is_empty() { return "none" }
  parts
    .chunks_by(part => part)
    .map(run => if run[0] is :spacer(thickness) {
      spacers(run.size, thickness)
    } else {
      part_name(run[0])
    })
    .join(", ")
}

fn spacers(count: Size, thickness: Int) -> Text {
  "{count.with_noun("spacer", "spacers")} of {microns(thickness)}"
}
