// The build sheet for an assembly.
import time
import ./bench { Assembly }
import ./wording { microns, within }

pub fn text(number: Int, assembly: Assembly) -> Text {
  kit = assembly.kit
  clock = time.time_of_day(assembly.accepted_at)
  var lines: List<Text> = [
    "BUILD SHEET {number.zero_pad(4)}",
    "Accepted {time.date(assembly.accepted_at)} at {clock.hour.zero_pad(2)}:{clock.minute.zero_pad(2)} UTC",
    "",
    "Parts, in the order that they go together",
    "[ ] Barrel {kit.barrel.id}: bore {microns(kit.barrel.bore)}, seat {microns(kit.barrel.seat)}",
  ]

  if kit.spacers.is_empty() { lines.push("    No spacers") }
  for run in kit.spacers.chunks_by(thickness => thickness) {
    lines.push("[ ] {run.size.with_noun("spacer", "spacers")} of {microns(run[0])}")
  }

  lines.append([
    "[ ] Lens {kit.lens.id}: diameter {microns(kit.lens.diameter)}, thickness {microns(kit.lens.thickness)}",
    "",
    "Clearance  {within(kit.clearance(), assembly.limits.clearance)}",
    "Length     {within(kit.length(), assembly.limits.length)}",
    "",
    "Built by ____________________  on ____________",
  ])
  lines.join("\n") + "\n"
}
