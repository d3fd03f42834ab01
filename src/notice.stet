// What a start's notice lists: the built parts whose rows in the CSV files have since changed.
import ./bench { Bench, Build }
import ./parts { Barrel, Kit, Lens }
import ./tray { Tray }

// A part as sheet `number` has it, and as its row has it now.
pub type ChangedRow =
  | lens(number: Size, then: Lens, now: Lens)
  | barrel(number: Size, then: Barrel, now: Barrel)

// **Every lens and barrel in a standing assembly still has its row as it was, or is listed.**
pub spec fn misses_no_change(changes: [ChangedRow], builds: [Build], files: Tray) -> Bool {
  every index, build in builds {
    kit = build.assembly.kit
    if build.teardown is none {
      (files.lenses.has(kit.lens) or any row in files.lenses {
        row.id == kit.lens.id and changes.has(:lens(index + 1, kit.lens, row))
      })
        and (files.barrels.has(kit.barrel) or any row in files.barrels {
          row.id == kit.barrel.id and changes.has(:barrel(index + 1, kit.barrel, row))
        })
    }
  }
}

// In the order of the sheets.
pub fn changed_rows(bench: Bench) -> List<ChangedRow> {
  claim misses_no_change(result, bench.used.builds, bench.received)

  (lenses, barrels) = (Set.of(bench.received.lenses), Set.of(bench.received.barrels))
  var changes = List<ChangedRow>()
  for index, build in bench.used.builds {
    invariant misses_no_change(changes, bench.used.builds[..index], bench.received)

    if not build.stands() { continue }
    Kit { lens, barrel, .. } = build.assembly.kit
    if not lenses.has(lens) {
      now = bench.received.lenses.first_where(row => row.id == lens.id) else panic("it came in")
      changes.push(:lens(index + 1, lens, now))
    }

    if not barrels.has(barrel) {
      now = bench.received.barrels.first_where(row => row.id == barrel.id) else panic("it came in")
      changes.push(:barrel(index + 1, barrel, now))
    }
  }

  changes
}
