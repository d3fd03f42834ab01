// The order in which the lenses that are left come up.
import ./bench { Bench }
import ./tray { Tray }

// `lens` is a position on the tray.
pub data Waiting { lens: Size, is_deferred: Bool }

pub spec fn has_every_lens(queue: [Waiting], tray: Tray) -> Bool {
  queue.size == tray.lenses.size and every lens in 0..tray.lenses.size {
    any waiting in queue { waiting.lens == lens }
  }
}

// The lenses in their file's order, except that deferring one sends it to the back.
pub fn queue_of(bench: Bench) -> List<Waiting> {
  claim has_every_lens(result, bench.tray)

  var deferred_at = Map<Text, Size>()
  for at, decision in bench.decisions {
    match decision {
      :deferred(id) => deferred_at[id] = at

      // If the lens ever comes back, it isn't deferred.
      :built(assembly) => _ = deferred_at.swap_remove(assembly.kit.lens.id)
      :damaged(:lens(id)) => _ = deferred_at.swap_remove(id)
      else => {}
    }
  }

  lenses = bench.tray.lenses
  List
    .filled_by(lenses.size, lens => Waiting { lens, is_deferred: deferred_at.has(lenses[lens].id) })
    .sorted_by(waiting => deferred_at.get(lenses[waiting.lens].id) else -1)
}
