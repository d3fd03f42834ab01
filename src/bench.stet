// What the assembler has decided so far, and the parts that are left. Every decision goes through
// `Bench.apply`, whether it's new or is read back from the disk.
import json { Json }
import ./parts { Kit, Limits }
import ./tray { Part, Tray }

// An accepted set. It keeps its own measurements and limits, so that its sheet stays true if the
// batch's files are corrected later.
pub data Assembly { kit: Kit, limits: Limits, accepted_at: Moment }
  where limits.allow(kit.lens, kit.barrel, kit.spacers), "a set doesn't meet its limits"

pub type Decision = built(Assembly) | damaged(Part) | deferred(lens_id: Text)
pub Decision is Json

pub type Bench {
  pub readonly received: ProofOnly<Tray>,
  pub readonly tray: Tray,
  pub readonly decisions: List<Decision>,
}
  // **No part is used twice.** Each part that came in is on the tray, in one assembly or damaged.
  claim every part: Part {
    @tray.count(part) + times_used(@decisions, part) == @received.count(part)
  }

  // What's left is judged by the limits and the measurements that came in.
  claim @tray.is_part_of(@received)

pub spec fn times_used(decisions: [Decision], part: Part) -> Int {
  decisions.sum(decision => decision.uses(part))
}

pub spec fn Decision.uses(self, part: Part) -> Int {
  claim result >= 0

  match (self, part) {
    (:built(assembly), :lens(id)) => Int(assembly.kit.lens.id == id)
    (:built(assembly), :barrel(id)) => Int(assembly.kit.barrel.id == id)
    (:built(assembly), :spacer(thickness)) => assembly.kit.spacers.count_of(thickness)
    (:damaged(damaged), _) => Int(damaged == part)
    (:deferred(_), _) => 0
  }
}

pub data Unavailable { part: Part }

pub fn Bench.new(take received: Tray) -> Bench {
  Bench { received: proof_only(received), tray: received, decisions: [] }
}

pub fn Bench.apply(edit self, decision: Decision) {
  claim if succeeds { @decisions == old @decisions + [decision] } else { identical(self, old self) }
  claim identical(@received, old @received)

  // A decision is only refused if the tray hasn't got the parts that it uses up.
  claim if (every part: Part { decision.uses(part) <= old @tray.count(part) }) { succeeds }

  var tray = copy @tray
  match decision {
    :built(assembly) => take_kit(edit tray, assembly.kit)
    :damaged(part) => take_part(edit tray, part)
    :deferred(_) => {}  // The lens may since have been taken off the list.
  }

  @tray = tray
  @decisions.push(decision)
}

fn take_kit(edit tray: Tray, kit: Kit) {
  claim tray.is_part_of(old tray)

  take_part(edit tray, :lens(kit.lens.id))
  take_part(edit tray, :barrel(kit.barrel.id))
  spec before = tray
  for at, thickness in kit.spacers {
    invariant every part: Part {
      tray.count(part)
        == before.count(part)
          - if part is :spacer(each) { kit.spacers[..at].count_of(each) } else { 0 }
    }

    take_part(edit tray, :spacer(thickness))
  }
}

fn take_part(edit tray: Tray, part: Part) {
  if not tray.remove(part) { fail Unavailable { part } }
}

// Assembly number 1 is the first of these.
pub fn Bench.assemblies(self) -> List<Assembly> {
  @decisions.filter_map(decision => if decision is :built(assembly) { assembly } else { none })
}

pub fn Bench.assembly_count(self) -> Size {
  claim result == @assemblies().size

  @decisions.count(decision => decision is :built(_))
}

// `lens` is a position on the tray.
pub data Waiting { lens: Size, is_deferred: Bool }

pub spec fn has_every_lens(queue: [Waiting], tray: Tray) -> Bool {
  queue.size == tray.lenses.size and every lens in 0..tray.lenses.size {
    any waiting in queue { waiting.lens == lens }
  }
}

// The lenses in their file's order, except that deferring one sends it to the back.
pub fn Bench.queue(self) -> List<Waiting> {
  claim has_every_lens(result, @tray)

  var deferred_at = Map<Text, Size>()
  for at, decision in @decisions {
    if decision is :deferred(id) { deferred_at[id] = at }
  }

  lenses = @tray.lenses
  List
    .filled_by(lenses.size, lens => Waiting { lens, is_deferred: deferred_at.has(lenses[lens].id) })
    .sorted_by(waiting => deferred_at.get(lenses[waiting.lens].id) else -1)
}

// The harm itself, with no counting: two assemblies never name the same lens or the same barrel.
pub proof fn assemblies_share_nothing(bench: Bench, first: Size, second: Size) {
  require first < second < bench.decisions.size

  claim if bench.decisions[first] is :built(a) and bench.decisions[second] is :built(b) {
    a.kit.lens.id != b.kit.lens.id and a.kit.barrel.id != b.kit.barrel.id
  }

  if bench.decisions[first] is :built(a) {
    counts_both(bench.decisions, first, second, :lens(a.kit.lens.id))
    counts_both(bench.decisions, first, second, :barrel(a.kit.barrel.id))
    prove bench.tray.count(:lens(a.kit.lens.id)) >= 0
    prove bench.tray.count(:barrel(a.kit.barrel.id)) >= 0
  }
}

proof fn counts_both(decisions: [Decision], first: Size, second: Size, part: Part) {
  require first < second < decisions.size

  claim times_used(decisions, part) >= decisions[first].uses(part) + decisions[second].uses(part)
}
