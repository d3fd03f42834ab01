// What the assembler has decided so far, and the parts that are left. Every decision goes through
// `Used.note`, whether it's new or is read back from the disk.
import json { Json }
import ./parts { Kit, Limits }
import ./tray { Part, Tray }

// An accepted set. It keeps its own measurements and limits, so that its sheet stays true if the
// batch's files are corrected later.
pub data Assembly { kit: Kit, limits: Limits, accepted_at: Moment }
  where limits.allow(kit.lens, kit.barrel, kit.spacers), "a set doesn't meet its limits"

// Assembly `number` was taken apart, and all but its `damaged` parts went back on the tray.
pub data Teardown { number: Size, damaged: List<Part>, taken_apart_at: Moment }

// `place` is its position among the parts that were then out as damaged, which tells two spacers of
// one thickness apart.
pub data Restoration { part: Part, place: Size }

pub type Decision =
  | built(Assembly)
  | damaged(Part)
  | deferred(lens_id: Text)
  | taken_apart(Teardown)
  | restored(Restoration)

pub Decision is Json

// An assembly keeps its number, and has a sheet, even once it has been taken apart.
pub data Build { assembly: Assembly, teardown: Teardown? = none }

pub fn Build.stands(self) -> Bool { @teardown is none }

// Where the parts are that aren't on the tray. Both lists start with the oldest, so assembly number
// 1 is the first of the builds.
pub data Used { builds: List<Build> = [], damaged: List<Part> = [] }

pub type Bench {
  pub readonly received: Tray,
  pub readonly tray: Tray,
  pub readonly decisions: List<Decision>,
  pub readonly used: Used,
}
  // **No part is used twice.** Each part that came in is on the tray, in one standing assembly or
  // damaged.
  claim every part: Part {
    @tray.count(part) + @used.count(part) == @received.count(part)
  }

  // What's used is just what the decisions say.
  claim @used.builds == builds_after(@decisions) and @used.damaged == damaged_after(@decisions)

  // What's left is judged by the limits and the measurements that came in.
  claim @tray.is_part_of(@received)

pub spec fn Used.count(self, part: Part) -> Int {
  times_built(@builds, part) + @damaged.count_of(part)
}

pub spec fn times_built(builds: [Build], part: Part) -> Int {
  builds.sum(build => build.holds(part))
}

pub spec fn Build.holds(self, part: Part) -> Int {
  claim result >= 0

  if @teardown is none { times_in(@assembly.kit, part) } else { 0 }
}

pub spec fn times_in(kit: Kit, part: Part) -> Int {
  claim result >= 0

  match part {
    :lens(id) => Int(kit.lens.id == id)
    :barrel(id) => Int(kit.barrel.id == id)
    :spacer(thickness) => kit.spacers.count_of(thickness)
  }
}

pub spec fn builds_after(decisions: [Decision]) -> [Build] {
  latest = decisions.last() else return []
  builds = builds_after(decisions[..decisions.size - 1])
  match latest {
    :built(assembly) => builds + [Build { assembly }]
    :taken_apart(teardown) if 1 <= teardown.number <= builds.size => {
      at = teardown.number - 1
      builds[..at] + [Build { ..builds[at], teardown }] + builds[at + 1..]
    }
    else => builds
  }
}

pub spec fn damaged_after(decisions: [Decision]) -> [Part] {
  latest = decisions.last() else return []
  damaged = damaged_after(decisions[..decisions.size - 1])
  match latest {
    :damaged(part) => damaged + [part]
    :taken_apart(teardown) => damaged + teardown.damaged
    :restored(back) if back.place < damaged.size =>
      damaged[..back.place] + damaged[back.place + 1..]
    else => damaged
  }
}

// In the order that they go together, with each spacer by itself.
pub fn parts_of(kit: Kit) -> List<Part> {
  claim every part: Part { result.count_of(part) == times_in(kit, part) }

  [Part.barrel(kit.barrel.id)]
    + kit.spacers.map(thickness => Part.spacer(thickness))
    + [Part.lens(kit.lens.id)]
}

pub data Unavailable { part: Part }

// A decision gives back parts that aren't out.
pub data NotOut {}

// A part that came back counts as never used, so `received` needn't have it any more.
pub fn Bench.replay(take received: Tray, take decisions: List<Decision>) -> Bench {
  claim if succeeds {
    identical(result.received, received) and result.decisions == decisions
  }

  var used = Used {}
  for at, decision in decisions {
    invariant used.builds == builds_after(decisions[..at])

    used.note(decision)
  }

  Bench { tray: left_of(received, used), received, decisions, used }
}

pub fn Bench.apply(edit self, decision: Decision) {
  claim if succeeds { @decisions == old @decisions + [decision] } else { identical(self, old self) }
  claim identical(@received, old @received)
  claim succeeds == (old self).allows(decision)

  var used = copy @used, tray = copy @tray
  used.note(decision)
  match decision {
    :built(assembly) => take_kit(edit tray, assembly.kit)
    :damaged(part) => take_part(edit tray, part)
    :deferred(_) => {}  // The lens may since have been taken off the list.

    // Parts come back with the measurements, and in the order, that the files have now.
    :taken_apart(_) | :restored(_) => tray = left_of(@received, used)
  }

  @used = used
  @tray = tray
  @decisions.push(decision)
}

// A decision can only use up parts that are on the tray, and **give back those that are out.**
pub spec fn Bench.allows(self, decision: Decision) -> Bool {
  match decision {
    :built(assembly) => every part: Part { times_in(assembly.kit, part) <= @tray.count(part) }
    :damaged(part) => @tray.count(part) > 0
    :deferred(_) => true
    :taken_apart(teardown) => @used.builds.get(teardown.number - 1) is some(build)
      and build.teardown is none
      and every part in teardown.damaged {
        teardown.damaged.count_of(part) <= times_in(build.assembly.kit, part)
      }
    :restored(back) => @used.damaged.get(back.place) == back.part
  }
}

fn Used.note(edit self, decision: Decision) {
  match decision {
    :built(assembly) => @builds.push(Build { assembly })
    :damaged(part) => @damaged.push(part)
    :deferred(_) => {}
    :taken_apart(teardown) => {
      edit build = @builds.get(teardown.number - 1) else fail NotOut {}
      if not build.stands() or not has_all(build.assembly.kit, teardown.damaged) { fail NotOut {} }
      build.teardown = teardown
      @damaged.extend(teardown.damaged)
    }
    :restored(back) => {
      if @damaged.get(back.place) != back.part { fail NotOut {} }
      @damaged.remove(back.place)
    }
  }
}

fn has_all(kit: Kit, parts: [Part]) -> Bool {
  claim result == every part in parts { parts.count_of(part) <= times_in(kit, part) }

  own = parts_of(kit)
  parts.all(part => parts.count(other => other == part) <= own.count(other => other == part))
}

fn left_of(received: Tray, used: Used) -> Tray {
  claim succeeds == every part: Part { used.count(part) <= received.count(part) }
  claim if succeeds {
    result.is_part_of(received) and every part: Part {
      result.count(part) + used.count(part) == received.count(part)
    }
  }

  // The parts are struck off these sets, since a search of the tray for each would be slow.
  var lens_ids = Set.of(received.lenses.map(lens => lens.id))
  var barrel_ids = Set.of(received.barrels.map(barrel => barrel.id))
  var spacers = copy received.spacers
  parts = used.parts()
  for at, part in parts {
    invariant every other: Part {
      received.count(other) - parts[..at].count_of(other) == match other {
        :lens(id) => Int(lens_ids.has(id))
        :barrel(id) => Int(barrel_ids.has(id))
        :spacer(thickness) => spacers.count(thickness)
      }
    }

    prove parts.count_of(part) > parts[..at].count_of(part)
    was_there = match part {
      :lens(id) => lens_ids.swap_remove(id)
      :barrel(id) => barrel_ids.swap_remove(id)
      :spacer(thickness) => spacers.draw([thickness])
    }

    prove was_there or used.count(part) > received.count(part)
    if not was_there { fail Unavailable { part } }
  }

  Tray {
    limits: received.limits,
    lenses: received.lenses.filter(lens => lens_ids.has(lens.id)),
    barrels: received.barrels.filter(barrel => barrel_ids.has(barrel.id)),
    spacers,
  }
}

fn Used.parts(self) -> List<Part> {
  claim every part: Part { result.count_of(part) == @count(part) }

  var parts = List<Part>()
  for at, build in @builds {
    invariant every part: Part { parts.count_of(part) == times_built(@builds[..at], part) }

    if build.stands() { parts.append(parts_of(build.assembly.kit)) }
  }

  parts + @damaged
}

fn take_kit(edit tray: Tray, kit: Kit) {
  claim tray.is_part_of(old tray)
  claim succeeds == every part: Part { times_in(kit, part) <= (old tray).count(part) }
  claim if succeeds {
    every part: Part {
      tray.count(part) + times_in(kit, part) == (old tray).count(part)
    }
  }

  take_part(edit tray, :lens(kit.lens.id))
  take_part(edit tray, :barrel(kit.barrel.id))
  spec before = tray
  for at, thickness in kit.spacers {
    invariant every part: Part {
      tray.count(part)
        == before.count(part)
          - if part is :spacer(each) { kit.spacers[..at].count_of(each) } else { 0 }
    }

    take_part(edit tray, :spacer(thickness))
  }
}

fn take_part(edit tray: Tray, part: Part) {
  if not tray.remove(part) { fail Unavailable { part } }
}

// The number of the sheet that the last decision made or voided, if it did either.
pub fn Bench.sheet_of_last_decision(self) -> Size? {
  match try @decisions.last() {
    :built(_) => @used.builds.size
    :taken_apart(teardown) => teardown.number
    else => none
  }
}

// Counts only the assemblies that stand.
pub fn Bench.assembly_count(self) -> Size { @used.builds.count(build => build.stands()) }

// The harm itself, with no counting: two standing assemblies never name the same lens or barrel.
pub proof fn assemblies_share_nothing(bench: Bench, first: Size, second: Size) {
  require first < second < bench.used.builds.size

  spec builds = bench.used.builds
  spec a = builds[first].assembly
  spec b = builds[second].assembly
  claim if builds[first].stands() and builds[second].stands() {
    a.kit.lens.id != b.kit.lens.id and a.kit.barrel.id != b.kit.barrel.id
  }

  counts_both(builds, first, second, :lens(a.kit.lens.id))
  counts_both(builds, first, second, :barrel(a.kit.barrel.id))
}

proof fn counts_both(builds: [Build], first: Size, second: Size, part: Part) {
  require first < second < builds.size

  claim times_built(builds, part) >= builds[first].holds(part) + builds[second].holds(part)
}
