import ./parts { Measure }
import ./samples { barrel, lens, limits, tray_of }

pub fn new_bench() -> Bench {
  barrels = [barrel("B1", short_by: 20), barrel("B2", short_by: 20)]
  Bench.new(tray_of([lens("L1"), lens("L2")], barrels, [10, 10, 10, 20]))
}

pub fn built(lens_id: Str, barrel_id: Str, spacers: [Measure]) -> Decision {
  kit = Kit { lens: lens(lens_id), barrel: barrel(barrel_id, short_by: 20), spacers }
  :built(Assembly { kit, limits, accepted_at: Moment.epoch() })
}

test "an assembly's parts leave the tray" {
  var bench = new_bench()
  bench.apply(built("L1", "B2", [10, 10]))
  expect bench.tray == tray_of([lens("L2")], [barrel("B1", short_by: 20)], [10, 20])
  expect bench.used.builds.size == 1
}

test "a set with a used part is refused, and takes none of its other parts" {
  var bench = new_bench()
  bench.apply(built("L1", "B1", [10, 10]))
  expect bench.apply(built("L1", "B2", [20])) fails Unavailable { part: :lens("L1") }
  expect bench.apply(built("L2", "B1", [20])) fails Unavailable { part: :barrel("B1") }
  expect bench.apply(built("L2", "B2", [10, 10])) fails Unavailable { part: :spacer(10) }
  bench.apply(built("L2", "B2", [20]))
  expect bench.tray.spacers.count(10) == 1 and bench.tray.spacers.count(20) == 0
}

test "a damaged part can't be built with, or damaged again" {
  var bench = new_bench()
  part = each(Part.lens("L1"), Part.barrel("B1"), Part.spacer(20))
  bench.apply(:damaged(part))
  expect bench.apply(built("L1", "B1", [20])) fails Unavailable { .. }
  expect bench.apply(:damaged(part)) fails Unavailable { .. }
}

test "a lens and a barrel may have the same id" {
  var bench = Bench.new(tray_of([lens("7")], [barrel("7")]))
  bench.apply(:damaged(:lens("7")))
  expect bench.tray == tray_of([], [barrel("7")])
}

pub fn taken_apart(number: Size, damaged: [Part] = []) -> Decision {
  :taken_apart(Teardown { number, damaged, taken_apart_at: Moment.epoch() })
}

test "a set that's taken apart comes back in the files' order, and keeps its number" {
  var bench = new_bench()
  bench.apply(built("L1", "B1", [10, 10]))
  bench.apply(taken_apart(1))
  expect bench.tray == new_bench().tray and bench.assembly_count() == 0

  bench.apply(built("L1", "B2", [20]))
  expect bench.used.builds.map(build => build.stands()) == [false, true]
}

test "the parts that were marked damaged stay out" {
  var bench = new_bench()
  bench.apply(built("L1", "B1", [10, 10]))
  bench.apply(taken_apart(1, [:spacer(10), :lens("L1")]))
  expect bench.tray == tray_of([lens("L2")], new_bench().tray.barrels, [10, 10, 20])
  expect bench.used.damaged == [:spacer(10), :lens("L1")]
}

test "only a standing set can be taken apart, and only its own parts marked" {
  var bench = new_bench()
  for decision in [built("L1", "B1", [20]), taken_apart(1), built("L1", "B1", [10, 10])] {
    bench.apply(decision)
  }

  bad = each(
    taken_apart(0),
    taken_apart(1),
    taken_apart(3),
    taken_apart(2, [:lens("L2")]),
    taken_apart(2, [:lens("L1"), :lens("L1")]),
    taken_apart(2, [:spacer(10), :spacer(10), :spacer(10)]),
  )
  expect bench.apply(bad) fails NotOut {}
  expect Bench.replay(bench.received, bench.decisions + [bad]) fails NotOut {}
}

test "a replay needs no row for a part that came back, but does for one that's damaged" {
  received = tray_of([lens("L2")], [])
  whole = [built("L1", "B1", [20]), taken_apart(1)]
  expect Bench.replay(received, whole).tray == received

  part = each(Part.lens("L1"), Part.barrel("B1"), Part.spacer(20))
  expect Bench.replay(received, [whole[0], taken_apart(1, [part])]) fails Unavailable(e)
    and e.part == part
}

test "a damaged part comes back once, and then needs no row" {
  var bench = new_bench()
  part = each(Part.lens("L1"), Part.barrel("B1"), Part.spacer(20))
  bench.apply(:damaged(part))
  expect bench.apply(:restored(Restoration { part: :spacer(10), place: 0 })) fails NotOut {}
  bench.apply(:restored(Restoration { part, place: 0 }))
  expect bench.tray == new_bench().tray
  expect bench.apply(:restored(Restoration { part, place: 0 })) fails NotOut {}
  expect Bench.replay(tray_of([], []), bench.decisions) succeeds
}
