import ./decisions { bench_of, built, taken_apart }
import ./samples { barrel, lens, tray_of }

const batch = samples.two_pairs()

test "an assembly's parts leave the tray" {
  var bench = bench_of(batch)
  bench.apply(built(batch, "L1", "B2", [10, 10]))
  expect bench.tray == tray_of([lens("L2")], [barrel("B1", short_by: 20)], [10, 20])
  expect bench.used.builds.size == 1
}

test "a set with a used part is refused, and takes none of its other parts" {
  var bench = bench_of(batch)
  bench.apply(built(batch, "L1", "B1", [10, 10]))
  expect bench.apply(built(batch, "L1", "B2", [20])) fails Unavailable { part: :lens("L1") }
  expect bench.apply(built(batch, "L2", "B1", [20])) fails Unavailable { part: :barrel("B1") }
  expect bench.apply(built(batch, "L2", "B2", [10, 10])) fails Unavailable { part: :spacer(10) }
  bench.apply(built(batch, "L2", "B2", [20]))
  expect bench.tray.spacers.count(10) == 1 and bench.tray.spacers.count(20) == 0
}

test "a damaged part can't be built with, or damaged again" {
  var bench = bench_of(batch)
  part = each(Part.lens("L1"), Part.barrel("B1"), Part.spacer(20))
  bench.apply(:damaged(part))
  expect bench.apply(built(batch, "L1", "B1", [20])) fails Unavailable { .. }
  expect bench.apply(:damaged(part)) fails Unavailable { .. }
}

test "a lens and a barrel may have the same id" {
  var bench = bench_of(tray_of([lens("7")], [barrel("7")]))
  bench.apply(:damaged(:lens("7")))
  expect bench.tray == tray_of([], [barrel("7")])
}

test "a set that's taken apart comes back in the files' order, and keeps its number" {
  var bench = bench_of(batch)
  bench.apply(built(batch, "L1", "B1", [10, 10]))
  bench.apply(taken_apart(1))
  expect bench.tray == batch and bench.assembly_count() == 0

  bench.apply(built(batch, "L1", "B2", [20]))
  expect bench.used.builds.map(build => build.stands()) == [false, true]
}

test "the parts that were marked damaged stay out when their set is taken apart" {
  var bench = bench_of(batch)
  bench.apply(built(batch, "L1", "B1", [10, 10]))
  bench.apply(taken_apart(1, [:spacer(10), :lens("L1")]))
  expect bench.tray == tray_of([lens("L2")], batch.barrels, [10, 10, 20])
  expect bench.used.damaged == [:spacer(10), :lens("L1")]
}

test "only a standing set can be taken apart, and only its own parts marked" {
  var bench = bench_of(batch)
  for decision in [
    built(batch, "L1", "B1", [20]),
    taken_apart(1),
    built(batch, "L1", "B1", [10, 10]),
  ] {
    bench.apply(decision)
  }

  bad = each(
    taken_apart(0),
    taken_apart(1),
    taken_apart(3),
    taken_apart(2, [:lens("L2")]),
    taken_apart(2, [:lens("L1"), :lens("L1")]),
    taken_apart(2, [:spacer(10), :spacer(10), :spacer(10)]),
  )
  expect bench.apply(bad) fails NotOut {}
  expect Bench.replay(bench.received, bench.decisions + [bad]) fails NotOut {}
}

test "a replay needs no row for a part that came back, but does for one that's damaged" {
  received = tray_of([lens("L2")], [])
  whole = [built(batch, "L1", "B1", [20]), taken_apart(1)]
  expect Bench.replay(received, whole).tray == received

  part = each(Part.lens("L1"), Part.barrel("B1"), Part.spacer(20))
  expect Bench.replay(received, [whole[0], taken_apart(1, [part])]) fails Unavailable(e)
    and e.part == part
}

test "a damaged part comes back once, and then needs no row" {
  var bench = bench_of(batch)
  part = each(Part.lens("L1"), Part.barrel("B1"), Part.spacer(20))
  bench.apply(:damaged(part))
  expect bench.apply(:restored(Restoration { part: :spacer(10), place: 0 })) fails NotOut {}
  bench.apply(:restored(Restoration { part, place: 0 }))
  expect bench.tray == batch
  expect bench.apply(:restored(Restoration { part, place: 0 })) fails NotOut {}
  expect Bench.replay(tray_of([], []), bench.decisions) succeeds
}
