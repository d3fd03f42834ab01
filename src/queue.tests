import ./bench { Decision }
import ./decisions { bench_of, built, taken_apart }
import ./samples { lens, tray_of }

const batch = samples.two_pairs()

test "a deferred lens stays on the tray" {
  var bench = bench_of(batch)
  bench.apply(:deferred("L1"))
  bench.apply(:deferred("L9"))
  expect bench.tray == batch
  expect queue_of(bench).map(waiting => waiting.is_deferred) == [false, true]
}

test "the queue ends with the lens that was deferred last" {
  var bench = bench_of(tray_of(["L0", "L1", "L2", "L3"].map(id => lens(id)), []))
  for id in ["L0", "L2", "L0"] { bench.apply(:deferred(id)) }
  expect queue_of(bench).map(waiting => waiting.lens) == [1, 3, 2, 0]
  expect queue_of(bench).map(waiting => waiting.is_deferred) == [false, false, true, true]
}

test "a lens that comes back isn't deferred" {
  var bench = bench_of(batch)
  for decision in [Decision.deferred("L1"), built(batch, "L1", "B1", [20]), taken_apart(1)] {
    bench.apply(decision)
  }

  expect queue_of(bench) == queue_of(bench_of(batch))
}
