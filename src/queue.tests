import ./bench { Decision, built, new_bench, taken_apart }
import ./samples { lens, tray_of }

test "a deferred lens stays on the tray" {
  var bench = new_bench()
  bench.apply(:deferred("L1"))
  bench.apply(:deferred("L9"))
  expect bench.tray == new_bench().tray
  expect queue_of(bench).map(waiting => waiting.is_deferred) == [false, true]
}

test "the queue ends with the lens that was deferred last" {
  var bench = Bench.new(tray_of(["L0", "L1", "L2", "L3"].map(id => lens(id)), []))
  for id in ["L0", "L2", "L0"] { bench.apply(:deferred(id)) }
  expect queue_of(bench).map(waiting => waiting.lens) == [1, 3, 2, 0]
  expect queue_of(bench).map(waiting => waiting.is_deferred) == [false, false, true, true]
}

test "a lens that comes back isn't deferred" {
  var bench = new_bench()
  for decision in [Decision.deferred("L1"), built("L1", "B1", [20]), taken_apart(1)] {
    bench.apply(decision)
  }

  expect queue_of(bench) == queue_of(new_bench())
}
