import graph

test "a lens moves over to make room for another" {
  var matching = Matching.new(2, 2)
  matching.pair_if_free(0, 0)
  matching.pair_if_free(1, 0)
  expect matching.size == 1
  matching.grow([[0, 1], [0]], 2, (_, _) => true)
  expect matching.barrel_of == [1, 0] and matching.lens_of == [1, 0]
}

test "a pair that isn't open is never made" {
  var matching = Matching.new(2, 2)
  matching.grow([[0, 1], [0]], 2, (_, barrel) => barrel != 1)
  expect matching.size == 1 and matching.lens_of[1] is none
}

const side = 7
type Position = Int where 0 <= it < side

test "it finds as many pairs as the graph library, and a bottleneck of that size" (
  pairs: List<(Position, Position)>,
) {
  var partners = List.filled(side, List<Size>()), matching = Matching.new(side, side)
  for (lens, barrel) in pairs {
    partners[lens].push_unique(barrel)
    if lens % 2 == 0 { matching.pair_if_free(lens, barrel) }
  }

  matching.grow(partners, side, (_, _) => true)
  edges: List<(Int, Int)> = pairs.map(((lens, barrel)) => (Int(lens), side + barrel))
  network = graph.Network.undirected(2 * side, edges) else panic("the edges are in range")
  expect 2 * matching.size == network.maximum_matching().count(partner => partner is not none)
  expect matching.size == matching.barrel_of.count(barrel => barrel is not none)
  for lens, partner in matching.barrel_of {
    barrel = partner else continue
    expect partners[lens].has(barrel) and matching.lens_of[barrel] == lens
  }

  bottleneck = matching.bottleneck(partners)
  expect bottleneck.size == matching.size
  expect pairs.all(
    ((lens, barrel)) => bottleneck.has(:lens(lens)) or bottleneck.has(:barrel(barrel))
  )
}
