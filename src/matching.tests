import graph
import random

test "a lens moves over to make room for another" {
  var matching = Matching.new(2, 2)
  matching.pair_if_free(0, 0)
  matching.pair_if_free(1, 0)
  expect matching.size == 1
  matching.grow([[0, 1], [0]], 2, (_, _) => true)
  expect matching.barrel_of == [1, 0] and matching.lens_of == [1, 0]
}

test "a pair that isn't open is never made" {
  var matching = Matching.new(2, 2)
  matching.grow([[0, 1], [0]], 2, (_, barrel) => barrel != 1)
  expect matching.size == 1 and matching.lens_of[1] is none
}

const side = 7
type Position = Int where 0 <= it < side

test "a matching has as many pairs as the graph library finds, and a bottleneck of that size" (
  pairs: List<(Position, Position)>,
) {
  var partners = List.filled(side, List<Size>()), matching = Matching.new(side, side)
  for (lens, barrel) in pairs {
    partners[lens].push_unique(barrel)
    if lens % 2 == 0 { matching.pair_if_free(lens, barrel) }
  }

  matching.grow(partners, side, (_, _) => true)
  edges: List<(Int, Int)> = pairs.map(((lens, barrel)) => (Int(lens), side + barrel))
  network = graph.Network.undirected(2 * side, edges) else panic("the edges are in range")
  expect 2 * matching.size == network.maximum_matching().count(partner => partner is not none)
  expect matching.size == matching.barrel_of.count(barrel => barrel is not none)
  for lens, partner in matching.barrel_of {
    barrel = partner else continue
    expect partners[lens].has(barrel) and matching.lens_of[barrel] == lens
  }

  bottleneck = matching.bottleneck(partners)
  expect bottleneck.size == matching.size
  expect pairs.all(
    ((lens, barrel)) => bottleneck.has(:lens(lens)) or bottleneck.has(:barrel(barrel))
  )
}

test "with any barrel taken out, the first moves lead to the same next pair as all the partners" {
  var longest_chain = 0
  for seed in 0..300 {
    var rng = random.new(u64(seed)), partners = List.filled(12, List<Size>())
    var matching = Matching.new(12, 10)
    for _ in 0..15 + seed % 30 { partners[rng.below(12)].push_unique(rng.below(10)) }
    is_closed = List.filled_by(12, _ => List.filled_by(10, _ => rng.below(6) == 0))
    matching.grow(partners, 6 + seed % 4, (lens, barrel) => not is_closed[lens][barrel])
    moves = matching.first_moves(
      partners,
      (lens, barrel) => partners[lens].has(barrel) and not is_closed[lens][barrel],
    )

    for taken, holder in matching.lens_of {
      if holder is none { continue }
      var quick = Matching.new(12, 10)
      for barrel, other in matching.lens_of {
        if other is some(lens) and barrel != taken { quick.pair_if_free(lens, barrel) }
      }

      var slow = copy quick
      quick.grow(moves, matching.size, (_, barrel) => barrel != taken)
      slow.grow(
        partners,
        matching.size,
        (lens, barrel) => barrel != taken and not is_closed[lens][barrel],
      )
      expect quick == slow
      moved = List.filled_by(12, at => at).count(at => slow.barrel_of[at] != matching.barrel_of[at])
      longest_chain = max(longest_chain, moved)
    }
  }

  expect longest_chain >= 4
}
