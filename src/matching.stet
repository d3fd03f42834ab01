// The greatest number of pairs, as a bipartite matching. Lenses and barrels are only positions
// here, and `partners[lens]` lists the barrels that suit a lens, in order of preference.
//
// The graph library has a maximum matching too, but it can't carry on from an earlier answer, and
// every offer needs one that differs from the last by a pair or two.

pub type Matching {
  pub readonly barrel_of: List<Size?>,
  pub readonly lens_of: List<Size?>,
  pub readonly size: Size = 0,
}
  // The two lists say the same, so no part has two partners.
  claim every lens, partner in @barrel_of {
    if partner is some(barrel) { barrel < @lens_of.size and @lens_of[barrel] == lens }
  }

  claim every barrel, holder in @lens_of {
    if holder is some(lens) { lens < @barrel_of.size and @barrel_of[lens] == barrel }
  }

  claim @size == @barrel_of.count(partner => partner is not none)

pub type Member = lens(Size) | barrel(Size)

pub fn Matching.new(lens_count: Size, barrel_count: Size) -> Matching {
  Matching { barrel_of: List.filled(lens_count, none), lens_of: List.filled(barrel_count, none) }
}

// Pairs the two, unless either has a partner.
pub fn Matching.pair_if_free(edit self, lens: Size, barrel: Size) {
  if @barrel_of[lens] is not none or @lens_of[barrel] is not none { return }
  @barrel_of[lens] = barrel
  @lens_of[barrel] = lens
  @size += 1
}

pub spec fn may_pair(
  lens: Size,
  barrel: Size,
  partners: [List<Size>],
  is_open: fn(Size, Size) -> Bool,
) -> Bool {
  lens < partners.size and partners[lens].has(barrel) and is_open(lens, barrel)
}

// Adds pairs that `is_open` allows, until there are `enough` or there can be no more.
pub fn Matching.grow(
  edit self,
  partners: [List<Size>],
  enough: Int,
  is_open: fn(Size, Size) -> Bool,
) {
  claim every lens, partner in @barrel_of {
    if partner is some(barrel) {
      (old @barrel_of).get(lens) == some(partner) or may_pair(lens, barrel, partners, is_open)
    }
  }

  while @size < enough {
    search = @search(partners, is_open)
    var next: Size? = search.free_barrel else return

    // Each lens on the path moves to the barrel that it reached, and frees its own.
    while next is some(barrel) {
      // `next` is the one barrel that no lens has, though `lens_of` may say otherwise.
      invariant every lens, partner in @barrel_of {
        if partner is some(held) {
          next != held and held < @lens_of.size and @lens_of[held] == lens
        }
      }

      invariant every held, holder in @lens_of {
        if holder is some(lens) and next != held {
          lens < @barrel_of.size and @barrel_of[lens] == held
        }
      }

      invariant @barrel_of.count(partner => partner is not none) == @size + Int(next is none)

      lens = search.reached_from[barrel] else panic("every barrel on the path was reached")
      @lens_of[barrel] = lens
      next = replace(edit @barrel_of[lens], barrel)
    }

    @size += 1
  }
}

// Returns parts of which every suitable pair has at least one, so that there can't be more pairs
// than these. Once the matching can't grow, it has just that many (König's theorem).
pub fn Matching.bottleneck(self, partners: [List<Size>]) -> Set<Member> {
  search = @search(partners, (_, _) => true)
  var members = Set<Member>()
  for barrel, holder in @lens_of {
    lens = holder else continue
    members.add(if search.reached_from[barrel] is none { :lens(lens) } else { :barrel(barrel) })
  }

  members
}

// Cuts each lens's partners down to the one that starts its shortest chain of moves to a free
// barrel, if it has such a chain. With any one barrel taken out, `grow` finds the same next pair
// from these as from all of them, and far sooner. `is_open` has to be false for a barrel that isn't
// a partner.
pub fn Matching.first_moves(
  self,
  partners: [List<Size>],
  is_open: fn(Size, Size) -> Bool,
) -> List<List<Size>> {
  var moves = List.filled(partners.size, List<Size>())
  var can_be_had = @lens_of.map(holder => holder is none)

  // Each round works one move further back, from the barrels that the last one could free.
  var freed = List<Size>.filled_by(can_be_had.size, at => at).filter(barrel => can_be_had[barrel])
  while not freed.is_empty() {
    latest = replace(edit freed, [])
    for barrel in latest { can_be_had[barrel] = true }
    for lens, barrels in partners {
      if not moves[lens].is_empty() or not latest.any(barrel => is_open(lens, barrel)) { continue }
      first = barrels.first_where(barrel => can_be_had[barrel] and is_open(lens, barrel))
      moves[lens].push(first else panic("an open barrel is a partner"))
      if @barrel_of[lens] is some(held) { freed.push(held) }
    }
  }

  moves
}

// `reached_from` has the lens that could move to each barrel.
type Search { reached_from: List<Size?>, free_barrel: Size? }

// Looks for the shortest chain of moves that gives an unpaired lens a barrel.
fn Matching.search(self, partners: [List<Size>], is_open: fn(Size, Size) -> Bool) -> Search {
  claim if result.free_barrel is some(barrel) {
    barrel < @lens_of.size and @lens_of[barrel] is none
  }

  claim has_only_open_moves(result.reached_from, partners, is_open)

  var reached_from: List<Size?> = List.filled(@lens_of.size, none), waiting = Deque<Size>()
  for lens, barrel in @barrel_of {
    if barrel is none { waiting.push_back(lens) }
  }

  while waiting.pop_front() is some(lens) {
    invariant has_only_open_moves(reached_from, partners, is_open)

    for barrel in partners[lens] {
      if reached_from[barrel] is not none or not is_open(lens, barrel) { continue }
      reached_from[barrel] = lens
      waiting.push_back(@lens_of[barrel] else return Search { reached_from, free_barrel: barrel })
    }
  }

  Search { reached_from, free_barrel: none }
}

spec fn has_only_open_moves(
  reached_from: [Size?],
  partners: [List<Size>],
  is_open: fn(Size, Size) -> Bool,
) -> Bool {
  every barrel, mover in reached_from {
    if mover is some(lens) { may_pair(lens, barrel, partners, is_open) }
  }
}
