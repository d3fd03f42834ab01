// A set that's offered for a lens, and what has to be true of it. outlook.stet works them out.
import ./matching { Matching }
import ./pairs { Pick, can_build, no_pairing_exceeds, suits }
import ./parts { Measure }
import ./plan { can_build_all }
import ./tray { Tray }

// A set, and how things would stand once it had been built.
pub data Offer {
  pick: Pick,
  // How many other lenses could then be paired.
  others: Size,
  // How far the greatest number of pairs would fall, counting this set as one of them.
  pairs_lost: Size,
  // How many of `others` separate spacers have been found for.
  supplied: Size,
  // The other lenses that have a partner now, and would have none.
  stranded: List<Size>,
}

pub fn Offer.needs_warning(self) -> Bool {
  @pairs_lost > 0 or @supplied < @others or not @stranded.is_empty()
}

// **A set fits, and costs nothing unless it has a warning.** It lists just the lenses that it
// strands.
pub spec fn is_honest(offer: Offer, tray: Tray) -> Bool {
  can_build(tray, offer.pick)
    and (offer.needs_warning() or costs_nothing(offer.pick, tray))
    and admits_lost_pairs(offer, tray)
    and every lens: Size { offer.stranded.has(lens) == strands(offer.pick, lens, tray) }
}

// The harm itself, in the drawing's terms.
pub spec fn has_too_many_spacers(offer: Offer, tray: Tray) -> Bool {
  tray.limits.max_spacers is some(most) and offer.pick.spacers.size > most
}

// **A lost pair is never played down.** `others` pairs can be had once the set is built, so adding
// the set and the pairs that it's said to lose comes to at least the greatest number on the tray.
pub spec fn admits_lost_pairs(offer: Offer, tray: Tray) -> Bool {
  no_pairing_exceeds(tray, offer.others + 1 + offer.pairs_lost) and any rest: Matching {
    rest.size == offer.others and is_left_open(rest, offer.pick, tray)
  }
}

pub spec fn is_left_open(matching: Matching, pick: Pick, tray: Tray) -> Bool {
  every lens, partner in matching.barrel_of {
    if partner is some(barrel) { still_suits(pick, lens, barrel, tray) }
  }
}

// The set takes the last partner that another lens has.
pub spec fn strands(pick: Pick, lens: Size, tray: Tray) -> Bool {
  lens != pick.lens
    and (any barrel: Size { suits(tray, lens, barrel) })
    and not any barrel: Size { still_suits(pick, lens, barrel, tray) }
}

// The pair can be made to fit with the parts that the set leaves.
pub spec fn still_suits(pick: Pick, lens: Size, barrel: Size, tray: Tray) -> Bool {
  lens != pick.lens and barrel != pick.barrel and any spacers: List<Measure> {
    can_build(tray, Pick { lens, barrel, spacers }) and every thickness: Measure {
      pick.spacers.count_of(thickness) + spacers.count_of(thickness)
        <= tray.spacers.count(thickness)
    }
  }
}

// The set is one of several that can all be built, and no other choice gives more pairs than those.
pub spec fn costs_nothing(pick: Pick, tray: Tray) -> Bool {
  any picks: List<Pick> {
    picks.has(pick) and can_build_all(tray, picks) and no_pairing_exceeds(tray, picks.size)
  }
}

// **Every barrel that suits a lens is offered,** and the offers are all for that lens.
pub spec fn offers_every_partner(offers: [Offer], lens: Int, tray: Tray) -> Bool {
  (every offer in offers { offer.pick.lens == lens }) and every pick: Pick {
    if pick.lens == lens and can_build(tray, pick) {
      any offer in offers { offer.pick.barrel == pick.barrel }
    }
  }
}
