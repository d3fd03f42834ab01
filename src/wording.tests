import ./app { Tally }
import ./pairs { Pick }
import ./samples { lens, tray_of }

fn forecast_of(pairs_before: Size, pairs_after: Size, supplied: Size) -> Forecast {
  Forecast {
    before: Tally { built: 0, pairs: pairs_before },
    after: Tally { built: 0, pairs: pairs_after },
    supplied,
  }
}

expect stack([50, 50, 25, 10, 10, 10]) == "2×50 + 25 + 3×10"

test "a long list of lenses is cut short" {
  expect some_of(["a", "b", "c"]) == "a, b and c"
  expect some_of(["a", "b", "c", "d"]) == "a, b, c and d"
  expect some_of(["a", "b", "c", "d", "e", "f"]) == "a, b, c, d and 2 more"
}

test "each kind of warning has its own words" {
  tray = tray_of([lens("L1"), lens("L2")], [])
  safe = Offer {
    pick: Pick { lens: 0, barrel: 0, spacers: [] },
    others: 3,
    pairs_lost: 0,
    supplied: 3,
    stranded: [],
  }

  losing = Offer { ..safe, pairs_lost: 2 }
  stranding = Offer { ..safe, stranded: [1] }
  short = Offer { ..safe, supplied: 2 }
  expect [safe, losing, stranding, short].map(effect)
    == ["no loss", "! loses 2 pairs", "! only partner", "! few spacers"]
  expect consequences(losing, tray)
    == ["This lowers the greatest number of pairs from 6 to 4, counting this one."]
  expect consequences(stranding, tray) == ["It leaves L2 with no partner."]
  expect consequences(short, tray) == [
    "Spacers may run short: enough were found for 2 of the 3 other lenses that could be paired.",
  ]
}

test "every count in a warning has its comma" {
  tray = tray_of(List.filled_by(1_004, at => lens("L{at}")), [])
  offer = Offer {
    pick: Pick { lens: 0, barrel: 0, spacers: [] },
    others: 3_000,
    pairs_lost: 1_000,
    supplied: 2_000,
    stranded: List.filled_by(1_004, at => at),
  }

  expect effect(offer) == "! loses 1,000 pairs"
  expect consequences(offer, tray) == [
    "This lowers the greatest number of pairs from 4,001 to 3,001, counting this one.",
    "It leaves L0, L1, L2, L3 and 1,000 more with no partner.",
    "Spacers may run short: enough were found for 2,000 of the 3,000 other lenses that could be paired.",
  ]
  expect damage(forecast_of(3_000, 3_000, 3_000)) == "The greatest number of pairs stays at 3,000."
  expect damage(forecast_of(3_000, 2_000, 1_000)).lines() == [
    "This lowers the greatest number of pairs from 3,000 to 2,000.",
    "Spacers may run short: enough were found for 1,000 of the 2,000 pairs.",
  ]
}
