import ./pairs { Pick }
import ./samples { lens, tray_of }

expect stack([50, 50, 25, 10, 10, 10]) == "2×50 + 25 + 3×10"

test "a long list of lenses is cut short" {
  expect some_of(["a", "b", "c"]) == "a, b and c"
  expect some_of(["a", "b", "c", "d"]) == "a, b, c and d"
  expect some_of(["a", "b", "c", "d", "e", "f"]) == "a, b, c, d and 2 more"
}

test "each kind of warning has its own words" {
  tray = tray_of([lens("L1"), lens("L2")], [])
  safe = Offer {
    pick: Pick { lens: 0, barrel: 0, spacers: [] },
    others: 3,
    pairs_lost: 0,
    supplied: 3,
    stranded: [],
  }

  losing = Offer { ..safe, pairs_lost: 2 }
  stranding = Offer { ..safe, stranded: [1] }
  short = Offer { ..safe, supplied: 2 }
  expect [safe, losing, stranding, short].map(effect)
    == ["no loss", "! loses 2 pairs", "! only partner", "! few spacers"]
  expect consequences(losing, tray)
    == ["This lowers the greatest number of pairs from 6 to 4, counting this one."]
  expect consequences(stranding, tray) == ["It leaves L2 with no partner."]
  expect consequences(short, tray) == [
    "Spacers may run short: enough were found for 2 of the 3 other lenses that could be paired.",
  ]
}
