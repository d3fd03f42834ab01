import ./bench { Assembly, Teardown }
import ./parts { Limits }
import ./samples { barrel, lens, limits }

test "a sheet lists every part, and the fit that they make" {
  kit = Kit { lens: lens("L1"), barrel: barrel("B7", 12, 108), spacers: [50, 50, 10] }
  assembly = Assembly { kit, limits, accepted_at: Moment.epoch() + 9h + 5m }
  expect text(12, Build { assembly }) == """
    BUILD SHEET 0012
    Accepted 1970-01-01 at 09:05 UTC

    Parts, in the order that they go together
    [ ] Barrel B7: bore 25,012 µm, seat 9,892 µm
    [ ] 2 spacers of 50 µm
    [ ] 1 spacer of 10 µm
    [ ] Lens L1: diameter 25,000 µm, thickness 5,000 µm

    Clearance  12 µm (limits 10 to 20)
    Length     15,002 µm (limits 15,000 to 15,004)

    Built by ____________________  on ____________

    """
}

test "a sheet says so if there are no spacers" {
  kit = Kit { lens: lens("L1"), barrel: barrel("B7"), spacers: [] }
  assembly = Assembly { kit, limits, accepted_at: Moment.epoch() }
  expect text(1, Build { assembly }).contains("No spacers")
}

fn void_text(damaged: [Part]) -> Text {
  kit = Kit { lens: lens("L1"), barrel: barrel("B7", 12, 108), spacers: [50, 50, 10] }
  text(12, Build {
    assembly: Assembly { kit, limits, accepted_at: Moment.epoch() + 9h + 5m },
    teardown: Teardown { number: 12, damaged, taken_apart_at: Moment.epoch() + 38h },
  })
}

test "a void sheet keeps the parts, says which were damaged, and has nothing to tick or sign" {
  expect void_text([:spacer(50), :spacer(50), :spacer(10), :lens("L1")]) == """
    VOID: BUILD SHEET 0012
    Accepted 1970-01-01 at 09:05 UTC
    Taken apart 1970-01-02 at 14:00 UTC
    Damaged: 2 spacers of 50 µm, 1 spacer of 10 µm, lens L1

    Parts, as they were accepted
        Barrel B7: bore 25,012 µm, seat 9,892 µm
        2 spacers of 50 µm
        1 spacer of 10 µm
        Lens L1: diameter 25,000 µm, thickness 5,000 µm

    Clearance  12 µm (limits 10 to 20)
    Length     15,002 µm (limits 15,000 to 15,004)

    """
  expect void_text([]).contains("Damaged: none\n")
}

test "under a limit on spacers, a sheet has one more line, void or not" {
  kit = Kit { lens: lens("L1"), barrel: barrel("B7", 12, 108), spacers: [50, 50, 10] }
  teardown: Teardown? =
    each(none, Teardown { number: 1, damaged: [:spacer(50)], taken_apart_at: Moment.epoch() })
  free = Assembly { kit, limits, accepted_at: Moment.epoch() }
  bound = Assembly { ..free, limits: Limits { ..limits, max_spacers: 4 } }
  length = "Length     15,002 µm (limits 15,000 to 15,004)\n"
  limited = text(1, Build { assembly: bound, teardown })
  expect limited.contains(length + "Spacers    3 (limit 4)\n")
  expect limited.replace("Spacers    3 (limit 4)\n", "")
    == text(1, Build { assembly: free, teardown })
}
