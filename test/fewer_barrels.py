#!/usr/bin/env python3
"""Checks that the built program is no slower when a batch has fewer barrels than lenses."""
import pathlib
import random

from typist import processor_seconds, type_keys

DOWN = b"\x1b[B"
ACCEPT = b"ay\r"
FULL_DRAWERS = [(10, 40000), (25, 40000), (50, 40000)]


def write_batch(name, lenses, barrels, drawers=FULL_DRAWERS, max_spacers=""):
    tables = {
        "limits": [
            ("min_clearance_um", "max_clearance_um", "min_length_um", "max_length_um", "max_spacers"),
            (10, 20, 18100, 18108, max_spacers),
        ],
        "lenses": [("id", "diameter_um", "thickness_um")] + [(f"L{i + 1}", *v) for i, v in enumerate(lenses)],
        "barrels": [("id", "bore_um", "seat_um")] + [(f"B{i + 1}", *v) for i, v in enumerate(barrels)],
        "spacers": [("thickness_um", "count")] + drawers,
    }
    folder = pathlib.Path(f"{name}-{len(lenses)}-{len(barrels)}")
    folder.mkdir()
    for table, rows in tables.items():
        (folder / f"{table}.csv").write_text("".join(",".join(map(str, row)) + "\n" for row in rows))
    return folder


def alike(size):
    """Returns that many lenses and barrels, which all suit each other."""
    lenses = [(25400, 5970 + 7 * i % 61) for i in range(size)]
    return lenses, [(25415, 11960 + 11 * i % 61) for i in range(size)]


def scattered(size, bore):
    """The further the bores are from 25,415, the more parts of both kinds are left over."""
    rng = random.Random(size)

    def measure(nominal, spread):
        return round(rng.triangular(nominal - spread, nominal + spread))

    lenses = [(measure(25400, 15), measure(6000, 40)) for _ in range(size)]
    return lenses, [(measure(bore, 15), measure(12050, 40)) for _ in range(size)]


def two_sizes(size):
    """The first lenses suit any barrel. Once wide barrels are short, taking one loses a pair."""
    lenses, barrels = alike(size)
    narrow, misfits = size * 2 // 5, size // 20
    diameters = [25400] * narrow + [25405] * (size - narrow - misfits) + [26000] * misfits
    bores = [25412] * narrow + [25418] * (size - narrow)
    return (
        [(diameter, thickness) for diameter, (_, thickness) in zip(diameters, lenses)],
        [(bore, seat) for bore, (_, seat) in zip(bores, barrels)],
    )


def one_short(size):
    """Two pairs of another diameter each need a spacer of 5 µm."""
    lenses, barrels = alike(size - 2)
    return lenses + [(26000, 6000)] * 2, [(26015, 12099)] * 2 + barrels


# Times are compared with each other, so that the machine's speed doesn't matter. Twice as long
# allows for a busy machine.
lenses, barrels = alike(3000)
folder = write_batch("alike", lenses, barrels)
with_enough = processor_seconds(folder, DOWN + ACCEPT)
for count in [1500, 2700]:
    folder = write_batch("alike", lenses, barrels[:count])
    assert f"{count:,} of 3,000 lenses can be paired" in type_keys(folder, b"")
    seconds = processor_seconds(folder, DOWN + ACCEPT)
    assert seconds < 2 * with_enough, (count, seconds, with_enough)

# That holds whichever lenses are left over, whether or not offers lose pairs or lack spacers.
slower = []
for name, (lenses, barrels), stock in [
    ("narrow", scattered(2000, 25410), {}),
    ("matched", scattered(2000, 25415), {}),
    ("wide", scattered(2000, 25422), {}),
    ("limited", scattered(2000, 25415), {"max_spacers": 2}),
    ("two-sizes", two_sizes(1500), {}),
    ("one-short", one_short(1500), {"drawers": FULL_DRAWERS + [(5, 1)]}),
]:
    keys = DOWN * 3 + ACCEPT
    with_enough = processor_seconds(write_batch(name, lenses, barrels, **stock), keys)
    for count in [len(lenses) // 2, len(lenses) * 9 // 10]:
        seconds = processor_seconds(write_batch(name, lenses, barrels[:count], **stock), keys)
        if seconds >= 2 * with_enough:
            slower.append((name, count, round(seconds / with_enough)))
assert not slower, slower
