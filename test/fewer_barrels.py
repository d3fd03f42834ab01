#!/usr/bin/env python3
"""Checks that the built program is no slower when a batch has fewer barrels than lenses."""
import pathlib

from typist import processor_seconds, type_keys

DOWN = b"\x1b[B"
ACCEPT = b"ay\r"
FULL_DRAWERS = [(10, 40000), (25, 40000), (50, 40000)]


def write_batch(name, lenses, barrels, drawers=FULL_DRAWERS, max_spacers=""):
    tables = {
        "limits": [
            ("min_clearance_um", "max_clearance_um", "min_length_um", "max_length_um", "max_spacers"),
            (10, 20, 18100, 18108, max_spacers),
        ],
        "lenses": [("id", "diameter_um", "thickness_um")] + [(f"L{i + 1}", *v) for i, v in enumerate(lenses)],
        "barrels": [("id", "bore_um", "seat_um")] + [(f"B{i + 1}", *v) for i, v in enumerate(barrels)],
        "spacers": [("thickness_um", "count")] + drawers,
    }
    folder = pathlib.Path(f"{name}-{len(lenses)}-{len(barrels)}")
    folder.mkdir()
    for table, rows in tables.items():
        (folder / f"{table}.csv").write_text("".join(",".join(map(str, row)) + "\n" for row in rows))
    return folder


def alike(size):
    """Returns that many lenses and barrels, which all suit each other."""
    lenses = [(25400, 5970 + 7 * i % 61) for i in range(size)]
    return lenses, [(25415, 11960 + 11 * i % 61) for i in range(size)]


# Times are compared with each other, so that the machine's speed doesn't matter. Twice as long
# allows for a busy machine.
lenses, barrels = alike(3000)
folder = write_batch("alike", lenses, barrels)
with_enough = processor_seconds(folder, DOWN + ACCEPT)
for count in [1500, 2700]:
    folder = write_batch("alike", lenses, barrels[:count])
    assert f"{count:,} of 3,000 lenses can be paired" in type_keys(folder, b"")
    seconds = processor_seconds(folder, DOWN + ACCEPT)
    assert seconds < 2 * with_enough, (count, seconds, with_enough)
