#!/usr/bin/env python3
"""Checks that the built program is no slower when a batch has fewer barrels than lenses.

Times are compared with each other, so that the machine's speed doesn't matter. Twice as long allows
for a busy machine."""
from batches import drawers_of, scattered, write_batch
from typist import ACCEPT, DOWN, processor_seconds, type_keys

FULL_DRAWERS = drawers_of(40000)


def alike(size):
    """Returns that many lenses and barrels, which all suit each other."""
    lenses = [(25400, 5970 + 7 * i % 61) for i in range(size)]
    return lenses, [(25415, 11960 + 11 * i % 61) for i in range(size)]


def two_sizes(size):
    """The first lenses suit any barrel. Once wide barrels are short, taking one loses a pair."""
    lenses, barrels = alike(size)
    narrow, misfits = size * 2 // 5, size // 20
    diameters = [25400] * narrow + [25405] * (size - narrow - misfits) + [26000] * misfits
    bores = [25412] * narrow + [25418] * (size - narrow)
    return (
        [(diameter, thickness) for diameter, (_, thickness) in zip(diameters, lenses)],
        [(bore, seat) for bore, (_, seat) in zip(bores, barrels)],
    )


def one_short(size):
    """Two pairs of another diameter each need a spacer of 5 µm."""
    lenses, barrels = alike(size - 2)
    return lenses + [(26000, 6000)] * 2, [(26015, 12099)] * 2 + barrels


def check_parts_that_all_suit_each_other():
    lenses, barrels = alike(3000)
    folder = write_batch("alike", lenses, barrels, FULL_DRAWERS).folder
    with_enough = processor_seconds(folder, DOWN + ACCEPT)
    for count in [1500, 2700]:
        folder = write_batch(f"alike-{count}", lenses, barrels[:count], FULL_DRAWERS).folder
        assert f"{count:,} of 3,000 lenses can be paired" in type_keys(folder, b"")
        seconds = processor_seconds(folder, DOWN + ACCEPT)
        assert seconds < 2 * with_enough, (count, seconds, with_enough)


def check_other_shapes_of_batch():
    """These differ in which lenses are left over, and whether offers lose pairs or lack spacers."""
    keys, slower = DOWN * 3 + ACCEPT, []
    for name, (lenses, barrels), drawers, max_spacers in [
        ("narrow", scattered(2000, 25410), FULL_DRAWERS, ""),
        ("matched", scattered(2000, 25415), FULL_DRAWERS, ""),
        ("wide", scattered(2000, 25422), FULL_DRAWERS, ""),
        ("limited", scattered(2000, 25415), FULL_DRAWERS, 2),
        ("two-sizes", two_sizes(1500), FULL_DRAWERS, ""),
        ("one-short", one_short(1500), {**FULL_DRAWERS, 5: 1}, ""),
    ]:
        batch = write_batch(name, lenses, barrels, drawers, max_spacers)
        with_enough = processor_seconds(batch.folder, keys)
        for count in [len(lenses) // 2, len(lenses) * 9 // 10]:
            batch = write_batch(f"{name}-{count}", lenses, barrels[:count], drawers, max_spacers)
            seconds = processor_seconds(batch.folder, keys)
            if seconds >= 2 * with_enough:
                slower.append((name, count, round(seconds / with_enough)))
    assert not slower, slower


check_parts_that_all_suit_each_other()
check_other_shapes_of_batch()
