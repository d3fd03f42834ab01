#!/usr/bin/env python3
"""Works through large batches in the built program, $PROGRAM, and checks the sheets that it writes
against the measurements.

Times are compared with each other, so that the machine's speed doesn't matter."""
import collections
import json
import re

from batches import CLEARANCE, LENGTH, drawers_of, scattered, write_batch, write_limits
from typist import ACCEPT, DOWN, processor_seconds, type_keys

# The d gets past a lens that has no offers.
ROUND = ACCEPT + b"d"


def count_good_sheets(batch):
    lenses, barrels, used = dict(batch.lenses), dict(batch.barrels), collections.Counter()
    sheets = list((batch.folder / "sheets").glob("assembly-????.txt"))
    for sheet in sheets:
        text = sheet.read_text(encoding="utf-8")
        # A part that's on two sheets has already been popped.
        diameter, thickness = lenses.pop(re.search(r"Lens (\w+):", text)[1])
        bore, seat = barrels.pop(re.search(r"Barrel (\w+):", text)[1])
        spacers = [int(t) for n, t in re.findall(r"(\d+) spacers? of (\d+)", text) for _ in range(int(n))]
        assert bore - diameter in CLEARANCE and seat + sum(spacers) + thickness in LENGTH, text
        used.update(spacers)
    assert all(t in batch.drawers and count <= batch.drawers[t] for t, count in used.items()), used
    return len(sheets)


def greatest_pairs(lenses, barrels):
    """Supposes that the spacers never run out."""
    totals = {10 * a + 25 * b for a in range(20) for b in range(2)}
    holder = {}

    def suits(lens, barrel):
        (diameter, thickness), (bore, seat) = lenses[lens], barrels[barrel]
        return bore - diameter in CLEARANCE and any(n - seat - thickness in totals for n in LENGTH)

    partners = {lens: [barrel for barrel in barrels if suits(lens, barrel)] for lens in lenses}

    def place(lens, tried):
        for barrel in partners[lens]:
            if barrel not in tried:
                tried.add(barrel)
                if barrel not in holder or place(holder[barrel], tried):
                    holder[barrel] = lens
                    return True
        return False

    return sum(place(lens, set()) for lens in lenses)


def write_record(batch, sets):
    """Records that many assemblies without working through them, each with spacers of 10 µm."""
    limits = {
        "clearance": {"min": CLEARANCE[0], "max": CLEARANCE[-1]},
        "length": {"min": LENGTH[0], "max": LENGTH[-1]},
    }
    free, decisions = dict(batch.barrels), []
    for lens, (diameter, thickness) in batch.lenses.items():
        for barrel, (bore, seat) in free.items():
            tens = (LENGTH[-1] - seat - thickness) // 10
            if bore - diameter in CLEARANCE and tens >= 0 and seat + 10 * tens + thickness in LENGTH:
                kit = {
                    "lens": {"id": lens, "diameter": diameter, "thickness": thickness},
                    "barrel": {"id": barrel, "bore": bore, "seat": seat},
                    "spacers": [10] * tens,
                }
                built = {"kit": kit, "limits": limits, "accepted_at": "2027-01-07T09:00:00Z"}
                decisions.append({"built": built})
                del free[barrel]
                break
    assert len(decisions) >= sets, len(decisions)
    (batch.folder / "decisions.json").write_text(json.dumps({"decisions": decisions[:sets]}))


def seconds_to_browse(per_drawer):
    """The processor time that it takes to start, and to look at three more of 1,000 lenses."""
    batch = write_batch(f"drawers-of-{per_drawer}", *scattered(1000), drawers_of(per_drawer))
    return processor_seconds(batch.folder, DOWN * 3)


def check_first_offers_build_as_many_as_anyone_could_across_a_restart():
    batch = write_batch("ample", *scattered(150), drawers_of(1000))
    type_keys(batch.folder, ROUND * 100)
    type_keys(batch.folder, ROUND * 200)
    assert count_good_sheets(batch) == greatest_pairs(batch.lenses, batch.barrels)


def check_sheets_are_good_when_spacers_run_out():
    batch = write_batch("scarce", *scattered(100), drawers_of(20))
    type_keys(batch.folder, ROUND * 150)
    assert count_good_sheets(batch) >= 20


def check_sheets_are_good_in_a_large_batch():
    batch = write_batch("large", *scattered(2000), drawers_of(4000))
    type_keys(batch.folder, ACCEPT * 3)
    assert count_good_sheets(batch) == 3


def check_every_sheet_keeps_to_the_limit_and_counts_its_spacers():
    batch = write_batch("limited", *scattered(150), drawers_of(60), max_spacers=2)
    type_keys(batch.folder, ROUND * 300)
    assert count_good_sheets(batch) > 75
    counts = set()
    for sheet in (batch.folder / "sheets").iterdir():
        text = sheet.read_text(encoding="utf-8")
        count = sum(map(int, re.findall(r"(\d+) spacers? of", text)))
        assert f"Spacers    {count} (limit 2)\n" in text, text
        counts.add(count)
    assert counts == {0, 1, 2}, counts


def check_reworking_a_long_record_is_right_and_quick():
    """Of 900 sets, 50 are taken apart with a damaged barrel, which is restored. Then 50 more are
    built."""
    batch = write_batch("reworked", *scattered(1200), drawers_of(8000))
    write_record(batch, 900)
    type_keys(batch.folder, b"")
    to_defer = processor_seconds(batch.folder, b"d" * 50)
    rounds = b"".join(b"sg%d\rt y\rr\ry" % number for number in range(1, 900, 18))
    to_rework = processor_seconds(batch.folder, rounds)
    assert count_good_sheets(batch) == 850
    assert len(list((batch.folder / "sheets").glob("*-void.txt"))) == 50
    type_keys(batch.folder, ROUND * 50)
    assert 850 < count_good_sheets(batch) <= 900

    # Each round of reworking has two decisions and three forecasts.
    assert to_rework < 15 * to_defer, (to_rework, to_defer)


def check_browsing_stays_quick_as_the_drawers_empty():
    with_plenty = seconds_to_browse(4000)
    for per_drawer in [500, 100, 20, 3, 2, 1, 0]:
        seconds = seconds_to_browse(per_drawer)
        assert seconds < 25 * with_plenty, (per_drawer, seconds, with_plenty)


def check_a_start_reads_the_saved_plan():
    """Working it out again would take as long as the decisions did."""
    batch = write_batch("long", *scattered(500), drawers_of(150))
    to_decide = processor_seconds(batch.folder, ROUND * 100)
    to_start = processor_seconds(batch.folder, b"")
    assert to_start < to_decide / 10, (to_start, to_decide)


def check_browsing_stays_quick_under_a_limit_on_spacers():
    """A limit is slowest when it has hundreds of pairs counting on the last thick spacers."""
    for name, drawers in [
        ("deep", drawers_of(4000)),
        ("thin", {5: 8000, 10: 8000, 25: 1, 50: 1, 100: 1}),
    ]:
        batch = write_batch(name, *scattered(1000), drawers)
        with_none = processor_seconds(batch.folder, DOWN * 6)
        for max_spacers in [0, 2, 4, 99]:
            write_limits(batch.folder, max_spacers)
            seconds = processor_seconds(batch.folder, DOWN * 6)
            assert seconds < 8 * with_none, (name, max_spacers, seconds, with_none)


check_first_offers_build_as_many_as_anyone_could_across_a_restart()
check_sheets_are_good_when_spacers_run_out()
check_sheets_are_good_in_a_large_batch()
check_every_sheet_keeps_to_the_limit_and_counts_its_spacers()
check_reworking_a_long_record_is_right_and_quick()
check_browsing_stays_quick_as_the_drawers_empty()
check_a_start_reads_the_saved_plan()
check_browsing_stays_quick_under_a_limit_on_spacers()
