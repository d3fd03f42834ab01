#!/usr/bin/env python3
"""Works through large batches in the built program, $PROGRAM, and checks the sheets that it writes
against the measurements."""
import collections
import json
import pathlib
import random
import re

from typist import processor_seconds, type_keys

CLEARANCE = range(10, 21)
LENGTH = range(18100, 18109)
THICKNESSES = [10, 25, 50]


def write_batch(folder, size, per_drawer):
    """Returns the lenses and the barrels, each as a dict from its id to its two measurements."""
    rng = random.Random(size)

    def measure(nominal, spread):
        return round(rng.triangular(nominal - spread, nominal + spread))

    lenses = {f"L{n}": (measure(25400, 15), measure(6000, 40)) for n in range(size)}
    barrels = {f"B{n}": (measure(25422, 15), measure(12050, 40)) for n in range(size)}
    tables = {
        "limits": [
            ("min_clearance_um", "max_clearance_um", "min_length_um", "max_length_um"),
            (CLEARANCE[0], CLEARANCE[-1], LENGTH[0], LENGTH[-1]),
        ],
        "lenses": [("id", "diameter_um", "thickness_um")] + [(k, *v) for k, v in lenses.items()],
        "barrels": [("id", "bore_um", "seat_um")] + [(k, *v) for k, v in barrels.items()],
        "spacers": [("thickness_um", "count")] + [(t, per_drawer) for t in THICKNESSES],
    }
    folder.mkdir()
    for name, rows in tables.items():
        (folder / f"{name}.csv").write_text("".join(",".join(map(str, row)) + "\n" for row in rows))
    return lenses, barrels


def count_good_sheets(folder, lenses, barrels, per_drawer):
    lenses, barrels, used = dict(lenses), dict(barrels), collections.Counter()
    sheets = list((folder / "sheets").glob("assembly-????.txt"))
    for sheet in sheets:
        text = sheet.read_text(encoding="utf-8")
        # A part that's on two sheets has already been popped.
        diameter, thickness = lenses.pop(re.search(r"Lens (\w+):", text)[1])
        bore, seat = barrels.pop(re.search(r"Barrel (\w+):", text)[1])
        spacers = [int(t) for n, t in re.findall(r"(\d+) spacers? of (\d+)", text) for _ in range(int(n))]
        assert bore - diameter in CLEARANCE and seat + sum(spacers) + thickness in LENGTH, text
        used.update(spacers)
    assert all(t in THICKNESSES and count <= per_drawer for t, count in used.items()), used
    return len(sheets)


def greatest_pairs(lenses, barrels):
    """Supposes that the spacers never run out."""
    totals = {10 * a + 25 * b for a in range(20) for b in range(2)}
    holder = {}

    def suits(lens, barrel):
        (diameter, thickness), (bore, seat) = lenses[lens], barrels[barrel]
        return bore - diameter in CLEARANCE and any(n - seat - thickness in totals for n in LENGTH)

    partners = {lens: [barrel for barrel in barrels if suits(lens, barrel)] for lens in lenses}

    def place(lens, tried):
        for barrel in partners[lens]:
            if barrel not in tried:
                tried.add(barrel)
                if barrel not in holder or place(holder[barrel], tried):
                    holder[barrel] = lens
                    return True
        return False

    return sum(place(lens, set()) for lens in lenses)


# This accepts the first offer, past any warning, and closes its sheet. The d gets past a lens that
# has no offers.
ROUND = b"ay\rd"

# Taking the first offer every time builds as many as anyone could, with a restart on the way.
folder = pathlib.Path("ample")
lenses, barrels = write_batch(folder, 150, 1000)
type_keys(folder, ROUND * 100)
type_keys(folder, ROUND * 200)
assert count_good_sheets(folder, lenses, barrels, 1000) == greatest_pairs(lenses, barrels)

folder = pathlib.Path("scarce")
lenses, barrels = write_batch(folder, 100, 20)
type_keys(folder, ROUND * 150)
assert count_good_sheets(folder, lenses, barrels, 20) >= 20

folder = pathlib.Path("large")
lenses, barrels = write_batch(folder, 2000, 4000)
type_keys(folder, b"ay\r" * 3)
assert count_good_sheets(folder, lenses, barrels, 4000) == 3


def seconds_to_browse(per_drawer):
    """The processor time that it takes to start, and to look at three more of 1,000 lenses."""
    folder = pathlib.Path(f"drawers-of-{per_drawer}")
    write_batch(folder, 1000, per_drawer)
    return processor_seconds(folder, b"\x1b[B" * 3)


# Times are compared with each other, so that the machine's speed doesn't matter.
with_plenty = seconds_to_browse(4000)
for per_drawer in [500, 100, 20, 3, 2, 1, 0]:
    seconds = seconds_to_browse(per_drawer)
    assert seconds < 25 * with_plenty, (per_drawer, seconds, with_plenty)

# A start reads the saved plan. Working it out again would take as long as the decisions did.
folder = pathlib.Path("long")
write_batch(folder, 500, 150)
to_decide = processor_seconds(folder, ROUND * 100)
to_start = processor_seconds(folder, b"")
assert to_start < to_decide / 10, (to_start, to_decide)


def write_record(folder, lenses, barrels, sets):
    """Records that many assemblies without working through them, each with spacers of 10 µm."""
    limits = {
        "clearance": {"min": CLEARANCE[0], "max": CLEARANCE[-1]},
        "length": {"min": LENGTH[0], "max": LENGTH[-1]},
    }
    free, decisions = dict(barrels), []
    for lens, (diameter, thickness) in lenses.items():
        for barrel, (bore, seat) in free.items():
            tens = (LENGTH[-1] - seat - thickness) // 10
            if bore - diameter in CLEARANCE and tens >= 0 and seat + 10 * tens + thickness in LENGTH:
                kit = {
                    "lens": {"id": lens, "diameter": diameter, "thickness": thickness},
                    "barrel": {"id": barrel, "bore": bore, "seat": seat},
                    "spacers": [10] * tens,
                }
                built = {"kit": kit, "limits": limits, "accepted_at": "2027-01-07T09:00:00Z"}
                decisions.append({"built": built})
                del free[barrel]
                break
    assert len(decisions) >= sets, len(decisions)
    (folder / "decisions.json").write_text(json.dumps({"decisions": decisions[:sets]}))


# Of 900 sets, 50 are taken apart with a damaged barrel, which is restored. Then 50 more are built.
folder = pathlib.Path("reworked")
lenses, barrels = write_batch(folder, 1200, 8000)
write_record(folder, lenses, barrels, 900)
type_keys(folder, b"")
to_defer = processor_seconds(folder, b"d" * 50)
to_rework = processor_seconds(folder, b"".join(b"sg%d\rt y\rr\ry" % n for n in range(1, 900, 18)))
assert count_good_sheets(folder, lenses, barrels, 8000) == 850
assert len(list((folder / "sheets").glob("*-void.txt"))) == 50
type_keys(folder, ROUND * 50)
assert 850 < count_good_sheets(folder, lenses, barrels, 8000) <= 900

# Each of those rounds has two decisions and three forecasts.
assert to_rework < 15 * to_defer, (to_rework, to_defer)


def set_limit(folder, max_spacers):
    path = folder / "limits.csv"
    names, cells = (line.split(",")[:4] for line in path.read_text().splitlines())
    path.write_text(f"{','.join(names)},max_spacers\n{','.join(cells)},{max_spacers}\n")


# Under a limit, a whole batch has no set with more spacers, and each sheet counts its own.
folder = pathlib.Path("limited")
lenses, barrels = write_batch(folder, 150, 60)
set_limit(folder, 2)
type_keys(folder, ROUND * 300)
assert count_good_sheets(folder, lenses, barrels, 60) > 75
counts = set()
for sheet in (folder / "sheets").iterdir():
    text = sheet.read_text(encoding="utf-8")
    count = sum(map(int, re.findall(r"(\d+) spacers? of", text)))
    assert f"Spacers    {count} (limit 2)\n" in text, text
    counts.add(count)
assert counts == {0, 1, 2}, counts

# A limit is slowest when it has hundreds of pairs counting on the last thick spacers.
for name, drawers in [
    ("deep", "10,4000\n25,4000\n50,4000\n"),
    ("thin", "5,8000\n10,8000\n25,1\n50,1\n100,1\n"),
]:
    folder = pathlib.Path(name)
    write_batch(folder, 1000, 0)
    (folder / "spacers.csv").write_text("thickness_um,count\n" + drawers)
    with_none = processor_seconds(folder, b"\x1b[B" * 6)
    for max_spacers in [0, 2, 4, 99]:
        set_limit(folder, max_spacers)
        seconds = processor_seconds(folder, b"\x1b[B" * 6)
        assert seconds < 8 * with_none, (name, max_spacers, seconds, with_none)
