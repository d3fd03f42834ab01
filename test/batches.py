"""Makes batches for the scripts. A lens is (diameter, thickness), and a barrel is (bore, seat)."""
import collections
import pathlib
import random

CLEARANCE = range(10, 21)
LENGTH = range(18100, 18109)

# The lenses and barrels are dicts by id, and the drawers a dict from thickness to count.
Batch = collections.namedtuple("Batch", "folder lenses barrels drawers")


def drawers_of(count):
    return {10: count, 25: count, 50: count}


def scattered(size, bore=25422):
    """Returns that many lenses and barrels. The further the bores are from 25,415, the more parts
    of both kinds are left over."""
    rng = random.Random(size)

    def measure(nominal, spread):
        return round(rng.triangular(nominal - spread, nominal + spread))

    lenses = [(measure(25400, 15), measure(6000, 40)) for _ in range(size)]
    return lenses, [(measure(bore, 15), measure(12050, 40)) for _ in range(size)]


def write_csv(path, heading, rows):
    path.write_text(heading + "\n" + "".join(",".join(map(str, row)) + "\n" for row in rows))


def write_limits(folder, max_spacers):
    write_csv(
        folder / "limits.csv",
        "min_clearance_um,max_clearance_um,min_length_um,max_length_um,max_spacers",
        [(CLEARANCE[0], CLEARANCE[-1], LENGTH[0], LENGTH[-1], max_spacers)],
    )


def write_parts(path, heading, prefix, parts):
    """Numbers the parts from 1, and returns them by id."""
    by_id = {f"{prefix}{number}": part for number, part in enumerate(parts, 1)}
    write_csv(path, heading, [(part_id, *part) for part_id, part in by_id.items()])
    return by_id


def write_batch(name, lenses, barrels, drawers, max_spacers=""):
    folder = pathlib.Path(name)
    folder.mkdir()
    write_limits(folder, max_spacers)
    lenses = write_parts(folder / "lenses.csv", "id,diameter_um,thickness_um", "L", lenses)
    barrels = write_parts(folder / "barrels.csv", "id,bore_um,seat_um", "B", barrels)
    write_csv(folder / "spacers.csv", "thickness_um,count", drawers.items())
    return Batch(folder, lenses, barrels, drawers)
