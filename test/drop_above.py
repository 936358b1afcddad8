#!/usr/bin/env python3
"""Compares --drop-above with deleting the same lines by hand, going by exact fractions."""
import os
import random
import subprocess
from collections import Counter, defaultdict
from fractions import Fraction

NEAR_LIMIT = ["100", "1e2", "+100.000", "99." + "9" * 25, "100." + "0" * 24 + "1"]
MARKERS = ["30000", "18446744073709551615", "1e300"]


def run(before, after, options):
    """A line is an id, which may be empty, and a value."""
    for name, lines in ("before", before), ("after", after):
        with open(name, "w") as file:
            file.writelines(f"{id} {value}\n" if id else f"{value}\n" for id, value in lines)
    command = [os.environ["PROGRAM"], "before", "after", *options.split()]
    return subprocess.run(command, capture_output=True, text=True, timeout=120)


def matched(lines, others, above, is_averaged):
    """An id's n-th line goes with its n-th in the other file, or for an average, with any."""
    are_fine, seen = defaultdict(list), Counter()
    for id, value in others:
        are_fine[id].append(value not in above)
    for id, value in lines:
        if value not in above and (any(are_fine[id]) if is_averaged else are_fine[id][seen[id]]):
            yield id, value
        seen[id] += 1


def note(start, had, left):
    before, after = (len(old) - len(new) for old, new in zip(had, left))
    return f"Note: {start}: {before:,} before, {after:,} after.\n" if before or after else ""


def check(files, options, limit):
    above = {value for value in {value for lines in files for _, value in lines}
             if Fraction(value) > Fraction(limit)}
    kept = rest = [[line for line in lines if line[1] not in above] for lines in files]
    if "--pairs" in options:
        is_averaged = "--average" in options
        kept = [list(matched(*sides, above, is_averaged)) for sides in (files, files[::-1])]

    case = f"{options} --drop-above {limit}"
    found = run(*files, case)
    if not all(kept):
        assert found.returncode == 1 and "--drop-above" in found.stderr, f"{case}: {found}"
        return

    notes = note(f"Values above {limit} were left out", files, rest)
    notes += note("So were others, to keep each pair's sides matched", rest, kept)
    expected = run(*kept, options).stdout
    if notes:
        top, start, others = expected.partition("\nNote: ")
        expected = f"{top}\n{notes}{start[1:]}{others}"
    assert found.returncode == 0, f"{case}: {found}"
    assert found.stdout == expected, f"{case}: expected\n{expected}but got\n{found.stdout}"


def make_files(layout, ids, any_value):
    prefixes = {"": ["", ""], "--pairs": "pp", "--clusters": "ba"}[layout]
    return [
        [(prefix and f"{prefix}{id}", any_value()) for id in rng.sample(ids, len(ids))]
        for prefix in prefixes
    ]


rng = random.Random(1)
for _ in range(300):
    layout = rng.choice(["", "--pairs", "--clusters"])
    count = rng.choice([1, 2, 5, 40])
    ids = [rng.randrange(count) for _ in range(count * rng.randint(1, 3))]
    values = [f"{rng.uniform(-5, 110):.2f}" for _ in range(30)]
    values += rng.sample(NEAR_LIMIT + MARKERS, rng.randint(0, 5))
    average = rng.choice(["", "--average"]) if layout else ""
    percentile = rng.choice(["", "--percentile 50"])
    options = f"{layout} {average} {percentile} --budget 300 --seed {rng.getrandbits(64)}"
    limit = rng.choice(NEAR_LIMIT + MARKERS + ["-1", "50"])
    check(make_files(layout, ids, lambda: rng.choice(values)), options, limit)

# Two million values a file, of which 2% timed out. Every pair has a hundred on each side.
values = [f"{rng.lognormvariate(4.6, 0.3):.3f}" for _ in range(49_000)] + MARKERS * 333
ids = [at // 100 for at in range(2_000_000)]
check(make_files("--pairs", ids, lambda: rng.choice(values)), "--pairs --budget 2000", "5000")
