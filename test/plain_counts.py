#!/usr/bin/env python3
"""Compares the built program's counts with a plain version that uses exact fractions.

Unlike the tests in src/, this runs the program as it was built, on all cores and then on one. It
also builds it for processors that have fewer vector instructions, and expects the same reports.
"""
import math
import os
import random
import re
import subprocess
from collections import Counter
from fractions import Fraction

MASK = 2**64 - 1
TRIALS = 203  # This leaves the last batch of lanes partly used.


def build(name, option):
    program = os.path.abspath(name)
    subprocess.run(["stet", "build", option, "-o", program], cwd=os.environ["TREE"], check=True)
    return program


# The first uses the widest vectors that this machine has, and the last uses none.
PROGRAMS = [os.environ["PROGRAM"], build("avx2", "--no-avx512"), build("scalar", "--dev")]


def split_mix(key, position):
    word = (key + position * 0x9E3779B97F4A7C15) & MASK
    word = ((word ^ word >> 30) * 0xBF58476D1CE4E5B9) & MASK
    word = ((word ^ word >> 27) * 0x94D049BB133111EB) & MASK
    return word ^ word >> 31


def random_words(seed, trial):
    a, b, c = (split_mix(split_mix(seed, 1), 3 * trial + step) for step in (1, 2, 3))
    counter = 1
    while True:
        word = (a + b + counter) & MASK
        a, b, c = b ^ b >> 11, (c * 9) & MASK, ((c << 24 | c >> 40) + word) & MASK
        counter += 1
        yield word


def deal(before, after, words):
    dealt = ([], [])
    for size in dict.fromkeys(map(len, before + after)):
        pool = [cluster for cluster in before + after if len(cluster) == size]
        wanted = sum(len(cluster) == size for cluster in after)
        for at, cluster in enumerate(pool):
            word = next(words) if at % 2 == 0 else word >> 32
            is_after = word % 2**32 * (len(pool) - at) < wanted * 2**32
            wanted -= is_after
            dealt[is_after].append(cluster)
    return dealt


def swap(before, after, words):
    swapped = []
    for at, pair in enumerate(zip(before, after)):
        if at % 64 == 0:
            coins = f"{next(words):064b}"
        swapped.append(pair[::-1] if coins[at % 64] == "1" else pair)
    return zip(*swapped)


def distance(before, after):
    def mean(clusters):
        return Fraction(sum(map(sum, clusters)), sum(map(len, clusters)))

    return abs(mean(after) - mean(before))


def shared_coins(seed, salt, trial, count):
    key = split_mix(split_mix(seed, salt), trial // 64 + 1)
    return [split_mix(key, at + 1) >> trial % 64 & 1 for at in range(count)]


def relabel_for_percentile(before, after, layout, seed, trial):
    if layout == "--pairs":
        coins = shared_coins(seed, 1, trial, len(before))
        return zip(*(pair[::-1] if coin else pair for pair, coin in zip(zip(before, after), coins)))

    dealt, left, wanted = ([], []), Counter(map(len, before + after)), Counter(map(len, after))
    for cluster, word in zip(before + after, random_words(seed, trial)):
        is_after = word % 2**32 * left[len(cluster)] < wanted[len(cluster)] * 2**32
        left[len(cluster)] -= 1
        wanted[len(cluster)] -= is_after
        dealt[is_after].append(cluster)
    return dealt


def percentile_gap(before, after, percent):
    def percentile(clusters):
        values = sorted(value for cluster in clusters for value in cluster)
        return values[math.ceil(len(values) * Fraction(percent) / 100) - 1]

    return abs(percentile(after) - percentile(before))


def write(name, clusters, layout, order=None):
    """The clusters hold whole numbers, which are written as tenths."""
    with open(name, "w") as file:
        for at in order or range(len(clusters)):
            label = {"": "", "--pairs": f"p{at} ", "--clusters": f"{name}{at} "}[layout]
            file.writelines(f"{label}{value / 10}\n" for value in clusters[at])


def run(layout, seed, trials, more=""):
    """Returns the program's count of extreme trials, and its report."""
    options = f"before after {layout} --seed {seed} --budget {trials} {more}".split()
    report, *others = (subprocess.check_output([each, *options], text=True) for each in PROGRAMS)
    for program, other in zip(PROGRAMS[1:], others):
        assert other == report, f"{options}: expected\n{report}but {program} gave\n{other}"

    found = re.search(rf"extreme in (\d+) of {trials} ", report)
    assert found, f"{options}: expected a count, but got\n{report}"
    return int(found[1]), report


def check(layout, count, rng):
    def clusters(sizes):
        return [[rng.randint(-3, 9) for _ in range(size)] for size in sizes]

    def sizes(count):
        return [rng.randint(1, 3) if layout else 1 for _ in range(count)]

    before = clusters(sizes(count))
    after = clusters(map(len, before) if layout == "--pairs" else sizes(rng.randint(1, 2 * count)))
    write("before", before, layout)
    write("after", after, layout)

    seed = rng.getrandbits(64)
    relabel = swap if layout == "--pairs" else deal
    expected = sum(
        distance(*relabel(before, after, random_words(seed, trial))) >= distance(before, after)
        for trial in range(TRIALS)
    )

    found, report = run(layout, seed, TRIALS)
    assert found == expected, f"{layout} --seed {seed}: expected {expected}, but got\n{report}"

    percent = rng.choice(["50", "7", "87.5", "99.9"])
    measured = percentile_gap(before, after, percent)
    expected = sum(
        percentile_gap(*relabel_for_percentile(before, after, layout, seed, trial), percent)
        >= measured
        for trial in range(TRIALS)
    )

    option = f"--percentile {percent}"
    found, other = run(layout, seed, TRIALS, option)
    assert found == expected, f"{layout} {option}: expected {expected}, but got\n{other}"
    return report, other


def check_large(layout, count, rng):
    """Some of the program only runs on files that are too large for many plain trials.

    So this takes one trial, and changes a value to make it tie with what was measured, or miss by
    one unit either way. The program only counts all three correctly if its sum is exactly right.
    """
    most = 3 if layout == "--clusters" else 1
    before, after = (
        [
            [round(rng.lognormvariate(9.8, 0.5)) for _ in range(1 + at % most)]
            for at in range(count)
        ]
        for _ in range(2)
    )

    seed, trial = rng.getrandbits(64), rng.randrange(1, TRIALS)
    relabel = swap if layout == "--pairs" else deal
    new_before, new_after = relabel(before, after, random_words(seed, trial))
    stayed = set(map(id, new_after))
    moved = next(cluster for cluster in after if id(cluster) not in stayed)
    tying_value = moved[0] + sum(map(sum, new_after)) - sum(map(sum, after))

    write("before", before, layout)
    order = rng.sample(range(count), count) if layout == "--pairs" else None
    for miss in (-1, 0, 1):
        moved[0] = tying_value + miss
        write("after", after, layout, order)
        is_extreme = distance(new_before, new_after) >= distance(before, after)
        added = run(layout, seed, trial + 1)[0] - run(layout, seed, trial)[0]
        assert added == is_extreme, f"{layout} --seed {seed}: trial {trial} has the wrong sum"


def check_all():
    rng = random.Random(1)
    return [
        check(layout, count, rng)
        for layout in ("", "--clusters", "--pairs")
        for count in (1, 2, 3, 8, 63, 64, 65, 300)
    ]


for number, large in enumerate([("", 400_001), ("--pairs", 300_001), ("--clusters", 70_001)]):
    check_large(*large, random.Random(number))

on_all_cores = check_all()
if hasattr(os, "sched_setaffinity"):
    os.sched_setaffinity(0, {min(os.sched_getaffinity(0))})
    assert check_all() == on_all_cores, "the reports depend on the number of cores"
