#!/usr/bin/env python3
"""However many ids there are, and however their lines are ordered, reading a file is quick.

It has to give the report that a pipe does, which is read a line at a time, and not take much more
processor time.
"""
import os
import random
import subprocess

LINES = 300_000


def run(before, layout, piped=None):
    """Returns the report, and the processor time that it took."""
    start = os.times().children_user
    command = [os.environ["PROGRAM"], before, "after", layout, "--budget", "200"]
    report = subprocess.check_output(command, input=piped, text=True, timeout=20)
    return report, os.times().children_user - start


def write(name, prefix, ids):
    text = "".join(f"{prefix}{number} {rng.getrandbits(12)}\n" for number in ids)
    with open(name, "w") as file:
        file.write(text)
    return text


rng = random.Random(1)
for count in (LINES, LINES // 2, 3000, 300, 8, 2):
    in_turn = [at % count for at in range(LINES)]
    shuffled = rng.sample(in_turn, LINES)
    for order, ids in ("together", sorted(in_turn)), ("in turn", in_turn), ("shuffled", shuffled):
        for layout, after_prefix in ("--pairs", "b"), ("--clusters", "a"):
            before = write("before", "b", ids)
            write("after", after_prefix, reversed(ids))
            report, time = run("before", layout)
            plain_report, plain_time = run("/dev/stdin", layout, before)

            case = f"{layout} with {count} ids {order}"
            assert report == plain_report, f"{case}: expected\n{plain_report}but got\n{report}"
            assert time < 3 * plain_time + 1, f"{case}: {time:.1f} s, a pipe {plain_time:.1f} s"
