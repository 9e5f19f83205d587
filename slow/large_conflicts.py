#!/usr/bin/env python3
# Times each kind of conflict against README.md, in grades of 100 and 2,000. It takes about five
# minutes, so the gate leaves it out. Run it as: PROGRAM=tmp/classlists slow/large_conflicts.py
import os
import random
import subprocess
import sys
import tempfile
import time
from collections import defaultdict

HEADINGS = ["together", "apart", "place in", "keep out of"]


# Each kind fills in the rows of a grade that has a class for each 25 children. A cell is a list of
# children's or classes' numbers. It returns the limits, unless they're all 25.
def set_a_quarter_aside(rows, classes):
    for at, row in enumerate(rows):
        row["place in" if at < len(rows) // 4 else "keep out of"] = list(range(classes // 4))


def one_seat_short_through_a_pair(rows, classes):
    set_a_quarter_aside(rows, classes)
    rows[0].update({"place in": [], "together": [len(rows) - 1]})


def the_same_with_unlike_requests(rows, classes):
    rng = random.Random(1)
    for row in rows[:-25]:
        row["keep out of"] = [0] + rng.sample(range(1, classes), classes // 4)
    rows[-1]["together"] = [0]


def a_small_class_among_many_requests(rows, classes):
    set_a_quarter_aside(rows, classes)
    for row in rows[::len(rows) // 5]:
        row.update({"place in": [classes], "keep out of": []})
    return [25] * classes + [4]


def a_knot_in_the_program(rows, classes):
    set_a_quarter_aside(rows, classes)
    for at in range(classes // 4 + 1):
        rows[at]["apart"] = list(range(at))


def everyone_kept_out_of_all_but_one(rows, classes):
    for at, row in enumerate(rows[:-1]):
        row["keep out of"] = [other for other in range(classes) if other != at % classes]
    rows[-1]["apart"] = [classes - 1]


def twins_in_odd_classes(rows, classes):
    for at in range(0, len(rows), 2):
        rows[at]["together"] = [at + 1]


def one_child_apart_from_too_many(rows, classes):
    rows[0]["apart"] = list(range(1, len(rows) - 23))


def an_odd_ring_in_two_classes(rows, classes):
    for at, row in enumerate(rows[:-1]):
        row["apart"] = [(at + 1) % (len(rows) - 1)]
    return [len(rows)] * 2


def a_knot_among_many_separations(rows, classes):
    rng = random.Random(1)
    for at, row in enumerate(rows[1:], 1):
        row["apart"] = list(range(at)) if at <= classes else [rng.randrange(at)]


KINDS = [
    one_seat_short_through_a_pair,
    the_same_with_unlike_requests,
    a_small_class_among_many_requests,
    a_knot_in_the_program,
    everyone_kept_out_of_all_but_one,
    twins_in_odd_classes,
    one_child_apart_from_too_many,
    an_odd_ring_in_two_classes,
    a_knot_among_many_separations,
]


def comes_in_time(kind, size, seconds):
    rows = [defaultdict(list) for _ in range(size)]
    limits = kind(rows, size // 25) or [25] * (size // 25)
    with tempfile.NamedTemporaryFile("w") as file:
        print("name", *HEADINGS, sep=",", file=file)
        for at, row in enumerate(rows):
            pairs = [";".join(f"k{other}" for other in row[key]) for key in HEADINGS[:2]]
            classes = [";".join(f"Class {other + 1}" for other in row[key]) for key in HEADINGS[2:]]
            print(f"k{at}", *pairs, *classes, sep=",", file=file, flush=True)
        command, start = [os.environ["PROGRAM"], file.name, *map(str, limits)], time.monotonic()
        try:
            result = subprocess.run(command, capture_output=True, text=True, timeout=seconds)
        except subprocess.TimeoutExpired:
            print(f"{kind.__name__}, {size}: FAILED to finish in {seconds} s", flush=True)
            return False
    lines = result.stdout.splitlines()
    assert result.returncode == 1 and lines[0].endswith("these requests conflict:"), result
    print(f"{kind.__name__}, {size}: {len(lines) - 2} requests in {time.monotonic() - start:.1f} s", flush=True)
    return True


results = [comes_in_time(kind, *limit) for limit in [(100, 3), (2000, 90)] for kind in KINDS]
sys.exit(not all(results))
