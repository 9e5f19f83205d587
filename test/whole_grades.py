#!/usr/bin/env python3
# Runs the built program on grades of real size, and checks the printed report against the file
# that went in, as a teacher would.
import csv
import math
import os
import random
import re
import subprocess
from fractions import Fraction

NEEDS = ["ELL", "IEP", "Speech"]
OTHERS = ["Gender", "This year", "Bus"]


# Making grades and running the program


def run(children, limits, *options, seconds=None):
    others = [heading for heading in OTHERS if heading in next(iter(children.values()))]
    with open("grade.csv", "w") as file:
        print("name,reading,support,friends,together,apart,place in,keep out of", *others, sep=",", file=file)
        for name, child in children.items():
            keys = ("support", "friends", "together", "apart", "place in", "keep out of")
            lists = [";".join(child.get(key, [])) for key in keys]
            values = [child[heading] for heading in others]
            print(",".join([name, child.get("reading", "")] + lists + values), file=file)
    spread = [word for heading in others for word in ("--spread", heading)]
    command = [os.environ["PROGRAM"], "grade.csv", *map(str, limits), *spread, *options]
    return subprocess.run(command, capture_output=True, text=True, timeout=seconds)


def made_up_grade(size, class_count):
    """Children choose within circles of five, and the requests fit a split into equal classes."""
    rng = random.Random(size)
    names = [f"kid{at}" for at in range(size)]
    children = {}
    for at, name in enumerate(names):
        circle = [other for other in names[at - at % 5:][:5] if other != name]
        elsewhere = [other for i, other in enumerate(names) if (i // 5 - at // 5) % class_count]
        children[name] = {
            "reading": rng.choice("1234"),
            "support": [need for need in NEEDS if rng.random() < 0.12],
            "friends": rng.sample(circle, 3),
            "together": rng.sample(circle, int(rng.random() < 0.04)),
            "apart": rng.sample(elsewhere, int(rng.random() < 0.25)),
        }
    # This child can't have their only friend.
    children["kid0"].update(friends=["kid5"], apart=["kid5"])
    return children


def class_names(numbers):
    return [f"Class {number + 1}" for number in numbers]


def immersion_grade(size):
    """A quarter of the classes of 25 are for a program. It has one seat left, and the others none."""
    program = class_names(range(size // 100))
    return {f"k{at}": {"place in" if at < size // 4 - 1 else "keep out of": program} for at in range(size)}


def keep_all_apart(children, knot):
    """Adds the requests, and returns the lines that a conflict would show them in."""
    for at, name in enumerate(knot):
        children[name]["apart"] += knot[:at]
    return [f"  {a} and {b} must be apart" for at, b in enumerate(knot) for a in knot[:at]]


# Checking what it prints and saves


def check_rules(children, limits, report):
    """Returns the children without a friend, and each row of the balance table."""
    *lists, balance, friends = [section.splitlines() for section in report.split("\n\n")]
    classes = [[line.split()[0] for line in section[2:]] for section in lists]
    assert sorted(sum(classes, [])) == sorted(children), "a child is missing or listed twice"
    assert len(classes) == len(limits)
    assert all(len(members) <= limit for members, limit in zip(classes, limits))

    class_of = {name: at for at, members in enumerate(classes) for name in members}
    without_friend = []
    for name, child in children.items():
        assert all(class_of[other] != class_of[name] for other in child["apart"]), name
        assert all(class_of[other] == class_of[name] for other in child["together"]), name
        if all(class_of[other] != class_of[name] for other in child["friends"]):
            without_friend.append(name)
    assert [line.split()[0] for line in friends[1:]] == without_friend, friends

    rows = {"Children": lambda child: True, "Any support": lambda child: child["support"]}
    for level in {child["reading"] for child in children.values()}:
        rows[f"Reading {level}"] = lambda child, level=level: child["reading"] == level
    for need in {need for child in children.values() for need in child["support"]}:
        rows[f"Support: {need}"] = lambda child, need=need: need in child["support"]
    for heading in OTHERS:
        for value in {child[heading] for child in children.values() if heading in child}:
            label = f"{heading}: {value}" if value else f"{heading} not given"
            rows[label] = lambda child, heading=heading, value=value: child[heading] == value
    table = []
    for line in balance[2:]:
        label, *printed = re.split(r"  +", line.strip())
        belongs = rows.pop(label)
        counts = [sum(bool(belongs(children[name])) for name in members) for members in classes]
        assert printed == [str(count) for count in counts + [sum(counts)]], line
        share = Fraction(sum(counts), len(counts))  # No limit here is below an even size.
        assert math.floor(share) - 1 <= min(counts) and max(counts) <= math.ceil(share) + 1, line
        table.append(counts)
    assert not rows, rows
    return without_friend, table


def check_report(children, limits, report):
    without_friend, table = check_rules(children, limits, report)
    assert without_friend == ["kid0"], without_friend
    assert all(max(counts) - min(counts) <= 2 for counts in table), table


def saved_lists():
    with open("lists.csv", newline="") as file:
        return {row["name"]: row["class"] for row in csv.DictReader(file)}


def revise(children, limits):
    """Revises lists.csv in place, checks it against the grade and the report, and says who moved."""
    before = saved_lists()
    result = run(children, limits, "--from", "lists.csv", "--save", "lists.csv")
    assert (result.returncode, result.stderr) == (0, ""), result
    after = saved_lists()
    assert list(after) == list(children)
    for name, child in children.items():
        assert all(after[other] != after[name] for other in child["apart"]), name
        assert all(after[other] == after[name] for other in child["together"]), name
        assert after[name] in child.get("place in", [after[name]]), name
        assert after[name] not in child.get("keep out of", []), name

    sections = [section.splitlines() for section in result.stdout.split("\n\n")]
    for at, limit in enumerate(limits):
        members = [name for name in after if after[name] == f"Class {at + 1}"]
        assert [line.split()[0] for line in sections[at][2:]] == members and len(members) <= limit

    moved = [name for name in after if before.get(name, after[name]) != after[name]]
    changes = {
        "Moved": [f"  {name} ({before[name]} to {after[name]})" for name in moved],
        "Newly placed": [f"  {name} ({after[name]})" for name in after if name not in before],
        "No longer in the grade": [f"  {name}" for name in before if name not in after],
    }
    assert sections[-3:] == [[f"{title}: {len(lines)}"] + lines for title, lines in changes.items()]
    return moved


# The scenes. Each makes its own grade.


def test_new_lists_are_even_and_give_friends():
    for size, class_count, limit in [(75, 3, 25), (150, 6, 27), (300, 12, 26)]:
        children, limits = made_up_grade(size, class_count), [limit] * class_count
        result = run(children, limits)
        assert (result.returncode, result.stderr) == (0, ""), result
        check_report(children, limits, result.stdout)


def test_ranges_cost_few_friends():
    """With one choice each, the ranges cost friends. The best lists known leave 6 children without one."""
    with open(os.path.join(os.path.dirname(__file__), "one-choice.csv")) as file:
        children = {row["name"]: row for row in csv.DictReader(file)}
    for child in children.values():
        for key in ("support", "friends", "together", "apart"):
            child[key] = child[key].replace(";", " ").split()
    without_friend, _ = check_rules(children, [27] * 4, run(children, [27] * 4).stdout)
    assert len(without_friend) <= 7, without_friend


def test_spread_columns_are_in_range():
    """Friends share a gender and this year's class, and every row of the other columns is still in range."""
    for size, class_count in [(100, 4), (200, 8)]:
        children, limits, rng = made_up_grade(size, class_count), [27] * class_count, random.Random(1)
        for at, child in enumerate(children.values()):
            child["Gender"] = "FM"[at // 5 % 2]
            child["This year"] = f"Class {at // 25 + 1}"
            child["Bus"] = str(rng.randrange(21) or "")
        result = run(children, limits)
        assert (result.returncode, result.stderr) == (0, ""), result
        assert check_rules(children, limits, result.stdout)[0] == ["kid0"]


def test_a_seed_repeats_its_lists_and_another_gives_others():
    children, limits = made_up_grade(75, 3), [25] * 3
    first, other = run(children, limits).stdout, run(children, limits, "--seed", "2").stdout
    assert first == run(children, limits).stdout != other
    check_report(children, limits, other)


def test_a_knot_of_four_is_picked_out_from_other_requests():
    children, limits = made_up_grade(75, 3), [25] * 3
    pairs = keep_all_apart(children, ["kid10", "kid30", "kid50", "kid70"])
    result = run(children, limits)
    assert result.returncode == 1, result
    assert result.stdout.splitlines()[1:-1] == pairs, result.stdout


def test_a_knot_of_eleven_is_picked_out_of_a_hard_grade():
    """Ten classes whose limits differ are too many ways for the search to try."""
    children, limits = made_up_grade(250, 10), [25 + at % 4 for at in range(10)]
    for at in range(240):
        children[f"kid{at}"]["apart"].append(f"kid{at + 5}")
    pairs = keep_all_apart(children, [f"kid{at}" for at in range(10, 230, 20)])
    result = run(children, limits)
    assert result.returncode == 1, result
    assert sorted(result.stdout.splitlines()[1:-1]) == sorted(pairs), result.stdout


def test_it_gives_up_on_a_grade_that_is_too_hard():
    """Mycielski's graphs are impossible for no local reason, so the search has to give up."""
    size, edges = 2, [(0, 1)]
    for _ in range(5):
        edges += [(a, b + size) for a, b in edges] + [(b, a + size) for a, b in edges]
        edges += [(at + size, 2 * size) for at in range(size)]
        size = 2 * size + 1
    children = {f"kid{at}": {"apart": [f"kid{b}" for a, b in edges if a == at]} for at in range(size)}
    result = run(children, [size] * 6)
    assert (result.returncode, result.stdout) == (3, "") and "gave up" in result.stderr, result


def test_classes_one_seat_short_are_named_within_seconds():
    for size in [400, 600, 2000]:
        result = run(immersion_grade(size), [25] * (size // 25), seconds=15)
        seats, classes = size * 3 // 4, " or ".join(class_names(range(size // 100, size // 25)))
        assert (result.returncode, result.stdout.splitlines()) == (1, [
            f"No lists are possible. {seats + 1} children can only be in {classes}, which can only hold {seats}.",
            "Raise a limit or drop a class request.",
        ]), result


def test_a_conflict_too_large_to_narrow_is_shown_as_it_stands():
    """If it takes a pair to make the classes short, it's a conflict of thousands of requests."""
    children = immersion_grade(600)
    children["k149"] = {"together": ["k150"]}
    result = run(children, [25] * 24, seconds=90)
    lines = result.stdout.splitlines()
    assert result.returncode == 1 and "  k149 and k150 must be together" in lines, result
    assert lines[-1].startswith("Some of them may not be needed"), lines[-1]


def revise_again_and_again(size, class_count):
    """Each revision starts from the lists that the one before it saved."""
    children, limits = made_up_grade(size, class_count), [25] * class_count

    # Every class is full, and ten children leave as ten arrive.
    with open("lists.csv", "w") as file:
        print("name,class", file=file)
        for at, name in enumerate(children):
            print(f"{name if at % (size // 10) else f'gone{at}'},Class {at // 5 % class_count + 1}", file=file)
    assert revise(children, limits) == []
    assert revise(children, limits) == []

    # Then come two new requests. It takes a swap of two children who have no others to meet both.
    lists = saved_lists()
    paired = {name for name, child in children.items() if child["apart"] or child["together"]}
    paired |= {name for child in children.values() for name in child["apart"] + child["together"]}
    free = [name for name in children if name not in paired]
    first, rival = [name for name in free if lists[name] == "Class 1"][:2]
    second = next(name for name in free if lists[name] == "Class 2")
    children[first]["apart"].append(rival)
    children[second]["keep out of"] = ["Class 2"]
    assert len(revise(children, limits)) == 2

    # A class that loses three seats to another moves just three children.
    limits[2:4] = [22, 28]
    assert len(revise(children, limits)) == 3

    # A request that can't be met is a conflict of its own, and leaves the lists as they were.
    lists = saved_lists()
    children[second]["place in"] = ["Class 2"]
    result = run(children, limits, "--from", "lists.csv", "--save", "lists.csv")
    assert result.returncode == 1 and saved_lists() == lists, result
    assert result.stdout.splitlines()[1:-1] == [
        f"  {second} must be in Class 2",
        f"  {second} must not be in Class 2",
    ]


def test_revisions_move_the_fewest():
    revise_again_and_again(100, 4)
    revise_again_and_again(2000, 80)


for title, scene in list(globals().items()):
    if title.startswith("test_"):
        scene()
