#!/usr/bin/env python3
# Runs the built program on grades of real size, and checks the printed report against the file
# that went in, as a teacher would.
import os
import random
import re
import subprocess

NEEDS = ["ELL", "IEP", "Speech"]


def run(children, limits, *options):
    with open("grade.csv", "w") as file:
        print("name,reading,support,friends,together,apart", file=file)
        for name, child in children.items():
            lists = [";".join(child.get(key, [])) for key in ("support", "friends", "together", "apart")]
            print(",".join([name, child.get("reading", "")] + lists), file=file)
    command = [os.environ["PROGRAM"], "grade.csv", *map(str, limits), *options]
    return subprocess.run(command, capture_output=True, text=True)


def made_up_grade(size, class_count):
    """Children choose within circles of five, and the requests fit a split into equal classes."""
    rng = random.Random(size)
    names = [f"kid{at}" for at in range(size)]
    children = {}
    for at, name in enumerate(names):
        circle = [other for other in names[at - at % 5:][:5] if other != name]
        elsewhere = [other for i, other in enumerate(names) if (i // 5 - at // 5) % class_count]
        children[name] = {
            "reading": rng.choice("1234"),
            "support": [need for need in NEEDS if rng.random() < 0.12],
            "friends": rng.sample(circle, 3),
            "together": rng.sample(circle, int(rng.random() < 0.04)),
            "apart": rng.sample(elsewhere, int(rng.random() < 0.25)),
        }
    # This child can't have their only friend.
    children["kid0"].update(friends=["kid5"], apart=["kid5"])
    return children


def check_report(children, limits, report):
    *lists, balance, friends = [section.splitlines() for section in report.split("\n\n")]
    classes = [[line.split()[0] for line in section[2:]] for section in lists]
    assert sorted(sum(classes, [])) == sorted(children), "a child is missing or listed twice"
    assert len(classes) == len(limits)
    assert all(len(members) <= limit for members, limit in zip(classes, limits))

    class_of = {name: at for at, members in enumerate(classes) for name in members}
    without_friend = []
    for name, child in children.items():
        assert all(class_of[other] != class_of[name] for other in child["apart"]), name
        assert all(class_of[other] == class_of[name] for other in child["together"]), name
        if all(class_of[other] != class_of[name] for other in child["friends"]):
            without_friend.append(name)
    assert [line.split()[0] for line in friends[1:]] == without_friend == ["kid0"], friends

    rows = {"Children": lambda child: True, "Any support": lambda child: child["support"]}
    rows.update({f"Reading {n}": lambda child, n=n: child["reading"] == n for n in "1234"})
    rows.update({f"Support: {n}": lambda child, n=n: n in child["support"] for n in NEEDS})
    for line in balance[2:]:
        label, *printed = re.split(r"  +", line.strip())
        belongs = rows.pop(label)
        counts = [sum(bool(belongs(children[name])) for name in members) for members in classes]
        assert printed == [str(count) for count in counts + [sum(counts)]], line
        assert max(counts) - min(counts) <= 2, line
    assert not rows, rows


for size, class_count, limit in [(75, 3, 25), (150, 6, 27), (300, 12, 26)]:
    children, limits = made_up_grade(size, class_count), [limit] * class_count
    result = run(children, limits)
    assert (result.returncode, result.stderr) == (0, ""), result
    check_report(children, limits, result.stdout)

# A run can be repeated, and another seed gives other lists that are as sound.
children, limits = made_up_grade(75, 3), [25] * 3
first, other = run(children, limits).stdout, run(children, limits, "--seed", "2").stdout
assert first == run(children, limits).stdout != other
check_report(children, limits, other)

# Four children who must all be apart are picked out from among the other requests.
knot = ["kid10", "kid30", "kid50", "kid70"]
for at, name in enumerate(knot):
    children[name]["apart"] += knot[:at]
result = run(children, limits)
assert result.returncode == 1, result
pairs = [f"  {a} and {b} must be apart" for at, b in enumerate(knot) for a in knot[:at]]
assert result.stdout.splitlines()[1:-1] == pairs, result.stdout

# So are eleven, in ten classes whose limits differ, which are too many ways for the search to try.
children, limits = made_up_grade(250, 10), [25 + at % 4 for at in range(10)]
knot = [f"kid{at}" for at in range(10, 230, 20)]
for at in range(240):
    children[f"kid{at}"]["apart"].append(f"kid{at + 5}")
for at, name in enumerate(knot):
    children[name]["apart"] += knot[:at]
result = run(children, limits)
assert result.returncode == 1, result
pairs = [f"  {a} and {b} must be apart" for at, b in enumerate(knot) for a in knot[:at]]
assert sorted(result.stdout.splitlines()[1:-1]) == sorted(pairs), result.stdout

# Mycielski's graphs are impossible for no local reason, so the search has to give up and say so.
size, edges = 2, [(0, 1)]
for _ in range(5):
    edges += [(a, b + size) for a, b in edges] + [(b, a + size) for a, b in edges]
    edges += [(at + size, 2 * size) for at in range(size)]
    size = 2 * size + 1
children = {f"kid{at}": {"apart": [f"kid{b}" for a, b in edges if a == at]} for at in range(size)}
result = run(children, [size] * 6)
assert (result.returncode, result.stdout) == (3, "") and "gave up" in result.stderr, result
