#!/usr/bin/env python3
# Checks the built program, with its real vector instructions, against a check written here.
import os
import random
import re
import subprocess
from fractions import Fraction
from math import ceil, exp

DIRECTIONS = {"right": (0, 1), "down": (1, 0), "down-right": (1, 1), "down-left": (1, -1)}


def gap(heights):
    """The widest gap over each edge of the upper hull that lies under the bar's middle."""
    hull = []
    for c, height in enumerate(heights):
        while len(hull) > 1:
            a, b = hull[-2:]
            if (heights[b] - heights[a]) * (c - a) > (height - heights[a]) * (b - a):
                break
            hull.pop()
        hull.append(c)
    return max(
        ceil(Fraction(max(heights[a] * (b - k) + heights[b] * (k - a) - height * (b - a)
                          for k, height in enumerate(heights)), b - a))
        for a, b in zip(hull, hull[1:]) if 2 * a <= len(heights) - 1 <= 2 * b)


def failures(floor, straight, diagonal, tolerance):
    found = []
    for row, column in floor:
        for name, (down, across) in DIRECTIONS.items():
            span = diagonal if down and across else straight
            if (row + span * down, column + span * across) not in floor:
                continue
            heights = [floor.get((row + k * down, column + k * across)) for k in range(span + 1)]
            if None in heights or down and across and any(
                    (row + k + 1, column + k * across) not in floor
                    and (row + k, column + (k + 1) * across) not in floor for k in range(span)):
                continue
            if gap(heights) > tolerance:
                found.append(f"{row + 1},{column + 1},{name} gap {gap(heights)}")
    return sorted(found)


def check(floor, spacing, bar, spans, grind, fill, exit_code):
    rows, columns = (1 + max(point[axis] for point in floor) for axis in (0, 1))
    with open("scan", "w") as scan:
        for row in range(rows):
            print(*(floor.get((row, column), "x") for column in range(columns)), file=scan)
    options = f"--spacing {spacing} --bar {bar} --grind {grind} --fill {fill}"
    run = subprocess.run(
        [os.environ["PROGRAM"], "scan", "--failures", "--repaired", "repaired", *options.split()],
        capture_output=True, text=True)
    assert run.returncode == exit_code, (run.returncode, run.stderr)

    with open("repaired") as scan:
        repaired = {(row, column): int(word) for row, line in enumerate(scan)
                    for column, word in enumerate(line.split()) if word != "x"}
    assert repaired.keys() == floor.keys()
    changes = [repaired[point] - floor[point] for point in floor]
    assert -10 * grind <= min(changes) and max(changes) <= 10 * fill

    remaining = failures(repaired, *spans, 30)
    failed = failures(floor, *spans, 30)
    assert sorted(re.findall("^fails (.*)", run.stdout, re.M)) == failed
    assert {line.split()[0] for line in remaining} <= {line.split()[0] for line in failed}
    for work in re.findall(r"^  Grind +(.*)\n  Fill +(.*)\n  Remaining \d", run.stdout, re.M):
        assert work == ("nothing", "nothing")
    assert sorted(re.findall("^remains (.*)", run.stdout, re.M)) == remaining
    assert ("SUFFICIENT" in run.stdout) == (not remaining)

    needed = Fraction(sum(max(change, 0) for change in changes) * spacing**2, 10**7)
    liters = Fraction(re.search(r"^Filler +(\S+) L", run.stdout, re.M)[1].replace(",", ""))
    assert needed <= liters < needed + Fraction(1, 100), (needed, liters)


random.seed(1)

# A sloping room with a pillar, a hump, a hollow and a stepped joint.
room = {
    (row, column): round(row - 2 * column + random.random() * 6 + 35 * (column > 70)
                         + 60 * exp(-((row - 15)**2 + (column - 20)**2) / 40)
                         - 70 * exp(-((row - 45)**2 + (column - 45)**2) / 90))
    for row in range(64) for column in range(90) if not (28 <= row < 33 and 30 <= column < 36)}
check(room, 50, 2000, (40, 28), grind=5, fill=15, exit_code=1)
check(room, 50, 1950, (39, 27), grind=0, fill=15, exit_code=1)
check(room, 50, 2000, (40, 28), grind=12, fill=0, exit_code=1)
check(room, 50, 2000, (40, 28), grind=1, fill=1, exit_code=3)
check({**room, (60, 5): 9000}, 50, 2000, (40, 28), grind=5, fill=15, exit_code=3)

# The same room, with a wall of single points along each diagonal, and a step up behind one.
parted = {(row, column): height + 120 * (row + column > 100)
          for (row, column), height in room.items() if row + column != 100 and row - column != 20}
check(parted, 50, 1000, (20, 14), grind=5, fill=15, exit_code=1)

# The longest bar, over the greatest heights.
for pick in (lambda: random.choice([-100_000, 100_000]), lambda: random.randint(-100_000, 100_000)):
    check({(0, k): pick() for k in range(4048)}, 1, 4000, (4000, 2828), 5, 15, exit_code=3)
ridge = {(0, k): 100_000 if k in (2010, 2011) else -100_000 for k in range(4048)}
check(ridge, 1, 4000, (4000, 2828), grind=5, fill=15, exit_code=3)
