#!/usr/bin/env python3
# Mends a noisy hall of 30 m by 40 m with pins 200 mm apart, and does the crew's job from the printed
# tables. It has 60 humps and hollows, 3 to 8 mm deep and 0.5 to 2 m wide.
import os
import random
import re
import subprocess

ROWS, COLUMNS, SPACING, STEP = 600, 800, 50, 4


def hall():
    random.seed(1)
    draw = random.random
    heights = [[1000 + row / 4 + column / 10 + 4 * (draw() + draw() + draw() - 1.5)
                for column in range(COLUMNS)] for row in range(ROWS)]
    for _ in range(60):
        top, left, radius = draw() * ROWS, draw() * COLUMNS, 5 + 15 * draw()
        peak = (30 + 50 * draw()) * (1 if draw() < 0.5 else -1)
        for row in range(max(int(top) - 20, 0), min(int(top) + 21, ROWS)):
            for column in range(max(int(left) - 20, 0), min(int(left) + 21, COLUMNS)):
                down, across = (row - top) / radius, (column - left) / radius
                inside = max(1 - down * down - across * across, 0)
                heights[row][column] += peak * inside * inside
    return [[round(height) for height in row] for row in heights]


def run(*args):
    command = [os.environ["PROGRAM"], *args, "--spacing", str(SPACING), "--failures"]
    return subprocess.run(command, capture_output=True, text=True).stdout


def printed_pins(report):
    pins = {}
    for table in re.findall(r"at mm down and across\n(.*?)\n\n", report, re.S):
        header, *lines = (line.split() for line in table.splitlines())
        for down, *entries in lines:
            for across, entry in zip(header, entries):
                if entry[0] in "+-":
                    pins[int(down) // SPACING, int(across) // SPACING] = int(entry)
    return pins


def neighbors(point, size):
    """The lines of pins on either side of a point, each with the distance to the other."""
    before = min(point, size - 2) // STEP * STEP
    after = min(before + STEP, size - 1)
    return (before, after - point), (after, point - before)


def move(pins, row, column):
    corners = [(down * across, pins.get((r, c), 0))
               for r, down in neighbors(row, ROWS) for c, across in neighbors(column, COLUMNS)]
    return int(10 * sum(weight * depth for weight, depth in corners) / sum(w for w, _ in corners))


def positions(word, report):
    return set(re.findall(rf"^{word} (\S+)", report, re.M))


scanned = hall()
with open("hall", "w") as scan:
    for row in scanned:
        print(*row, file=scan)
report = run("hall", "--pins", str(STEP * SPACING), "--repaired", "repaired")

pins = printed_pins(report)
assert f"\nPins      {len(pins):,} to set, 200 mm apart\n" in report
assert all(-5 <= depth <= 15 for depth in pins.values())
with open("repaired") as scan:
    assert [[int(word) for word in line.split()] for line in scan] == [
        [height + move(pins, row, column) for column, height in enumerate(heights)]
        for row, heights in enumerate(scanned)]
assert positions("fails", run("repaired")) == positions("remains", report) <= positions("fails", report)

patches, mended = report.count("\nPatch "), report.count("\n  Remaining none")
print(f"{mended} of {patches} patches are mended, by {len(pins)} pins")
assert patches > 40 and mended >= 0.9 * patches
