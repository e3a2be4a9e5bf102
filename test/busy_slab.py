#!/usr/bin/env python3
# The slab that the program is tuned on: 100 m by 100 m, with pillars and 1,000 humps and hollows.
# The hashes are of its whole report, its saved repair, and that repair's report, so tuning can't
# change an answer unnoticed. With a path, this only saves the slab there, to be timed by hand.
import hashlib
import os
import random
import subprocess
import sys

SIDE = 2000


def wave(turns):
    """Close to a sine. It's plain arithmetic, so that every machine makes the same slab."""
    x = turns % 1 * 2 - 1
    return 4 * x * (1 - abs(x))


def slab():
    random.seed(1)
    draw = random.random
    long_waves = [4 * wave(k / 140) for k in range(2 * SIDE)]
    short_waves = [3 * wave(column / 50) for column in range(SIDE)]
    heights = [[1000 + row / 4 + column / 10 + long_waves[row + column] + short_waves[column]
                + 6 * (draw() + draw() + draw() - 1.5) for column in range(SIDE)]
               for row in range(SIDE)]
    for _ in range(1000):
        top, left, radius = draw() * SIDE, draw() * SIDE, 5 + 15 * draw()
        peak = (30 + 50 * draw()) * (1 if draw() < 0.5 else -1)
        for row in range(max(int(top) - 20, 0), min(int(top) + 21, SIDE)):
            for column in range(max(int(left) - 20, 0), min(int(left) + 21, SIDE)):
                down, across = (row - top) / radius, (column - left) / radius
                inside = max(1 - down * down - across * across, 0)
                heights[row][column] += peak * inside * inside
    return "".join(
        " ".join("x" if 76 <= row % 160 < 84 and 76 <= column % 160 < 84 else str(round(height))
                 for column, height in enumerate(heights[row])) + "\n"
        for row in range(SIDE))


def digest(data):
    return hashlib.sha256(data).hexdigest()[:16]


def run(*args):
    done = subprocess.run([os.environ["PROGRAM"], *args, "--spacing", "50"], capture_output=True)
    return done.returncode, digest(done.stdout)


with open(sys.argv[1] if sys.argv[1:] else "slab", "w") as scan:
    scan.write(slab())
if not sys.argv[1:]:
    first = run("slab", "--failures", "--repaired", "repaired")
    with open("repaired", "rb") as scan:
        found = (first, digest(scan.read()), run("repaired"))
    assert found == ((1, "c63a875ba2d1c4c1"), "78d61e0900a90a28", (0, "3f2e092713a51904")), found
