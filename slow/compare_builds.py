#!/usr/bin/env python3
# Usage: slow/compare_builds.py OLD NEW
#
# Times two builds on large floors, and fails if NEW is slower on any, or answers differently. It
# depends on the clock, so it's run by hand, on a quiet machine. OLD is timed twice over, and the
# difference between those two times shows the noise.
import os
import random
import statistics
import subprocess
import sys
import tempfile
import time

MIN_TURNS = 41
MIN_SECONDS = 25  # for each floor, since the shortest runs are the noisiest
SLOWEST = 1.03  # NEW's time over OLD's. Anything less can be noise.


def floor(rows, columns, points, background=lambda row, column: 0):
    """A scan with some points given by row and column, and `background` for the rest."""
    return "".join(
        " ".join(str(points.get((row, column), background(row, column))) for column in range(columns))
        + "\n" for row in range(rows))


def busy_slab():
    script = os.path.join(os.path.dirname(os.path.abspath(__file__)), "../test/busy_slab.py")
    return subprocess.check_output([sys.executable, script, "/dev/stdout"], text=True)


def cases():
    """Each has a name, a scan and some options. Between them they take each way through a repair:
    a pass, a floor that's mended, and one whose points are shared among few patches or many."""
    draw = random.Random(1).randrange

    def scattered(count, height):
        return {(draw(2000), draw(2000)): height for _ in range(count)}

    def rooms(row, column):
        is_wall = row % 200 == 50 or column % 200 == 50
        return "x" if is_wall and not (120 <= row % 200 < 140 or 120 <= column % 200 < 140) else 0

    stone, short_bar = {(1000, 1000): 400}, ["--bar", "500"]
    yield "one stone", floor(2000, 2000, stone), []
    yield "one stone, short bar", floor(2000, 2000, stone), short_bar
    yield "one stone, 4,000 by 4,000", floor(4000, 4000, stone), []
    yield "one stone, uneven", floor(2000, 2000, stone, lambda *_: draw(9)), []
    yield "one stone, in a corner", floor(2000, 2000, {(20, 20): 400}), short_bar
    yield "one stone, in a corridor", floor(100_000, 40, {(1000, 20): 400}), short_bar
    yield "one stone, among rooms", floor(2000, 2000, stone, rooms), short_bar
    yield "one stone, with pins", floor(2000, 2000, stone), [*short_bar, "--pins", "200"]
    yield "20 stones", floor(2000, 2000, scattered(20, 400)), short_bar
    yield "one stone and 3,000 bumps", floor(2000, 2000, scattered(3000, 45) | stone), short_bar
    yield "20 bumps", floor(2000, 2000, scattered(20, 45)), []
    yield "the busy slab", busy_slab(), []
    yield "a floor that passes", floor(2000, 2000, {}), []


def run(build, args):
    done = subprocess.run([build, *args], capture_output=True)
    return done.returncode, done.stdout, done.stderr


def answer(build, args, folder):
    saved = os.path.join(folder, "repaired")
    printed = run(build, [*args, "--failures", "--repaired", saved])
    with open(saved, "rb") as scan:
        text = scan.read()
    os.remove(saved)
    return printed, text


def median_times(builds, args):
    times = [[] for _ in builds]
    end = time.monotonic() + MIN_SECONDS
    while len(times[0]) < MIN_TURNS or time.monotonic() < end:
        for index in random.sample(range(len(builds)), len(builds)):
            start = time.perf_counter()
            run(builds[index], args)
            times[index].append(time.perf_counter() - start)
    return [statistics.median(each) for each in times]


if len(sys.argv) != 3:
    sys.exit("usage: compare_builds.py OLD NEW")
old, new = map(os.path.abspath, sys.argv[1:])
has_failed = False
print(f"{'':32}{'OLD':>9}{'OLD again':>11}{'NEW':>9}")
with tempfile.TemporaryDirectory() as folder:
    for name, text, options in cases():
        args = [os.path.join(folder, "scan"), "--spacing", "50", *options]
        with open(args[0], "w") as scan:
            scan.write(text)
        differs = answer(old, args, folder) != answer(new, args, folder)
        before, again, after = median_times([old, old, new], args)
        fault = " DIFFERS" if differs else " SLOWER" if after > SLOWEST * before else ""
        has_failed |= fault != ""
        print(f"{name:32}{before:7.3f} s{again:9.3f} s{after:7.3f} s{after / before - 1:+6.0%}{fault}",
              flush=True)
sys.exit(has_failed)
