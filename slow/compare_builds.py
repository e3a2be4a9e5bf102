#!/usr/bin/env python3
# Usage: slow/compare_builds.py OLD NEW
#
# Times two builds on large floors, and fails if NEW is slower on any, or answers differently. It
# depends on the clock, so it's run by hand, on a quiet machine. OLD is timed twice over, and the
# difference between those two times shows the noise.
import os
import random
import statistics
import subprocess
import sys
import tempfile
import time

TURNS = 41
SLOWEST = 1.03  # NEW's time over OLD's. Anything less can be noise.


def floor(side, heights):
    """A square floor of zeros, but for some heights by row and column."""
    return "".join(" ".join(str(heights.get((row, column), 0)) for column in range(side)) + "\n"
                   for row in range(side))


def cases():
    """Each has a name, a scan and some options."""
    stone = {(1000, 1000): 400}
    yield "one stone", floor(2000, stone), []
    yield "one stone, short bar", floor(2000, stone), ["--bar", "500"]
    yield "one stone, 4,000 by 4,000", floor(4000, stone), []


def run(build, args):
    done = subprocess.run([build, *args], capture_output=True)
    return done.returncode, done.stdout, done.stderr


def answer(build, args, folder):
    saved = os.path.join(folder, "repaired")
    printed = run(build, [*args, "--failures", "--repaired", saved])
    with open(saved, "rb") as scan:
        text = scan.read()
    os.remove(saved)
    return printed, text


def median_times(builds, args):
    times = [[] for _ in builds]
    for _ in range(TURNS):
        for index in random.sample(range(len(builds)), len(builds)):
            start = time.perf_counter()
            run(builds[index], args)
            times[index].append(time.perf_counter() - start)
    return [statistics.median(each) for each in times]


if len(sys.argv) != 3:
    sys.exit("usage: compare_builds.py OLD NEW")
old, new = map(os.path.abspath, sys.argv[1:])
has_failed = False
print(f"{'':32}{'OLD':>9}{'OLD again':>11}{'NEW':>9}")
with tempfile.TemporaryDirectory() as folder:
    for name, text, options in cases():
        args = [os.path.join(folder, "scan"), "--spacing", "50", *options]
        with open(args[0], "w") as scan:
            scan.write(text)
        differs = answer(old, args, folder) != answer(new, args, folder)
        before, again, after = median_times([old, old, new], args)
        fault = " DIFFERS" if differs else " SLOWER" if after > SLOWEST * before else ""
        has_failed |= fault != ""
        print(f"{name:32}{before:7.3f} s{again:9.3f} s{after:7.3f} s{after / before - 1:+6.0%}{fault}",
              flush=True)
sys.exit(has_failed)
