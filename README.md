# straightedge

This command is for a foreman or a flooring contractor who has a height scan of a concrete slab, and
needs to know whether it's flat enough before the flooring arrives.

On site, you'd lay a long straight bar on the slab in a few places, and measure the gap under it.
`straightedge` does that at every position in the scan, along every row, column and diagonal. It groups
the failures into patches, marks on a plan where to grind or fill, and says how much filler to buy. Then
it checks the floor that the repair would leave.

## Running it

From the top of this project, build the program and run it on the sample kitchen, whose points are
200 mm apart. The last line of the report is the verdict.

```
$ stet build -o tmp/straightedge
$ tmp/straightedge examples/kitchen.txt --spacing 200
Floor     18 rows by 31 columns, 200 mm apart
Bar       2000 mm, over 11 points, or 8 on a diagonal
Passes    a gap of up to 30 (3.0 mm)

    1         6         11        16        21        26        31
 1  . . . . .+1+1+1+1+1 . . . . . . . . . . .+1 .+1+1 . . . . . .
 2  . . . . .+1+1+1+1 . . . . . . . . . . . . . . . . . . . . . .
 3  . . .+1 . .+1+1+1+1+1 . . . . . . . . . . . . . . . . . . . .
 4  . . .+1+1 . .-1 . .+1 . . . . . . . . . . . . . . . . . . . .
 5  . .+1+1 .-1-1-2-1-1+1+1 . . . . . . . . . . . . . . . . . . .
 6  . .+1+1+1-1-2-3-2-1+1 . .+1 . . . . . . .-1 .-1-1 . . . . . .
 7  . . .+1+1-1-2-3-2-1 .+1+1+1 . . . . .-1-1-1-1-1-1-1 . . . . .
 8  . . .+1+1 . . . . .+1+1 . . . . . .-1-1-1-1-1-1-1-1-1-1 . . .
 9  . . . . .+1 . . .+1+1 . . . . . . . .-1-1 .-1 . . .-1-1-1 . .
10  . . . . .+1 . .+1 . . . . . . . .-1-1-1-1 .+1+2+1 . .-1 . . .
11  . . . . .+1 .+1 .+1 . . .+1 . . . .-1-1 .+1+2+3+2+1 .-1-1 . .
12  . . . . . . . . . . . . . . . . . .-1-1 .+2+3+3+3+2 .-1-1 . .
13 ########################+1 . . . . .-2-2-1+1+2+3+3+1 .-1-2-1 .
14 ########################+1 . . . .-1-1 . . .+1+2+1 .-1-1-1 . .
15 ######################## . . . . . .-1-1-1-1-1 . . .-1-1-1 . .
16 ######################## . . . . . . .-1-1-1-1-2-1-1-1-1 . . .
17 ######################## . . . . . . . .-1-1-2-2-1-1-1-1 . . .
18 ######################## . . . . . . . . . .-1-1-1 . . . . . .

Each mark covers 200 mm square, and shows the deepest work in it.
 -2 grind up to 2 mm   +3 fill up to 3 mm   -- or ++ over 9 mm   . leave
 XX middle of a bar that still fails   ?? no bar reaches   ## no floor

Patch 1: rows 1 to 14, columns 3 to 14
  Failures  64, the worst at 6,3,right with gap 81 (8.1 mm)
  Grind     16 points, up to 2.8 mm deep
  Fill      47 points, up to 1.0 mm deep, 0.52 L
  Remaining none

Patch 2: rows 1 to 18, columns 17 to 30
  Failures  149, the worst at 12,19,right with gap 65 (6.5 mm)
  Grind     78 points, up to 1.4 mm deep
  Fill      24 points, up to 2.9 mm deep, 1.21 L
  Remaining none

Check     213 of 893 placements fail, and the widest gap is 81 (8.1 mm)
Grind     94 points, up to 2.8 mm deep (5.0 mm allowed)
Fill      71 points, up to 2.9 mm deep (15.0 mm allowed)
Filler    1.72 L, with nothing added for waste
To marks  3.60 L, if filled to the plan's marks
Recheck   0 of 893 placements fail, and the widest gap is 30 (3.0 mm)
Verdict   The floor FAILS as it is. This repair is SUFFICIENT.
```

| Option | Meaning | Default |
|-|-|-|
| `--spacing MM` | The distance between neighboring points | required |
| `--bar MM` | The bar's length, from 2.83 to 4,000 times the spacing | 2000 |
| `--tolerance MM` | The widest gap that passes, to one decimal place | 3 |
| `--grind MM`, `--fill MM` | The deepest work allowed at any point. 0 rules that kind out | 5, 15 |
| `--pins MM` | Repair by depths at a grid of pins this far apart, a whole multiple of the spacing | |
| `--bag LITERS` | Count the [bags](#bags) to buy, if each makes this much. From 0.1 to 1000, to one decimal place | |
| `--repaired PATH` | Save the repaired floor as a scan | |
| `--failures` | List every failure, before (`fails`) and after (`remains`) the repair | |
| `--cell POINTS` | Points along the side of each mark on the plan | fits a page |
| `--at POSITION` | Only show the plain check of one position | |

`--repaired` never replaces the scan. If the scan is piped in, it can't tell which file that is, so it
refuses any file that has something in it once the scan is read. Give it a new file, an empty one or a
device.

It exits with 0 if the floor passes, 1 if it fails and the repair is sufficient, 3 if it still fails
after the repair, and 2 for bad input or a file that it can't read or write. With `--at`, 0 is a pass
and 1 is a failure.

## Scans

A scan is a text file, or `-` for standard input, with a line for each row of a square grid. A point
is a height in **whole tenths of a millimeter**, within 10 m of zero, or `x` where there's no floor.
Spaces, tabs or commas separate points, but a row that has commas needs one between every two. Every row
has to be the same length, and no cell may be left empty. Lines end with LF or CR LF. A comment is a line
that starts, after any blanks, with `#` and then a space or the line's end. Any other `#`, as in `#N/A`
or `#kitchen`, or before a tab, is refused as a bad height.

The program can't detect the mistakes below, so compare the size on the report's first line with what
was scanned.
- **A header row of column numbers is read as floor.** Delete it, or make it a comment.
- **A blank line doesn't separate two rooms.** It's skipped, so bars are laid from one room into the
  other. Put a row of `x` between them, or give each its own file.
- **Where commas separate the points, `18,5` is two points,** and not a height with a decimal comma. It's
  two points in a scan with only one column as well. Anywhere else it's refused, as `18.5` always is.
- **`x` always means no floor,** even if the scanner wrote it for a missed reading. No bar is laid over
  one, so scattered ones lose most of the placements.
- **A scan is checked as it stands,** even if it was cut short after a row or inside its last number.

## The check

The bar covers as many points as fit under its length, and is laid wherever all of them are floor and
no step is blocked. A diagonal step is blocked when both other corners of its square are `x`, so no bar
goes through a slanting wall.

The bar rests under its own weight, on two points that have its middle between them, with no point
above it. The gap is the widest vertical space beneath it, overhanging ends included, rounded up to a
whole tenth of a millimeter. A bar that balances on its middle point can tip either way, and the wider
gap counts.

A position is the row and column of the bar's first end, counted from 1, and one of `right`, `down`,
`down-right` and `down-left`. `--at` measures it without the vector code, and shows its working:

```
$ tmp/straightedge examples/kitchen.txt --spacing 200 --at 6,3,right
Bar         6,3,right, to 6,13
Heights     182 181 185 195 208 214 202 185 170 168 165
Rests on    6,8 and 6,13
Widest at   6,3
Working     214 + (165 - 214) * -5 / 5 - 182, rounded up
Gap         81 (8.1 mm)
```

### Floor that isn't fully checked

No bar reaches into a closet that's too small for it, and one only lies along a narrow corridor, where
it can't find a ridge that runs the same way. An `Unchecked` line counts the points that no bar reaches
(`??` on the plan), and a `One way` line those that bars reach in only one direction (`?`). With
either, the verdict adds `Part of the floor is NOT FULLY CHECKED.` The exit code doesn't depend on
this. **Check such places again with a shorter `--bar`.**

### A bar that's shortened

The bar only spans whole steps of the scan, so at `--spacing 700` a 2 m bar spans 1400 mm, and can pass
a trough that a real one would fail. If its span along rows or on a diagonal is under 95% of `--bar`,
in whole millimeters, a `Short bar` line gives both, and the verdict ends with `A full-length bar may
find WIDER GAPS.` The check and the exit code don't depend on this. **Scan again at a closer spacing.**
For a 2 m bar, 200 mm or 100 mm is close enough, and so is anything up to 70 mm.

## The repair

The search is a heuristic. Its repair may not be the smallest, and its finding none doesn't show that
none exists. The verdict is about the exact heights that `--repaired` saves, which the plan only
summarizes, and a repair usually only just passes. For a margin, ask for a smaller tolerance.

Allowing more depth can lead the search astray. So if it finds no sufficient repair, it tries again with
each depth that's over its default cut to that default, and gives you that repair if it's sufficient.
The report still shows the depths that you allowed. **Only the defaults are tried:** other smaller depths
may still succeed where larger ones don't.

A patch is mended whole or left alone. If any of its failures remain, it has no work: none on the
plan, in the totals or in the saved scan. The other patches are still mended where the search can do
that without touching it, and no placement that passed fails after the repair. A flaw that lies across
its border can leave the next patch unmended too, and so on across a floor that's rough all over. So
clear a stone and scan again, or mark a drain or a false reading `x`.

**The plan's marks aren't depths to work to.** Each shows only the deepest work in its square, and
working whole squares to their marks can leave a floor worse than it was. The report says so under
the plan's key, if there's any work and a square is more than one point. Give a crew [pins](#pins).

`Filler` is for the exact heights, and `To marks` is for filling to the plan's marks. That counts each
filled point at the deepest filling in its square, rounded up to a whole millimeter, whichever mark
the square shows. Points that the repair doesn't fill aren't counted, even in a marked square.

## Bags

With `--bag`, the totals of a floor that fails say how many bags of filler to buy:

```
$ tmp/straightedge examples/kitchen.txt --spacing 200 --bag 2
...
Filler    1.72 L, with nothing added for waste
To marks  3.60 L, if filled to the plan's marks
Bags      2 to buy, of 2.0 L each
Recheck   0 of 893 placements fail, and the widest gap is 30 (3.0 mm)
Verdict   The floor FAILS as it is. This repair is SUFFICIENT.
```

**The bags are counted from `To marks`,** with or without pins, so they're enough whether you fill to
the exact heights or to the plan's marks. Larger squares on the plan can take more bags, and `--cell 1`
takes the fewest. It's one order for the whole floor. A part of a bag counts as one, and nothing is
added for waste. A repair that isn't sufficient gets bags for the work that it does propose. `--at`
doesn't take `--bag`.

## Pins

With `--pins`, the repair is one that a crew can follow: chalk a grid, set the depth at each pin, and
feather between them. This is the kitchen's report, from below its plan:

```
$ tmp/straightedge examples/kitchen.txt --spacing 200 --pins 600
...
Patch 1: rows 1 to 12, columns 2 to 15
  Failures  64, the worst at 6,3,right with gap 81 (8.1 mm)
  Grind     46 points, up to 3.0 mm deep
  Fill      113 points, up to 1.0 mm deep, 2.56 L
  Remaining none
  Pins      13 to set, at mm down and across
            0  600 1200 1800 2400 3000
       0    .    .   +1    .   +1    .
     600    .   +1   -2   -1   +1    .
    1200    .   +1   -3   -1    .    .
    1800    .   +1   +1   +1   +1    .
    2400   ##   ##   ##   ##    .    .

Patch 2: rows 5 to 17, columns 17 to 30
  Failures  149, the worst at 12,19,right with gap 65 (6.5 mm)
  Grind     108 points, up to 2.0 mm deep
  Fill      43 points, up to 4.0 mm deep, 2.51 L
  Remaining none
  Pins      13 to set, at mm down and across
         3000 3600 4200 4800 5400 6000
     600    .    .    .    .    .    .
    1200    .    .   -1   -2    .    .
    1800    .    .   +1   +3   -2    .
    2400    .   -1   +2   +4   -2    .
    3000    .   -1   -1   -1   -1    .
    3400    .    .    .    .    .    .

Check     213 of 893 placements fail, and the widest gap is 81 (8.1 mm)
Grind     154 points, up to 3.0 mm deep (5.0 mm allowed)
Fill      156 points, up to 4.0 mm deep (15.0 mm allowed)
Filler    5.06 L, with nothing added for waste
To marks  7.76 L, if filled to the plan's marks
Pins      26 to set, 600 mm apart
Recheck   0 of 893 placements fail, and the widest gap is 30 (3.0 mm)
Verdict   The floor FAILS as it is. This repair is SUFFICIENT.
```

Pins stand at the scan's first row and column, every `MM` after them, and at its last. A table gives
their distances from the scan's first point, and their depths in whole millimeters: `-2` to grind, `+12`
to fill and `.` to leave. `##` is a pin with no floor, and `(+1)` belongs to another patch. A pin that's
in no table is left as it is. No depth is over what's allowed, so `--fill 2.5` allows 2.

A pin's weight at a point is the product of two fractions, one down and one across, each of which falls
evenly from 1 at the pin to 0 at the next. It reaches the points of positive weight that can be walked
to from it, over such points, so never through a wall. A point moves by the weighted mean of the pins
that reach it, zeros included, rounded toward zero to a tenth of a millimeter. The plan, the totals, the
recheck and the saved scan are all about that floor. `--at` doesn't take `--pins`.

No pin has needless depth: any one that came a millimeter nearer to zero would make a passing placement
fail. There may still be another repair with less work.

**Where a patch is left alone, try closer pins.** They can't follow a flaw that's only two or three
pins wide and nearly as deep as the work that's allowed, and such a patch can cost its neighbors their
repair too. Of the 41 patches in the hall of `test/hall.py`, pins 400 mm apart mend 12, pins 200 mm
apart mend 39, and pins 100 mm apart mend them all.

## Speed

These times were measured on four cores with AVX-512, and a busy machine can take half as long again.

A slab of 100 m by 100 m at 50 mm has 4 million points and 15 million placements. One with 1,000 flaws,
under which a seventh of the placements fail, is repaired and saved in about 0.55 s and 85 MB. Checking
the saved scan takes 0.04 s and 30 MB. With AVX2 alone, the repair takes about 40% longer.
`test/busy_slab.py PATH` saves the slab, to time it on.

A floor that can't be repaired is slower, since the search starts again whenever it gives up on some
patches. With one stone on it, that slab takes from under 1 s to about 12 s, depending on where the stone
lies and how tall it is, and about 100 MB. One scattering of 51 stones took 15 s, and another took 20 s.
The slowest case found without pins is four million points that are rough all over, with one stone, under
a 200 mm bar. That takes about 45 s and 220 MB. If you allow more than a default depth and no sufficient
repair is found, the time at the default depths is added, with or without pins. A floor of the slab's size
that's flat but for one stone takes only about 0.15 s.

Pins take longer. The hall of `test/hall.py`, which is 30 m by 40 m at 50 mm, takes about 1 s and 30 MB
with pins 200 mm apart, and 5 to 8 s at 400 mm. The slab takes 8 to 15 s and 330 MB with a pin at every
point, and up to a minute at 100 mm. At 200 mm it takes 2 to 2.5 minutes, and its flaws are so crowded
that nine patches in ten are left alone.

The check slides 16 neighboring bars at once in vector lanes, on all cores. Between the rounds of a
repair, only the bars over points that moved are looked at again, 32 at a time. The vector code
estimates where that's quicker, and goes back to exact arithmetic wherever an estimate's error could
change an answer.

## What's proved

The compiler proves these things for every floor, with or without pins. The proofs start from the floor
and the options as they were read, and end at the numbers that go into the report. The claims are beside
the code, and their longer proofs are in `src/proofs/`.

**The plain check, which `--at` shows, lays the bar and measures its gap correctly.** The bar spans as many whole
steps as fit under its length. Its middle is between its supports, no point is above it, and its gap is
the widest space beneath it, rounded up. If it can rest in two ways, the wider gap counts. It's only laid
over floor, and never through a wall.

**No failure is missed, and none is made up.** A floor passes just when the plain check passes wherever
the bar fits, in all four directions. `--failures` lists every position that fails. Each position that it
or a patch names does fail, with the gap that `--at` finds, and the widest gap is right too. This takes in
the vector code and its rounding. A floor whose heights lie exactly on a plane passes at any slope, with
any outline and with no tolerance.

**A repair is called sufficient just when the scan fails and the repaired floor passes everywhere.** That
floor is the one that's reported and saved. Its saved text reads back as the same floor, with the same
gaps.

**No point is ground or filled deeper than you allowed.** The repaired floor keeps the scan's outline, and
the deepest grinding and filling in the totals are right.

**A floor that the default depths mend is still mended when you allow more.** So is one that's mended with
one depth at its default and the other below, when you raise the first.

**With pins, the repaired floor is the one that the pins give.** Each point moves by the weighted mean of
the pins that were found to reach it, and no pin is deeper than allowed. If a room is walled off
completely, no pin outside it moves anything in it.

**The filler and the bags are enough.** `Filler` adds up every raised point at its exact height, and is
rounded up to the next 0.01 L. The patches' filler adds up to the same, before each is rounded up.
`To marks` is enough to fill those same points to the deepest filling in their square, rounded up to a
whole millimeter, though not the rest of the square. The bags cover either way of filling.

Two kinds of fact in those proofs come from the build, which tries every value: that an F32 holds each
difference of two heights exactly, and how each height is spelled and read.

## What's checked on every run

The program stops with an error rather than give you a repair that makes a passing placement fail, and
the code that looks for such a placement is proved to miss none. It also stops if a patch has both a
remaining failure and work or pins to set, if a new floor's outline doesn't fit its grid, or if an index
or a sum is out of range. That it always finishes, and never has to stop in these ways, is only tested.

## What's only tested

**Reading your scan and the command line is only tested.** That includes the rule that no row is dropped
unless it's blank or a comment. So are the printed text, the plan's marks, the exit codes, and getting a
saved repair onto the disk. Tests show that `--repaired` refuses to replace the scan's file, or any file
with something in it if the scan is piped in. It's only proved that those two checks come before the save,
and that the second follows the reading.

**The check's counts and warnings are only tested.** Tests cover the numbers of placements and failures,
that `--failures` lists each one once and in order, and that a floor on which the bar fits nowhere is
refused. They cover the points that bars reach in one direction or none, the warning against working whole
squares, and the `Short bar` warning, though the arithmetic of its spans is proved. A slope that the scan
had to round is only tested too, and can fail a tolerance under 0.2 mm.

**That the search finds a repair is only tested,** on ordinary humps, hollows and steps. So is that when
one patch is left alone, the others are still mended, with no work for its sake. Tests show that the second
try gives the same repair as the default depths do, and that it changes nothing unless the first is
insufficient and the second is sufficient. They also cover the bounds on the errors of the search's
estimates, which no proof relies on.

**Which patch a point or a failure belongs to is only tested.** So are a patch's bounds, its depths and its
choice of the worst failure, and that it doesn't spread through a wall.

**Where the pins stand, and which points each reaches, is only tested.** That includes a wall that has a
doorway, or that can be walked around. Tests also show that the tables give each pin in its own patch, and
that none has needless depth.

**That you aren't told to buy too much is only tested.** Tests show that `To marks` is no more than filling
to the marks takes, that one bag fewer wouldn't cover it, that nothing is raised where there's no floor,
and that `--bag` changes nothing else.

The tests compare the built program with a check in Python, and the vector code with a slow model, up to
the longest bar and the greatest heights. The search, the choice of patches to leave alone, the patches,
and the reading and saving of scans are each compared with a plain version, in `src/plain_*.tests`. The
search for pins has no plain version, but a slow model checks its answers. The tests of the whole command
are in `src/command/`, by subject. To run everything, use `stet prove` and `stet test --scripts`.

No test depends on the clock. To see whether a change has slowed anything, build the program before and
after it, and run `slow/compare_builds.py OLD NEW` on a quiet machine. It takes about eight minutes to compare
their times and their answers, on 13 large floors.
