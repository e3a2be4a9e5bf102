# Reviews

Nothing below is still open. The bug is fixed, and so are the piped scan, the whole squares (by a
warning), the lost repair and the shortened bar. The owner settled the other questions as built.

## 2027-01-07, of 8005b85

One bug was found, in reading a scan.

### Bug: a row that starts with `#N/A` is dropped, and a bad floor can pass

A spreadsheet writes `#N/A` for a cell that has no value. This scan has one, and a 20 mm stone:

```
$ cat scan.csv
0,0,0,0,0
0,0,0,0,0
#N/A,0,200,0,0
0,0,0,0,0
0,0,0,0,0
0,0,0,0,0
$ straightedge scan.csv --spacing 500
```

- **The right answer** is to refuse line 3, column 1, with exit code 2, as the program does for `#N/A`
  in any other column. With `x` in its place, 8 of 35 placements fail, by up to 40 mm. README.md does
  say that a line which starts with `#` is a comment. But this one is a full row of readings, and no
  owner would want a pass that comes from leaving it out (rule 3).
- **The program** reads 5 rows of the 6, says `The floor PASSES as it is.` and exits with 0. It gives
  no warning, and the only sign is the size on the first line.

An L-shaped room can meet this with no cell that's refused, since its missing corner starts each of
its rows. `sed 's/x/#N\/A/g' examples/kitchen.txt | straightedge - --spacing 200` loses 6 rows of 18 and
99 failures of 213. It calls a repair of the rest SUFFICIENT, and `--repaired` saves just those 12 rows.

### For the owner to decide

These follow README.md or NOTES.md, but could hurt a user. Each was tried.

1. **Should a piped scan be protected from `--repaired`?** `cat scan | straightedge - --spacing 200
   --repaired scan` replaces the only record of the floor with the repaired one, which then passes.
   Refusing to replace any existing file when the scan is piped would stop that.
2. **Should the bags cover whole squares?** The plan doesn't show which points of a square are filled,
   but `To marks` counts only those. For the hall of `test/hall.py`, `--bag 12.5` says 25 bags, for
   303.77 L. Filling each whole square that has a `+` to its mark takes 617 L, or 50 bags. README.md
   warns against working that way, and the report doesn't.
3. **Should a crew with pins buy fewer bags?** NOTES.md already asks. With `--pins 200` that hall takes
   66.57 L, which is 6 bags, and the report says 12. With `--cell 1`, the same repair gets 9.
4. **Should a blank line between rows be refused?** Two flat rooms of 5 by 5 points at 500 mm, one 12 mm
   higher, with a blank line between them, are read as one floor with a step, and get 10.05 L of filler.
5. **Should the report warn of decimal commas?** Five rows of `18,5,18,5,18,5,18,5,18,5` are read as
   10 columns, and pass.

A scan that's cut short is checked as it stands, which the owner has settled.

### What was tried, and was right

- About 7,000 random floors, with slanting walls, doorways, holes, stones and heights near the limits,
  with and without pins, against a separate check in C and Python. It compared the failures, counts,
  plan, patches' totals, liters, bags, exit code and saved scan, feathered the printed pins, and tried
  a sample of them for needless depth.
- 189 floors that one pin flattens were all mended, with pins and without. So were 963 rooms that can
  be mended alone, when a room with much deeper flaws was put behind a wall.
- 6,000 rows with an odd word in them, odd values of `--bag`, and the largest `--pins` and `--at`.
- Saving over the scan by links and by standard input, and saving to a folder and to a full disk.
- Scans of 500,000 by 1, 2 by 700,000, and 2,100 by 2,100 at 1 mm, each in under 2 s. Pins under a short
  bar and a fine tolerance are slow: 33 s for the hall with `--bar 200 --tolerance 1 --pins 200`.

## 2027-01-07, of 42cbb15

No new bug was found. The code is the same as in the review above, so its bug and its questions are
still open. This one looked at what the search misses, fine and coarse scans, and files that are in use.

### For the owner to decide

These follow README.md or NOTES.md, but could hurt a user. Each was tried.

1. **May allowing more depth lose the whole repair?** This 8 m room has a 4 m bay that's 15 mm low, so
   15 mm of filler would make it flat:
   ```
   $ python3 -c "for r in range(161): print(*(-150 * (40 <= r <= 120 and 40 <= c <= 120) for c in range(161)))" > bay
   $ straightedge bay --spacing 50                       # SUFFICIENT
   $ straightedge bay --spacing 50 --grind 20 --fill 20  # STILL FAILS, and no work is proposed
   ```
   Likewise a 5 m room, with such a bay 12 mm low, is mended with `--grind 0 --fill 12`, but not with
   `--grind 0 --fill 15`. README.md says that the search may miss a repair, so this isn't counted as a
   bug. But a foreman who's told that none was found would allow more depth, and never less.
2. **Should the report warn when the spacing shortens the bar?** At 700 mm, a 2 m bar spans 1.4 m, and
   the heading says `2000 mm, over 3 points`. A trough with heights of `55 * d²`, at `d` meters from
   its middle, has a 5.5 mm gap under a real bar. At that spacing it PASSES, with 2.7 mm. At 300 mm,
   a trough with a real gap of 3.6 mm passes.
3. **Should a row of column numbers be refused?** `(seq -s ' ' 31; cat examples/kitchen.txt) |
   straightedge - --spacing 200` reads the header as floor. The repair is still called SUFFICIENT, but
   it takes 18.42 L in place of 1.72 L, and every position is a row out.
4. **Should the report say when a repair widens a gap that already fails?** With `--spacing 500`, the
   gap at `1,19,right` in this row goes from 13.3 to 17.3 mm. In 2,105 repairs that weren't sufficient,
   the widest gap of the whole floor never grew.
   ```
   0 0 0 0 0 0 0 0 0 0 0 0 0 21 89 -42 -145 -211 -124 -7 1 -3 -54 -142 -160 -89 -26 -4 -6 -167 -8 0 0 0 0 0 0 0 0
   ```
5. **Should the report say when only the pins prevent a repair?** A 5 mm step across a 6 m room, scanned
   at 50 mm, isn't mended by pins 100, 200 or 600 mm apart, but is with `--pins 50`. README.md suggests
   closer pins, and the report only says that no passing repair was found.

### What else was tried

- About 9,400 floors that the allowed depths can make flat, each also tilted, mirrored and transposed.
  The `Check` line never differed, and nothing panicked. At the default tolerance the search missed a
  repair for 1 in 80, and at 0.5 mm for 1 in 7.
- 600 floors with one flaw and up to a fifth of their readings `x`. Each that passed was NOT FULLY CHECKED.
- Saw cuts, pits, nibs, steps, curled edges and drains, at three spacings. Rooms at 2 to 20 mm, with
  noise, stones and pins: the slowest took 26 s, for 800,000 points at 5 mm with `--pins 10`.
- Scans of a few megabytes with mixed separators and comments, and the line numbers of their errors. A
  byte order mark, Latin-1, UTF-16, trailing zero bytes and a 5 MB line were read rightly or refused.
- Replacing the scan while it's read, four saves to one file at once, saving through a link and to
  standard output, and piping the program into itself. An interrupted save keeps the old file, though it
  can leave a hidden `.saving~` file beside it. The report is the same on one to four cores.
