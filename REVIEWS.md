# Reviews

## 2027-01-07, of 8005b85

One bug was found, in reading a scan.

### Bug: a row that starts with `#N/A` is dropped, and a bad floor can pass

A spreadsheet writes `#N/A` for a cell that has no value. This scan has one, and a 20 mm stone:

```
$ cat scan.csv
0,0,0,0,0
0,0,0,0,0
#N/A,0,200,0,0
0,0,0,0,0
0,0,0,0,0
0,0,0,0,0
$ straightedge scan.csv --spacing 500
```

- **The right answer** is to refuse line 3, column 1, with exit code 2, as the program does for `#N/A`
  in any other column. With `x` in its place, 8 of 35 placements fail, by up to 40 mm. README.md does
  say that a line which starts with `#` is a comment. But this one is a full row of readings, and no
  owner would want a pass that comes from leaving it out (rule 3).
- **The program** reads 5 rows of the 6, says `The floor PASSES as it is.` and exits with 0. It gives
  no warning, and the only sign is the size on the first line.

An L-shaped room can meet this with no cell that's refused, since its missing corner starts each of
its rows. `sed 's/x/#N\/A/g' examples/kitchen.txt | straightedge - --spacing 200` loses 6 rows of 18 and
99 failures of 213. It calls a repair of the rest SUFFICIENT, and `--repaired` saves just those 12 rows.

### For the owner to decide

These follow README.md or NOTES.md, but could hurt a user. Each was tried.

1. **Should a piped scan be protected from `--repaired`?** `cat scan | straightedge - --spacing 200
   --repaired scan` replaces the only record of the floor with the repaired one, which then passes.
   Refusing to replace any existing file when the scan is piped would stop that.
2. **Should the bags cover whole squares?** The plan doesn't show which points of a square are filled,
   but `To marks` counts only those. For the hall of `test/hall.py`, `--bag 12.5` says 25 bags, for
   303.77 L. Filling each whole square that has a `+` to its mark takes 617 L, or 50 bags. README.md
   warns against working that way, and the report doesn't.
3. **Should a crew with pins buy fewer bags?** NOTES.md already asks. With `--pins 200` that hall takes
   66.57 L, which is 6 bags, and the report says 12. With `--cell 1`, the same repair gets 9.
4. **Should a blank line between rows be refused?** Two flat rooms of 5 by 5 points at 500 mm, one 12 mm
   higher, with a blank line between them, are read as one floor with a step, and get 10.05 L of filler.
5. **Should the report warn of decimal commas?** Five rows of `18,5,18,5,18,5,18,5,18,5` are read as
   10 columns, and pass.

A scan that's cut short is checked as it stands, which the owner has settled.

### What was tried, and was right

- About 7,000 random floors, with slanting walls, doorways, holes, stones and heights near the limits,
  with and without pins, against a separate check in C and Python. It compared the failures, counts,
  plan, patches' totals, liters, bags, exit code and saved scan, feathered the printed pins, and tried
  a sample of them for needless depth.
- 189 floors that one pin flattens were all mended, with pins and without. So were 963 rooms that can
  be mended alone, when a room with much deeper flaws was put behind a wall.
- 6,000 rows with an odd word in them, odd values of `--bag`, and the largest `--pins` and `--at`.
- Saving over the scan by links and by standard input, and saving to a folder and to a full disk.
- Scans of 500,000 by 1, 2 by 700,000, and 2,100 by 2,100 at 1 mm, each in under 2 s. Pins under a short
  bar and a fine tolerance are slow: 33 s for the hall with `--bar 200 --tolerance 1 --pins 200`.
