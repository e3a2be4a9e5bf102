Floor     18 rows by 31 columns, 200 mm apart
Bar       2000 mm, over 11 points, or 8 on a diagonal
Passes    a gap of up to 30 (3.0 mm)

    1         6         11        16        21        26        31
 1  . . . . .+1+1+1+1+1 . . . . . . . . . . .+1 .+1+1 . . . . . .
 2  . . . . .+1+1+1+1 . . . . . . . . . . . . . . . . . . . . . .
 3  . . .+1 . .+1+1+1+1+1 . . . . . . . . . . . . . . . . . . . .
 4  . . .+1+1 . .-1 . .+1 . . . . . . . . . . . . . . . . . . . .
 5  . .+1+1 .-1-1-2-1-1+1+1 . . . . . . . . . . . . . . . . . . .
 6  . .+1+1+1-1-2-3-2-1+1 . .+1 . . . . . . .-1 .-1-1 . . . . . .
 7  . . .+1+1-1-2-3-2-1 .+1+1+1 . . . . .-1-1-1-1-1-1-1 . . . . .
 8  . . .+1+1 . . . . .+1+1 . . . . . .-1-1-1-1-1-1-1-1-1-1 . . .
 9  . . . . .+1 . . .+1+1 . . . . . . . .-1-1 .-1 . . .-1-1-1 . .
10  . . . . .+1 . .+1 . . . . . . . .-1-1-1-1 .+1+2+1 . .-1 . . .
11  . . . . .+1 .+1 .+1 . . .+1 . . . .-1-1 .+1+2+3+2+1 .-1-1 . .
12  . . . . . . . . . . . . . . . . . .-1-1 .+2+3+3+3+2 .-1-1 . .
13 ########################+1 . . . . .-2-2-1+1+2+3+3+1 .-1-2-1 .
14 ########################+1 . . . .-1-1 . . .+1+2+1 .-1-1-1 . .
15 ######################## . . . . . .-1-1-1-1-1 . . .-1-1-1 . .
16 ######################## . . . . . . .-1-1-1-1-2-1-1-1-1 . . .
17 ######################## . . . . . . . .-1-1-2-2-1-1-1-1 . . .
18 ######################## . . . . . . . . . .-1-1-1 . . . . . .

Each mark covers 200 mm square, and shows the deepest work in it.
 -2 grind up to 2 mm   +3 fill up to 3 mm   -- or ++ over 9 mm   . leave
 XX middle of a bar that still fails   ?? no bar reaches   ## no floor

Patch 1: rows 1 to 14, columns 3 to 14
  Failures  64, the worst at 6,3,right with gap 81 (8.1 mm)
  Grind     16 points, up to 2.8 mm deep
  Fill      47 points, up to 1.0 mm deep, 0.52 L
  Remaining none

Patch 2: rows 1 to 18, columns 17 to 30
  Failures  149, the worst at 12,19,right with gap 65 (6.5 mm)
  Grind     78 points, up to 1.4 mm deep
  Fill      24 points, up to 2.9 mm deep, 1.21 L
  Remaining none

Check     213 of 893 placements fail, and the widest gap is 81 (8.1 mm)
Grind     94 points, up to 2.8 mm deep (5.0 mm allowed)
Fill      71 points, up to 2.9 mm deep (15.0 mm allowed)
Filler    1.72 L, with nothing added for waste
To marks  3.60 L, if filled to the plan's marks
Recheck   0 of 893 placements fail, and the widest gap is 30 (3.0 mm)
Verdict   The floor FAILS as it is. This repair is SUFFICIENT.
