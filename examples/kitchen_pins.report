Floor     18 rows by 31 columns, 200 mm apart
Bar       2000 mm, over 11 points, or 8 on a diagonal
Passes    a gap of up to 30 (3.0 mm)

    1         6         11        16        21        26        31
 1  . . . .+1+1+1+1+1 .+1+1+1+1+1 . . . . . . . . . . . . . . . .
 2  .+1+1+1+1+1 .-1-1-1+1+1+1+1+1 . . . . . . . . . . . . . . . .
 3  .+1+1+1+1-1-1-1-1-1-1+1+1+1+1 . . . . . . . . . . . . . . . .
 4  .+1+1+1 .-1-2-2-2-1-1+1+1+1+1 . . . . . . . . . . . . . . . .
 5  .+1+1+1-1-2-3-2-2-1-1+1+1+1+1 . . . .-1-1-1-1-1-1-1-1 . . . .
 6  .+1+1+1-1-2-3-3-2-1-1-1+1+1+1 . . . .-1-1-1-1-2-2-1-1 . . . .
 7  .+1+1+1-1-2-3-3-2-1-1-1 . . . . . . .-1-1-1-2-2-2-2-1 . . . .
 8  .+1+1+1+1-1-2-2-1-1-1+1+1+1+1 . . . .-1-1-1-1-1-1-1-1-1-1-1 .
 9  .+1+1+1+1+1-1-1+1+1+1+1+1+1+1 . . . .+1+1+1+1+1+2+1-1-2-1-1 .
10  .+1+1+1+1+1+1+1+1+1+1+1+1+1+1 . . . .+1+1+1+2+3+3+2-1-2-2-1 .
11  .+1+1+1+1+1+1+1+1+1+1+1+1+1+1 .-1-1-1+1+1+2+2+3+4+2-1-2-2-1 .
12  .+1+1+1+1+1+1+1+1+1+1+1+1+1+1 .-1-1-1+1+1+2+3+3+4+2-1-2-2-1 .
13 ######################## . . . .-1-1-1 .+1+2+3+4+4+2 .-2-2-1 .
14 ######################## . . . .-1-1-1-1+1+1+2+2+3+1-1-2-2-1 .
15 ######################## . . . .-1-1-1-1-1 .+1+1+1 .-1-2-1-1 .
16 ######################## . . . .-1-1-1-1-1-1-1-1-1-1-1-1-1-1 .
17 ######################## . . . .-1-1-1-1-1-1-1-1-1-1-1-1-1-1 .
18 ######################## . . . . . . . . . . . . . . . . . . .

Each mark covers 200 mm square, and shows the deepest work in it.
 -2 grind up to 2 mm   +3 fill up to 3 mm   -- or ++ over 9 mm   . leave
 XX middle of a bar that still fails   ?? no bar reaches   ## no floor

Patch 1: rows 1 to 12, columns 2 to 15
  Failures  64, the worst at 6,3,right with gap 81 (8.1 mm)
  Grind     46 points, up to 3.0 mm deep
  Fill      113 points, up to 1.0 mm deep, 2.56 L
  Remaining none
  Pins      13 to set, at mm down and across
            0  600 1200 1800 2400 3000
       0    .    .   +1    .   +1    .
     600    .   +1   -2   -1   +1    .
    1200    .   +1   -3   -1    .    .
    1800    .   +1   +1   +1   +1    .
    2400   ##   ##   ##   ##    .    .

Patch 2: rows 5 to 17, columns 17 to 30
  Failures  149, the worst at 12,19,right with gap 65 (6.5 mm)
  Grind     108 points, up to 2.0 mm deep
  Fill      43 points, up to 4.0 mm deep, 2.51 L
  Remaining none
  Pins      13 to set, at mm down and across
         3000 3600 4200 4800 5400 6000
     600    .    .    .    .    .    .
    1200    .    .   -1   -2    .    .
    1800    .    .   +1   +3   -2    .
    2400    .   -1   +2   +4   -2    .
    3000    .   -1   -1   -1   -1    .
    3400    .    .    .    .    .    .

Check     213 of 893 placements fail, and the widest gap is 81 (8.1 mm)
Grind     154 points, up to 3.0 mm deep (5.0 mm allowed)
Fill      156 points, up to 4.0 mm deep (15.0 mm allowed)
Filler    5.06 L, with nothing added for waste
To marks  7.76 L, if filled to the plan's marks
Pins      26 to set, 600 mm apart
Recheck   0 of 893 placements fail, and the widest gap is 30 (3.0 mm)
Verdict   The floor FAILS as it is. This repair is SUFFICIENT.
