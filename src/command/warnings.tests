// The report's warnings that a floor wasn't checked as a real bar would check it.
import server/scenarios { CommandResult, run_command }
import ../main { with_tool }

test "a sloping flat floor passes, and what the bar can't reach is owned up to" with scenarios {
  stdout = """
    Floor     2 rows by 7 columns, 500 mm apart
    Bar       2000 mm, over 5 points, or 3 on a diagonal
    Passes    a gap of up to 0 (0.0 mm)

       1         6
    1  ? ? ? ? ?##??
    2  ? ? ? ? ?##??

    Each mark covers 500 mm square, and shows the deepest work in it.
     -2 grind up to 2 mm   +3 fill up to 3 mm   -- or ++ over 9 mm   . leave
     XX middle of a bar that still fails   ?? no bar reaches   ## no floor
      ? bars reach in only one direction

    Check     0 of 2 placements fail, and the widest gap is 0 (0.0 mm)
    Short bar spans 2000 mm along rows and columns, and 1414 mm on a diagonal
    Unchecked 2 points that no bar reaches
    One way   10 points that bars reach in only one direction
    Verdict   The floor PASSES as it is. Part of the floor is NOT FULLY CHECKED. A full-length bar may find WIDER GAPS.

    """
  with_tool(() => {
    input = "0 50 100 150 200 x 7\n9 59 109 159 209 x 900\n"
    expect run_command("- --spacing 500 --tolerance 0", input: input) == CommandResult { stdout }
  })
}

test "a corridor that's only checked along its length comes with a warning" with scenarios {
  input = """
    0 0 0 0 0 0 0 0 0 0 0 0
    70 70 70 70 70 70 70 70 70 70 70 70
    140 140 140 140 140 140 140 140 140 140 140 140
    200 200 200 200 200 200 200 200 200 200 200 200
    140 140 140 140 140 140 140 140 140 140 140 140
    70 70 70 70 70 70 70 70 70 70 70 70
    0 0 0 0 0 0 0 0 0 0 0 0
    """
  stdout = """
    Floor     7 rows by 12 columns, 200 mm apart
    Bar       2000 mm, over 11 points, or 8 on a diagonal
    Passes    a gap of up to 30 (3.0 mm)

       1         6         11
    1  ? ? ? ? ? ? ? ? ? ? ? ?
    2  ? ? ? ? ? ? ? ? ? ? ? ?
    3  ? ? ? ? ? ? ? ? ? ? ? ?
    4  ? ? ? ? ? ? ? ? ? ? ? ?
    5  ? ? ? ? ? ? ? ? ? ? ? ?
    6  ? ? ? ? ? ? ? ? ? ? ? ?
    7  ? ? ? ? ? ? ? ? ? ? ? ?

    Each mark covers 200 mm square, and shows the deepest work in it.
     -2 grind up to 2 mm   +3 fill up to 3 mm   -- or ++ over 9 mm   . leave
     XX middle of a bar that still fails   ?? no bar reaches   ## no floor
      ? bars reach in only one direction

    Check     0 of 14 placements fail, and the widest gap is 0 (0.0 mm)
    One way   84 points that bars reach in only one direction
    Verdict   The floor PASSES as it is. Part of the floor is NOT FULLY CHECKED.

    """
  with_tool(() => {
    expect run_command("- --spacing 200", input: input) == CommandResult { stdout }
  })
}

test "so does a closet that no bar reaches" with scenarios {
  input = """
    0 0 0 0 0 x 0 -500
    0 0 0 0 0 x 0 0
    0 0 0 0 0 x x x
    0 0 0 0 0 x x x
    0 0 0 0 0 x x x
    """
  stdout = """
    Floor     5 rows by 8 columns, 500 mm apart
    Bar       2000 mm, over 5 points, or 3 on a diagonal
    Passes    a gap of up to 30 (3.0 mm)

       1         6
    1  . . . . .##????
    2  . . . . .##????
    3  . . . . .######
    4  . . . . .######
    5  . . . . .######

    Each mark covers 500 mm square, and shows the deepest work in it.
     -2 grind up to 2 mm   +3 fill up to 3 mm   -- or ++ over 9 mm   . leave
     XX middle of a bar that still fails   ?? no bar reaches   ## no floor

    Check     0 of 28 placements fail, and the widest gap is 0 (0.0 mm)
    Short bar spans 2000 mm along rows and columns, and 1414 mm on a diagonal
    Unchecked 4 points that no bar reaches
    Verdict   The floor PASSES as it is. Part of the floor is NOT FULLY CHECKED. A full-length bar may find WIDER GAPS.

    """
  with_tool(() => {
    expect run_command("- --spacing 500", input: input) == CommandResult { stdout }
    expect run_command("- --spacing 500 --bag 12.5", input: input) == CommandResult { stdout }
  })
}

test "a trough that passes under a shortened bar comes with a warning" with scenarios {
  stdout = """
    Floor     9 rows by 9 columns, 700 mm apart
    Bar       2000 mm, over 3 points, or 3 on a diagonal
    Passes    a gap of up to 30 (3.0 mm)

       1         6
    1  . . . . . . . . .
    2  . . . . . . . . .
    3  . . . . . . . . .
    4  . . . . . . . . .
    5  . . . . . . . . .
    6  . . . . . . . . .
    7  . . . . . . . . .
    8  . . . . . . . . .
    9  . . . . . . . . .

    Each mark covers 700 mm square, and shows the deepest work in it.
     -2 grind up to 2 mm   +3 fill up to 3 mm   -- or ++ over 9 mm   . leave
     XX middle of a bar that still fails   ?? no bar reaches   ## no floor

    Check     0 of 224 placements fail, and the widest gap is 27 (2.7 mm)
    Short bar spans 1400 mm along rows and columns, and 1979 mm on a diagonal
    Verdict   The floor PASSES as it is. A full-length bar may find WIDER GAPS.

    """
  with_tool(() => {
    input = "431 243 108 27 0 27 108 243 431\n".repeat(9)
    expect run_command("- --spacing 700", input: input) == CommandResult { stdout }
  })
}

test "a bar that spans 95% of its length isn't short, and one a millimeter longer is"
    with scenarios {
  input = "# hall, #N/A cells cleared\n#\r\n" + """
    0 3 6 9 12 15 18 21
    2 5 8 11 14 17 20 23
    4 7 10 13 16 19 22 25
    6 9 12 15 18 21 24 27
      # 0 0 200 0 0 0 0 0
    8 11 14 17 20 23 26 29
    10 13 16 19 22 25 28 31
    12 15 18 21 24 27 30 33
    14 17 20 23 26 29 32 35
    """
  stdout = """
    Floor     8 rows by 8 columns, 190 mm apart
    Bar       1400 mm, over 8 points, or 6 on a diagonal
    Passes    a gap of up to 30 (3.0 mm)

       1
    1  . . . .
    3  . . . .
    5  . . . .
    7  . . . .

    Each mark covers 380 mm square, and shows the deepest work in it.
     -2 grind up to 2 mm   +3 fill up to 3 mm   -- or ++ over 9 mm   . leave
     XX middle of a bar that still fails   ?? no bar reaches   ## no floor

    Check     0 of 34 placements fail, and the widest gap is 0 (0.0 mm)
    Verdict   The floor PASSES as it is.

    """
  warned = """
    Floor     8 rows by 8 columns, 190 mm apart
    Bar       1401 mm, over 8 points, or 6 on a diagonal
    Passes    a gap of up to 30 (3.0 mm)

       1         6
    1  . . . . . . . .
    2  . . . . . . . .
    3  . . . . . . . .
    4  . . . . . . . .
    5  . . . . . . . .
    6  . . . . . . . .
    7  . . . . . . . .
    8  . . . . . . . .

    Each mark covers 190 mm square, and shows the deepest work in it.
     -2 grind up to 2 mm   +3 fill up to 3 mm   -- or ++ over 9 mm   . leave
     XX middle of a bar that still fails   ?? no bar reaches   ## no floor

    Check     0 of 34 placements fail, and the widest gap is 0 (0.0 mm)
    Short bar spans 1330 mm along rows and columns, and 1343 mm on a diagonal
    Verdict   The floor PASSES as it is. A full-length bar may find WIDER GAPS.

    """
  with_tool(() => {
    expect run_command("- --spacing 190 --bar 1400 --cell 2 --repaired new.txt", input: input)
      == CommandResult { stdout }
    expect run_command("new.txt --spacing 190 --bar 1401") == CommandResult { stdout: warned }
  })
}
