// The report's warnings that a floor wasn't checked as a real bar would check it.
import server/scenarios { CommandResult, run_command }
import ../main { with_tool }
import ./wording { heading, key, short_bar, wider_gaps }

// This has all three warnings, in their order.
test "a sloping flat floor passes, with warnings of the points that bars miss" with scenarios {
  stdout = """
    Floor     2 rows by 7 columns, 500 mm apart
    Bar       2000 mm, over 5 points, or 3 on a diagonal
    Passes    a gap of up to 0 (0.0 mm)

       1         6
    1  ? ? ? ? ?##??
    2  ? ? ? ? ?##??

    {key(500)}
      ? bars reach in only one direction

    Check     0 of 2 placements fail, and the widest gap is 0 (0.0 mm)
    {short_bar}
    Unchecked 2 points that no bar reaches
    One way   10 points that bars reach in only one direction
    Verdict   The floor PASSES as it is. Part of the floor is NOT FULLY CHECKED. {wider_gaps}

    """
  with_tool(() => {
    input = "0 50 100 150 200 x 7\n9 59 109 159 209 x 900\n"
    expect run_command("- --spacing 500 --tolerance 0", input: input) == CommandResult { stdout }
  })
}

// The ridge runs along the corridor, so no bar crosses it, and every point is `One way`.
test "a corridor that's only checked along its length comes with a warning" with scenarios {
  input = """
    0 0 0 0 0 0 0 0 0 0 0 0
    70 70 70 70 70 70 70 70 70 70 70 70
    140 140 140 140 140 140 140 140 140 140 140 140
    200 200 200 200 200 200 200 200 200 200 200 200
    140 140 140 140 140 140 140 140 140 140 140 140
    70 70 70 70 70 70 70 70 70 70 70 70
    0 0 0 0 0 0 0 0 0 0 0 0
    """
  stdout = """
    Floor     7 rows by 12 columns, 200 mm apart
    Bar       2000 mm, over 11 points, or 8 on a diagonal
    Passes    a gap of up to 30 (3.0 mm)

       1         6         11
    1  ? ? ? ? ? ? ? ? ? ? ? ?
    2  ? ? ? ? ? ? ? ? ? ? ? ?
    3  ? ? ? ? ? ? ? ? ? ? ? ?
    4  ? ? ? ? ? ? ? ? ? ? ? ?
    5  ? ? ? ? ? ? ? ? ? ? ? ?
    6  ? ? ? ? ? ? ? ? ? ? ? ?
    7  ? ? ? ? ? ? ? ? ? ? ? ?

    {key(200)}
      ? bars reach in only one direction

    Check     0 of 14 placements fail, and the widest gap is 0 (0.0 mm)
    One way   84 points that bars reach in only one direction
    Verdict   The floor PASSES as it is. Part of the floor is NOT FULLY CHECKED.

    """
  with_tool(() => {
    expect run_command("- --spacing 200", input: input) == CommandResult { stdout }
  })
}

// The pit in the closet isn't found, so the closet is `Unchecked`.
test "a closet that no bar reaches comes with a warning" with scenarios {
  input = """
    0 0 0 0 0 x 0 -500
    0 0 0 0 0 x 0 0
    0 0 0 0 0 x x x
    0 0 0 0 0 x x x
    0 0 0 0 0 x x x
    """
  stdout = """
    {heading("5 rows by 8 columns")}

       1         6
    1  . . . . .##????
    2  . . . . .##????
    3  . . . . .######
    4  . . . . .######
    5  . . . . .######

    {key(500)}

    Check     0 of 28 placements fail, and the widest gap is 0 (0.0 mm)
    {short_bar}
    Unchecked 4 points that no bar reaches
    Verdict   The floor PASSES as it is. Part of the floor is NOT FULLY CHECKED. {wider_gaps}

    """
  with_tool(() => {
    expect run_command("- --spacing 500", input: input) == CommandResult { stdout }
    expect run_command("- --spacing 500 --bag 12.5", input: input) == CommandResult { stdout }
  })
}

// A real 2 m bar would have a gap of 5.5 mm here.
test "a trough that passes under a shortened bar comes with a warning" with scenarios {
  stdout = """
    Floor     9 rows by 9 columns, 700 mm apart
    Bar       2000 mm, over 3 points, or 3 on a diagonal
    Passes    a gap of up to 30 (3.0 mm)

       1         6
    1  . . . . . . . . .
    2  . . . . . . . . .
    3  . . . . . . . . .
    4  . . . . . . . . .
    5  . . . . . . . . .
    6  . . . . . . . . .
    7  . . . . . . . . .
    8  . . . . . . . . .
    9  . . . . . . . . .

    {key(700)}

    Check     0 of 224 placements fail, and the widest gap is 27 (2.7 mm)
    Short bar spans 1400 mm along rows and columns, and 1979 mm on a diagonal
    Verdict   The floor PASSES as it is. {wider_gaps}

    """
  with_tool(() => {
    input = "431 243 108 27 0 27 108 243 431\n".repeat(9)
    expect run_command("- --spacing 700", input: input) == CommandResult { stdout }
  })
}

// It spans 1330 mm, and only the second report has a `Short bar` line. That one is of the saved
// scan, so it also shows that the comments were dropped and every row was kept.
test "a bar that spans 95% of its length isn't short, and one a millimeter longer is"
    with scenarios {
  input = "# hall, #N/A cells cleared\n#\r\n" + """
    0 3 6 9 12 15 18 21
    2 5 8 11 14 17 20 23
    4 7 10 13 16 19 22 25
    6 9 12 15 18 21 24 27
      # 0 0 200 0 0 0 0 0
    8 11 14 17 20 23 26 29
    10 13 16 19 22 25 28 31
    12 15 18 21 24 27 30 33
    14 17 20 23 26 29 32 35
    """
  stdout = """
    Floor     8 rows by 8 columns, 190 mm apart
    Bar       1400 mm, over 8 points, or 6 on a diagonal
    Passes    a gap of up to 30 (3.0 mm)

       1
    1  . . . .
    3  . . . .
    5  . . . .
    7  . . . .

    {key(380)}

    Check     0 of 34 placements fail, and the widest gap is 0 (0.0 mm)
    Verdict   The floor PASSES as it is.

    """
  warned = """
    Floor     8 rows by 8 columns, 190 mm apart
    Bar       1401 mm, over 8 points, or 6 on a diagonal
    Passes    a gap of up to 30 (3.0 mm)

       1         6
    1  . . . . . . . .
    2  . . . . . . . .
    3  . . . . . . . .
    4  . . . . . . . .
    5  . . . . . . . .
    6  . . . . . . . .
    7  . . . . . . . .
    8  . . . . . . . .

    {key(190)}

    Check     0 of 34 placements fail, and the widest gap is 0 (0.0 mm)
    Short bar spans 1330 mm along rows and columns, and 1343 mm on a diagonal
    Verdict   The floor PASSES as it is. {wider_gaps}

    """
  with_tool(() => {
    expect run_command("- --spacing 190 --bar 1400 --cell 2 --repaired new.txt", input: input)
      == CommandResult { stdout }
    expect run_command("new.txt --spacing 190 --bar 1401") == CommandResult { stdout: warned }
  })
}
