// `--pins`, and the tables that it adds to the report.
import server/scenarios { CommandResult, run_command }
import ../main { kitchen, refused, with_tool }
import ./wording { heading, key, short_bar, wider_gaps, with_bags }

test "pins that aren't a multiple of the spacing are refused, and so are pins with --at"
    with scenarios {
  with_tool(() => {
    for pins in ["750", "250", "0"] {
      expect run_command("dip --spacing 500 --pins {pins}")
        == refused("--pins must be a positive whole multiple of --spacing")
    }

    for pins in ["-500", "1000.5", "many"] {
      result = run_command("dip --spacing 500 --pins {pins}")
      expect result.exit_code == 2 and result.stdout == "" and result.stderr.contains("multiple")
    }

    result = run_command("dip --spacing 500 --pins 1000 --at 3,1,right")
    expect result.exit_code == 2 and result.stdout == "" and result.stderr.contains("--pins")
  })
}

const kitchen_pins_report: [u8] = embed "../../examples/kitchen_pins.report"

test "the README's kitchen gets the pins that it shows" with scenarios {
  with_tool(() => {
    expect run_command("- --spacing 200 --pins 600", input: kitchen.utf8_lossy())
      == CommandResult { exit_code: 1, stdout: kitchen_pins_report.utf8_lossy() }
  })
}

test "the kitchen is mended with pins 400 or 600 mm apart" with scenarios {
  apart = each(400, 600)
  with_tool(() => {
    result =
      run_command("- --spacing 200 --pins {apart} --repaired done", input: kitchen.utf8_lossy())
    expect result.exit_code == 1
    expect result.stdout.contains(" to set, {apart} mm apart\nRecheck   0 of 893 placements fail")
    expect run_command("done --spacing 200").exit_code == 0
  })
}

test "a floor that passes gets no pins" with scenarios {
  input = """
    0 3 6 9 12
    5 8 11 14 17
    10 13 16 19 22
    15 18 21 24 27
    20 23 26 29 32
    """
  stdout = """
    {heading("5 rows by 5 columns")}

       1
    1  . . . . .
    2  . . . . .
    3  . . . . .
    4  . . . . .
    5  . . . . .

    {key(500)}

    Check     0 of 28 placements fail, and the widest gap is 0 (0.0 mm)
    {short_bar}
    Verdict   The floor PASSES as it is. {wider_gaps}

    """
  with_tool(() => {
    expect run_command("- --spacing 500 --pins 1000", input: input) == CommandResult { stdout }
  })
}

test "pins further apart than the floor is long stand at its corners" with scenarios {
  with_tool(() => {
    result = run_command("dip --spacing 500 --pins 5000000000")
    expect result.exit_code == 3
    expect result.stdout.contains("\nPins      0 to set, 5000000000 mm apart\n")
  })
}

// 2.5 mm is allowed, so the deeper pin is +2.
test "a hollow is filled to two pins, in whole millimeters of the depth that's allowed"
    with scenarios {
  input = """
    0 0 0 0 0 0 0
    0 -12 -24 -21 -18 -9 0
    0 -24 -48 -42 -36 -18 0
    0 -12 -24 -21 -18 -9 0
    0 0 0 0 0 0 0
    """
  stdout = """
    {heading("5 rows by 7 columns")}

       1         6
    1  . . . . . . .
    2  .+1+1+1+1+1 .
    3  .+1+2+2+1+1 .
    4  .+1+1+1+1+1 .
    5  . . . . . . .

    {key(500)}

    Patch 1: rows 2 to 4, columns 2 to 6
      Failures  5, the worst at 1,3,down with gap 48 (4.8 mm)
      Grind     nothing
      Fill      15 points, up to 2.0 mm deep, 2.95 L
      Remaining none
      Pins      2 to set, at mm down and across
                0 1000 2000 3000
           0    .    .    .    .
        1000    .   +2   +1    .
        2000    .    .    .    .

    Check     5 of 52 placements fail, and the widest gap is 48 (4.8 mm)
    Grind     nothing (0.0 mm allowed)
    Fill      15 points, up to 2.0 mm deep (2.5 mm allowed)
    Filler    2.95 L, with nothing added for waste
    To marks  4.25 L, if filled to the plan's marks
    Pins      2 to set, 1000 mm apart
    Recheck   0 of 52 placements fail, and the widest gap is 28 (2.8 mm)
    {short_bar}
    Verdict   The floor FAILS as it is. This repair is SUFFICIENT. {wider_gaps}

    """
  with_tool(() => {
    expect run_command("- --spacing 500 --pins 1000 --grind 0 --fill 2.5", input: input)
      == CommandResult { exit_code: 1, stdout }
    expect run_command("- --spacing 500 --pins 1000 --grind 0 --fill 2.5 --bag 2.5", input: input)
      == CommandResult {
        exit_code: 1,
        stdout: with_bags(stdout, "2 to buy, of 2.5 L each", "Pins"),
      }
  })
}

// The table's lines are at 0, 1500 and 2500 mm. `--at` then shows a row of the saved floor.
test "the last pins stand nearer, and the saved floor is the one that the pins give"
    with scenarios {
  input = """
    0 0 0 0 0 0
    0 2 4 7 -3 -13
    0 4 9 13 -7 -27
    0 7 13 20 -10 -40
    0 3 7 10 -5 -20
    0 0 0 0 0 0
    """
  stdout = """
    {heading("6 rows by 6 columns")}

       1         6
    1  . . . . . .
    2  .-1-1-1-1+1
    3  .-1-1-2-1+1
    4  .-1-2-2-1+1
    5  .-1-1-1-1+1
    6  . . . . . .

    {key(500)}

    Patch 1: rows 2 to 5, columns 2 to 6
      Failures  9, the worst at 4,2,right with gap 73 (7.3 mm)
      Grind     16 points, up to 2.0 mm deep
      Fill      4 points, up to 1.0 mm deep, 0.60 L
      Remaining none
      Pins      2 to set, at mm down and across
                0 1500 2500
           0    .    .    .
        1500    .   -2   +1
        2500    .    .    .

    Check     9 of 56 placements fail, and the widest gap is 73 (7.3 mm)
    Grind     16 points, up to 2.0 mm deep (2.0 mm allowed)
    Fill      4 points, up to 1.0 mm deep (1.0 mm allowed)
    Filler    0.60 L, with nothing added for waste
    To marks  1.00 L, if filled to the plan's marks
    Pins      2 to set, 1500 mm apart
    Recheck   0 of 56 placements fail, and the widest gap is 29 (2.9 mm)
    {short_bar}
    Verdict   The floor FAILS as it is. This repair is SUFFICIENT. {wider_gaps}

    """
  working = """
    Bar         3,2,right, to 3,6
    Heights     0 1 0 -10 -21
    Rests on    3,4 and 3,5
    Widest at   3,2
    Working     0 + (-10 - 0) * -2 / 1 - 0, rounded up
    Gap         20 (2.0 mm)

    """
  with_tool(() => {
    expect run_command(
      "- --spacing 500 --pins 1500 --grind 2 --fill 1 --repaired done.txt",
      input: input,
    ) == CommandResult { exit_code: 1, stdout }
    expect run_command("done.txt --spacing 500 --at 3,2,right") == CommandResult { stdout: working }
  })
}

// The two pins face each other across the wall, and each table shows the other as (+1).
test "no pin moves floor through a wall, and another patch's depth is in parentheses"
    with scenarios {
  input = """
    x 0 0 0 0 0 0 x 120
    0 -12 -18 -9 0 0 x 120 120
    0 -18 -37 -18 0 x 120 120 120
    0 -9 -18 -12 x 120 120 120 120
    0 0 0 x 88 104 120 120 120
    0 0 x 120 104 120 120 120 120
    0 x 120 120 120 120 120 120 120
    x 120 120 120 120 120 120 120 120
    120 120 120 120 120 120 120 120 120
    """
  stdout = """
    {heading("9 rows by 9 columns")}

       1         6
    1 ## . . . . . .## .
    2  .+1+1+1 . .## . .
    3  .+1+1+1 .## . . .
    4  .+1+1+1##+1 . . .
    5  . . .##+1+1 . . .
    6  . .##+1+1+1 . . .
    7  .## . . . . . . .
    8 ## . . . . . . . .
    9  . . . . . . . . .

    {key(500)}

    Patch 1: rows 2 to 4, columns 2 to 4
      Failures  2, the worst at 1,3,down with gap 37 (3.7 mm)
      Grind     nothing
      Fill      9 points, up to 1.0 mm deep, 1.00 L
      Remaining none
      Pins      1 to set, at mm down and across
                0 1000 2000
           0   ##    .    .
        1000    .   +1    .
        2000    .    . (+1)

    Patch 2: rows 4 to 7, columns 4 to 7
      Failures  6, the worst at 3,7,down-left with gap 32 (3.2 mm)
      Grind     nothing
      Fill      6 points, up to 1.0 mm deep, 0.70 L
      Remaining none
      Pins      1 to set, at mm down and across
             1000 2000 3000
        1000 (+1)    .    .
        2000    .   +1    .
        3000    .    .    .

    Check     8 of 103 placements fail, and the widest gap is 37 (3.7 mm)
    Grind     nothing (0.0 mm allowed)
    Fill      15 points, up to 1.0 mm deep (1.0 mm allowed)
    Filler    1.70 L, with nothing added for waste
    To marks  3.75 L, if filled to the plan's marks
    Pins      2 to set, 1000 mm apart
    Recheck   0 of 103 placements fail, and the widest gap is 28 (2.8 mm)
    {short_bar}
    Verdict   The floor FAILS as it is. This repair is SUFFICIENT. {wider_gaps}

    """
  working = """
    Bar         2,2,down-right, to 4,4
    Heights     -9 -27 -9
    Rests on    2,2 and 4,4
    Widest at   3,3
    Working     -9 + (-9 - -9) * 1 / 2 - -27, rounded up
    Gap         18 (1.8 mm)

    """
  with_tool(() => {
    expect run_command(
      "- --spacing 500 --pins 1000 --grind 0 --fill 1 --repaired done.txt",
      input: input,
    ) == CommandResult { exit_code: 1, stdout }
    expect run_command("done.txt --spacing 500 --at 2,2,down-right")
      == CommandResult { stdout: working }
    expect run_command("- --spacing 500 --pins 1000 --grind 0 --fill 1 --bag 4", input: input)
      == CommandResult {
        exit_code: 1,
        stdout: with_bags(stdout, "1 to buy, of 4.0 L each", "Pins"),
      }
  })
}

// 1.5 mm is allowed, and a pin of +1 is too little for the left room, which gets no table.
test "a patch that pins can't mend is left alone, and the next room's is mended" with scenarios {
  input = """
    0 0 0 0 0 x 0 0 0 0 0
    0 -11 -22 -11 0 x 0 -10 -19 -10 0
    0 -22 -44 -22 0 x 0 -19 -38 -19 0
    0 -11 -22 -11 0 x 0 -10 -19 -10 0
    0 0 0 0 0 x 0 0 0 0 0
    """
  stdout = """
    {heading("5 rows by 11 columns")}

       1         6         11
    1  . . . . .## . . . . .
    2  . . . . .## .+1+1+1 .
    3  . .XX . .## .+1+1+1 .
    4  . . . . .## .+1+1+1 .
    5  . . . . .## . . . . .

    {key(500)}

    Patch 1: rows 3 to 3, columns 3 to 3
      Failures  4, the worst at 1,3,down with gap 44 (4.4 mm)
      Grind     nothing
      Fill      nothing
      Remaining 4, the worst at 1,3,down with gap 44 (4.4 mm)

    Patch 2: rows 2 to 4, columns 8 to 10
      Failures  2, the worst at 1,9,down with gap 38 (3.8 mm)
      Grind     nothing
      Fill      9 points, up to 1.0 mm deep, 0.95 L
      Remaining none
      Pins      1 to set, at mm down and across
             3000 4000 5000
           0    .    .    .
        1000    .   +1    .
        2000    .    .    .

    Check     6 of 56 placements fail, and the widest gap is 44 (4.4 mm)
    Grind     nothing (0.0 mm allowed)
    Fill      9 points, up to 1.0 mm deep (1.5 mm allowed)
    Filler    0.95 L, with nothing added for waste
    To marks  2.25 L, if filled to the plan's marks
    Pins      1 to set, 1000 mm apart
    Recheck   4 of 56 placements fail, and the widest gap is 44 (4.4 mm)
    {short_bar}
    Verdict   The floor FAILS, and STILL FAILS after this repair. No passing one was found. {wider_gaps}

    """
  with_tool(() => {
    expect run_command("- --spacing 500 --pins 1000 --grind 0 --fill 1.5", input: input)
      == CommandResult { exit_code: 3, stdout }
  })
}
