// What is mended, and what is left alone.
import server/scenarios { CommandResult, read_file, run_command }
import ../main { kitchen, with_tool }
import ./wording { heading, key, short_bar, whole_squares, wider_gaps, with_bags }

const kitchen_report: [u8] = embed "../../examples/kitchen.report"

test "the README's kitchen gets the whole report that it shows" with scenarios {
  with_tool(() => {
    expect run_command("- --spacing 200", input: kitchen.utf8_lossy())
      == CommandResult { exit_code: 1, stdout: kitchen_report.utf8_lossy() }
    expect run_command("- --spacing 200 --cell 9", input: kitchen.utf8_lossy()).stdout
      .contains("\n 1 -3-1-1-1\n10 +1+1+3-2\n")
  })
}

// No work is given, so the same seven failures are listed before the repair and after it.
test "a repair that the depths rule out is reported, with what remains" with scenarios {
  stdout = """
    {heading("5 rows by 5 columns")}

       1
    1  . . . . .
    2  .XX .XX .
    3  . .XX . .
    4  .XX . . .
    5  . . . .##

    {key(500)}

    Patch 1: rows 2 to 4, columns 2 to 4
      Failures  7, the worst at 1,3,down with gap 42 (4.2 mm)
      Grind     nothing
      Fill      nothing
      Remaining 7, the worst at 1,3,down with gap 42 (4.2 mm)

    Check     7 of 25 placements fail, and the widest gap is 42 (4.2 mm)
    Grind     nothing (0.0 mm allowed)
    Fill      nothing (1.0 mm allowed)
    Filler    0.00 L, with nothing added for waste
    Recheck   7 of 25 placements fail, and the widest gap is 42 (4.2 mm)
    {short_bar}
    Verdict   The floor FAILS, and STILL FAILS after this repair. No passing one was found. {wider_gaps}

    """
  failures = """
    fails 1,3,down gap 42
    fails 1,1,down-right gap 42
    fails 1,5,down-left gap 42
    fails 2,2,down-right gap 42
    fails 2,4,down-left gap 42
    fails 3,1,right gap 42
    fails 3,3,down-left gap 42

    """
  with_tool(() => {
    listed = stdout + failures + failures.replace("fails", "remains")
    for saving in ["", " --repaired tried"] {
      expect run_command("dip --spacing 500 --grind 0 --fill 1 --failures{saving}")
        == CommandResult { exit_code: 3, stdout: listed }
    }

    expect run_command("tried --spacing 500 --at 3,1,right").stdout.contains("Gap         42 (")
  })
}

// All 16 failures remain, and there is no work on the plan or in the totals.
test "a stone that can't be mended is left alone" with scenarios {
  input = """
    0 0 0 0 0 0 0 0 0
    0 0 0 0 0 0 0 0 0
    0 0 0 0 0 0 0 0 0
    0 0 0 0 0 0 0 0 0
    0 0 0 0 300 0 0 0 0
    0 0 0 0 0 0 0 0 0
    0 0 0 0 0 0 0 0 0
    0 0 0 0 0 0 0 0 0
    0 0 0 0 0 0 0 0 0
    """
  stdout = """
    {heading("9 rows by 9 columns")}

       1         6
    1  . . . . . . . . .
    2  . . . . . . . . .
    3  . . . .XX . . . .
    4  . . .XXXXXX . . .
    5  . .XXXXXXXXXX . .
    6  . . .XXXXXX . . .
    7  . . . .XX . . . .
    8  . . . . . . . . .
    9  . . . . . . . . .

    {key(500)}

    Patch 1: rows 3 to 7, columns 3 to 7
      Failures  16, the worst at 3,5,down with gap 600 (60.0 mm)
      Grind     nothing
      Fill      nothing
      Remaining 16, the worst at 3,5,down with gap 600 (60.0 mm)

    Check     16 of 188 placements fail, and the widest gap is 600 (60.0 mm)
    Grind     nothing (5.0 mm allowed)
    Fill      nothing (15.0 mm allowed)
    Filler    0.00 L, with nothing added for waste
    Recheck   16 of 188 placements fail, and the widest gap is 600 (60.0 mm)
    {short_bar}
    Verdict   The floor FAILS, and STILL FAILS after this repair. No passing one was found. {wider_gaps}

    """
  with_tool(() => {
    expect run_command("- --spacing 500", input: input) == CommandResult { exit_code: 3, stdout }
    expect run_command("- --spacing 500 --bag 12.5", input: input) == CommandResult {
      exit_code: 3,
      stdout: with_bags(stdout, "0 to buy, of 12.5 L each", "Recheck"),
    }
  })
}

// The stone's patch has no work, and the dip's has no failure left.
test "a dip is mended although the stone in the next room can't be" with scenarios {
  input = """
    0 0 0 0 0 0 0 0 0 0 x
    0 0 0 0 0 0 0 0 0 x 0
    0 0 0 0 0 0 0 0 x 0 0
    0 0 0 300 0 0 0 x 0 0 0
    0 0 0 0 0 0 x 0 0 0 0
    0 0 0 0 0 x 0 0 0 0 0
    0 0 0 0 x 0 0 0 0 0 0
    0 0 0 x 0 0 0 -45 0 0 0
    0 0 x 0 0 0 0 0 0 0 0
    0 x 0 0 0 0 0 0 0 0 0
    x 0 0 0 0 0 0 0 0 0 0
    """
  stdout = """
    {heading("11 rows by 11 columns")}

        1         6         11
     1  . . . . . . . . . .##
     2  . . . . . . . . .## .
     3  . .XXXXXX . . .## . .
     4  . .XXXXXX . .## . . .
     5  . .XXXX . .## . . . .
     6  . . . . .## . . . . .
     7  . . . .## . . . . . .
     8  . . .## . . .+2 . . .
     9  . .## . . . . . . . .
    10  .## . . . . . . . . .
    11 ## . . . . . . . . . .

    {key(500)}
    The marks are rounded up. Don't fill deeper than the 1.5 mm allowed.

    Patch 1: rows 3 to 5, columns 3 to 5
      Failures  11, the worst at 2,4,down with gap 600 (60.0 mm)
      Grind     nothing
      Fill      nothing
      Remaining 11, the worst at 2,4,down with gap 600 (60.0 mm)

    Patch 2: rows 7 to 9, columns 7 to 9
      Failures  11, the worst at 5,8,down with gap 45 (4.5 mm)
      Grind     nothing
      Fill      1 point, up to 1.5 mm deep, 0.38 L
      Remaining none

    Check     22 of 198 placements fail, and the widest gap is 600 (60.0 mm)
    Grind     nothing (0.0 mm allowed)
    Fill      1 point, up to 1.5 mm deep (1.5 mm allowed)
    Filler    0.38 L, with nothing added for waste
    To marks  0.50 L, if filled to the plan's marks
    Recheck   11 of 198 placements fail, and the widest gap is 600 (60.0 mm)
    {short_bar}
    Verdict   The floor FAILS, and STILL FAILS after this repair. No passing one was found. {wider_gaps}

    """
  with_tool(() => {
    expect run_command("- --spacing 500 --grind 0 --fill 1.5", input: input)
      == CommandResult { exit_code: 3, stdout }
    expect run_command("- --spacing 500 --grind 0 --fill 1.5 --bag 12.5", input: input)
      == CommandResult {
        exit_code: 3,
        stdout: with_bags(stdout, "1 to buy, of 12.5 L each", "Recheck"),
      }
  })
}

// A flat square floor, with a square block of this height in its middle.
fn with_block(side: Size, block_side: Size, height: Int) -> Text {
  (flat, margin) = ("0 ".repeat(side) + "\n", (side - block_side) / 2)
  raised = "0 ".repeat(margin) + "{height} ".repeat(block_side) + "0 ".repeat(margin) + "\n"
  flat.repeat(margin) + raised.repeat(block_side) + flat.repeat(margin)
}

// The search fails at 30 mm. This is the second try's repair, shown with the depth that was
// allowed.
test "a block that 15 mm of filler mends is still mended with 30 mm" with scenarios {
  set_time_limit(120s)
  stdout = """
    Floor     33 rows by 33 columns, 250 mm apart
    Bar       2000 mm, over 9 points, or 6 on a diagonal
    Passes    a gap of up to 30 (3.0 mm)

        1         16        31
     1  . . . .+1+2+1 . . . .
     4  . .+3+5+6+6+6+5+3 . .
     7  .+3+6+9+++++++9+6+3 .
    10  .+5+9+++++++++++9+5 .
    13 +1+6+++++++++++++++6+1
    16 +2+6++++++ .+++++++6+2
    19 +1+6+++++++++++++++6+1
    22  .+5+9+++++++++++9+5 .
    25  .+3+6+9+++++++9+6+3 .
    28  . .+3+5+6+6+6+5+3 . .
    31  . . . .+1+2+1 . . . .

    {key(750)}
    {whole_squares}

    Patch 1: rows 3 to 31, columns 3 to 31
      Failures  134, the worst at 12,16,down with gap 300 (30.0 mm)
      Grind     nothing
      Fill      680 points, up to 14.4 mm deep, 296.28 L
      Remaining none

    Check     134 of 3,218 placements fail, and the widest gap is 300 (30.0 mm)
    Grind     nothing (0.0 mm allowed)
    Fill      680 points, up to 14.4 mm deep (30.0 mm allowed)
    Filler    296.28 L, with nothing added for waste
    To marks  374.50 L, if filled to the plan's marks
    Recheck   0 of 3,218 placements fail, and the widest gap is 29 (2.9 mm)
    Short bar spans 2000 mm along rows and columns, and 1767 mm on a diagonal
    Verdict   The floor FAILS as it is. This repair is SUFFICIENT. {wider_gaps}

    """
  with_tool(() => {
    expect run_command(
      "- --spacing 250 --grind 0 --fill 30 --cell 3",
      input: with_block(33, 3, 150),
    ) == CommandResult { exit_code: 1, stdout }
  })
}

test "pins that mend a nib at the default depths still do when more is allowed" with scenarios {
  (grind, fill) = each((20, 20), (30, 15))
  with_tool(() => {
    (options, input) = ("- --spacing 500 --pins 1000", with_block(13, 1, 60))
    usual = run_command("{options} --repaired usual", input: input)
    deeper = run_command("{options} --repaired deeper --grind {grind} --fill {fill}", input: input)
    stdout = usual.stdout
      .replace("(15.0 mm allowed)", "({fill}.0 mm allowed)")
      .replace("(5.0 mm allowed)", "({grind}.0 mm allowed)")
    expect deeper == CommandResult { exit_code: 1, stdout }
    expect read_file("deeper") == read_file("usual")
  })
}
