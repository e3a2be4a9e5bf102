// Where the bar is laid beside walls.
import server/scenarios { CommandResult, run_command }
import ../main { refused, with_tool }

test "no bar is laid through a slanting wall" with scenarios {
  input = """
    0 0 0 0 0 0 0 0 x
    0 0 0 0 0 0 0 x 120
    0 0 0 0 0 0 x 120 120
    0 0 0 0 0 x 120 120 120
    0 0 0 0 x 120 120 120 120
    0 0 0 x 120 120 120 120 120
    0 0 x 120 120 120 120 120 120
    0 x 120 120 120 120 120 120 120
    x 120 120 120 120 120 120 120 120
    """
  stdout = """
    Floor     9 rows by 9 columns, 500 mm apart
    Bar       2000 mm, over 5 points, or 3 on a diagonal
    Passes    a gap of up to 30 (3.0 mm)

       1         6
    1  . . . . . . . .##
    2  . . . . . . .## .
    3  . . . . . .## . .
    4  . . . . .## . . .
    5  . . . .## . . . .
    6  . . .## . . . . .
    7  . .## . . . . . .
    8  .## . . . . . . .
    9 ## . . . . . . . .

    Each mark covers 500 mm square, and shows the deepest work in it.
     -2 grind up to 2 mm   +3 fill up to 3 mm   -- or ++ over 9 mm   . leave
     XX middle of a bar that still fails   ?? no bar reaches   ## no floor

    Check     0 of 102 placements fail, and the widest gap is 0 (0.0 mm)
    Short bar spans 2000 mm along rows and columns, and 1414 mm on a diagonal
    Verdict   The floor PASSES as it is. A full-length bar may find WIDER GAPS.

    """
  with_tool(() => {
    expect run_command("- --spacing 500", input: input) == CommandResult { stdout }
    expect run_command("- --spacing 500 --at 4,5,down-right", input: input)
      == refused("the bar doesn't fit on the floor at 4,5,down-right")
    expect run_command("- --spacing 500 --at 4,4,down-right", input: input)
      == refused("the bar doesn't fit on the floor at 4,4,down-right")
  })
}

test "one x beside a diagonal step doesn't block it" with scenarios {
  input = """
    0 0 0
    x -40 0
    0 x 0
    """
  stdout = """
    Bar         1,1,down-right, to 3,3
    Heights     0 -40 0
    Rests on    1,1 and 3,3
    Widest at   2,2
    Working     0 + (0 - 0) * 1 / 2 - -40, rounded up
    Gap         40 (4.0 mm)

    """
  with_tool(() => {
    expect run_command("- --spacing 500 --at 1,1,down-right", input: input)
      == CommandResult { exit_code: 1, stdout }
  })
}
