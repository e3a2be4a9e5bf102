// Where the bar is laid beside walls.
import server/scenarios { CommandResult, run_command }
import ../main { refused, with_tool }
import ./wording { heading, key, short_bar, wider_gaps }

// The rooms are flat and 12 mm apart in height, so any bar across the wall would fail.
test "no bar is laid through a slanting wall" with scenarios {
  input = """
    0 0 0 0 0 0 0 0 x
    0 0 0 0 0 0 0 x 120
    0 0 0 0 0 0 x 120 120
    0 0 0 0 0 x 120 120 120
    0 0 0 0 x 120 120 120 120
    0 0 0 x 120 120 120 120 120
    0 0 x 120 120 120 120 120 120
    0 x 120 120 120 120 120 120 120
    x 120 120 120 120 120 120 120 120
    """
  stdout = """
    {heading("9 rows by 9 columns")}

       1         6
    1  . . . . . . . .##
    2  . . . . . . .## .
    3  . . . . . .## . .
    4  . . . . .## . . .
    5  . . . .## . . . .
    6  . . .## . . . . .
    7  . .## . . . . . .
    8  .## . . . . . . .
    9 ## . . . . . . . .

    {key(500)}

    Check     0 of 102 placements fail, and the widest gap is 0 (0.0 mm)
    {short_bar}
    Verdict   The floor PASSES as it is. {wider_gaps}

    """
  with_tool(() => {
    expect run_command("- --spacing 500", input: input) == CommandResult { stdout }
    expect run_command("- --spacing 500 --at 4,5,down-right", input: input)
      == refused("the bar doesn't fit on the floor at 4,5,down-right")
    expect run_command("- --spacing 500 --at 4,4,down-right", input: input)
      == refused("the bar doesn't fit on the floor at 4,4,down-right")
  })
}

test "one x beside a diagonal step doesn't block it" with scenarios {
  input = """
    0 0 0
    x -40 0
    0 x 0
    """
  stdout = """
    Bar         1,1,down-right, to 3,3
    Heights     0 -40 0
    Rests on    1,1 and 3,3
    Widest at   2,2
    Working     0 + (0 - 0) * 1 / 2 - -40, rounded up
    Gap         40 (4.0 mm)

    """
  with_tool(() => {
    expect run_command("- --spacing 500 --at 1,1,down-right", input: input)
      == CommandResult { exit_code: 1, stdout }
  })
}
