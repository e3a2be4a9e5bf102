// The plan's marks, and the cautions under its key.
import server/scenarios { CommandResult, run_command }
import ../main { with_tool }
import ./wording { heading, key, short_bar, whole_squares, wider_gaps }

test "a mark that's rounded up past an allowed depth comes with that depth" with scenarios {
  with_tool(() => {
    input = "0 0 40 0 0\n"
    stdout = run_command("- --spacing 500 --grind 2.1 --fill 0.4", input: input).stdout
    expect stdout.contains("Don't grind deeper than the 2.1 mm allowed.\n")
    expect stdout.contains("Don't fill deeper than the 0.4 mm allowed.\n")
    for depths in ["--grind 2 --fill 1", "--grind 20.5 --fill 20.5"] {
      expect not run_command("- --spacing 500 {depths}", input: input).stdout
        .contains("rounded up.")
    }
  })
}

// The mark is -3 where 2.5 mm is allowed. No filling is allowed or marked, so that gets no caution.
test "the caution about a rounded mark comes under the whole key" with scenarios {
  stdout = """
    {heading("1 row by 5 columns")}

       1
    1  ? ?-3 ? ?

    {key(500)}
      ? bars reach in only one direction
    The marks are rounded up. Don't grind deeper than the 2.5 mm allowed.

    Patch 1: rows 1 to 1, columns 3 to 3
      Failures  1, the worst at 1,1,right with gap 80 (8.0 mm)
      Grind     1 point, up to 2.5 mm deep
      Fill      nothing
      Remaining none

    Check     1 of 1 placements fail, and the widest gap is 80 (8.0 mm)
    Grind     1 point, up to 2.5 mm deep (2.5 mm allowed)
    Fill      nothing (0.0 mm allowed)
    Filler    0.00 L, with nothing added for waste
    Recheck   0 of 1 placements fail, and the widest gap is 30 (3.0 mm)
    {short_bar}
    One way   5 points that bars reach in only one direction
    Verdict   The floor FAILS as it is. This repair is SUFFICIENT. Part of the floor is NOT FULLY CHECKED. {wider_gaps}

    """
  with_tool(() => {
    expect run_command("- --spacing 500 --grind 2.5 --fill 0", input: "0 0 40 0 0\n")
      == CommandResult { exit_code: 1, stdout }
  })
}

test "a plan of whole squares warns against working them, even if --cell isn't given"
    with scenarios {
  pins = each("", " --pins 500")
  with_tool(() => {
    input = "0 0 -42{" 0".repeat(46)}\n"
    stdout = run_command("- --spacing 500 --grind 0 --fill 2{pins}", input: input).stdout
    expect stdout.contains("\nEach mark covers 1000 mm square")
    expect stdout.contains(" ? bars reach in only one direction\n{whole_squares}\n\n")
    expect run_command("dip --spacing 500 --grind 0 --fill 1.5 --cell 2").stdout
      .contains("## no floor\n{whole_squares}\nThe marks are rounded up.")
  })
}
