// `--at`, which shows the plain check of one position.
import server/scenarios { CommandResult, run_command }
import ../main { dip, refused, with_tool }

test "--at shows the working for one position" with scenarios {
  stdout = """
    Bar         3,1,right, to 3,5
    Heights     0 0 -42 0 0
    Rests on    3,1 and 3,5
    Widest at   3,3
    Working     0 + (0 - 0) * 2 / 4 - -42, rounded up
    Gap         42 (4.2 mm)

    """
  with_tool(() => {
    expect run_command("dip --spacing 500 --at 3,1,right") == CommandResult { exit_code: 1, stdout }
    expect run_command("- --spacing 500 --at 3,1,right --tolerance 4.2", input: dip)
      == CommandResult { stdout }
    expect run_command("dip --spacing 500 --at 5,1,right")
      == refused("the bar doesn't fit on the floor at 5,1,right")
  })
}

test "--at shows a gap under the overhanging end of a diagonal bar" with scenarios {
  input = "0 0 0 0 0 0\n".repeat(3) + "0 0 30 0 0 0\n" + "0 0 0 0 0 0\n".repeat(2)
  stdout = """
    Bar         1,6,down-left, to 6,1
    Heights     0 0 0 30 0 0
    Rests on    1,6 and 4,3
    Widest at   6,1
    Working     0 + (30 - 0) * 5 / 3 - 0, rounded up
    Gap         50 (5.0 mm)

    """
  with_tool(() => {
    expect run_command("- --spacing 250 --at 1,6,down-left", input: input)
      == CommandResult { exit_code: 1, stdout }
  })
}

test "--at reproduces each failure that's listed" with scenarios {
  with_tool(() => {
    result = run_command("dip --spacing 500 --failures")
    expect result.exit_code == 1
    listed = result.stdout.lines().filter(line => line.starts_with("fails "))
    expect listed.size == 7  // a row, a column, and the five diagonal bars that miss the x
    for line in listed {
      [_, position, _, gap] = line.words().list() else panic("a line has four words")
      expect run_command("dip --spacing 500 --at {position}").stdout.contains("Gap         {gap} (")
    }
  })
}
