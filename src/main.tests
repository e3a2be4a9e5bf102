// These tests run the real main on a simulated machine.
import system { FakeDisk }
import server/scenarios { CommandResult, read_file, run_command }

const dip = """
  0 0 0 0 0
  0 0 0 0 0
  0 0 -42 0 0
  0 0 0 0 0
  0 0 0 0 x
  """

fn with_tool(scene: fn()) {
  scenarios.run(main, autostart: false, files: [("dip", dip)], scene)
}

fn refused(message: Str) -> CommandResult {
  CommandResult { exit_code: 2, stderr: "straightedge: {message}\n" }
}

// The same report, with this in a `Bags` line just above the totals' line that has the label.
fn with_bags(stdout: Str, bags: Str, above: Str) -> Text {
  stdout.replace("\n{above} ", "\nBags      {bags}\n{above} ")
}

test "--at shows the working for one position" with scenarios {
  stdout = """
    Bar         3,1,right, to 3,5
    Heights     0 0 -42 0 0
    Rests on    3,1 and 3,5
    Widest at   3,3
    Working     0 + (0 - 0) * 2 / 4 - -42, rounded up
    Gap         42 (4.2 mm)

    """
  with_tool(() => {
    expect run_command("dip --spacing 500 --at 3,1,right") == CommandResult { exit_code: 1, stdout }
    expect run_command("- --spacing 500 --at 3,1,right --tolerance 4.2", input: dip)
      == CommandResult { stdout }
    expect run_command("dip --spacing 500 --at 5,1,right")
      == refused("the bar doesn't fit on the floor at 5,1,right")
  })
}

test "bad input gets no verdict" with scenarios {
  with_tool(() => {
    expect run_command("gone --spacing 500") == refused("\"gone\": no such file or folder")
    expect run_command("- --spacing 500", input: "1 2\n3\n")
      == refused("line 2 has 1 point, but the first row has 2")
    expect run_command("dip --spacing 50") == refused("the bar doesn't fit anywhere on this floor")
    expect run_command("dip --spacing 1000")
      == refused("--bar has to be from 2.83 to 4000 times --spacing")
    for options in ["", "--spacing 0", "--spacing 500 --tolerance -1", "--spacing 500 --at 1,1"] {
      expect run_command("dip {options}") is CommandResult { exit_code: 2, stdout: "", .. }
    }
  })
}

test "a decimal comma doesn't make two points of one" with scenarios {
  with_tool(() => {
    expect run_command("- --spacing 500", input: "1,0 1,0 -3,2 1,0 1,0\n") == refused(
      "line 1 has commas between only some of its numbers. A height can't have one in it"
    )
  })
}

test "rows that end with a carriage return alone aren't joined into one" with scenarios {
  with_tool(() => {
    expect run_command("- --spacing 500", input: "0,0,0,0,0\r".repeat(5))
      == refused("line 1 has a carriage return inside it. Lines have to end with LF or CR LF")
  })
}

const expected_height =
  "expected x, or a whole number of tenths of a millimeter from -100000 to 100000"

test "an empty cell between tabs doesn't shift a row" with scenarios {
  with_tool(() => {
    expect run_command("- --spacing 500", input: "0\t0\t0\t\t90\t90\t90\n")
      == refused("line 1, column 4: {expected_height}")
    expect run_command("- --spacing 500", input: "0\t0\t0\t0\t0\t\n\t0\t0\t0\t0\t0\n")
      == refused("line 2, column 1: {expected_height}")
  })
}

test "a row that starts with # is refused, and not dropped as a comment" with scenarios {
  commas = "0,0,0,0,0\n".repeat(2) + "#N/A,0,200,0,0\n" + "0,0,0,0,0\n".repeat(3)
  tabs = "# hall\n#\t0\t200\t0\t0\n" + "0\t0\t0\t0\t0\n".repeat(5)
  with_tool(() => {
    for (input, line) in [(commas, 3), (tabs, 2), ("#kitchen\n{dip}", 1)] {
      expect run_command("- --spacing 500", input: input)
        == refused("line {line}, column 1: {expected_height}")
    }
  })
}

test "--at reproduces each failure that's listed" with scenarios {
  with_tool(() => {
    result = run_command("dip --spacing 500 --failures")
    expect result.exit_code == 1
    listed = result.stdout.lines().filter(line => line.starts_with("fails "))
    expect listed.size == 7  // a row, a column, and the five diagonal bars that miss the x
    for line in listed {
      [_, position, _, gap] = line.words().list() else panic("a line has four words")
      expect run_command("dip --spacing 500 --at {position}").stdout.contains("Gap         {gap} (")
    }
  })
}

test "a sufficient repair is saved as a scan that passes" with scenarios {
  with_tool(() => {
    result = run_command("dip --spacing 500 --repaired mended")
    expect result.exit_code == 1 and result.stdout.contains("is SUFFICIENT")
    again = run_command("mended --spacing 500")
    expect again.exit_code == 0 and again.stdout.contains("PASSES")
  })
}

test "a repair that the depths rule out is reported, with what remains" with scenarios {
  with_tool(() => {
    result = run_command("dip --spacing 500 --grind 0 --fill 1 --failures --repaired tried")
    expect result.exit_code == 3 and not result.stdout.contains("SUFFICIENT")
    expect result.stdout.contains("\nremains 3,1,right gap 42\n")
    expect run_command("tried --spacing 500 --at 3,1,right").stdout.contains("Gap         42 (")
  })
}

test "the scan is never saved over, and a failed save gets no verdict" with scenarios {
  with_tool(() => {
    expect run_command("dip --spacing 500 --repaired ./dip")
      == refused("--repaired names the scan itself")
    expect read_file("dip") == dip
    expect run_command("dip --spacing 500 --repaired no/folder")
      is CommandResult { exit_code: 2, stdout: "", .. }
    expect run_command("dip --spacing 500 --repaired out --at 3,1,right").exit_code == 2
  })
}

test "nor is a scan that's piped in" with scenarios {
  with_tool(() => {
    expect run_command("- --spacing 500 --repaired dip", input: dip)
      == refused("--repaired won't replace a file when the scan is piped in")
    expect read_file("dip") == dip
    expect run_command("dip --spacing 500 --at 3,1,right").stdout.contains("Gap         42 (")
  })
}

test "a sloping flat floor passes, and what the bar can't reach is owned up to" with scenarios {
  stdout = """
    Floor     2 rows by 7 columns, 500 mm apart
    Bar       2000 mm, over 5 points, or 3 on a diagonal
    Passes    a gap of up to 0 (0.0 mm)

       1         6
    1  ? ? ? ? ?##??
    2  ? ? ? ? ?##??

    Each mark covers 500 mm square, and shows the deepest work in it.
     -2 grind up to 2 mm   +3 fill up to 3 mm   -- or ++ over 9 mm   . leave
     XX middle of a bar that still fails   ?? no bar reaches   ## no floor
      ? bars reach in only one direction

    Check     0 of 2 placements fail, and the widest gap is 0 (0.0 mm)
    Short bar spans 2000 mm along rows and columns, and 1414 mm on a diagonal
    Unchecked 2 points that no bar reaches
    One way   10 points that bars reach in only one direction
    Verdict   The floor PASSES as it is. Part of the floor is NOT FULLY CHECKED. A full-length bar may find WIDER GAPS.

    """
  with_tool(() => {
    input = "0 50 100 150 200 x 7\n9 59 109 159 209 x 900\n"
    expect run_command("- --spacing 500 --tolerance 0", input: input) == CommandResult { stdout }
  })
}

test "a mark that's rounded up past an allowed depth comes with that depth" with scenarios {
  with_tool(() => {
    input = "0 0 40 0 0\n"
    stdout = run_command("- --spacing 500 --grind 2.1 --fill 0.4", input: input).stdout
    expect stdout.contains("Don't grind deeper than the 2.1 mm allowed.\n")
    expect stdout.contains("Don't fill deeper than the 0.4 mm allowed.\n")
    for depths in ["--grind 2 --fill 1", "--grind 20.5 --fill 20.5"] {
      expect not run_command("- --spacing 500 {depths}", input: input).stdout
        .contains("rounded up.")
    }
  })
}

test "a plan of whole squares warns against working them, even if --cell isn't given"
    with scenarios {
  pins = each("", " --pins 500")
  warning =
    "Don't work whole squares to their marks: it can make the floor worse. Work to pins (--pins)."
  with_tool(() => {
    input = "0 0 -42{" 0".repeat(46)}\n"
    stdout = run_command("- --spacing 500 --grind 0 --fill 2{pins}", input: input).stdout
    expect stdout.contains("\nEach mark covers 1000 mm square")
    expect stdout.contains(" ? bars reach in only one direction\n{warning}\n\n")
    expect run_command("dip --spacing 500 --grind 0 --fill 1.5 --cell 2").stdout
      .contains("## no floor\n{warning}\nThe marks are rounded up.")
  })
}

const kitchen: [u8] = embed "../examples/kitchen.txt"
const kitchen_report: [u8] = embed "../examples/kitchen.report"

test "the README's kitchen gets the whole report that it shows" with scenarios {
  with_tool(() => {
    expect run_command("- --spacing 200", input: kitchen.utf8_lossy())
      == CommandResult { exit_code: 1, stdout: kitchen_report.utf8_lossy() }
    expect run_command("- --spacing 200 --cell 9", input: kitchen.utf8_lossy()).stdout
      .contains("\n 1 -3-1-1-1\n10 +1+1+3-2\n")
  })
}

test "a scan is read in pieces of any size, even ones shorter than a line" (size: u16)
    with Fs, Disk, FileInfo, FileControl = FakeDisk.new() {
  // The reader starts by taking 4 KB, so these lines are longer than that.
  text = "{"1 -20 x ".repeat(600)}\n# a comment\n".repeat(5) + "7 ".repeat(1800)
  Fs.files["scan"] = copy text.bytes
  expect read_scan(io.reader("scan"), 1 + Int(size) % 9000) == scan_file.parse(text)
}

test "no bar is laid through a slanting wall" with scenarios {
  input = """
    0 0 0 0 0 0 0 0 x
    0 0 0 0 0 0 0 x 120
    0 0 0 0 0 0 x 120 120
    0 0 0 0 0 x 120 120 120
    0 0 0 0 x 120 120 120 120
    0 0 0 x 120 120 120 120 120
    0 0 x 120 120 120 120 120 120
    0 x 120 120 120 120 120 120 120
    x 120 120 120 120 120 120 120 120
    """
  stdout = """
    Floor     9 rows by 9 columns, 500 mm apart
    Bar       2000 mm, over 5 points, or 3 on a diagonal
    Passes    a gap of up to 30 (3.0 mm)

       1         6
    1  . . . . . . . .##
    2  . . . . . . .## .
    3  . . . . . .## . .
    4  . . . . .## . . .
    5  . . . .## . . . .
    6  . . .## . . . . .
    7  . .## . . . . . .
    8  .## . . . . . . .
    9 ## . . . . . . . .

    Each mark covers 500 mm square, and shows the deepest work in it.
     -2 grind up to 2 mm   +3 fill up to 3 mm   -- or ++ over 9 mm   . leave
     XX middle of a bar that still fails   ?? no bar reaches   ## no floor

    Check     0 of 102 placements fail, and the widest gap is 0 (0.0 mm)
    Short bar spans 2000 mm along rows and columns, and 1414 mm on a diagonal
    Verdict   The floor PASSES as it is. A full-length bar may find WIDER GAPS.

    """
  with_tool(() => {
    expect run_command("- --spacing 500", input: input) == CommandResult { stdout }
    expect run_command("- --spacing 500 --at 4,5,down-right", input: input)
      == refused("the bar doesn't fit on the floor at 4,5,down-right")
    expect run_command("- --spacing 500 --at 4,4,down-right", input: input)
      == refused("the bar doesn't fit on the floor at 4,4,down-right")
  })
}

test "one x beside a diagonal step doesn't block it" with scenarios {
  input = """
    0 0 0
    x -40 0
    0 x 0
    """
  stdout = """
    Bar         1,1,down-right, to 3,3
    Heights     0 -40 0
    Rests on    1,1 and 3,3
    Widest at   2,2
    Working     0 + (0 - 0) * 1 / 2 - -40, rounded up
    Gap         40 (4.0 mm)

    """
  with_tool(() => {
    expect run_command("- --spacing 500 --at 1,1,down-right", input: input)
      == CommandResult { exit_code: 1, stdout }
  })
}

test "a corridor that's only checked along its length comes with a warning" with scenarios {
  input = """
    0 0 0 0 0 0 0 0 0 0 0 0
    70 70 70 70 70 70 70 70 70 70 70 70
    140 140 140 140 140 140 140 140 140 140 140 140
    200 200 200 200 200 200 200 200 200 200 200 200
    140 140 140 140 140 140 140 140 140 140 140 140
    70 70 70 70 70 70 70 70 70 70 70 70
    0 0 0 0 0 0 0 0 0 0 0 0
    """
  stdout = """
    Floor     7 rows by 12 columns, 200 mm apart
    Bar       2000 mm, over 11 points, or 8 on a diagonal
    Passes    a gap of up to 30 (3.0 mm)

       1         6         11
    1  ? ? ? ? ? ? ? ? ? ? ? ?
    2  ? ? ? ? ? ? ? ? ? ? ? ?
    3  ? ? ? ? ? ? ? ? ? ? ? ?
    4  ? ? ? ? ? ? ? ? ? ? ? ?
    5  ? ? ? ? ? ? ? ? ? ? ? ?
    6  ? ? ? ? ? ? ? ? ? ? ? ?
    7  ? ? ? ? ? ? ? ? ? ? ? ?

    Each mark covers 200 mm square, and shows the deepest work in it.
     -2 grind up to 2 mm   +3 fill up to 3 mm   -- or ++ over 9 mm   . leave
     XX middle of a bar that still fails   ?? no bar reaches   ## no floor
      ? bars reach in only one direction

    Check     0 of 14 placements fail, and the widest gap is 0 (0.0 mm)
    One way   84 points that bars reach in only one direction
    Verdict   The floor PASSES as it is. Part of the floor is NOT FULLY CHECKED.

    """
  with_tool(() => {
    expect run_command("- --spacing 200", input: input) == CommandResult { stdout }
  })
}

test "so does a closet that no bar reaches" with scenarios {
  input = """
    0 0 0 0 0 x 0 -500
    0 0 0 0 0 x 0 0
    0 0 0 0 0 x x x
    0 0 0 0 0 x x x
    0 0 0 0 0 x x x
    """
  stdout = """
    Floor     5 rows by 8 columns, 500 mm apart
    Bar       2000 mm, over 5 points, or 3 on a diagonal
    Passes    a gap of up to 30 (3.0 mm)

       1         6
    1  . . . . .##????
    2  . . . . .##????
    3  . . . . .######
    4  . . . . .######
    5  . . . . .######

    Each mark covers 500 mm square, and shows the deepest work in it.
     -2 grind up to 2 mm   +3 fill up to 3 mm   -- or ++ over 9 mm   . leave
     XX middle of a bar that still fails   ?? no bar reaches   ## no floor

    Check     0 of 28 placements fail, and the widest gap is 0 (0.0 mm)
    Short bar spans 2000 mm along rows and columns, and 1414 mm on a diagonal
    Unchecked 4 points that no bar reaches
    Verdict   The floor PASSES as it is. Part of the floor is NOT FULLY CHECKED. A full-length bar may find WIDER GAPS.

    """
  with_tool(() => {
    expect run_command("- --spacing 500", input: input) == CommandResult { stdout }
    expect run_command("- --spacing 500 --bag 12.5", input: input) == CommandResult { stdout }
  })
}

test "each filled point is bought for at the deepest mark in its square" with scenarios {
  input = """
    0 0 0 0 0 0 0 0
    0 0 0 0 0 0 0 0
    0 0 -52 -38 0 0 0 0
    0 0 -36 0 0 0 0 0
    0 0 0 0 -33 0 0 0
    0 0 0 0 0 0 0 0
    0 0 0 0 0 0 0 0
    0 0 0 0 0 0 0 0
    """
  stdout = """
    Floor     8 rows by 8 columns, 500 mm apart
    Bar       2000 mm, over 5 points, or 3 on a diagonal
    Passes    a gap of up to 30 (3.0 mm)

       1
    1  . . . .
    3  .+4 . .
    5  . .+3 .
    7  . . . .

    Each mark covers 1000 mm square, and shows the deepest work in it.
     -2 grind up to 2 mm   +3 fill up to 3 mm   -- or ++ over 9 mm   . leave
     XX middle of a bar that still fails   ?? no bar reaches   ## no floor
    Don't work whole squares to their marks: it can make the floor worse. Work to pins (--pins).

    Patch 1: rows 2 to 6, columns 2 to 6
      Failures  41, the worst at 3,3,down-right with gap 85 (8.5 mm)
      Grind     nothing
      Fill      4 points, up to 3.5 mm deep, 2.20 L
      Remaining none

    Check     41 of 136 placements fail, and the widest gap is 85 (8.5 mm)
    Grind     nothing (0.0 mm allowed)
    Fill      4 points, up to 3.5 mm deep (15.0 mm allowed)
    Filler    2.20 L, with nothing added for waste
    To marks  3.75 L, if filled to the plan's marks
    Recheck   0 of 136 placements fail, and the widest gap is 27 (2.7 mm)
    Short bar spans 2000 mm along rows and columns, and 1414 mm on a diagonal
    Verdict   The floor FAILS as it is. This repair is SUFFICIENT. A full-length bar may find WIDER GAPS.

    """
  with_tool(() => {
    expect run_command("- --spacing 500 --grind 0 --cell 2", input: input)
      == CommandResult { exit_code: 1, stdout }
    expect run_command("- --spacing 500 --grind 0 --cell 2 --bag 12.5", input: input)
      == CommandResult {
        exit_code: 1,
        stdout: with_bags(stdout, "1 to buy, of 12.5 L each", "Recheck"),
      }
  })
}

test "a stone that can't be mended is left alone" with scenarios {
  input = """
    0 0 0 0 0 0 0 0 0
    0 0 0 0 0 0 0 0 0
    0 0 0 0 0 0 0 0 0
    0 0 0 0 0 0 0 0 0
    0 0 0 0 300 0 0 0 0
    0 0 0 0 0 0 0 0 0
    0 0 0 0 0 0 0 0 0
    0 0 0 0 0 0 0 0 0
    0 0 0 0 0 0 0 0 0
    """
  stdout = """
    Floor     9 rows by 9 columns, 500 mm apart
    Bar       2000 mm, over 5 points, or 3 on a diagonal
    Passes    a gap of up to 30 (3.0 mm)

       1         6
    1  . . . . . . . . .
    2  . . . . . . . . .
    3  . . . .XX . . . .
    4  . . .XXXXXX . . .
    5  . .XXXXXXXXXX . .
    6  . . .XXXXXX . . .
    7  . . . .XX . . . .
    8  . . . . . . . . .
    9  . . . . . . . . .

    Each mark covers 500 mm square, and shows the deepest work in it.
     -2 grind up to 2 mm   +3 fill up to 3 mm   -- or ++ over 9 mm   . leave
     XX middle of a bar that still fails   ?? no bar reaches   ## no floor

    Patch 1: rows 3 to 7, columns 3 to 7
      Failures  16, the worst at 3,5,down with gap 600 (60.0 mm)
      Grind     nothing
      Fill      nothing
      Remaining 16, the worst at 3,5,down with gap 600 (60.0 mm)

    Check     16 of 188 placements fail, and the widest gap is 600 (60.0 mm)
    Grind     nothing (5.0 mm allowed)
    Fill      nothing (15.0 mm allowed)
    Filler    0.00 L, with nothing added for waste
    Recheck   16 of 188 placements fail, and the widest gap is 600 (60.0 mm)
    Short bar spans 2000 mm along rows and columns, and 1414 mm on a diagonal
    Verdict   The floor FAILS, and STILL FAILS after this repair. No passing one was found. A full-length bar may find WIDER GAPS.

    """
  with_tool(() => {
    expect run_command("- --spacing 500", input: input) == CommandResult { exit_code: 3, stdout }
    expect run_command("- --spacing 500 --bag 12.5", input: input) == CommandResult {
      exit_code: 3,
      stdout: with_bags(stdout, "0 to buy, of 12.5 L each", "Recheck"),
    }
  })
}

test "a dip in the next room is still mended" with scenarios {
  input = """
    0 0 0 0 0 0 0 0 0 0 x
    0 0 0 0 0 0 0 0 0 x 0
    0 0 0 0 0 0 0 0 x 0 0
    0 0 0 300 0 0 0 x 0 0 0
    0 0 0 0 0 0 x 0 0 0 0
    0 0 0 0 0 x 0 0 0 0 0
    0 0 0 0 x 0 0 0 0 0 0
    0 0 0 x 0 0 0 -45 0 0 0
    0 0 x 0 0 0 0 0 0 0 0
    0 x 0 0 0 0 0 0 0 0 0
    x 0 0 0 0 0 0 0 0 0 0
    """
  stdout = """
    Floor     11 rows by 11 columns, 500 mm apart
    Bar       2000 mm, over 5 points, or 3 on a diagonal
    Passes    a gap of up to 30 (3.0 mm)

        1         6         11
     1  . . . . . . . . . .##
     2  . . . . . . . . .## .
     3  . .XXXXXX . . .## . .
     4  . .XXXXXX . .## . . .
     5  . .XXXX . .## . . . .
     6  . . . . .## . . . . .
     7  . . . .## . . . . . .
     8  . . .## . . .+2 . . .
     9  . .## . . . . . . . .
    10  .## . . . . . . . . .
    11 ## . . . . . . . . . .

    Each mark covers 500 mm square, and shows the deepest work in it.
     -2 grind up to 2 mm   +3 fill up to 3 mm   -- or ++ over 9 mm   . leave
     XX middle of a bar that still fails   ?? no bar reaches   ## no floor
    The marks are rounded up. Don't fill deeper than the 1.5 mm allowed.

    Patch 1: rows 3 to 5, columns 3 to 5
      Failures  11, the worst at 2,4,down with gap 600 (60.0 mm)
      Grind     nothing
      Fill      nothing
      Remaining 11, the worst at 2,4,down with gap 600 (60.0 mm)

    Patch 2: rows 7 to 9, columns 7 to 9
      Failures  11, the worst at 5,8,down with gap 45 (4.5 mm)
      Grind     nothing
      Fill      1 point, up to 1.5 mm deep, 0.38 L
      Remaining none

    Check     22 of 198 placements fail, and the widest gap is 600 (60.0 mm)
    Grind     nothing (0.0 mm allowed)
    Fill      1 point, up to 1.5 mm deep (1.5 mm allowed)
    Filler    0.38 L, with nothing added for waste
    To marks  0.50 L, if filled to the plan's marks
    Recheck   11 of 198 placements fail, and the widest gap is 600 (60.0 mm)
    Short bar spans 2000 mm along rows and columns, and 1414 mm on a diagonal
    Verdict   The floor FAILS, and STILL FAILS after this repair. No passing one was found. A full-length bar may find WIDER GAPS.

    """
  with_tool(() => {
    expect run_command("- --spacing 500 --grind 0 --fill 1.5", input: input)
      == CommandResult { exit_code: 3, stdout }
    expect run_command("- --spacing 500 --grind 0 --fill 1.5 --bag 12.5", input: input)
      == CommandResult {
        exit_code: 3,
        stdout: with_bags(stdout, "1 to buy, of 12.5 L each", "Recheck"),
      }
  })
}

test "pins that aren't a multiple of the spacing are refused, and so are pins with --at"
    with scenarios {
  with_tool(() => {
    for pins in ["750", "250", "0"] {
      expect run_command("dip --spacing 500 --pins {pins}")
        == refused("--pins must be a positive whole multiple of --spacing")
    }

    for pins in ["-500", "1000.5", "many"] {
      result = run_command("dip --spacing 500 --pins {pins}")
      expect result.exit_code == 2 and result.stdout == "" and result.stderr.contains("multiple")
    }

    result = run_command("dip --spacing 500 --pins 1000 --at 3,1,right")
    expect result.exit_code == 2 and result.stdout == "" and result.stderr.contains("--pins")
  })
}

test "the kitchen is mended with pins 400 or 600 mm apart" with scenarios {
  apart = each(400, 600)
  with_tool(() => {
    result =
      run_command("- --spacing 200 --pins {apart} --repaired done", input: kitchen.utf8_lossy())
    expect result.exit_code == 1
    expect result.stdout.contains(" to set, {apart} mm apart\nRecheck   0 of 893 placements fail")
    expect run_command("done --spacing 200").exit_code == 0
  })
}

const kitchen_pins_report: [u8] = embed "../examples/kitchen_pins.report"

test "the README's kitchen gets the pins that it shows" with scenarios {
  with_tool(() => {
    expect run_command("- --spacing 200 --pins 600", input: kitchen.utf8_lossy())
      == CommandResult { exit_code: 1, stdout: kitchen_pins_report.utf8_lossy() }
  })
}

test "pins further apart than the floor is long stand at its corners" with scenarios {
  with_tool(() => {
    result = run_command("dip --spacing 500 --pins 5000000000")
    expect result.exit_code == 3
    expect result.stdout.contains("\nPins      0 to set, 5000000000 mm apart\n")
  })
}

test "a hollow is filled to two pins, in whole millimeters of the depth that's allowed"
    with scenarios {
  input = """
    0 0 0 0 0 0 0
    0 -12 -24 -21 -18 -9 0
    0 -24 -48 -42 -36 -18 0
    0 -12 -24 -21 -18 -9 0
    0 0 0 0 0 0 0
    """
  stdout = """
    Floor     5 rows by 7 columns, 500 mm apart
    Bar       2000 mm, over 5 points, or 3 on a diagonal
    Passes    a gap of up to 30 (3.0 mm)

       1         6
    1  . . . . . . .
    2  .+1+1+1+1+1 .
    3  .+1+2+2+1+1 .
    4  .+1+1+1+1+1 .
    5  . . . . . . .

    Each mark covers 500 mm square, and shows the deepest work in it.
     -2 grind up to 2 mm   +3 fill up to 3 mm   -- or ++ over 9 mm   . leave
     XX middle of a bar that still fails   ?? no bar reaches   ## no floor

    Patch 1: rows 2 to 4, columns 2 to 6
      Failures  5, the worst at 1,3,down with gap 48 (4.8 mm)
      Grind     nothing
      Fill      15 points, up to 2.0 mm deep, 2.95 L
      Remaining none
      Pins      2 to set, at mm down and across
                0 1000 2000 3000
           0    .    .    .    .
        1000    .   +2   +1    .
        2000    .    .    .    .

    Check     5 of 52 placements fail, and the widest gap is 48 (4.8 mm)
    Grind     nothing (0.0 mm allowed)
    Fill      15 points, up to 2.0 mm deep (2.5 mm allowed)
    Filler    2.95 L, with nothing added for waste
    To marks  4.25 L, if filled to the plan's marks
    Pins      2 to set, 1000 mm apart
    Recheck   0 of 52 placements fail, and the widest gap is 28 (2.8 mm)
    Short bar spans 2000 mm along rows and columns, and 1414 mm on a diagonal
    Verdict   The floor FAILS as it is. This repair is SUFFICIENT. A full-length bar may find WIDER GAPS.

    """
  with_tool(() => {
    expect run_command("- --spacing 500 --pins 1000 --grind 0 --fill 2.5", input: input)
      == CommandResult { exit_code: 1, stdout }
    expect run_command("- --spacing 500 --pins 1000 --grind 0 --fill 2.5 --bag 2.5", input: input)
      == CommandResult {
        exit_code: 1,
        stdout: with_bags(stdout, "2 to buy, of 2.5 L each", "Pins"),
      }
  })
}

test "the last pins stand nearer, and the saved floor is the one that the pins give"
    with scenarios {
  input = """
    0 0 0 0 0 0
    0 2 4 7 -3 -13
    0 4 9 13 -7 -27
    0 7 13 20 -10 -40
    0 3 7 10 -5 -20
    0 0 0 0 0 0
    """
  stdout = """
    Floor     6 rows by 6 columns, 500 mm apart
    Bar       2000 mm, over 5 points, or 3 on a diagonal
    Passes    a gap of up to 30 (3.0 mm)

       1         6
    1  . . . . . .
    2  .-1-1-1-1+1
    3  .-1-1-2-1+1
    4  .-1-2-2-1+1
    5  .-1-1-1-1+1
    6  . . . . . .

    Each mark covers 500 mm square, and shows the deepest work in it.
     -2 grind up to 2 mm   +3 fill up to 3 mm   -- or ++ over 9 mm   . leave
     XX middle of a bar that still fails   ?? no bar reaches   ## no floor

    Patch 1: rows 2 to 5, columns 2 to 6
      Failures  9, the worst at 4,2,right with gap 73 (7.3 mm)
      Grind     16 points, up to 2.0 mm deep
      Fill      4 points, up to 1.0 mm deep, 0.60 L
      Remaining none
      Pins      2 to set, at mm down and across
                0 1500 2500
           0    .    .    .
        1500    .   -2   +1
        2500    .    .    .

    Check     9 of 56 placements fail, and the widest gap is 73 (7.3 mm)
    Grind     16 points, up to 2.0 mm deep (2.0 mm allowed)
    Fill      4 points, up to 1.0 mm deep (1.0 mm allowed)
    Filler    0.60 L, with nothing added for waste
    To marks  1.00 L, if filled to the plan's marks
    Pins      2 to set, 1500 mm apart
    Recheck   0 of 56 placements fail, and the widest gap is 29 (2.9 mm)
    Short bar spans 2000 mm along rows and columns, and 1414 mm on a diagonal
    Verdict   The floor FAILS as it is. This repair is SUFFICIENT. A full-length bar may find WIDER GAPS.

    """
  working = """
    Bar         3,2,right, to 3,6
    Heights     0 1 0 -10 -21
    Rests on    3,4 and 3,5
    Widest at   3,2
    Working     0 + (-10 - 0) * -2 / 1 - 0, rounded up
    Gap         20 (2.0 mm)

    """
  with_tool(() => {
    expect run_command(
      "- --spacing 500 --pins 1500 --grind 2 --fill 1 --repaired done.txt",
      input: input,
    ) == CommandResult { exit_code: 1, stdout }
    expect run_command("done.txt --spacing 500 --at 3,2,right") == CommandResult { stdout: working }
  })
}

test "no pin moves floor through a wall, and another patch's depth is in parentheses"
    with scenarios {
  input = """
    x 0 0 0 0 0 0 x 120
    0 -12 -18 -9 0 0 x 120 120
    0 -18 -37 -18 0 x 120 120 120
    0 -9 -18 -12 x 120 120 120 120
    0 0 0 x 88 104 120 120 120
    0 0 x 120 104 120 120 120 120
    0 x 120 120 120 120 120 120 120
    x 120 120 120 120 120 120 120 120
    120 120 120 120 120 120 120 120 120
    """
  stdout = """
    Floor     9 rows by 9 columns, 500 mm apart
    Bar       2000 mm, over 5 points, or 3 on a diagonal
    Passes    a gap of up to 30 (3.0 mm)

       1         6
    1 ## . . . . . .## .
    2  .+1+1+1 . .## . .
    3  .+1+1+1 .## . . .
    4  .+1+1+1##+1 . . .
    5  . . .##+1+1 . . .
    6  . .##+1+1+1 . . .
    7  .## . . . . . . .
    8 ## . . . . . . . .
    9  . . . . . . . . .

    Each mark covers 500 mm square, and shows the deepest work in it.
     -2 grind up to 2 mm   +3 fill up to 3 mm   -- or ++ over 9 mm   . leave
     XX middle of a bar that still fails   ?? no bar reaches   ## no floor

    Patch 1: rows 2 to 4, columns 2 to 4
      Failures  2, the worst at 1,3,down with gap 37 (3.7 mm)
      Grind     nothing
      Fill      9 points, up to 1.0 mm deep, 1.00 L
      Remaining none
      Pins      1 to set, at mm down and across
                0 1000 2000
           0   ##    .    .
        1000    .   +1    .
        2000    .    . (+1)

    Patch 2: rows 4 to 7, columns 4 to 7
      Failures  6, the worst at 3,7,down-left with gap 32 (3.2 mm)
      Grind     nothing
      Fill      6 points, up to 1.0 mm deep, 0.70 L
      Remaining none
      Pins      1 to set, at mm down and across
             1000 2000 3000
        1000 (+1)    .    .
        2000    .   +1    .
        3000    .    .    .

    Check     8 of 103 placements fail, and the widest gap is 37 (3.7 mm)
    Grind     nothing (0.0 mm allowed)
    Fill      15 points, up to 1.0 mm deep (1.0 mm allowed)
    Filler    1.70 L, with nothing added for waste
    To marks  3.75 L, if filled to the plan's marks
    Pins      2 to set, 1000 mm apart
    Recheck   0 of 103 placements fail, and the widest gap is 28 (2.8 mm)
    Short bar spans 2000 mm along rows and columns, and 1414 mm on a diagonal
    Verdict   The floor FAILS as it is. This repair is SUFFICIENT. A full-length bar may find WIDER GAPS.

    """
  working = """
    Bar         2,2,down-right, to 4,4
    Heights     -9 -27 -9
    Rests on    2,2 and 4,4
    Widest at   3,3
    Working     -9 + (-9 - -9) * 1 / 2 - -27, rounded up
    Gap         18 (1.8 mm)

    """
  with_tool(() => {
    expect run_command(
      "- --spacing 500 --pins 1000 --grind 0 --fill 1 --repaired done.txt",
      input: input,
    ) == CommandResult { exit_code: 1, stdout }
    expect run_command("done.txt --spacing 500 --at 2,2,down-right")
      == CommandResult { stdout: working }
    expect run_command("- --spacing 500 --pins 1000 --grind 0 --fill 1 --bag 4", input: input)
      == CommandResult {
        exit_code: 1,
        stdout: with_bags(stdout, "1 to buy, of 4.0 L each", "Pins"),
      }
  })
}

test "a patch that pins can't mend is left alone, and the next room's is mended" with scenarios {
  input = """
    0 0 0 0 0 x 0 0 0 0 0
    0 -11 -22 -11 0 x 0 -10 -19 -10 0
    0 -22 -44 -22 0 x 0 -19 -38 -19 0
    0 -11 -22 -11 0 x 0 -10 -19 -10 0
    0 0 0 0 0 x 0 0 0 0 0
    """
  stdout = """
    Floor     5 rows by 11 columns, 500 mm apart
    Bar       2000 mm, over 5 points, or 3 on a diagonal
    Passes    a gap of up to 30 (3.0 mm)

       1         6         11
    1  . . . . .## . . . . .
    2  . . . . .## .+1+1+1 .
    3  . .XX . .## .+1+1+1 .
    4  . . . . .## .+1+1+1 .
    5  . . . . .## . . . . .

    Each mark covers 500 mm square, and shows the deepest work in it.
     -2 grind up to 2 mm   +3 fill up to 3 mm   -- or ++ over 9 mm   . leave
     XX middle of a bar that still fails   ?? no bar reaches   ## no floor

    Patch 1: rows 3 to 3, columns 3 to 3
      Failures  4, the worst at 1,3,down with gap 44 (4.4 mm)
      Grind     nothing
      Fill      nothing
      Remaining 4, the worst at 1,3,down with gap 44 (4.4 mm)

    Patch 2: rows 2 to 4, columns 8 to 10
      Failures  2, the worst at 1,9,down with gap 38 (3.8 mm)
      Grind     nothing
      Fill      9 points, up to 1.0 mm deep, 0.95 L
      Remaining none
      Pins      1 to set, at mm down and across
             3000 4000 5000
           0    .    .    .
        1000    .   +1    .
        2000    .    .    .

    Check     6 of 56 placements fail, and the widest gap is 44 (4.4 mm)
    Grind     nothing (0.0 mm allowed)
    Fill      9 points, up to 1.0 mm deep (1.5 mm allowed)
    Filler    0.95 L, with nothing added for waste
    To marks  2.25 L, if filled to the plan's marks
    Pins      1 to set, 1000 mm apart
    Recheck   4 of 56 placements fail, and the widest gap is 44 (4.4 mm)
    Short bar spans 2000 mm along rows and columns, and 1414 mm on a diagonal
    Verdict   The floor FAILS, and STILL FAILS after this repair. No passing one was found. A full-length bar may find WIDER GAPS.

    """
  with_tool(() => {
    expect run_command("- --spacing 500 --pins 1000 --grind 0 --fill 1.5", input: input)
      == CommandResult { exit_code: 3, stdout }
  })
}

test "a floor that passes gets no pins" with scenarios {
  input = """
    0 3 6 9 12
    5 8 11 14 17
    10 13 16 19 22
    15 18 21 24 27
    20 23 26 29 32
    """
  stdout = """
    Floor     5 rows by 5 columns, 500 mm apart
    Bar       2000 mm, over 5 points, or 3 on a diagonal
    Passes    a gap of up to 30 (3.0 mm)

       1
    1  . . . . .
    2  . . . . .
    3  . . . . .
    4  . . . . .
    5  . . . . .

    Each mark covers 500 mm square, and shows the deepest work in it.
     -2 grind up to 2 mm   +3 fill up to 3 mm   -- or ++ over 9 mm   . leave
     XX middle of a bar that still fails   ?? no bar reaches   ## no floor

    Check     0 of 28 placements fail, and the widest gap is 0 (0.0 mm)
    Short bar spans 2000 mm along rows and columns, and 1414 mm on a diagonal
    Verdict   The floor PASSES as it is. A full-length bar may find WIDER GAPS.

    """
  with_tool(() => {
    expect run_command("- --spacing 500 --pins 1000", input: input) == CommandResult { stdout }
  })
}

test "a repair that takes exactly three bags needs three" with scenarios {
  input = """
    0 0 0 0 0
    0 0 0 0 0
    0 0 -90 0 0
    0 0 0 0 0
    0 0 0 0 0
    """
  stdout = """
    Floor     5 rows by 5 columns, 500 mm apart
    Bar       2000 mm, over 5 points, or 3 on a diagonal
    Passes    a gap of up to 30 (3.0 mm)

       1
    1  . . . . .
    2  . . . . .
    3  . .+6 . .
    4  . . . . .
    5  . . . . .

    Each mark covers 500 mm square, and shows the deepest work in it.
     -2 grind up to 2 mm   +3 fill up to 3 mm   -- or ++ over 9 mm   . leave
     XX middle of a bar that still fails   ?? no bar reaches   ## no floor

    Patch 1: rows 2 to 4, columns 2 to 4
      Failures  8, the worst at 1,3,down with gap 90 (9.0 mm)
      Grind     nothing
      Fill      1 point, up to 6.0 mm deep, 1.50 L
      Remaining none
      Pins      1 to set, at mm down and across
              500 1000 1500
         500    .    .    .
        1000    .   +6    .
        1500    .    .    .

    Check     8 of 28 placements fail, and the widest gap is 90 (9.0 mm)
    Grind     nothing (0.0 mm allowed)
    Fill      1 point, up to 6.0 mm deep (6.0 mm allowed)
    Filler    1.50 L, with nothing added for waste
    To marks  1.50 L, if filled to the plan's marks
    Bags      3 to buy, of 0.5 L each
    Pins      1 to set, 500 mm apart
    Recheck   0 of 28 placements fail, and the widest gap is 30 (3.0 mm)
    Short bar spans 2000 mm along rows and columns, and 1414 mm on a diagonal
    Verdict   The floor FAILS as it is. This repair is SUFFICIENT. A full-length bar may find WIDER GAPS.

    """
  with_tool(() => {
    expect run_command("- --spacing 500 --grind 0 --fill 6 --pins 500 --bag 0.5", input: input)
      == CommandResult { exit_code: 1, stdout }
  })
}

test "the bags don't run out if the kitchen is filled to its marks, with or without pins"
    with scenarios {
  // The exact heights take 1.72 L and 5.06 L, and the marks take 3.60 L and 7.76 L.
  (pins, count) = each(("", 2), (" --pins 600", 4))
  with_tool(() => {
    expect run_command("- --spacing 200 --bag 2{pins}", input: kitchen.utf8_lossy()).stdout
      .contains("\nBags      {count} to buy, of 2.0 L each\n")
  })
}

test "a count of bags has commas, and their size has none" with scenarios {
  with_tool(() => {
    // One point of 625 square meters is filled to a mark of 2 mm, which takes 1,250 L.
    options = "dip --spacing 25000 --bar 100000 --grind 0 --fill 1.2"
    expect run_command("{options} --bag 0.1").stdout
      .contains("\nBags      12,500 to buy, of 0.1 L each\n")
    expect run_command("{options} --bag 1000").stdout
      .contains("\nBags      2 to buy, of 1000.0 L each\n")
  })
}

test "a bag that's out of range or too finely given is refused, and so is one with --at"
    with scenarios {
  with_tool(() => {
    for bag in [
      "0", "0.0", "0.05", "-1", "12.55", "1000.1", "12,5", "big", "4 --at 3,1,right", "",
    ] {
      result = run_command("dip --spacing 500 --bag {bag}")
      expect result.exit_code == 2 and result.stdout == "" and result.stderr.contains("--bag")
    }

    expect run_command("--help").stdout.contains("\n  --bag LITERS ")
  })
}

test "asking for bags only adds their line, whatever the verdict and the other options"
    with scenarios {
  (limits, exit_code) = each(("--tolerance 9", 0), ("--cell 3", 1), ("--grind 0 --fill 0.5", 3))
  pins = each("", " --pins 500")
  with_tool(() => {
    options = "dip --spacing 500 --failures {limits}{pins}"
    plain = run_command("{options} --repaired plain")
    bagged = run_command("{options} --repaired bagged --bag 0.3")
    expect plain.exit_code == exit_code and bagged.exit_code == exit_code
    expect read_file("plain") is not none and read_file("bagged") == read_file("plain")
    expect bagged.stdout.lines().filter(line => not line.starts_with("Bags "))
      == plain.stdout.lines()
    expect bagged.stdout.contains("\nBags ") == (exit_code != 0)
  })
}

test "a trough that passes under a shortened bar comes with a warning" with scenarios {
  stdout = """
    Floor     9 rows by 9 columns, 700 mm apart
    Bar       2000 mm, over 3 points, or 3 on a diagonal
    Passes    a gap of up to 30 (3.0 mm)

       1         6
    1  . . . . . . . . .
    2  . . . . . . . . .
    3  . . . . . . . . .
    4  . . . . . . . . .
    5  . . . . . . . . .
    6  . . . . . . . . .
    7  . . . . . . . . .
    8  . . . . . . . . .
    9  . . . . . . . . .

    Each mark covers 700 mm square, and shows the deepest work in it.
     -2 grind up to 2 mm   +3 fill up to 3 mm   -- or ++ over 9 mm   . leave
     XX middle of a bar that still fails   ?? no bar reaches   ## no floor

    Check     0 of 224 placements fail, and the widest gap is 27 (2.7 mm)
    Short bar spans 1400 mm along rows and columns, and 1979 mm on a diagonal
    Verdict   The floor PASSES as it is. A full-length bar may find WIDER GAPS.

    """
  with_tool(() => {
    input = "431 243 108 27 0 27 108 243 431\n".repeat(9)
    expect run_command("- --spacing 700", input: input) == CommandResult { stdout }
  })
}

test "a bar that spans 95% of its length isn't short, and one a millimeter longer is"
    with scenarios {
  input = "# hall, #N/A cells cleared\n#\r\n" + """
    0 3 6 9 12 15 18 21
    2 5 8 11 14 17 20 23
    4 7 10 13 16 19 22 25
    6 9 12 15 18 21 24 27
      # 0 0 200 0 0 0 0 0
    8 11 14 17 20 23 26 29
    10 13 16 19 22 25 28 31
    12 15 18 21 24 27 30 33
    14 17 20 23 26 29 32 35
    """
  stdout = """
    Floor     8 rows by 8 columns, 190 mm apart
    Bar       1400 mm, over 8 points, or 6 on a diagonal
    Passes    a gap of up to 30 (3.0 mm)

       1
    1  . . . .
    3  . . . .
    5  . . . .
    7  . . . .

    Each mark covers 380 mm square, and shows the deepest work in it.
     -2 grind up to 2 mm   +3 fill up to 3 mm   -- or ++ over 9 mm   . leave
     XX middle of a bar that still fails   ?? no bar reaches   ## no floor

    Check     0 of 34 placements fail, and the widest gap is 0 (0.0 mm)
    Verdict   The floor PASSES as it is.

    """
  warned = """
    Floor     8 rows by 8 columns, 190 mm apart
    Bar       1401 mm, over 8 points, or 6 on a diagonal
    Passes    a gap of up to 30 (3.0 mm)

       1         6
    1  . . . . . . . .
    2  . . . . . . . .
    3  . . . . . . . .
    4  . . . . . . . .
    5  . . . . . . . .
    6  . . . . . . . .
    7  . . . . . . . .
    8  . . . . . . . .

    Each mark covers 190 mm square, and shows the deepest work in it.
     -2 grind up to 2 mm   +3 fill up to 3 mm   -- or ++ over 9 mm   . leave
     XX middle of a bar that still fails   ?? no bar reaches   ## no floor

    Check     0 of 34 placements fail, and the widest gap is 0 (0.0 mm)
    Short bar spans 1330 mm along rows and columns, and 1343 mm on a diagonal
    Verdict   The floor PASSES as it is. A full-length bar may find WIDER GAPS.

    """
  with_tool(() => {
    expect run_command("- --spacing 190 --bar 1400 --cell 2 --repaired new.txt", input: input)
      == CommandResult { stdout }
    expect run_command("new.txt --spacing 190 --bar 1401") == CommandResult { stdout: warned }
  })
}

// A flat square floor, with a square block of this height in its middle.
fn with_block(side: Size, block_side: Size, height: Int) -> Text {
  (flat, margin) = ("0 ".repeat(side) + "\n", (side - block_side) / 2)
  raised = "0 ".repeat(margin) + "{height} ".repeat(block_side) + "0 ".repeat(margin) + "\n"
  flat.repeat(margin) + raised.repeat(block_side) + flat.repeat(margin)
}

test "a block that 15 mm of filler mends is still mended with 30 mm" with scenarios {
  set_time_limit(120s)
  stdout = """
    Floor     33 rows by 33 columns, 250 mm apart
    Bar       2000 mm, over 9 points, or 6 on a diagonal
    Passes    a gap of up to 30 (3.0 mm)

        1         16        31
     1  . . . .+1+2+1 . . . .
     4  . .+3+5+6+6+6+5+3 . .
     7  .+3+6+9+++++++9+6+3 .
    10  .+5+9+++++++++++9+5 .
    13 +1+6+++++++++++++++6+1
    16 +2+6++++++ .+++++++6+2
    19 +1+6+++++++++++++++6+1
    22  .+5+9+++++++++++9+5 .
    25  .+3+6+9+++++++9+6+3 .
    28  . .+3+5+6+6+6+5+3 . .
    31  . . . .+1+2+1 . . . .

    Each mark covers 750 mm square, and shows the deepest work in it.
     -2 grind up to 2 mm   +3 fill up to 3 mm   -- or ++ over 9 mm   . leave
     XX middle of a bar that still fails   ?? no bar reaches   ## no floor
    Don't work whole squares to their marks: it can make the floor worse. Work to pins (--pins).

    Patch 1: rows 3 to 31, columns 3 to 31
      Failures  134, the worst at 12,16,down with gap 300 (30.0 mm)
      Grind     nothing
      Fill      680 points, up to 14.4 mm deep, 296.28 L
      Remaining none

    Check     134 of 3,218 placements fail, and the widest gap is 300 (30.0 mm)
    Grind     nothing (0.0 mm allowed)
    Fill      680 points, up to 14.4 mm deep (30.0 mm allowed)
    Filler    296.28 L, with nothing added for waste
    To marks  374.50 L, if filled to the plan's marks
    Recheck   0 of 3,218 placements fail, and the widest gap is 29 (2.9 mm)
    Short bar spans 2000 mm along rows and columns, and 1767 mm on a diagonal
    Verdict   The floor FAILS as it is. This repair is SUFFICIENT. A full-length bar may find WIDER GAPS.

    """
  with_tool(() => {
    expect run_command(
      "- --spacing 250 --grind 0 --fill 30 --cell 3",
      input: with_block(33, 3, 150),
    ) == CommandResult { exit_code: 1, stdout }
  })
}

test "pins that mend a nib at the default depths still do when more is allowed" with scenarios {
  (grind, fill) = each((20, 20), (30, 15))
  with_tool(() => {
    (options, input) = ("- --spacing 500 --pins 1000", with_block(13, 1, 60))
    usual = run_command("{options} --repaired usual", input: input)
    deeper = run_command("{options} --repaired deeper --grind {grind} --fill {fill}", input: input)
    stdout = usual.stdout
      .replace("(15.0 mm allowed)", "({fill}.0 mm allowed)")
      .replace("(5.0 mm allowed)", "({grind}.0 mm allowed)")
    expect deeper == CommandResult { exit_code: 1, stdout }
    expect read_file("deeper") == read_file("usual")
  })
}
