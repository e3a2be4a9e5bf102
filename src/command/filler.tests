// The filler to buy, in liters and in bags.
import server/scenarios { CommandResult, read_file, run_command }
import ../main { kitchen, with_tool }
import ./wording { heading, key, short_bar, whole_squares, wider_gaps, with_bags }

// Three points at +4 and one at +3 make `To marks` 3.75 L, where the exact heights take 2.20 L.
test "each filled point is bought for at the deepest mark in its square" with scenarios {
  input = """
    0 0 0 0 0 0 0 0
    0 0 0 0 0 0 0 0
    0 0 -52 -38 0 0 0 0
    0 0 -36 0 0 0 0 0
    0 0 0 0 -33 0 0 0
    0 0 0 0 0 0 0 0
    0 0 0 0 0 0 0 0
    0 0 0 0 0 0 0 0
    """
  stdout = """
    {heading("8 rows by 8 columns")}

       1
    1  . . . .
    3  .+4 . .
    5  . .+3 .
    7  . . . .

    {key(1000)}
    {whole_squares}

    Patch 1: rows 2 to 6, columns 2 to 6
      Failures  41, the worst at 3,3,down-right with gap 85 (8.5 mm)
      Grind     nothing
      Fill      4 points, up to 3.5 mm deep, 2.20 L
      Remaining none

    Check     41 of 136 placements fail, and the widest gap is 85 (8.5 mm)
    Grind     nothing (0.0 mm allowed)
    Fill      4 points, up to 3.5 mm deep (15.0 mm allowed)
    Filler    2.20 L, with nothing added for waste
    To marks  3.75 L, if filled to the plan's marks
    Recheck   0 of 136 placements fail, and the widest gap is 27 (2.7 mm)
    {short_bar}
    Verdict   The floor FAILS as it is. This repair is SUFFICIENT. {wider_gaps}

    """
  with_tool(() => {
    expect run_command("- --spacing 500 --grind 0 --cell 2", input: input)
      == CommandResult { exit_code: 1, stdout }
    expect run_command("- --spacing 500 --grind 0 --cell 2 --bag 12.5", input: input)
      == CommandResult {
        exit_code: 1,
        stdout: with_bags(stdout, "1 to buy, of 12.5 L each", "Recheck"),
      }
  })
}

// `To marks` is 1.50 L, which is three bags of 0.5 L with nothing over.
test "a repair that takes exactly three bags needs three" with scenarios {
  input = """
    0 0 0 0 0
    0 0 0 0 0
    0 0 -90 0 0
    0 0 0 0 0
    0 0 0 0 0
    """
  stdout = """
    {heading("5 rows by 5 columns")}

       1
    1  . . . . .
    2  . . . . .
    3  . .+6 . .
    4  . . . . .
    5  . . . . .

    {key(500)}

    Patch 1: rows 2 to 4, columns 2 to 4
      Failures  8, the worst at 1,3,down with gap 90 (9.0 mm)
      Grind     nothing
      Fill      1 point, up to 6.0 mm deep, 1.50 L
      Remaining none
      Pins      1 to set, at mm down and across
              500 1000 1500
         500    .    .    .
        1000    .   +6    .
        1500    .    .    .

    Check     8 of 28 placements fail, and the widest gap is 90 (9.0 mm)
    Grind     nothing (0.0 mm allowed)
    Fill      1 point, up to 6.0 mm deep (6.0 mm allowed)
    Filler    1.50 L, with nothing added for waste
    To marks  1.50 L, if filled to the plan's marks
    Bags      3 to buy, of 0.5 L each
    Pins      1 to set, 500 mm apart
    Recheck   0 of 28 placements fail, and the widest gap is 30 (3.0 mm)
    {short_bar}
    Verdict   The floor FAILS as it is. This repair is SUFFICIENT. {wider_gaps}

    """
  with_tool(() => {
    expect run_command("- --spacing 500 --grind 0 --fill 6 --pins 500 --bag 0.5", input: input)
      == CommandResult { exit_code: 1, stdout }
  })
}

test "the bags don't run out if the kitchen is filled to its marks, with or without pins"
    with scenarios {
  // The exact heights take 1.72 L and 5.06 L, and the marks take 3.60 L and 7.76 L.
  (pins, count) = each(("", 2), (" --pins 600", 4))
  with_tool(() => {
    expect run_command("- --spacing 200 --bag 2{pins}", input: kitchen.utf8_lossy()).stdout
      .contains("\nBags      {count} to buy, of 2.0 L each\n")
  })
}

test "a count of bags has commas, and their size has none" with scenarios {
  with_tool(() => {
    // One point of 625 square meters is filled to a mark of 2 mm, which takes 1,250 L.
    options = "dip --spacing 25000 --bar 100000 --grind 0 --fill 1.2"
    expect run_command("{options} --bag 0.1").stdout
      .contains("\nBags      12,500 to buy, of 0.1 L each\n")
    expect run_command("{options} --bag 1000").stdout
      .contains("\nBags      2 to buy, of 1000.0 L each\n")
  })
}

test "asking for bags only adds their line, whatever the verdict and the other options"
    with scenarios {
  (limits, exit_code) = each(("--tolerance 9", 0), ("--cell 3", 1), ("--grind 0 --fill 0.5", 3))
  pins = each("", " --pins 500")
  with_tool(() => {
    options = "dip --spacing 500 --failures {limits}{pins}"
    plain = run_command("{options} --repaired plain")
    bagged = run_command("{options} --repaired bagged --bag 0.3")
    expect plain.exit_code == exit_code and bagged.exit_code == exit_code
    expect read_file("plain") is not none and read_file("bagged") == read_file("plain")
    expect bagged.stdout.lines().filter(line => not line.starts_with("Bags "))
      == plain.stdout.lines()
    expect bagged.stdout.contains("\nBags ") == (exit_code != 0)
  })
}

test "a bag that's out of range or too finely given is refused, and so is one with --at"
    with scenarios {
  with_tool(() => {
    for bag in [
      "0", "0.0", "0.05", "-1", "12.55", "1000.1", "12,5", "big", "4 --at 3,1,right", "",
    ] {
      result = run_command("dip --spacing 500 --bag {bag}")
      expect result.exit_code == 2 and result.stdout == "" and result.stderr.contains("--bag")
    }

    expect run_command("--help").stdout.contains("\n  --bag LITERS ")
  })
}
