// Flat floors with stones that can't be mended, wherever they lie.
import server/scenarios { CommandResult, run_command, write_file }
import ../main { with_tool }
import ./wording { heading, key, short_bar, wider_gaps }

fn scan_of(rows: Size, columns: Size, point: fn(Int, Int) -> Text) -> Text {
  var scan = ""
  for row in 1..=rows {
    scan.add(List.filled_by(columns, at => point(row, at + 1)).join(" ") + "\n")
  }

  scan
}

fn with_stone(rows: Size, columns: Size, stone: (Int, Int)) -> Text {
  scan_of(rows, columns, (row, column) => if (row, column) == stone { "400" } else { "0" })
}

// The lines of a stone's patch, below its bounds.
fn left_alone(worst: Str) -> Text {
  "  Failures  16, the worst at {worst}\n  Grind     nothing\n  Fill      nothing\n"
    + "  Remaining 16, the worst at {worst}"
}

// The end of a report that gives no work. `extra` is any lines that options add above the recheck.
fn totals(failing: Str, widest: Str, extra: Str = "") -> Text {
  """
    Check     {failing} placements fail, and the widest gap is {widest}
    Grind     nothing (5.0 mm allowed)
    Fill      nothing (15.0 mm allowed)
    Filler    0.00 L, with nothing added for waste
    {extra}Recheck   {failing} placements fail, and the widest gap is {widest}
    {short_bar}
    Verdict   The floor FAILS, and STILL FAILS after this repair. No passing one was found. {wider_gaps}

    """
}

test "a stone in the middle of a room gets no work, no pins and no bags" with scenarios {
  (options, extra) = each(
    ("", ""),
    (
      " --pins 1000 --bag 12.5",
      "Bags      0 to buy, of 12.5 L each\nPins      0 to set, 1000 mm apart\n",
    ),
  )
  stdout = """
    {heading("9 rows by 9 columns")}

       1         6
    1  . . . . . . . . .
    2  . . . . . . . . .
    3  . . . .XX . . . .
    4  . . .XXXXXX . . .
    5  . .XXXXXXXXXX . .
    6  . . .XXXXXX . . .
    7  . . . .XX . . . .
    8  . . . . . . . . .
    9  . . . . . . . . .

    {key(500)}

    Patch 1: rows 3 to 7, columns 3 to 7
    {left_alone("3,5,down with gap 800 (80.0 mm)")}

    {totals("16 of 188", "800 (80.0 mm)", extra)}
    """
  with_tool(() => {
    write_file("scan.txt", with_stone(9, 9, (5, 5)))
    expect run_command("scan.txt --spacing 500{options}") == CommandResult { exit_code: 3, stdout }
  })
}

test "a stone's patch is whole where it lies across two slices of rows" with scenarios {
  stdout = """
    {heading("70 rows by 9 columns")}

        1
     1  . .
     6  . .
    11  . .
    16  . .
    21  . .
    26  . .
    31 XXXX
    36  . .
    41  . .
    46  . .
    51  . .
    56  . .
    61  . .
    66  . .

    {key(2500)}

    Patch 1: rows 31 to 35, columns 3 to 7
    {left_alone("31,5,down with gap 800 (80.0 mm)")}

    {totals("16 of 1,896", "800 (80.0 mm)")}
    """
  with_tool(() => {
    write_file("scan.txt", with_stone(70, 9, (33, 5)))
    expect run_command("scan.txt --spacing 500 --cell 5") == CommandResult { exit_code: 3, stdout }
  })
}

test "a stone's patch is whole where it lies across two words of columns" with scenarios {
  stdout = """
    {heading("9 rows by 70 columns")}

        1         26        51
     1  . . . . . . . . . . . .XXXX
     6  . . . . . . . . . . . .XXXX

    {key(2500)}

    Patch 1: rows 3 to 7, columns 63 to 67
    {left_alone("3,65,down with gap 800 (80.0 mm)")}

    {totals("16 of 1,896", "800 (80.0 mm)")}
    """
  with_tool(() => {
    expect run_command("- --spacing 500 --cell 5", input: with_stone(9, 70, (5, 65)))
      == CommandResult { exit_code: 3, stdout }
  })
}

test "stones in two rooms are two patches, the taller first" with scenarios {
  scan = scan_of(9, 19, (row, column) => match (row, column) {
    (_, 10) => "x"
    (5, 5) => "400"
    (5, 15) => "600"
    else => "0"
  })

  stdout = """
    {heading("9 rows by 19 columns")}

       1         6         11        16
    1  . . . . . . . . .## . . . . . . . . .
    2  . . . . . . . . .## . . . . . . . . .
    3  . . . .XX . . . .## . . . .XX . . . .
    4  . . .XXXXXX . . .## . . .XXXXXX . . .
    5  . .XXXXXXXXXX . .## . .XXXXXXXXXX . .
    6  . . .XXXXXX . . .## . . .XXXXXX . . .
    7  . . . .XX . . . .## . . . .XX . . . .
    8  . . . . . . . . .## . . . . . . . . .
    9  . . . . . . . . .## . . . . . . . . .

    {key(500)}

    Patch 1: rows 3 to 7, columns 13 to 17
    {left_alone("3,15,down with gap 1200 (120.0 mm)")}

    Patch 2: rows 3 to 7, columns 3 to 7
    {left_alone("3,5,down with gap 800 (80.0 mm)")}

    {totals("32 of 376", "1200 (120.0 mm)")}
    """
  with_tool(() => {
    write_file("scan.txt", scan)
    expect run_command("scan.txt --spacing 500") == CommandResult { exit_code: 3, stdout }
  })
}
