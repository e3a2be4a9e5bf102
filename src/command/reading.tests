// The scans that the command takes, and what it says about those that it refuses.
import server/scenarios { CommandResult, run_command }
import ../main { dip, refused, with_tool }
import ./wording { key, short_bar, wider_gaps }

const expected_height =
  "expected x, or a whole number of tenths of a millimeter from -100000 to 100000"

// The dip's gap is just the tolerance, so the floor passes.
test "a scan with tabs and CR LF is read from standard input" with scenarios {
  stdout = """
    Floor     5 rows by 5 columns, 500 mm apart
    Bar       2000 mm, over 5 points, or 3 on a diagonal
    Passes    a gap of up to 42 (4.2 mm)

       1
    1  . . . . .
    2  . . . . .
    3  . . . . .
    4  . . . . .
    5  . . . .##

    {key(500)}

    Check     0 of 25 placements fail, and the widest gap is 42 (4.2 mm)
    {short_bar}
    Verdict   The floor PASSES as it is. {wider_gaps}

    """
  with_tool(() => {
    input = "{dip}\n".replace(" ", "\t").replace("\n", "\r\n")
    expect run_command("- --spacing 500 --tolerance 4.2", input: input) == CommandResult { stdout }
  })
}

test "a refusal's line number counts comments and blank lines" with scenarios {
  with_tool(() => {
    expect run_command("- --spacing 500", input: "# hall\n0 0 0 0 0\n\n0 0 0 0\n")
      == refused("line 4 has 4 points, but the first row has 5")
  })
}

test "a decimal comma doesn't make two points of one" with scenarios {
  with_tool(() => {
    expect run_command("- --spacing 500", input: "1,0 1,0 -3,2 1,0 1,0\n") == refused(
      "line 1 has commas between only some of its numbers. A height can't have one in it"
    )
  })
}

test "rows that end with a carriage return alone aren't joined into one" with scenarios {
  with_tool(() => {
    expect run_command("- --spacing 500", input: "0,0,0,0,0\r".repeat(5))
      == refused("line 1 has a carriage return inside it. Lines have to end with LF or CR LF")
  })
}

test "an empty cell between tabs doesn't shift a row" with scenarios {
  with_tool(() => {
    expect run_command("- --spacing 500", input: "0\t0\t0\t\t90\t90\t90\n")
      == refused("line 1, column 4: {expected_height}")
    expect run_command("- --spacing 500", input: "0\t0\t0\t0\t0\t\n\t0\t0\t0\t0\t0\n")
      == refused("line 2, column 1: {expected_height}")
  })
}

test "a row that starts with # is refused, and not dropped as a comment" with scenarios {
  commas = "0,0,0,0,0\n".repeat(2) + "#N/A,0,200,0,0\n" + "0,0,0,0,0\n".repeat(3)
  tabs = "# hall\n#\t0\t200\t0\t0\n" + "0\t0\t0\t0\t0\n".repeat(5)
  with_tool(() => {
    for (input, line) in [(commas, 3), (tabs, 2), ("#kitchen\n{dip}", 1)] {
      expect run_command("- --spacing 500", input: input)
        == refused("line {line}, column 1: {expected_height}")
    }
  })
}

test "a header row is floor, a blank line is no wall, and 18,5 among commas is two points"
    with scenarios {
  with_tool(() => {
    for (input, size) in [
      ("1 2 3 4 5\n0 0 0 0 0\n", "2 rows by 5 columns"),
      ("0 0 0 0 0\n\n0 0 0 0 0\n", "2 rows by 5 columns"),
      ("18,5,18,5,18,5\n", "1 row by 6 columns"),
    ] {
      expect run_command("- --spacing 500", input: input).stdout.starts_with("Floor     {size},")
    }
  })
}
