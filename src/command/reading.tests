// Scans that the command refuses, and what it says about them.
import server/scenarios { run_command }
import ../main { dip, refused, with_tool }

const expected_height =
  "expected x, or a whole number of tenths of a millimeter from -100000 to 100000"

test "a decimal comma doesn't make two points of one" with scenarios {
  with_tool(() => {
    expect run_command("- --spacing 500", input: "1,0 1,0 -3,2 1,0 1,0\n") == refused(
      "line 1 has commas between only some of its numbers. A height can't have one in it"
    )
  })
}

test "rows that end with a carriage return alone aren't joined into one" with scenarios {
  with_tool(() => {
    expect run_command("- --spacing 500", input: "0,0,0,0,0\r".repeat(5))
      == refused("line 1 has a carriage return inside it. Lines have to end with LF or CR LF")
  })
}

test "an empty cell between tabs doesn't shift a row" with scenarios {
  with_tool(() => {
    expect run_command("- --spacing 500", input: "0\t0\t0\t\t90\t90\t90\n")
      == refused("line 1, column 4: {expected_height}")
    expect run_command("- --spacing 500", input: "0\t0\t0\t0\t0\t\n\t0\t0\t0\t0\t0\n")
      == refused("line 2, column 1: {expected_height}")
  })
}

test "a row that starts with # is refused, and not dropped as a comment" with scenarios {
  commas = "0,0,0,0,0\n".repeat(2) + "#N/A,0,200,0,0\n" + "0,0,0,0,0\n".repeat(3)
  tabs = "# hall\n#\t0\t200\t0\t0\n" + "0\t0\t0\t0\t0\n".repeat(5)
  with_tool(() => {
    for (input, line) in [(commas, 3), (tabs, 2), ("#kitchen\n{dip}", 1)] {
      expect run_command("- --spacing 500", input: input)
        == refused("line {line}, column 1: {expected_height}")
    }
  })
}
