// The plan's marks, and the cautions under its key.
import server/scenarios { run_command }
import ../main { with_tool }
import ./wording { whole_squares }

test "a mark that's rounded up past an allowed depth comes with that depth" with scenarios {
  with_tool(() => {
    input = "0 0 40 0 0\n"
    stdout = run_command("- --spacing 500 --grind 2.1 --fill 0.4", input: input).stdout
    expect stdout.contains("Don't grind deeper than the 2.1 mm allowed.\n")
    expect stdout.contains("Don't fill deeper than the 0.4 mm allowed.\n")
    for depths in ["--grind 2 --fill 1", "--grind 20.5 --fill 20.5"] {
      expect not run_command("- --spacing 500 {depths}", input: input).stdout
        .contains("rounded up.")
    }
  })
}

test "a plan of whole squares warns against working them, even if --cell isn't given"
    with scenarios {
  pins = each("", " --pins 500")
  with_tool(() => {
    input = "0 0 -42{" 0".repeat(46)}\n"
    stdout = run_command("- --spacing 500 --grind 0 --fill 2{pins}", input: input).stdout
    expect stdout.contains("\nEach mark covers 1000 mm square")
    expect stdout.contains(" ? bars reach in only one direction\n{whole_squares}\n\n")
    expect run_command("dip --spacing 500 --grind 0 --fill 1.5 --cell 2").stdout
      .contains("## no floor\n{whole_squares}\nThe marks are rounded up.")
  })
}
