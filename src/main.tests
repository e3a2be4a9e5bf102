// Runs the real main on a simulated machine. The tests in command/ do too, with a file for each
// subject, and they share these helpers.
import server/scenarios { CommandResult, run_command }

pub const dip = """
  0 0 0 0 0
  0 0 0 0 0
  0 0 -42 0 0
  0 0 0 0 0
  0 0 0 0 x
  """

pub const kitchen: [u8] = embed "../examples/kitchen.txt"

pub fn with_tool(scene: fn()) {
  scenarios.run(main, autostart: false, files: [("dip", dip)], scene)
}

pub fn refused(message: Str) -> CommandResult {
  CommandResult { exit_code: 2, stderr: "straightedge: {message}\n" }
}

test "bad input gets no verdict" with scenarios {
  with_tool(() => {
    expect run_command("gone --spacing 500") == refused("\"gone\": no such file or folder")
    expect run_command("- --spacing 500", input: "1 2\n3\n")
      == refused("line 2 has 1 point, but the first row has 2")
    expect run_command("dip --spacing 50") == refused("the bar doesn't fit anywhere on this floor")
    expect run_command("dip --spacing 1000")
      == refused("--bar has to be from 2.83 to 4000 times --spacing")
    for options in ["", "--spacing 0", "--spacing 500 --tolerance -1", "--spacing 500 --at 1,1"] {
      expect run_command("dip {options}") is CommandResult { exit_code: 2, stdout: "", .. }
    }
  })
}
