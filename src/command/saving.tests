// `--repaired`. test/scan_is_kept.sh tries real links and pipes.
import server/scenarios { CommandResult, read_file, run_command }
import ../main { dip, refused, with_tool }

test "a sufficient repair is saved as a scan that passes" with scenarios {
  with_tool(() => {
    result = run_command("dip --spacing 500 --repaired mended")
    expect result.exit_code == 1 and result.stdout.contains("is SUFFICIENT")
    again = run_command("mended --spacing 500")
    expect again.exit_code == 0 and again.stdout.contains("PASSES")
  })
}

test "the scan is never saved over, and a failed save gets no verdict" with scenarios {
  with_tool(() => {
    expect run_command("dip --spacing 500 --repaired ./dip")
      == refused("--repaired names the scan itself")
    expect read_file("dip") == dip
    expect run_command("dip --spacing 500 --repaired no/folder")
      is CommandResult { exit_code: 2, stdout: "", .. }
    expect run_command("dip --spacing 500 --repaired out --at 3,1,right").exit_code == 2
  })
}

test "a scan that's piped in is never saved over" with scenarios {
  with_tool(() => {
    expect run_command("- --spacing 500 --repaired dip", input: dip)
      == refused("--repaired won't replace a file when the scan is piped in")
    expect read_file("dip") == dip
    expect run_command("dip --spacing 500 --at 3,1,right").stdout.contains("Gap         42 (")
  })
}
