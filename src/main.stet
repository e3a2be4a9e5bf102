// The command line, the files and the exit codes.
import cli
import io
import system
import ./bar
import ./floor { Floor }
import ./patches
import ./placement { Placement, Reach }
import ./repair { Depths }
import ./report
import ./scan_file
import ./survey { Standard }
import ./units { Depth, Length }
import ./work

type Tenths = Decimal(1)
type Millimeters = Tenths where 0 <= it <= 1000

// Slides a straightedge over a scanned floor, and marks where to grind or fill.
//
// SCAN has a line for each row of points. A point is a height in whole tenths of a millimeter, or x
// where there's no floor.
data Options {
  scan: cli.FileOrDash,
  spacing: Length,             // millimeters between neighboring points
  bar: Length = 2000,          // the bar's length in millimeters
  tolerance: Millimeters = 3,  // the widest gap that passes
  grind: Millimeters = 5,      // the deepest that any point may be ground
  fill: Millimeters = 15,      // the deepest that any point may be filled
  repaired: cli.File?,         // save the repaired floor as a scan
  failures: Bool,              // list every failing position and its gap
  at: Placement?,              // only show the plain check of one position, such as 3,12,down-left
}
  where at is none or (repaired is none and not failures),
    "--at checks one position, so it takes neither --repaired nor --failures"

Options is cli.Cli {
  scan as "SCAN",
  spacing as "--spacing MM",
  bar as "--bar MM",
  tolerance as "--tolerance MM",
  grind as "--grind MM",
  fill as "--fill MM",
  at as "--at POSITION"
}

table Outcome | exit_code: u8 {
  passed      | 0
  failed      | 1
  unrepaired  | 3
}

// A reason that there's no verdict, in words for the user.
type Refusal { message: Text }

const refusal_exit_code: u8 = 2

fn refuse(message: Text) -> Refusal { Refusal { message } }

fn read_floor(scan: cli.FileOrDash) -> Floor {
  text = io.reader_or_stdin(scan.path()).read_all() catch e { fail refuse("{e}") }
  scan_file.parse(text) catch e { fail refuse(e.message()) }
}

fn save_repaired(floor: Floor, options: Options) {
  file = options.repaired else return
  io.save_or_print(file.path(), add => add(scan_file.format(floor))) catch e { fail refuse("{e}") }
}

// The scan is the only record of the floor as it is, so it mustn't be saved over.
fn would_replace_scan(options: Options) -> Bool {
  (some(scan), some(output)) = (options.scan.path(), options.repaired) else return false
  io.is_same_file(scan, output.path()) catch e { fail refuse("{e}") }
}

fn print(text: Str) {
  io.with_stdout(add => add(text)) catch e { fail refuse("the output is incomplete: {e}") }
}

fn check_one(placement: Placement, floor: Floor, standard: Standard) -> Outcome {
  profile = placement.profile(floor, standard.reach)
    else fail refuse("the bar doesn't fit on the floor at {placement}")
  rest = bar.lay(profile)
  print(report.working(placement, profile, rest))
  if rest.gap <= standard.tolerance { :passed } else { :failed }
}

fn check_floor(floor: Floor, standard: Standard, options: Options) -> Outcome {
  found = survey.whole_floor(floor, standard)
  if found.placements == 0 { fail refuse("the bar doesn't fit anywhere on this floor") }

  var text = report.heading(floor, options.spacing, options.bar, standard)
  text.add("Check     {report.summary(found)}\n")
  if found.passes() {
    save_repaired(floor, options)
    print(text + report.pass_verdict)
    return :passed
  }

  depths = Depths { grind: Depth(options.grind.units), fill: Depth(options.fill.units) }
  proposal = repair.propose(floor, found, standard, depths)
  for index, patch in patches.group(floor, found, proposal) {
    text.add("\n{report.patch_text(index + 1, patch, floor, options.spacing)}")
  }

  text.add("\n")
  text.add(
    report.repair_summary(proposal, work.between(floor, proposal.floor), depths, options.spacing)
  )
  if options.failures {
    text.add("\n")
    for failure in found.failures { text.add(report.failure_line("fails", failure, floor)) }
    for failure in proposal.recheck.failures {
      text.add(report.failure_line("remains", failure, floor))
    }
  }

  save_repaired(proposal.floor, options)
  print(text)
  if proposal.is_sufficient() { :failed } else { :unrepaired }
}

fn run(options: Options) -> Outcome {
  reach = Reach.of(options.bar, options.spacing)
    else fail refuse("--bar has to be from 2.83 to {units.max_span} times --spacing")
  if would_replace_scan(options) { fail refuse("--repaired names the scan itself") }
  floor = read_floor(options.scan)
  standard = Standard { reach, tolerance: options.tolerance.units }
  if options.at is some(placement) { return check_one(placement, floor, standard) }
  check_floor(floor, standard, options)
}

fn main() -> u8 {
  options = cli.read<Options>("straightedge") catch e { return cli.report(e) }
  outcome = run(options) catch refusal {
    return io.report(refusal_exit_code, "straightedge: {system.unquoted_line(refusal.message)}")
  }

  outcome.exit_code
}
