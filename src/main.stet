// The command line, the files and the exit codes.
import cli
import cores
import io
import system
import ./bar
import ./depths { Depths, default_fill, default_grind }
import ./floor { Floor }
import ./pin_spacing { PinSpacing }
import ./placement { Placement, Reach }
import ./plan
import ./repair { Repair, Verdict }
import ./report
import ./saved_text { is_same_floor, text_of }
import ./scan_file
import ./scan_guard
import ./survey { Standard, fails_at, passes_everywhere }
import ./units { BagSize, Depth, Length, Tenths }

type Millimeters = Tenths where 0 <= it <= 1000
type CellSize = Int where 1 <= it <= 1_000_000

// Slides a straightedge over a scanned floor, and marks where to grind or fill.
//
// SCAN has a line for each row of points. A point is a height in whole tenths of a millimeter, or x
// where there's no floor.
data Options {
  scan: cli.FileOrDash,
  spacing: Length,  // millimeters between neighboring points
  bar: Length = 2000,  // the bar's length in millimeters
  tolerance: Millimeters = 3,  // the widest gap that passes
  grind: Millimeters = default_grind,  // the deepest that any point may be ground
  fill: Millimeters = default_fill,  // the deepest that any point may be filled
  pins: PinSpacing?,  // repair by depths at a grid of pins, this many millimeters apart
  bag: BagSize?,  // count the bags of filler to buy, if each makes this many liters
  cell: CellSize?,  // points along the side of each mark on the plan
  repaired: cli.File?,  // save the repaired floor as a scan
  failures: Bool,  // list every failing position and its gap
  at: Placement?,  // only show the plain check of one position, such as 3,12,down-left
}
  where at is none or (repaired is none and not failures),
    "--at checks one position, so it takes neither --repaired nor --failures",
    at is none or pins is none, "--at checks one position, so it doesn't take --pins",
    at is none or bag is none, "--at checks one position, so it doesn't take --bag"

Options is cli.Cli {
  scan as "SCAN",
  spacing as "--spacing MM",
  bar as "--bar MM",
  tolerance as "--tolerance MM",
  grind as "--grind MM",
  fill as "--fill MM",
  pins as "--pins MM",
  bag as "--bag LITERS",
  cell as "--cell POINTS",
  at as "--at POSITION"
}

table exit_code(verdict: Verdict) -> u8 {
  :passes       => 0
  :sufficient   => 1
  :insufficient => 3
}

// A reason that there's no verdict, in words for the user.
type Refusal { message: Text }

const refusal_exit_code: u8 = 2

fn refuse(message: Text) -> Refusal { Refusal { message } }

fn Options.pin_step(self) -> Size? {
  pins = try @pins
  pins.step(@spacing) else fail refuse("--pins {pin_spacing.requirement}")
}

fn read_floor(options: Options) -> Floor {
  scan_guard.read_floor(options.scan.path(), options.repaired?.path()) catch e {
    fail match e {
      io.Error(failure) => refuse("{failure}")
      scan_file.ScanError(mistake) => refuse(mistake.message())
      scan_guard.Clash(clash) => refuse(clash.message)
    }
  }
}

fn save_repaired(floor: Floor, options: Options) {
  file = options.repaired else return
  io.save_or_print(file.path(), add => scan_file.write(floor, add)) catch e { fail refuse("{e}") }
}

fn print(text: Str) {
  io.with_stdout(add => add(text)) catch e { fail refuse("the output is incomplete: {e}") }
}

// Returns true if the gap passes.
fn check_one(placement: Placement, floor: Floor, standard: Standard) -> Bool {
  claim if succeeds {
    result == not fails_at(placement.position(), floor, standard)
  }

  claim before report.working(shown, _, rest) {
    shown == placement and rest.gap == placement.position().gap(floor, standard.reach)
  }

  profile = placement.profile(floor, standard.reach)
    else fail refuse("the bar doesn't fit on the floor at {placement}")
  rest = bar.lay(profile)
  print(report.working(placement, profile, rest))
  rest.gap <= standard.tolerance
}

// Each gives the text that it has to print, which for saving is none.
type Chore = save | describe

// Saving mostly waits for the disk, so the report is written meanwhile. It isn't printed yet.
fn save_and_describe(
  floor: Floor,
  proposal: Repair,
  request: report.Request,
  options: Options,
) -> Text {
  proved require proposal.is_true(floor, request.standard)
  claim before save_repaired(saved, _) { saved == proposal.floor.value }
  claim before report.full(scanned, shown, asked) {
    scanned == floor and shown == proposal and asked == request
  }

  if options.repaired is none { return report.full(floor, proposal, request) }
  outputs = cores.map(Chore.all, chore => match chore {
    :save => {
      save_repaired(proposal.floor, options)
      ""
    }
    :describe => report.full(floor, proposal, request)
  })

  outputs.join("")
}

fn check_floor(
  floor: Frozen<Floor>,
  standard: Standard,
  pin_step: Size?,
  options: Options,
) -> Verdict {
  proved require pin_step == options.pins.map(pins => pins.millimeters / options.spacing)
  claim if succeeds { (result == :passes) == passes_everywhere(floor, standard) }

  // What's saved and what's reported are one floor, which is within the depths that were asked for.
  claim before repair.propose(scanned, held_to, depths, step) {
    scanned == floor
      and held_to == standard
      and depths.grind == options.grind.units
      and depths.fill == options.fill.units
      and step == options.pins.map(pins => pins.millimeters / options.spacing)
  }

  claim repair.propose.calls.size <= 1
  claim before save_repaired(saved, _) {
    any repair.propose returned proposal { saved == proposal.floor.value }
  }

  claim before report.full(scanned, shown, asked) {
    (any repair.propose returned proposal { shown == proposal })
      and scanned == floor.value
      and asked.spacing == options.spacing
      and asked.bag == options.bag
  }

  claim if succeeds {
    any repair.propose returned proposal { result == proposal.verdict() }
  }

  depths = Depths { grind: Depth(options.grind.units), fill: Depth(options.fill.units) }
  proposal = repair.propose(floor, standard, depths, pin_step)
  if proposal.check.placements == 0 { fail refuse("the bar doesn't fit anywhere on this floor") }

  cell_size = options.cell else plan.default_cell_size(floor)
  request = report.Request {
    spacing: options.spacing,
    bar: options.bar,
    standard,
    depths,
    cell_size,
    bag: options.bag,
  }

  print(save_and_describe(floor, proposal, request, options))
  if options.failures { print(report.failure_list(floor, proposal, standard)) }
  proposal.verdict()
}

spec fn is_asked_for(standard: Standard, options: Options) -> Bool {
  Reach.of(options.bar, options.spacing) == standard.reach
    and standard.tolerance == options.tolerance.units
}

fn run(options: Options) -> u8 {
  // The floor that's checked is the one that was read, under the bar that was asked for.
  claim before check_floor(floor, standard, _, _) {
    (any read_floor returned scanned { floor.value == scanned }) and is_asked_for(standard, options)
  }

  claim before check_one(_, floor, standard) {
    (any read_floor returned scanned { floor == scanned }) and is_asked_for(standard, options)
  }

  // Nothing is saved until the guard has let that scan and that output through.
  claim before check_floor(_, _, _, asked) {
    any scan_guard.read_floor(scan, output) returned _ {
      scan == asked.scan.path() and output == asked.repaired?.path()
    }
  }

  reach = Reach.of(options.bar, options.spacing)
    else fail refuse("--bar has to be from 2.83 to {units.max_span} times --spacing")
  pin_step = options.pin_step()
  floor = read_floor(options)
  standard = Standard { reach, tolerance: options.tolerance.units }
  if options.at is some(placement) {
    return if check_one(placement, floor, standard) { 0 } else { 1 }
  }

  exit_code(check_floor(Frozen.of(floor), standard, pin_step, options))
}

fn main() -> u8 {
  options = cli.read<Options>("straightedge") catch e { return cli.report(e) }
  run(options) catch refusal {
    io.report(refusal_exit_code, "straightedge: {system.unquoted_line(refusal.message)}")
  }
}
