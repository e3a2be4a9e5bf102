// Proposes grinding and filling, and then rechecks the floor that would result.
//
// The search is a heuristic, so nothing relies on it. The verdict comes from a fresh survey.
//
// `propose` chooses the depths to try. At each, `mend_at_depths` chooses the patches to leave
// alone. For each such choice, `search_once` looks for a floor that passes everywhere else.
import ./depths { Depths }
import ./draft { Job }
import ./floor { Floor, Plane }
import ./layout { Layout }
import ./pin_search
import ./pins { Grid, Pins, are_allowed }
import ./placement { Position }
import ./resurvey
import ./search
import ./survey { Run, Standard, Survey, fails_at, passes_everywhere }
import ./task { Task }
import ./triage { Triage }

// Only heights differ, and none by more than the depths allow.
pub spec fn is_within(repaired: Floor, scanned: Floor, depths: Depths) -> Bool {
  repaired.rows == scanned.rows
    and repaired.columns == scanned.columns
    and repaired.outline == scanned.outline
    and repaired.heights.size == scanned.heights.size
    and every point in 0..scanned.heights.size {
      -depths.grind <= repaired.heights[point] - scanned.heights[point] <= depths.fill
    }
}

// No placement that passed fails afterward.
pub spec fn does_no_harm(repaired: Floor, scanned: Floor, standard: Standard) -> Bool {
  every position: Position {
    if fails_at(position, repaired, standard) { fails_at(position, scanned, standard) }
  }
}

// They're within the depths, they reach through no wall, and they give just this floor.
pub spec fn are_sound(pins: Pins, repaired: Floor, scanned: Floor, depths: Depths) -> Bool {
  are_allowed(pins.depths, depths)
    and pins.grid.keeps_to_rooms(scanned)
    and pins.grid.gives(repaired, scanned, pins.depths)
}

pub type Repair {
  pub readonly check: Survey,         // of the floor as it was scanned
  pub readonly floor: Frozen<Floor>,  // which is the scan itself if that passes
  pub readonly recheck: Survey,
  // What gives the floor, if pins were asked for and the scan fails.
  pub readonly pins: Pins? = none,
}

// Both of its surveys are what the plain check would find, on floors of one size.
pub spec fn Repair.is_true(self, scanned: Floor, standard: Standard) -> Bool {
  opaque
  @floor.columns == scanned.columns
    and @check.is_true(scanned, standard)
    and @recheck.is_true(@floor, standard)
}

pub type Verdict = passes | sufficient | insufficient

pub fn Repair.verdict(self) -> Verdict {
  if @check.passes() { :passes } else if @recheck.passes() { :sufficient } else { :insufficient }
}

// A floor that passes is left as it is, and so is each patch that can't be mended whole. With
// `pin_step`, the repair is feathered between pins that are so many points apart.
pub fn propose(
  scanned: Frozen<Floor>,
  standard: Standard,
  depths: Depths,
  pin_step: Size? = none,
) -> Repair {
  claim is_within(result.floor, scanned, depths)
  claim result.is_true(scanned, standard)
  claim does_no_harm(result.floor, scanned, standard)
  claim (result.pins is not none) == (pin_step is not none and result.verdict() != :passes)
  claim if result.pins is some(pins) {
    pins.grid.step == pin_step and are_sound(pins, result.floor, scanned, depths)
  }

  claim (result.verdict() == :passes) == passes_everywhere(scanned, standard)
  claim (result.verdict() != :insufficient) == passes_everywhere(result.floor, standard)
  claim result.check == survey.whole_floor(scanned, standard)
  claim result.recheck == survey.whole_floor(result.floor, standard)

  repair = mend_at_depths(scanned, standard, depths, pin_step)
  less = depths.cut_to_defaults()
  if repair.recheck.passes() or less == depths { return repair }

  // More depth can lead the search astray, so it may still find a repair within the defaults.
  shallower = mend_at_depths(scanned, standard, less, pin_step)
  if shallower.recheck.passes() { shallower } else { repair }
}

// Mends as many patches as the search can, at one choice of depths.
fn mend_at_depths(
  scanned: Frozen<Floor>,
  standard: Standard,
  depths: Depths,
  pin_step: Size?,
) -> Repair {
  claim is_within(result.floor, scanned, depths)
  claim result.is_true(scanned, standard)
  claim does_no_harm(result.floor, scanned, standard)
  claim (result.pins is not none) == (pin_step is not none and result.verdict() != :passes)
  claim if result.pins is some(pins) {
    pins.grid.step == pin_step and are_sound(pins, result.floor, scanned, depths)
  }

  claim if result.check.passes() { result.recheck.passes() }
  claim result.check == survey.whole_floor(scanned, standard)
  claim result.recheck == survey.whole_floor(result.floor, standard)

  layout = Layout.of(scanned, standard.reach)
  check = survey.with_layout(scanned, layout, standard)
  if check.passes() { return Repair { check, floor: scanned, recheck: check } }

  task = Task { scanned, standard, depths }
  grid = pin_step.map(step => Frozen.of(Grid(scanned, step)))

  // Most floors are mended by the first search, and never need a triage.
  var triage: Triage? = none, runs = check.runs_without_gaps()
  loop {
    (floor, pins) =
      search_once(Task { ..task, kept: triage?.kept }, grid, triage?.wanted else layout, runs)
    recheck = survey.with_layout(floor, layout, standard)
    if not recheck.passes() and triage is none {
      triage = Triage(task, layout, check, has_pins: grid is not none)
    }

    // Each search starts from the scan again, so no work is left over from a patch that's given up.
    if edit triage is some(choices) and choices.give_up(floor, recheck, task, check) {
      starts = check.runs.map(run => run.bars.stretch())
      runs = resurvey.runs_among(starts, scanned, choices.wanted, standard)
      continue
    }

    if not recheck.runs.all(run => run.bars.fails_on(scanned, layout, standard)) {
      panic("the repair makes a passing placement fail")
    }

    return Repair { check, floor: Frozen.of(floor), recheck, pins }
  }
}

// Starts from the scan, on which `runs` are the bars of `wanted` that fail. Its answer may fail
// too.
fn search_once(task: Task, pin_grid: Frozen<Grid>?, wanted: Layout, runs: [Run]) -> (Floor, Pins?) {
  claim is_within(result.0, task.scanned, task.depths)
  claim (result.1 is none) == (pin_grid is none)
  claim if result.1 is some(pins) {
    pins.grid == pin_grid
      and are_allowed(pins.depths, task.depths)
      and pins.grid.gives(result.0, task.scanned, pins.depths)
  }

  scanned = task.scanned
  heights = search.search(task, wanted, runs, search.tile_side(task.standard.reach))
  if pin_grid is some(grid) {
    depths = pin_search.search(Job { task, grid: grid.value, wanted }, runs, heights)
    return (grid.feathered(scanned, depths), Pins { grid, depths })
  }

  (Floor { rows: scanned.rows, columns: scanned.columns, heights, outline: scanned.outline }, none)
}

// Rule 1, for a floor of any outline, under any bar, and with no tolerance at all.
pub proof fn a_flat_floor_passes(
  floor: Frozen<Floor>,
  standard: Standard,
  depths: Depths,
  pin_step: Size?,
  plane: Plane,
) {
  require floor.is_on(plane)
  claim if propose(floor, standard, depths, pin_step) returns repair { repair.verdict() == :passes }

  prove every position: Position { not fails_at(position, floor, standard) } by {
    position.has_no_gap(floor, standard.reach, plane)
  }
}

// Rule 13. The defaults are 5 mm of grinding and 15 mm of filler.
pub proof fn more_depth_loses_no_repair(
  floor: Frozen<Floor>,
  standard: Standard,
  depths: Depths,
  less: Depths,
  pin_step: Size?,
) {
  require less.grind == min(depths.grind, 50), less.fill == min(depths.fill, 150)
  claim if propose(floor, standard, less, pin_step) returns shallow
      and propose(floor, standard, depths, pin_step) returns deep {
    if shallow.verdict() == :sufficient { deep.verdict() == :sufficient }
  }
}
