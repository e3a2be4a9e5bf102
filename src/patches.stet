// Groups the failures, and the work that mends them, into patches around the worst spots.
//
// The middle of the worst failing bar starts a patch. So does that of each next worst, unless a
// patch already starts nearby. Every point then goes to the nearest start, by a walk that can't
// cross a wall. Joining all the bars that overlap would make most rooms a single patch.
import ./floor { Floor }
import ./placement { Reach }
import ./repair { Repair }
import ./survey { Failure }
import ./work { Work }

// `worst` is the first of the failures with the widest gap.
pub data Tally { count: Size = 0, worst: Failure? = none }

fn Tally.add(edit self, failure: Failure) {
  @count += 1
  if @worst is some(known) and known.gap >= failure.gap { return }
  @worst = failure
}

// The bounds take in all of its work, and the middle of each of its failing bars.
pub data Patch {
  top: Size,
  bottom: Size,
  left: Size,
  right: Size,
  work: Work = Work {},
  before: Tally = Tally {},
  after: Tally = Tally {},
}

fn Patch.stretch_to(edit self, point: Size, floor: Floor) {
  (row, column) = (point / floor.columns, point % floor.columns)
  (@top, @bottom) = (min(@top, row), max(@bottom, row))
  (@left, @right) = (min(@left, column), max(@right, column))
}

// The patch that a point is nearest to, and the number of steps to its start.
data Nearest { patch: u32, steps: u32 }

const unreached = Nearest { patch: u32.max_value(), steps: u32.max_value() }

// Walks outward from `from`, up to `max_steps` from a start, taking the points that it's nearer to.
fn spread(floor: Floor, take from: List<Size>, max_steps: u32, edit nearest: [Nearest]) {
  var frontier = from
  while not frontier.is_empty() {
    var next = List<Size>()
    for point in frontier {
      if nearest[point].steps == max_steps { continue }
      onward = Nearest { ..nearest[point], steps: nearest[point].steps + 1 }
      (row, column) = (point / floor.columns, point % floor.columns)
      for near_row in max(row - 1, 0)..min(row + 2, floor.rows) {
        for near_column in max(column - 1, 0)..min(column + 2, floor.columns) {
          neighbor = near_row * floor.columns + near_column
          if nearest[neighbor].steps <= onward.steps { continue }
          if not floor.has_floor_at(near_row, near_column) { continue }
          nearest[neighbor] = onward
          next.push(neighbor)
        }
      }
    }

    frontier = next
  }
}

// Returns an empty patch at each start, and fills in `nearest`.
fn divide(floor: Floor, failures: [Failure], reach: Reach, edit nearest: [Nearest]) -> List<Patch> {
  var worst_first = copy failures
  worst_first.sort_by_int(failure => -Int(failure.gap))

  // Bars that fail at opposite edges of one flaw have their middles a bar's length apart, plus the
  // flaw's width.
  radius = u32(reach.straight * 3 / 2)
  var patches = List<Patch>()
  for failure in worst_first {
    start = failure.middle(floor, reach)
    if nearest[start] != unreached { continue }
    nearest[start] = Nearest { patch: u32(patches.size), steps: 0 }
    spread(floor, [start], radius, edit nearest)
    (top, left) = (start / floor.columns, start % floor.columns)
    patches.push(Patch { top, bottom: top, left, right: left })
  }

  // A repair can feather out further than the failures did.
  var rims = List<Size>()
  for point, found in nearest {
    if found.steps == radius { rims.push(point) }
  }

  spread(floor, rims, unreached.steps, edit nearest)
  patches
}

// Returns the patches, the worst first.
pub fn group(scanned: Floor, repair: Repair, reach: Reach) -> List<Patch> {
  var nearest = List.filled(scanned.heights.size, unreached)
  failures = repair.check.failures(scanned)
  var patches = divide(scanned, failures, reach, edit nearest)

  // All work, and so every new failure, is joined by floor to a failure that the check found.
  for point, height in scanned.heights {
    if repair.floor.heights[point] == height { continue }
    edit patch = patches[nearest[point].patch]
    patch.stretch_to(point, scanned)
    patch.work.add(height, repair.floor.heights[point])
  }

  for failure in failures {
    edit patch = patches[nearest[failure.middle(scanned, reach)].patch]
    patch.stretch_to(failure.middle(scanned, reach), scanned)
    patch.before.add(failure)
  }

  for failure in repair.recheck.failures(scanned) {
    edit patch = patches[nearest[failure.middle(scanned, reach)].patch]
    patch.stretch_to(failure.middle(scanned, reach), scanned)
    patch.after.add(failure)
  }

  patches.sort_by_int(
    patch => -Int(patch.before.worst?.gap else panic("a failure starts each patch"))
  )
  patches
}
