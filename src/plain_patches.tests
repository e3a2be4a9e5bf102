// The patches in their plain form, with every failure sorted and a walk from point to point.
import ./band { Area }
import ./floor { Floor }
import ./model
import ./patches { Patch }
import ./placement { Reach }
import ./repair { Repair }
import ./survey { Failure }
import ./tally { Tally }

fn add(edit tally: Tally, failure: Failure) {
  tally.count += 1
  if tally.worst is some(known) and known.gap >= failure.gap { return }
  tally.worst = failure
}

fn stretch(edit patch: Patch, point: Size, floor: Floor) {
  (row, column) = (point / floor.columns, point % floor.columns)
  edit area = patch.area
  (area.top, area.bottom) = (min(area.top, row), max(area.bottom, row + 1))
  (area.left, area.right) = (min(area.left, column), max(area.right, column + 1))
}

// The patch that a point is nearest to, and the number of steps to its start.
data Nearest { patch: u32, steps: u32 }

const unreached = Nearest { patch: u32.max_value(), steps: u32.max_value() }

// Walks outward from `from`, up to `max_steps` from a start, taking the points that it's nearer to.
fn spread(floor: Floor, take from: List<Size>, max_steps: u32, edit nearest: [Nearest]) {
  var frontier = from
  while not frontier.is_empty() {
    var next = List<Size>()
    for point in frontier {
      if nearest[point].steps == max_steps { continue }
      onward = Nearest { ..nearest[point], steps: nearest[point].steps + 1 }
      (row, column) = (point / floor.columns, point % floor.columns)
      for near_row in max(row - 1, 0)..min(row + 2, floor.rows) {
        for near_column in max(column - 1, 0)..min(column + 2, floor.columns) {
          neighbor = near_row * floor.columns + near_column
          if nearest[neighbor].steps <= onward.steps { continue }
          if not floor.has_floor_at(near_row, near_column) { continue }
          if model.is_blocked(floor, (row, column), (near_row, near_column)) { continue }
          nearest[neighbor] = onward
          next.push(neighbor)
        }
      }
    }

    frontier = next
  }
}

// Returns an empty patch at each start, and fills in `nearest`.
fn divide(floor: Floor, failures: [Failure], reach: Reach, edit nearest: [Nearest]) -> List<Patch> {
  var worst_first = copy failures
  worst_first.sort_by_int(failure => -Int(failure.gap))

  // Bars that fail at opposite edges of one flaw have their middles a bar's length apart, plus the
  // flaw's width.
  radius = u32(reach.straight * 3 / 2)
  var patches = List<Patch>()
  for failure in worst_first {
    start = failure.middle(floor, reach)
    if nearest[start] != unreached { continue }
    nearest[start] = Nearest { patch: u32(patches.size), steps: 0 }
    spread(floor, [start], radius, edit nearest)
    (top, left) = (start / floor.columns, start % floor.columns)
    area = Area { top, bottom: top + 1, left, right: left + 1 }
    patches.push(Patch { number: patches.size, area })
  }

  // A repair can feather out further than the failures did.
  var rims = List<Size>()
  for point, found in nearest {
    if found.steps == radius { rims.push(point) }
  }

  spread(floor, rims, unreached.steps, edit nearest)
  patches
}

// The number of each point's patch.
pub fn owners(floor: Floor, failures: [Failure], reach: Reach) -> List<u32> {
  var nearest = List.filled(floor.heights.size, unreached)
  _ = divide(floor, failures, reach, edit nearest)
  nearest.map(found => found.patch)
}

// Returns the patches, the worst first.
pub fn group(scanned: Floor, repair: Repair, reach: Reach) -> List<Patch> {
  var nearest = List.filled(scanned.heights.size, unreached)
  failures = repair.check.failures(scanned)
  var patches = divide(scanned, failures, reach, edit nearest)

  // All work is joined by floor to a failure that the check found.
  for point, height in scanned.heights {
    if repair.floor.heights[point] == height { continue }
    edit patch = patches[nearest[point].patch]
    stretch(edit patch, point, scanned)
    patch.work.add(height, repair.floor.heights[point])
  }

  for failure in failures {
    edit patch = patches[nearest[failure.middle(scanned, reach)].patch]
    stretch(edit patch, failure.middle(scanned, reach), scanned)
    add(edit patch.before, failure)
  }

  for failure in repair.recheck.failures(scanned) {
    edit patch = patches[nearest[failure.middle(scanned, reach)].patch]
    stretch(edit patch, failure.middle(scanned, reach), scanned)
    add(edit patch.after, failure)
  }

  patches.sort_by_int(
    patch => -Int(patch.before.worst?.gap else panic("a failure starts each patch"))
  )
  patches
}
