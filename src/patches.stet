// Groups the failures into patches, each of which can be worked as one job. A patch is a connected
// area of floor that's under failing bars, whether before, during or after the repair.
import ./floor { Floor }
import ./repair { Repair }
import ./survey { Failure }
import ./work { Work }

// `worst` is the first of the failures with the widest gap.
pub data Tally { count: Size = 0, worst: Failure? = none }

fn Tally.add(edit self, failure: Failure) {
  @count += 1
  if @worst is some(known) and known.gap >= failure.gap { return }
  @worst = failure
}

pub data Patch {
  top: Size,
  bottom: Size,
  left: Size,
  right: Size,
  work: Work = Work {},
  before: Tally = Tally {},
  after: Tally = Tally {},
}

// Gives `number` to all the troubled points that are connected to `seed`, even by a corner.
fn flood(seed: Size, number: u32, scanned: Floor, repair: Repair, edit numbers: [u32]) -> Patch {
  (top, left) = (seed / scanned.columns, seed % scanned.columns)
  var patch = Patch { top, bottom: top, left, right: left }
  var waiting: List<Size> = [seed]
  numbers[seed] = number
  while waiting.pop() is some(point) {
    (row, column) = (point / scanned.columns, point % scanned.columns)
    patch.bottom = max(patch.bottom, row)
    patch.left = min(patch.left, column)
    patch.right = max(patch.right, column)
    patch.work.add(scanned.heights[point], repair.floor.heights[point])

    for near_row in max(row - 1, 0)..min(row + 2, scanned.rows) {
      for near_column in max(column - 1, 0)..min(column + 2, scanned.columns) {
        neighbor = near_row * scanned.columns + near_column
        if not repair.is_troubled[neighbor] or numbers[neighbor] != 0 { continue }
        numbers[neighbor] = number
        waiting.push(neighbor)
      }
    }
  }

  patch
}

// Returns the patches from the top of the scan down.
pub fn group(scanned: Floor, repair: Repair) -> List<Patch> {
  var patches = List<Patch>()
  var numbers = List.filled(scanned.heights.size, u32(0))  // each point's patch, counting from 1
  for point, is_troubled in repair.is_troubled {
    if not is_troubled or numbers[point] != 0 { continue }
    patches.push(flood(point, u32(patches.size + 1), scanned, repair, edit numbers))
  }

  for failure in repair.check.failures { patches[numbers[failure.start] - 1].before.add(failure) }
  for failure in repair.recheck.failures { patches[numbers[failure.start] - 1].after.add(failure) }
  patches
}
