// The repair in its plain form: search, give up the patches that are furthest from passing, and
// search again, until all that still fails is their own failures. If any do, try the default
// depths.
import ./depths { Depths }
import ./floor { Floor }
import ./plain_patches
import ./plain_search { Bars, failures_of }
import ./point_set { PointSet }
import ./survey { Failure }
import ./task { Task }
import ./units { Depth }

// The first of the points under a bar that were moved furthest.
fn most_worked(failure: Failure, floor: Floor, task: Task) -> Size {
  size = task.standard.reach.span(failure.direction) + 1
  points = List.filled_by(size, step => failure.start + step * floor.stride(failure.direction))
  points.sorted_by(point => -Int((floor.heights[point] - task.scanned.heights[point]).abs()))[0]
}

// The first of these that passes: the repair at the allowed depths, or the one with each of those
// cut to its default. If neither does, it's the first.
pub fn repaired(task: Task) -> Floor {
  less = Depths {
    grind: Depth(min(task.depths.grind, 50)),
    fill: Depth(min(task.depths.fill, 150)),
  }

  floors = [attempted(task), attempted(Task { ..task, depths: less })]
  floors.first_where(floor => failures_of(floor, task, Bars()).is_empty()) else floors[0]
}

fn attempted(task: Task) -> Floor {
  (scanned, reach) = (task.scanned, task.standard.reach)
  before = failures_of(scanned, task, Bars())
  owners = plain_patches.owners(scanned, before, reach)
  var given_up = Set<u32>(), cutoff = Int.max_value()
  loop {
    var kept = PointSet.empty(scanned.rows, scanned.columns), excused = Bars()
    for point, owner in owners {
      if given_up.has(owner) { kept.add(point / scanned.columns, point % scanned.columns) }
    }

    for failure in before {
      if given_up.has(owners[failure.middle(scanned, reach)]) {
        excused.add((failure.start, failure.direction))
      }
    }

    floor = plain_search.search(Task { ..task, kept }, excused)
    after = failures_of(floor, task, excused)
    widest = after.map(failure => failure.gap).max() else return floor
    cutoff = min(cutoff, widest - task.standard.tolerance) / 2
    worst = after.filter(failure => failure.gap - task.standard.tolerance > cutoff)
    given_up.extend(worst.map(failure => {
      owner = owners[failure.middle(scanned, reach)]
      if given_up.has(owner) { owners[most_worked(failure, floor, task)] } else { owner }
    }))
  }
}
