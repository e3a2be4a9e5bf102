// The search in its plain form: every bar votes at each of its points, in the order that failures
// are listed, and the whole floor is surveyed after each round.
import ./floor { Direction, Floor }
import ./survey { Failure }
import ./target { slack_steps }
import ./task { Task }

// Some bars, by their first points and their directions.
pub type Bars = Set<(Size, Direction)>

pub fn failures_of(floor: Floor, task: Task, excused: Bars) -> List<Failure> {
  failures = survey.whole_floor(floor, task.standard).failures(floor)
  failures.filter(failure => not excused.has((failure.start, failure.direction)))
}

pub fn search(task: Task, excused: Bars = Bars()) -> Floor {
  var floor = copy task.scanned, pressure = List.filled(floor.heights.size, u8(0))
  var failures = failures_of(floor, task, excused)
  var fewest = failures.size, idle_rounds = 0
  while idle_rounds < 100 {
    var totals = List.filled(pressure.size, 0.0), counts = List.filled(pressure.size, 0)
    for failure in failures {
      line = target.line_for(task, failure.placement(floor), floor)
      for step in 0..=task.standard.reach.span(failure.direction) {
        point = failure.start + step * floor.stride(failure.direction)
        totals[point] += line.at(step)
        counts[point] += 1
      }
    }

    var has_changed = false
    for point, count in counts {
      if count == 0 { continue }
      if task.kept is some(kept) and kept.has(point / floor.columns, point % floor.columns) {
        continue
      }

      had_slack = pressure[point] < slack_steps
      if had_slack { pressure[point] += 1 }
      height = target.height_for(task, point, totals[point] / F64(count), pressure[point])
      if replace(edit floor.heights[point], height) != height or had_slack { has_changed = true }
    }

    if not has_changed { break }
    failures = failures_of(floor, task, excused)
    idle_rounds += 1
    if 20 * failures.size < 19 * fewest { (fewest, idle_rounds) = (failures.size, 0) }
  }

  floor
}
