// What a failing bar asks of the floor beneath it, and where that sends a point.
//
// These functions define the search's answers, down to how each float is rounded. The vector code
// estimates the same numbers, and comes here when an estimate is too close to call.
import ./floor { Floor }
import ./placement { Placement }
import ./task { Task }
import ./units { Height }

// A point's slack goes from the whole tolerance to nothing in this many rounds.
pub const slack_steps: u8 = 10

// A line has to come this near to where the depths let a point go.
pub fn leeway(task: Task) -> F64 { F64(task.standard.tolerance) / 3.0 }

// The heights that a bar would like the floor to have.
pub data Line { start: F64, slope: F64 }

pub fn Line.at(self, step: Int) -> F64 { @start + @slope * F64(step) }

fn least_squares(heights: [Height], stride: Size, span: Size) -> Line {
  var total = 0, moment = 0
  for step in 0..=span {
    total += heights[step * stride]
    moment += (2 * step - span) * heights[step * stride]
  }

  slope = 6.0 * F64(moment) / F64(span * (span + 1) * (span + 2))
  Line { start: F64(total) / F64(span + 1) - slope * F64(span) / 2.0, slope }
}

// The best fit, raised toward any point that can't be ground down near it, and lowered toward any
// that can't be filled up near it. Otherwise the floor would hardly move to meet such a point.
pub fn line_for(task: Task, bar: Placement, floor: Floor) -> Line {
  (stride, span) = (floor.stride(bar.direction), task.standard.reach.span(bar.direction))
  start = bar.start(floor)
  fit = least_squares(floor.heights[start..], stride, span)

  var above = -F64.infinity(), below = -F64.infinity()
  for step in 0..=span {
    offset = F64(task.scanned.heights[start + step * stride]) - fit.at(step)
    if offset > above { above = offset }
    if -offset > below { below = -offset }
  }

  near = leeway(task)
  lift =
    max(above - F64(task.depths.grind) - near, 0.0) - max(below - F64(task.depths.fill) - near, 0.0)
  Line { ..fit, start: fit.start + lift }
}

// The height for a point whose bars want `aim` on average, with `pressure` steps of its slack gone.
pub fn height_for(task: Task, point: Size, aim: F64, pressure: u8) -> Height {
  claim point < task.scanned.heights.size
    and task.depths.allows(result - task.scanned.heights[point])

  scanned = task.scanned.heights[point]
  slack = F64(task.standard.tolerance) * F64(slack_steps - pressure) / F64(slack_steps)
  wanted = F64(scanned).clamp(aim - slack, aim + slack).round()
  Height(wanted.to_int_clamped(task.depths.lowest(scanned), task.depths.highest(scanned)))
}
