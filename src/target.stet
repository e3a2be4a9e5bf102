// What a failing bar asks of the floor beneath it, and where that sends a point.
//
// These functions define the search's answers, down to how each float is rounded. The vector code
// estimates the same numbers, and comes here when an estimate is too close to call.
import ./floor { Floor }
import ./point_set { PointSet }
import ./survey { Failure, Standard }
import ./units { Depth, Height, default_fill, default_grind, max_height }

// The deepest that any point may be ground or filled.
pub data Depths { grind: Depth, fill: Depth }

pub fn Depths.cut_to_defaults(self) -> Depths {
  Depths {
    grind: Depth(min(@grind, default_grind.units)),
    fill: Depth(min(@fill, default_fill.units)),
  }
}

// Whether a point may be left this far above its scanned height.
pub spec fn Depths.allows(self, offset: Int) -> Bool { -@grind <= offset <= @fill }

pub spec fn Depths.allows_all(self, scanned: [Height], heights: [Height]) -> Bool {
  heights.size == scanned.size
    and every point in 0..scanned.size { @allows(heights[point] - scanned[point]) }
}

pub inline fn Depths.lowest(self, scanned: Height) -> Height {
  Height(max(scanned - @grind, -max_height))
}

pub inline fn Depths.highest(self, scanned: Height) -> Height {
  Height(min(scanned + @fill, max_height))
}

// What the search starts from, and what it's held to. It moves none of the points that are `kept`.
pub data Task {
  scanned: read Floor,
  standard: Standard,
  depths: Depths,
  kept: read PointSet? = none,
}

// A bit for each of the 16 points from this one on, if it's kept.
pub inline fn Task.kept_lanes(self, row: Int, column: Int) -> u16 {
  if @kept is some(points) { u16.wrap(points.bits_at(row, column)) } else { 0 }
}

// A point's slack goes from the whole tolerance to nothing in this many rounds.
pub const slack_steps: u8 = 10

// A line has to come this near to where the depths let a point go.
pub fn Task.near(self) -> F64 { F64(@standard.tolerance) / 3.0 }

// The heights that a bar would like the floor to have.
pub data Line { start: F64, slope: F64 }

pub fn Line.at(self, step: Int) -> F64 { @start + @slope * F64(step) }

fn least_squares(heights: [Height], stride: Size, span: Size) -> Line {
  var total = 0, moment = 0
  for step in 0..=span {
    total += heights[step * stride]
    moment += (2 * step - span) * heights[step * stride]
  }

  slope = 6.0 * F64(moment) / F64(span * (span + 1) * (span + 2))
  Line { start: F64(total) / F64(span + 1) - slope * F64(span) / 2.0, slope }
}

// The best fit, raised toward any point that can't be ground down near it, and lowered toward any
// that can't be filled up near it. Otherwise the floor would hardly move to meet such a point.
pub fn Task.line_for(self, failure: Failure, floor: Floor) -> Line {
  (stride, span) = (floor.stride(failure.direction), @standard.reach.span(failure.direction))
  fit = least_squares(floor.heights[failure.start..], stride, span)

  var above = -F64.infinity(), below = -F64.infinity()
  for step in 0..=span {
    offset = F64(@scanned.heights[failure.start + step * stride]) - fit.at(step)
    if offset > above { above = offset }
    if -offset > below { below = -offset }
  }

  near = @near()
  lift = max(above - F64(@depths.grind) - near, 0.0) - max(below - F64(@depths.fill) - near, 0.0)
  Line { ..fit, start: fit.start + lift }
}

// The height for a point whose bars want `aim` on average, with `pressure` steps of its slack gone.
pub fn Task.height_for(self, point: Size, aim: F64, pressure: u8) -> Height {
  claim point < @scanned.heights.size and @depths.allows(result - @scanned.heights[point])

  scanned = @scanned.heights[point]
  slack = F64(@standard.tolerance) * F64(slack_steps - pressure) / F64(slack_steps)
  wanted = F64(scanned).clamp(aim - slack, aim + slack).round()
  Height(wanted.to_int_clamped(@depths.lowest(scanned), @depths.highest(scanned)))
}
