// Slides the bar over the whole floor, and collects the placements that fail.
import parallel
import ./floor { Direction, Floor }
import ./placement { Placement, Reach }
import ./point_set { PointSet }
import ./strip

// What a floor is held to: no gap wider than `tolerance`, under a bar of this reach.
pub data Standard { reach: Reach, tolerance: Size }

pub data Failure { start: Size, direction: Direction, gap: i32 }

pub fn Failure.placement(self, floor: Floor) -> Placement {
  Placement { row: @start / floor.columns, column: @start % floor.columns, direction: @direction }
}

// The point under the middle of the bar, or just before it.
pub fn Failure.middle(self, floor: Floor, reach: Reach) -> Size {
  @start + reach.span(@direction) / 2 * floor.stride(@direction)
}

// The failures are in order of row, then direction, then column.
pub data Survey { placements: Size = 0, widest_gap: Size = 0, failures: List<Failure> = [] }

pub fn Survey.passes(self) -> Bool { @failures.is_empty() }

// Where the bar fits. That depends only on the floor's outline, so a repair doesn't change it.
pub type Layout {
  starts: List<PointSet>,  // for each direction, the points at which a bar can start
}

fn bit(direction: Direction) -> u8 { u8(1) << Int(direction) }

fn bar_starts(floor: Floor, reach: Reach, direction: Direction) -> PointSet {
  floor.outline.line_starts(direction.row_step, direction.column_step, reach.span(direction) + 1)
}

pub fn Layout.new(floor: Floor, reach: Reach) -> Layout {
  Layout { starts: parallel.map(Direction.all, direction => bar_starts(floor, reach, direction)) }
}

// The floor that no placement covers. A closet may be too small for the bar.
pub fn unreached_points(floor: Floor, reach: Reach) -> PointSet {
  var unreached = copy floor.outline
  for direction in Direction.all {
    starts = bar_starts(floor, reach, direction)
    size = reach.span(direction) + 1
    unreached.remove_all(starts.lines_from(direction.row_step, direction.column_step, size))
    if unreached.count() == 0 { break }
  }

  unreached
}

// Adds the bars that start in `first..end`, which is at most a strip's width of one row.
fn Survey.add_strip(
  edit self,
  floor: Floor,
  layout: Layout,
  standard: Standard,
  direction: Direction,
  first: Size,
  end: Size,
) {
  starts = layout.starts[Int(direction)].bits_at(first / floor.columns, first % floor.columns)
  if u16.wrap(starts) == 0 { return }

  // Lanes where no bar fits measure whatever heights they meet, and are ignored. Only at the very
  // end of the scan would they run out of heights.
  (stride, span) = (floor.stride(direction), standard.reach.span(direction))
  heights = floor.heights[first..]
  has_room = span * stride + strip.width <= heights.size
  gaps: [i32; strip.width]? = if has_room { strip.gaps(heights, stride, span) } else { none }
  for k in 0..end - first {
    if ((starts >> k) & 1) == 0 { continue }
    gap = if gaps is some(found) { found[k] } else { strip.plain_gap(heights[k..], stride, span) }
    @placements += 1
    @widest_gap = max(@widest_gap, Size(gap))
    if gap > standard.tolerance { @failures.push(Failure { start: first + k, direction, gap }) }
  }
}

// The strips to measure. Each row is cut into strips, and each has a bit for each direction.
type Selection { per_row: Size, strips: List<u8> }

fn Selection.filled(floor: Floor, bits: u8) -> Selection {
  per_row = floor.columns.ceil_div(strip.width)
  Selection { per_row, strips: List.filled(floor.rows * per_row, bits) }
}

// Adds every strip with a bar that could cross the strip's worth of points from `column` on.
fn Selection.add_crossing(edit self, floor: Floor, reach: Reach, row: Size, column: Size) {
  for direction in Direction.all {
    for steps in 0..=reach.span(direction) {
      (start_row, first) = Placement { row, column, direction }.after(-steps)
      if start_row < 0 { break }
      for start_column in [first, min(first + strip.width, floor.columns) - 1] {
        if not (0 <= start_column < floor.columns) { continue }
        @strips[start_row * @per_row + start_column / strip.width] |= bit(direction)
      }
    }
  }
}

fn survey_row(floor: Floor, layout: Layout, standard: Standard, row: Size, strips: [u8]) -> Survey {
  var found = Survey {}
  for direction in Direction.all {
    for index, bits in strips {
      if (bits & bit(direction)) == 0 { continue }
      first = row * floor.columns + index * strip.width
      end = min(first + strip.width, (row + 1) * floor.columns)
      found.add_strip(floor, layout, standard, direction, first, end)
    }
  }

  found
}

fn survey_strips(floor: Floor, layout: Layout, standard: Standard, selection: Selection) -> Survey {
  parts = parallel.filled_by(floor.rows, row => {
    strips = selection.strips[row * selection.per_row..(row + 1) * selection.per_row]
    survey_row(floor, layout, standard, row, strips)
  })

  var total = Survey {}
  for part in parts {
    total.placements += part.placements
    total.widest_gap = max(total.widest_gap, part.widest_gap)
    total.failures.extend(part.failures)
  }

  total
}

// Checks every placement.
pub fn whole_floor(floor: Floor, standard: Standard) -> Survey {
  survey_strips(floor, Layout(floor, standard.reach), standard, Selection.filled(floor, 0xff))
}

// Finds every failure whose bar covers one of these points, and perhaps others near them.
pub fn failures_over(
  points: [Size],
  floor: Floor,
  layout: Layout,
  standard: Standard,
) -> List<Failure> {
  var selection = Selection.filled(floor, 0)
  var is_added = List.filled(selection.strips.size, false)
  for point in points {
    (row, index) = (point / floor.columns, point % floor.columns / strip.width)
    if replace(edit is_added[row * selection.per_row + index], true) { continue }
    selection.add_crossing(floor, standard.reach, row, index * strip.width)
  }

  survey_strips(floor, layout, standard, selection).failures
}
