// Slides the bar over the whole floor, and collects the placements that fail.
import masks
import parallel
import ./band { Band, Stretch }
import ./floor { Direction, Floor }
import ./placement { Placement, Reach }
import ./point_set { PointSet }
import ./strip { Lanes, width }
import ./sweep

// What a floor is held to: no gap wider than `tolerance`, under a bar of this reach.
pub data Standard { reach: Reach, tolerance: Size }

pub data Failure { start: Size, direction: Direction, gap: i32 }

pub fn Failure.placement(self, floor: Floor) -> Placement {
  Placement { row: @start / floor.columns, column: @start % floor.columns, direction: @direction }
}

// The point under the middle of the bar, or just before it.
pub fn Failure.middle(self, floor: Floor, reach: Reach) -> Size {
  @start + reach.span(@direction) / 2 * floor.stride(@direction)
}

// Failures that are close together in one band. `lanes` has a bit for each failing bar, at each
// step from `from` on, and neither its first nor its last step is empty.
pub data Run { band: Band, from: Int, lanes: List<u16>, gaps: List<i32> = [] }

pub fn Run.stretch(self) -> Stretch {
  Stretch { band: @band, from: @from, to: @from + @lanes.size }
}

// Passes `visit` the row and column at which each failing bar starts, and its gap.
pub inline fn Run.each_failure(self, visit: fn(Int, Int, i32)) {
  var index: Size = 0
  for offset, lanes in @lanes {
    var rest = u64(lanes)
    while rest != 0 {
      (row, column) = @band.point(@from + offset, masks.first_set_bit(rest))
      visit(row, column, @gaps[index])
      (index, rest) = (index + 1, masks.clear_first_set_bit(rest))
    }
  }
}

pub data Survey { placements: Size = 0, widest_gap: Size = 0, runs: List<Run> = [] }

pub fn Survey.passes(self) -> Bool { @runs.is_empty() }

pub fn Survey.failure_count(self) -> Size { @runs.sum(run => run.gaps.size) }

// Failures are listed in order of row, then direction, then column.
pub fn Failure.rank(self, floor: Floor) -> Int {
  (@start / floor.columns * 3 + Int(@direction)) * floor.columns + @start
}

pub fn Survey.failures(self, floor: Floor) -> List<Failure> {
  var failures = List<Failure>()
  failures.reserve_exact(@failure_count())
  for run in @runs {
    run.each_failure((row, column, gap) => {
      failures.push(Failure {
        start: row * floor.columns + column,
        direction: run.band.direction,
        gap,
      })
    })
  }

  failures.sort_by_int(failure => failure.rank(floor))
  failures
}

// Where the bar fits. That depends only on the floor's outline, so a repair doesn't change it.
pub type Layout {
  starts: List<PointSet>,  // for each direction, the points at which a bar can start
}

fn bit(direction: Direction) -> u8 { u8(1) << Int(direction) }

fn bar_starts(floor: Floor, reach: Reach, direction: Direction) -> PointSet {
  floor.outline.line_starts(direction.row_step, direction.column_step, reach.span(direction) + 1)
}

pub fn Layout.new(floor: Floor, reach: Reach) -> Layout {
  Layout { starts: parallel.map(Direction.all, direction => bar_starts(floor, reach, direction)) }
}

// The floor that no placement covers. A closet may be too small for the bar.
pub fn unreached_points(floor: Floor, reach: Reach) -> PointSet {
  var unreached = copy floor.outline
  for direction in Direction.all {
    starts = bar_starts(floor, reach, direction)
    size = reach.span(direction) + 1
    unreached.remove_all(starts.lines_from(direction.row_step, direction.column_step, size))
    if unreached.count() == 0 { break }
  }

  unreached
}

data Found { placements: Size = 0, widest_gap: Size = 0, failures: List<Failure> = [] }

// Adds the bars that start in `first..end`, which is at most a strip's width of one row.
fn Found.add_strip(
  edit self,
  floor: Floor,
  layout: Layout,
  standard: Standard,
  direction: Direction,
  first: Size,
  end: Size,
) {
  starts = layout.starts[Int(direction)].bits_at(first / floor.columns, first % floor.columns)
  if u16.wrap(starts) == 0 { return }

  // Lanes where no bar fits measure whatever heights they meet, and are ignored. Only at the very
  // end of the scan would they run out of heights.
  (stride, span) = (floor.stride(direction), standard.reach.span(direction))
  heights = floor.heights[first..]
  has_room = span * stride + strip.width <= heights.size
  gaps: [i32; strip.width]? = if has_room { strip.gaps(heights, stride, span) } else { none }
  for k in 0..end - first {
    if ((starts >> k) & 1) == 0 { continue }
    gap = if gaps is some(found) { found[k] } else { strip.plain_gap(heights[k..], stride, span) }
    @placements += 1
    @widest_gap = max(@widest_gap, Size(gap))
    if gap > standard.tolerance { @failures.push(Failure { start: first + k, direction, gap }) }
  }
}

// The strips to measure. Each row is cut into strips, and each has a bit for each direction.
type Selection { per_row: Size, strips: List<u8> }

fn Selection.filled(floor: Floor, bits: u8) -> Selection {
  per_row = floor.columns.ceil_div(strip.width)
  Selection { per_row, strips: List.filled(floor.rows * per_row, bits) }
}

// Adds every strip with a bar that could cross the strip's worth of points from `column` on.
fn Selection.add_crossing(edit self, floor: Floor, reach: Reach, row: Size, column: Size) {
  for direction in Direction.all {
    for steps in 0..=reach.span(direction) {
      (start_row, first) = Placement { row, column, direction }.after(-steps)
      if start_row < 0 { break }
      for start_column in [first, min(first + strip.width, floor.columns) - 1] {
        if not (0 <= start_column < floor.columns) { continue }
        @strips[start_row * @per_row + start_column / strip.width] |= bit(direction)
      }
    }
  }
}

fn survey_row(floor: Floor, layout: Layout, standard: Standard, row: Size, strips: [u8]) -> Found {
  var found = Found {}
  for direction in Direction.all {
    for index, bits in strips {
      if (bits & bit(direction)) == 0 { continue }
      first = row * floor.columns + index * strip.width
      end = min(first + strip.width, (row + 1) * floor.columns)
      found.add_strip(floor, layout, standard, direction, first, end)
    }
  }

  found
}

fn survey_strips(floor: Floor, layout: Layout, standard: Standard, selection: Selection) -> Found {
  parts = parallel.filled_by(floor.rows, row => {
    strips = selection.strips[row * selection.per_row..(row + 1) * selection.per_row]
    survey_row(floor, layout, standard, row, strips)
  })

  var total = Found {}
  for part in parts {
    total.placements += part.placements
    total.widest_gap = max(total.widest_gap, part.widest_gap)
    total.failures.extend(part.failures)
  }

  total
}

// A run ends at this many steps in a row with no failure.
const run_break = 16

// Groups a stretch's failing lanes into runs, which have no gaps yet.
fn runs_in(stretch: Stretch, failing: [u16]) -> List<Run> {
  var runs = List<Run>(), at: Size = 0
  while failing[at..].find_where(lanes => lanes != 0) is some(skipped) {
    start = at + skipped
    var end = start + 1
    at = end
    while at < min(failing.size, end + run_break) {
      end = if failing[at] != 0 { at + 1 } else { end }
      at += 1
    }

    runs.push(Run {
      band: stretch.band,
      from: stretch.from + start,
      lanes: copy failing[start..end],
    })
  }

  runs
}

fn Run.keep_gaps(edit self, gaps: [Lanes]) {
  @gaps.reserve_exact(@lanes.sum(lanes => lanes.count_ones()))
  for offset, lanes in @lanes {
    var rest = u64(lanes)
    while rest != 0 {
      @gaps.push(gaps[offset][masks.first_set_bit(rest)])
      rest = masks.clear_first_set_bit(rest)
    }
  }
}

// Measures the bars that start in a stretch, and lie within the floor's area.
simd fn measure(stretch: Stretch, floor: Floor, layout: Layout, standard: Standard) -> Survey {
  fits = stretch.lanes_in(layout.starts[Int(stretch.band.direction)])
  span = standard.reach.span(stretch.band.direction)
  gaps = sweep.gaps(Stretch { ..stretch, to: stretch.to + span }.heights(floor), span, fits)

  tolerance = i32.of(standard.tolerance) else i32.max_value()
  var failing = List.filled(gaps.size, u16(0)), widest: Lanes = [0; width]
  for offset, row in gaps {
    failing[offset] = masks.bitmask_x16(k => row[k] > tolerance)
    for k in 0..width { widest[k] = max(widest[k], row[k]) }
  }

  var runs = runs_in(stretch, failing)
  for edit run in runs { run.keep_gaps(gaps[run.from - stretch.from..]) }
  Survey { widest_gap: Size(widest.max() else 0), runs }
}

// Adds the part of a stretch where a bar could start, in pieces that stay in a core's cache.
fn add_pieces(edit pieces: List<Stretch>, stretch: Stretch, floor: Floor, reach: Reach) {
  span = reach.span(stretch.band.direction)
  on_floor = stretch.band.within(band.whole_area(floor))
  starts = stretch.limited_to(on_floor.from, on_floor.to - span)
  size = max(256, 4 * span)
  for from in starts.from..starts.to by size { pieces.push(starts.limited_to(from, from + size)) }
}

// Checks every placement.
pub fn whole_floor(floor: Floor, standard: Standard) -> Survey {
  (layout, area) = (Layout(floor, standard.reach), band.whole_area(floor))
  var pieces = List<Stretch>(), placements: Size = 0
  for direction in Direction.all {
    count = layout.starts[Int(direction)].count()
    if count == 0 { continue }
    placements += count
    (lowest, highest) = area.lines(direction)
    for line in lowest & -width..highest + 1 by width {
      add_pieces(edit pieces, Band.of_line(direction, line).within(area), floor, standard.reach)
    }
  }

  var total = Survey { placements }
  for part in take parallel.map(pieces, piece => measure(piece, floor, layout, standard)) {
    total.widest_gap = max(total.widest_gap, part.widest_gap)
    total.runs.append(take part.runs)
  }

  total
}

// Finds every failure whose bar covers one of these points, and perhaps others near them.
pub fn failures_over(
  points: [Size],
  floor: Floor,
  layout: Layout,
  standard: Standard,
) -> List<Failure> {
  var selection = Selection.filled(floor, 0)
  var is_added = List.filled(selection.strips.size, false)
  for point in points {
    (row, index) = (point / floor.columns, point % floor.columns / strip.width)
    if replace(edit is_added[row * selection.per_row + index], true) { continue }
    selection.add_crossing(floor, standard.reach, row, index * strip.width)
  }

  survey_strips(floor, layout, standard, selection).failures
}
