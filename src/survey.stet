// Slides the bar over the whole floor, and collects the placements that fail.
import masks
import parallel
import ./band { Band, Stretch }
import ./floor { Direction, Floor }
import ./layout { Layout }
import ./placement { Placement, Reach }
import ./strip { Lanes, each_lane, width }
import ./sweep

// What a floor is held to: no gap wider than `tolerance`, under a bar of this reach.
pub data Standard { reach: Reach, tolerance: Size }

pub data Failure { start: Size, direction: Direction, gap: i32 }

pub fn Failure.placement(self, floor: Floor) -> Placement {
  Placement { row: @start / floor.columns, column: @start % floor.columns, direction: @direction }
}

// The point under the middle of the bar, or just before it.
pub fn Failure.middle(self, floor: Floor, reach: Reach) -> Size {
  @start + reach.span(@direction) / 2 * floor.stride(@direction)
}

// Failures that are close together in one band, with their gaps in order if it's from a survey.
// `lanes` has a bit for each failing bar, at each step from `from` on, and neither its first nor
// its last step is empty.
pub data Run { band: Band, from: Int, lanes: List<u16>, failure_count: Size, gaps: List<i32> = [] }

pub fn Run.without_gaps(self) -> Run {
  Run { band: @band, from: @from, lanes: @lanes, failure_count: @failure_count }
}

pub fn Run.stretch(self) -> Stretch {
  Stretch { band: @band, from: @from, to: @from + @lanes.size }
}

// The steps at which its bars have their middles.
pub fn Run.middles(self, reach: Reach) -> Stretch {
  from = @from + reach.span(@band.direction) / 2
  Stretch { band: @band, from, to: from + @lanes.size }
}

pub inline fn Run.failure(self, offset: Int, lane: Int, gap: i32, floor: Floor) -> Failure {
  (row, column) = @band.point(@from + offset, lane)
  Failure { start: row * floor.columns + column, direction: @band.direction, gap }
}

pub data Survey { placements: Size = 0, widest_gap: Size = 0, runs: List<Run> = [] }

pub fn Survey.passes(self) -> Bool { @runs.is_empty() }

pub fn Survey.failure_count(self) -> Size { @runs.sum(run => run.failure_count) }

// A number that puts failures in the order that they're listed: by row, direction and column.
pub fn Failure.rank(self, floor: Floor) -> Int {
  (@start / floor.columns * 3 + Int(@direction)) * floor.columns + @start
}

// Of two failures with the same gap, the one that's listed first counts as the worse.
pub inline fn Failure.is_worse_than(self, other: Failure, floor: Floor) -> Bool {
  @gap > other.gap or (@gap == other.gap and @rank(floor) < other.rank(floor))
}

pub fn Survey.failures(self, floor: Floor) -> List<Failure> {
  var failures = List<Failure>()
  failures.reserve_exact(@failure_count())
  for run in @runs {
    first = failures.size
    for offset, lanes in run.lanes {
      each_lane(lanes, (_, lane) => {
        failures.push(run.failure(offset, lane, run.gaps[failures.size - first], floor))
      })
    }
  }

  failures.sort_by_int(failure => failure.rank(floor))
  failures
}

// A run ends at this many steps in a row with no failure.
const run_break = 32

// Groups a stretch's failing lanes into runs, which have no gaps yet.
pub simd fn add_runs(edit runs: List<Run>, stretch: Stretch, failing: [u16]) {
  var at: Size = 0
  while failing[at..].find_where(lanes => lanes != 0) is some(skipped) {
    start = at + skipped
    var end = start + 1
    at = end
    while at < min(failing.size, end + run_break) {
      end = if failing[at] != 0 { at + 1 } else { end }
      at += 1
    }

    lanes = failing[start..end]
    failure_count = strip.count_lanes(lanes)
    runs.push(Run { band: stretch.band, from: stretch.from + start, lanes, failure_count })
  }
}

fn Run.keep_gaps(edit self, gaps: [Lanes]) {
  @gaps.reserve_exact(@failure_count)
  for offset, lanes in @lanes {
    each_lane(lanes, (_, lane) => @gaps.push(gaps[offset][lane]))
  }
}

// For each step of a stretch, the gap in each lane, and the lanes that fail.
pub data Measured { gaps: List<Lanes>, failing: List<u16>, widest_gap: Size }

// Measures the bars that start in a stretch, which have to end within the floor's area.
pub simd fn measure(
  stretch: Stretch,
  floor: Floor,
  layout: Layout,
  standard: Standard,
) -> Measured {
  span = standard.reach.span(stretch.band.direction)
  heights = Stretch { ..stretch, to: stretch.to + span }.heights(floor)
  gaps = sweep.gaps(heights, span, layout.lanes_that_fit(stretch))

  tolerance = i32.of(standard.tolerance) else i32.max_value()
  var failing = List.filled(gaps.size, u16(0)), widest: Lanes = [0; width]
  for offset, row in gaps {
    failing[offset] = masks.bitmask_x16(k => row[k] > tolerance)
    for k in 0..width { widest[k] = max(widest[k], row[k]) }
  }

  Measured { gaps, failing, widest_gap: Size(widest.max() else 0) }
}

fn survey_piece(piece: Stretch, floor: Floor, layout: Layout, standard: Standard) -> Survey {
  measured = measure(piece, floor, layout, standard)
  var runs = List<Run>()
  add_runs(edit runs, piece, measured.failing)
  for edit run in runs { run.keep_gaps(measured.gaps[run.from - piece.from..]) }
  Survey { widest_gap: measured.widest_gap, runs }
}

// Puts pieces that are near each other together, so that all four directions find the heights in a
// core's cache.
pub fn sort_by_place(edit pieces: [Stretch]) {
  pieces.sort_by_int(piece => piece.band.point((piece.from + piece.to) / 2).0 / 32)
}

// Checks every placement.
pub fn whole_floor(floor: Floor, standard: Standard) -> Survey {
  with_layout(floor, Layout.of(floor, standard.reach), standard)
}

pub fn with_layout(floor: Floor, layout: Layout, standard: Standard) -> Survey {
  proved require layout.is_for(floor.outline, standard.reach)

  var pieces = layout.all_pieces(proof_only(floor.outline), proof_only(standard.reach))
  sort_by_place(edit pieces)
  var total = Survey { placements: layout.placements() }
  for part in take parallel.map(pieces, piece => survey_piece(piece, floor, layout, standard)) {
    total.widest_gap = max(total.widest_gap, part.widest_gap)
    total.runs.append(take part.runs)
  }

  total
}
