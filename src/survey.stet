// Slides the bar over the whole floor, and collects the placements that fail.
part proofs/survey

import masks
import parallel
import ./band { Band, Stretch, line_of, step_of }
import ./floor { Direction, Floor }
import ./layout { Layout, are_aligned, are_fits }
import ./saved_text { is_same_floor }
import ./placement { Placement, Position, Reach }
import ./strip { Lanes, each_lane, has_lane, lanes_before, lanes_before_step, width }
import ./sweep
import ./units { Height }

// What a floor is held to: no gap wider than `tolerance`, under a bar of this reach.
pub data Standard { reach: Reach, tolerance: Size }

// The bar fits there, and the plain check finds too wide a gap under it.
pub spec fn fails_at(position: Position, floor: Floor, standard: Standard) -> Bool {
  position.fits(floor.outline, standard.reach)
    and position.gap(floor, standard.reach) > standard.tolerance
}

pub spec fn passes_everywhere(floor: Floor, standard: Standard) -> Bool {
  every position: Position { not fails_at(position, floor, standard) }
}

// So a saved repair that's checked again fails just where its recheck did, with the same gaps.
pub proof fn the_same_floor_has_the_same_gaps(
  a: Floor,
  b: Floor,
  reach: Reach,
  position: Position,
) {
  require is_same_floor(a, b), position.fits(a.outline, reach)
  claim position.fits(b.outline, reach) and position.gap(a, reach) == position.gap(b, reach)

  Position { row, column, direction } = position
  prove every steps in 0..reach.span(direction) + 1 {
    position.height(a, steps) == position.height(b, steps)
  } by {
    position.is_on_grid(a.outline, a.rows, a.columns, reach, steps)
  }
}

pub data Failure { start: Size, direction: Direction, gap: i32 }

pub spec fn Failure.position(self, floor: Floor) -> Position {
  Position { row: @start / floor.columns, column: @start % floor.columns, direction: @direction }
}

// The plain check fails there, with the same gap.
pub spec fn Failure.is_true(self, floor: Floor, standard: Standard) -> Bool {
  opaque
  fails_at(@position(floor), floor, standard)
    and @gap == @position(floor).gap(floor, standard.reach)
}

pub fn Failure.placement(self, floor: Floor) -> Placement {
  claim result.position() == @position(floor)

  Placement { row: @start / floor.columns, column: @start % floor.columns, direction: @direction }
}

// The point under the middle of the bar, or just before it.
pub fn Failure.middle(self, floor: Floor, reach: Reach) -> Size {
  @start + reach.span(@direction) / 2 * floor.stride(@direction)
}

// Failing bars that are close together in one band. `lanes` has a bit for each, at each step from
// `from` on, and neither its first nor its last step is empty.
pub data Run { band: Band, from: Int, lanes: List<u16>, failure_count: Size }

// It has the bit for this position.
pub spec fn Run.has(self, position: Position) -> Bool {
  offset = step_of(position) - @from
  @band.has(position)
    and 0 <= offset < @lanes.size
    and has_lane(@lanes[offset], line_of(position) - @band.first_line)
}

pub fn Run.stretch(self) -> Stretch {
  Stretch { band: @band, from: @from, to: @from + @lanes.size }
}

// The steps at which its bars have their middles.
pub fn Run.middles(self, reach: Reach) -> Stretch {
  from = @from + reach.span(@band.direction) / 2
  Stretch { band: @band, from, to: from + @lanes.size }
}

pub inline fn Run.placement(self, offset: Int, lane: Int) -> Placement {
  (row, column) = @band.point(@from + offset, lane)
  Placement { row, column, direction: @band.direction }
}

pub fn failure_count(runs: [Run]) -> Size { runs.sum(run => run.failure_count) }

// A run with its bars' gaps, in order. A survey has these, but a search only needs the bars.
pub data MeasuredRun { bars: Run, gaps: List<i32> }

// Where a failure's gap is in `gaps`.
pub spec fn MeasuredRun.gap_index(self, offset: Int, lane: Int) -> Int {
  if not (0 <= offset < @bars.lanes.size and 0 <= lane <= width) { return -1 }
  lanes_before_step(@bars.lanes, offset) + lanes_before(@bars.lanes[offset], lane)
}

// It has a failure, and each that it has is a real one, with the plain check's gap.
pub spec fn MeasuredRun.is_true(self, floor: Floor, standard: Standard) -> Bool {
  @bars.lanes.size > 0 and @bars.lanes[0] != 0 and every offset in 0..@bars.lanes.size {
    every lane in 0..width {
      position = @bars.band.position(@bars.from + offset, lane)
      if has_lane(@bars.lanes[offset], lane) {
        fails_at(position, floor, standard)
          and @gaps.get(@gap_index(offset, lane)) is some(gap)
          and gap == position.gap(floor, standard.reach)
      }
    }
  }
}

// The failure in one lane of a step, whose gap is at `index`.
pub inline fn MeasuredRun.failure(
  self,
  offset: Int,
  lane: Int,
  index: Int,
  floor: Floor,
) -> Failure {
  spec position = @bars.band.position(@bars.from + offset, lane)
  claim @gaps.get(index) == result.gap
  claim if 0 <= position.column < floor.columns { result.position(floor) == position }

  (row, column) = @bars.band.point(@bars.from + offset, lane)
  Failure {
    start: row * floor.columns + column,
    direction: @bars.band.direction,
    gap: @gaps[index],
  }
}

pub data Survey {
  placements: Size = 0,
  failure_count: Size = 0,
  widest_gap: Size = 0,
  runs: List<MeasuredRun> = [],
}

pub spec fn Survey.has_only_failures(self, floor: Floor, standard: Standard) -> Bool {
  every run in @runs { run.is_true(floor, standard) }
}

pub spec fn Survey.has_every_failure(self, floor: Floor, standard: Standard) -> Bool {
  every position: Position {
    if fails_at(position, floor, standard) { is_among(position, @runs) }
  }
}

pub spec fn is_among(position: Position, runs: [MeasuredRun]) -> Bool {
  any run in runs { run.bars.has(position) }
}

pub spec fn Survey.has_widest_gap(self, floor: Floor, reach: Reach) -> Bool {
  is_some_gap(@widest_gap, floor, reach) and every position: Position {
    if position.fits(floor.outline, reach) { position.gap(floor, reach) <= @widest_gap }
  }
}

// It's 0 if the bar fits nowhere.
pub spec fn is_some_gap(gap: Int, floor: Floor, reach: Reach) -> Bool {
  gap == 0 or any position: Position {
    position.fits(floor.outline, reach) and position.gap(floor, reach) == gap
  }
}

pub spec fn Survey.is_true(self, floor: Floor, standard: Standard) -> Bool {
  @has_only_failures(floor, standard)
    and @has_every_failure(floor, standard)
    and @has_widest_gap(floor, standard.reach)
}

pub fn Survey.passes(self) -> Bool { @runs.is_empty() }

pub fn Survey.runs_without_gaps(self) -> List<Run> { @runs.map(run => run.bars) }

fn Failure.rank(self, floor: Floor) -> Int { @placement(floor).rank(floor) }

// Of two failures with the same gap, the one that's listed first counts as the worse.
pub inline fn Failure.is_worse_than(self, other: Failure, floor: Floor) -> Bool {
  @gap > other.gap or (@gap == other.gap and @rank(floor) < other.rank(floor))
}

fn MeasuredRun.add_failures(self, floor: Floor, edit failures: List<Failure>) {
  spec first = (old failures).size
  claim (old failures).is_prefix_of(failures)
  claim every at in first..failures.size { @lists(failures[at], floor) }
  claim @is_listed(failures, first, floor, @bars.lanes.size, 0)

  start = failures.size
  for offset, lanes in @bars.lanes {
    invariant failures.size == start + lanes_before_step(@bars.lanes, offset)
    invariant (old failures).is_prefix_of(failures)
      and @is_listed(failures, start, floor, offset, 0)
    invariant every at in start..failures.size { @lists(failures[at], floor) }

    each_lane(lanes, (index, lane) => {
      invariant failures.size == start + lanes_before_step(@bars.lanes, offset) + index
      invariant (old failures).is_prefix_of(failures)
        and @is_listed(failures, start, floor, offset, lane)

      failure = @failure(offset, lane, failures.size - start, floor)
      prove @has_failure(offset, lane, failure, floor)
      failures.push(failure)
    })
  }
}

pub spec fn is_named(position: Position, failures: [Failure], floor: Floor) -> Bool {
  any failure in failures { failure.position(floor) == position }
}

pub fn Survey.failures(self, floor: Floor) -> List<Failure> {
  claim every standard: Standard {
    if @is_true(floor, standard) {
      (every failure in result { failure.is_true(floor, standard) }) and every position: Position {
        if fails_at(position, floor, standard) { is_named(position, result, floor) }
      }
    }
  } by {
    lists_just_the_failures(self, result, floor, standard)
  }

  var failures = List<Failure>()
  failures.reserve_exact(@failure_count)
  for index, run in @runs {
    invariant are_listed(@runs[..index], failures, floor)

    run.add_failures(floor, edit failures)
  }

  spec unsorted = failures
  failures.sort_by_int(failure => failure.rank(floor))
  proof permutation_has_same_items(failures, unsorted)
  prove are_listed(@runs, failures, floor)
  failures
}

// A run ends at this many steps in a row with no failure.
const run_break = 32

// Groups a stretch's failing lanes into runs.
pub simd fn add_runs(edit runs: List<Run>, stretch: Stretch, failing: [u16]) {
  claim if (old runs).is_empty() { are_cut_from(runs, stretch, failing, failing.size) }

  var at: Size = 0
  while failing[at..].find_where(lanes => lanes != 0) is some(skipped) {
    invariant if (old runs).is_empty() { are_cut_from(runs, stretch, failing, at) }

    start = at + skipped
    var end = start + 1
    at = end
    while at < min(failing.size, end + run_break) {
      end = if failing[at] != 0 { at + 1 } else { end }
      at += 1
    }

    lanes = failing[start..end]
    failure_count = strip.count_lanes(lanes)
    runs.push(Run { band: stretch.band, from: stretch.from + start, lanes, failure_count })
  }
}

// `gaps` has every lane's, from the run's first step on.
fn MeasuredRun.new(take bars: Run, gaps: [Lanes]) -> MeasuredRun {
  claim result.bars == old bars
  claim are_kept(result.gaps, result.bars.lanes, gaps, result.bars.lanes.size, 0)

  var kept = List<i32>()
  kept.reserve_exact(bars.failure_count)
  for offset, lanes in bars.lanes {
    invariant kept.size == lanes_before_step(bars.lanes, offset)
      and are_kept(kept, bars.lanes, gaps, offset, 0)

    each_lane(lanes, (index, lane) => {
      invariant kept.size == lanes_before_step(bars.lanes, offset) + index
      invariant are_kept(kept, bars.lanes, gaps, offset, lane)

      kept.push(gaps[offset][lane])
    })
  }

  MeasuredRun { bars, gaps: kept }
}

// For each step of a stretch, the gap in each lane, and the lanes that fail.
pub data Measured { gaps: List<Lanes>, failing: List<u16>, widest_gap: Size }

// Measures the bars that start in a stretch, which have to end within the floor's area.
pub simd fn measure(
  stretch: Stretch,
  floor: Floor,
  layout: Layout,
  standard: Standard,
) -> Measured {
  claim if layout.is_for(floor.outline, standard.reach) and stretch.band.first_line % width == 0 {
    result.is_true(stretch, floor, standard)
  }

  claim is_widest(result.widest_gap, result.gaps)

  span = standard.reach.span(stretch.band.direction)
  heights = Stretch { ..stretch, to: stretch.to + span }.heights(floor)
  fits = layout.lanes_that_fit(stretch)
  gaps = sweep.gaps(heights, span, fits)
  proof if layout.is_for(floor.outline, standard.reach) and stretch.band.first_line % width == 0 {
    gaps_are_true(gaps, heights, fits, stretch, floor, standard.reach)
  }

  tolerance = i32.of(standard.tolerance) else i32.max_value()
  var failing = List.filled(gaps.size, u16(0)), widest: Lanes = [0; width]
  for offset, row in gaps {
    invariant every k in 0..width { is_widest_in(widest[k], gaps, k, offset) }
    invariant failing.size == gaps.size and every done in 0..offset {
      every k in 0..width {
        has_lane(failing[done], k) == (gaps[done][k] > standard.tolerance)
      }
    }

    failing[offset] = masks.bitmask_x16(k => row[k] > tolerance)
    for k in 0..width { widest[k] = max(widest[k], row[k]) }
  }

  Measured { gaps, failing, widest_gap: Size(widest.max() else 0) }
}

// Whether all of its bars fail on this floor too.
pub fn Run.fails_on(self, floor: Floor, layout: Layout, standard: Standard) -> Bool {
  proved require layout.is_for(floor.outline, standard.reach)
  require @band.first_line % width == 0
  claim every position: Position {
    if result and @has(position) { fails_at(position, floor, standard) }
  } by {
    (offset, lane) = (step_of(position) - @from, line_of(position) - @band.first_line)
    prove if @has(position) { @band.position(@from + offset, lane) == position }
  }

  failing = measure(@stretch(), floor, layout, standard).failing
  for offset, lanes in @lanes {
    if (lanes & ~failing[offset]) != 0 { return false }
  }

  true
}

fn survey_piece(piece: Stretch, floor: Floor, layout: Layout, standard: Standard) -> Survey {
  proved require layout.is_for(floor.outline, standard.reach), piece.band.first_line % width == 0
  claim result.has_only_failures(floor, standard), result.has_failures_in(piece, floor, standard)
  claim is_some_gap(result.widest_gap, floor, standard.reach)
  claim has_no_gap_over(result.widest_gap, piece, floor, standard.reach)

  measured = measure(piece, floor, layout, standard)
  var found = List<Run>()
  add_runs(edit found, piece, measured.failing)
  count = failure_count(found)
  spec bare = found
  var runs = List<MeasuredRun>()
  for index, bars in take found {
    // Each run keeps its bars, so no failure is lost, and it gains their true gaps.
    invariant runs.size == index and every at in 0..index {
      runs[at].bars == bare[at] and runs[at].is_true(floor, standard)
    }

    gaps = measured.gaps[bars.from - piece.from..]
    run = MeasuredRun(bars, gaps)
    proof run_is_true(run, piece, measured, floor, standard)
    runs.push(run)
  }

  proof runs_have_failures(runs, bare, piece, measured, floor, standard)
  proof widest_is_true(measured.widest_gap, measured.gaps, piece, floor, standard.reach)
  Survey { failure_count: count, widest_gap: measured.widest_gap, runs }
}

// Puts pieces that are near each other together, so that all four directions find the heights in a
// core's cache.
pub fn sort_by_place(edit pieces: [Stretch]) {
  claim is_permutation(pieces, old pieces)

  pieces.sort_by_int(piece => piece.band.point((piece.from + piece.to) / 2).0 / 32)
}

// Checks every placement.
pub fn whole_floor(floor: Floor, standard: Standard) -> Survey {
  claim result.is_true(floor, standard)
  claim result.passes() == passes_everywhere(floor, standard)

  with_layout(floor, Layout.of(floor, standard.reach), standard)
}

pub fn with_layout(floor: Floor, layout: Layout, standard: Standard) -> Survey {
  proved require layout.is_for(floor.outline, standard.reach)
  claim result.is_true(floor, standard)
  claim result.passes() == passes_everywhere(floor, standard)

  var pieces = layout.all_pieces(proof_only(floor.outline), proof_only(standard.reach))
  spec unsorted = pieces
  sort_by_place(edit pieces)
  proof permutation_has_same_items(pieces, unsorted)
  parts = parallel.map(pieces, piece => survey_piece(piece, floor, layout, standard))
  spec all = parts

  var total = Survey { placements: layout.placements() }
  for at, part in take parts {
    invariant total.has_only_failures(floor, standard)
    invariant is_some_gap(total.widest_gap, floor, standard.reach)
    invariant every done in 0..at { all[done].widest_gap <= total.widest_gap }
    invariant every done in 0..at { total.has_failures_in(pieces[done], floor, standard) }

    spec before = total
    total.failure_count += part.failure_count
    total.widest_gap = max(total.widest_gap, part.widest_gap)
    total.runs.append(take part.runs)
    proof joins_runs(before.runs, all[at].runs, total.runs)
  }

  prove total.has_every_failure(floor, standard)
  proof total.passes_if_floor_does(floor, standard)
  total
}
