// How a piece's gaps and failing lanes become runs.
part of survey

spec fn are_true(gaps: [Lanes], stretch: Stretch, floor: Floor, reach: Reach) -> Bool {
  gaps.size == max(stretch.to - stretch.from, 0) and every offset in 0..gaps.size {
    every lane in 0..width {
      position = stretch.band.position(stretch.from + offset, lane)
      gaps[offset][lane]
        == if position.fits(floor.outline, reach) { position.gap(floor, reach) } else { 0 }
    }
  }
}

spec fn Measured.is_true(self, stretch: Stretch, floor: Floor, standard: Standard) -> Bool {
  are_true(@gaps, stretch, floor, standard.reach)
    and @failing.size == @gaps.size
    and every offset in 0..@gaps.size {
      every lane in 0..width {
        has_lane(@failing[offset], lane) == (@gaps[offset][lane] > standard.tolerance)
      }
    }
}

proof fn lane_holds_profile(
  heights: [Height],
  covered: Stretch,
  floor: Floor,
  reach: Reach,
  offset: Int,
  lane: masks.Lane16,
) {
  spec (span, position) =
    (reach.span(covered.band.direction), covered.band.position(covered.from + offset, lane))

  require 0 <= offset, (offset + span + 1) * width <= heights.size
  require covered.has_heights(floor, heights, heights.size / width),
    position.fits(floor.outline, reach)

  claim sweep.gap_at(heights, span, offset, lane) == position.gap(floor, reach)

  profile = strip.profile_at(heights, offset * width + lane, width, span)
  prove every steps in 0..span + 1 { profile[steps] == position.height(floor, steps) } by {
    position.is_on_grid(floor.outline, floor.rows, floor.columns, reach, steps)
    prove covered.band.has_height(
      floor,
      covered.from + (offset + steps),
      lane,
      heights[(offset + steps) * width + lane],
    )
  }
}

proof fn gaps_are_true(
  gaps: [Lanes],
  heights: [Height],
  fits: [u16],
  stretch: Stretch,
  floor: Floor,
  reach: Reach,
) {
  spec span = reach.span(stretch.band.direction)

  require stretch.to + span <= Int.max_value(), are_fits(fits, stretch, floor.outline, reach)
  require gaps.size == fits.size, heights.size == (fits.size + span) * width

  spec covered = Stretch { ..stretch, to: stretch.to + span }

  require covered.has_heights(floor, heights, heights.size / width)
  require every at in 0..fits.size {
    every k in 0..width {
      gaps[at][k] == if has_lane(fits[at], k) { sweep.gap_at(heights, span, at, k) } else { 0 }
    }
  }

  claim are_true(gaps, stretch, floor, reach)

  prove every offset in 0..gaps.size {
    every lane in 0..width {
      position = stretch.band.position(stretch.from + offset, lane)
      if position.fits(floor.outline, reach) {
        sweep.gap_at(heights, span, offset, lane) == position.gap(floor, reach)
      }
    }
  } by {
    lane_holds_profile(heights, covered, floor, reach, offset, lane)
  }
}

// `widest` is the widest of a lane's gaps before the step `end`, or 0.
spec fn is_widest_in(widest: Int, gaps: [Lanes], k: masks.Lane16, end: Int) -> Bool {
  end <= gaps.size
    and widest >= 0
    and (every offset in 0..end { gaps[offset][k] <= widest })
    and (widest == 0 or any offset in 0..end { gaps[offset][k] == widest })
}

spec fn is_widest(widest: Int, gaps: [Lanes]) -> Bool {
  (every offset in 0..gaps.size {
    every k in 0..width { gaps[offset][k] <= widest }
  })
    and (widest == 0 or any offset in 0..gaps.size {
      any k in 0..width { gaps[offset][k] == widest }
    })
}

spec fn has_no_gap_over(widest: Int, piece: Stretch, floor: Floor, reach: Reach) -> Bool {
  every position: Position {
    if piece.has(position) and position.fits(floor.outline, reach) {
      position.gap(floor, reach) <= widest
    }
  }
}

proof fn widest_is_true(widest: Int, gaps: [Lanes], piece: Stretch, floor: Floor, reach: Reach) {
  require are_true(gaps, piece, floor, reach), is_widest(widest, gaps)
  claim is_some_gap(widest, floor, reach)
  claim every position: Position {
    if piece.has(position) and position.fits(floor.outline, reach) {
      position.gap(floor, reach) <= widest
    }
  } by {
    (offset, lane) = (step_of(position) - piece.from, line_of(position) - piece.band.first_line)
    prove piece.band.position(piece.from + offset, lane) == position
  }
}

spec fn Run.is_cut_from(self, stretch: Stretch, failing: [u16]) -> Bool {
  start = @from - stretch.from
  @band == stretch.band
    and 0 <= start < start + @lanes.size <= failing.size
    and @lanes[0] != 0
    and every offset in 0..@lanes.size { @lanes[offset] == failing[start + offset] }
}

// The runs have every failing step before `end`.
spec fn are_cut_from(runs: [Run], stretch: Stretch, failing: [u16], end: Int) -> Bool {
  end <= failing.size
    and (every run in runs { run.is_cut_from(stretch, failing) })
    and every step in 0..end {
      failing[step] == 0
        or any run in runs { run.from <= stretch.from + step < run.from + run.lanes.size }
    }
}

// `kept` has the gap of each lane that's set, up to the lane `end_lane` of the step `end`.
spec fn are_kept(kept: [i32], steps: [u16], gaps: [Lanes], end: Int, end_lane: Int) -> Bool {
  every offset in 0..steps.size {
    every lane in 0..width {
      if has_lane(steps[offset], lane) and (offset < end or offset == end and lane < end_lane) {
        index = lanes_before_step(steps, offset) + lanes_before(steps[offset], lane)
        offset < gaps.size and index < kept.size and kept[index] == gaps[offset][lane]
      }
    }
  }
}

proof fn run_is_true(
  run: MeasuredRun,
  piece: Stretch,
  measured: Measured,
  floor: Floor,
  standard: Standard,
) {
  require measured.is_true(piece, floor, standard), run.bars.is_cut_from(piece, measured.failing)
  require are_kept(
    run.gaps,
    run.bars.lanes,
    measured.gaps[run.bars.from - piece.from..],
    run.bars.lanes.size,
    0,
  )
  claim run.is_true(floor, standard)
}

spec fn Survey.has_failures_in(self, piece: Stretch, floor: Floor, standard: Standard) -> Bool {
  every position: Position {
    if piece.has(position) and fails_at(position, floor, standard) { is_among(position, @runs) }
  }
}

proof fn runs_have_failures(
  runs: [MeasuredRun],
  bare: [Run],
  piece: Stretch,
  measured: Measured,
  floor: Floor,
  standard: Standard,
) {
  require measured.is_true(piece, floor, standard),
    are_cut_from(bare, piece, measured.failing, measured.failing.size)
  require runs.size == bare.size, every at in 0..runs.size { runs[at].bars == bare[at] }
  claim every position: Position {
    if piece.has(position) and fails_at(position, floor, standard) { is_among(position, runs) }
  } by {
    (offset, lane) = (step_of(position) - piece.from, line_of(position) - piece.band.first_line)
    prove piece.band.position(piece.from + offset, lane) == position
  }
}

proof fn joins_runs(earlier: [MeasuredRun], later: [MeasuredRun], runs: [MeasuredRun]) {
  require runs == earlier + later
  claim every position: Position {
    if is_among(position, earlier) or is_among(position, later) { is_among(position, runs) }
  }
}

proof fn Survey.passes_if_floor_does(self, floor: Floor, standard: Standard) {
  require @is_true(floor, standard)
  claim @passes() == passes_everywhere(floor, standard)
}

// `failure` is what the run says about one of its lanes.
pub spec fn MeasuredRun.has_failure(
  self,
  offset: Int,
  lane: Int,
  failure: Failure,
  floor: Floor,
) -> Bool {
  position = @bars.band.position(@bars.from + offset, lane)
  0 <= offset < @bars.lanes.size
    and 0 <= lane < width
    and has_lane(@bars.lanes[offset], lane)
    and @gaps.get(@gap_index(offset, lane)) == failure.gap
    and if 0 <= position.column < floor.columns { failure.position(floor) == position }
}

pub spec fn MeasuredRun.lists(self, failure: Failure, floor: Floor) -> Bool {
  opaque
  any offset in 0..@bars.lanes.size {
    any lane in 0..width { @has_failure(offset, lane, failure, floor) }
  }
}

// From `first` on, the list has its failures up to the lane `end_lane` of the step `end`.
spec fn MeasuredRun.is_listed(
  self,
  failures: [Failure],
  first: Int,
  floor: Floor,
  end: Int,
  end_lane: Int,
) -> Bool {
  every offset in 0..@bars.lanes.size {
    every lane in 0..width {
      if has_lane(@bars.lanes[offset], lane)
          and (offset < end or offset == end and lane < end_lane) {
        at = first + @gap_index(offset, lane)
        0 <= at < failures.size and @has_failure(offset, lane, failures[at], floor)
      }
    }
  }
}

spec fn are_listed(runs: [MeasuredRun], failures: [Failure], floor: Floor) -> Bool {
  (every failure in failures {
    any run in runs { run.lists(failure, floor) }
  })
    and every position: Position {
      if 0 <= position.column < floor.columns and is_among(position, runs) {
        is_named(position, failures, floor)
      }
    }
}

// Only the number of `grid`'s columns matters.
pub proof fn MeasuredRun.lists_true_failure(
  self,
  failure: Failure,
  grid: Floor,
  floor: Floor,
  standard: Standard,
) {
  require @is_true(floor, standard), @lists(failure, grid), grid.columns == floor.columns
  claim failure.is_true(floor, standard)

  prove every offset in 0..@bars.lanes.size {
    every lane in 0..width {
      if @has_failure(offset, lane, failure, grid) { failure.is_true(floor, standard) }
    }
  } by {
    position = @bars.band.position(@bars.from + offset, lane)
    position.is_on_grid(floor.outline, floor.rows, floor.columns, standard.reach, 0)
  }
}

proof fn lists_just_the_failures(
  survey: Survey,
  failures: [Failure],
  floor: Floor,
  standard: Standard,
) {
  require survey.is_true(floor, standard), are_listed(survey.runs, failures, floor)
  claim every failure in failures { failure.is_true(floor, standard) } by {
    prove every run in survey.runs {
      if run.lists(failure, floor) { failure.is_true(floor, standard) }
    } by {
      run.lists_true_failure(failure, floor, floor, standard)
    }
  }

  claim every position: Position {
    if fails_at(position, floor, standard) { is_named(position, failures, floor) }
  } by {
    position.is_on_grid(floor.outline, floor.rows, floor.columns, standard.reach, 0)
  }
}
