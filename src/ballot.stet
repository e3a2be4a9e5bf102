// Adds up what the failing bars want of each point in an area, for 16 bars at a time.
//
// A sum of lines is a line. So running totals of the lines' intercepts and slopes give each point
// all of its votes in one step, however long the bar is. They're rounded differently from the plain
// sum, by less than `max_error` a vote.
import masks
import ./band { Area, Stretch }
import ./floor { Floor }
import ./placement { Reach }
import ./strip { has_lane, width }
import ./survey { Run }
import ./sweep { Row, higher, lower }
import ./task { Task }
import ./units { Height, Span, max_height }
import ./target

pub type Wide = [F64; width]

// For an area with sides of `side`, a total covers at most `steps` bars. None is steeper than
// `steepest`, or over `10 * max_height` from zero above its own points. A vote adds
// a few roundings, each of at most 2^-53 of a total, and this allows for 32.
pub fn max_error(side: Size, reach: Reach) -> F64 {
  steps = F64(side + 2 * max(reach.straight, reach.diagonal))
  steepest = 3.0 * F64(max_height) / F64(min(reach.straight, reach.diagonal))
  largest_total = steps * (10.0 * F64(max_height) + steps * steepest)
  largest_total / F64(1 << 48)
}

// The lines of some bars in each lane, added up. Steps are counted from the first bar's start.
data Sums { intercept: Wide, slope: Wide, count: Row }

inline fn no_sums() -> Sums {
  Sums { intercept: [0.0; width], slope: [0.0; width], count: [0.0; width] }
}

inline fn step_in(heights: [Height], step: Int) -> Wide {
  lanes = heights[step * width..step * width + width]
  var wide: Wide = [0.0; width]
  for k in 0..width { wide[k] = F64(lanes[k]) }
  wide
}

const block_steps = 8
const to_middle: F32 = 3.5

// More than an F32 can lose in working out a height.
const rounding: F32 = 2.0

// The highest and the lowest scanned height in a block of steps.
data Extremes { highest: Row, lowest: Row }

inline fn find_extremes(scanned: [Height], edit blocks: List<Extremes>) {
  steps = scanned.size / width
  blocks.clear()
  for first in 0..steps by block_steps {
    var highest = [i32.min_value(); width], lowest = [i32.max_value(); width]
    for step in first..min(first + block_steps, steps) {
      lanes = scanned[step * width..step * width + width]
      for k in 0..width {
        highest[k] = max(highest[k], lanes[k])
        lowest[k] = min(lowest[k], lanes[k])
      }
    }

    var block = Extremes { highest: [0.0; width], lowest: [0.0; width] }
    for k in 0..width {
      (block.highest[k], block.lowest[k]) = (F32(highest[k]), F32(lowest[k]))
    }

    blocks.push(block)
  }
}

// A line is moved once the scan is this far above it, or this far below it.
data Limits { above: F64, below: F64 }

// The lanes whose line the scan may be beyond the limits from. Few are, so this only looks at the
// middle of each block. `offset` is the number of steps by which the blocks start before the line.
inline fn may_need_lift(
  blocks: [Extremes],
  offset: Int,
  start: Wide,
  slope: Wide,
  limits: Limits,
) -> u16 {
  var rise: Row = [0.0; width], above = [-F32.infinity(); width], below = [F32.infinity(); width]
  for k in 0..width { rise[k] = F32(slope[k]) }
  var steps = [to_middle - F32(offset); width]
  for block in blocks {
    for k in 0..width {
      above[k] = higher(above[k], (-rise[k]).mul_add(steps[k], block.highest[k]))
      below[k] = lower(below[k], (-rise[k]).mul_add(steps[k], block.lowest[k]))
      steps[k] += F32(block_steps)
    }
  }

  var excess: Row = [0.0; width]
  for k in 0..width {
    level = F32(start[k])
    beyond = higher(above[k] - level - F32(limits.above), level - below[k] - F32(limits.below))
    excess[k] = rise[k].abs().mul_add(to_middle, beyond)
  }

  masks.bitmask_x16(k => excess[k] > -rounding)
}

// Moves each line as `target.line_for` does.
inline fn lift(scanned: [Height], edit start: Wide, slope: Wide, limits: Limits) {
  var highest = [-F64.infinity(); width], lowest = [F64.infinity(); width]
  var steps: F64 = 0.0
  for step in 0..scanned.size / width {
    heights = step_in(scanned, step)
    for k in 0..width {
      level = (-slope[k]).mul_add(steps, heights[k])
      highest[k] = if highest[k] > level { highest[k] } else { level }
      lowest[k] = if lowest[k] < level { lowest[k] } else { level }
    }

    steps += 1.0
  }

  for k in 0..width {
    (up, down) = (highest[k] - start[k] - limits.above, start[k] - lowest[k] - limits.below)
    start[k] += (if up > 0.0 { up } else { 0.0 }) - (if down > 0.0 { down } else { 0.0 })
  }
}

// Finds, for each step of `failing` and the one after, the sums of the failing bars that start
// before it.
inline fn running_sums(
  heights: [Height],
  scanned: [Height],
  blocks: [Extremes],
  failing: [u16],
  span: Span,
  limits: Limits,
  edit found: [Sums],
) {
  // These are the two sums of a least-squares fit. They're whole numbers, so they slide exactly.
  var total: Wide = [0.0; width], moment: Wide = [0.0; width]
  for step in 0..span {
    entering = step_in(heights, step)
    for k in 0..width {
      total[k] += entering[k]
      moment[k] = F64(2 * step - span).mul_add(entering[k], moment[k])
    }
  }

  (per_point, per_moment) = (1.0 / F64(span + 1), 6.0 / F64(span * (span + 1) * (span + 2)))
  var sums = no_sums()
  found[0] = sums
  for step, lanes in failing {
    entering = step_in(heights, step + span)
    for k in 0..width {
      total[k] += entering[k]
      moment[k] = F64(span).mul_add(entering[k], moment[k])
    }

    if lanes != 0 {
      var start: Wide = [0.0; width], slope: Wide = [0.0; width]
      for k in 0..width {
        slope[k] = moment[k] * per_moment
        start[k] = slope[k].mul_add(F64(-span) / 2.0, total[k] * per_point)
      }

      beneath = blocks[step / block_steps..(step + span) / block_steps + 1]
      if (may_need_lift(beneath, step % block_steps, start, slope, limits) & lanes) != 0 {
        lift(scanned[step * width..(step + span + 1) * width], edit start, slope, limits)
      }

      var weight: Row = [0.0; width]
      for k in 0..width {
        weight[k] = if has_lane(lanes, k) { 1.0 } else { 0.0 }
      }

      for k in 0..width { sums.count[k] += weight[k] }
      for k in 0..width {
        intercept = slope[k].mul_add(F64(-step), start[k])
        sums.intercept[k] = F64(weight[k]).mul_add(intercept, sums.intercept[k])
        sums.slope[k] = F64(weight[k]).mul_add(slope[k], sums.slope[k])
      }
    }

    found[step + 1] = sums
    leaving = step_in(heights, step)
    for k in 0..width {
      total[k] -= leaving[k]
      moment[k] = total[k].mul_add(-2.0, F64(span).mul_add(leaving[k], moment[k]))
    }
  }
}

// The sum of the heights that 16 points are asked to have, and the number of bars that ask.
pub data Votes { total: Wide, count: Row }

inline fn votes_at(sums: [Sums], step: Int, span: Span) -> Votes {
  (through, before) = (sums[min(step + 1, sums.size - 1)], sums[max(step - span, 0)])
  var votes = Votes { total: [0.0; width], count: [0.0; width] }
  for k in 0..width { votes.count[k] = through.count[k] - before.count[k] }
  for k in 0..width {
    slope = through.slope[k] - before.slope[k]
    votes.total[k] = slope.mul_add(F64(step), through.intercept[k] - before.intercept[k])
  }

  votes
}

// Each point's votes. A row has a strip's width to spare on both sides, for the lanes that are
// outside the area. Nothing reads those, and the rest is cleared as it's read, so one sheet serves
// many areas.
type Sheet {
  pitch: Size,
  totals: List<F64>,
  counts: List<F32>,
  extents: List<(Int, Int)>,  // for each row, the columns `from..to` that may have votes
}

const no_extent = (Int.max_value(), 0)

// The lists after `sheet` are only room for one run at a time.
pub type Ballot {
  sheet: Sheet,
  heights: List<Height> = [],
  scanned: List<Height> = [],
  blocks: List<Extremes> = [],
  sums: List<Sums> = [],
}

pub fn Ballot.new(rows: Size, columns: Size) -> Ballot {
  pitch = columns.round_up(width) + 2 * width
  sheet = Sheet {
    pitch,
    totals: List.filled(rows * pitch, 0.0),
    counts: List.filled(rows * pitch, 0.0),
    extents: List.filled(rows, no_extent),
  }

  Ballot { sheet }
}

// Rows and columns are counted from the area's corner.
inline fn Sheet.add(edit self, row: Int, column: Int, total: Wide, count: Row) {
  at = row * @pitch + width + column
  edit totals = @totals[at..at + width]
  for k in 0..width { totals[k] += total[k] }
  edit counts = @counts[at..at + width]
  for k in 0..width { counts[k] += count[k] }
  edit extent = @extents[row]
  extent = (min(extent.0, column), max(extent.1, column + width))
}

// Adds the votes for the steps of `voted`, from bars whose sums start at the step `origin`.
inline fn Sheet.add_sums(
  edit self,
  sums: [Sums],
  origin: Int,
  voted: Stretch,
  span: Span,
  area: Area,
) {
  if voted.band.direction is not :right {
    for step in voted.from..voted.to {
      (row, column) = voted.band.point(step)
      votes = votes_at(sums, step - origin, span)
      @add(row - area.top, column - area.left, votes.total, votes.count)
    }

    return
  }

  // Steps beyond `voted` either have no votes, or are outside the area.
  var totals: [Wide; width] = [[0.0; width]; width], counts: [Row; width] = [[0.0; width]; width]
  for first in voted.from..voted.to by width {
    for i in 0..width {
      votes = votes_at(sums, min(first + i - origin, sums.size - 1 + span), span)
      (totals[i], counts[i]) = (votes.total, votes.count)
    }

    (totals, counts) = (band.transposed(totals), band.transposed(counts))
    for i in 0..min(width, area.bottom - voted.band.first_line) {
      @add(voted.band.first_line + i - area.top, first - area.left, totals[i], counts[i])
    }
  }
}

// Adds the votes of a run's bars for the points of an area, which starts at a band's first row.
pub simd fn Ballot.add_run(edit self, run: Run, area: Area, floor: Floor, task: Task) {
  span = task.standard.reach.span(run.band.direction)
  inside = run.band.within(area)
  bars = run.stretch().limited_to(inside.from - span, inside.to)
  if inside.size() == 0 or bars.size() == 0 { return }

  covered = Stretch { ..bars, to: bars.to + span }
  size = covered.size() * width
  @heights.grow_to(size, 0)
  @scanned.grow_to(size, 0)
  covered.copy_heights(floor, edit @heights[..size])
  covered.copy_heights(task.scanned, edit @scanned[..size])
  find_extremes(@scanned[..size], edit @blocks)

  limits = Limits {
    above: F64(task.depths.grind) + target.leeway(task),
    below: F64(task.depths.fill) + target.leeway(task),
  }

  failing = run.lanes[bars.from - run.from..bars.to - run.from]
  @sums.grow_to(failing.size + 1, no_sums())
  edit sums = @sums[..failing.size + 1]
  running_sums(@heights[..size], @scanned[..size], @blocks, failing, span, limits, edit sums)
  @sheet.add_sums(sums, bars.from, covered.limited_to(inside.from, inside.to), span, area)
}

// Passes `visit` the row and column of each strip of the area that has votes, and clears them.
pub inline fn Ballot.drain(edit self, area: Area, visit: fn(Int, Int, Votes)) {
  for row in 0..area.bottom - area.top {
    (from, to) = replace(edit @sheet.extents[row], no_extent)
    for column in max(from, 0) & -width..min(to, area.right - area.left) by width {
      at = row * @sheet.pitch + width + column
      edit totals = @sheet.totals[at..at + width]
      edit counts = @sheet.counts[at..at + width]
      if masks.bitmask_x16(k => counts[k] > 0.0) == 0 { continue }

      var votes = Votes { total: [0.0; width], count: [0.0; width] }
      for k in 0..width { (votes.total[k], totals[k]) = (totals[k], 0.0) }
      for k in 0..width { (votes.count[k], counts[k]) = (counts[k], 0.0) }
      visit(area.top + row, area.left + column, votes)
    }
  }
}
