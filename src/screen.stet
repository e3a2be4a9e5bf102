// Sorts bars into those that pass, those that fail and a few that are too close to call, at about
// twice the speed of measuring them.
//
// It's the method of sweep.stet in 16-bit lanes, with heights and slopes in 64ths. There are 32 of
// those lanes, so the first half of a stretch is screened beside the second.
import masks
import ./band { Prefetcher, Stretch }
import ./floor { Floor }
import ./strip { width }
import ./units { Span }

// The doubt grows with the span, until it's quicker to measure every bar.
pub const max_span = 100

const scale = 64

// A height is held to within this of a guess at the floor's level, so that any two can be
// subtracted. A bar that may cover a height which had to be held is in doubt.
const max_offset: i16 = 255 * scale

// So is one that rises more than this from its middle to an end. No sum wraps for the others.
const max_rise: i16 = 16_000

const pair = 2 * width

type Row = [i16; pair]

// The loops work on this many steps at once, so that they load less.
const group = 4

type Group = [Row; group]

const steepest_row: Row = [i16.max_value(); pair]

// Room to screen stretches of up to `max_steps`. The lists are as in sweep.stet.
pub type Screen { rows: List<Row>, resting: List<Row>, hinged: List<Row> }

pub fn Screen.new(max_steps: Size, longest: Span) -> Screen {
  size = max_steps.ceil_div(2) + longest + 2 * group
  Screen {
    rows: List.filled(size, [0; pair]),
    resting: List.filled(size, [0; pair]),
    hinged: List.filled(size, [0; pair]),
  }
}

// 1 / steps in 32,768ths, to the nearest that an i16 can hold.
const inverses: List<i16> = List.filled_by(max_span + 1, steps => {
  if steps <= 1 { i16.max_value() } else { i16((32_768 + steps / 2) / steps) }
})

// `a * b / 32768` to the nearest whole number, which is one instruction.
inline fn scaled(a: i16, b: i16) -> i16 { i16.wrap((i32(a) * i32(b) + 0x4000) >> 15) }

// The step and the height of a point of floor, as near as can be to one end of the stretch.
fn floor_near(stretch: Stretch, floor: Floor, is_far_end: Bool) -> (Int, Int) {
  for index in 0..stretch.size() {
    step = if is_far_end { stretch.size() - 1 - index } else { index }
    for lane in 0..width {
      (row, column) = stretch.band.point(stretch.from + step, lane)
      if floor.has_floor_at(row, column) {
        return (step, floor.heights[row * floor.columns + column])
      }
    }
  }

  (0, 0)
}

// Taking a straight line from the heights changes no gap. The second half starts at `fold`.
inline fn Screen.load(edit self, covered: Stretch, floor: Floor, fold: Size, span: Span) {
  (first, first_height) = floor_near(covered, floor, is_far_end: false)
  (last, last_height) = floor_near(covered, floor, is_far_end: true)
  trend = ((last_height - first_height) * scale / max(last - first, 1)).clamp(-10_000, 10_000)
  start = first_height * scale - trend * first
  edit rows = @rows[..fold + span]
  covered.each_step(floor, (step, heights) => {
    level = i32(start + trend * step)
    var offsets = [i16(0); width]
    for k in 0..width {
      offsets[k] = i16((heights[k] * scale -% level).clamp(-i32(max_offset), i32(max_offset)))
    }

    if step < rows.size {
      for k in 0..width { rows[step][k] = offsets[k] }
    }

    if step >= fold {
      edit row = rows[step - fold]
      for k in 0..width { row[width + k] = offsets[k] }
    }
  })
}

inline fn clear(hinges: Group, ahead: [Row], per_step: i16, edit slopes: Group) {
  require ahead.size == group

  for i in 0..group {
    for k in 0..pair {
      slopes[i][k] = max(slopes[i][k], scaled(ahead[i][k] -% hinges[i][k], per_step))
    }
  }
}

inline fn Screen.find_slopes(
  edit self,
  span: Span,
  count: Size,
  edit ahead: Prefetcher,
  floor: Floor,
) {
  (half, per_step) = (span / 2, inverses[..span + 1])
  @resting[..count + span + group].fill(steepest_row)
  for first in 0..count + half by group {
    ahead.advance(floor)
    farthest = min(span, count - 1 + span - first)
    window = @rows[first..first + farthest + group]
    var hinges: Group = [steepest_row; group], slopes: Group = [[-i16.max_value(); pair]; group]
    for i in 0..group { hinges[i] = window[i] }
    for steps in max(half - first - group, 1)..half + 1 {
      clear(hinges, window[steps..steps + group], per_step[steps], edit slopes)
    }

    edit hinged = @hinged[first..first + group]
    for i in 0..group { hinged[i] = slopes[i] }

    edit positions = @resting[first..first + farthest - half + group - 1]
    var least: Group = [steepest_row; group]
    for steps in half + 1..farthest + 1 {
      clear(hinges, window[steps..steps + group], per_step[steps], edit slopes)
      for i in 0..group - 1 {
        for k in 0..pair { least[i][k] = min(least[i + 1][k], slopes[i][k]) }
      }

      least[group - 1] = slopes[group - 1]
      edit position = positions[steps - half - 1]
      for k in 0..pair { position[k] = min(position[k], least[0][k]) }
    }

    for i in 1..group {
      edit position = positions[farthest - half + i - 1]
      for k in 0..pair { position[k] = min(position[k], least[i][k]) }
    }
  }
}

// A bit for each lane. A bar that's in neither passes.
data Verdicts { failing: u32, in_doubt: u32 }

// `left` and `right` are the slopes of a bar's halves. Carried along those to its middle, its
// points are from `bottom` to `top`.
inline fn judge(left: Row, right: Row, top: Row, bottom: Row, span: Span, limit: i16) -> Verdicts {
  longer_half = i16(span - span / 2)
  var steepest: Row = [0; pair], error: Row = [0; pair], room: Row = [0; pair], gap: Row = [0; pair]
  for k in 0..pair {
    steepest[k] = max(0 -% left[k], right[k])
    rise = steepest[k] *% longer_half

    // A slope is off by half a unit from `scaled`, and by `span / 65536` of itself from `inverses`.
    // The gap is off by at most `span` times that.
    error[k] = scaled(rise, i16(span)) +% (longer_half + 1)
    room[k] = max_offset -% rise -% error[k]
    gap[k] = top[k] -% bottom[k]
  }

  is_trusted = masks.bitmask_x32(k => steepest[k] <= max_rise / longer_half)
    & masks.bitmask_x32(k => top[k] < room[k])
    & masks.bitmask_x32(k => bottom[k] > 0 -% room[k])
  is_over = is_trusted & masks.bitmask_x32(k => gap[k] -% error[k] > limit)
  is_under = is_trusted & masks.bitmask_x32(k => gap[k] +% error[k] <= limit)
  Verdicts { failing: is_over, in_doubt: ~(is_over | is_under) }
}

inline fn Screen.judge_group(self, first: Size, span: Span, limit: i16) -> [Verdicts; group] {
  half = span / 2
  window = @rows[first..first + span + group]
  resting = @resting[first + span - half - 1..first + span - half - 1 + group]
  hinged = @hinged[first + half..first + half + group]
  var left: Group = [steepest_row; group], right = copy left
  var top = copy left, left_bottom = copy left, right_bottom = copy left
  for i in 0..group {
    (left[i], right[i]) = (resting[i], resting[i])
    (top[i], left_bottom[i], right_bottom[i]) = (window[i], window[i], window[span + i])
  }

  if span % 2 == 0 {
    for i in 0..group {
      for k in 0..pair { left[i][k] = min(left[i][k], hinged[i][k]) }
    }
  }

  // Each half is carried in from its end, a step at a time.
  for steps in 1..half + 1 {
    (before, after) = (window[steps..steps + group], window[span - steps..span - steps + group])
    for i in 0..group {
      for k in 0..pair {
        top[i][k] = max(top[i][k] +% left[i][k], before[i][k])
        left_bottom[i][k] = min(left_bottom[i][k] +% left[i][k], before[i][k])
        right_bottom[i][k] = min(right_bottom[i][k] -% right[i][k], after[i][k])
      }
    }
  }

  // With an odd span, the right half has one more step to go.
  last_step = i16(span % 2)
  var verdicts = [Verdicts { failing: 0, in_doubt: 0 }; group]
  for i in 0..group {
    var bottom: Row = [0; pair]
    for k in 0..pair {
      bottom[k] = min(left_bottom[i][k], right_bottom[i][k] -% last_step *% right[i][k])
    }

    verdicts[i] = judge(left[i], right[i], top[i], bottom, span, limit)
  }

  verdicts
}

// For each step of `starts`, sets the lanes whose bar is sure to fail, and those that are in doubt.
// Either may include lanes where no bar fits. `next` is what will be read next, which is only a
// hint.
pub simd fn Screen.sort(
  edit self,
  starts: Stretch,
  next: Stretch,
  floor: Floor,
  span: Span,
  tolerance: Size,
  edit failing: [u16],
  edit in_doubt: [u16],
) {
  require span <= max_span, failing.size == starts.size(), in_doubt.size == failing.size

  fold = failing.size.ceil_div(2)
  @load(Stretch { ..starts, to: starts.to + span }, floor, fold, span)
  var ahead = Prefetcher(next, floor)
  @find_slopes(span, fold, edit ahead, floor)

  // No gap that's trusted is as wide as this cap.
  limit = i16(min(tolerance, 511) * scale)
  for first in 0..fold by group {
    ahead.advance(floor)
    verdicts = @judge_group(first, span, limit)
    for i in 0..group {
      if first + i < fold {
        failing[first + i] = u16.wrap(verdicts[i].failing)
        in_doubt[first + i] = u16.wrap(verdicts[i].in_doubt)
      }

      if fold + first + i < failing.size {
        failing[fold + first + i] = u16(verdicts[i].failing >> width)
        in_doubt[fold + first + i] = u16(verdicts[i].in_doubt >> width)
      }
    }
  }
}
