// The fast check: 16 bars side by side, one in each vector lane, that slide along their own length.
//
// Hinge a bar at a point of its left half, and lower it until it meets the floor further on. The
// least of those slopes is the one that it rests at. That takes no search, and a hinge's slopes are
// worked out once for all of the positions that cover it. One more pass finds the gap.
part proofs/sweep_gaps, proofs/sweep_slopes

import masks
import ./bar { gap_of, lies_on, room_at }
import ./proofs/rounding { Truth, carry }
import ./strip { Lanes, has_lane, profile_at, width }
import ./units { Height, Span }

// One step of each of the 16 lines.
pub type Row = [F32; width]

// The loops work on this many steps at once, so that no instruction waits for the one before.
const group = 4

type Group = [Row; group]

const infinities: Row = [F32.infinity(); width]

// Each of these is one instruction, since it needn't care about NaN.
pub inline fn higher(a: F32, b: F32) -> F32 {
  if a > b { a } else { b }
}

pub inline fn lower(a: F32, b: F32) -> F32 {
  if a < b { a } else { b }
}

// The heights above `base`, which an F32 holds exactly, and then enough rows to fill a last group.
pub inline fn as_rows(heights: [Height], base: Height) -> List<Row> {
  claim has_rows(result, heights, base, heights.size / width)

  var rows = List<Row>()
  rows.reserve(heights.size / width + group)
  for at in 0..heights.size / width {
    lanes = heights[at * width..at * width + width]
    var row: Row = [0.0; width]
    for k in 0..width { row[k] = F32(lanes[k] - base) }
    rows.push(row)
  }

  for _ in 0..group { rows.push([0.0; width]) }
  rows
}

// Raises each hinge's slope to clear its point in `ahead`, which is `1 / per_step` steps on.
inline fn clear(hinges: Group, ahead: [Row], per_step: F32, edit slopes: Group) {
  require ahead.size == group
  claim every i in 0..group {
    every k in 0..width {
      identical(slopes[i][k], higher((old slopes)[i][k], (ahead[i][k] - hinges[i][k]) * per_step))
    }
  }

  for i in 0..group {
    for k in 0..width {
      slopes[i][k] = higher(slopes[i][k], (ahead[i][k] - hinges[i][k]) * per_step)
    }
  }
}

// `resting` is for each position, after `span - span / 2 - 1` that are before the first, and comes
// from the hinges before its very middle. `hinged` is for each step, and clears half a bar from it.
data Slopes { resting: List<Row>, hinged: List<Row> }

inline fn find_slopes(rows: [Row], span: Span, count: Size) -> Slopes {
  spec sweep = Sweep { rows, span, count }
  claim sweep.has_resting(result.resting, sweep.hinge_count())
  claim result.hinged.size >= count + span / 2 and sweep.has_hinged(result.hinged, count + span / 2)

  half = span / 2
  inverses = List.filled_by(span + 1, steps => 1.0 / F32(steps))
  var resting = List.filled(count + span + 2 * group, infinities), hinged = List<Row>()
  hinged.reserve(count + half + 2 * group)
  for first in 0..count + half by group {
    invariant first % group == 0 and hinged.size == first
    invariant sweep.has_resting(resting, first) and sweep.has_hinged(hinged, first)

    farthest = min(span, count - 1 + span - first)
    window = rows[first..first + farthest + group]
    var hinges: Group = [infinities; group], slopes: Group = [[-F32.infinity(); width]; group]
    for i in 0..group { hinges[i] = window[i] }

    // Nothing before the first position's middle can be a right-hand support.
    for steps in max(half - first - group, 1)..half + 1 {
      invariant sweep.has_slopes(slopes, first, steps)

      clear(hinges, window[steps..steps + group], inverses[steps], edit slopes)
    }

    for i in 0..group { hinged.push(slopes[i]) }
    prove sweep.has_hinged(hinged, first + group)

    // Each step on from a hinge is the end of one position. Those move through `least` in turn.
    edit positions = resting[first..first + farthest - half + group - 1]
    var least: Group = [infinities; group]
    for steps in half + 1..farthest + 1 {
      invariant sweep.has_slopes(slopes, first, steps)
      invariant sweep.has_least(least, first, steps)
      invariant sweep.has_positions(positions, first, steps - half - 1)

      clear(hinges, window[steps..steps + group], inverses[steps], edit slopes)
      prove sweep.has_slopes(slopes, first, steps + 1)
      for i in 0..group - 1 {
        for k in 0..width { least[i][k] = lower(least[i + 1][k], slopes[i][k]) }
      }

      least[group - 1] = slopes[group - 1]
      prove sweep.has_least(least, first, steps + 1)
      edit position = positions[steps - half - 1]
      for k in 0..width { position[k] = lower(position[k], least[0][k]) }
    }

    for i in 1..group {
      invariant sweep.has_positions(positions, first, farthest - half + i - 1)

      edit position = positions[farthest - half + i - 1]
      for k in 0..width { position[k] = lower(position[k], least[i][k]) }
    }
  }

  for _ in 0..group { hinged.push(infinities) }
  Slopes { resting, hinged }
}

// Stands for a gap that F32s can't be trusted with.
const unknown = i32.max_value()

// An exact gap is a whole number, or at least `1 / span` above one. Rounding has moved it by under
// 2^-21.3 of `magnitude`, so while that's at most `2^20 / span`, the exact ceiling is known.
// `rounding.gap_is_whole` proves that.
inline fn whole_gap(gap: F32, magnitude: F32, span: Span) -> i32 {
  whole = i32((gap - 0.5 / F32(span)).ceil().to_int_clamped(0, 1 << 20))
  if magnitude <= F32(1 << 20) / F32(span) { whole } else { unknown }
}

inline fn lower_row(a: Row, b: Row) -> Row {
  claim every k in 0..width { identical(result[k], lower(a[k], b[k])) }

  var row = a
  for k in 0..width { row[k] = lower(a[k], b[k]) }
  row
}

inline fn carried_back(heights: Row, slopes: Row, steps: Size) -> Row {
  claim every k in 0..width {
    identical(result[k], (-slopes[k]).mul_add(F32(steps), heights[k]))
  }

  var row = heights
  for k in 0..width { row[k] = (-slopes[k]).mul_add(F32(steps), heights[k]) }
  row
}

// The slopes of the two halves of a group of bars. Carried along those to a bar's middle, the
// points so far are from `bottom` to `top`.
data Carried { left: Group, right: Group, top: Group, bottom: Group }

// A bar that balances on its middle point has two slopes, and the one that lifts each half of it
// leaves the wider gap there.
inline fn Carried.new(window: [Row], span: Span, resting: [Row], hinged: [Row]) -> Carried {
  require window.size == span + group, resting.size == group, hinged.size == group
  claim every i in 0..group {
    every k in 0..width {
      (slope, middle) = (resting[i][k], window[span / 2 + i][k])
      identical(result.right[i][k], slope)
        and identical(result.top[i][k], middle)
        and if span % 2 == 0 {
          identical(result.left[i][k], lower(slope, hinged[i][k]))
            and identical(result.bottom[i][k], middle)
        } else {
          identical(result.left[i][k], slope)
            and identical(
              result.bottom[i][k],
              lower(middle, (-slope).mul_add(F32(span / 2 + 1), window[span + i][k])),
            )
        }
    }
  }

  half = span / 2
  var left: Group = [infinities; group], right = copy left, top = copy left, bottom = copy left
  for i in 0..group {
    (right[i], left[i]) = (resting[i], resting[i])
    (top[i], bottom[i]) = (window[half + i], window[half + i])
  }

  if span % 2 == 0 {
    for i in 0..group { left[i] = lower_row(left[i], hinged[i]) }
  } else {
    ends = window[span..span + group]
    for i in 0..group {
      bottom[i] = lower_row(bottom[i], carried_back(ends[i], right[i], half + 1))
    }
  }

  Carried { left, right, top, bottom }
}

// Adds the points that are `distance` steps before and after each bar's middle.
inline fn Carried.add(edit self, before: [Row], after: [Row], distance: Row) {
  require before.size == group, after.size == group
  claim identical(@left, old @left) and identical(@right, old @right)
  claim every i in 0..group {
    every k in 0..width {
      from_left = @left[i][k].mul_add(distance[k], before[i][k])
      from_right = (-@right[i][k]).mul_add(distance[k], after[i][k])
      identical(@top[i][k], higher((old @top)[i][k], from_left))
        and identical(@bottom[i][k], lower((old @bottom)[i][k], lower(from_left, from_right)))
    }
  }

  for i in 0..group {
    for k in 0..width {
      from_left = @left[i][k].mul_add(distance[k], before[i][k])
      from_right = (-@right[i][k]).mul_add(distance[k], after[i][k])
      @top[i][k] = higher(@top[i][k], from_left)
      @bottom[i][k] = lower(@bottom[i][k], lower(from_left, from_right))
    }
  }
}

inline fn gap_between(top: F32, bottom: F32, left: F32, right: F32, span: Span) -> i32 {
  gap = top - bottom
  whole_gap(gap, higher(-left, right).mul_add(F32(span / 2 + 1), top.abs() + gap), span)
}

inline fn Carried.gaps(self, span: Span) -> [Lanes; group] {
  claim every i in 0..group {
    every k in 0..width {
      result[i][k] == gap_between(@top[i][k], @bottom[i][k], @left[i][k], @right[i][k], span)
    }
  }

  var gaps: [Lanes; group] = [[0; width]; group]
  for i in 0..group {
    for k in 0..width {
      gaps[i][k] = gap_between(@top[i][k], @bottom[i][k], @left[i][k], @right[i][k], span)
    }
  }

  gaps
}

// Measures a group of positions.
inline fn measure(window: [Row], span: Span, resting: [Row], hinged: [Row]) -> [Lanes; group] {
  require window.size == span + group, resting.size == group, hinged.size == group
  claim every i in 0..group {
    every k in 0..width {
      result[i][k] == bar_at(window, span, resting, hinged, i, k).gap()
    }
  }

  half = span / 2
  var carried = Carried(window, span, resting, hinged), distance: Row = [0.0; width]

  for steps in 1..half + 1 {
    invariant every k in 0..width { identical(distance[k], F32(steps - 1)) }
    invariant every i in 0..group {
      every k in 0..width {
        carried.has(i, k, bar_at(window, span, resting, hinged, i, k), steps)
      }
    }

    before = window[half - steps..half - steps + group]
    after = window[half + steps..half + steps + group]
    for k in 0..width { distance[k] += 1.0 }
    prove every k in 0..width { identical(distance[k], F32(steps)) } by {
      rounding.counts_exactly(steps)
    }

    carried.add(before, after, distance)
    prove every i in 0..group {
      every k in 0..width {
        carried.has(i, k, bar_at(window, span, resting, hinged, i, k), steps + 1)
      }
    } by {
      takes_a_step(bar_at(window, span, resting, hinged, i, k), steps)
    }
  }

  carried.gaps(span)
}

// Finding slopes starts with about half a bar's worth of hinges, however few the positions are.
fn is_worth_sweeping(span: Span, count: Size) -> Bool { count >= span / 32 }

// The plain check's gap for the position `at` of the lane `k`.
pub spec fn gap_at(heights: [Height], span: Span, at: Int, k: Int) -> Int {
  gap_of(profile_at(heights, at * width + k, width, span))
}

// `heights` has the 16 lines' heights for one step after another, and `fits` has the lanes to
// measure at each position. Returns their gaps, and 0 in the other lanes.
pub simd fn gaps(heights: [Height], span: Span, fits: [u16]) -> List<Lanes> {
  require heights.size == (fits.size + span) * width
  claim result.size == fits.size
  claim every at in 0..fits.size {
    every k in 0..width {
      result[at][k] == if has_lane(fits[at], k) { gap_at(heights, span, at, k) } else { 0 }
    }
  }

  // All that this adds is that it returns, and without a panic.
  tested claim same as plain_gaps

  var found = List<Lanes>()
  found.reserve(fits.size + group)
  if is_worth_sweeping(span, fits.size) and fits.find_where(lanes => lanes != 0) is some(at) {
    base = heights[at * width + fits[at].trailing_zeros()]
    rows = as_rows(heights, base)
    slopes = find_slopes(rows, span, fits.size)
    for first in 0..fits.size by group {
      invariant found.size == first
        and are_true_or_unknown(found, heights, span, min(first, fits.size))

      (resting, hinged) = (first + span - span / 2 - 1, first + span / 2)
      measured = measure(
        rows[first..first + span + group],
        span,
        slopes.resting[resting..resting + group],
        slopes.hinged[hinged..hinged + group],
      )

      proof group_is_true_or_unknown(
        heights,
        base,
        Sweep { rows, span, count: fits.size },
        slopes,
        first,
        measured,
      )
      for i in 0..group { found.push(measured[i]) }
    }

    found.truncate(fits.size)
  } else {
    found.grow_to(fits.size, [unknown; width])
  }

  // What the vector code couldn't be sure of is left for exact arithmetic.
  prove are_true_or_unknown(found, heights, span, fits.size)
  for at, lanes in fits {
    invariant every done in 0..at {
      every k in 0..width {
        found[done][k] == if has_lane(fits[done], k) { gap_at(heights, span, done, k) } else { 0 }
      }
    }

    var row = found[at]
    if (masks.bitmask_x16(k => row[k] == unknown) & lanes) != 0 {
      row = strip.gaps(heights[at * width..], width, span)
      prove every k in 0..width { row[k] == gap_at(heights, span, at, k) } by {
        prove profile_at(heights[at * width..], k, width, span)
          == profile_at(heights, at * width + k, width, span)
      }
    }

    for k in 0..width {
      row[k] = if has_lane(lanes, k) { row[k] } else { 0 }
    }

    found[at] = row
  }

  found
}

fn plain_gaps(heights: [Height], span: Span, fits: [u16]) -> List<Lanes> {
  require heights.size == (fits.size + span) * width

  var found = List<Lanes>.filled(fits.size, [0; width])
  for at, lanes in fits {
    for k in 0..width {
      if has_lane(lanes, k) {
        found[at][k] = strip.plain_gap(heights[at * width + k..], width, span)
      }
    }
  }

  found
}
