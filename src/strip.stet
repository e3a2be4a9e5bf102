// Measures 16 bars side by side, one in each vector lane, in whole numbers. It's slower than
// sweep.stet, but it takes any heights, and the bars needn't be neighbors along their length.
//
// A bar rests on the highest line that joins a point of its left half to a point of its right half.
// The search starts from the two ends. A pass finds the point in each half that's highest above the
// current line, and moves the line to those two, which raises its middle. When a pass finds nothing
// above the line, the bar is at rest, and the same pass has found the widest gap.
part proofs/strip

import masks
import ./bar { gap_across, gap_of }
import ./units { Height, Span, max_height, max_span }

pub const width = 16

pub type Lanes = [i32; width]

pub inline fn has_lane(lanes: u16, k: masks.Lane16) -> Bool { (lanes & (u16(1) << k)) != 0 }

// The number of lanes before `end` whose bits are set.
pub spec fn lanes_before(lanes: u16, end: Int) -> Int {
  require 0 <= end <= width
  decreases end
  claim 0 <= result <= end

  if end == 0 { 0 } else { lanes_before(lanes, end - 1) + Int(has_lane(lanes, end - 1)) }
}

// The same, in all of the steps before `end`.
pub spec fn lanes_before_step(steps: [u16], end: Int) -> Int {
  require 0 <= end <= steps.size
  decreases end
  claim result >= 0

  if end == 0 {
    0
  } else {
    lanes_before_step(steps, end - 1) + lanes_before(steps[end - 1], width)
  }
}

// Calls `visit` for each lane whose bit is set, with the number of calls so far and the lane.
pub inline fn each_lane(lanes: u16, visit: fn(Int, Int)) {
  var rest = lanes, index: Size = 0
  proof skips_clear_lanes(lanes, 0, lanes.trailing_zeros())
  while rest != 0 {
    invariant are_left(rest, lanes), index == lanes_before(lanes, rest.trailing_zeros())

    proof takes_first_lane(rest, lanes)
    visit(index, rest.trailing_zeros())
    (index, rest) = (index + 1, rest & (rest - 1))
  }
}

// It counts two bytes' bits side by side, since few processors have a vector instruction for that.
inline fn count_bits(lanes: u16) -> u16 {
  claim result == lanes.count_ones()

  pairs = lanes -% ((lanes >> 1) & 0x5555)
  fours = (pairs & 0x3333) +% ((pairs >> 2) & 0x3333)
  bytes = (fours +% (fours >> 4)) & 0x0f0f
  (bytes +% (bytes >> 8)) & 0x1f
}

// The number of lanes that are set in all of these steps.
pub inline fn count_lanes(steps: [u16]) -> Size {
  claim result == lanes_before_step(steps, steps.size)

  var count: Size = 0
  for lanes in steps {
    proof counts_lanes(lanes)
    count += count_bits(lanes)
  }

  count
}

// The heights under a bar that starts at `heights[start]`, and covers every `stride`th one.
pub spec fn profile_at(heights: [Height], start: Int, stride: Int, span: Span) -> [Height] {
  opaque

  claim result.size == span + 1
  claim every step in 0..span + 1 { result[step] == height_at(heights, start, stride, step) }

  range_list(0, span + 1).map(step => height_at(heights, start, stride, step))
}

pub spec fn height_at(heights: [Height], start: Int, stride: Int, step: Int) -> Height {
  heights.get(start + step * stride) else 0
}

// A contact is a point's height and its step along the bar in one number, so that a single blend
// keeps both.
const step_bits = 12
const step_mask: i32 = (1 << step_bits) - 1

inline fn contact(height: Height, step: i32) -> i32 {
  claim if 0 <= step <= step_mask { height_of(result) == height and step_of(result) == step }

  (height <<% step_bits) | step
}

inline fn height_of(packed: i32) -> i32 { packed >> step_bits }
inline fn step_of(packed: i32) -> i32 { packed & step_mask }

// A point's score is `height * run - step * rise`, which is the same for all the points of a line,
// and larger above it. The limits on Height and Span keep a score within 1.2e9, and the difference
// of two within 1.6e9, so the wrapping operators below never wrap. They only spare a guard.
data Line { run: Lanes, rise: Lanes, score: Lanes }

inline fn line_through(left: Lanes, right: Lanes) -> Line {
  proved require every k in 0..width { are_in_order(left[k], right[k]) }
  claim every k in 0..width { result.joins(k, left[k], right[k]) }

  var line = Line { run: [0; width], rise: [0; width], score: [0; width] }
  for k in 0..width {
    line.run[k] = step_of(right[k]) - step_of(left[k])
    line.rise[k] = height_of(right[k]) - height_of(left[k])
    line.score[k] = height_of(left[k]) *% line.run[k] -% step_of(left[k]) *% line.rise[k]
  }

  line
}

// Moves `support` to the point in steps `from..to` that's highest above the line, if any is above
// it, and brings `lowest` down to the least score there.
inline fn search_half(
  heights: [Height],
  stride: Size,
  from: Size,
  to: Size,
  line: Line,
  edit support: Lanes,
  edit lowest: Lanes,
) {
  proved require from <= to <= max_span + 1
  proved require every k in 0..width {
    line.is_in_range(k) and line.score_at(heights, stride, k, step_of(support[k])) == line.score[k]
  }

  claim every k in 0..width {
    line.found_lowest(heights, stride, k, from, to, (old lowest)[k], lowest[k])
      and line.found_highest(heights, stride, k, from, to, (old support)[k], support[k])
  }

  var highest = line.score, climb: Lanes = [0; width]
  for k in 0..width { climb[k] = i32(from) *% line.rise[k] }

  var at = from * stride
  for step in i32(from)..i32(to) {
    invariant at == step * stride
    invariant every k in 0..width {
      climb[k] == step * line.rise[k]
        and line.found_lowest(heights, stride, k, from, step, (old lowest)[k], lowest[k])
        and line.found_highest(heights, stride, k, from, step, (old support)[k], support[k])
        and highest[k] == line.score_of(heights, stride, k, (old support)[k], support[k])
    }

    row = heights[at..at + width]
    for k in 0..width {
      score = row[k] *% line.run[k] -% climb[k]
      prove score == line.score_at(heights, stride, k, step)
      support[k] = if score > highest[k] { contact(row[k], step) } else { support[k] }
      highest[k] = max(highest[k], score)
      lowest[k] = min(lowest[k], score)
      climb[k] = climb[k] +% line.rise[k]
    }

    at += stride
  }
}

// Vectors can only divide floats. Less a half, the quotient is at least 1/8000 from any whole
// number, which is far more than an F64 can lose.
inline fn divide_up(room: i32, run: i32) -> i32 {
  claim if room >= 0 and 1 <= run <= max_span { (result - 1) * run < room <= result * run }

  i32(((F64(room) - 0.5) / F64(run)).ceil().to_int_clamped(0, i32.max_value()))
}

// Rests the bars on one point before the step `split` and one from it on, and raises `widest` to
// their gaps. Returns true if any of them lies on the point at `split`.
inline fn settle(
  heights: [Height],
  stride: Size,
  span: Span,
  split: Size,
  edit widest: Lanes,
) -> Bool {
  proved require 0 < split <= span
  claim every k in 0..width {
    widest[k] == max((old widest)[k], gap_across(profile_at(heights, k, stride, span), split))
  }

  claim if not result {
    split < span and every k in 0..width {
      gap_across(profile_at(heights, k, stride, span), split + 1)
        == gap_across(profile_at(heights, k, stride, span), split)
    }
  }

  var left: Lanes = [0; width], right: Lanes = [0; width]
  for k in 0..width { left[k] = contact(heights[k], 0) }
  far_end = heights[span * stride..span * stride + width]
  for k in 0..width { right[k] = contact(far_end[k], i32(span)) }

  loop {
    invariant every k in 0..width {
      is_contact(heights, stride, k, left[k], 0, split)
        and is_contact(heights, stride, k, right[k], split, span + 1)
    }

    line = line_through(left, right)
    var next_left = left, next_right = right, lowest = copy line.score
    search_half(heights, stride, 0, split, line, edit next_left, edit lowest)
    search_half(heights, stride, split, span + 1, line, edit next_right, edit lowest)

    var moved: i32 = 0
    for k in 0..width {
      invariant if moved == 0 {
        every done in 0..k {
          next_left[done] == left[done] and next_right[done] == right[done]
        }
      }

      moved |= (next_left[k] ^ left[k]) | (next_right[k] ^ right[k])
    }

    (left, right) = (next_left, next_right)
    if moved != 0 { continue }

    var is_on_split: i32 = 0
    prove every k in 0..width {
      line.is_at_rest(heights, stride, span, k, left[k], right[k], lowest[k])
    }

    for k in 0..width {
      invariant every later in k..width { widest[later] == (old widest)[later] }
      invariant every done in 0..k {
        widest[done]
          == max((old widest)[done], gap_across(profile_at(heights, done, stride, span), split))
      }

      invariant if is_on_split == 0 {
        (k == 0 or split < span) and every done in 0..k {
          gap_across(profile_at(heights, done, stride, span), split + 1)
            == gap_across(profile_at(heights, done, stride, span), split)
        }
      }

      gap = divide_up(line.score[k] -% lowest[k], line.run[k])
      proof rest_gives_gap(line, heights, stride, span, k, left[k], right[k], lowest[k], gap)
      widest[k] = max(widest[k], gap)
      is_on_split |= if step_of(right[k]) == i32(split) { 1 } else { 0 }
    }

    return is_on_split != 0
  }
}

// Returns the gaps under the bars that start at `heights[0]` to `heights[15]`.
pub simd fn gaps(heights: [Height], stride: Size, span: Span) -> Lanes {
  require span * stride + width <= heights.size
  claim every k in 0..width { result[k] == gap_of(profile_at(heights, k, stride, span)) }

  // All that this adds is that the search ends, and without a panic.
  tested claim same as plain_gaps

  var widest: Lanes = [0; width]
  split = (span + 1) / 2
  is_on_split = settle(heights, stride, span, split, edit widest)

  // With an even span that's the very middle, so such a bar can also tip the other way.
  if is_on_split and span % 2 == 0 { _ = settle(heights, stride, span, split + 1, edit widest) }

  widest
}

pub fn plain_gap(heights: [Height], stride: Size, span: Span) -> i32 {
  require span * stride < heights.size

  i32(bar.lay(List.filled_by(span + 1, step => heights[step * stride])).gap)
}

fn plain_gaps(heights: [Height], stride: Size, span: Span) -> Lanes {
  require span * stride + width <= heights.size

  var found: Lanes = [0; width]
  for k in 0..width { found[k] = plain_gap(heights[k..], stride, span) }
  found
}
