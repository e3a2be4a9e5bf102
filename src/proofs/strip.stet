// What each pass of the search has found in the lane `k`, and why the last one gives the gap.
part of strip

// `packed` is one of the lane's points in the steps `from..to`.
spec fn is_contact(
  heights: [Height],
  stride: Int,
  k: Int,
  packed: i32,
  from: Int,
  to: Int,
) -> Bool {
  from <= step_of(packed) < to
    and height_of(packed) == height_at(heights, k, stride, step_of(packed))
}

spec fn are_in_order(left: i32, right: i32) -> Bool {
  step_of(left) < step_of(right) <= max_span
    and -max_height <= height_of(left) <= max_height
    and -max_height <= height_of(right) <= max_height
}

spec fn Line.is_in_range(self, k: masks.Lane16) -> Bool {
  0 < @run[k] <= max_span and -2 * max_height <= @rise[k] <= 2 * max_height
}

spec fn Line.joins(self, k: masks.Lane16, left: i32, right: i32) -> Bool {
  @is_in_range(k)
    and @run[k] == step_of(right) - step_of(left)
    and @rise[k] == height_of(right) - height_of(left)
    and @score[k] == height_of(left) * @run[k] - step_of(left) * @rise[k]
}

spec fn Line.score_at(self, heights: [Height], stride: Int, k: masks.Lane16, step: Int) -> Int {
  height_at(heights, k, stride, step) * @run[k] - step * @rise[k]
}

// The score of a support that has moved from `start`, or else the line's own.
spec fn Line.score_of(
  self,
  heights: [Height],
  stride: Int,
  k: masks.Lane16,
  start: i32,
  support: i32,
) -> Int {
  if support == start { @score[k] } else { @score_at(heights, stride, k, step_of(support)) }
}

spec fn Line.found_lowest(
  self,
  heights: [Height],
  stride: Int,
  k: masks.Lane16,
  from: Int,
  to: Int,
  start: Int,
  lowest: Int,
) -> Bool {
  lowest <= start
    and (every step in from..to { lowest <= @score_at(heights, stride, k, step) })
    and (lowest == start or any step in from..to { lowest == @score_at(heights, stride, k, step) })
}

spec fn Line.found_highest(
  self,
  heights: [Height],
  stride: Int,
  k: masks.Lane16,
  from: Int,
  to: Int,
  start: i32,
  support: i32,
) -> Bool {
  (support == start or is_contact(heights, stride, k, support, from, to))
    and every step in from..to {
      @score_at(heights, stride, k, step) <= @score_of(heights, stride, k, start, support)
    }
}

// The line joins two of the lane's points, none is above it, and `lowest` is the least score.
spec fn Line.is_at_rest(
  self,
  heights: [Height],
  stride: Int,
  span: Span,
  k: masks.Lane16,
  left: i32,
  right: i32,
  lowest: Int,
) -> Bool {
  @joins(k, left, right)
    and is_contact(heights, stride, k, left, 0, span + 1)
    and is_contact(heights, stride, k, right, 0, span + 1)
    and (every step in 0..span + 1 { lowest <= @score_at(heights, stride, k, step) <= @score[k] })
    and any step in 0..span + 1 { lowest == @score_at(heights, stride, k, step) }
}

proof fn rest_gives_gap(
  line: Line,
  heights: [Height],
  stride: Int,
  span: Span,
  k: masks.Lane16,
  left: i32,
  right: i32,
  lowest: i32,
  gap: i32,
) {
  require line.is_at_rest(heights, stride, span, k, left, right, lowest)
  require gap == divide_up(line.score[k] -% lowest, line.run[k])
  claim every split in step_of(left) + 1..step_of(right) + 1 {
    gap == gap_across(profile_at(heights, k, stride, span), split)
  } by {
    bar.only_one_gap(
      profile_at(heights, k, stride, span),
      step_of(left),
      step_of(right),
      gap,
      split,
    )
  }

  profile = profile_at(heights, k, stride, span)
  (a, b) = (step_of(left), step_of(right))
  prove every step in 0..span + 1 {
    bar.room_at(profile, a, b, step) == line.score[k] - line.score_at(heights, stride, k, step)
  }

  prove every step in 0..span + 1 { bar.room_at(profile, a, b, step) <= 1_600_000_000 }
  prove bar.leaves(profile, a, b, gap)
}

// `rest` is `lanes` without some of its lowest.
spec fn are_left(rest: u16, lanes: u16) -> Bool {
  every k in 0..width {
    has_lane(rest, k) == (k >= rest.trailing_zeros() and has_lane(lanes, k))
  }
}

proof fn skips_clear_lanes(lanes: u16, from: Int, to: Int) {
  require 0 <= from <= to <= width, every k in from..to { not has_lane(lanes, k) }
  decreases to
  claim lanes_before(lanes, to) == lanes_before(lanes, from)

  if from < to { skips_clear_lanes(lanes, from, to - 1) }
}

proof fn takes_first_lane(rest: u16, lanes: u16) {
  require rest != 0, are_left(rest, lanes)

  spec (lane, next) = (rest.trailing_zeros(), (rest & (rest - 1)).trailing_zeros())
  claim lane < next <= width and has_lane(lanes, lane), are_left(rest & (rest - 1), lanes)
  claim every k in lane + 1..next { not has_lane(lanes, k) }
  claim lanes_before(lanes, next) == lanes_before(lanes, lane) + 1

  skips_clear_lanes(lanes, lane + 1, next)
}

pub proof fn counts_lanes(lanes: u16) { claim lanes.count_ones() == lanes_before(lanes, width) }

pub proof fn counts_first_steps(steps: [u16], size: Int, end: Int) {
  require 0 <= end <= size <= steps.size
  decreases end
  claim lanes_before_step(steps[..size], end) == lanes_before_step(steps, end)

  if end > 0 { counts_first_steps(steps, size, end - 1) }
}
