// What `measure` works out for one position of one lane, and that it's the true gap or `unknown`.
part of sweep

spec fn has_rows(rows: [Row], heights: [Height], base: Height, count: Int) -> Bool {
  count <= rows.size and count * width <= heights.size and every at in 0..count {
    every k in 0..width { identical(rows[at][k], F32(heights[at * width + k] - base)) }
  }
}

// The bar from the step `start` of the lane `k`, with the slopes of its two halves.
spec data Laid { rows: List<Row>, k: masks.Lane16, start: Int, span: Span, left: F32, right: F32 }

spec fn bar_at(
  window: [Row],
  span: Span,
  resting: [Row],
  hinged: [Row],
  i: Int,
  k: masks.Lane16,
) -> Laid {
  right = point(resting, k, i)
  left = if span % 2 == 0 { lower(right, point(hinged, k, i)) } else { right }
  Laid { rows: window, k, start: i, span, left, right }
}

// The point that's `at` steps along the bar, carried to its middle.
spec fn Laid.carried(self, at: Int) -> F32 {
  (half, height) = (@span / 2, point(@rows, @k, @start + at))
  if not (0 <= at <= @span) { return 0.0 }
  if at <= half { carry(@left, half - at, height) } else { carry(-@right, at - half, height) }
}

// The highest and the lowest of those that are under `steps` from the middle.
spec fn Laid.top(self, steps: Int) -> F32 {
  opaque

  decreases steps

  if steps <= 1 { return @carried(@span / 2) }
  higher(@top(steps - 1), @carried(@span / 2 - (steps - 1)))
}

spec fn Laid.bottom(self, steps: Int) -> F32 {
  opaque

  decreases steps

  half = @span / 2
  if steps <= 1 {
    return if @span % 2 == 0 { @carried(half) } else { lower(@carried(half), @carried(@span)) }
  }

  lower(@bottom(steps - 1), lower(@carried(half - (steps - 1)), @carried(half + steps - 1)))
}

spec fn Laid.steepest(self) -> F32 { higher(-@left, @right) }

spec fn Laid.gap(self) -> i32 {
  gap_between(@top(@span / 2 + 1), @bottom(@span / 2 + 1), @left, @right, @span)
}

proof fn takes_a_step(laid: Laid, steps: Int) {
  require 1 <= steps <= laid.span / 2

  spec middle = laid.start + laid.span / 2
  spec from_left = laid.left.mul_add(F32(steps), point(laid.rows, laid.k, middle - steps))
  spec from_right = (-laid.right).mul_add(F32(steps), point(laid.rows, laid.k, middle + steps))
  claim identical(laid.top(steps + 1), higher(laid.top(steps), from_left))
  claim identical(laid.bottom(steps + 1), lower(laid.bottom(steps), lower(from_left, from_right)))
}

spec fn Carried.has(self, i: Int, k: masks.Lane16, laid: Laid, steps: Int) -> Bool {
  0 <= i < group
    and identical(@left[i][k], laid.left)
    and identical(@right[i][k], laid.right)
    and identical(@top[i][k], laid.top(steps))
    and identical(@bottom[i][k], laid.bottom(steps))
}

spec fn Laid.is_within(self, truth: Truth) -> Bool {
  truth.is_in_range() and every at in 0..@span + 1 {
    truth.least_bottom() <= F64(@carried(at)) <= truth.most_top()
  }
}

proof fn extremes_are_points(laid: Laid, steps: Int) {
  require 1 <= steps <= laid.span / 2 + 1
  require every at in 0..laid.span + 1 { laid.carried(at).abs() <= 3e9 }
  decreases steps

  spec half = laid.span / 2
  claim any at in 0..laid.span + 1 { identical(laid.top(steps), laid.carried(at)) }
  claim any at in 0..laid.span + 1 { identical(laid.bottom(steps), laid.carried(at)) }
  claim every at in half - steps + 1..half + 1 { laid.top(steps) >= laid.carried(at) }
  claim every at in half - steps + 1..half + steps { laid.bottom(steps) <= laid.carried(at) }
  claim laid.span % 2 == 0 or laid.bottom(steps) <= laid.carried(laid.span)

  if steps > 1 { extremes_are_points(laid, steps - 1) }
}

proof fn widening_keeps_order(a: F32, b: F32) {
  require a.abs() <= 3e9, b.abs() <= 3e9, a <= b
  claim F64(a) <= F64(b)
}

proof fn gap_is_true(laid: Laid, truth: Truth, highest: Int, lowest: Int) {
  require laid.is_within(truth), truth.span == laid.span, identical(truth.steepest, laid.steepest())
  require 0 <= highest <= laid.span / 2, F64(laid.carried(highest)) >= truth.least_top()
  require 0 <= lowest <= laid.span, F64(laid.carried(lowest)) <= truth.most_bottom()
  claim laid.gap() == unknown or laid.gap() == truth.gap

  (top, bottom) = (laid.top(laid.span / 2 + 1), laid.bottom(laid.span / 2 + 1))
  prove truth.least_bottom() >= -2.5e9 and truth.most_top() <= 2.5e9
  extremes_are_points(laid, laid.span / 2 + 1)

  // Both extremes keep their order as F64s.
  widening_keeps_order(laid.carried(highest), top)
  widening_keeps_order(bottom, laid.carried(lowest))
  magnitude = truth.steepest.mul_add(F32(laid.span / 2 + 1), top.abs() + (top - bottom))
  if magnitude <= F32(1 << 20) / F32(laid.span) { rounding.gap_is_whole(truth, top, bottom) }
}

// The height of the line through `left` and `right` over the middle point, times `right - left`.
spec fn level_of(profile: [Height], base: Height, left: Int, right: Int) -> rounding.Product {
  require 0 <= left < right < profile.size <= units.max_span + 1
  require left <= (profile.size - 1) / 2 <= right

  half = (profile.size - 1) / 2
  (profile[left] - base) * (right - half) + (profile[right] - base) * (half - left)
}

proof fn room_is_small(profile: [Height], left: Int, right: Int, at: Int) {
  require 0 <= left < right < profile.size <= units.max_span + 1, 0 <= at < profile.size
  claim room_at(profile, left, right, at) <= 1_600_000_000
}

// The point `at` is carried along the line through `left` and `right`.
proof fn point_is_within(
  laid: Laid,
  truth: Truth,
  profile: [Height],
  base: Height,
  left: Int,
  right: Int,
  at: Int,
) {
  spec half = laid.span / 2
  spec slope = if at <= half { laid.left } else { laid.right }

  require profile.size == laid.span + 1, holds(laid.rows, laid.k, laid.start, profile, base)
  require 0 <= at <= laid.span, is_slope_of(slope, profile, left, right), left <= half <= right
  require truth.is_in_range(), truth.span == laid.span, slope.abs() <= truth.steepest
  require truth.has_level(level_of(profile, base, left, right), right - left)

  spec room = room_at(profile, left, right, at)

  require 0 <= room <= truth.gap * (right - left)

  claim truth.least_bottom() <= F64(laid.carried(at)) <= truth.most_top()
  claim if room == 0 { F64(laid.carried(at)) >= truth.least_top() }
  claim if room > (truth.gap - 1) * (right - left) { F64(laid.carried(at)) <= truth.most_bottom() }

  (rise, run, top) =
    (profile[right] - profile[left], right - left, level_of(profile, base, left, right))
  height = profile[at] - base
  rounding.slope_is_near_both_ways(slope, rise, run)
  if at <= half {
    rounding.carried_is_within(truth, slope, rise, run, height, half - at, top, room)
  } else {
    rounding.carried_is_within(truth, -slope, -rise, run, height, at - half, top, room)
  }
}

proof fn steepest_covers(left: F32, right: F32) {
  require left <= right, left.abs() <= 2.2e5, right.abs() <= 2.2e5
  claim left.abs() <= higher(-left, right) <= 1e6 and right.abs() <= higher(-left, right)
}

proof fn laid_gap_is_true(
  laid: Laid,
  profile: [Height],
  base: Height,
  a: Int,
  b: Int,
  c: Int,
  d: Int,
  gap: Int,
) {
  require profile.size == laid.span + 1, holds(laid.rows, laid.k, laid.start, profile, base)
  require bar.has_halves(profile, a, b, c, d, gap), not (laid.right < laid.left)
  require is_slope_of(laid.right, profile, a, b), is_slope_of(laid.left, profile, c, d)
  claim laid.gap() == unknown or laid.gap() == gap

  half = laid.span / 2
  lowest = range_list(0, profile.size).first_where(at => if at <= half {
    room_at(profile, c, d, at) > (gap - 1) * (d - c)
  } else {
    room_at(profile, a, b, at) > (gap - 1) * (b - a)
  }) else 0

  prove 0 <= lowest <= laid.span
    and if lowest <= half {
      room_at(profile, c, d, lowest) > (gap - 1) * (d - c)
    } else {
      room_at(profile, a, b, lowest) > (gap - 1) * (b - a)
    }

  room_is_small(profile, a, b, lowest)
  room_is_small(profile, c, d, lowest)
  prove room_at(profile, c, d, c) == 0
  prove gap >= 0
  prove gap <= 1_600_000_000
  rounding.slope_is_near_both_ways(laid.right, profile[b] - profile[a], b - a)
  rounding.slope_is_near_both_ways(laid.left, profile[d] - profile[c], d - c)
  steepest_covers(laid.left, laid.right)
  (left_top, right_top) = (level_of(profile, base, c, d), level_of(profile, base, a, b))
  prove left_top == room_at(profile, c, d, half) + (profile[half] - base) * (d - c)
  prove right_top == room_at(profile, a, b, half) + (profile[half] - base) * (b - a)
  prove left_top * (b - a) == right_top * (d - c)
  prove left_top.abs() <= 200_000 * (d - c)
  truth = Truth {
    level: rounding.ratio(left_top, d - c),
    gap,
    span: laid.span,
    steepest: laid.steepest(),
  }

  rounding.levels_agree(truth, left_top, d - c, right_top, b - a)
  prove every at in 0..laid.span + 1 {
    truth.least_bottom() <= F64(laid.carried(at)) <= truth.most_top()
  } by {
    if at <= half {
      point_is_within(laid, truth, profile, base, c, d, at)
    } else {
      point_is_within(laid, truth, profile, base, a, b, at)
    }
  }

  point_is_within(laid, truth, profile, base, c, d, c)
  if lowest <= half {
    point_is_within(laid, truth, profile, base, c, d, lowest)
  } else {
    point_is_within(laid, truth, profile, base, a, b, lowest)
  }

  gap_is_true(laid, truth, c, lowest)
}

spec fn are_true_or_unknown(found: [Lanes], heights: [Height], span: Span, count: Int) -> Bool {
  count <= found.size and every at in 0..count {
    every k in 0..width {
      found[at][k] == unknown or found[at][k] == gap_at(heights, span, at, k)
    }
  }
}

spec fn Slopes.bar_at(self, sweep: Sweep, first: Int, i: Int, k: masks.Lane16) -> Laid {
  require @are_of(sweep, first)

  (resting, hinged) = (first + sweep.span - sweep.span / 2 - 1, first + sweep.span / 2)
  window = sweep.rows[first..first + sweep.span + group]
  bar_at(
    window,
    sweep.span,
    @resting[resting..resting + group],
    @hinged[hinged..hinged + group],
    i,
    k,
  )
}

spec fn Slopes.are_of(self, sweep: Sweep, first: Int) -> Bool {
  0 <= first
    and first + sweep.span + group <= sweep.rows.size
    and first + sweep.span - sweep.span / 2 - 1 + group <= @resting.size
    and first + sweep.span / 2 + group <= @hinged.size
    and sweep.has_resting(@resting, sweep.hinge_count())
    and sweep.has_hinged(@hinged, sweep.count + sweep.span / 2)
}

proof fn position_is_true_or_unknown(
  heights: [Height],
  base: Height,
  sweep: Sweep,
  slopes: Slopes,
  first: Int,
  i: Int,
  k: masks.Lane16,
) {
  require has_rows(sweep.rows, heights, base, sweep.count + sweep.span), slopes.are_of(sweep, first)
  require 0 <= i < group, first + i < sweep.count

  spec laid = slopes.bar_at(sweep, first, i, k)
  claim laid.gap() == unknown or laid.gap() == gap_at(heights, sweep.span, first + i, k)

  (start, span) = (first + i, sweep.span)
  profile = profile_at(heights, start * width + k, width, span)
  (early, late) = (profile.size / 2, (profile.size + 1) / 2)
  (a, b) = (bar.left_support(profile, early), bar.right_support(profile, early))
  (c, d) = (bar.left_support(profile, late), bar.right_support(profile, late))
  bar.gap_is_under_a_half(profile)

  slopes_are_near(sweep, k, start, profile, base, a, b)
  slopes_are_near(sweep, k, start, profile, base, c, d)

  laid_gap_is_true(laid, profile, base, a, b, c, d, gap_of(profile))
}

proof fn group_is_true_or_unknown(
  heights: [Height],
  base: Height,
  sweep: Sweep,
  slopes: Slopes,
  first: Int,
  measured: [Lanes; group],
) {
  require has_rows(sweep.rows, heights, base, sweep.count + sweep.span), slopes.are_of(sweep, first)
  require every i in 0..group {
    every k in 0..width { measured[i][k] == slopes.bar_at(sweep, first, i, k).gap() }
  }

  claim every at in first..min(first + group, sweep.count) {
    every k in 0..width {
      measured[at - first][k] == unknown
        or measured[at - first][k] == gap_at(heights, sweep.span, at, k)
    }
  } by {
    position_is_true_or_unknown(heights, base, sweep, slopes, first, at - first, k)
  }
}
