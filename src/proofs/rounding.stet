// What an F32 can lose in each of sweep.stet's operations. It's all proof, and none of it runs.
//
// Exact numbers are written as F64s, whose own rounding is what the small absolute terms allow for.
import ../units { Span, max_height, max_span }

// The prover doesn't know that an F32 holds these whole numbers, so the build tries each of them.
type Exact { limit: Int }
  claim every number in -@limit..@limit + 1 {
    number.abs() <= 1 << 24 and F64(F32(number)) == F64(number)
  }

fn try_up_to(limit: Int) -> Exact {
  require 0 <= limit <= 1 << 24

  for number in -limit..limit + 1 {
    if F64(F32(number)) != F64(number) { panic("an F32 has 24 bits") }
  }

  Exact { limit }
}

const exact = try_up_to(2 * max_height)

// The difference of two heights.
pub type Offset = Int where -2 * max_height <= it <= 2 * max_height

pub proof fn is_exact(number: Offset) {
  claim F64(F32(number)) == F64(number)

  prove exact.limit == 2 * max_height
}

// A whole number that a bar's arithmetic can come to.
pub type Product = Int where -1_600_000_000 <= it <= 1_600_000_000
pub type Steps = Int where 1 <= it <= max_span

pub spec fn ratio(above: Product, below: Steps) -> F64 { F64(above) / F64(below) }

proof fn order_is_kept(a: Int, b: Int) {
  require 0 < a <= b <= 1 << 50
  claim F64(a) <= F64(b) * 1.000_000_000_000_01
}

proof fn positive_ratios_compare(a: Product, b: Steps, c: Product, d: Steps) {
  require a > 0, c > 0, a * d <= c * b
  claim ratio(a, b) <= ratio(c, d) * 1.000_000_000_000_5

  order_is_kept(a * d, c * b)
}

proof fn ratio_has_sign(a: Product, b: Steps) {
  claim if a >= 0 { 0.0 <= ratio(a, b) <= 2e9 }
  claim if a <= 0 { -2e9 <= ratio(a, b) <= 0.0 }
  claim if a < 0 { (ratio(a, b) + ratio(-a, b)).abs() <= ratio(-a, b) * 1e-14 }
}

// Two fractions compare as their F64s do.
pub proof fn ratios_compare(a: Product, b: Steps, c: Product, d: Steps) {
  require a * d <= c * b
  claim ratio(a, b) <= ratio(c, d) + ratio(c, d).abs() * 1e-12 + 1e-15

  if a > 0 {
    positive_ratios_compare(a, b, c, d)
  } else if c < 0 {
    positive_ratios_compare(-c, d, -a, b)
  }
}

pub spec fn slope_between(from: F32, to: F32, steps: Steps) -> F32 {
  (to - from) * (1.0 / F32(steps))
}

proof fn rising_slope(from: F32, to: F32, steps: F32) {
  require -2e5 <= from <= to <= 2e5, 1.0 <= steps <= 4000.0

  spec slope = (F64(to) - F64(from)) / F64(steps)
  claim (F64((to - from) * (1.0 / steps)) - slope).abs() <= slope * 1.8e-7 + 1e-10
}

proof fn falling_slope(from: F32, to: F32, steps: F32) {
  require -2e5 <= to <= from <= 2e5, 1.0 <= steps <= 4000.0

  spec slope = (F64(to) - F64(from)) / F64(steps)
  claim (F64((to - from) * (1.0 / steps)) - slope).abs() <= -slope * 1.8e-7 + 1e-10
}

proof fn ratio_of_difference(from: Offset, to: Offset, steps: Steps, a: F64, b: F64, run: F64) {
  require a == F64(from), b == F64(to), run == F64(steps)
  claim (ratio(to - from, steps) - (b - a) / run).abs() <= 3e-10

  same_quotient(F64(to - from), b - a, F64(steps), run)
}

proof fn same_quotient(a: F64, b: F64, run: F64, same_run: F64) {
  require a.abs() <= 4.1e5,
    b.abs() <= 4.1e5,
    (a - b).abs() <= 1.5e-10,
    1.0 <= run <= 4000.0,
    run == same_run
  claim (a / run - b / same_run).abs() <= 3e-10
}

// A slope takes three roundings, each of up to 2^-24 of it.
proof fn slope_is_near(from: Offset, to: Offset, steps: Steps) {
  spec (found, slope) = (slope_between(F32(from), F32(to), steps), ratio(to - from, steps))
  claim slope.abs() <= 4.1e5 and (F64(found) - slope).abs() <= slope.abs() * 1.801e-7 + 5e-10

  is_exact(from)
  is_exact(to)
  is_exact(steps)
  ratio_has_sign(to - from, steps)
  ratio_of_difference(from, to, steps, F64(F32(from)), F64(F32(to)), F64(F32(steps)))
  if from <= to {
    rising_slope(F32(from), F32(to), F32(steps))
  } else {
    falling_slope(F32(from), F32(to), F32(steps))
  }
}

// The least and the most that a slope of `rise / run` can come out as.
pub spec fn least_slope(rise: Offset, run: Steps) -> F64 {
  opaque
  ratio(rise, run) - ratio(rise, run).abs() * 1.81e-7 - 7e-10
}

pub spec fn most_slope(rise: Offset, run: Steps) -> F64 {
  opaque

  claim -1e6 <= least_slope(rise, run) <= result <= 1e6

  ratio(rise, run) + ratio(rise, run).abs() * 1.81e-7 + 7e-10
}

pub proof fn slope_keeps_order(from: Offset, to: Offset, steps: Steps, rise: Offset, run: Steps) {
  spec found = F64(slope_between(F32(from), F32(to), steps))
  claim -5e5 <= found <= 5e5
  claim if (to - from) * run <= rise * steps { found <= most_slope(rise, run) }
  claim if (to - from) * run >= rise * steps { found >= least_slope(rise, run) }

  slope_is_near(from, to, steps)
  prove ratio(rise, run).abs() <= 2.1e5
  if (to - from) * run <= rise * steps { ratios_compare(to - from, steps, rise, run) }
  if (to - from) * run >= rise * steps { ratios_compare(rise, run, to - from, steps) }
}

pub spec fn is_near(slope: F32, rise: Offset, run: Steps) -> Bool {
  slope.abs() <= 2.2e5
    and (F64(slope) - ratio(rise, run)).abs() <= F64(slope.abs()) * 1.812e-7 + 9e-10
}

pub proof fn slope_is_near_both_ways(slope: F32, rise: Offset, run: Steps) {
  require least_slope(rise, run) <= F64(slope) <= most_slope(rise, run)
  claim is_near(slope, rise, run), is_near(-slope, -rise, run)
}

// The steps from a bar's middle to one of its points.
pub type Distance = Int where 0 <= it <= max_span / 2 + 1

pub proof fn counts_exactly(steps: Distance) {
  require steps > 0
  claim identical(F32(steps - 1) + 1.0, F32(steps))
}

// Where a line of this slope through a point is, `steps` further on.
pub spec fn carry(slope: F32, steps: Distance, height: F32) -> F32 {
  if steps == 0 { height } else { slope.mul_add(F32(steps), height) }
}

proof fn level_is_near(rise: Offset, run: Steps, height: Offset, steps: Distance) {
  spec level = ratio(height * run + rise * steps, run)
  claim level.abs() <= 5e8 and (level - (ratio(rise, run) * F64(steps) + F64(height))).abs() <= 2e-6

  sum_is_divided(F64(height * run + rise * steps), F64(rise), F64(run), F64(height), F64(steps))
}

proof fn sum_is_divided(sum: F64, rise: F64, run: F64, height: F64, steps: F64) {
  require rise.abs() <= 200_001.0,
    height.abs() <= 200_001.0,
    1.0 <= run <= 4000.1,
    0.0 <= steps <= 2001.1
  require sum.abs() <= 1.3e9, (sum - (height * run + rise * steps)).abs() <= 1.5e-6
  claim (sum / run - (rise / run * steps + height)).abs() <= 2e-6,
    (rise / run * steps + height).abs() <= 4.9e8
}

proof fn one_rounding(slope: F32, steps: F32, height: F32, same_steps: F64) {
  require slope.abs() <= 2.2e5,
    0.0 <= steps <= 2001.0,
    height.abs() <= 2e5,
    F64(steps) == same_steps

  spec found = F64(slope.mul_add(steps, height))
  spec error = (found - (F64(slope) * same_steps + F64(height))).abs()
  claim found.abs() <= 5e8
  claim if found >= 0.0 { error <= found * 6e-8 + 1e-6 }
  claim if found <= 0.0 { error <= -found * 6e-8 + 1e-6 }
}

// How far a slope that's no steeper than this can be out, after `reach` steps.
spec fn drift(steepest: F32, reach: Distance) -> F64 { F64(steepest) * F64(reach) * 1.813e-7 }

proof fn error_grows(found: F64, slope: F64, steepest: F64, steps: F64, reach: F64) {
  require found.abs() <= 1e6,
    slope.abs() <= 2.1e5,
    0.0 <= steepest <= 1e6,
    0.0 <= steps <= reach <= 2001.1
  require (found - slope).abs() <= steepest * 1.8125e-7 + 1e-9
  claim (found * steps - slope * steps).abs() <= steepest * reach * 1.813e-7 + 2.6e-6
}

proof fn errors_add_up(
  found: F64,
  rise: F64,
  exact_rise: F64,
  height: F64,
  same_height: F64,
  level: F64,
  drift: F64,
) {
  require found.abs() <= 5e8, rise.abs() <= 5e8, exact_rise.abs() <= 5e8, level.abs() <= 5e8
  require height.abs() <= 2.1e5, same_height == height, 0.0 <= drift <= 400.0
  require (found - (rise + same_height)).abs() <= found.abs() * 6e-8 + 1.1e-6
  require (rise - exact_rise).abs() <= drift + 2.6e-6
  require (level - (exact_rise + height)).abs() <= 2e-6
  claim (found - level).abs() <= drift * 1.0001 + level.abs() * 6.01e-8 + 6.5e-6

  prove found.abs() <= level.abs() * 1.000_001 + drift * 1.001 + 1e-4
}

proof fn carried_is_near(
  slope: F32,
  rise: Offset,
  run: Steps,
  height: Offset,
  steps: Distance,
  steepest: F32,
  reach: Distance,
) {
  require is_near(slope, rise, run), slope.abs() <= steepest <= 1e6, steps <= reach

  spec level = ratio(height * run + rise * steps, run)
  claim level.abs() <= 5e8 and 0.0 <= drift(steepest, reach) <= 400.0
  claim (F64(carry(slope, steps, F32(height))) - level).abs()
    <= drift(steepest, reach) * 1.0001 + level.abs() * 6.01e-8 + 6.5e-6

  is_exact(height)
  is_exact(steps)
  level_is_near(rise, run, height, steps)
  prove ratio(rise, run).abs() <= 2.1e5
  if steps > 0 {
    one_rounding(slope, F32(steps), F32(height), F64(steps))
    error_grows(F64(slope), ratio(rise, run), F64(steepest), F64(steps), F64(reach))
    errors_add_up(
      F64(slope.mul_add(F32(steps), F32(height))),
      F64(slope) * F64(steps),
      ratio(rise, run) * F64(steps),
      F64(height),
      F64(F32(height)),
      level,
      drift(steepest, reach),
    )
  }
}

// A bar that's at `level` over its middle, and leaves `gap`. Neither half is steeper than
// `steepest`.
pub spec data Truth { level: F64, gap: Product, span: Span, steepest: F32 }

pub spec fn Truth.is_in_range(self) -> Bool {
  @level.abs() <= 5e8 and @gap >= 0 and 0.0 <= @steepest <= 1e6
}

// How far out any point can be, once it's carried to the middle.
spec fn Truth.slack(self) -> F64 {
  opaque

  claim if @is_in_range() { 0.0 <= result <= 1000.0 }

  drift(@steepest, @span / 2 + 1) * 1.0001 + (@level.abs() + F64(@gap)) * 6.02e-8 + 1.05e-5
}

// The highest and the lowest of those points are within these.
pub spec fn Truth.least_top(self) -> F64 { @level - @slack() }
pub spec fn Truth.most_top(self) -> F64 { @level + @slack() }
pub spec fn Truth.least_bottom(self) -> F64 { @level - F64(@gap) - @slack() }

pub spec fn Truth.most_bottom(self) -> F64 {
  @level - F64(@gap) + 1.0 - 1.0 / F64(@span) + @slack() + 4e-6
}

pub spec fn Truth.has_level(self, top: Product, run: Steps) -> Bool {
  (ratio(top, run) - @level).abs() <= @level.abs() * 3e-12 + 1e-12
}

proof fn room_is_within(room: Product, run: Steps, gap: Product) {
  require 0 <= room <= gap * run
  claim 0.0 <= ratio(room, run) <= F64(gap) * 1.000_000_000_002 + 1e-9
}

proof fn room_is_over(room: Product, run: Steps, gap: Product, span: Steps) {
  require 0 <= room <= gap * run, room > (gap - 1) * run, run <= span
  claim ratio(room, run) >= F64(gap) - 1.0 + 1.0 / F64(span) - 4e-6
}

proof fn ratios_subtract(top: Product, point: Product, run: Steps) {
  require 0 <= top - point <= 1_600_000_000
  claim (ratio(top, run) - ratio(point, run) - ratio(top - point, run)).abs() <= 3e-6
}

proof fn depth_is_near(
  found: F64,
  point: F64,
  top: F64,
  depth: F64,
  level: F64,
  gap: F64,
  drift: F64,
) {
  require point.abs() <= 5e8,
    top.abs() <= 2e9,
    level.abs() <= 5e8,
    0.0 <= gap <= 1.7e9,
    0.0 <= drift <= 400.0,
    found.abs() <= 6e8
  require 0.0 <= depth <= gap * 1.000_000_000_002 + 1e-9
  require (found - point).abs() <= drift * 1.0001 + point.abs() * 6.01e-8 + 6.5e-6
  require (top - point - depth).abs() <= 3e-6, (top - level).abs() <= level.abs() * 3e-12 + 1e-12
  claim (found - (level - depth)).abs() <= drift * 1.0001 + (level.abs() + gap) * 6.015e-8 + 1e-5

  prove point.abs() <= (level.abs() + gap) * 1.000_001 + 1e-5
}

proof fn depth_is_within(truth: Truth, found: F64, depth: F64) {
  require truth.is_in_range(),
    found.abs() <= 6e8,
    0.0 <= depth <= F64(truth.gap) * 1.000_000_000_002 + 1e-9
  require 0.0 <= drift(truth.steepest, truth.span / 2 + 1) <= 400.0
  require (found - (truth.level - depth)).abs()
    <= drift(truth.steepest, truth.span / 2 + 1) * 1.0001
      + (truth.level.abs() + F64(truth.gap)) * 6.015e-8
      + 1e-5
  claim truth.least_bottom() <= found <= truth.most_top()
  claim if depth <= 0.0 { found >= truth.least_top() }
  claim if depth >= F64(truth.gap) - 1.0 + 1.0 / F64(truth.span) - 4e-6 {
    found <= truth.most_bottom()
  }

  unfold truth.slack()
  prove (found - (truth.level - depth)).abs()
    <= truth.slack() - F64(truth.gap) * 4e-11 - truth.level.abs() * 4e-11 - 4e-7
}

// A point of this height is carried `steps` along the bar, to its middle. It's `room / run` below
// the bar, whose level is `top / run`.
pub proof fn carried_is_within(
  truth: Truth,
  slope: F32,
  rise: Offset,
  run: Steps,
  height: Offset,
  steps: Distance,
  top: Product,
  room: Product,
) {
  require truth.is_in_range(),
    truth.has_level(top, run),
    run <= truth.span,
    steps <= truth.span / 2 + 1
  require is_near(slope, rise, run), slope.abs() <= truth.steepest
  require room == top - (height * run + rise * steps), 0 <= room <= truth.gap * run

  spec found = F64(carry(slope, steps, F32(height)))
  claim truth.least_bottom() <= found <= truth.most_top()
  claim if room == 0 { found >= truth.least_top() }
  claim if room > (truth.gap - 1) * run { found <= truth.most_bottom() }

  (point, reach) = (height * run + rise * steps, truth.span / 2 + 1)
  carried_is_near(slope, rise, run, height, steps, truth.steepest, reach)
  ratios_subtract(top, point, run)
  room_is_within(room, run, truth.gap)
  ratio_has_sign(room, run)
  depth_is_near(
    found,
    ratio(point, run),
    ratio(top, run),
    ratio(room, run),
    truth.level,
    F64(truth.gap),
    drift(truth.steepest, reach),
  )
  depth_is_within(truth, found, ratio(room, run))
  if room > (truth.gap - 1) * run { room_is_over(room, run, truth.gap, truth.span) }
}

// Two halves of a bar that meet at its middle have one level there.
pub proof fn levels_agree(
  truth: Truth,
  top: Product,
  run: Steps,
  other_top: Product,
  other_run: Steps,
) {
  require truth.is_in_range(), truth.level == ratio(top, run), top * other_run == other_top * run
  claim truth.has_level(top, run), truth.has_level(other_top, other_run)

  ratios_compare(top, run, other_top, other_run)
  ratios_compare(other_top, other_run, top, run)
}

proof fn rounds_up_to(number: F32, whole: Int) {
  require 0 <= whole <= 1 << 20, F64(whole) - 0.999_999_5 <= F64(number) <= F64(whole) - 5e-7
  claim number.ceil().to_int_clamped(0, 1 << 20) == whole
}

proof fn magnitude_covers(steepest: F32, reach: F32, top: F32, gap: F32, span: F32) {
  require 0.0 <= steepest <= 1e6,
    1.0 <= reach <= 2001.0,
    top.abs() <= 6e8,
    0.0 <= gap <= 3e9,
    2.0 <= span <= 4000.0
  require steepest.mul_add(reach, top.abs() + gap) <= F32(1 << 20) / span
  claim F64(steepest) * F64(reach) + F64(top.abs()) + F64(gap) <= 1_048_600.0 * (1.0 / F64(span))
}

// Between them, the two ends of the gap are out by under 0.4 of the least step between gaps.
proof fn slack_is_small(truth: Truth, top: F64, bottom: F64, gap: F64, part: F64) {
  require truth.is_in_range(),
    0.000_249 <= part <= 0.51,
    top.abs() <= 6e8,
    0.0 <= gap <= 3e9,
    bottom.abs() <= 3e9
  require truth.least_top() <= top <= truth.most_top()
  require truth.least_bottom() <= bottom <= truth.most_bottom()
  require (gap - (top - bottom)).abs() <= gap * 6.01e-8 + 1e-6
  require F64(truth.steepest) * F64(truth.span / 2 + 1) + top.abs() + gap <= 1_048_601.0 * part
  claim 2.0 * truth.slack() + gap * 1.21e-7 <= 0.381 * part + 2.15e-5

  unfold truth.slack()
  prove truth.level.abs() + F64(truth.gap) <= top.abs() + gap * 1.001 + 3.1 * truth.slack() + 1.1
}

// If the sizes involved are small enough, the gap that F32s find rounds up to the true one.
pub proof fn gap_is_whole(truth: Truth, top: F32, bottom: F32) {
  spec gap = top - bottom

  require truth.is_in_range(), bottom <= top
  require truth.least_top() <= F64(top) <= truth.most_top()
  require truth.least_bottom() <= F64(bottom) <= truth.most_bottom()
  require truth.steepest.mul_add(F32(truth.span / 2 + 1), top.abs() + gap)
    <= F32(1 << 20) / F32(truth.span)

  claim (gap - 0.5 / F32(truth.span)).ceil().to_int_clamped(0, 1 << 20) == truth.gap

  (reach, part) = (truth.span / 2 + 1, 1.0 / F64(truth.span))
  is_exact(truth.span)
  is_exact(reach)
  prove top.abs() <= 6e8 and bottom.abs() <= 2.3e9
  subtracts(top, bottom)
  magnitude_covers(truth.steepest, F32(reach), top, gap, F32(truth.span))
  slack_is_small(truth, F64(top), F64(bottom), F64(gap), part)
  prove F64(gap) <= 600_000.0
  takes_half_a_part(gap, F32(truth.span), F64(truth.span))
  prove F64(gap - 0.5 / F32(truth.span)) <= F64(truth.gap) - 5e-7
  prove F64(gap - 0.5 / F32(truth.span)) >= F64(truth.gap) - 0.999_999_5
  rounds_up_to(gap - 0.5 / F32(truth.span), truth.gap)
}

proof fn subtracts(top: F32, bottom: F32) {
  require top.abs() <= 6e8, bottom.abs() <= 2.3e9, bottom <= top

  spec gap = F64(top - bottom)
  claim 0.0 <= top - bottom <= 3e9
    and (gap - (F64(top) - F64(bottom))).abs() <= gap * 6.01e-8 + 1e-6
}

proof fn takes_half_a_part(gap: F32, span: F32, same_span: F64) {
  require 0.0 <= gap <= 600_000.0, 2.0 <= span <= 4000.0, F64(span) == same_span
  claim (F64(gap - 0.5 / span) - (F64(gap) - 0.5 * (1.0 / same_span))).abs()
    <= F64(gap) * 6.01e-8 + 1e-7
}
