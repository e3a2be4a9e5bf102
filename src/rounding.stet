// What an F32 can lose in each of sweep.stet's operations. It's all proof, and none of it runs.
//
// Exact numbers are written as F64s, whose own rounding is what the small absolute terms allow for.
import ./units { max_height, max_span }

// The prover doesn't know that an F32 holds these whole numbers, so the build tries each of them.
type Exact { limit: Int }
  claim every number in -@limit..@limit + 1 {
    number.abs() <= 1 << 24 and F64(F32(number)) == F64(number)
  }

fn try_up_to(limit: Int) -> Exact {
  require 0 <= limit <= 1 << 24

  for number in -limit..limit + 1 {
    invariant every done in -limit..number { F64(F32(done)) == F64(done) }

    if F64(F32(number)) != F64(number) { panic("an F32 has 24 bits") }
  }

  Exact { limit }
}

const exact = try_up_to(2 * max_height)

// The difference of two heights.
pub type Offset = Int where -2 * max_height <= it <= 2 * max_height

pub proof fn is_exact(number: Offset) {
  claim F64(F32(number)) == F64(number)

  prove exact.limit == 2 * max_height
}

// A whole number that a bar's arithmetic can come to.
pub type Product = Int where -1_600_000_000 <= it <= 1_600_000_000
pub type Steps = Int where 1 <= it <= max_span

pub spec fn ratio(above: Product, below: Steps) -> F64 { F64(above) / F64(below) }

proof fn product_is_near(a: Product, b: Steps) {
  require a > 0
  claim F64(a * b) * 0.999_999_999_999_99 <= F64(a) * F64(b) <= F64(a * b) * 1.000_000_000_000_01
}

proof fn order_is_kept(a: Int, b: Int) {
  require 0 < a <= b <= 1 << 50
  claim F64(a) <= F64(b) * 1.000_000_000_000_01
}

proof fn quotients_compare(a: F64, b: F64, c: F64, d: F64) {
  require 1.0 <= a <= 2e9, 1.0 <= c <= 2e9, 1.0 <= b <= 4000.0, 1.0 <= d <= 4000.0
  require a * d <= c * b * 1.000_000_000_000_3
  claim a / b <= c / d * 1.000_000_000_000_5
}

proof fn positive_ratios_compare(a: Product, b: Steps, c: Product, d: Steps) {
  require a > 0, c > 0, a * d <= c * b
  claim ratio(a, b) <= ratio(c, d) * 1.000_000_000_000_5

  product_is_near(a, d)
  product_is_near(c, b)
  prove 0 < a * d and c * b <= 1 << 50
  order_is_kept(a * d, c * b)
  quotients_compare(F64(a), F64(b), F64(c), F64(d))
}

proof fn ratio_has_sign(a: Product, b: Steps) {
  claim if a >= 0 { 0.0 <= ratio(a, b) <= 2e9 }
  claim if a <= 0 { -2e9 <= ratio(a, b) <= 0.0 }
  claim if a < 0 { (ratio(a, b) + ratio(-a, b)).abs() <= ratio(-a, b) * 1e-14 }
}

// Two fractions compare as their F64s do.
pub proof fn ratios_compare(a: Product, b: Steps, c: Product, d: Steps) {
  require a * d <= c * b
  claim ratio(a, b) <= ratio(c, d) + ratio(c, d).abs() * 1e-12 + 1e-15

  ratio_has_sign(a, b)
  ratio_has_sign(c, d)
  if a > 0 {
    prove c > 0
    positive_ratios_compare(a, b, c, d)
  } else if c < 0 {
    prove a < 0
    ratio_has_sign(-a, b)
    ratio_has_sign(-c, d)
    positive_ratios_compare(-c, d, -a, b)
  }
}

pub spec fn slope_between(from: F32, to: F32, steps: Steps) -> F32 {
  (to - from) * (1.0 / F32(steps))
}

proof fn rising_slope(from: F32, to: F32, steps: F32) {
  require -2e5 <= from <= to <= 2e5, 1.0 <= steps <= 4000.0

  spec slope = (F64(to) - F64(from)) / F64(steps)
  claim (F64((to - from) * (1.0 / steps)) - slope).abs() <= slope * 1.8e-7 + 1e-10
}

proof fn falling_slope(from: F32, to: F32, steps: F32) {
  require -2e5 <= to <= from <= 2e5, 1.0 <= steps <= 4000.0

  spec slope = (F64(to) - F64(from)) / F64(steps)
  claim (F64((to - from) * (1.0 / steps)) - slope).abs() <= -slope * 1.8e-7 + 1e-10
}

proof fn ratio_of_difference(from: Offset, to: Offset, steps: Steps, a: F64, b: F64, run: F64) {
  require a == F64(from), b == F64(to), run == F64(steps)
  claim (ratio(to - from, steps) - (b - a) / run).abs() <= 3e-10

  prove (F64(to - from) - (b - a)).abs() <= 1.5e-10

  same_quotient(F64(to - from), b - a, F64(steps), run)
}

proof fn same_quotient(a: F64, b: F64, run: F64, same_run: F64) {
  require a.abs() <= 4.1e5,
    b.abs() <= 4.1e5,
    (a - b).abs() <= 1.5e-10,
    1.0 <= run <= 4000.0,
    run == same_run
  claim (a / run - b / same_run).abs() <= 3e-10
}

// A slope takes three roundings, each of up to 2^-24 of it.
proof fn slope_is_near(from: Offset, to: Offset, steps: Steps) {
  spec (found, slope) = (slope_between(F32(from), F32(to), steps), ratio(to - from, steps))
  claim slope.abs() <= 4.1e5 and (F64(found) - slope).abs() <= slope.abs() * 1.801e-7 + 5e-10

  is_exact(from)
  is_exact(to)
  is_exact(steps)
  ratio_has_sign(to - from, steps)
  ratio_of_difference(from, to, steps, F64(F32(from)), F64(F32(to)), F64(F32(steps)))
  if from <= to {
    rising_slope(F32(from), F32(to), F32(steps))
  } else {
    falling_slope(F32(from), F32(to), F32(steps))
  }
}

// The least and the most that a slope of `rise / run` can come out as.
pub spec fn least_slope(rise: Offset, run: Steps) -> F64 {
  opaque
  ratio(rise, run) - ratio(rise, run).abs() * 1.81e-7 - 7e-10
}

pub spec fn most_slope(rise: Offset, run: Steps) -> F64 {
  opaque

  claim -1e6 <= least_slope(rise, run) <= result <= 1e6

  ratio(rise, run) + ratio(rise, run).abs() * 1.81e-7 + 7e-10
}

pub proof fn slope_keeps_order(from: Offset, to: Offset, steps: Steps, rise: Offset, run: Steps) {
  spec found = F64(slope_between(F32(from), F32(to), steps))
  claim -5e5 <= found <= 5e5
  claim if (to - from) * run <= rise * steps { found <= most_slope(rise, run) }
  claim if (to - from) * run >= rise * steps { found >= least_slope(rise, run) }

  slope_is_near(from, to, steps)
  prove ratio(rise, run).abs() <= 2.1e5
  if (to - from) * run <= rise * steps { ratios_compare(to - from, steps, rise, run) }
  if (to - from) * run >= rise * steps { ratios_compare(rise, run, to - from, steps) }
}
