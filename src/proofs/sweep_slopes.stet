// What `find_slopes` works out for one lane, and that it's near the slope that the bar rests at.
part of sweep

spec data Sweep { rows: List<Row>, span: Span, count: Size }

spec fn point(rows: [Row], k: masks.Lane16, at: Int) -> F32 {
  if 0 <= at < rows.size { rows[at][k] } else { 0.0 }
}

spec fn Sweep.slope(self, k: masks.Lane16, hinge: Int, steps: Int) -> F32 {
  if not (1 <= steps <= units.max_span) { return 0.0 }
  rounding.slope_between(point(@rows, k, hinge), point(@rows, k, hinge + steps), steps)
}

spec fn Sweep.hinge_count(self) -> Int { (@count + @span / 2 + group - 1) / group * group }

// The group of hinges from `first` on looks at the points from `nearest` to `farthest` steps on.
spec fn Sweep.nearest(self, first: Int) -> Int { max(@span / 2 - first - group, 1) }
spec fn Sweep.farthest(self, first: Int) -> Int { min(@span, @count - 1 + @span - first) }

// The slope from a hinge that clears the points `from..to` steps on.
spec fn Sweep.steepest(self, k: masks.Lane16, hinge: Int, from: Int, to: Int) -> F32 {
  decreases to - from

  if to <= from { return -F32.infinity() }
  higher(@steepest(k, hinge, from, to - 1), @slope(k, hinge, to - 1))
}

// The least slope for the bar that ends at `end`, among a group's hinges from its `i`th on.
spec fn Sweep.least(self, k: masks.Lane16, first: Int, i: Int, end: Int) -> F32 {
  decreases group - i

  steps = end - first - i
  if i >= group or steps <= @span / 2 { return F32.infinity() }
  later = @least(k, first, i + 1, end)
  if steps > @farthest(first) { return later }
  lower(later, @steepest(k, first + i, @nearest(first), steps + 1))
}

// The same, among all of the groups before `hinges`.
spec fn Sweep.resting(self, k: masks.Lane16, hinges: Int, end: Int) -> F32 {
  decreases hinges

  if hinges <= 0 { return F32.infinity() }
  first = hinges - group
  earlier = @resting(k, first, end)
  if not (@span / 2 < end - first < @farthest(first) + group) { return earlier }
  lower(earlier, @least(k, first, 0, end))
}

spec fn Sweep.hinged(self, k: masks.Lane16, hinge: Int) -> F32 {
  @steepest(k, hinge, @nearest(hinge / group * group), @span / 2 + 1)
}

spec fn Sweep.has_slopes(self, slopes: Group, first: Int, steps: Int) -> Bool {
  every i in 0..group {
    every k in 0..width {
      identical(slopes[i][k], @steepest(k, first + i, @nearest(first), steps))
    }
  }
}

spec fn Sweep.has_least(self, least: Group, first: Int, steps: Int) -> Bool {
  every i in 0..group {
    every k in 0..width {
      identical(least[i][k], @least(k, first, i, first + i + steps - 1))
    }
  }
}

// The first `done` of a group's positions have had its hinges, and the rest haven't yet.
spec fn Sweep.has_positions(self, positions: [Row], first: Int, done: Int) -> Bool {
  every at in 0..positions.size {
    every k in 0..width {
      hinges = if at < done { first + group } else { first }
      identical(positions[at][k], @resting(k, hinges, first + at + @span / 2 + 1))
    }
  }
}

spec fn Sweep.has_resting(self, resting: [Row], hinges: Int) -> Bool {
  every at in 0..resting.size {
    every k in 0..width {
      identical(resting[at][k], @resting(k, hinges, at + @span / 2 + 1))
    }
  }
}

spec fn Sweep.has_hinged(self, hinged: [Row], hinges: Int) -> Bool {
  hinges <= hinged.size and every at in 0..hinges {
    every k in 0..width { identical(hinged[at][k], @hinged(k, at)) }
  }
}

// The lane holds `profile` from the step `start` on, less `base`.
spec fn holds(rows: [Row], k: masks.Lane16, start: Int, profile: [Height], base: Height) -> Bool {
  every at in start..start + profile.size {
    identical(point(rows, k, at), F32(profile[at - start] - base))
  }
}

// The bar from `start` to `end` has only finite slopes. None from `left` is above `most`, and none
// to `right` is below `least`.
spec data Bounds {
  k: masks.Lane16,
  start: Int,
  end: Int,
  left: Int,
  right: Int,
  least: F64,
  most: F64,
}

spec fn Sweep.is_bounded(self, bounds: Bounds) -> Bool {
  Bounds { k, start, end, left, right, least, most } = bounds
  0 <= start < @count
    and end == start + @span
    and start <= left <= start + @span / 2
    and end - @span / 2 <= right <= end
    and left < right
    and -1e6 <= least <= most <= 1e6
    and every hinge in start..end {
      every steps in 1..end - hinge + 1 {
        slope = F64(@slope(k, hinge, steps))
        -5e5 <= slope <= 5e5
          and (hinge != left or slope <= most)
          and (hinge + steps != right or slope >= least)
      }
    }
}

proof fn steepest_is_bounded(sweep: Sweep, bounds: Bounds, hinge: Int, from: Int, to: Int) {
  require sweep.is_bounded(bounds), bounds.start <= hinge, 1 <= from, hinge + to <= bounds.end + 1
  decreases to - from

  spec found = F64(sweep.steepest(bounds.k, hinge, from, to))
  claim if hinge == bounds.left { found <= bounds.most }
  claim if from <= bounds.right - hinge < to { found >= bounds.least }

  if from < to {
    steepest_is_bounded(sweep, bounds, hinge, from, to - 1)
    prove -5e5 <= F64(sweep.slope(bounds.k, hinge, to - 1)) <= 5e5
  }
}

proof fn least_is_bounded(sweep: Sweep, bounds: Bounds, first: Int, i: Int) {
  require sweep.is_bounded(bounds), 0 <= first, 0 <= i
  decreases group - i

  spec found = F64(sweep.least(bounds.k, first, i, bounds.end))
  claim found >= bounds.least
  claim if first + i <= bounds.left < min(first + group, bounds.end - sweep.span / 2) {
    found <= bounds.most
  }

  steps = bounds.end - first - i
  if i < group and steps > sweep.span / 2 {
    least_is_bounded(sweep, bounds, first, i + 1)
    if steps <= sweep.farthest(first) {
      steepest_is_bounded(sweep, bounds, first + i, sweep.nearest(first), steps + 1)
    }
  }
}

proof fn resting_is_bounded(sweep: Sweep, bounds: Bounds, hinges: Int) {
  require sweep.is_bounded(bounds), 0 <= hinges, hinges % group == 0
  decreases hinges

  spec found = F64(sweep.resting(bounds.k, hinges, bounds.end))
  claim found >= bounds.least
  claim if bounds.left < min(hinges, bounds.end - sweep.span / 2) { found <= bounds.most }

  if hinges > 0 {
    resting_is_bounded(sweep, bounds, hinges - group)
    least_is_bounded(sweep, bounds, hinges - group, 0)
  }
}

spec fn bounds_of(k: masks.Lane16, start: Int, profile: [Height], left: Int, right: Int) -> Bounds {
  require 0 <= left < right < profile.size <= units.max_span + 1

  (rise, run) = (profile[right] - profile[left], right - left)
  (least, most) = (rounding.least_slope(rise, run), rounding.most_slope(rise, run))
  Bounds {
    k,
    start,
    end: start + profile.size - 1,
    left: start + left,
    right: start + right,
    least,
    most,
  }
}

proof fn rest_is_bounded(
  sweep: Sweep,
  k: masks.Lane16,
  start: Int,
  profile: [Height],
  base: Height,
  left: Int,
  right: Int,
) {
  require 0 <= start < sweep.count, profile.size == sweep.span + 1
  require holds(sweep.rows, k, start, profile, base)
  require lies_on(profile, left, right),
    left <= sweep.span / 2,
    sweep.span - sweep.span / 2 <= right
  claim sweep.is_bounded(bounds_of(k, start, profile, left, right))

  (rise, run, end) = (profile[right] - profile[left], right - left, start + sweep.span)
  (least, most) = (rounding.least_slope(rise, run), rounding.most_slope(rise, run))
  prove every hinge in start..end {
    every steps in 1..end - hinge + 1 {
      slope = F64(sweep.slope(k, hinge, steps))
      -5e5 <= slope <= 5e5
        and (hinge != start + left or slope <= most)
        and (hinge + steps != start + right or slope >= least)
    }
  } by {
    (from, to) = (hinge - start, hinge + steps - start)
    rounding.slope_keeps_order(profile[from] - base, profile[to] - base, steps, rise, run)
  }
}

proof fn lower_is_bounded(a: F32, b: F32, least: F64, most: F64) {
  require -1e6 <= least <= most <= 1e6
  require F64(a) >= least, F64(b) >= least, F64(a) <= most or F64(b) <= most
  claim least <= F64(lower(a, b)) <= most
}

// `slope` is that of the line through `left` and `right`, to within its rounding.
spec fn is_slope_of(slope: F32, profile: [Height], left: Int, right: Int) -> Bool {
  0 <= left < right < profile.size <= units.max_span + 1
    and rounding.least_slope(profile[right] - profile[left], right - left) <= F64(slope)
    and F64(slope) <= rounding.most_slope(profile[right] - profile[left], right - left)
}

// If the bar has a support before its very middle, `resting` is its slope. If it has one after its
// very middle, the lower of that and `hinged` is.
proof fn slopes_are_near(
  sweep: Sweep,
  k: masks.Lane16,
  start: Int,
  profile: [Height],
  base: Height,
  left: Int,
  right: Int,
) {
  spec half = sweep.span / 2

  require 0 <= start < sweep.count, profile.size == sweep.span + 1
  require holds(sweep.rows, k, start, profile, base)
  require lies_on(profile, left, right), left <= half, sweep.span - half <= right

  spec resting = sweep.resting(k, sweep.hinge_count(), start + sweep.span)
  claim if left < sweep.span - half { is_slope_of(resting, profile, left, right) }
  claim if sweep.span % 2 == 0 and half < right {
    is_slope_of(lower(resting, sweep.hinged(k, start + half)), profile, left, right)
  }

  bounds = bounds_of(k, start, profile, left, right)
  rest_is_bounded(sweep, k, start, profile, base, left, right)
  resting_is_bounded(sweep, bounds, sweep.hinge_count())
  if sweep.span % 2 == 0 and half < right {
    nearest = sweep.nearest((start + half) / group * group)
    steepest_is_bounded(sweep, bounds, start + half, nearest, half + 1)
    hinged = sweep.hinged(k, start + half)
    lower_is_bounded(resting, hinged, bounds.least, bounds.most)
  }
}
