// Across any split of the points into a left and a right part, a bar has just one line to lie on.
part of bar

// No point is above the line through `left` and `right`.
pub spec fn lies_on(profile: [Height], left: Int, right: Int) -> Bool {
  0 <= left < right < profile.size
    and every at in 0..profile.size { room_at(profile, left, right, at) >= 0 }
}

// Any three points' rooms under two lines that cross at `hinge` are tied by this.
proof fn turning(profile: [Height], hinge: Int, from: Int, to: Int, at: Int) {
  require 0 <= hinge < from < profile.size, hinge < to < profile.size, 0 <= at < profile.size
  claim room_at(profile, hinge, to, at) * (from - hinge)
    == room_at(profile, hinge, from, at) * (to - hinge)
      - room_at(profile, hinge, from, to) * (at - hinge)
}

// The farthest point before `end` that a bar touches when it's lowered from a hinge at `left`.
spec fn contact(profile: [Height], left: Int, end: Int) -> Int {
  require 0 <= left, left + 2 <= end <= profile.size
  decreases end
  claim left < result < end

  if end == left + 2 { return left + 1 }
  before = contact(profile, left, end - 1)
  if room_at(profile, left, before, end - 1) <= 0 { end - 1 } else { before }
}

proof fn contact_clears(profile: [Height], left: Int, end: Int) {
  require 0 <= left, left + 2 <= end <= profile.size
  decreases end
  claim every at in left..end { room_at(profile, left, contact(profile, left, end), at) >= 0 }

  if end > left + 2 {
    contact_clears(profile, left, end - 1)
    before = contact(profile, left, end - 1)
    if room_at(profile, left, before, end - 1) <= 0 {
      prove every at in left..end - 1 { room_at(profile, left, end - 1, at) >= 0 } by {
        turning(profile, left, before, end - 1, at)
      }
    }
  }
}

// A bar that rolls over its right-hand support, on to the next, only lifts off what's behind it.
proof fn rolls_on(profile: [Height], left: Int, right: Int) {
  require lies_on(profile, left, right), right + 1 < profile.size
  claim lies_on(profile, right, contact(profile, right, profile.size))

  next = contact(profile, right, profile.size)
  contact_clears(profile, right, profile.size)
  prove every at in 0..right { room_at(profile, right, next, at) >= 0 } by {
    prove room_at(profile, right, next, at) * (right - left)
      == room_at(profile, left, right, at) * (next - right)
        + room_at(profile, left, right, next) * (right - at)
  }
}

// The bar that lies on a point before `split`, and on one from `split` on.
pub spec fn left_support(profile: [Height], split: Int) -> Int {
  require 0 < split < profile.size
  decreases split
  claim 0 <= result < split <= contact(profile, result, profile.size)

  if split == 1 { return 0 }
  before = left_support(profile, split - 1)
  if contact(profile, before, profile.size) >= split { before } else { split - 1 }
}

pub spec fn right_support(profile: [Height], split: Int) -> Int {
  require 0 < split < profile.size
  claim split <= result < profile.size

  contact(profile, left_support(profile, split), profile.size)
}

pub proof fn lies_on_supports(profile: [Height], split: Int) {
  require 0 < split < profile.size
  decreases split
  claim lies_on(profile, left_support(profile, split), right_support(profile, split))

  if split == 1 {
    contact_clears(profile, 0, profile.size)
  } else {
    lies_on_supports(profile, split - 1)
    if right_support(profile, split - 1) < split {
      rolls_on(profile, left_support(profile, split - 1), split - 1)
    }
  }
}

// The widest room under the line through `left` and `right`, among the points before `end`.
spec fn widest_room(profile: [Height], left: Int, right: Int, end: Int) -> Int {
  require 0 <= left < right < profile.size, 0 < end <= profile.size
  decreases end
  claim every at in 0..end { room_at(profile, left, right, at) <= result }
  claim any at in 0..end { room_at(profile, left, right, at) == result }

  room = room_at(profile, left, right, end - 1)
  if end == 1 { room } else { max(room, widest_room(profile, left, right, end - 1)) }
}

// `gap` is the widest space under the line through `left` and `right`, rounded up.
pub spec fn leaves(profile: [Height], left: Int, right: Int, gap: Int) -> Bool {
  require 0 <= left < right < profile.size

  (every at in 0..profile.size { room_at(profile, left, right, at) <= gap * (right - left) })
    and any at in 0..profile.size {
      room_at(profile, left, right, at) > (gap - 1) * (right - left)
    }
}

// The gap under the bar that lies across `split`.
pub spec fn gap_across(profile: [Height], split: Int) -> Int {
  opaque

  require 0 < split < profile.size
  claim result >= 0

  (left, right) = (left_support(profile, split), right_support(profile, split))
  prove room_at(profile, left, right, left) == 0
  (widest_room(profile, left, right, profile.size) + right - left - 1) / (right - left)
}

pub proof fn supports_leave_gap(profile: [Height], split: Int) {
  require 0 < split < profile.size
  claim leaves(
    profile,
    left_support(profile, split),
    right_support(profile, split),
    gap_across(profile, split),
  )
}

// A straight line that's nowhere above zero at `a` and `b`, and nowhere below it at `c` and `d`.
proof fn line_is_zero(level: Int, slope: Int, a: Int, b: Int, c: Int, d: Int) {
  require a < d, c < b
  require level + slope * a <= 0, level + slope * b <= 0
  require level + slope * c >= 0, level + slope * d >= 0
  claim level == 0 and slope == 0
}

// Two bars whose supports overlap lie on the same line.
pub proof fn same_line(profile: [Height], a: Int, b: Int, c: Int, d: Int) {
  require lies_on(profile, a, b), lies_on(profile, c, d), a < d, c < b
  claim every at in 0..profile.size {
    room_at(profile, a, b, at) * (d - c) == room_at(profile, c, d, at) * (b - a)
  }

  level = (profile[a] * b - profile[b] * a) * (d - c) - (profile[c] * d - profile[d] * c) * (b - a)
  slope = (profile[b] - profile[a]) * (d - c) - (profile[d] - profile[c]) * (b - a)

  // The difference between two straight bars is itself a straight line.
  prove every at in 0..profile.size {
    room_at(profile, a, b, at) * (d - c) - room_at(profile, c, d, at) * (b - a)
      == level + slope * at
  }

  // Neither bar is below a support of the other.
  prove level + slope * a <= 0 by { mul_nonnegative(room_at(profile, c, d, a), b - a) }
  prove level + slope * b <= 0 by { mul_nonnegative(room_at(profile, c, d, b), b - a) }
  prove level + slope * c >= 0 by { mul_nonnegative(room_at(profile, a, b, c), d - c) }
  prove level + slope * d >= 0 by { mul_nonnegative(room_at(profile, a, b, d), d - c) }
  line_is_zero(level, slope, a, b, c, d)
}

// One fraction, written in two ways, compares in the same way with a whole number.
proof fn same_fraction(room: Int, run: Int, other_room: Int, other_run: Int, gap: Int) {
  require run > 0, other_run > 0, room * other_run == other_room * run, room <= gap * run
  claim other_room <= gap * other_run
}

proof fn gap_is_no_wider(profile: [Height], a: Int, b: Int, gap: Int, c: Int, d: Int, other: Int) {
  require lies_on(profile, a, b), lies_on(profile, c, d), a < d, c < b
  require leaves(profile, a, b, gap), leaves(profile, c, d, other)
  claim other <= gap

  same_line(profile, a, b, c, d)
  prove every at in 0..profile.size { room_at(profile, c, d, at) <= gap * (d - c) } by {
    same_fraction(room_at(profile, a, b, at), b - a, room_at(profile, c, d, at), d - c, gap)
  }

  prove (other - 1) * (d - c) < gap * (d - c)
}

// However a bar across `split` was found, it leaves the same gap.
pub proof fn only_one_gap(profile: [Height], left: Int, right: Int, gap: Int, split: Int) {
  require lies_on(profile, left, right), left < split <= right, leaves(profile, left, right, gap)
  claim gap == gap_across(profile, split)

  (a, b) = (left_support(profile, split), right_support(profile, split))
  lies_on_supports(profile, split)
  gap_is_no_wider(profile, left, right, gap, a, b, gap_across(profile, split))
  gap_is_no_wider(profile, a, b, gap_across(profile, split), left, right, gap)
}

proof fn rest_has_gap(profile: [Height], rest: Rest, split: Int) {
  require is_true_rest(profile, rest), rest.left < split <= rest.right
  claim rest.gap == gap_across(profile, split)

  only_one_gap(profile, rest.left, rest.right, rest.gap, split)
}

proof fn every_rest_counts(profile: [Height]) {
  require profile.size >= 3
  claim every rest: Rest {
    if is_true_rest(profile, rest) { rest.gap <= gap_of(profile) }
  } by {
    // A true rest spans one side of the middle or the other.
    if rest.left < profile.size / 2 {
      rest_has_gap(profile, rest, profile.size / 2)
    } else {
      rest_has_gap(profile, rest, (profile.size + 1) / 2)
    }
  }
}

proof fn a_slope_leaves_no_room(profile: [Height], start: Int, slope: Int, split: Int) {
  require 0 < split < profile.size
  require every at in 0..profile.size { profile[at] == start + slope * at }
  claim gap_across(profile, split) == 0

  only_one_gap(profile, split - 1, split, 0, split)
}

// How much higher the line through `c` and `d` is than the one through `a` and `b`, times both
// runs.
spec fn lift(profile: [Height], a: Int, b: Int, c: Int, d: Int, at: Int) -> Int {
  require 0 <= a < b < profile.size, 0 <= c < d < profile.size, 0 <= at < profile.size

  room_at(profile, c, d, at) * (b - a) - room_at(profile, a, b, at) * (d - c)
}

proof fn falls(level: Int, slope: Int, a: Int, d: Int) {
  require a < d, level + slope * a >= 0, level + slope * d <= 0
  claim slope <= 0
}

// Tipped onto its left, a bar lies on `a` and `b`, and onto its right, on `c` and `d`. Each way
// lifts the other half.
proof fn tipping_lifts(profile: [Height], middle: Int, a: Int, b: Int, c: Int, d: Int, at: Int) {
  require lies_on(profile, a, b), lies_on(profile, c, d), a <= middle <= b, c <= middle < d
  require 0 <= at < profile.size
  claim if at <= middle { lift(profile, a, b, c, d, at) >= 0 }
  claim if at >= middle { lift(profile, a, b, c, d, at) <= 0 }

  level = (profile[c] * d - profile[d] * c) * (b - a) - (profile[a] * b - profile[b] * a) * (d - c)
  slope = (profile[d] - profile[c]) * (b - a) - (profile[b] - profile[a]) * (d - c)

  // The lift is a straight line, which changes sign between the two bars' supports.
  prove every x in 0..profile.size { lift(profile, a, b, c, d, x) == level + slope * x }
  prove lift(profile, a, b, c, d, a) >= 0 by { mul_nonnegative(room_at(profile, c, d, a), b - a) }
  prove lift(profile, a, b, c, d, b) >= 0 by { mul_nonnegative(room_at(profile, c, d, b), b - a) }
  prove lift(profile, a, b, c, d, c) <= 0 by { mul_nonnegative(room_at(profile, a, b, c), d - c) }
  prove lift(profile, a, b, c, d, d) <= 0 by { mul_nonnegative(room_at(profile, a, b, d), d - c) }
  falls(level, slope, a, d)
  if at <= middle { mul_nonnegative(-slope, b - at) }
  if at >= middle { mul_nonnegative(-slope, at - c) }
}

// So the gap is under the left half of the line through `c` and `d`, or the right half of the
// other.
pub spec fn has_halves(profile: [Height], a: Int, b: Int, c: Int, d: Int, gap: Int) -> Bool {
  (middle, split) = ((profile.size - 1) / 2, profile.size / 2)
  lies_on(profile, a, b)
    and lies_on(profile, c, d)
    and a < split <= b
    and c <= middle < d
    and room_at(profile, a, b, middle) * (d - c) == room_at(profile, c, d, middle) * (b - a)
    and (every at in 0..profile.size { room_at(profile, a, b, at) <= gap * (b - a) })
    and (every at in 0..profile.size { room_at(profile, c, d, at) <= gap * (d - c) })
    and any at in 0..profile.size {
      if at <= middle {
        room_at(profile, c, d, at) > (gap - 1) * (d - c)
      } else {
        room_at(profile, a, b, at) > (gap - 1) * (b - a)
      }
    }
}

proof fn larger_fraction(room: Int, run: Int, other_room: Int, other_run: Int, gap: Int) {
  require run > 0, other_run > 0, room * other_run <= other_room * run, room > gap * run
  claim other_room > gap * other_run
}

pub proof fn gap_is_under_a_half(profile: [Height]) {
  require profile.size >= 3

  spec (early, late) = (profile.size / 2, (profile.size + 1) / 2)
  spec (a, b) = (left_support(profile, early), right_support(profile, early))
  spec (c, d) = (left_support(profile, late), right_support(profile, late))
  claim has_halves(profile, a, b, c, d, gap_of(profile))

  (middle, gap) = ((profile.size - 1) / 2, gap_of(profile))
  lies_on_supports(profile, early)
  mul_monotonic(gap_across(profile, early), gap, b - a)
  mul_monotonic(gap_across(profile, late), gap, d - c)
  prove every at in 0..middle + 1 {
    if room_at(profile, a, b, at) > (gap - 1) * (b - a) {
      room_at(profile, c, d, at) > (gap - 1) * (d - c)
    }
  } by {
    tipping_lifts(profile, middle, a, b, c, d, at)
    larger_fraction(room_at(profile, a, b, at), b - a, room_at(profile, c, d, at), d - c, gap - 1)
  }

  prove every at in middle + 1..profile.size {
    if room_at(profile, c, d, at) > (gap - 1) * (d - c) {
      room_at(profile, a, b, at) > (gap - 1) * (b - a)
    }
  } by {
    tipping_lifts(profile, middle, a, b, c, d, at)
    larger_fraction(room_at(profile, c, d, at), d - c, room_at(profile, a, b, at), b - a, gap - 1)
  }
}
