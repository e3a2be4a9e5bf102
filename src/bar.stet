// The plain check: how one bar rests on the heights beneath it, and the gap that it leaves.
part proofs/bar

import ./units { Height, max_span }

// The heights under a bar, from one end to the other.
pub type Profile = List<Height> where 3 <= it.size <= max_span + 1

// A bar that lies on the points `left` and `right`, with its widest gap over `deepest`. The gap is
// rounded up, so that it's over a whole-number tolerance just when the exact one is.
pub data Rest { left: Size, right: Size, deepest: Size, gap: Size }

// The height of the line through `left` and `right` over the point `at`, less the floor's height
// there, times `right - left`. It's worded apart from `clearance`, so that one slip can't be in
// both.
pub spec fn room_at(profile: [Height], left: Int, right: Int, at: Int) -> Int {
  require 0 <= left < right < profile.size, 0 <= at < profile.size

  profile[left] * (right - at) + profile[right] * (at - left) - profile[at] * (right - left)
}

// The bar has its middle between its two supports, and no point pokes through it. No space beneath
// it is wider than `gap`, and the one at `deepest` is wider than `gap - 1`.
pub spec fn is_true_rest(profile: [Height], rest: Rest) -> Bool {
  rest.left < rest.right < profile.size
    and rest.deepest < profile.size
    and 2 * rest.left <= profile.size - 1 <= 2 * rest.right
    and room_at(profile, rest.left, rest.right, rest.deepest)
      > (rest.gap - 1) * (rest.right - rest.left)
    and every at in 0..profile.size {
      0 <= room_at(profile, rest.left, rest.right, at) <= rest.gap * (rest.right - rest.left)
    }
}

// The gap that counts: the wider of the two, if the bar can tip either way. `lay` claims that it's
// just that, so its definition needn't be trusted.
pub spec fn gap_of(profile: [Height]) -> Int {
  opaque

  require profile.size >= 3
  claim result >= 0

  max(gap_across(profile, profile.size / 2), gap_across(profile, (profile.size + 1) / 2))
}

// How far a bar through `left` and `right` is above the point `at`, times `right - left`.
fn clearance(profile: Profile, left: Size, right: Size, at: Size) -> Int {
  require left < right < profile.size, at < profile.size
  claim result == room_at(profile, left, right, at)

  rise = Int(profile[right]) - profile[left]
  (Int(profile[left]) - profile[at]) * (right - left) + (at - left) * rise
}

// The farthest point that a bar touches when it's lowered from a hinge at `left`.
fn first_contact(profile: Profile, left: Size) -> Size {
  require left + 1 < profile.size
  claim result == contact(profile, left, profile.size)

  var right: Size = left + 1
  for at in left + 2..profile.size {
    if clearance(profile, left, right, at) <= 0 { right = at }
  }

  right
}

// Returns none if the bar would tip off these two points, or the floor would poke through it.
fn rest_on(profile: Profile, left: Size, right: Size) -> Rest? {
  require left < right < profile.size
  claim if result is some(rest) { is_true_rest(profile, rest) }
  claim if 2 * left <= profile.size - 1 <= 2 * right and lies_on(profile, left, right) {
    result is some(rest) and rest.left == left and rest.right == right
  }

  if not (2 * left <= profile.size - 1 <= 2 * right) { return none }
  var deepest: Size = left, widest: Size = 0
  for at in 0..profile.size {
    invariant every done in 0..at { 0 <= room_at(profile, left, right, done) <= widest }

    room = clearance(profile, left, right, at)
    if room < 0 { return none }
    if room > widest { (deepest, widest) = (at, room) }
  }

  Rest { left, right, deepest, gap: widest.ceil_div(right - left) }
}

// Lays the bar down under its own weight. If it balances on its middle point it can tip either way,
// and this returns the way that leaves the wider gap.
pub fn lay(profile: Profile) -> Rest {
  claim is_true_rest(profile, result)
  claim every other: Rest {
    if is_true_rest(profile, other) { other.gap <= result.gap }
  }

  claim result.gap == gap_of(profile)
  claim never panics

  spec (early, late) = (profile.size / 2, (profile.size + 1) / 2)
  proof every_rest_counts(profile)
  proof {
    lies_on_supports(profile, early)
    lies_on_supports(profile, late)
  }

  var worst: Rest? = none
  for left in 0..(profile.size - 1) / 2 + 1 {
    invariant if left > left_support(profile, early) {
      worst is some(known) and known.gap >= gap_across(profile, early)
    }

    invariant if left > left_support(profile, late) {
      worst is some(known) and known.gap >= gap_across(profile, late)
    }

    rest = rest_on(profile, left, first_contact(profile, left)) else continue

    // The loop meets both ways that the bar can tip.
    proof if left == left_support(profile, early) { rest_has_gap(profile, rest, early) }
    proof if left == left_support(profile, late) { rest_has_gap(profile, rest, late) }
    if worst is some(known) and known.gap >= rest.gap { continue }
    worst = rest
  }

  worst else panic("a bar always comes to rest")
}

pub proof fn a_slope_leaves_no_gap(profile: [Height], start: Int, slope: Int) {
  require profile.size >= 3, every at in 0..profile.size { profile[at] == start + slope * at }
  claim gap_of(profile) == 0

  // Whichever way the bar tips.
  a_slope_leaves_no_room(profile, start, slope, profile.size / 2)
  a_slope_leaves_no_room(profile, start, slope, (profile.size + 1) / 2)
}
