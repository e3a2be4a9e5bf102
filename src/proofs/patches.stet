// Each raised point's filler goes to one patch, either at once or by way of `far_work`.
part of patches

spec fn fill_between(scanned: Floor, repaired: Floor, from: Int, to: Int) -> Int {
  fill_before(scanned, repaired, to) - fill_before(scanned, repaired, from)
}

spec fn fill_in_rows(scanned: Floor, repaired: Floor, top: Int, bottom: Int) -> Int {
  fill_between(scanned, repaired, top * scanned.columns, bottom * scanned.columns)
}

spec fn far_filler(points: [(Int, Int)], scanned: Floor, repaired: Floor) -> Int {
  points.sum(point => fill_at(scanned, repaired, point.0 * scanned.columns + point.1))
}

spec fn Share.filler(self, scanned: Floor, repaired: Floor) -> Int {
  filler_of(@patches) + far_filler(@far_work, scanned, repaired)
}

proof fn nothing_is_filled(scanned: Floor, repaired: Floor, from: Int, to: Int) {
  require from <= to, every point in from..to { fill_at(scanned, repaired, point) == 0 }
  decreases to - from
  claim fill_between(scanned, repaired, from, to) == 0

  if from < to { nothing_is_filled(scanned, repaired, from, to - 1) }
}

// The strip has the `count` points from `first` on.
proof fn skips_unchanged(
  scanned: Floor,
  repaired: Floor,
  first: Int,
  count: Int,
  changed: u16,
  from: Int,
) {
  require 0 <= from <= count <= width
  require every k in 0..count {
    has_lane(changed, k) or fill_at(scanned, repaired, first + k) == 0
  }

  claim every next in from..width + 1 {
    if every k in from..next { not has_lane(changed, k) } {
      fill_between(scanned, repaired, first + from, first + min(next, count)) == 0
    }
  } by {
    prove every point in first + from..first + min(next, count) {
      fill_at(scanned, repaired, point) == 0
    } by {
      prove not has_lane(changed, point - first)
    }

    nothing_is_filled(scanned, repaired, first + from, first + min(next, count))
  }
}

proof fn strip_is_filled(
  scanned: Floor,
  repaired: Floor,
  first: Int,
  count: Int,
  raised: [i32; width],
  end: Int,
) {
  require 0 <= first, 0 <= count, 0 <= end <= width
  require every k in 0..width {
    max(raised[k], 0) == if k < count { fill_at(scanned, repaired, first + k) } else { 0 }
  }

  decreases end
  claim fill_in(raised, end) == fill_between(scanned, repaired, first, first + min(end, count))

  if end > 0 {
    strip_is_filled(scanned, repaired, first, count, raised, end - 1)
  }
}

proof fn far_work_adds_up(shares: [Share], scanned: Floor, repaired: Floor) {
  decreases shares.size
  claim far_filler(shares.flat_map(share => share.far_work), scanned, repaired)
    == shares.sum(share => far_filler(share.far_work, scanned, repaired))

  if shares.size > 0 {
    far_work_adds_up(shares[..shares.size - 1], scanned, repaired)
  }
}
