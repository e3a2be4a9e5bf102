// Adds up grinding and filling. Each point stands for a square that's one spacing wide.
import masks
import ./floor { Floor }
import ./strip { width }
import ./units { Height, Length }

// One kind of work. `total` is the sum of its depths.
pub data Amount { points: Size = 0, deepest: Size = 0, total: Size = 0 }

fn Amount.add(edit self, depth: Size) {
  @points += 1
  @deepest = max(@deepest, depth)
  @total += depth
}

inline fn Amount.add_all(edit self, other: Amount) {
  @points += other.points
  @deepest = max(@deepest, other.deepest)
  @total += other.total
}

pub fn Amount.centiliters(self, spacing: Length) -> Int {
  claim (result - 1) * 100_000 < @total * spacing * spacing <= result * 100_000

  // A depth is in tenths of a millimeter, and a centiliter is 10,000 cubic millimeters.
  Int((i128(@total) * (spacing * spacing) + 99_999) / 100_000)
}

pub data Work { grind: Amount = Amount {}, fill: Amount = Amount {} }

pub fn Work.add(edit self, scanned: Height, repaired: Height) {
  if repaired > scanned { @fill.add(Size(repaired - scanned)) }
  if repaired < scanned { @grind.add(Size(scanned - repaired)) }
}

pub inline fn Work.add_all(edit self, other: Work) {
  @grind.add_all(other.grind)
  @fill.add_all(other.fill)
}

// The work at 16 points, from how far each was raised. None is far enough for a sum to wrap.
pub inline fn of_strip(raised: [i32; width]) -> Work {
  var least: i32 = 0, most: i32 = 0, ground: i32 = 0, filled: i32 = 0
  for k in 0..width {
    (least, most) = (min(least, raised[k]), max(most, raised[k]))
    (ground, filled) = (ground +% min(raised[k], 0), filled +% max(raised[k], 0))
  }

  grinds = masks.bitmask_x16(k => raised[k] < 0).count_ones()
  fills = masks.bitmask_x16(k => raised[k] > 0).count_ones()
  Work {
    grind: Amount { points: grinds, deepest: -Int(least), total: -Int(ground) },
    fill: Amount { points: fills, deepest: Size(most), total: Size(filled) },
  }
}

// The sum of the depths by which the first `count` points were raised.
spec fn fill_before(scanned: [Height], repaired: [Height], count: Int) -> Int {
  require 0 <= count <= scanned.size, scanned.size == repaired.size

  if count == 0 { return 0 }
  fill_before(scanned, repaired, count - 1) + max(repaired[count - 1] - scanned[count - 1], 0)
}

pub simd fn between(scanned: Floor, repaired: Floor) -> Work {
  require scanned.heights.size == repaired.heights.size
  claim result.fill.total == fill_before(scanned.heights, repaired.heights, scanned.heights.size)

  // Nothing here branches, so that the loop can be vectorized.
  var ground = 0, filled = 0, ground_total = 0, filled_total = 0
  var deepest_grind: i32 = 0, deepest_fill: i32 = 0
  for point, height in scanned.heights {
    (grind, fill) =
      (max(height - repaired.heights[point], 0), max(repaired.heights[point] - height, 0))
    (ground, filled) = (ground + Int(grind > 0), filled + Int(fill > 0))
    (ground_total, filled_total) = (ground_total + grind, filled_total + fill)
    (deepest_grind, deepest_fill) = (max(deepest_grind, grind), max(deepest_fill, fill))
  }

  Work {
    grind: Amount { points: ground, deepest: Size(deepest_grind), total: ground_total },
    fill: Amount { points: filled, deepest: Size(deepest_fill), total: filled_total },
  }
}
