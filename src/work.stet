// Adds up grinding and filling. Each point stands for a square that's one spacing wide.
import masks
import ./band
import ./floor { Floor }
import ./point_set { PointSet }
import ./strip { width }
import ./units { BagSize, Height, Length, max_height }

// One kind of work. `total` is the sum of its depths.
pub data Amount { points: Size = 0, deepest: Size = 0, total: Size = 0 }

fn Amount.add(edit self, depth: Size) {
  @points += 1
  @deepest = max(@deepest, depth)
  @total += depth
}

inline fn Amount.add_all(edit self, other: Amount) {
  @points += other.points
  @deepest = max(@deepest, other.deepest)
  @total += other.total
}

pub spec fn centiliters_for(total: Int, spacing: Length) -> Int {
  require total >= 0
  claim total * spacing * spacing <= result * 100_000

  (total * (spacing * spacing) + 99_999) / 100_000
}

pub fn Amount.centiliters(self, spacing: Length) -> Int {
  claim (result - 1) * 100_000 < @total * spacing * spacing <= result * 100_000
  claim result == centiliters_for(@total, spacing)

  // A depth is in tenths of a millimeter, and a centiliter is 10,000 cubic millimeters.
  Int((i128(@total) * (spacing * spacing) + 99_999) / 100_000)
}

// The fewest whole bags that hold it. Both sides of the claim are in tenths of a cubic millimeter.
pub fn Amount.bags(self, spacing: Length, bag: BagSize) -> Int {
  claim (result - 1) * bag.units * 1_000_000
    < @total * spacing * spacing
    <= result * bag.units * 1_000_000

  @centiliters(spacing).ceil_div(10 * bag.units)
}

pub data Work { grind: Amount = Amount {}, fill: Amount = Amount {} }

pub fn Work.add(edit self, scanned: Height, repaired: Height) {
  claim @fill.total == old @fill.total + max(repaired - scanned, 0)

  if repaired > scanned { @fill.add(Size(repaired - scanned)) }
  if repaired < scanned { @grind.add(Size(scanned - repaired)) }
}

pub inline fn Work.add_all(edit self, other: Work) {
  claim @fill.total == old @fill.total + other.fill.total

  @grind.add_all(other.grind)
  @fill.add_all(other.fill)
}

// The sum of the depths by which the lanes before `end` were raised.
pub spec fn fill_in(raised: [i32; width], end: Int) -> Int {
  require 0 <= end <= width
  decreases end

  if end == 0 { 0 } else { fill_in(raised, end - 1) + max(raised[end - 1], 0) }
}

// The work at 16 points, from how far each was raised. None is far enough for a sum to wrap.
pub inline fn of_strip(raised: [i32; width]) -> Work {
  proved require every k in 0..width { -2 * max_height <= raised[k] <= 2 * max_height }
  claim result.fill.total == fill_in(raised, width)
  claim result.fill.total - result.grind.total == raised.sum()

  var least: i32 = 0, most: i32 = 0, ground: i32 = 0, filled: i32 = 0
  for k in 0..width {
    invariant filled == fill_in(raised, k) and filled + ground == raised[..k].sum()
    invariant 0 <= filled <= 2 * max_height * k and 0 <= -ground <= 2 * max_height * k

    (least, most) = (min(least, raised[k]), max(most, raised[k]))
    (ground, filled) = (ground +% min(raised[k], 0), filled +% max(raised[k], 0))
  }

  grinds = masks.bitmask_x16(k => raised[k] < 0).count_ones()
  fills = masks.bitmask_x16(k => raised[k] > 0).count_ones()
  Work {
    grind: Amount { points: grinds, deepest: -Int(least), total: -Int(ground) },
    fill: Amount { points: fills, deepest: Size(most), total: Size(filled) },
  }
}

// Sets the bit of each point of a row that was moved.
simd fn mark_moved(edit words: [u64], row: Size, scanned: Floor, repaired: Floor) {
  for left in 0..scanned.columns by width {
    before = band.heights_at(scanned.heights, row * scanned.columns + left)
    after = band.heights_at(repaired.heights, row * scanned.columns + left)
    in_row = u16.max_value() >> max(left + width - scanned.columns, 0)
    words[left / 64] |= u64(masks.bitmask_x16(k => before[k] != after[k]) & in_row) << (left % 64)
  }
}

pub fn moved_points(scanned: Floor, repaired: Floor) -> PointSet {
  var moved = PointSet.empty(scanned.rows, scanned.columns)
  per_row = moved.words_per_row
  moved.words.parallel_chunks(per_row, (first, edit words) => {
    mark_moved(edit words, first / per_row, scanned, repaired)
  })

  moved
}

pub spec fn fill_at(scanned: Floor, repaired: Floor, point: Int) -> Int {
  max((repaired.heights.get(point) else 0) - (scanned.heights.get(point) else 0), 0)
}

// The sum of the depths by which the first `count` points were raised.
pub spec fn fill_before(scanned: Floor, repaired: Floor, count: Int) -> Int {
  decreases count

  if count <= 0 { return 0 }
  fill_before(scanned, repaired, count - 1) + fill_at(scanned, repaired, count - 1)
}

// `depth` is the most by which any of the first `count` points was raised.
spec fn is_deepest(depth: Int, from: Floor, to: Floor, count: Int) -> Bool {
  (every point in 0..count { fill_at(from, to, point) <= depth })
    and (depth == 0 or any point in 0..count { fill_at(from, to, point) == depth })
}

pub simd fn between(scanned: Floor, repaired: Floor) -> Work {
  require scanned.heights.size == repaired.heights.size
  claim result.fill.total == fill_before(scanned, repaired, scanned.heights.size)
  claim is_deepest(result.fill.deepest, scanned, repaired, scanned.heights.size)
  claim is_deepest(result.grind.deepest, repaired, scanned, scanned.heights.size)

  // Nothing here branches, so that the loop can be vectorized.
  var ground = 0, filled = 0, ground_total = 0, filled_total = 0
  var deepest_grind: i32 = 0, deepest_fill: i32 = 0
  for point, height in scanned.heights {
    (grind, fill) =
      (max(height - repaired.heights[point], 0), max(repaired.heights[point] - height, 0))
    (ground, filled) = (ground + Int(grind > 0), filled + Int(fill > 0))
    (ground_total, filled_total) = (ground_total + grind, filled_total + fill)
    (deepest_grind, deepest_fill) = (max(deepest_grind, grind), max(deepest_fill, fill))
  }

  Work {
    grind: Amount { points: ground, deepest: Size(deepest_grind), total: ground_total },
    fill: Amount { points: filled, deepest: Size(deepest_fill), total: filled_total },
  }
}
