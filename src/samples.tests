// Floors for tests, and their repairs.
import random
import ./depths { Depths }
import ./floor { Floor }
import ./placement { Reach }
import ./point_set { PointSet }
import ./repair { Repair }
import ./survey { Standard }
import ./units { Height, max_height }

// A floor whose height at each row and column is `height_at`, or none where there's no floor.
pub fn floor_of(rows: Size, columns: Size, height_at: fn(Int, Int) -> Int?) -> Floor {
  points = List.filled_by(rows * columns, i => height_at(i / columns, i % columns))
  heights = points.map(point => Height(point else 0))
  var outline = PointSet.empty(rows, columns)
  for i, point in points {
    if point is not none { outline.add(i / columns, i % columns) }
  }

  Floor { rows, columns, heights, outline }
}

// A sloping floor with a round hump or dip of this height in the middle.
pub fn blemished(height: Int, radius: Int) -> Floor {
  floor_of(21, 21, (row, column) => {
    distance_squared = (row - 10).pow(2) + (column - 10).pow(2)
    4 * row - column + height * max(radius * radius - distance_squared, 0) / (radius * radius)
  })
}

pub fn standard(straight: Int, diagonal: Int, tolerance: Size) -> Standard {
  Standard { reach: Reach { straight, diagonal }, tolerance }
}

pub fn repair_of(
  floor: Floor,
  held_to: Standard,
  depths: Depths,
  pin_step: Size? = none,
) -> Repair {
  repair.propose(Frozen.of(floor), held_to, depths, pin_step)
}

pub data Site { floor: Floor, standard: Standard }

// A small sloping floor with some holes, pits and bumps. It may be narrower than the bar or a
// strip.
pub fn random_site(seed: u32) -> Site {
  var rng = random.new(seed)
  (rows, columns) = (1 + rng.below(12), 1 + rng.below(36))
  (holes, flaws, noise) = (rng.below(3) * 4, rng.below(4) * rng.below(4), 1 + rng.below(20))
  floor = floor_of(rows, columns, (row, column) => {
    if rng.below(100) < holes { return none }
    flaw = if rng.below(100) < flaws { rng.below(161) - 80 } else { 0 }
    3 * row - 2 * column + rng.below(noise) + flaw
  })

  Site { floor, standard: standard(2 + rng.below(6), 2 + rng.below(4), rng.below(40)) }
}

// A floor that may cross several bands, or be very long and thin. Its bumps can be as high as a
// scan allows, or be of few heights, which makes for ties.
pub fn varied_site(seed: u32) -> Site {
  var rng = random.new(seed)
  (rows, columns) = match rng.below(6) {
    0 => (1 + rng.below(2), 200 + rng.below(200))
    1 => (200 + rng.below(200), 1 + rng.below(2))
    else => (1 + rng.below(40), 1 + rng.below(40))
  }

  (holes, flaws, noise) = (rng.below(3) * rng.below(20), 1 + rng.below(30), 1 + rng.below(3) * 6)
  (level, scale) = ((rng.below(3) - 1) * 99_000, [1, 1, 1, 30, 2500][rng.below(5)])
  floor = floor_of(rows, columns, (row, column) => {
    if rng.below(1000) < holes { return none }
    flaw = if rng.below(1000) < flaws { 20 * (rng.below(9) - 4) } else { 0 }
    (level + row - column + scale * (rng.below(noise) + flaw)).clamp(-max_height, max_height)
  })

  straight = 2 + rng.below(1 + rng.below(24))
  Site { floor, standard: standard(straight, 2 + rng.below(straight), 5 * rng.below(8)) }
}

// A floor that walls cut into rooms, and the room that each point is in. The walls are one point
// thick, and slant at any angle. Points are in the same room if they're on the same side of each.
pub fn random_rooms(seed: u32, height_at: fn(Int, Int, Int) -> Int) -> (Floor, List<Int?>) {
  var rng = random.new(seed)
  (rows, columns) = (3 + rng.below(14), 3 + rng.below(75))
  var rooms = List<Int?>.filled(rows * columns, 0)
  for _ in 0..1 + rng.below(4) {
    (down, across) = (rng.below(7) - 3, 1 + rng.below(3))
    (row, column) = (rng.below(rows), rng.below(columns))
    for point, edit room in rooms {
      side = (point / columns - row) * down + (point % columns - column) * across
      is_wall = 0 <= side < max(down.abs(), across)
      room = if is_wall { none } else { room.map(number => 2 * number + Int(side > 0)) }
    }
  }

  floor = floor_of(rows, columns, (row, column) => {
    height_at(try rooms[row * columns + column], row, column)
  })

  (floor, rooms)
}
