import ./model
import ./plain_search
import ./samples { floor_of }
import ./units { Depth, max_depth, max_height }

fn repair_of(floor: Floor, standard: Standard, grind: Depth, fill: Depth) -> Repair {
  propose(Frozen.of(floor), standard, Depths { grind, fill })
}

// A sloping floor with a round hump or dip of this height in the middle.
fn blemished(height: Int, radius: Int) -> Floor {
  floor_of(21, 21, (row, column) => {
    distance_squared = (row - 10).pow(2) + (column - 10).pow(2)
    4 * row - column + height * max(radius * radius - distance_squared, 0) / (radius * radius)
  })
}

const usual = samples.standard(8, 5, 30)

test "stays within the depths, and its verdict is the model's" (seed: u32, grind: u8, fill: u8) {
  samples.Site { floor, standard } = samples.random_site(seed)
  repair = repair_of(floor, standard, grind, fill)
  expect repair.floor.outline == floor.outline
  for point, height in repair.floor.heights {
    expect -Int(grind) <= height - floor.heights[point] <= fill
    if not floor.has_floor_at(point / floor.columns, point % floor.columns) { expect height == 0 }
  }

  measured = model.measure_all(repair.floor, standard.reach.straight, standard.reach.diagonal)
  expect (repair.verdict() != :insufficient) == measured.all(each => each.gap <= standard.tolerance)
  expect repair.recheck.placements == measured.size
}

test "gives the plain search's floor" (seed: u32, grind: u8, fill: u8) {
  samples.Site { floor, standard } = samples.random_site(seed)
  expect repair_of(floor, standard, grind, fill).floor.value
    == plain_search.search(Task { scanned: floor, standard, depths: Depths { grind, fill } })
}

test "a floor that passes is left alone" {
  repair = repair_of(blemished(-30, 2), usual, 50, 150)
  expect repair.verdict() == :passes and repair.floor.value == blemished(-30, 2)
}

test "a lone spike is ground and a lone pit is filled, and nothing else is touched" {
  floor = blemished(each(50, -80), 1)
  repair = repair_of(floor, usual, 50, 150)
  expect repair.verdict() == :sufficient
  for point, height in floor.heights {
    expect (repair.floor.heights[point] == height) == (point != 10 * 21 + 10)
  }
}

test "humps and dips are repaired, even by only grinding or only filling" {
  (grind, fill) = each((50, 150), (0, 150), (100, 0))
  expect repair_of(blemished(each(70, -70), 3), usual, Depth(grind), Depth(fill)).verdict()
    == :sufficient
}

test "a pit that's deeper than the depths can mend isn't called repaired" {
  expect repair_of(blemished(-231, 1), usual, 50, 150).verdict() == :insufficient
}

test "a repair stays inside the range that a scan can hold" {
  edge = each(max_height, -max_height)
  floor = floor_of(1, 9, (_, column) => if column < 5 { edge } else { edge - edge / 1000 * column })
  expect repair_of(floor, usual, max_depth, max_depth).verdict() == :sufficient
}

test "the deepest work that can be allowed is done in full, and no more" {
  floor = floor_of(3, 40, (row, column) => (row + column) % 2 * 50_000)
  (grind, fill) = (each(0, max_depth), each(1, max_depth))
  heights = repair_of(floor, usual, Depth(grind), Depth(fill)).floor.heights
  raised = List.filled_by(heights.size, point => Int(heights[point] - floor.heights[point]))
  expect raised.min() == -grind and raised.max() == fill
}
