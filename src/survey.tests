import ./model
import ./placement { Placement }
import ./samples { floor_of }

test "a survey finds just the model's failures, with the same gaps" (seed: u32) {
  samples.Site { floor, standard } = samples.random_site(seed)
  expected = model.measure_all(floor, standard.reach.straight, standard.reach.diagonal)
  found = whole_floor(floor, standard)
  expect found.placements == expected.size
  expect found.widest_gap == (expected.map(each => each.gap).max() else 0)

  named = found.failures(floor).map(failure => {
    Placement { row, column, direction } = failure.placement(floor)
    (Int(row), Int(column), direction.label, Int(failure.gap))
  })

  failing = expected.filter(each => each.gap > standard.tolerance)
  expect named == failing.map(each => (each.row, each.column, each.direction, each.gap))
}

test "a survey finds the model's gaps on larger floors, and at any height" (seed: u32) {
  samples.Site { floor, standard } = samples.varied_site(seed)
  expected = model.measure_all(floor, standard.reach.straight, standard.reach.diagonal)
  found = whole_floor(floor, standard)
  expect found.placements == expected.size
  expect found.failures(floor).map(failure => (Int(failure.start), Int(failure.gap)))
    == expected
      .filter(each => each.gap > standard.tolerance)
      .map(each => (each.row * floor.columns + each.column, each.gap))
}

test "a flat floor passes with no tolerance at any slope" (level: i16, down: i8, across: i8) {
  floor = floor_of(12, 37, (row, column) => {
    if row == 5 and column == 9 { none } else { level + row * down + column * across }
  })

  found = whole_floor(floor, samples.standard(8, 5, 0))
  expect found.passes() and found.widest_gap == 0 and found.placements > 0
}

test "flat rooms pass at any levels, however the walls between them slant" (seed: u32, span: u8) {
  (floor, _) = samples.random_rooms(seed, (room, row, column) => room * (120 + row) - column)
  expect whole_floor(floor, samples.standard(2 + Int(span) % 5, 2 + Int(span) % 3, 0)).passes()
}

test "a twist that rows and columns can't see fails on the diagonals" {
  floor = floor_of(9, 9, (row, column) => 5 * row * column)
  found = whole_floor(floor, samples.standard(8, 5, 29))
  expect found.failure_count == 32
  expect found.failures(floor).all(failure => failure.direction is :down_right | :down_left)
}

test "a gap that equals the tolerance passes" {
  floor = floor_of(1, 5, (_, column) => if column == 2 { -30 } else { 0 })
  expect whole_floor(floor, samples.standard(4, 2, 30)).passes()
  expect not whole_floor(floor, samples.standard(4, 2, 29)).passes()
}
