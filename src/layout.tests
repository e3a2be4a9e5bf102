import ./model
import ./samples

test "a point is reached just when some placement covers it" (seed: u32) {
  samples.Site { floor, standard } = samples.random_site(seed)
  var expected = List.filled(floor.heights.size, false)
  for bar in model.measure_all(floor, standard.reach.straight, standard.reach.diagonal) {
    for point in bar.points { expected[point] = true }
  }

  unreached = Coverage.of(floor, standard.reach).unreached
  for point, is_reached in expected {
    (row, column) = (point / floor.columns, point % floor.columns)
    expect unreached.has(row, column) == (floor.has_floor_at(row, column) and not is_reached)
  }

  expect unreached.count() + expected.count(is_reached => is_reached) == floor.outline.count()
}
