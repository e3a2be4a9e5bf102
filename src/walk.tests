import random
import ./model
import ./samples

// The steps from `start` to each point, found one ring of points after another.
fn plain_steps(floor: Floor, start: Size, max_steps: Size) -> List<Int?> {
  var found = List<Int?>.filled(floor.heights.size, none)
  found[start] = 0
  for steps in 0..max_steps {
    for point in 0..found.size {
      if found[point] != steps { continue }
      for row in point / floor.columns - 1..point / floor.columns + 2 {
        for column in point % floor.columns - 1..point % floor.columns + 2 {
          if floor.has_floor_at(row, column) and found[row * floor.columns + column] is none {
            from = (point / floor.columns, point % floor.columns)
            if model.is_blocked(floor, from, (row, column)) { continue }
            found[row * floor.columns + column] = steps + 1
          }
        }
      }
    }
  }

  found
}

test "a walk takes the fewest steps around walls, and no more than it may" (seed: u32) {
  var rng = random.new(seed)
  (rows, columns, holes) = (1 + rng.below(14), 1 + rng.below(140), [0, 1, 10, 40][rng.below(4)])
  (row, column, max_steps) = (rng.below(rows), rng.below(columns), rng.below(70))
  floor = samples.floor_of(rows, columns, (r, c) => {
    if (r, c) != (row, column) and rng.below(100) < holes { none } else { 0 }
  })

  walk = Walk(floor, row, column, max_steps)
  var nearest = List.filled(rows * columns, unreached), reached = PointSet.empty(rows, columns)
  walk.compete(7, 0, rows, columns, edit nearest)
  walk.add_to(edit reached)
  for point, steps in plain_steps(floor, row * columns + column, max_steps) {
    expect nearest[point] == (steps.map(count => nearest_of(count, 7)) else unreached)
    expect reached.has(point / columns, point % columns) == (steps is not none)
  }
}
