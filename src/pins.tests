import random
import ./pin_model
import ./samples { floor_of }

fn stands(size: Size, step: Size) -> List<Size> {
  axis = Grid(floor_of(1, size, (_, _) => 0), step).across
  List.filled_by(axis.count(), pin => axis.at(pin))
}

test "pins stand at the first point, at every step, and at the last" {
  expect stands(7, 2) == [0, 2, 4, 6] and stands(6, 3) == [0, 3, 5] and stands(5, 3) == [0, 3, 4]
  expect stands(3, 1) == [0, 1, 2] and stands(4, 1 << 56) == [0, 3] and stands(1, 5) == [0]
}

test "a move falls evenly to the next pin, and is rounded toward zero" {
  floor = floor_of(1, 9, (_, _) => 0)
  expect Grid(floor, 3).feathered(floor, [0, -2, 1, 0]).heights
    == [0, -6, -13, -20, -10, 0, 10, 5, 0]
}

test "pins that don't reach a point have no say in it, and a pin on x reaches nothing" {
  floor = floor_of(1, 9, (_, column) => if column is 2 | 6 | 8 { none } else { 0 })
  expect Grid(floor, 4).feathered(floor, [1, -2, 9]).heights == [10, 10, 0, -20, -20, -20, 0, 0, 0]
}

test "feathering gives the model's floor, among holes of any number" (seed: u32) {
  var rng = random.new(seed)
  (holes, step) = (rng.below(6) * 10, 1 + rng.below(9))
  floor = floor_of(1 + rng.below(14), 1 + rng.below(14), (_, _) => {
    if rng.below(100) < holes { none } else { rng.below(100) }
  })

  grid = Grid(floor, step)
  depths = List.filled_by(grid.count(), _ => rng.below(41) - 20)
  expect grid.feathered(floor, depths.map(depth => PinDepth(depth)))
    == pin_model.feathered(floor, pin_model.weights(floor, step), depths)
}

test "the pins of one room move no floor in another" (seed: u32, size: u8) {
  (floor, rooms) = samples.random_rooms(seed, (_, _, _) => 0)
  grid = Grid(floor, 1 + Int(size) % 12)
  for room in Set.of(rooms.filter_map(room => room)) {
    depths = List.filled_by(grid.count(), pin => {
      (row, column) = grid.point_of(pin)
      if rooms[row * floor.columns + column] == room { PinDepth(1000) } else { 0 }
    })

    for point, height in grid.feathered(floor, depths).heights {
      expect height == 0 or rooms[point] == room
    }
  }
}
