import ./model
import ./samples
import ./scan_file

expect Reach.of(2000, 50) == Reach { straight: 40, diagonal: 28 }
expect Reach.of(283, 100) == Reach { straight: 2, diagonal: 2 }
expect Reach.of(282, 100) is none
expect Reach.of(4000, 1) == Reach { straight: 4000, diagonal: 2828 }
expect Reach.of(4001, 1) is none

test "a position reads back as it's printed" (row: u16, column: u16, direction: Direction) {
  placement = Placement { row, column, direction }
  expect Placement.read("{placement}") == placement
}

test "a malformed position is refused" {
  expect Placement.read(each("", "0,1,down", "1,-1,down", "1,1", "1,1,up", "1,1,down,1")) is none
}

test "a bar needs floor under all of it" {
  floor = scan_file.parse("1 2 3\n4 5 6\n7 8 x\n")
  reach = Reach { straight: 2, diagonal: 2 }
  expect Placement { row: 0, column: 2, direction: :down_left }.profile(floor, reach) == [3, 5, 7]
  expect Placement { row: 0, column: 1, direction: :down }.profile(floor, reach) == [2, 5, 8]
  expect Placement { row: 0, column: 0, direction: :down_right }.profile(floor, reach) is none
  expect Placement { row: 0, column: 1, direction: :right }.profile(floor, reach) is none
}

test "--at fits a bar just where the model does" (seed: u32, direction: Direction) {
  (floor, _) = samples.random_rooms(seed, (_, _, _) => 0)
  var fits = List<(Int, Int)>()
  for point in 0..floor.heights.size {
    placement = Placement { row: point / floor.columns, column: point % floor.columns, direction }
    if placement.profile(floor, Reach { straight: 3, diagonal: 2 }) is not none {
      fits.push((placement.row, placement.column))
    }
  }

  bars = model.measure_all(floor, 3, 2).filter(each => each.direction == direction.label)
  expect fits == bars.map(each => (each.row, each.column))
}
