// Why no pin moves floor through a wall.
part of pins

// The first point is floor, and any room that has it has the other too.
spec fn is_in_same_rooms(point: (Int, Int), other: (Int, Int), outline: PointSet) -> Bool {
  outline.contains(point.0, point.1) and every room: PointSet {
    if is_room(room, outline) and room.contains(point.0, point.1) {
      room.contains(other.0, other.1)
    }
  }
}

spec fn Grid.stands_at(self, pin: Int) -> (Int, Int) {
  (
    min(pin / max(@across.count(), 1) * @down.step, @down.size - 1),
    min(pin % max(@across.count(), 1) * @across.step, @across.size - 1),
  )
}

pub spec fn Grid.stands_in(self, pin: Int, room: PointSet) -> Bool {
  room.contains(@stands_at(pin).0, @stands_at(pin).1)
}

// Each pin that reaches a point stands in the same room.
pub spec fn Grid.keeps_to_rooms(self, floor: Floor) -> Bool {
  @down.size == floor.rows and @across.size == floor.columns and every point, corners in @reached {
    (row, column) = (point / floor.columns, point % floor.columns)
    every corner in 0..4 {
      if corners[corner] {
        is_in_same_rooms((row, column), @stands_at(@corner_pin(row, column, corner)), floor.outline)
      }
    }
  }
}

proof fn Grid.zeros_add_nothing(self, depths: [PinDepth], row: Int, column: Int, count: Int) {
  require every corner in 0..count {
    if @reaches(row, column, corner) { (depths.get(@corner_pin(row, column, corner)) else 0) == 0 }
  }

  decreases count
  claim @sums(depths, row, column, count).0 == 0

  if count > 0 { @zeros_add_nothing(depths, row, column, count - 1) }
}
