import random

fn row_with(columns: Size, has: fn(Int) -> Bool) -> PointSet {
  var set = PointSet.empty(1, columns)
  for column in 0..columns {
    if has(column) { set.add(0, column) }
  }

  set
}

test "bits are read across words, and are zeros off the grid" {
  set = row_with(130, column => column is 0 | 63 | 64 | 129)
  expect set.count() == 4 and set.has(0, 64) and not set.has(0, 65)
  expect set.bits_at(0, 62) == 0b110 and set.bits_at(0, 128) == 0b10
  expect set.bits_at(0, -2) == 0b100 and set.bits_at(each(-2, 1), 0) == 0
}

test "a square has just the neighbors that are in the set, at any edge of a word or the grid" (
  seed: u32,
) {
  var rng = random.new(seed)
  (rows, columns) = (1 + rng.below(4), each(1, 48, 63, 64, 65, 130))
  points = Set.of(List.filled_by(rows * columns, _ => (rng.below(rows), rng.below(columns))))
  var set = PointSet.empty(rows, columns)
  for (row, column) in points { set.add(row, column) }

  for row in 0..rows {
    for column in 0..columns {
      var expected: u16 = 0
      for down in 0..3 {
        for across in 0..3 {
          if points.has((row + down - 1, column + across - 1)) {
            expected |= u16(1) << (4 * down + across)
          }
        }
      }

      expect set.square_at(row, column) == expected
    }
  }
}

test "lines of any size stop at a hole and at the edge" (hole: u8, extra: u8) {
  size = 1 + Int(extra)
  set = row_with(300, column => column != hole)
  starts = set.line_starts(0, 1, size)
  expect starts == row_with(300, column => column + size <= 300 and not (0 <= hole - column < size))
  expect starts.lines_from(0, 1, size) == row_with(300, column => if column < hole {
    hole >= size
  } else {
    hole < min(column, 300 - size)
  })
}

test "a set is only for a grid of its own size, with no point beyond the last column" {
  columns = each(1, 48, 49, 63, 64, 65, 128)
  var set = row_with(columns, _ => true)
  expect set.is_for(1, columns)
  expect not set.is_for(2, columns) and not set.is_for(1, columns + 64)

  set.add(0, each(columns, columns + 15, set.words_per_row * 64 - 1))
  expect not set.is_for(1, columns)
}
