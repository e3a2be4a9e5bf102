// Why filling to the exact heights goes past no mark.
part of plan

// In the row of cells that starts at the row `top`, no point is filled deeper than its cell says.
spec fn covers(cells: [Cell], top: Int, size: Int, scanned: Floor, repaired: Floor) -> Bool {
  size > 0 and every row in top..min(top + size, scanned.rows) {
    every column in 0..scanned.columns {
      fill_at(scanned, repaired, row * scanned.columns + column)
        <= (cells.get(column / size)?.fill else 0)
    }
  }
}

proof fn cell_in_joined(rows: [List<Cell>], columns: Int, down: Int, across: Int) {
  require every cells in rows { cells.size == columns }
  require 0 <= down < rows.size and 0 <= across < columns
  claim rows.flat_map(cells => cells).get(down * columns + across) == rows[down][across]

  if down > 0 { cell_in_joined(rows[1..], columns, down - 1, across) }
  flat_map_join(rows[..1], rows[1..], cells => cells)
}

proof fn covers_point(
  cells: [Cell],
  top: Int,
  size: Int,
  scanned: Floor,
  repaired: Floor,
  row: Int,
  column: Int,
) {
  require covers(cells, top, size, scanned, repaired)
  require top <= row < min(top + size, scanned.rows) and 0 <= column < scanned.columns
  claim fill_at(scanned, repaired, row * scanned.columns + column)
    <= (cells.get(column / size)?.fill else 0)
}

proof fn Plan.allows_the_repair(self, rows: [List<Cell>], scanned: Floor, repaired: Floor) {
  require @cells == rows.flat_map(cells => cells)
  require @columns == scanned.columns.ceil_div(@cell_size)
  require rows.size == scanned.rows.ceil_div(@cell_size)
  require every at, cells in rows {
    cells.size == @columns and covers(cells, at * @cell_size, @cell_size, scanned, repaired)
  }

  claim @allows(repaired, scanned, repaired)

  prove every point in 0..scanned.heights.size {
    fill_at(scanned, repaired, point)
      <= 10 * @fill_mark(point / scanned.columns, point % scanned.columns)
  } by {
    spec row = point / scanned.columns
    spec column = point % scanned.columns
    spec down = row / @cell_size
    spec across = column / @cell_size
    covers_point(rows[down], down * @cell_size, @cell_size, scanned, repaired, row, column)
    cell_in_joined(rows, @columns, down, across)
  }
}
