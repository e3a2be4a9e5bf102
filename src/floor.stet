// A grid of scanned heights, and the lines across it that a bar can follow.
import ./point_set { PointSet }
import ./units { Height }

// Points are numbered row by row from 0. Where there's no floor, such as in a wall, the height
// is 0.
pub data Floor { rows: Size, columns: Size, heights: List<Height>, outline: PointSet }
  where heights.size == rows * columns and columns > 0 and outline.is_for(rows, columns)

pub table Direction | label: Str   | row_step: Int | column_step: Int {
  right             | "right"      | 0             | 1
  down              | "down"       | 1             | 0
  down_right        | "down-right" | 1             | 1
  down_left         | "down-left"  | 1             | -1
}

pub fn Floor.has_floor_at(self, row: Int, column: Int) -> Bool {
  claim result == @outline.contains(row, column)

  0 <= row < @rows and 0 <= column < @columns and @outline.has(row, column)
}

// Whether a step from this point would pass between two points of a wall.
pub fn Floor.blocks(self, row: Int, column: Int, row_step: Int, column_step: Int) -> Bool {
  claim result == @outline.blocks(row, column, row_step, column_step)

  not @has_floor_at(row + row_step, column) and not @has_floor_at(row, column + column_step)
}

// What one step in a direction adds to a point's number.
pub fn Floor.stride(self, direction: Direction) -> Size {
  direction.row_step * @columns + direction.column_step
}

// The height at the first point, and what a step down and a step across add to it.
pub spec data Plane { level: Int, down: Int, across: Int }

pub spec fn Floor.is_on(self, plane: Plane) -> Bool {
  every row in 0..@rows {
    every column in 0..@columns {
      if @has_floor_at(row, column) {
        @heights.get(row * @columns + column) is some(height)
          and height == plane.level + row * plane.down + column * plane.across
      }
    }
  }
}
