// Where a bar can lie on the grid, and which points it covers there.
import ./bar { Profile }
import ./floor { Direction, Floor }
import ./units { Length, Span }

// A diagonal step is longer than a straight one, so the same bar takes fewer of them.
pub data Reach { straight: Span, diagonal: Span }

// Counts the whole steps that fit under a bar. Returns none if they're too few or too many.
pub fn Reach.of(bar: Length, spacing: Length) -> Reach? {
  straight = try Span.of(bar / spacing)
  diagonal = try Span.of((bar * bar / (2 * spacing * spacing)).isqrt())
  Reach { straight, diagonal }
}

pub fn Reach.span(self, direction: Direction) -> Span {
  match direction {
    :right | :down => @straight
    :down_right | :down_left => @diagonal
  }
}

// The point under a bar's first end, and the way that it runs from there.
pub data Placement { row: Size, column: Size, direction: Direction }

// People count rows and columns from 1.
pub Placement is FromText {
  misfit = "must be ROW,COLUMN,DIRECTION, such as 3,12,down-left"

  fn read(text: Str) -> Placement? {
    [row, column, label] = text.split(',').list() else return none
    Placement {
      row: try read_position(row),
      column: try read_position(column),
      direction: try Direction.all.first_where(direction => direction.label == label),
    }
  }
}

pub Placement is Shown {
  fn text(self) -> Text { "{@row + 1},{@column + 1},{@direction.label}" }
}

fn read_position(digits: Str) -> Size? {
  number = try u32.of(try digits.to_int())
  Size.of(Int(number) - 1)
}

// The row and column that are this many steps along the bar.
pub fn Placement.after(self, steps: Int) -> (Int, Int) {
  (@row + steps * @direction.row_step, @column + steps * @direction.column_step)
}

// Returns the heights under the bar, or none unless there's floor under all of it.
pub fn Placement.profile(self, floor: Floor, reach: Reach) -> Profile? {
  var heights = List<units.Height>()
  for steps in 0..=reach.span(@direction) {
    (row, column) = @after(steps)
    if not floor.has_floor_at(row, column) { return none }
    heights.push(floor.heights[row * floor.columns + column])
  }

  heights
}
