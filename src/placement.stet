// Where a bar can lie on the grid, and which points it covers there.
import ./bar { Profile }
import ./floor { Direction, Floor, Plane }
import ./point_set { PointSet }
import ./units { Height, Length, Span }

// A diagonal step is longer than a straight one, so the same bar takes fewer of them.
pub data Reach { straight: Span, diagonal: Span }

// The square of the distance, in millimeters, that these steps cover.
spec fn squared_length(steps: Int, direction: Direction, spacing: Length) -> Int {
  (down, across) = (direction.row_step, direction.column_step)
  steps * steps * ((down * down + across * across) * spacing * spacing)
}

// Counts the whole steps that fit under a bar. Returns none if they're too few or too many.
pub fn Reach.of(bar: Length, spacing: Length) -> Reach? {
  claim if result is some(reach) {
    every direction: Direction {
      squared_length(reach.span(direction), direction, spacing) <= bar * bar
        and bar * bar < squared_length(reach.span(direction) + 1, direction, spacing)
    }
  }

  straight = try Span.of(bar / spacing)
  diagonal = try Span.of((bar * bar / (2 * spacing * spacing)).isqrt())
  Reach { straight, diagonal }
}

pub fn Reach.span(self, direction: Direction) -> Span {
  match direction {
    :right | :down => @straight
    :down_right | :down_left => @diagonal
  }
}

// The distance between the bar's first and last points, rounded down to a whole millimeter.
pub fn Reach.length(self, direction: Direction, spacing: Length) -> Size {
  claim result * result
    <= squared_length(@span(direction), direction, spacing)
    < (result + 1) * (result + 1)

  (down, across) = (direction.row_step, direction.column_step)
  side = @span(direction) * spacing
  ((down * down + across * across) * side * side).isqrt()
}

// The point under a bar's first end, and the way that it runs from there.
pub data Placement { row: Size, column: Size, direction: Direction }

// A placement as claims see it. It may be anywhere, even far off the grid.
pub spec data Position { row: Int, column: Int, direction: Direction }

pub spec fn Placement.position(self) -> Position {
  Position { row: @row, column: @column, direction: @direction }
}

// There's floor under every point of the bar, and it doesn't pass between two points of a wall.
pub spec fn Position.fits(self, outline: PointSet, reach: Reach) -> Bool {
  opaque
  outline.has_line(
    @row,
    @column,
    @direction.row_step,
    @direction.column_step,
    reach.span(@direction) + 1,
  )
}

pub spec fn Position.height(self, floor: Floor, steps: Int) -> Height {
  (row, column) = (@row + steps * @direction.row_step, @column + steps * @direction.column_step)
  floor.heights.get(row * floor.columns + column) else 0
}

pub spec fn Position.profile(self, floor: Floor, reach: Reach) -> [Height] {
  opaque

  claim result.size == reach.span(@direction) + 1
  claim every steps in 0..result.size { result[steps] == @height(floor, steps) }

  range_list(0, reach.span(@direction) + 1).map(steps => @height(floor, steps))
}

// The gap that the plain check finds there.
pub spec fn Position.gap(self, floor: Floor, reach: Reach) -> Int {
  bar.gap_of(@profile(floor, reach))
}

pub proof fn Position.is_on_grid(
  self,
  outline: PointSet,
  rows: Size,
  columns: Size,
  reach: Reach,
  steps: Int,
) {
  require outline.is_for(rows, columns), @fits(outline, reach), 0 <= steps <= reach.span(@direction)

  spec (row, column) =
    (@row + steps * @direction.row_step, @column + steps * @direction.column_step)
  claim outline.contains(row, column), 0 <= row < rows, 0 <= column < columns

  outline.stays_on_grid(rows, columns, row, column)
}

// Rule 7, for bars.
pub proof fn Position.is_not_blocked(self, outline: PointSet, reach: Reach, steps: Int) {
  require @fits(outline, reach), 0 <= steps < reach.span(@direction)

  spec (down, across) = (@direction.row_step, @direction.column_step)
  claim not outline.blocks(@row + steps * down, @column + steps * across, down, across)
}

pub proof fn Position.has_no_gap(self, floor: Floor, reach: Reach, plane: Plane) {
  require @fits(floor.outline, reach), floor.is_on(plane)
  claim @gap(floor, reach) == 0

  start = plane.level + @row * plane.down + @column * plane.across
  slope = @direction.row_step * plane.down + @direction.column_step * plane.across
  prove every steps in 0..reach.span(@direction) + 1 {
    @height(floor, steps) == start + slope * steps
  } by {
    @is_on_grid(floor.outline, floor.rows, floor.columns, reach, steps)
  }

  bar.a_slope_leaves_no_gap(@profile(floor, reach), start, slope)
}

// People count rows and columns from 1.
pub Placement is FromText {
  misfit = "must be ROW,COLUMN,DIRECTION, such as 3,12,down-left"

  fn read(text: Str) -> Placement? {
    [row, column, label] = text.split(',').list() else return none
    Placement {
      row: try read_position(row),
      column: try read_position(column),
      direction: try Direction.all.first_where(direction => direction.label == label),
    }
  }
}

pub Placement is Shown {
  fn text(self) -> Text { "{@row + 1},{@column + 1},{@direction.label}" }
}

fn read_position(digits: Str) -> Size? {
  number = try u32.of(try digits.to_int())
  Size.of(Int(number) - 1)
}

// The number of the point under its first end.
pub inline fn Placement.start(self, floor: Floor) -> Size { @row * floor.columns + @column }

// A number that puts bars in the order that they're listed: by row, direction and column.
pub inline fn Placement.rank(self, floor: Floor) -> Int {
  (@row * Direction.all.size + Int(@direction)) * floor.columns + @column
}

// The row and column that are this many steps along the bar.
pub fn Placement.after(self, steps: Int) -> (Int, Int) {
  (@row + steps * @direction.row_step, @column + steps * @direction.column_step)
}

// Returns the heights under the bar, or none if it doesn't fit.
pub fn Placement.profile(self, floor: Floor, reach: Reach) -> Profile? {
  claim (result is not none) == @position().fits(floor.outline, reach)
  claim if result is some(profile) { profile == @position().profile(floor, reach) }

  (down, across) = (@direction.row_step, @direction.column_step)
  var heights = List<Height>()
  for steps in 0..reach.span(@direction) + 1 {
    invariant floor.outline.has_line(
      @row, @column, @direction.row_step, @direction.column_step, steps,
    )
    invariant heights.size == steps
      and every done in 0..steps { heights[done] == @position().height(floor, done) }

    (row, column) = @after(steps)
    if not floor.has_floor_at(row, column) { return none }
    prove if 0 < steps and @position().fits(floor.outline, reach) {
      not floor.outline.blocks(
        @row + (steps - 1) * down,
        @column + (steps - 1) * across,
        down,
        across,
      )
    } by {
      @position().is_not_blocked(floor.outline, reach, steps - 1)
    }

    if steps > 0 and floor.blocks(row - down, column - across, down, across) { return none }
    heights.push(floor.heights[row * floor.columns + column])
  }

  heights
}
