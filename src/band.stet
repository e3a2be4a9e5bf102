// A band is 16 neighboring lines across the floor, one for each vector lane.
//
// Rows are lines that are numbered by their row, and a step along one is a column. In the other
// directions a step is a row, and a line's number is the column that it has in row 0.
import masks
import ./floor { Direction, Floor }
import ./placement { Position }
import ./point_set { PointSet }
import ./strip { has_lane, width }
import ./units { Height }

// The rows `top..bottom` of the columns `left..right`.
pub data Area { top: Int, bottom: Int, left: Int, right: Int }

// It has no point, and adds nothing to an area that takes it in.
pub const no_area = Area { top: Int.max_value(), bottom: 0, left: Int.max_value(), right: 0 }

pub inline fn Area.of_point(row: Int, column: Int) -> Area {
  Area { top: row, bottom: row + 1, left: column, right: column + 1 }
}

pub inline fn Area.take_in(edit self, other: Area) {
  (@top, @bottom) = (min(@top, other.top), max(@bottom, other.bottom))
  (@left, @right) = (min(@left, other.left), max(@right, other.right))
}

pub fn whole_area(floor: Floor) -> Area {
  Area { top: 0, bottom: floor.rows, left: 0, right: floor.columns }
}

// The number of the line that a point is on, and its step along that line.
pub inline fn locate(direction: Direction, row: Int, column: Int) -> (Int, Int) {
  if direction is :right { (row, column) } else { (column - row * direction.column_step, row) }
}

// The lowest and the highest of the lines that cross an area.
pub fn Area.lines(self, direction: Direction) -> (Int, Int) {
  match direction {
    :right => (@top, @bottom - 1)
    :down => (@left, @right - 1)
    :down_right => (@left - (@bottom - 1), @right - 1 - @top)
    :down_left => (@left + @top, @right - 1 + @bottom - 1)
  }
}

pub data Band { direction: Direction, first_line: Int }

pub inline fn Band.of_line(direction: Direction, line: Int) -> Band {
  Band { direction, first_line: line & -width }
}

// The row and column of one lane at one step.
pub inline fn Band.point(self, step: Int, lane: Int = 0) -> (Int, Int) {
  line = @first_line + lane
  if @direction is :right { (line, step) } else { (step, line + step * @direction.column_step) }
}

// The position of the bar that starts there.
pub spec fn Band.position(self, step: Int, lane: Int) -> Position {
  (line, direction) = (@first_line + lane, @direction)
  if direction is :right {
    Position { row: line, column: step, direction }
  } else {
    Position { row: step, column: line + step * direction.column_step, direction }
  }
}

pub spec fn line_of(position: Position) -> Int {
  Position { row, column, direction } = position
  if direction is :right { row } else { column - row * direction.column_step }
}

pub spec fn step_of(position: Position) -> Int {
  if position.direction is :right { position.column } else { position.row }
}

pub spec fn Band.has(self, position: Position) -> Bool {
  position.direction == @direction and @first_line <= line_of(position) < @first_line + width
}

// The steps `from..to` of a band. It's empty unless `from < to`.
pub data Stretch { band: Band, from: Int, to: Int }

pub spec fn Stretch.has(self, position: Position) -> Bool {
  @band.has(position) and @from <= step_of(position) < @to
}

// The steps at which any lane is inside an area.
pub fn Band.within(self, area: Area) -> Stretch {
  (first, last) = (@first_line, @first_line + width - 1)
  (from, to) = match @direction {
    :right => (area.left, area.right)
    :down => (area.top, area.bottom)
    :down_right => (max(area.top, area.left - last), min(area.bottom, area.right - first))
    :down_left => (max(area.top, first - area.right + 1), min(area.bottom, last - area.left + 1))
  }

  (lowest, highest) = area.lines(@direction)
  Stretch { band: self, from, to: if last < lowest or first > highest { from } else { to } }
}

pub fn Stretch.size(self) -> Size { max(@to - @from, 0) }

// The least area of the floor that holds all of its points there.
pub fn Stretch.area(self, floor: Floor) -> Area {
  ((top, first_left), (last_top, last_left)) = (@band.point(@from), @band.point(@to - 1))
  (rows, columns) = if @band.direction is :right { (width, 1) } else { (1, width) }
  Area {
    top,
    bottom: min(last_top + rows, floor.rows),
    left: max(min(first_left, last_left), 0),
    right: min(max(first_left, last_left) + columns, floor.columns),
  }
}

// The steps that both have.
pub fn Stretch.limited_to(self, from: Int, to: Int) -> Stretch {
  Stretch { ..self, from: max(@from, from), to: min(@to, to) }
}

// Interleaves the first eight rows with the last eight.
inline fn zip<T: Plain>(rows: [[T; width]; width]) -> [[T; width]; width] {
  claim every i in 0..width {
    every k in 0..width {
      identical(result[i][k], rows[k % 2 * 8 + i / 2][i % 2 * 8 + k / 2])
    }
  }

  var zipped = rows
  for i in 0..8 {
    for k in 0..width {
      zipped[2 * i][k] = if k % 2 == 0 { rows[i][k / 2] } else { rows[i + 8][k / 2] }
    }

    for k in 0..width {
      zipped[2 * i + 1][k] = if k % 2 == 0 { rows[i][8 + k / 2] } else { rows[i + 8][8 + k / 2] }
    }
  }

  zipped
}

pub inline fn transposed<T: Plain>(rows: [[T; width]; width]) -> [[T; width]; width] {
  claim every i in 0..width {
    every k in 0..width { identical(result[i][k], rows[k][i]) }
  }

  zip(zip(zip(zip(rows))))
}

// The 16 heights from `point` on, with zeros for any that are before or after the whole scan.
pub inline fn heights_at(heights: [Height], point: Int) -> [Height; width] {
  claim every k in 0..width { result[k] == (heights.get(point + k) else 0) }

  var lanes: [Height; width] = [0; width]
  if 0 <= point <= heights.size - width {
    for k in 0..width { lanes[k] = heights[point + k] }
  } else {
    lanes = heights_at_end(heights, point)
  }

  lanes
}

fn heights_at_end(heights: [Height], point: Int) -> [Height; width] {
  var lanes: [Height; width] = [0; width]
  for k in 0..width { lanes[k] = heights.get(point + k) else 0 }
  lanes
}

// `height` is that of one lane at one step, if that's on the grid.
pub spec fn Band.has_height(self, floor: Floor, step: Int, lane: Int, height: Height) -> Bool {
  Position { row, column, .. } = @position(step, lane)
  if 0 <= row < floor.rows and 0 <= column < floor.columns {
    floor.heights.get(row * floor.columns + column) == height
  }
}

// `heights` has all of the lanes' heights for each of its first `steps` steps.
pub spec fn Stretch.has_heights(self, floor: Floor, heights: [Height], steps: Int) -> Bool {
  steps * width <= heights.size and every step in 0..steps {
    every lane in 0..width {
      @band.has_height(floor, @from + step, lane, heights[step * width + lane])
    }
  }
}

// Passes `visit` each step, counted from the stretch's first, and the heights in all of its lanes.
// A lane that's off the grid has some other point's height, or 0.
pub inline fn Stretch.each_step(self, floor: Floor, visit: fn(Int, [Height; width])) {
  ((row, column), size) = (@band.point(@from), @size())
  if @band.direction is :right {
    for first in 0..size by width {
      var rows: [[Height; width]; width] = [[0; width]; width]
      for k in 0..width {
        start = min(row + k, floor.rows - 1) * floor.columns + column
        rows[k] = heights_at(floor.heights, start + first)
      }

      steps = transposed(rows)
      for k in 0..min(width, size - first) { visit(first + k, steps[k]) }
    }
  } else {
    (start, stride) = (row * floor.columns + column, floor.stride(@band.direction))
    for step in 0..size {
      visit(step, heights_at(floor.heights, start + step * stride))
    }
  }
}

// Asks for a stretch's heights a few steps at a time, so that they reach the cache during other
// work. The processor follows a row by itself, once it has been started.
pub type Prefetcher { point: Int, stride: Int, remaining: Size }

pub fn Prefetcher.new(stretch: Stretch, floor: Floor) -> Prefetcher {
  (row, column) = stretch.band.point(stretch.from)
  point = row * floor.columns + column + width - 1
  match stretch.band.direction {
    :right => Prefetcher { point, stride: floor.columns, remaining: width }
    else => Prefetcher {
      point,
      stride: floor.stride(stretch.band.direction),
      remaining: stretch.size(),
    }
  }
}

pub inline fn Prefetcher.advance(edit self, floor: Floor) {
  steps = min(@remaining, 6)
  for step in 0..steps { floor.heights.prefetch(@point + step * @stride) }
  (@point, @remaining) = (@point + steps * @stride, @remaining - steps)
}

// Copies the heights in all the lanes, for one step after another.
pub simd fn Stretch.copy_heights(self, floor: Floor, edit into: [Height]) {
  require into.size == @size() * width
  claim @has_heights(floor, into, @size())

  @each_step(floor, (step, heights) => {
    invariant @has_heights(floor, into, min(step, @size()))

    prove every k in 0..width { @band.has_height(floor, @from + step, k, heights[k]) }
    edit lanes = into[step * width..step * width + width]
    for k in 0..width { lanes[k] = heights[k] }
  })
}

pub fn Stretch.heights(self, floor: Floor) -> List<Height> {
  claim result.size == @size() * width and @has_heights(floor, result, @size())

  var found = List.filled(@size() * width, Height(0))
  @copy_heights(floor, edit found)
  found
}

// `lanes` has the set's bits for each of its first `steps` steps.
pub spec fn Stretch.has_lanes(self, set: PointSet, lanes: [u16], steps: Int) -> Bool {
  steps <= lanes.size and every step in 0..steps {
    every lane in 0..width {
      Position { row, column, .. } = @band.position(@from + step, lane)
      has_lane(lanes[step], lane) == set.has_bit(set.bit_of(row, column))
    }
  }
}

// For each of 16 columns from this point on, a bit for each of 16 rows.
inline fn columns_of(set: PointSet, row: Int, column: Int) -> [u32; width] {
  claim every k in 0..width {
    every lane in 0..width {
      has_lane(u16.wrap(result[k]), lane) == set.has_bit(set.bit_of(row + lane, column + k))
    }
  }

  var lanes = [u32(0); width]
  for lane in 0..width {
    invariant every k in 0..width {
      every each in 0..width {
        has_lane(u16.wrap(lanes[k]), each)
          == (each < lane and set.has_bit(set.bit_of(row + each, column + k)))
      }
    }

    bits = set.bits_at(row + lane, column)
    for k in 0..width { lanes[k] = with_bit(lanes[k], lane, bits, k) }
  }

  lanes
}

inline fn with_bit(lanes: u32, lane: masks.Lane16, bits: u64, k: masks.Lane16) -> u32 {
  claim every each in 0..width {
    has_lane(u16.wrap(result), each)
      == (has_lane(u16.wrap(lanes), each) or each == lane and has_bit(bits, k))
  }

  lanes | (((u32.wrap(bits) >> k) & 1) << lane)
}

// For each step, a bit for each lane whose point is in the set.
pub simd fn Stretch.lanes_in(self, set: PointSet) -> List<u16> {
  claim result.size == @size() and @has_lanes(set, result, @size())

  var found = List.filled(@size().round_up(width), u16(0))
  (row, column) = @band.point(@from)
  if @band.direction is :right {
    for step in 0..@size() by width {
      invariant @has_lanes(set, found, step)

      lanes = columns_of(set, row, column + step)
      edit block = found[step..step + width]
      for k in 0..width { block[k] = u16.wrap(lanes[k]) }
    }
  } else {
    across = @band.direction.column_step
    for step in 0..@size() {
      found[step] = u16.wrap(set.bits_at(row + step, column + step * across))
    }
  }

  found.truncate(@size())
  found
}
