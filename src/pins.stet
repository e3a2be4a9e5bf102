// A chalked grid of pins, and the floor that a crew makes by feathering between their depths.
part proofs/pins

import parallel
import ./band { Area }
import ./depths { Depths }
import ./floor { Floor }
import ./point_set { PointSet }
import ./units { Height }

// Where pins stand along one side of a scan of `size` points: at the first, at every `step` after
// it, and at the last.
pub data Axis { size: Size, step: Size } where 0 < step <= size

pub fn Axis.count(self) -> Size { (@size - 1).ceil_div(@step) + 1 }

// The point that a pin stands at.
pub inline fn Axis.at(self, pin: Size) -> Size { min(pin * @step, @size - 1) }

// The points `from..to` at which a pin has weight.
fn Axis.around(self, pin: Size) -> (Size, Size) {
  (max((pin - 1) * @step + 1, 0), if pin + 1 < @count() { @at(pin + 1) } else { @size })
}

// The first of the two pins that a point lies between, and the weights of both. These aren't
// divided by the distance between the two, since that cancels out of a mean.
pub inline fn Axis.between(self, point: Size) -> (Size, [Size; 2]) {
  pin = point / @step
  (from, to) = (pin * @step, @at(pin + 1))
  (pin, if point == from { [1, 0] } else { [to - point, point - from] })
}

// Pins are numbered row by row. A point lies between two rows and two columns of them, and
// `reached` says which of those four pins reach it.
pub type Grid {
  pub readonly step: Size,
  pub readonly down: Axis,
  pub readonly across: Axis,
  reached: List<[Bool; 4]>,
}

// The points of an area that can be walked to from one of them. Straight steps are enough, since a
// diagonal one that isn't blocked can go by way of a corner that's floor.
fn walk_from(floor: Floor, area: Area, row: Size, column: Size) -> List<(Size, Size)> {
  proved require floor.outline.contains(row, column)
  claim every point in result { is_in_same_rooms(point, (row, column), floor.outline) }
  claim every point in result { point == (row, column) or area.left <= point.1 < area.right }

  columns = area.right - area.left
  var is_found = List.filled((area.bottom - area.top) * columns, false)
  var found: List<(Size, Size)> = [(row, column)], done: Size = 0
  is_found[(row - area.top) * columns + column - area.left] = true
  while done < found.size {
    invariant every point in found { is_in_same_rooms(point, (row, column), floor.outline) }

    (from_row, from_column) = found[done]
    done += 1
    for (down, across) in [(-1, 0), (0, -1), (0, 1), (1, 0)] {
      invariant every point in found { is_in_same_rooms(point, (row, column), floor.outline) }

      (to_row, to_column) = (from_row + down, from_column + across)
      if not (area.top <= to_row < area.bottom and area.left <= to_column < area.right) { continue }
      edit is_known = is_found[(to_row - area.top) * columns + to_column - area.left]
      if is_known or not floor.has_floor_at(to_row, to_column) { continue }
      is_known = true
      found.push((to_row, to_column))
    }
  }

  found
}

// Pins that are `step` points apart.
pub fn Grid.new(floor: Floor, step: Size) -> Grid {
  claim result.step == step and result.keeps_to_rooms(floor)

  down = Axis { size: floor.rows, step: min(step, floor.rows) }
  across = Axis { size: floor.columns, step: min(step, floor.columns) }
  var grid = Grid { step, down, across, reached: List.filled(floor.heights.size, [false; 4]) }
  for pin in 0..grid.count() { grid.add_reach(pin, floor) }

  grid
}

fn Grid.add_reach(edit self, pin: Size, floor: Floor) {
  proved require @keeps_to_rooms(floor), pin < @count()
  claim @keeps_to_rooms(floor)

  (pin_row, pin_column) = @place_of(pin)
  (start_row, start_column) = @point_of(pin)
  if not floor.has_floor_at(start_row, start_column) { return }
  for (row, column) in walk_from(floor, @area_of(pin), start_row, start_column) {
    invariant @keeps_to_rooms(floor)

    corner = 2 * (pin_row - row / @down.step) + pin_column - column / @across.step
    @reached[row * @across.size + column][corner] = true
  }
}

pub fn Grid.count(self) -> Size { @down.count() * @across.count() }

pub inline fn Grid.pin_at(self, row: Size, column: Size) -> Size { row * @across.count() + column }

// A pin's row and column among the pins.
pub fn Grid.place_of(self, pin: Size) -> (Size, Size) {
  (pin / @across.count(), pin % @across.count())
}

// The row and column of the point that a pin stands at.
pub fn Grid.point_of(self, pin: Size) -> (Size, Size) {
  (row, column) = @place_of(pin)
  (@down.at(row), @across.at(column))
}

// The points at which a pin has weight.
pub fn Grid.area_of(self, pin: Size) -> Area {
  (row, column) = @place_of(pin)
  ((top, bottom), (left, right)) = (@down.around(row), @across.around(column))
  Area { top, bottom, left, right }
}

// Passes `visit` each pin that reaches a point, and its weight there.
pub inline fn Grid.each_pin_at(self, row: Size, column: Size, visit: fn(Size, Size)) {
  ((top, down), (left, across)) = (@down.between(row), @across.between(column))
  for corner, is_reached in @reached[row * @across.size + column] {
    if not is_reached { continue }
    visit(@pin_at(top + corner / 2, left + corner % 2), down[corner / 2] * across[corner % 2])
  }
}

// The same, with weights that add up to 1.
pub inline fn Grid.each_share_at(self, row: Size, column: Size, visit: fn(Size, F32)) {
  var weights = 0
  @each_pin_at(row, column, (_, weight) => { weights += weight })
  @each_pin_at(row, column, (pin, weight) => visit(pin, F32(weight) / F32(weights)))
}

// A pin's depth is in whole millimeters. It's negative for grinding.
pub type PinDepth = i16

pub spec fn are_allowed(depths: [PinDepth], allowed: Depths) -> Bool {
  every depth in depths { allowed.allows(10 * depth) }
}

// The weight of the first (0) or the second (1) of the pins that a point lies between, times the
// distance between them.
spec fn Axis.weight(self, point: Int, which: Int) -> Int {
  if point % @step == 0 { return 1 - which }
  other = point / @step + 1 - which
  (min(other * @step, @size - 1) - point).abs()
}

// The number of one of the four pins around a point.
spec fn Grid.corner_pin(self, row: Int, column: Int, corner: Int) -> Int {
  (row / @down.step + corner / 2) * @across.count() + column / @across.step + corner % 2
}

spec fn Grid.reaches(self, row: Int, column: Int, corner: Int) -> Bool {
  @reached.get(row * @across.size + column) is some(corners) and corners.get(corner) == true
}

// Over the first `count` corners that reach a point, the sums of the weighted depths and the
// weights.
spec fn Grid.sums(self, depths: [PinDepth], row: Int, column: Int, count: Int) -> (Int, Int) {
  decreases count

  if count <= 0 { return (0, 0) }
  (corner, (total, weights)) = (count - 1, @sums(depths, row, column, count - 1))
  if not @reaches(row, column, corner) { return (total, weights) }
  weight = @down.weight(row, corner / 2) * @across.weight(column, corner % 2)
  (total + weight * (depths.get(@corner_pin(row, column, corner)) else 0), weights + weight)
}

// The weighted mean of the pins that reach a point, in tenths, rounded toward zero.
spec fn Grid.mean_at(self, depths: [PinDepth], row: Int, column: Int) -> Int {
  (total, weights) = @sums(depths, row, column, 4)
  if weights == 0 { 0 } else { 10 * total / weights }
}

// Each point has moved by just that much.
pub spec fn Grid.gives(self, repaired: Floor, scanned: Floor, depths: [PinDepth]) -> Bool {
  repaired.heights.size == scanned.heights.size and every point in 0..scanned.heights.size {
    repaired.heights[point] - scanned.heights[point]
      == @mean_at(depths, point / scanned.columns, point % scanned.columns)
  }
}

// How far the pins raise a point, in tenths of a millimeter.
pub inline fn Grid.move_at(self, depths: [PinDepth], row: Size, column: Size) -> Int {
  claim result == @mean_at(depths, row, column)
  claim every allowed: Depths {
    if are_allowed(depths, allowed) { allowed.allows(result) }
  }

  var total = 0, weights = 0
  @each_pin_at(row, column, (pin, weight) => {
    invariant weights >= 0 and every allowed: Depths {
      if are_allowed(depths, allowed) {
        -allowed.grind * weights <= 10 * total <= allowed.fill * weights
      }
    }

    total += weight * depths[pin]
    weights += weight
  })

  if weights == 0 { 0 } else { 10 * total / weights }
}

pub fn Grid.feathered(self, scanned: Floor, depths: [PinDepth]) -> Floor {
  claim result.rows == scanned.rows and result.columns == scanned.columns
  claim result.outline == scanned.outline
  claim @gives(result, scanned, depths)
  claim every allowed: Depths {
    if are_allowed(depths, allowed) { allowed.allows_all(scanned.heights, result.heights) }
  }

  columns = scanned.columns
  heights = parallel.filled_by(scanned.heights.size, point => {
    Height(scanned.heights[point] + @move_at(depths, point / columns, point % columns))
  })

  Floor { rows: scanned.rows, columns, heights, outline: scanned.outline }
}

// A depth for each pin of a grid.
pub data Pins { grid: Frozen<Grid>, depths: List<PinDepth> }

pub fn Pins.count_to_set(self) -> Size { @depths.count(depth => depth != 0) }

// No unblocked step over floor leads out of it.
pub spec fn is_room(room: PointSet, outline: PointSet) -> Bool {
  every row: Int {
    every column: Int {
      every down in -1..2 {
        every across in -1..2 {
          if room.contains(row, column)
              and outline.contains(row, column)
              and outline.contains(row + down, column + across)
              and not outline.blocks(row, column, down, across) {
            room.contains(row + down, column + across)
          }
        }
      }
    }
  }
}

// Rule 7, for pins. A point only moves if its own room has a pin to set.
pub proof fn no_pin_moves_floor_through_a_wall(
  pins: Pins,
  scanned: Floor,
  repaired: Floor,
  room: PointSet,
  point: Size,
) {
  require pins.grid.keeps_to_rooms(scanned), pins.grid.gives(repaired, scanned, pins.depths)
  require is_room(room, scanned.outline), point < scanned.heights.size
  require room.contains(point / scanned.columns, point % scanned.columns)
  require every pin, depth in pins.depths {
    if pins.grid.stands_in(pin, room) { depth == 0 }
  }

  claim repaired.heights[point] == scanned.heights[point]

  (row, column) = (point / scanned.columns, point % scanned.columns)

  // The pins that reach the point are all in the room, so they're all zero.
  prove every corner in 0..4 {
    if pins.grid.reaches(row, column, corner) {
      pins.grid.stands_in(pins.grid.corner_pin(row, column, corner), room)
    }
  }

  pins.grid.zeros_add_nothing(pins.depths, row, column, 4)
}
