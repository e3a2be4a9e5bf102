// A chalked grid of pins, and the floor that a crew makes by feathering between their depths.
import parallel
import ./band { Area }
import ./floor { Floor }
import ./target { Depths }
import ./units { Height }

// Where pins stand along one side of a scan of `size` points: at the first, at every `step` after
// it, and at the last.
pub data Axis { size: Size, step: Size } where 0 < step <= size

pub fn Axis.count(self) -> Size { (@size - 1).ceil_div(@step) + 1 }

// The point that a pin stands at.
pub inline fn Axis.at(self, pin: Size) -> Size { min(pin * @step, @size - 1) }

// The points `from..to` at which a pin has weight.
fn Axis.around(self, pin: Size) -> (Size, Size) {
  (max((pin - 1) * @step + 1, 0), if pin + 1 < @count() { @at(pin + 1) } else { @size })
}

// The first of the two pins that a point lies between, and the weights of both. These aren't
// divided by the distance between the two, since that cancels out of a mean.
pub inline fn Axis.between(self, point: Size) -> (Size, [Size; 2]) {
  pin = point / @step
  (from, to) = (pin * @step, @at(pin + 1))
  (pin, if point == from { [1, 0] } else { [to - point, point - from] })
}

// Pins are numbered row by row. A point lies between two rows and two columns of them, and
// `reached` says which of those four pins reach it.
pub type Grid {
  pub readonly step: Size,
  pub readonly down: Axis,
  pub readonly across: Axis,
  reached: List<[Bool; 4]>,
}

// The points of an area that can be walked to from one of them. Straight steps are enough, since a
// diagonal one that isn't blocked can go by way of a corner that's floor.
fn walk_from(floor: Floor, area: Area, row: Size, column: Size) -> List<(Size, Size)> {
  columns = area.right - area.left
  var is_found = List.filled((area.bottom - area.top) * columns, false)
  var found: List<(Size, Size)> = [(row, column)], done: Size = 0
  is_found[(row - area.top) * columns + column - area.left] = true
  while done < found.size {
    (from_row, from_column) = found[done]
    done += 1
    for (down, across) in [(-1, 0), (0, -1), (0, 1), (1, 0)] {
      (to_row, to_column) = (from_row + down, from_column + across)
      if not (area.top <= to_row < area.bottom and area.left <= to_column < area.right) { continue }
      edit is_known = is_found[(to_row - area.top) * columns + to_column - area.left]
      if is_known or not floor.has_floor_at(to_row, to_column) { continue }
      is_known = true
      found.push((to_row, to_column))
    }
  }

  found
}

// Pins that are `step` points apart.
pub fn Grid.new(floor: Floor, step: Size) -> Grid {
  down = Axis { size: floor.rows, step: min(step, floor.rows) }
  across = Axis { size: floor.columns, step: min(step, floor.columns) }
  var grid = Grid { step, down, across, reached: List.filled(floor.heights.size, [false; 4]) }
  for pin in 0..grid.count() { grid.add_reach(pin, floor) }
  grid
}

fn Grid.add_reach(edit self, pin: Size, floor: Floor) {
  (pin_row, pin_column) = @place_of(pin)
  (start_row, start_column) = @point_of(pin)
  if not floor.has_floor_at(start_row, start_column) { return }
  for (row, column) in walk_from(floor, @area_of(pin), start_row, start_column) {
    corner = 2 * (pin_row - row / @down.step) + pin_column - column / @across.step
    @reached[row * @across.size + column][corner] = true
  }
}

pub fn Grid.count(self) -> Size { @down.count() * @across.count() }

pub inline fn Grid.pin_at(self, row: Size, column: Size) -> Size { row * @across.count() + column }

// A pin's row and column among the pins.
pub fn Grid.place_of(self, pin: Size) -> (Size, Size) {
  (pin / @across.count(), pin % @across.count())
}

// The row and column of the point that a pin stands at.
pub fn Grid.point_of(self, pin: Size) -> (Size, Size) {
  (row, column) = @place_of(pin)
  (@down.at(row), @across.at(column))
}

// The points at which a pin has weight.
pub fn Grid.area_of(self, pin: Size) -> Area {
  (row, column) = @place_of(pin)
  ((top, bottom), (left, right)) = (@down.around(row), @across.around(column))
  Area { top, bottom, left, right }
}

// Passes `visit` each pin that reaches a point, and its weight there.
pub inline fn Grid.each_pin_at(self, row: Size, column: Size, visit: fn(Size, Size)) {
  ((top, down), (left, across)) = (@down.between(row), @across.between(column))
  for corner, is_reached in @reached[row * @across.size + column] {
    if not is_reached { continue }
    visit(@pin_at(top + corner / 2, left + corner % 2), down[corner / 2] * across[corner % 2])
  }
}

// The same, with weights that add up to 1.
pub inline fn Grid.each_share_at(self, row: Size, column: Size, visit: fn(Size, F32)) {
  var weights = 0
  @each_pin_at(row, column, (_, weight) => { weights += weight })
  @each_pin_at(row, column, (pin, weight) => visit(pin, F32(weight) / F32(weights)))
}

// A pin's depth is in whole millimeters. It's negative for grinding.
pub type PinDepth = i16

pub spec fn are_allowed(depths: [PinDepth], allowed: Depths) -> Bool {
  every depth in depths { allowed.allows(10 * depth) }
}

// How far the pins raise a point, in tenths of a millimeter.
pub inline fn Grid.move_at(self, depths: [PinDepth], row: Size, column: Size) -> Int {
  claim every allowed: Depths {
    if are_allowed(depths, allowed) { allowed.allows(result) }
  }

  var total = 0, weights = 0
  @each_pin_at(row, column, (pin, weight) => {
    invariant weights >= 0 and every allowed: Depths {
      if are_allowed(depths, allowed) {
        -allowed.grind * weights <= 10 * total <= allowed.fill * weights
      }
    }

    total += weight * depths[pin]
    weights += weight
  })

  if weights == 0 { 0 } else { 10 * total / weights }
}

pub fn Grid.feathered(self, scanned: Floor, depths: [PinDepth]) -> Floor {
  claim result.rows == scanned.rows and result.columns == scanned.columns
  claim result.outline == scanned.outline
  claim every allowed: Depths {
    if are_allowed(depths, allowed) { allowed.allows_all(scanned.heights, result.heights) }
  }

  columns = scanned.columns
  heights = parallel.filled_by(scanned.heights.size, point => {
    Height(scanned.heights[point] + @move_at(depths, point / columns, point % columns))
  })

  Floor { rows: scanned.rows, columns, heights, outline: scanned.outline }
}

// A depth for each pin of a grid.
pub data Pins { grid: Frozen<Grid>, depths: List<PinDepth> }

pub fn Pins.count_to_set(self) -> Size { @depths.count(depth => depth != 0) }
