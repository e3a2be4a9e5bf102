// Draws the floor from above. A cell is a square of points, and is two characters wide so that it
// looks square too. It shows the most urgent thing that's true of any of its points.
part proofs/plan

import parallel
import ./depths { Depths }
import ./floor { Floor }
import ./layout { Coverage }
import ./point_set { PointSet }
import ./repair { Repair }
import ./strip
import ./survey { Standard }
import ./units { Depth, Length }
import ./work { fill_at, fill_before }

const default_cells = 48
const label_every = 5
const max_mark = 9  // in millimeters

// The number of points along a cell's side that keeps the plan to about a page.
pub fn default_cell_size(floor: Floor) -> Size {
  max(floor.columns.ceil_div(default_cells), floor.rows.ceil_div(2 * default_cells))
}

// `grind` and `fill` are the deepest of each.
data Cell {
  grind: i32 = 0,
  fill: i32 = 0,
  has_floor: Bool = false,
  is_unreached: Bool = false,
  is_one_way: Bool = false,
  still_fails: Bool = false,
}

// What a cell shows. The depths are in tenths of a millimeter.
type Mark = still_fails | grind(Size) | fill(Size) | unreached | one_way | leave | no_floor

fn Cell.mark(self) -> Mark {
  if @still_fails { return :still_fails }
  if @grind > @fill { return :grind(Size(@grind)) }
  if @fill > 0 { return :fill(Size(@fill)) }
  if @is_unreached { return :unreached }
  if @is_one_way { :one_way } else if @has_floor { :leave } else { :no_floor }
}

fn depth_mark(sign: Str, tenths: Size) -> Text {
  millimeters = tenths.ceil_div(10)
  if millimeters <= max_mark { "{sign}{millimeters}" } else { sign + sign }
}

fn Mark.symbol(self) -> Text {
  match self {
    :still_fails => "XX"
    :grind(depth) => depth_mark("-", depth)
    :fill(depth) => depth_mark("+", depth)
    :unreached => "??"
    :one_way => " ?"
    :leave => " ."
    :no_floor => "##"
  }
}

pub data Plan { cell_size: Size, columns: Size, cells: List<Cell> }
  where cell_size > 0 and columns > 0

// For each column, whether the set has a point of it in the rows `top..bottom`.
inline fn flattened(set: PointSet, top: Size, bottom: Size) -> PointSet {
  var words = List.filled(set.words_per_row, u64(0))
  for row in top..bottom {
    for index, word in set.words.chunk(row, words.size) { words[index] |= word }
  }

  PointSet { words_per_row: words.size, words }
}

// The row of cells that starts at the row `top`. Its rows are merged first, and then its columns.
simd fn cells_from(
  top: Size,
  size: Size,
  scanned: Floor,
  repair: Repair,
  coverage: Coverage,
) -> List<Cell> {
  proved require size > 0
  claim result.size == scanned.columns.ceil_div(size)
  claim repair.check.passes() or covers(result, top, size, scanned, repair.floor)

  (bottom, columns) = (min(top + size, scanned.rows), scanned.columns)
  var lowest = List.filled(columns, i32(0)), highest = List.filled(columns, i32(0))
  if not repair.check.passes() {
    for row in top..bottom {
      invariant highest.size == columns and every column in 0..columns { highest[column] >= 0 }
      invariant every done in top..row {
        every column in 0..columns {
          fill_at(scanned, repair.floor, done * columns + column) <= highest[column]
        }
      }

      (before, after) =
        (scanned.heights.chunk(row, columns), repair.floor.heights.chunk(row, columns))
      for column in 0..columns {
        lowest[column] = min(lowest[column], after[column] - before[column])
        highest[column] = max(highest[column], after[column] - before[column])
      }
    }
  }

  has_floor = flattened(scanned.outline, top, bottom)
  is_unreached = flattened(coverage.unreached, top, bottom)
  is_one_way = flattened(coverage.one_way, top, bottom)
  var cells = List.filled(columns.ceil_div(size), Cell {})
  for index, edit cell in cells {
    invariant every at in 0..columns {
      if at / size < index { highest[at] <= cells[at / size].fill }
    }

    for column in index * size..min((index + 1) * size, columns) {
      invariant every at in index * size..column { highest[at] <= cell.fill }

      (cell.grind, cell.fill) = (max(cell.grind, -lowest[column]), max(cell.fill, highest[column]))
      cell.has_floor |= has_floor.has(0, column)
      cell.is_unreached |= is_unreached.has(0, column)
      cell.is_one_way |= is_one_way.has(0, column)
    }
  }

  cells
}

pub fn Plan.new(
  scanned: Floor,
  repair: Repair,
  standard: Standard,
  coverage: Coverage,
  cell_size: Size,
) -> Plan {
  require cell_size > 0

  // Filling to the exact heights goes past no mark.
  claim repair.check.passes() or result.allows(repair.floor, scanned, repair.floor)

  columns = scanned.columns.ceil_div(cell_size)
  rows = parallel.filled_by(scanned.rows.ceil_div(cell_size), row => {
    cells_from(row * cell_size, cell_size, scanned, repair, coverage)
  })

  var plan = Plan { cell_size, columns, cells: rows.flatten() }
  prove if not repair.check.passes() { plan.allows(repair.floor, scanned, repair.floor) } by {
    plan.allows_the_repair(rows, scanned, repair.floor)
  }

  for run in repair.recheck.runs {
    middles = run.bars.middles(standard.reach)
    for offset, lanes in run.bars.lanes {
      strip.each_lane(lanes, (_, lane) => {
        (row, column) = run.bars.band.point(middles.from + offset, lane)
        plan.cells[row / cell_size * columns + column / cell_size].still_fails = true
      })
    }
  }

  plan
}

// The whole millimeters of a point's fill mark, even if its cell shows another mark in its place.
spec fn Plan.fill_mark(self, row: Int, column: Int) -> Int {
  ((@cells.get(row / @cell_size * @columns + column / @cell_size)?.fill else 0) + 9) / 10
}

// `poured` raises only points that the repair fills, and none of them past its mark.
pub spec fn Plan.allows(self, poured: Floor, scanned: Floor, repaired: Floor) -> Bool {
  every point in 0..scanned.heights.size {
    mark = @fill_mark(point / scanned.columns, point % scanned.columns)
    fill_at(scanned, poured, point)
      <= if fill_at(scanned, repaired, point) > 0 { 10 * mark } else { 0 }
  }
}

// The sum of the depths, if each filled point is filled to its cell's mark.
pub fn Plan.fill_to_marks(self, scanned: Floor, repaired: Floor) -> Size {
  claim every poured: Floor {
    if @allows(poured, scanned, repaired) {
      fill_before(scanned, poured, scanned.heights.size) <= result
    }
  }

  var total: Size = 0
  for point, height in scanned.heights {
    if repaired.heights[point] <= height { continue }
    (row, column) = (point / scanned.columns, point % scanned.columns)
    total += Size(@cells[row / @cell_size * @columns + column / @cell_size].fill).round_up(10)
  }

  total
}

// The rulers give the row and the column of a cell's first point.
pub fn Plan.draw(self, spacing: Length) -> Text {
  margin = "{@cells.size / @columns * @cell_size}".size + 1
  var ruler = " ".repeat(margin + 1)
  for column in 0..@columns by label_every {
    ruler.add("{column * @cell_size + 1}".pad_end(2 * label_every))
  }

  var text = "{ruler.trim_end()}\n"
  for index, cell in @cells {
    if index % @columns == 0 {
      text.add("{index / @columns * @cell_size + 1} ".pad_start(margin))
    }

    text.add(cell.mark().symbol())
    if (index + 1) % @columns == 0 { text.push('\n') }
  }

  text += """

    Each mark covers {@cell_size * spacing} mm square, and shows the deepest work in it.
     -2 grind up to 2 mm   +3 fill up to 3 mm   -- or ++ over 9 mm   . leave
     XX middle of a bar that still fails   ?? no bar reaches   ## no floor

    """
  if @cells.any(cell => cell.mark() is :one_way) {
    text.add(" {Mark.one_way.symbol()} bars reach in only one direction\n")
  }

  text
}

fn caution(verb: Str, deepest: i32, allowed: Depth) -> Text {
  if min(deepest.ceil_div(10), max_mark) * 10 <= allowed { return "" }
  "The marks are rounded up. Don't {verb} deeper than the {units.millimeters(allowed)} allowed.\n"
}

const whole_squares_caution =
  "Don't work whole squares to their marks: it can make the floor worse. Work to pins (--pins).\n"

// A mark is only the deepest work among its square's points. It's also in whole millimeters, so it
// can be over an allowed depth that isn't.
pub fn Plan.cautions(self, depths: Depths) -> Text {
  grind = @cells.map(cell => cell.grind).max() else 0
  fill = @cells.map(cell => cell.fill).max() else 0
  squares = if @cell_size > 1 and (grind > 0 or fill > 0) { whole_squares_caution } else { "" }
  squares + caution("grind", grind, depths.grind) + caution("fill", fill, depths.fill)
}
