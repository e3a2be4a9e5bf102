// Draws the floor from above. A cell is a square of points, and is two characters wide so that it
// looks square too. It shows the most urgent thing that's true of any of its points.
import ./floor { Floor }
import ./point_set { PointSet }
import ./repair { Repair }
import ./survey { Standard }
import ./units { Length }
import ./work { Work }

const default_cells = 48
const label_every = 5

// The number of points along a cell's side that keeps the plan to about a page.
pub fn default_cell_size(floor: Floor) -> Size {
  max(floor.columns.ceil_div(default_cells), floor.rows.ceil_div(2 * default_cells))
}

data Cell {
  work: Work = Work {},
  has_floor: Bool = false,
  is_unreached: Bool = false,
  still_fails: Bool = false,
}

fn depth_mark(sign: Str, tenths: Size) -> Text {
  millimeters = tenths.ceil_div(10)
  if millimeters <= 9 { "{sign}{millimeters}" } else { sign + sign }
}

fn Cell.mark(self) -> Text {
  (grind, fill) = (@work.grind.deepest, @work.fill.deepest)
  if @still_fails { return "XX" }
  if grind > fill { return depth_mark("-", grind) }
  if fill > 0 { return depth_mark("+", fill) }
  if @is_unreached { "??" } else if @has_floor { " ." } else { "##" }
}

pub data Plan { cell_size: Size, columns: Size, cells: List<Cell> }
  where cell_size > 0 and columns > 0

fn Plan.index(self, point: Size, floor: Floor) -> Size {
  point / floor.columns / @cell_size * @columns + point % floor.columns / @cell_size
}

pub fn Plan.new(
  scanned: Floor,
  repair: Repair,
  standard: Standard,
  unreached: PointSet,
  cell_size: Size,
) -> Plan {
  require cell_size > 0

  columns = scanned.columns.ceil_div(cell_size)
  cells = List.filled(scanned.rows.ceil_div(cell_size) * columns, Cell {})
  var plan = Plan { cell_size, columns, cells }
  for point, height in scanned.heights {
    (row, column) = (point / scanned.columns, point % scanned.columns)
    if not scanned.has_floor_at(row, column) { continue }
    index = plan.index(point, scanned)
    edit cell = plan.cells[index]
    cell.has_floor = true
    if unreached.has(row, column) { cell.is_unreached = true }
    cell.work.add(height, repair.floor.heights[point])
  }

  for failure in repair.recheck.failures(scanned) {
    index = plan.index(failure.middle(scanned, standard.reach), scanned)
    plan.cells[index].still_fails = true
  }

  plan
}

// The rulers give the row and the column of a cell's first point.
pub fn Plan.draw(self, spacing: Length) -> Text {
  margin = "{@cells.size / @columns * @cell_size}".size + 1
  var ruler = " ".repeat(margin + 1)
  for column in 0..@columns by label_every {
    ruler.add("{column * @cell_size + 1}".pad_end(2 * label_every))
  }

  var text = "{ruler.trim_end()}\n"
  for index, cell in @cells {
    if index % @columns == 0 {
      text.add("{index / @columns * @cell_size + 1} ".pad_start(margin))
    }

    text.add(cell.mark())
    if (index + 1) % @columns == 0 { text.push('\n') }
  }

  text + """

    Each mark covers {@cell_size * spacing} mm square, and shows the deepest work in it.
     -2 grind up to 2 mm   +3 fill up to 3 mm   -- or ++ over 9 mm   . leave
     XX middle of a bar that still fails   ?? no bar reaches   ## no floor

    """
}
