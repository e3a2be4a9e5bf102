// The tables that tell the crew each patch's pins.
import ./band { Area }
import ./floor { Floor }
import ./owners { Owners }
import ./patches { Patch }
import ./pins { Pins }
import ./units { Length }

// How many pins a patch has to set, and the rows and columns of pins that hold them.
data Plot { count: Size = 0, area: Area = band.no_area }

// `plots` has the patches that have pins to set, by their numbers in `owners`.
pub type Tables {
  pins: read Pins,
  scanned: read Floor,
  owners: read Owners,
  plots: Map<Size, Plot>,
}

fn owner_of(pin: Size, pins: Pins, owners: Owners) -> Size {
  (row, column) = pins.grid.point_of(pin)
  owners.at(row, column) else panic("a pin to set is cut off from every failure")
}

// A pin to set moves the point that it stands at, so only the moved points need owners.
pub fn Tables.new(pins: Pins, scanned: Floor, owners: Owners) -> Tables {
  var plots = Map<Size, Plot>()
  for pin, depth in pins.depths {
    if depth == 0 { continue }
    (row, column) = pins.grid.place_of(pin)
    edit plot = plots.get_or_insert(owner_of(pin, pins, owners), Plot {})
    plot.count += 1
    plot.area.take_in(Area.of_point(row, column))
  }

  Tables { pins, scanned, owners, plots }
}

fn Tables.entry(self, pin: Size, owner: Size) -> Text {
  ((row, column), depth) = (@pins.grid.point_of(pin), @pins.depths[pin])
  if not @scanned.has_floor_at(row, column) { return "##" }
  if depth == 0 { return "." }
  signed = if depth > 0 { "+{depth}" } else { "{depth}" }
  if owner_of(pin, @pins, @owners) == owner { signed } else { "({signed})" }
}

fn aligned(rows: [List<Text>]) -> Text {
  longest = rows.flat_map(row => row.map(entry => entry.size)).max() else 0
  rows.map(row => "    {row.map(entry => entry.pad_start(longest)).join(" ")}\n").join("")
}

// It's empty if the patch has no pins to set.
pub fn Tables.text_for(self, patch: Patch, spacing: Length) -> Text {
  Plot { count, area } = @plots.get(patch.number) else return ""

  // Nobody is given pins to set in a patch that still fails.
  if patch.after.count > 0 { panic("a patch that's left alone has pins to set") }

  grid = @pins.grid
  (left, right) = (max(area.left - 1, 0), min(area.right + 1, grid.across.count()))
  var rows: List<List<Text>> = [[""]]
  for column in left..right { rows[0].push("{grid.across.at(column) * spacing}") }
  for row in max(area.top - 1, 0)..min(area.bottom + 1, grid.down.count()) {
    var entries: List<Text> = ["{grid.down.at(row) * spacing}"]
    for column in left..right { entries.push(@entry(grid.pin_at(row, column), patch.number)) }
    rows.push(entries)
  }

  "  Pins      {count.with_commas()} to set, at mm down and across\n{aligned(rows)}"
}
