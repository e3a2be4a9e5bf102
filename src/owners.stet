// Gives each point to the patch whose start is nearest, by a walk that can't cross a wall.
//
// The starts' own walks settle the points near them. Any point beyond those goes to the first patch
// that gets there, when they all spread out from their rims a step at a time.
import masks
import parallel
import ./band { Area, Band }
import ./floor { Floor }
import ./placement { Reach }
import ./point_set { PointSet }
import ./starts { Starts }
import ./strip { each_lane }
import ./survey { Survey }
import ./walk { Walk, unreached }

// The cores share the floor in slices of this many rows, which is whole bands.
pub const slice_rows = 32

// Returns the numbers `from..to` of the slices that have any of an area's rows.
pub fn slices_of(area: Area) -> (Int, Int) {
  (area.top / slice_rows, area.bottom.ceil_div(slice_rows))
}

// The place of a point's patch in its slice's roster, plus 1, or 0 if it has none. Zeros that are
// never written cost no memory, so a large floor with few patches takes little.
type Entry = u32

inline fn place_in(entry: Entry) -> Size? {
  if entry == 0 { none } else { Size(entry - 1) }
}

// Patches are numbered from 0, in the order that their starts were chosen. Each slice has a roster
// of the patches that reach it, so that a core can add them up in a short list.
pub type Owners {
  pub readonly patch_count: Size,
  pub readonly rosters: List<List<Size>>,
  columns: Size,
  entries: List<Entry>,
}

pub inline fn Owners.place_at(self, row: Int, column: Int) -> Size? {
  place_in(@entries[row * @columns + column])
}

// The number of a point's patch.
pub inline fn Owners.at(self, row: Int, column: Int) -> Size? {
  @rosters[row / slice_rows][try @place_at(row, column)]
}

// The place of all of these lanes at one step of a band, if they have the same one. A step is never
// in two slices.
pub inline fn Owners.place_of_all(self, band: Band, step: Int, lanes: u16) -> Size? {
  (row, column) = band.point(step)
  (first, stride) = (row * @columns + column, if band.direction is :right { @columns } else { 1 })
  entry = @entries[first + lanes.trailing_zeros() * stride]
  var differences: u32 = 0
  each_lane(lanes, (_, lane) => { differences |= @entries[first + lane * stride] ^ entry })
  if differences == 0 { place_in(entry) } else { none }
}

// All the points of some patches. `is_chosen` has an item for each patch.
pub fn Owners.points_of(self, is_chosen: [Bool]) -> PointSet {
  var points = PointSet.empty(@entries.size / @columns, @columns)
  per_row = points.words_per_row
  points.words.parallel_chunks(per_row, (first, edit words) => {
    row = first / per_row
    for column in 0..@columns {
      if @at(row, column) is some(patch) and is_chosen[patch] {
        words[column / 64] |= u64(1) << (column % 64)
      }
    }
  })

  points
}

// Fills in the entries of a slice, for the points that its patches' walks reach.
simd fn settle_slice(
  edit entries: [Entry],
  top: Size,
  columns: Size,
  roster: [Size],
  walks: [Walk],
) {
  bottom = top + entries.size / columns
  var nearest = List.filled(entries.size, unreached)
  for place, patch in roster {
    walks[patch].compete(Entry(place + 1), top, bottom, columns, edit nearest)
  }

  for point, edit entry in entries {
    entry = if nearest[point] == unreached { 0 } else { Entry(walk.start_of(nearest[point])) }
  }
}

// The owners of just the points that the starts' walks reach.
fn Owners.near(walks: [Walk], floor: Floor) -> Owners {
  var rosters = List.filled(floor.rows.ceil_div(slice_rows), List<Size>())
  for patch, start in walks {
    (from, to) = slices_of(start.area)
    for edit roster in rosters[from..to] { roster.push(patch) }
  }

  var entries = List.filled(floor.heights.size, Entry(0))
  columns = floor.columns
  entries.parallel_chunks(slice_rows * columns, (first, edit slice) => {
    top = first / columns
    roster = rosters[top / slice_rows]
    if not roster.is_empty() { settle_slice(edit slice, top, columns, roster, walks) }
  })

  Owners { patch_count: walks.size, rosters, columns, entries }
}

// A point, and the number of its patch.
data Owned { row: Int, column: Int, patch: Size }

// The points of a row that have an owner, and are next to one in `beyond`.
fn Owners.rims(self, row: Int, beyond: PointSet, floor: Floor) -> List<Owned> {
  var rims = List<Owned>()
  for left in 0..@columns by 64 {
    var bits = floor.outline.bits_at(row, left) & ~beyond.bits_at(row, left)
    if bits != 0 { bits &= beyond.bits_around(row, left) }
    while bits != 0 {
      column = left + masks.first_set_bit(bits)
      patch = @at(row, column) else panic("a walk has reached each rim")
      rims.push(Owned { row, column, patch })
      bits = masks.clear_first_set_bit(bits)
    }
  }

  rims
}

// Takes the points of `beyond` that are a step from the frontier, each for the first to get there.
// It can visit nearly every point of a floor, on one core, so it leaves the rest to `Owners.enter`.
simd fn step_out(frontier: [Owned], edit beyond: PointSet, floor: Floor) -> List<Owned> {
  var next = List<Owned>()
  for from in frontier {
    each_lane(beyond.square_at(from.row, from.column), (_, bit) => {
      (row_step, column_step) = ((bit >> 2) - 1, (bit & 3) - 1)
      if floor.blocks(from.row, from.column, row_step, column_step) { return }
      (row, column) = (from.row + row_step, from.column + column_step)
      beyond.remove(row, column)
      next.push(Owned { row, column, patch: from.patch })
    })
  }

  next
}

// The entries of the patches that have spread in a slice, by the slice's number and the patch's.
type Arrivals = Map<(Int, Size), Entry>

// Writes the entries of some points, and adds a patch to a slice's roster when it first spreads
// there. It does no harm if its walk has put it there too.
fn Owners.enter(edit self, points: [Owned], edit arrivals: Arrivals) {
  // Most points have the same slice and patch as the one before.
  var latest = (-1, Size(0)), entry = Entry(0)
  for Owned { row, column, patch } in points {
    slice = row / slice_rows
    if (slice, patch) != latest {
      latest = (slice, patch)
      edit roster = @rosters[slice]
      entry = arrivals.get_or_insert_by(latest, () => {
        roster.push(patch)
        Entry(roster.size)
      })
    }

    @entries[row * @columns + column] = entry
  }
}

// Gives out points beyond the starts' walks, until each wanted one has an owner or is cut off.
fn Owners.spread(edit self, reached: PointSet, wanted: PointSet, floor: Floor) {
  var missing = wanted.without(reached).count()
  if missing == 0 { return }

  var beyond = floor.outline.without(reached), arrivals = Arrivals()
  var frontier = parallel.filled_by(floor.rows, row => @rims(row, beyond, floor)).flatten()
  while missing > 0 and not frontier.is_empty() {
    frontier = step_out(frontier, edit beyond, floor)
    @enter(frontier, edit arrivals)
    missing -= frontier.count(point => wanted.has(point.row, point.column))
  }
}

// Finds the owner of each failure's middle and of each wanted point, unless that's cut off from
// every failure. Other points may be left without one, but none has an owner that depends on which
// are wanted.
pub fn Owners.new(floor: Floor, check: Survey, reach: Reach, wanted: PointSet) -> Owners {
  Starts { walks, reached } = Starts.choose(check, floor, reach)
  var owners = Owners.near(walks, floor)
  owners.spread(reached, wanted, floor)
  owners
}
