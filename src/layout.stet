// Where the bar fits. That depends only on the floor's outline, so a repair doesn't change it.
import parallel
import ./band { Area, Band, Stretch }
import ./floor { Direction, Floor }
import ./placement { Reach }
import ./point_set { PointSet }
import ./strip { width }

fn bar_starts(outline: PointSet, reach: Reach, direction: Direction) -> PointSet {
  outline.line_starts(direction.row_step, direction.column_step, reach.span(direction) + 1)
}

// For each step of a stretch, the lanes in which a bar can start.
data Fits { starts: Stretch, lanes: List<u16> }

// The bands of one direction in order, or none if the bar fits nowhere in it.
data Bands { placements: Size, fits: List<Fits> }

fn Bands.new(outline: PointSet, area: Area, reach: Reach, direction: Direction) -> Bands {
  starts = bar_starts(outline, reach, direction)
  (placements, (lowest, highest)) = (starts.count(), area.lines(direction))
  first = lowest.floor_div(width)
  count = if placements == 0 { 0 } else { highest.floor_div(width) - first + 1 }
  fits = parallel.filled_by(count, index => {
    inside = Band { direction, first_line: (first + index) * width }.within(area)
    stretch = Stretch { ..inside, to: inside.to - reach.span(direction) }
    Fits { starts: stretch, lanes: stretch.lanes_in(starts) }
  })

  Bands { placements, fits }
}

pub type Layout { reach: Reach, directions: List<Bands> }

pub fn Layout.new(outline: PointSet, area: Area, reach: Reach) -> Layout {
  directions = parallel.map(Direction.all, direction => Bands(outline, area, reach, direction))
  Layout { reach, directions }
}

pub fn Layout.of(floor: Floor, reach: Reach) -> Layout {
  Layout(floor.outline, band.whole_area(floor), reach)
}

pub fn Layout.placements(self) -> Size { @directions.sum(bands => bands.placements) }

fn Layout.fits_in(self, band: Band) -> read Fits? {
  fits = @directions[Int(band.direction)].fits
  fits.get((band.first_line - (try fits.first()).starts.band.first_line) / width)
}

// Adds the part of a stretch where a bar could start, in pieces that stay in a core's cache.
pub fn Layout.add_pieces(self, stretch: Stretch, edit pieces: List<Stretch>) {
  fits = @fits_in(stretch.band) else return
  starts = stretch.limited_to(fits.starts.from, fits.starts.to)
  size = max(256, 4 * @reach.span(stretch.band.direction))
  for from in starts.from..starts.to by size { pieces.push(starts.limited_to(from, from + size)) }
}

pub fn Layout.all_pieces(self) -> List<Stretch> {
  var pieces = List<Stretch>()
  for bands in @directions {
    for fits in bands.fits { @add_pieces(fits.starts, edit pieces) }
  }

  pieces
}

// For each step of a piece, or of part of one, the lanes in which a bar can start.
pub fn Layout.lanes_that_fit(self, piece: Stretch) -> [u16] {
  fits = @fits_in(piece.band) else panic("a piece comes from the layout")
  fits.lanes[piece.from - fits.starts.from..piece.to - fits.starts.from]
}

// The floor that no placement covers. A closet may be too small for the bar.
pub fn unreached_points(floor: Floor, reach: Reach) -> PointSet {
  var unreached = copy floor.outline
  for direction in Direction.all {
    starts = bar_starts(floor.outline, reach, direction)
    size = reach.span(direction) + 1
    unreached.remove_all(starts.lines_from(direction.row_step, direction.column_step, size))
    if unreached.count() == 0 { break }
  }

  unreached
}
