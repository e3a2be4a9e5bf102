// Where the bar fits. That depends only on the floor's outline, so a repair doesn't change it.
part proofs/layout

import parallel
import ./band { Area, Band, Stretch, line_of, step_of, whole_area }
import ./floor { Direction, Floor }
import ./placement { Position, Reach }
import ./point_set { PointSet }
import ./strip { has_lane, width }

fn bar_starts(outline: PointSet, reach: Reach, direction: Direction) -> PointSet {
  claim are_starts(result, outline, reach, direction)

  outline.line_starts(direction.row_step, direction.column_step, reach.span(direction) + 1)
}

// For each step of a stretch, the lanes in which a bar can start.
data Fits { starts: Stretch, lanes: List<u16> }

// The bands of one direction in order, or none if the bar fits nowhere in it.
data Bands { placements: Size, fits: List<Fits> }

fn Fits.new(band: Band, starts: PointSet, outline: PointSet, area: Area, reach: Reach) -> Fits {
  proved require is_whole(area, outline), are_starts(starts, outline, reach, band.direction)
  claim result.starts.band == band and result.is_for(outline, reach)

  inside = band.within(area)
  stretch = Stretch { ..inside, to: inside.to - reach.span(band.direction) }
  lanes = stretch.lanes_in(starts)
  proof band_has_every_fit(band, outline, area, reach)
  proof lanes_are_fits(stretch, lanes, starts, outline, area, reach)
  Fits { starts: stretch, lanes }
}

fn Bands.new(outline: PointSet, area: Area, reach: Reach, direction: Direction) -> Bands {
  proved require is_whole(area, outline)
  claim result.are_for(outline, reach, direction)

  starts = bar_starts(outline, reach, direction)
  (placements, (lowest, highest)) = (starts.count(), area.lines(direction))
  first = lowest.floor_div(width)
  count = if placements == 0 { 0 } else { highest.floor_div(width) - first + 1 }
  fits = parallel.filled_by(count, index => {
    Fits(Band { direction, first_line: (first + index) * width }, starts, outline, area, reach)
  })

  prove every position: Position {
    if position.direction == direction and position.fits(outline, reach) {
      placements > 0 and lowest <= line_of(position) <= highest
    }
  } by {
    fit_is_counted(position, starts, outline, area, reach)
  }

  Bands { placements, fits }
}

pub type Layout { reach: Reach, directions: List<Bands> }

// It has every position where the bar fits on this outline, and no other.
pub spec fn Layout.is_for(self, outline: PointSet, reach: Reach) -> Bool {
  opaque
  @reach == reach and @directions.size == 4 and every direction in Direction.all {
    @directions[Int(direction)].are_for(outline, reach, direction)
  }
}

fn Layout.new(outline: PointSet, area: Area, reach: Reach) -> Layout {
  proved require is_whole(area, outline)
  claim result.is_for(outline, reach)

  directions = parallel.map(Direction.all, direction => Bands(outline, area, reach, direction))
  Layout { reach, directions }
}

pub fn Layout.of(floor: Floor, reach: Reach) -> Layout {
  Layout(floor.outline, whole_area(floor), reach)
}

pub fn Layout.placements(self) -> Size { @directions.sum(bands => bands.placements) }

fn Layout.fits_in(self, band: Band) -> edit Fits? {
  first_line = (try @directions[Int(band.direction)].fits.first()).starts.band.first_line
  @directions[Int(band.direction)].fits.get((band.first_line - first_line) / width)
}

// Adds the part of a stretch where a bar could start, in pieces that stay in a core's cache.
pub fn Layout.add_pieces(self, stretch: Stretch, edit pieces: List<Stretch>) {
  claim (old pieces).is_prefix_of(pieces)
  claim every at in (old pieces).size..pieces.size { pieces[at].band == stretch.band }
  claim if @fits_in(stretch.band) is some(fits) {
    every step in max(stretch.from, fits.starts.from)..min(stretch.to, fits.starts.to) {
      has_step(pieces, stretch.band, step)
    }
  }

  fits = @fits_in(stretch.band) else return
  starts = stretch.limited_to(fits.starts.from, fits.starts.to)
  size = max(256, 4 * @reach.span(stretch.band.direction))
  for from in starts.from..starts.to by size { pieces.push(starts.limited_to(from, from + size)) }
}

pub spec fn are_aligned(pieces: [Stretch]) -> Bool {
  every piece in pieces { piece.band.first_line % width == 0 }
}

pub spec fn take_in_every_fit(pieces: [Stretch], outline: PointSet, reach: Reach) -> Bool {
  every position: Position {
    if position.fits(outline, reach) {
      any piece in pieces { piece.has(position) }
    }
  }
}

// The parameters are only for the claim.
pub fn Layout.all_pieces(
  self,
  outline: ProofOnly<PointSet>,
  reach: ProofOnly<Reach>,
) -> List<Stretch> {
  proved require @is_for(outline, reach)
  claim are_aligned(result) and take_in_every_fit(result, outline, reach)

  var pieces = List<Stretch>()
  for done, bands in @directions {
    invariant every earlier in 0..done { are_cut_into(@directions[earlier].fits, pieces) }

    for index, fits in bands.fits {
      invariant are_aligned(pieces) and are_cut_into(bands.fits[..index], pieces)

      proof @finds_own_band(outline, reach, done, index)
      @add_pieces(fits.starts, edit pieces)
    }
  }

  prove every position: Position {
    if position.fits(outline, reach) {
      any piece in pieces { piece.has(position) }
    }
  } by {
    @pieces_have(outline, reach, pieces, position)
  }

  pieces
}

// For each step of a piece, or of part of one, the lanes in which a bar can start.
pub fn Layout.lanes_that_fit(self, piece: Stretch) -> [u16] {
  claim every outline: PointSet {
    every reach: Reach {
      if @is_for(outline, reach) and piece.band.first_line % width == 0 {
        are_fits(result, piece, outline, reach)
      }
    }
  }

  fits = @fits_in(piece.band) else panic("a piece comes from the layout")
  fits.lanes[piece.from - fits.starts.from..piece.to - fits.starts.from]
}

// Takes out some of the bars that start at one step of a band, so that a search won't see them
// fail.
pub fn Layout.remove(edit self, band: Band, step: Int, lanes: u16) {
  edit fits = @fits_in(band) else panic("the bars come from the layout")
  fits.lanes[step - fits.starts.from] &= ~lanes
}

// Each lane of each step is set just if the bar fits there.
pub spec fn are_fits(lanes: [u16], stretch: Stretch, outline: PointSet, reach: Reach) -> Bool {
  lanes.size == max(stretch.to - stretch.from, 0) and every offset in 0..lanes.size {
    every lane in 0..width {
      has_lane(lanes[offset], lane)
        == stretch.band.position(stretch.from + offset, lane).fits(outline, reach)
    }
  }
}

// The floor that no placement covers, as in a closet that's too small for the bar, and the floor
// that's covered in exactly one direction, as in a narrow corridor.
pub data Coverage { unreached: PointSet, one_way: PointSet }

pub fn Coverage.of(floor: Floor, reach: Reach) -> Coverage {
  var unreached = copy floor.outline, at_most_once = copy floor.outline
  for direction in Direction.all {
    starts = bar_starts(floor.outline, reach, direction)
    size = reach.span(direction) + 1
    reached = starts.lines_from(direction.row_step, direction.column_step, size)
    at_most_once.remove_all(reached.without(unreached))
    unreached.remove_all(reached)
    if at_most_once.count() == 0 { break }
  }

  Coverage { one_way: at_most_once.without(unreached), unreached }
}
