// Each position where the bar fits is in one band's stretch, and so in one of its pieces.
part of layout

spec fn is_whole(area: Area, outline: PointSet) -> Bool {
  area.top == 0
    and area.left == 0
    and 0 <= area.bottom <= 1 << 56
    and 0 < area.right <= 1 << 56
    and outline.is_for(area.bottom, area.right)
}

spec fn are_starts(
  starts: PointSet,
  outline: PointSet,
  reach: Reach,
  direction: Direction,
) -> Bool {
  starts.has_starts_of(
    outline,
    direction.row_step,
    direction.column_step,
    reach.span(direction) + 1,
  )
}

spec fn Fits.is_for(self, outline: PointSet, reach: Reach) -> Bool {
  are_fits(@lanes, @starts, outline, reach) and every position: Position {
    if @starts.band.has(position) and position.fits(outline, reach) { @starts.has(position) }
  }
}

spec fn Bands.first_line(self) -> Int {
  if @fits.size == 0 { 0 } else { @fits[0].starts.band.first_line }
}

spec fn Bands.are_for(self, outline: PointSet, reach: Reach, direction: Direction) -> Bool {
  @first_line() % width == 0
    and (every index, fits in @fits {
      fits.starts.band.direction == direction
        and fits.starts.band.first_line == @first_line() + index * width
        and fits.is_for(outline, reach)
    })
    and every position: Position {
      if position.direction == direction and position.fits(outline, reach) {
        @first_line() <= line_of(position) < @first_line() + @fits.size * width
      }
    }
}

proof fn starts_are_fits(
  position: Position,
  starts: PointSet,
  outline: PointSet,
  area: Area,
  reach: Reach,
) {
  require is_whole(area, outline)
  require are_starts(starts, outline, reach, position.direction)
  require -width <= position.column < area.right + width
  claim starts.has_bit(starts.bit_of(position.row, position.column))
    == position.fits(outline, reach)

  Position { row, column, direction } = position
  starts.starts_a_line(
    outline,
    area.bottom,
    area.right,
    row,
    column,
    direction.row_step,
    direction.column_step,
    reach.span(direction) + 1,
  )
}

proof fn fit_is_counted(
  position: Position,
  starts: PointSet,
  outline: PointSet,
  area: Area,
  reach: Reach,
) {
  require is_whole(area, outline)
  require are_starts(starts, outline, reach, position.direction), position.fits(outline, reach)
  claim not starts.is_clear(), 0 <= position.row < area.bottom, 0 <= position.column < area.right

  position.is_on_grid(outline, area.bottom, area.right, reach, 0)
  starts_are_fits(position, starts, outline, area, reach)
}

proof fn band_has_every_fit(band: Band, outline: PointSet, area: Area, reach: Reach) {
  require is_whole(area, outline)
  claim if band.within(area) returns inside {
    every position: Position {
      if band.has(position) and position.fits(outline, reach) {
        inside.from <= step_of(position) < inside.to - reach.span(band.direction)
      }
    }
  }

  prove every position: Position {
    if position.fits(outline, reach) { has_ends_on_grid(position, area, reach) }
  } by {
    position.is_on_grid(outline, area.bottom, area.right, reach, 0)
    position.is_on_grid(outline, area.bottom, area.right, reach, reach.span(position.direction))
  }
}

spec fn has_ends_on_grid(position: Position, area: Area, reach: Reach) -> Bool {
  Position { row, column, direction } = position
  span = reach.span(direction)
  0 <= row
    and row + span * direction.row_step < area.bottom
    and 0 <= column < area.right
    and 0 <= column + span * direction.column_step < area.right
}

proof fn lanes_are_fits(
  stretch: Stretch,
  lanes: [u16],
  starts: PointSet,
  outline: PointSet,
  area: Area,
  reach: Reach,
) {
  require is_whole(area, outline)
  require are_starts(starts, outline, reach, stretch.band.direction)
  require lanes.size == stretch.size(), stretch.has_lanes(starts, lanes, lanes.size)
  require every step in stretch.from..stretch.to {
    -width < stretch.band.position(step, 0).column < area.right
  }

  claim every offset in 0..lanes.size {
    every lane in 0..width {
      has_lane(lanes[offset], lane)
        == stretch.band.position(stretch.from + offset, lane).fits(outline, reach)
    }
  } by {
    starts_are_fits(
      stretch.band.position(stretch.from + offset, lane),
      starts,
      outline,
      area,
      reach,
    )
  }
}

spec fn has_step(pieces: [Stretch], band: Band, step: Int) -> Bool {
  opaque
  any piece in pieces { piece.band == band and piece.from <= step < piece.to }
}

spec fn are_cut_into(bands: [Fits], pieces: [Stretch]) -> Bool {
  every fits in bands {
    every step in fits.starts.from..fits.starts.to { has_step(pieces, fits.starts.band, step) }
  }
}

proof fn Layout.finds_own_band(self, outline: PointSet, reach: Reach, direction: Int, index: Int) {
  require @is_for(outline, reach),
    0 <= direction < @directions.size,
    0 <= index < @directions[direction].fits.size

  spec fits = @directions[direction].fits[index]
  claim fits.starts.band.first_line % width == 0
  claim if @fits_in(fits.starts.band) returns found {
    found is some(same) and same.starts == fits.starts
  }
}

proof fn Layout.pieces_have(
  self,
  outline: PointSet,
  reach: Reach,
  pieces: [Stretch],
  position: Position,
) {
  require @is_for(outline, reach), position.fits(outline, reach)
  require every bands in @directions { are_cut_into(bands.fits, pieces) }
  claim any piece in pieces { piece.has(position) }

  bands = @directions[Int(position.direction)]
  fits = bands.fits[(line_of(position) - bands.first_line()) / width]
  prove fits.starts.has(position)
}
