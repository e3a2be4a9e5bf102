// One square of the floor in the search. Tiles work out their moves side by side, from the floor as
// the round found it, and the moves are made afterward.
import masks
import ./ballot { Ballot, Votes, Wide }
import ./band { Area, Band, Stretch }
import ./depths { Depths }
import ./floor { Direction, Floor }
import ./strip { each_lane, has_lane, width }
import ./survey { Run }
import ./sweep { Row, higher, lower }
import ./target { Line, slack_steps }
import ./task { Task }
import ./units { Height, max_height }

// What every tile reads in a round. `max_error` is how far off an average of votes can be.
pub data Round { task: read Task, floor: read Floor, runs: [Run], max_error: F64 }

// Some of the 16 points of a row that start at this column. Both count from the tile's corner.
data Strip { row: u16, column: u16, lanes: u16 }

// Where each point is to go, as its height above the scanned one. So however the moves overlap, and
// whatever was done before, a point that's moved ends up within the depths.
data Move { strip: Strip, offsets: [i16; width] }

spec fn are_within(moves: [Move], depths: Depths) -> Bool {
  every move in moves {
    every k in 0..width { depths.allows(move.offsets[k]) }
  }
}

pub type Tile {
  area: Area,
  pub runs: List<Size> = [],  // the round's runs that may cover it
  pressure: List<u8> = [],    // for each point, how many steps of its slack are gone
  moves: List<Move> = [],
}

pub fn Tile.new(area: Area) -> Tile { Tile { area } }

pub spec fn Tile.is_within(self, depths: Depths) -> Bool { are_within(@moves, depths) }

pub spec fn all_within(tiles: [Tile], depths: Depths) -> Bool {
  every tile in tiles { tile.is_within(depths) }
}

fn Tile.pitch(self) -> Size { (@area.right - @area.left).round_up(width) }

// What a round did to some tiles. `moved` has every step of a band at which a height changed.
pub data Outcome { has_changed: Bool = false, moved: List<Stretch> = [] }

// For each band that crosses an area, the steps from its first changed height to its last.
type MovedSteps { lowest_bands: [Int; 4], bands: Size, steps: List<(Int, Int)> }

fn MovedSteps.new(area: Area) -> MovedSteps {
  var lowest_bands = [0; 4]
  for direction in Direction.all { lowest_bands[Int(direction)] = area.lines(direction).0 >> 4 }
  bands = (area.bottom - area.top + area.right - area.left) / width + 2
  MovedSteps { lowest_bands, bands, steps: List.filled(4 * bands, (Int.max_value(), 0)) }
}

inline fn MovedSteps.add(edit self, direction: Direction, row: Int, column: Int) {
  (line, step) = band.locate(direction, row, column)
  edit steps = @steps[Int(direction) * @bands + (line >> 4) - @lowest_bands[Int(direction)]]
  steps = (min(steps.0, step), max(steps.1, step + 1))
}

// A strip is in at most two bands of a direction, so its first and last changes stand for all.
inline fn MovedSteps.add_strip(edit self, strip: Strip, area: Area) {
  (row, column, changed) = (area.top + strip.row, area.left + strip.column, strip.lanes)
  (first, last) = (column + changed.trailing_zeros(), column + changed.bit_width() - 1)
  @add(:down, row, first)
  @add(:right, row, first)
  @add(:right, row, last)
  @add(:down_right, row, first)
  @add(:down_right, row, last)
  @add(:down_left, row, first)
  @add(:down_left, row, last)
}

fn MovedSteps.list_in(self, edit moved: List<Stretch>) {
  for direction in Direction.all {
    for index, (from, to) in @steps.chunk(Int(direction), @bands) {
      first_line = (@lowest_bands[Int(direction)] + index) * width
      if from < to {
        moved.push(Stretch { band: Band { direction, first_line }, from, to })
      }
    }
  }
}

// The lines that have been worked out exactly, by their bars' ranks. A regular pattern of heights
// can make every point too close to call.
type KnownLines = Map<Int, Line>

// The average of a point's votes, when they're added in the order that failures are listed.
fn exact_aim(row: Int, column: Int, runs: [Size], round: Round, edit known: KnownLines) -> F64 {
  floor = round.floor
  var votes = List<(Int, F64)>()
  for index in runs {
    run = round.runs[index]
    direction = run.band.direction
    (line, step) = band.locate(direction, row, column)
    if Band.of_line(direction, line) != run.band { continue }
    bars = run.stretch().limited_to(step - round.task.standard.reach.span(direction), step + 1)
    for from in bars.from..bars.to {
      (offset, lane) = (from - run.from, line - run.band.first_line)
      if not has_lane(run.lanes[offset], lane) { continue }
      bar = run.placement(offset, lane)
      rank = bar.rank(floor)
      wanted = known.get_or_insert_by(rank, () => target.line_for(round.task, bar, floor))
      votes.push((rank, wanted.at(step - from)))
    }
  }

  votes.sort_by(vote => vote.0)
  var total = 0.0
  for (_, height) in votes { total += height }
  total / F64(votes.size)
}

// `target.height_for` for a strip, and the lanes in which rounding could have changed it. A move is
// small beside a height, so F32s can hold it.
inline fn estimate(
  votes: Votes,
  scanned: [Height; width],
  pressure: [u8; width],
  round: Round,
) -> ([Height; width], u16) {
  claim every k in 0..width { round.task.depths.allows(result.0[k] - scanned[k]) }

  per_step = F32(F64(round.task.standard.tolerance) / F64(slack_steps))
  Depths { grind, fill } = round.task.depths
  (deepest_grind, deepest_fill) = (F32(-grind), F32(fill))
  var raised: Row = [0.0; width], doubt: Row = [0.0; width], heights = scanned

  // The compiler only vectorizes these conversions when each has its own loop.
  var wide: Wide = [0.0; width], level: Wide = [0.0; width]
  for k in 0..width { wide[k] = F64(votes.count[k]) }
  for k in 0..width { level[k] = F64(scanned[k]) }
  for k in 0..width { wide[k] = votes.total[k] - wide[k] * level[k] }
  for k in 0..width { raised[k] = F32(wide[k]) }
  for k in 0..width {
    aim = raised[k] / higher(votes.count[k], 1.0)
    slack = per_step * F32(i32(slack_steps) - i32(pressure[k]))
    move = lower(higher(lower(higher(aim - slack, 0.0), aim + slack), deepest_grind), deepest_fill)
    whole = move.round_half_even()

    // Five roundings, each of up to 2^-24, come between the votes and the move.
    doubt[k] = (aim.abs() + slack).mul_add(1.0 / F32(1 << 21), (move - whole).abs())
    moved = scanned[k] + i32(whole.to_int_clamped(-grind, fill))
    heights[k] = moved.clamp(-max_height, max_height)
  }

  nearly_half = F32(0.499_999 - round.max_error)
  (heights, masks.bitmask_x16(k => doubt[k] >= nearly_half))
}

const no_move = Move { strip: Strip { row: 0, column: 0, lanes: 0 }, offsets: [0; width] }

// Presses the points that have votes, and notes where they should move. Those that are too close to
// call are left where they are, and are added to `close_calls`. Returns true if any lost some
// slack.
simd fn Tile.count_votes(
  edit self,
  edit ballot: Ballot,
  round: Round,
  edit room: List<Move>,
  edit close_calls: List<Strip>,
) -> Bool {
  claim if old @is_within(round.task.depths) { @is_within(round.task.depths) }

  (area, pitch, floor) = (@area, @pitch(), round.floor)
  var any_pressed: u16 = 0, count: Size = 0
  ballot.drain(area, (row, column, votes) => {
    invariant count <= room.size and are_within(room[..count], round.task.depths)

    strip = Strip { row: u16(row - area.top), column: u16(column - area.left), lanes: 0 }
    at = Int(strip.row) * pitch + strip.column
    edit stored = @pressure[at..at + width]
    voted = masks.bitmask_x16(k => votes.count[k] > 0.0) & ~round.task.kept_lanes(row, column)
    pressed = voted & masks.bitmask_x16(k => stored[k] < slack_steps)
    any_pressed |= pressed
    var pressure = [u8(0); width]
    for k in 0..width {
      pressure[k] = stored[k] +% (if has_lane(pressed, k) { 1 } else { 0 })
    }

    for k in 0..width { stored[k] = pressure[k] }

    point = row * floor.columns + column
    scanned = band.heights_at(round.task.scanned.heights, point)
    before = band.heights_at(floor.heights, point)
    (estimated, doubtful) = estimate(votes, scanned, pressure, round)
    if (doubtful & voted) != 0 { close_calls.push(Strip { ..strip, lanes: doubtful & voted }) }

    changed = voted & ~doubtful & masks.bitmask_x16(k => estimated[k] != before[k])

    var offsets = [i16(0); width]
    for k in 0..width { offsets[k] = i16.wrap(estimated[k] - scanned[k]) }

    // The move is stored whether or not it's kept, since a branch would wait for all of the above.
    if count == room.size { room.grow_by(64, no_move) }
    room[count] = Move { strip: Strip { ..strip, lanes: changed }, offsets }
    count += Int(changed != 0)
  })

  @moves.extend(room[..count])
  any_pressed != 0
}

fn Tile.call_exactly(edit self, close_calls: [Strip], round: Round) {
  claim if old @is_within(round.task.depths) { @is_within(round.task.depths) }

  var known = KnownLines()
  for strip in close_calls {
    var offsets = [i16(0); width], changed: u16 = 0
    each_lane(strip.lanes, (_, lane) => {
      (row, column) = (@area.top + strip.row, @area.left + strip.column + lane)
      point = row * round.floor.columns + column
      pressure = @pressure[(row - @area.top) * @pitch() + column - @area.left]
      aim = exact_aim(row, column, @runs, round, edit known)
      height = target.height_for(round.task, point, aim, pressure)
      offsets[lane] = i16(height - round.task.scanned.heights[point])
      changed |= u16(height != round.floor.heights[point]) << lane
    })

    if changed == 0 { continue }
    @moves.push(Move { strip: Strip { ..strip, lanes: changed }, offsets })
  }
}

fn Tile.plan_moves(
  edit self,
  edit ballot: Ballot,
  edit room: List<Move>,
  round: Round,
  edit outcome: Outcome,
) {
  claim if old @is_within(round.task.depths) { @is_within(round.task.depths) }

  @pressure.grow_to((@area.bottom - @area.top) * @pitch(), 0)
  for index in @runs {
    ballot.add_run(round.runs[index], @area, round.floor, round.task)
  }

  var close_calls = List<Strip>()
  has_pressed = @count_votes(edit ballot, round, edit room, edit close_calls)
  @call_exactly(close_calls, round)

  var moved_steps = MovedSteps(@area)
  for move in @moves { moved_steps.add_strip(move.strip, @area) }
  moved_steps.list_in(edit outcome.moved)
  outcome.has_changed |= has_pressed or not @moves.is_empty()
  @runs.clear()
}

// Works out the moves of some tiles, none of which is larger than `side` by `side`.
pub fn plan_moves(edit tiles: [Tile], side: Size, round: Round) -> Outcome {
  claim if all_within(old tiles, round.task.depths) { all_within(tiles, round.task.depths) }

  var outcome = Outcome {}, room = List<Move>()
  var ballot = Ballot(min(side, round.floor.rows), min(side, round.floor.columns))
  for edit tile in tiles {
    if not tile.runs.is_empty() { tile.plan_moves(edit ballot, edit room, round, edit outcome) }
  }

  outcome
}

// Makes the planned moves in `heights`. It and `scanned` are whole rows from the tile's top on.
pub simd fn Tile.make_moves(edit self, edit heights: [Height], scanned: [Height], columns: Size) {
  require scanned.size == heights.size
  claim @moves.is_empty()
  claim every depths: Depths {
    if old @is_within(depths) and depths.allows_all(scanned, old heights) {
      depths.allows_all(scanned, heights)
    }
  }

  moves = @moves.take()
  for index, Move { strip, offsets } in moves {
    ahead = moves[min(index + 24, moves.size - 1)].strip
    heights.prefetch(Int(ahead.row) * columns + @area.left + ahead.column)
    scanned.prefetch(Int(ahead.row) * columns + @area.left + ahead.column)
    at = Int(strip.row) * columns + @area.left + strip.column
    if at + width <= heights.size {
      edit lanes = heights[at..at + width]
      from = scanned[at..at + width]
      var moved = [i32(0); width]
      for k in 0..width {
        moved[k] = if has_lane(strip.lanes, k) { from[k] + i32(offsets[k]) } else { lanes[k] }
      }

      for k in 0..width { lanes[k] = Height(moved[k]) }
    } else {
      each_lane(strip.lanes, (_, lane) => {
        heights[at + lane] = Height(scanned[at + lane] + offsets[lane])
      })
    }
  }
}
