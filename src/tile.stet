// One square of the floor in the search. Tiles work out their moves side by side, from the floor as
// the round found it, and the moves are made afterward.
import hint
import masks
import ./ballot { Ballot, Votes, Wide }
import ./band { Area, Band, Stretch }
import ./floor { Direction, Floor }
import ./strip { has_lane, width }
import ./survey { Failure, Run }
import ./sweep
import ./target { Line, Task, slack_steps }
import ./units { Height }

// What every tile reads in a round. `max_error` is how far off an average of votes can be.
pub data Round { task: read Task, floor: read Floor, runs: [Run], max_error: F64 }

// New heights for a strip of one row.
data Move { row: Int, column: Int, heights: [Height; width] }

pub type Tile {
  area: Area,
  pub runs: List<Size> = [],  // the round's runs that may cover it
  pressure: List<u8> = [],    // for each point, how many steps of its slack are gone
  moves: List<Move> = [],
}

pub fn Tile.new(area: Area) -> Tile { Tile { area } }

fn Tile.pitch(self) -> Size { (@area.right - @area.left).round_up(width) }

// What a round did to some tiles. `moved` has every step of a band at which a height changed.
pub data Outcome { has_changed: Bool = false, moved: List<Stretch> = [] }

// For each band that crosses an area, the steps from its first changed height to its last.
type Reaches { lowest_bands: [Int; 4], bands: Size, steps: List<(Int, Int)> }

fn Reaches.new(area: Area) -> Reaches {
  var lowest_bands = [0; 4]
  for direction in Direction.all { lowest_bands[Int(direction)] = area.lines(direction).0 >> 4 }
  bands = (area.bottom - area.top + area.right - area.left) / width + 2
  Reaches { lowest_bands, bands, steps: List.filled(4 * bands, (Int.max_value(), 0)) }
}

inline fn Reaches.add(edit self, direction: Direction, row: Int, column: Int) {
  (line, step) = band.locate(direction, row, column)
  edit steps = @steps[Int(direction) * @bands + (line >> 4) - @lowest_bands[Int(direction)]]
  steps = (min(steps.0, step), max(steps.1, step + 1))
}

// A strip is in at most two bands of a direction, so its first and last changes stand for all.
inline fn Reaches.add_strip(edit self, row: Int, column: Int, changed: u16) {
  (first, last) = (column + changed.trailing_zeros(), column + changed.bit_width() - 1)
  @add(:down, row, first)
  @add(:right, row, first)
  @add(:right, row, last)
  @add(:down_right, row, first)
  @add(:down_right, row, last)
  @add(:down_left, row, first)
  @add(:down_left, row, last)
}

fn Reaches.list_in(self, edit moved: List<Stretch>) {
  for direction in Direction.all {
    for index, (from, to) in @steps.chunk(Int(direction), @bands) {
      first_line = (@lowest_bands[Int(direction)] + index) * width
      if from < to {
        moved.push(Stretch { band: Band { direction, first_line }, from, to })
      }
    }
  }
}

// The lines that have been worked out exactly, by their bars' ranks. A regular pattern of heights
// can make every point too close to call.
type KnownLines = Map<Int, Line>

// The average of a point's votes, when they're added in the order that failures are listed.
fn exact_aim(row: Int, column: Int, runs: [Size], round: Round, edit known: KnownLines) -> F64 {
  hint.no_inline()
  floor = round.floor
  var votes = List<(Int, F64)>()
  for index in runs {
    run = round.runs[index]
    direction = run.band.direction
    (line, step) = band.locate(direction, row, column)
    if Band.of_line(direction, line) != run.band { continue }
    bars = run.stretch().limited_to(step - round.task.standard.reach.span(direction), step + 1)
    for from in bars.from..bars.to {
      if not has_lane(run.lanes[from - run.from], line - run.band.first_line) { continue }
      start = row * floor.columns + column - (step - from) * floor.stride(direction)
      failure = Failure { start, direction, gap: 0 }
      rank = failure.rank(floor)
      wanted = known.get_or_insert_by(rank, () => round.task.line_for(failure, floor))
      votes.push((rank, wanted.at(step - from)))
    }
  }

  votes.sort_by(vote => vote.0)
  var total = 0.0
  for (_, height) in votes { total += height }
  total / F64(votes.size)
}

// `Task.height_for` for a strip, and the lanes in which an error in the votes could change it.
inline fn estimate(
  votes: Votes,
  scanned: [Height; width],
  pressure: [u8; width],
  round: Round,
) -> ([Height; width], u16) {
  (depths, per_step) = (round.task.depths, F64(round.task.standard.tolerance) / F64(slack_steps))
  var steps_left = [i32(0); width], rounded = [i32(0); width], doubt: Wide = [0.0; width]
  for k in 0..width { steps_left[k] = i32(slack_steps) - i32(pressure[k]) }
  for k in 0..width {
    aim = votes.total[k] / F64(sweep.higher(votes.count[k], 1.0))
    slack = per_step * F64(steps_left[k])
    (low, high, height) = (aim - slack, aim + slack, F64(scanned[k]))
    raised = if height > low { height } else { low }
    wanted = if raised < high { raised } else { high }
    whole = wanted.round_half_even()
    doubt[k] = (wanted - whole).abs()
    rounded[k] = i32(whole.to_int_clamped(i32.min_value(), i32.max_value()))
  }

  var heights = scanned
  for k in 0..width {
    heights[k] = Height(max(min(rounded[k], depths.highest(scanned[k])), depths.lowest(scanned[k])))
  }

  (heights, masks.bitmask_x16(k => doubt[k] >= 0.5 - round.max_error))
}

// Presses the points that have votes, and notes where they should move.
simd fn Tile.count_votes(edit self, edit ballot: Ballot, round: Round, edit outcome: Outcome) {
  (area, pitch, floor) = (@area, @pitch(), round.floor)
  var reaches = Reaches(area), known = KnownLines(), has_pressed = false
  ballot.drain(area, (row, column, votes) => {
    at = (row - area.top) * pitch + column - area.left
    edit stored = @pressure[at..at + width]
    voted = masks.bitmask_x16(k => votes.count[k] > 0.0)
    pressed = voted & masks.bitmask_x16(k => stored[k] < slack_steps)
    has_pressed |= pressed != 0
    var pressure = [u8(0); width]
    for k in 0..width {
      pressure[k] = stored[k] +% (if has_lane(pressed, k) { 1 } else { 0 })
    }

    for k in 0..width { stored[k] = pressure[k] }

    point = row * floor.columns + column
    scanned = band.heights_at(round.task.scanned.heights, point)
    (estimated, doubtful) = estimate(votes, scanned, pressure, round)
    before = band.heights_at(floor.heights, point)
    var heights = before
    for k in 0..width {
      heights[k] = if has_lane(voted, k) { estimated[k] } else { before[k] }
    }

    if (doubtful & voted) != 0 {
      var settled = heights
      for k in 0..width {
        if not has_lane(doubtful & voted, k) { continue }
        aim = exact_aim(row, column + k, @runs, round, edit known)
        settled[k] = round.task.height_for(point + k, aim, stored[k])
      }

      heights = settled
    }

    changed = masks.bitmask_x16(k => heights[k] != before[k])
    if changed != 0 {
      @moves.push(Move { row, column, heights })
      reaches.add_strip(row, column, changed)
    }
  })

  reaches.list_in(edit outcome.moved)
  outcome.has_changed |= has_pressed or not @moves.is_empty()
}

// Works out the moves of some tiles, none of which is larger than `side` by `side`.
pub fn plan_moves(edit tiles: [Tile], side: Size, round: Round) -> Outcome {
  var outcome = Outcome {}
  var ballot = Ballot(min(side, round.floor.rows), min(side, round.floor.columns))
  for edit tile in tiles {
    if tile.runs.is_empty() { continue }
    tile.pressure.grow_to((tile.area.bottom - tile.area.top) * tile.pitch(), 0)
    for index in tile.runs {
      ballot.add_run(round.runs[index], tile.area, round.floor, round.task)
    }

    tile.count_votes(edit ballot, round, edit outcome)
    tile.runs.clear()
  }

  outcome
}

// Makes the planned moves in `heights`, which are whole rows of the floor from the tile's top on.
pub simd fn Tile.make_moves(edit self, edit heights: [Height], columns: Size) {
  for move in @moves.take() {
    at = (move.row - @area.top) * columns + move.column
    if move.column + width <= columns {
      edit strip = heights[at..at + width]
      for k in 0..width { strip[k] = move.heights[k] }
    } else {
      heights[at..at + columns - move.column].copy_from(move.heights[..columns - move.column])
    }
  }
}
