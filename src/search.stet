// Looks for heights that pass, within the allowed depths.
//
// The search works in rounds. Each failing bar draws the straight line that best fits the floor
// beneath it. A point under such bars is moved from its scanned height to within some slack of
// their average line, as far as the allowed depths permit. The slack shrinks for as long as the
// point is under a failing bar, so the worst spots are worked first and the rest is left alone if
// it can be. plain_search.tests has the same search in its plain form.
import parallel
import ./ballot
import ./band { Area, Stretch }
import ./depths { Depths }
import ./floor { Floor }
import ./layout { Layout }
import ./placement { Reach }
import ./resurvey
import ./stall { Stall }
import ./strip { width }
import ./survey { Run, failure_count }
import ./task { Task }
import ./tile { Outcome, Round, Tile, all_within }
import ./units { Height }

// The search gives up once it has stalled for this many rounds.
const patience = 100

// A bar is fitted once for each tile that it crosses, and a tile's votes should stay in the cache.
pub fn tile_side(reach: Reach) -> Size { max(128, reach.straight.round_up(width)) }

// Tiles are numbered row by row. `work` is the number of steps that each has to add up this round.
type Tiling { side: Size, per_row: Size, tiles: List<Tile>, work: List<Size> }

fn Tiling.new(floor: Floor, side: Size) -> Tiling {
  claim every depths: Depths { all_within(result.tiles, depths) }

  var tiles = List<Tile>()
  for top in 0..floor.rows by side {
    for left in 0..floor.columns by side {
      (bottom, right) = (min(top + side, floor.rows), min(left + side, floor.columns))
      tiles.push(Tile(Area { top, bottom, left, right }))
    }
  }

  Tiling { side, per_row: floor.columns.ceil_div(side), work: List.filled(tiles.size, 0), tiles }
}

// Gives each run to the tiles that its bars may cover.
fn Tiling.deal(edit self, runs: [Run], floor: Floor, reach: Reach) {
  claim every depths: Depths {
    if all_within(old @tiles, depths) { all_within(@tiles, depths) }
  }

  @work.fill(0)
  for index, run in runs {
    span = reach.span(run.band.direction)
    covered = Stretch { ..run.stretch(), to: run.stretch().to + span }
    for start in covered.from.round_down(@side)..covered.to by @side {
      part = covered.limited_to(start, start + @side)
      area = part.area(floor)
      for row in area.top / @side..(area.bottom - 1) / @side + 1 {
        for column in area.left / @side..(area.right - 1) / @side + 1 {
          @tiles[row * @per_row + column].runs.push(index)
          @work[row * @per_row + column] += part.size() + span
        }
      }
    }
  }
}

// Each batch of tiles has to clear a ballot first, so a small round is cut into few of them.
const max_batches = 64
const min_batch_work = 2500

// Cuts the tiles into batches that have about the same work.
fn Tiling.batch_bounds(self) -> List<Int> {
  share = max(@work.sum() / max_batches, min_batch_work)
  var bounds: List<Int> = [0], gathered = 0
  for index, work in @work {
    gathered += work
    if gathered >= share {
      bounds.push(index + 1)
      gathered = 0
    }
  }

  if gathered > 0 { bounds.push(@work.size) }
  bounds
}

fn Tiling.plan_moves(edit self, round: Round) -> Outcome {
  claim if all_within(old @tiles, round.task.depths) { all_within(@tiles, round.task.depths) }

  (side, bounds) = (@side, @batch_bounds())
  parts = parallel.map_parts(edit @tiles, bounds, (_, edit batch) => {
    tile.plan_moves(edit batch, side, round)
  })

  var outcome = Outcome {}
  for part in parts {
    outcome.has_changed |= part.has_changed
    outcome.moved.extend(part.moved)
  }

  outcome
}

fn Tiling.make_moves(edit self, edit heights: [Height], task: Task) {
  proved require all_within(@tiles, task.depths)
  proved require task.depths.allows_all(task.scanned.heights, heights)
  claim all_within(@tiles, task.depths), task.depths.allows_all(task.scanned.heights, heights)

  (per_row, columns, size) = (@per_row, task.scanned.columns, @side * task.scanned.columns)
  edit tiles = @tiles[..]
  parallel.each_index(tiles.size / per_row, row => {
    edit rows = heights.chunk_up_to(row, size)
    scanned = task.scanned.heights.chunk_up_to(row, size)
    for edit tile in tiles.chunk(row, per_row) { tile.make_moves(edit rows, scanned, columns) }
  })
}

fn copy_of(floor: Floor) -> Floor {
  claim result.heights == floor.heights

  var heights = List.filled(floor.heights.size, Height(0))
  heights.parallel_chunks(1 << 19, (start, edit chunk) => {
    chunk.copy_from(floor.heights[start..start + chunk.size])
  })

  Floor { rows: floor.rows, columns: floor.columns, heights, outline: floor.outline }
}

// Starts from the runs of the scan's survey, and returns new heights. They're the same for any
// `side`.
pub fn search(task: Task, layout: Layout, first_runs: [Run], side: Size) -> List<Height> {
  require side > 0, side % width == 0
  claim task.depths.allows_all(task.scanned.heights, result)

  reach = task.standard.reach
  max_error = ballot.max_error(side, reach)
  var floor = copy_of(task.scanned), tiling = Tiling(task.scanned, side)
  var runs = copy first_runs
  var stall = Stall(failure_count(runs))
  while stall.rounds < patience {
    tiling.deal(runs, floor, reach)
    outcome = tiling.plan_moves(Round { task, floor, runs, max_error })
    if not outcome.has_changed { break }
    tiling.make_moves(edit floor.heights, task)

    // Any other bar passed before, and nothing under it has moved.
    var starts = runs.map(run => run.stretch())
    for moved in outcome.moved {
      starts.push(Stretch { ..moved, from: moved.from - reach.span(moved.band.direction) })
    }

    runs = resurvey.runs_among(starts, floor, layout, task.standard)
    stall.add_round(failure_count(runs))
  }

  take floor.heights
}
