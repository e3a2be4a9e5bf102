// Groups the failures, and the work that mends them, into patches around the worst spots.
//
// Every point goes to the nearest start, by a walk that can't cross a wall.
part proofs/patches

import masks
import parallel
import ./band { Area, Band }
import ./floor { Floor }
import ./placement { Reach }
import ./point_set { PointSet }
import ./repair { Repair }
import ./starts { Starts }
import ./strip { each_lane, has_lane, lanes_before_step, width }
import ./survey { Failure, Run, Standard, Survey }
import ./tally { Tally, may_reach }
import ./walk { Nearest, Walk, unreached }
import ./units { Length }
import ./work { Work, fill_at, fill_before, fill_in }

// `number` is its start's, which is how `Owners` knows it. The report may list it in another place.
// `area` takes in all of its work, and the middle of each of its failing bars.
pub data Patch {
  number: Size,
  area: Area = band.no_area,
  work: Work = Work {},
  before: Tally = Tally {},
  after: Tally = Tally {},
}

inline fn Patch.stretch_to(edit self, row: Int, column: Int) {
  @area.take_in(Area.of_point(row, column))
}

fn Patch.add_all(edit self, other: Patch, floor: Floor) {
  claim @work.fill.total == old @work.fill.total + other.work.fill.total
  claim @before.worst == old @before.worst or @before.worst == other.before.worst
  claim @after.worst == old @after.worst or @after.worst == other.after.worst

  @area.take_in(other.area)
  @work.add_all(other.work)
  @before.add_all(other.before, floor)
  @after.add_all(other.after, floor)
}

// The floor is shared out this many rows at a time, so that no list has an item for every point.
const slice_rows = 32

// Some rows of the floor, and the numbers of the walks and the runs that touch them.
data Slice { top: Size, walks: List<Size> = [], before: List<Size> = [], after: List<Size> = [] }

// Returns the numbers of the slices that have any of the rows `top..bottom`.
fn slices_of(top: Int, bottom: Int) -> (Int, Int) {
  (top / slice_rows, bottom.ceil_div(slice_rows))
}

fn cut_into_slices(starts: Starts, repair: Repair, reach: Reach) -> List<Slice> {
  claim result.size == (repair.floor.rows + slice_rows - 1) / slice_rows
  claim every at, slice in result { slice.top == at * slice_rows }

  floor = repair.floor
  var slices = List.filled_by(floor.rows.ceil_div(slice_rows), at => Slice { top: at * slice_rows })
  for index, start in starts.walks {
    (from, to) = slices_of(start.area.top, start.area.bottom)
    for edit slice in slices[from..to] { slice.walks.push(index) }
  }

  for index, run in repair.check.runs {
    area = run.middles(reach).area(floor)
    (from, to) = slices_of(area.top, area.bottom)
    for edit slice in slices[from..to] { slice.before.push(index) }
  }

  for index, run in repair.recheck.runs {
    area = run.middles(reach).area(floor)
    (from, to) = slices_of(area.top, area.bottom)
    for edit slice in slices[from..to] { slice.after.push(index) }
  }

  slices
}

// A point, and the patch that it's in.
data Owned { row: Int, column: Int, patch: Size }

// What a slice holds of each of its walks' patches. A repair can feather out further than the walks
// went. That's left in `far_work`, and `rims` are the points that lead out to it.
data Share { patches: List<Patch>, far_work: List<(Int, Int)> = [], rims: List<Owned> = [] }

// The nearest start to each point of the rows `top..bottom`. Starts are numbered within those rows.
pub type Owners { top: Int, bottom: Int, columns: Size, nearest: List<Nearest> }

pub inline fn Owners.at(self, row: Int, column: Int) -> Size? {
  nearest = @nearest[(row - @top) * @columns + column]
  if nearest == unreached { none } else { walk.start_of(nearest) }
}

// The owner of all of these lanes at one step of a band, if they have the same one.
inline fn Owners.of_all(self, band: Band, step: Int, lanes: u16) -> Size? {
  (row, column) = band.point(step)
  (first, stride) =
    ((row - @top) * @columns + column, if band.direction is :right { @columns } else { 1 })
  owner = @nearest[first + lanes.trailing_zeros() * stride]
  var differences: u64 = 0
  each_lane(lanes, (_, lane) => { differences |= @nearest[first + lane * stride] ^ owner })
  if owner == unreached or walk.start_of(differences) != 0 { none } else { walk.start_of(owner) }
}

// Passes `visit` the column and the owner of each point of a row that's next to one in `beyond`.
inline fn Owners.each_rim(self, row: Int, beyond: PointSet, floor: Floor, visit: fn(Int, Size)) {
  for left in 0..@columns by 64 {
    var rims =
      floor.outline.bits_at(row, left) & ~beyond.bits_at(row, left) & beyond.bits_around(row, left)
    while rims != 0 {
      column = left + masks.first_set_bit(rims)
      visit(column, @at(row, column) else panic("a walk has reached a rim"))
      rims = masks.clear_first_set_bit(rims)
    }
  }
}

inline fn Patch.stretch_over(edit self, band: Band, step: Int, lanes: u16) {
  (top, left) = band.point(step, lanes.trailing_zeros())
  (last_row, last_column) = band.point(step, lanes.bit_width() - 1)
  @area.take_in(Area { top, bottom: last_row + 1, left, right: last_column + 1 })
}

type Stage = before | after

inline fn Patch.tally(self, stage: Stage) -> edit Tally {
  if stage is :before { @before } else { @after }
}

inline fn runs_of(repair: Repair, stage: Stage) -> [Run] {
  if stage is :before { repair.check.runs } else { repair.recheck.runs }
}

// Adds the failures of a run whose middles are in the slice. A band of rows is never partly in one.
simd fn Share.add_run(
  edit self,
  repair: Repair,
  stage: Stage,
  number: Size,
  owners: Owners,
  floor: Floor,
  reach: Reach,
) {
  claim @patches.size == old @patches.size and @far_work == old @far_work
  claim filler_of(@patches) == filler_of(old @patches)
  claim if (old self).is_from(repair, floor) { @is_from(repair, floor) }

  run = runs_of(repair, stage)[number]
  middles = run.middles(reach)
  inside = if run.band.direction is :right {
    middles
  } else {
    middles.limited_to(owners.top, owners.bottom)
  }

  var next_gap = strip.count_lanes(run.lanes[..inside.from - middles.from])
  for step in inside.from..inside.to {
    invariant next_gap == lanes_before_step(run.lanes, step - middles.from)
    invariant if (old self).is_from(repair, floor) { @is_from(repair, floor) }

    (offset, first_gap) = (step - middles.from, next_gap)
    lanes = run.lanes[offset]
    proof strip.counts_lanes(lanes)
    if lanes == 0 { continue }
    next_gap += lanes.count_ones()

    // Most steps are all in one patch, and hold nothing as bad as its worst.
    if owners.of_all(run.band, step, lanes) is some(owner) {
      edit patch = @patches[owner]
      if not may_reach(
        run.gaps,
        first_gap,
        lanes.count_ones(),
        patch.tally(stage).worst?.gap else 0,
      ) {
        patch.stretch_over(run.band, step, lanes)
        patch.tally(stage).count += lanes.count_ones()
        continue
      }
    }

    each_lane(lanes, (index, lane) => {
      invariant if (old self).is_from(repair, floor) { @is_from(repair, floor) }

      (row, column) = run.band.point(step, lane)
      failure = run.failure(offset, lane, run.gaps[first_gap + index], floor)
      proof is_listed_at(repair, stage, number, offset, lane, failure, floor)
      owner = owners.at(row, column) else panic("a walk has reached each of the scan's failures")
      @patches[owner].stretch_to(row, column)
      @patches[owner].tally(stage).add(failure, floor)
    })
  }
}

simd fn Share.add_work(edit self, row: Int, owners: Owners, scanned: Floor, repaired: Floor) {
  spec start = row * scanned.columns
  proved require row >= 0
  claim @patches.size == old @patches.size
  claim if (old self).has_no_failures() { @has_no_failures() }
  claim @filler(scanned, repaired) - (old self).filler(scanned, repaired)
    == fill_between(scanned, repaired, start, start + scanned.columns)

  columns = scanned.columns
  for left in 0..columns by width {
    invariant if (old self).has_no_failures() { @has_no_failures() }
    invariant @filler(scanned, repaired) - (old self).filler(scanned, repaired)
      == fill_between(scanned, repaired, row * columns, row * columns + min(left, columns))

    before = band.heights_at(scanned.heights, row * columns + left)
    after = band.heights_at(repaired.heights, row * columns + left)
    in_row = u16.max_value() >> max(left + width - columns, 0)
    changed = masks.bitmask_x16(k => before[k] != after[k]) & in_row
    spec (first, count) = (row * columns + left, min(columns - left, width))
    prove every k in 0..width {
      has_lane(changed, k) == (k < count and before[k] != after[k])
    }

    proof skips_unchanged(scanned, repaired, first, count, changed, 0)
    if changed == 0 { continue }

    strip = Band { direction: :down, first_line: left }
    if owners.of_all(strip, row, changed) is some(owner) {
      var raised = [i32(0); width]
      for k in 0..width {
        raised[k] = if has_lane(in_row, k) { after[k] - before[k] } else { 0 }
      }

      proof strip_is_filled(scanned, repaired, first, count, raised, width)
      @patches[owner].stretch_over(strip, row, changed)
      @patches[owner].work.add_all(work.of_strip(raised))
      continue
    }

    spec so_far = @filler(scanned, repaired)
    each_lane(changed, (_, lane) => {
      invariant @filler(scanned, repaired) - so_far
        == fill_between(scanned, repaired, first, first + min(lane, count))

      proof skips_unchanged(scanned, repaired, first, count, changed, lane + 1)
      prove fill_between(scanned, repaired, first + lane, first + lane + 1)
        == max(after[lane] - before[lane], 0)
      if owners.at(row, left + lane) is some(owner) {
        @patches[owner].stretch_to(row, left + lane)
        @patches[owner].work.add(before[lane], after[lane])
      } else {
        @far_work.push((row, left + lane))
      }
    })
  }
}

fn share_out(
  slice: Slice,
  walks: [Walk],
  beyond: PointSet,
  scanned: Floor,
  repair: Repair,
  reach: Reach,
) -> Share {
  claim result.patches.size == slice.walks.size
  claim result.is_from(repair, scanned)
  claim result.filler(scanned, repair.floor)
    == fill_in_rows(scanned, repair.floor, slice.top, min(slice.top + slice_rows, scanned.rows))

  (top, bottom, columns) = (slice.top, min(slice.top + slice_rows, scanned.rows), scanned.columns)
  var share = Share { patches: slice.walks.map(number => Patch { number }) }
  var nearest = List.filled((bottom - top) * columns, unreached)
  for number, index in slice.walks {
    walks[index].compete(u32(number), top, bottom, columns, edit nearest)
  }

  owners = Owners { top, bottom, columns, nearest }
  for row in top..bottom {
    invariant share.filler(scanned, repair.floor) == fill_in_rows(scanned, repair.floor, top, row)

    share.add_work(row, owners, scanned, repair.floor)
    owners.each_rim(row, beyond, scanned, (column, owner) => {
      share.rims.push(Owned { row, column, patch: slice.walks[owner] })
    })
  }

  for number in slice.before {
    share.add_run(repair, :before, number, owners, scanned, reach)
  }

  for number in slice.after {
    share.add_run(repair, :after, number, owners, scanned, reach)
  }

  share
}

// Takes the points of `beyond` that are a step from the frontier, each for the first to get there.
fn step_out(frontier: [Owned], edit beyond: PointSet, floor: Floor) -> List<Owned> {
  var next = List<Owned>()
  for from in frontier {
    for row in from.row - 1..from.row + 2 {
      each_lane(u16.wrap(beyond.bits_at(row, from.column - 1)) & 0b111, (_, lane) => {
        if floor.blocks(from.row, from.column, row - from.row, lane - 1) { return }
        column = from.column - 1 + lane
        beyond.remove(row, column)
        next.push(Owned { row, column, patch: from.patch })
      })
    }
  }

  next
}

// Walks on from the rims, in their order, until it has found the patch of each wanted point. All
// work is joined by floor to a failure that the check found.
fn far_owners(
  take rims: List<Owned>,
  take beyond: PointSet,
  wanted: PointSet,
  floor: Floor,
) -> Map<(Int, Int), Size> {
  var owners = Map<(Int, Int), Size>(), frontier = rims
  count = wanted.count()
  while owners.size < count {
    if frontier.is_empty() { panic("some work is cut off from every failure") }
    frontier = step_out(frontier, edit beyond, floor)
    for Owned { row, column, patch } in frontier {
      if wanted.has(row, column) { owners[(row, column)] = patch }
    }
  }

  owners
}

// Shares out the whole floor as `group` does, and also returns the number of patches. A point has
// no owner if it's cut off from every failure.
pub fn divide(floor: Floor, check: Survey, reach: Reach) -> (Owners, Size) {
  (starts, columns) = (Starts.choose(check, floor, reach), floor.columns)
  var nearest = List.filled(floor.heights.size, unreached)
  for number, start in starts.walks {
    start.compete(u32(number), 0, floor.rows, columns, edit nearest)
  }

  var owners = Owners { top: 0, bottom: floor.rows, columns, nearest }
  var beyond = floor.outline.without(starts.reached), frontier = List<Owned>()
  for row in 0..floor.rows {
    owners.each_rim(row, beyond, floor, (column, patch) => {
      frontier.push(Owned { row, column, patch })
    })
  }

  while not frontier.is_empty() {
    frontier = step_out(frontier, edit beyond, floor)
    for Owned { row, column, patch } in frontier {
      owners.nearest[row * columns + column] = Nearest(patch)
    }
  }

  (owners, starts.walks.size)
}

fn add_far(
  edit patches: [Patch],
  shares: [Share],
  take beyond: PointSet,
  scanned: Floor,
  repair: Repair,
) {
  proved require are_from(patches, repair, scanned)
  claim are_from(patches, repair, scanned)
  claim filler_of(patches) - filler_of(old patches)
    == shares.sum(share => far_filler(share.far_work, scanned, repair.floor))

  far_work = shares.flat_map(share => copy share.far_work)
  var wanted = PointSet.empty(scanned.rows, scanned.columns)
  for (row, column) in far_work { wanted.add(row, column) }

  owners = far_owners(shares.flat_map(share => copy share.rims), beyond, wanted, scanned)
  proof far_work_adds_up(shares, scanned, repair.floor)
  for at, (row, column) in far_work {
    invariant are_from(patches, repair, scanned)
    invariant filler_of(patches) - filler_of(old patches)
      == far_filler(far_work[..at], scanned, repair.floor)

    edit patch = patches[owners.get((row, column)) else panic("it was wanted")]
    point = row * scanned.columns + column
    patch.stretch_to(row, column)
    patch.work.add(scanned.heights[point], repair.floor.heights[point])
  }
}

pub spec fn filler_of(patches: [Patch]) -> Int { patches.sum(patch => patch.work.fill.total) }

// Each patch's filler is rounded up by itself, so buying it patch by patch is enough too.
pub proof fn patches_buy_enough(patches: [Patch], spacing: Length) {
  decreases patches.size
  claim filler_of(patches) * spacing * spacing
    <= patches.sum(patch => work.centiliters_for(patch.work.fill.total, spacing)) * 100_000

  if patches.size > 0 { patches_buy_enough(patches[..patches.size - 1], spacing) }
}

// Returns the patches, the worst first.
pub fn group(scanned: Floor, repair: Repair, reach: Reach) -> List<Patch> {
  require repair.floor.rows == scanned.rows

  // Between them, the patches have the filler for every raised point, once.
  claim if not repair.check.passes() {
    filler_of(result) == fill_before(scanned, repair.floor, scanned.heights.size)
  }

  // The failures that they name are real ones, with the plain check's gaps.
  claim every standard: Standard {
    if repair.is_true(scanned, standard) {
      every patch in result {
        patch.before.is_true(scanned, standard) and patch.after.is_true(repair.floor, standard)
      }
    }
  } by {
    patches_are_true(result, repair, scanned, standard)
  }

  if repair.check.passes() { return [] }

  starts = Starts.choose(repair.check, scanned, reach)
  beyond = scanned.outline.without(starts.reached)
  slices = cut_into_slices(starts, repair, reach)
  shares =
    parallel.map(slices, slice => share_out(slice, starts.walks, beyond, scanned, repair, reach))

  var patches = List.filled_by(starts.walks.size, number => Patch { number })
  for at, slice in slices {
    invariant filler_of(patches)
        + shares[..at].sum(share => far_filler(share.far_work, scanned, repair.floor))
      == fill_in_rows(scanned, repair.floor, 0, min(at * slice_rows, scanned.rows))

    spec so_far = filler_of(patches)
    for number, index in slice.walks {
      invariant are_from(patches, repair, scanned)
      invariant filler_of(patches) == so_far + filler_of(shares[at].patches[..number])

      patches[index].add_all(shares[at].patches[number], scanned)
    }
  }

  add_far(edit patches, shares, beyond, scanned, repair)
  patches.sort_by_int(
    patch => -Int(patch.before.worst?.gap else panic("a failure starts each patch"))
  )
  patches
}
