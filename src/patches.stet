// Groups the failures, and the work that mends them, into patches around the worst spots.
//
// The middle of the worst failing bar starts a patch. So does that of each next worst, unless a
// patch already starts nearby. Every point then goes to the nearest start, by a walk that can't
// cross a wall. Joining all the bars that overlap would make most rooms a single patch.
import masks
import parallel
import ./band { Stretch }
import ./floor { Floor }
import ./placement { Reach }
import ./point_set { PointSet }
import ./repair { Repair }
import ./strip { each_lane, has_lane, width }
import ./survey { Failure, Run, Survey }
import ./walk { Nearest, Walk, unreached }
import ./work { Work }

// `worst` is the first of the failures with the widest gap.
pub data Tally { count: Size = 0, worst: Failure? = none }

inline fn Tally.consider(edit self, failure: Failure, floor: Floor) {
  if @worst is some(known) and not failure.is_worse_than(known, floor) { return }
  @worst = failure
}

inline fn Tally.add(edit self, failure: Failure, floor: Floor) {
  @count += 1
  @consider(failure, floor)
}

fn Tally.add_all(edit self, other: Tally, floor: Floor) {
  @count += other.count
  if other.worst is some(failure) { @consider(failure, floor) }
}

// The bounds take in all of its work, and the middle of each of its failing bars.
pub data Patch {
  top: Size,
  bottom: Size,
  left: Size,
  right: Size,
  work: Work = Work {},
  before: Tally = Tally {},
  after: Tally = Tally {},
}

fn Patch.at(start: Walk) -> Patch {
  Patch { top: start.row, bottom: start.row, left: start.column, right: start.column }
}

inline fn Patch.stretch_to(edit self, row: Size, column: Size) {
  (@top, @bottom) = (min(@top, row), max(@bottom, row))
  (@left, @right) = (min(@left, column), max(@right, column))
}

fn Patch.add_all(edit self, other: Patch, floor: Floor) {
  @stretch_to(other.top, other.left)
  @stretch_to(other.bottom, other.right)
  @work.add_all(other.work)
  @before.add_all(other.before, floor)
  @after.add_all(other.after, floor)
}

// The worst of a run's failures whose middle no patch has reached.
fn worst_unreached(run: Run, reached: PointSet, floor: Floor, reach: Reach) -> Failure? {
  taken = run.middles(reach).lanes_in(reached)
  var worst = Tally {}, widest: i32 = 0, first_gap: Size = 0
  for offset, lanes in run.lanes {
    if (lanes & ~taken[offset]) != 0 {
      each_lane(lanes, (index, lane) => {
        gap = run.gaps[first_gap + index]
        if gap >= widest and not has_lane(taken[offset], lane) {
          worst.consider(run.failure(offset, lane, gap, floor), floor)
          widest = gap
        }
      })
    }

    first_gap += lanes.count_ones()
  }

  worst.worst
}

// The walks from the patches' starts, in the order that they were chosen, and all that they reach.
data Starts { walks: List<Walk>, reached: PointSet }

fn choose_starts(check: Survey, floor: Floor, reach: Reach) -> Starts {
  // Bars that fail at opposite edges of one flaw have their middles a bar's length apart, plus the
  // flaw's width.
  radius = reach.straight * 3 / 2
  var reached = PointSet.empty(floor.rows, floor.columns), walks = List<Walk>()

  // Each run waits with its worst failure. If a patch reaches that first, it tries its next worst.
  var waiting = Heap<(Failure, Size)>()
  for index, worst in parallel.map(check.runs, run => worst_unreached(run, reached, floor, reach)) {
    if worst is some(failure) {
      waiting.push((failure, index), (a, b) => a.0.is_worse_than(b.0, floor))
    }
  }

  while waiting.pop((a, b) => a.0.is_worse_than(b.0, floor)) is some((failure, index)) {
    middle = failure.middle(floor, reach)
    (row, column) = (middle / floor.columns, middle % floor.columns)
    if not reached.has(row, column) {
      start = Walk(floor, row, column, radius)
      start.add_to(edit reached)
      walks.push(start)
    }

    if worst_unreached(check.runs[index], reached, floor, reach) is some(next) {
      waiting.push((next, index), (a, b) => a.0.is_worse_than(b.0, floor))
    }
  }

  Starts { walks, reached }
}

// The floor is shared out this many rows at a time, so that no list has an item for every point.
const slice_rows = 32

// Some rows of the floor, and the numbers of the walks and the runs that touch them.
data Slice { top: Size, walks: List<Size> = [], before: List<Size> = [], after: List<Size> = [] }

// Returns the numbers of the slices that have any of the rows `top..bottom`.
fn slices_of(top: Int, bottom: Int) -> (Int, Int) {
  (top / slice_rows, bottom.ceil_div(slice_rows))
}

fn cut_into_slices(starts: Starts, repair: Repair, reach: Reach) -> List<Slice> {
  floor = repair.floor
  var slices = List.filled_by(floor.rows.ceil_div(slice_rows), at => Slice { top: at * slice_rows })
  for index, start in starts.walks {
    (from, to) = slices_of(start.area.top, start.area.bottom)
    for edit slice in slices[from..to] { slice.walks.push(index) }
  }

  for index, run in repair.check.runs {
    area = run.middles(reach).area(floor)
    (from, to) = slices_of(area.top, area.bottom)
    for edit slice in slices[from..to] { slice.before.push(index) }
  }

  for index, run in repair.recheck.runs {
    area = run.middles(reach).area(floor)
    (from, to) = slices_of(area.top, area.bottom)
    for edit slice in slices[from..to] { slice.after.push(index) }
  }

  slices
}

// A point, and the patch that it's in.
data Owned { row: Int, column: Int, patch: Size }

// What a slice holds of each of its walks' patches. A repair can feather out further than the walks
// went. That's left in `far_work` and `far_failures`, and `rims` are the points that lead out to
// it.
data Share {
  patches: List<Patch>,
  far_work: List<(Int, Int)> = [],
  far_failures: List<Failure> = [],
  rims: List<Owned> = [],
}

// Passes `visit` each failure of a run whose middle is in the rows `top..bottom`, after that
// middle's row and column. A band of rows is never partly in a slice.
inline fn each_middle(
  run: Run,
  top: Int,
  bottom: Int,
  floor: Floor,
  reach: Reach,
  visit: fn(Int, Int, Failure),
) {
  middles = run.middles(reach)
  inside = if run.band.direction is :right { middles } else { middles.limited_to(top, bottom) }
  var first_gap = run.lanes[..inside.from - middles.from].sum(lanes => lanes.count_ones())
  for step in inside.from..inside.to {
    offset = step - middles.from
    each_lane(run.lanes[offset], (index, lane) => {
      (row, column) = run.band.point(step, lane)
      visit(row, column, run.failure(offset, lane, run.gaps[first_gap + index], floor))
    })

    first_gap += run.lanes[offset].count_ones()
  }
}

simd fn share_out(
  slice: Slice,
  walks: [Walk],
  beyond: PointSet,
  scanned: Floor,
  repair: Repair,
  reach: Reach,
) -> Share {
  (top, bottom, columns) = (slice.top, min(slice.top + slice_rows, scanned.rows), scanned.columns)
  var share = Share { patches: slice.walks.map(index => Patch.at(walks[index])) }
  var nearest = List.filled((bottom - top) * columns, unreached)
  for number, index in slice.walks {
    walks[index].compete(u32(number), top, bottom, columns, edit nearest)
  }

  for row in top..bottom {
    owners = nearest.chunk(row - top, columns)
    for left in 0..columns by width {
      before = band.heights_at(scanned.heights, row * columns + left)
      after = band.heights_at(repair.floor.heights, row * columns + left)
      changed = masks.bitmask_x16(k => before[k] != after[k])
      each_lane(changed & (u16.max_value() >> max(left + width - columns, 0)), (_, lane) => {
        if owners[left + lane] == unreached {
          share.far_work.push((row, left + lane))
        } else {
          edit patch = share.patches[walk.start_of(owners[left + lane])]
          patch.stretch_to(row, left + lane)
          patch.work.add(before[lane], after[lane])
        }
      })
    }

    for left in 0..columns by 64 {
      var rims = scanned.outline.bits_at(row, left)
        & ~beyond.bits_at(row, left)
        & beyond.bits_around(row, left)
      while rims != 0 {
        column = left + masks.first_set_bit(rims)
        share.rims.push(Owned { row, column, patch: slice.walks[walk.start_of(owners[column])] })
        rims = masks.clear_first_set_bit(rims)
      }
    }
  }

  for index in slice.before {
    each_middle(repair.check.runs[index], top, bottom, scanned, reach, (row, column, failure) => {
      edit patch = share.patches[walk.start_of(nearest[(row - top) * columns + column])]
      patch.stretch_to(row, column)
      patch.before.add(failure, scanned)
    })
  }

  for index in slice.after {
    each_middle(repair.recheck.runs[index], top, bottom, scanned, reach, (row, column, failure) => {
      owner = nearest[(row - top) * columns + column]
      if owner == unreached {
        share.far_failures.push(failure)
      } else {
        edit patch = share.patches[walk.start_of(owner)]
        patch.stretch_to(row, column)
        patch.after.add(failure, scanned)
      }
    })
  }

  share
}

// Walks on from the rims, in their order, until it has found the patch of each wanted point. All
// work, and so every new failure, is joined by floor to a failure that the check found.
fn far_owners(
  take rims: List<Owned>,
  take beyond: PointSet,
  wanted: PointSet,
) -> Map<(Int, Int), Size> {
  var owners = Map<(Int, Int), Size>(), frontier = rims, next = List<Owned>()
  count = wanted.count()
  while owners.size < count {
    if frontier.is_empty() { panic("some work is cut off from every failure") }
    for from in frontier {
      for row in from.row - 1..from.row + 2 {
        each_lane(u16.wrap(beyond.bits_at(row, from.column - 1)) & 0b111, (_, lane) => {
          column = from.column - 1 + lane
          beyond.remove(row, column)
          next.push(Owned { row, column, patch: from.patch })
          if wanted.has(row, column) { owners[(row, column)] = from.patch }
        })
      }
    }

    swap(edit frontier, edit next)
    next.clear()
  }

  owners
}

fn add_far(
  edit patches: [Patch],
  shares: [Share],
  take beyond: PointSet,
  scanned: Floor,
  repair: Repair,
  reach: Reach,
) {
  far_work = shares.flat_map(share => copy share.far_work)
  far_failures = shares.flat_map(share => share.far_failures.map(failure => {
    middle = failure.middle(scanned, reach)
    (middle / scanned.columns, middle % scanned.columns, failure)
  }))

  var wanted = PointSet.empty(scanned.rows, scanned.columns)
  for (row, column) in far_work { wanted.add(row, column) }
  for (row, column, _) in far_failures { wanted.add(row, column) }
  owners = far_owners(shares.flat_map(share => copy share.rims), beyond, wanted)
  for (row, column) in far_work {
    edit patch = patches[owners.get((row, column)) else panic("it was wanted")]
    point = row * scanned.columns + column
    patch.stretch_to(row, column)
    patch.work.add(scanned.heights[point], repair.floor.heights[point])
  }

  for (row, column, failure) in far_failures {
    edit patch = patches[owners.get((row, column)) else panic("it was wanted")]
    patch.stretch_to(row, column)
    patch.after.add(failure, scanned)
  }
}

// Returns the patches, the worst first.
pub fn group(scanned: Floor, repair: Repair, reach: Reach) -> List<Patch> {
  if repair.check.passes() { return [] }

  starts = choose_starts(repair.check, scanned, reach)
  var beyond = copy scanned.outline
  beyond.remove_all(starts.reached)
  slices = cut_into_slices(starts, repair, reach)
  shares =
    parallel.map(slices, slice => share_out(slice, starts.walks, beyond, scanned, repair, reach))

  var patches = starts.walks.map(start => Patch.at(start))
  for at, slice in slices {
    for number, index in slice.walks { patches[index].add_all(shares[at].patches[number], scanned) }
  }

  add_far(edit patches, shares, beyond, scanned, repair, reach)
  patches.sort_by_int(
    patch => -Int(patch.before.worst?.gap else panic("a failure starts each patch"))
  )
  patches
}
