// Adds up each patch's failures and work. starts.stet says where the patches are, and owners.stet
// which points are in each.
part proofs/patches

import masks
import parallel
import ./band { Area, Band }
import ./floor { Floor }
import ./owners { Owners, slice_rows, slices_of }
import ./placement { Reach }
import ./repair { Repair }
import ./strip { each_lane, has_lane, lanes_before_step, width }
import ./survey { Failure, MeasuredRun, Standard, Survey }
import ./tally { Tally, may_reach }
import ./units { Length }
import ./work { Work, fill_at, fill_before, fill_in }

// `number` is its start's, which is how `Owners` knows it. The report may list it in another place.
// `area` takes in all of its work, and the middle of each of its failing bars.
pub data Patch {
  number: Size,
  area: Area = band.no_area,
  work: Work = Work {},
  before: Tally = Tally {},
  after: Tally = Tally {},
}

inline fn Patch.stretch_to(edit self, row: Int, column: Int) {
  @area.take_in(Area.of_point(row, column))
}

fn Patch.add_all(edit self, other: Patch, floor: Floor) {
  claim @work.fill.total == old @work.fill.total + other.work.fill.total
  claim @before.worst == old @before.worst or @before.worst == other.before.worst
  claim @after.worst == old @after.worst or @after.worst == other.after.worst

  @area.take_in(other.area)
  @work.add_all(other.work)
  @before.add_all(other.before, floor)
  @after.add_all(other.after, floor)
}

// Some rows of the floor, and the numbers of the runs that have middles in them.
data Slice { top: Size, before: List<Size> = [], after: List<Size> = [] }

fn cut_into_slices(repair: Repair, reach: Reach) -> List<Slice> {
  claim result.size == (repair.floor.rows + slice_rows - 1) / slice_rows
  claim every at, slice in result { slice.top == at * slice_rows }

  floor = repair.floor
  var slices = List.filled_by(floor.rows.ceil_div(slice_rows), at => Slice { top: at * slice_rows })
  for index, run in repair.check.runs {
    (from, to) = slices_of(run.bars.middles(reach).area(floor))
    for edit slice in slices[from..to] { slice.before.push(index) }
  }

  for index, run in repair.recheck.runs {
    (from, to) = slices_of(run.bars.middles(reach).area(floor))
    for edit slice in slices[from..to] { slice.after.push(index) }
  }

  slices
}

// What one slice holds of each patch on its roster.
data Share { patches: List<Patch> }

inline fn Patch.stretch_over(edit self, band: Band, step: Int, lanes: u16) {
  (top, left) = band.point(step, lanes.trailing_zeros())
  (last_row, last_column) = band.point(step, lanes.bit_width() - 1)
  @area.take_in(Area { top, bottom: last_row + 1, left, right: last_column + 1 })
}

type Stage = before | after

inline fn Patch.tally(self, stage: Stage) -> edit Tally {
  if stage is :before { @before } else { @after }
}

inline fn runs_of(repair: Repair, stage: Stage) -> [MeasuredRun] {
  if stage is :before { repair.check.runs } else { repair.recheck.runs }
}

// Adds the failures of a run whose middles are in the slice. A band of rows is never partly in one.
simd fn Share.add_run(
  edit self,
  repair: Repair,
  stage: Stage,
  number: Size,
  top: Size,
  owners: Owners,
  floor: Floor,
  reach: Reach,
) {
  claim filler_of(@patches) == filler_of(old @patches)
  claim if (old self).is_from(repair, floor) { @is_from(repair, floor) }

  run = runs_of(repair, stage)[number]
  middles = run.bars.middles(reach)
  inside = if run.bars.band.direction is :right {
    middles
  } else {
    middles.limited_to(top, min(top + slice_rows, floor.rows))
  }

  var next_gap = strip.count_lanes(run.bars.lanes[..inside.from - middles.from])
  for step in inside.from..inside.to {
    invariant next_gap == lanes_before_step(run.bars.lanes, step - middles.from)
    invariant if (old self).is_from(repair, floor) { @is_from(repair, floor) }

    (offset, first_gap) = (step - middles.from, next_gap)
    lanes = run.bars.lanes[offset]
    proof strip.counts_lanes(lanes)
    if lanes == 0 { continue }
    next_gap += lanes.count_ones()

    // Most steps are all in one patch, and hold nothing as bad as its worst.
    if owners.place_of_all(run.bars.band, step, lanes) is some(place) {
      edit patch = @patches[place]
      if not may_reach(
        run.gaps,
        first_gap,
        lanes.count_ones(),
        patch.tally(stage).worst?.gap else 0,
      ) {
        patch.stretch_over(run.bars.band, step, lanes)
        patch.tally(stage).count += lanes.count_ones()
        continue
      }
    }

    each_lane(lanes, (index, lane) => {
      invariant if (old self).is_from(repair, floor) { @is_from(repair, floor) }

      (row, column) = run.bars.band.point(step, lane)
      failure = run.failure(offset, lane, first_gap + index, floor)
      proof is_listed_at(repair, stage, number, offset, lane, failure, floor)
      place =
        owners.place_at(row, column) else panic("a walk has reached each of the scan's failures")
      @patches[place].stretch_to(row, column)
      @patches[place].tally(stage).add(failure, floor)
    })
  }
}

simd fn Share.add_work(edit self, row: Int, owners: Owners, scanned: Floor, repaired: Floor) {
  spec start = row * scanned.columns
  proved require row >= 0
  claim if (old self).has_no_failures() { @has_no_failures() }
  claim filler_of(@patches) - filler_of(old @patches)
    == fill_between(scanned, repaired, start, start + scanned.columns)

  columns = scanned.columns
  for left in 0..columns by width {
    invariant filler_of(@patches) - filler_of(old @patches)
      == fill_between(scanned, repaired, row * columns, row * columns + min(left, columns))

    before = band.heights_at(scanned.heights, row * columns + left)
    after = band.heights_at(repaired.heights, row * columns + left)
    in_row = u16.max_value() >> max(left + width - columns, 0)
    changed = masks.bitmask_x16(k => before[k] != after[k]) & in_row
    spec (first, count) = (row * columns + left, min(columns - left, width))
    prove every k in 0..width {
      has_lane(changed, k) == (k < count and before[k] != after[k])
    }

    proof skips_unchanged(scanned, repaired, first, count, changed, 0)
    if changed == 0 { continue }

    strip = Band { direction: :down, first_line: left }
    if owners.place_of_all(strip, row, changed) is some(place) {
      var raised = [i32(0); width]
      for k in 0..width {
        raised[k] = if has_lane(in_row, k) { after[k] - before[k] } else { 0 }
      }

      proof strip_is_filled(scanned, repaired, first, count, raised, width)
      @patches[place].stretch_over(strip, row, changed)
      @patches[place].work.add_all(work.of_strip(raised))
      continue
    }

    spec so_far = filler_of(@patches)
    each_lane(changed, (_, lane) => {
      invariant filler_of(@patches) - so_far
        == fill_between(scanned, repaired, first, first + min(lane, count))

      proof skips_unchanged(scanned, repaired, first, count, changed, lane + 1)
      prove fill_between(scanned, repaired, first + lane, first + lane + 1)
        == max(after[lane] - before[lane], 0)
      place =
        owners.place_at(row, left + lane) else panic("some work is cut off from every failure")
      @patches[place].stretch_to(row, left + lane)
      @patches[place].work.add(before[lane], after[lane])
    })
  }
}

fn share_of(slice: Slice, owners: Owners, scanned: Floor, repair: Repair, reach: Reach) -> Share {
  proved require slice.top < scanned.rows
  claim result.is_from(repair, scanned)
  claim filler_of(result.patches)
    == fill_in_rows(scanned, repair.floor, slice.top, min(slice.top + slice_rows, scanned.rows))

  top = slice.top
  var share = Share { patches: owners.rosters[top / slice_rows].map(number => Patch { number }) }
  for row in top..min(top + slice_rows, scanned.rows) {
    invariant filler_of(share.patches) == fill_in_rows(scanned, repair.floor, top, row)

    share.add_work(row, owners, scanned, repair.floor)
  }

  for number in slice.before {
    share.add_run(repair, :before, number, top, owners, scanned, reach)
  }

  for number in slice.after {
    share.add_run(repair, :after, number, top, owners, scanned, reach)
  }

  share
}

pub spec fn filler_of(patches: [Patch]) -> Int { patches.sum(patch => patch.work.fill.total) }

// Each patch's filler is rounded up by itself, so buying it patch by patch is enough too.
pub proof fn patches_buy_enough(patches: [Patch], spacing: Length) {
  decreases patches.size
  claim filler_of(patches) * spacing * spacing
    <= patches.sum(patch => work.centiliters_for(patch.work.fill.total, spacing)) * 100_000

  if patches.size > 0 { patches_buy_enough(patches[..patches.size - 1], spacing) }
}

// The owners that `group` needs: those of the failures, and of the points that the repair moves.
pub fn owners_for(scanned: Floor, repair: Repair, reach: Reach) -> Owners {
  Owners(scanned, repair.check, reach, wanted: work.moved_points(scanned, repair.floor))
}

// Returns the patches, the worst first.
pub fn group(scanned: Floor, repair: Repair, owners: Owners, reach: Reach) -> List<Patch> {
  require repair.floor.rows == scanned.rows

  // Between them, the patches have the filler for every raised point, once.
  claim filler_of(result) == fill_before(scanned, repair.floor, scanned.heights.size)

  // The failures that they name are real ones, with the plain check's gaps.
  claim every standard: Standard {
    if repair.is_true(scanned, standard) {
      every patch in result {
        patch.before.is_true(scanned, standard) and patch.after.is_true(repair.floor, standard)
      }
    }
  } by {
    patches_are_true(result, repair, scanned, standard)
  }

  slices = cut_into_slices(repair, reach)
  shares = parallel.map(slices, slice => share_of(slice, owners, scanned, repair, reach))
  var patches = List.filled_by(owners.patch_count, number => Patch { number })
  for at, share in shares {
    invariant filler_of(patches)
      == fill_in_rows(scanned, repair.floor, 0, min(at * slice_rows, scanned.rows))

    spec so_far = filler_of(patches)
    for place, part in share.patches {
      invariant are_from(patches, repair, scanned)
      invariant filler_of(patches) == so_far + filler_of(share.patches[..place])

      patches[part.number].add_all(part, scanned)
    }
  }

  patches.sort_by_int(
    patch => -Int(patch.before.worst?.gap else panic("a failure starts each patch"))
  )
  patches
}
