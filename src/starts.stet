// Chooses where the patches start.
//
// The middle of the worst failing bar starts a patch. So does that of each next worst, unless a
// patch already starts nearby. Joining all the bars that overlap would make most rooms a single
// patch.
import parallel
import ./floor { Floor }
import ./placement { Reach }
import ./point_set { PointSet }
import ./strip { each_lane, has_lane }
import ./survey { Failure, MeasuredRun, Survey }
import ./tally { Tally, may_reach }
import ./walk { Walk }

// The worst of a run's failures whose middle isn't `taken`, if any has a gap of `least` or more.
simd fn worst_of(run: MeasuredRun, taken: [u16], least: i32, floor: Floor) -> Failure? {
  var worst = Tally {}, widest = least, first_gap: Size = 0
  for offset, lanes in run.bars.lanes {
    if (lanes & ~taken[offset]) != 0
        and may_reach(run.gaps, first_gap, lanes.count_ones(), widest) {
      each_lane(lanes, (index, lane) => {
        gap = run.gaps[first_gap + index]
        if gap >= widest and not has_lane(taken[offset], lane) {
          worst.consider(run.failure(offset, lane, first_gap + index, floor), floor)
          widest = gap
        }
      })
    }

    first_gap += lanes.count_ones()
  }

  worst.worst
}

fn middle_of(failure: Failure, floor: Floor, reach: Reach) -> (Size, Size) {
  middle = failure.middle(floor, reach)
  (middle / floor.columns, middle % floor.columns)
}

// The walks from the patches' starts, in the order that they were chosen, and all that they reach.
pub data Starts { walks: List<Walk>, reached: PointSet }

pub fn Starts.choose(check: Survey, floor: Floor, reach: Reach) -> Starts {
  // Bars that fail at opposite edges of one flaw have their middles a bar's length apart, plus the
  // flaw's width.
  radius = reach.straight * 3 / 2
  var reached = PointSet.empty(floor.rows, floor.columns), walks = List<Walk>()

  // Each run waits with its worst failure. If a patch reaches that first, it tries its next worst.
  var waiting = Heap<(Failure, Size)>()
  worsts = parallel.map(check.runs, run => {
    worst_of(run, List.filled(run.bars.lanes.size, u16(0)), run.gaps.max() else 0, floor)
  })

  for index, worst in worsts {
    if worst is some(failure) {
      waiting.push((failure, index), (a, b) => a.0.is_worse_than(b.0, floor))
    }
  }

  while waiting.pop((a, b) => a.0.is_worse_than(b.0, floor)) is some((failure, index)) {
    (row, column) = middle_of(failure, floor, reach)
    if not reached.has(row, column) {
      start = Walk(floor, row, column, radius)
      start.add_to(edit reached)
      walks.push(start)
    }

    run = check.runs[index]
    if worst_of(run, run.bars.middles(reach).lanes_in(reached), 0, floor) is some(next) {
      waiting.push((next, index), (a, b) => a.0.is_worse_than(b.0, floor))
    }
  }

  Starts { walks, reached }
}
