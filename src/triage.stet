// Decides which patches to leave alone, when the search can't mend them all.
//
// The search drags the floor about for a hopeless spot, which makes the patches near it fail too.
// So only the worst patches are given up at first, and the search starts again without them.
// plain_repair.tests has the same choices in their plain form.
import ./floor { Floor }
import ./layout { Layout }
import ./owners { Owners }
import ./point_set { PointSet }
import ./strip { each_lane, has_lane }
import ./survey { Run, Survey }
import ./task { Task }

pub type Triage {
  owners: Owners,
  is_given_up: List<Bool>,      // for each patch
  cutoff: Int,                  // patches were last given up for an excess over this
  fresh_starts: Size,           // how many more times the cutoff may rise
  pub readonly kept: PointSet,  // the points of the patches that are given up
  pub readonly wanted: Layout,  // the bars that have to pass: all but those patches' failures
}

// Pins can be slow to mend a patch that's only just failing. It's spared while others are much
// worse, for this many searches.
const fresh_starts_with_pins = 8

pub fn Triage.new(task: Task, layout: Layout, check: Survey, has_pins: Bool) -> Triage {
  owners = Owners(task.scanned, check, task.standard.reach, wanted: task.scanned.outline)
  Triage {
    is_given_up: List.filled(owners.patch_count, false),
    owners,
    cutoff: Int.max_value(),
    fresh_starts: if has_pins { fresh_starts_with_pins } else { 0 },
    kept: PointSet.empty(task.scanned.rows, task.scanned.columns),
    wanted: layout,
  }
}

fn Triage.patch_at(self, point: (Int, Int)) -> Size {
  @owners.at(point.0, point.1) else panic("a failing bar is cut off from every patch")
}

// The patch that answers for a wanted bar that fails. That's the one under its middle, unless it's
// given up. Then the bar passed before, so it's the one with the deepest work under the bar.
fn Triage.culprit(self, run: Run, offset: Int, lane: Int, tried: Floor, task: Task) -> Size {
  (from, span) = (run.from + offset, task.standard.reach.span(run.band.direction))
  owner = @patch_at(run.band.point(from + span / 2, lane))
  if not @is_given_up[owner] { return owner }

  var deepest: u32 = 0, worked: (Int, Int)? = none
  for step in from..=from + span {
    (row, column) = run.band.point(step, lane)
    point = row * tried.columns + column
    depth = (tried.heights[point] - task.scanned.heights[point]).abs()
    if depth > deepest { (deepest, worked) = (depth, (row, column)) }
  }

  @patch_at(worked else panic("a bar that passed fails with no work under it"))
}

// For each patch, the most by which a bar that it answers for is over the tolerance.
fn Triage.excesses(self, tried: Floor, recheck: Survey, task: Task) -> List<Int> {
  var excesses = List.filled(@is_given_up.size, 0)
  for run in recheck.runs {
    wanted = @wanted.lanes_that_fit(run.bars.stretch())
    var first_gap: Size = 0
    for offset, lanes in run.bars.lanes {
      each_lane(lanes, (index, lane) => {
        if not has_lane(wanted[offset], lane) { return }
        edit excess = excesses[@culprit(run.bars, offset, lane, tried, task)]
        excess = max(excess, run.gaps[first_gap + index] - task.standard.tolerance)
      })

      first_gap += lanes.count_ones()
    }
  }

  excesses
}

// Gives up at least one more patch, or returns false if every wanted bar passes on `tried`.
pub fn Triage.give_up(edit self, tried: Floor, recheck: Survey, task: Task, check: Survey) -> Bool {
  excesses = @excesses(tried, recheck, task)
  worst = excesses.max() else 0
  if worst == 0 { return false }

  // In the end it has to keep falling, or a large floor could take a search for each of its
  // patches.
  if @fresh_starts > 0 { (@cutoff, @fresh_starts) = (worst, @fresh_starts - 1) }
  @cutoff = min(@cutoff, worst) / 2
  for patch, excess in excesses { @is_given_up[patch] |= excess > @cutoff }

  @kept = @owners.points_of(@is_given_up)
  for run in check.runs {
    for offset, lanes in run.bars.middles(task.standard.reach).lanes_in(@kept) {
      @wanted.remove(run.bars.band, run.bars.from + offset, lanes & run.bars.lanes[offset])
    }
  }

  true
}
