// Proposes grinding and filling, and then rechecks the floor that would result.
//
// The search works in rounds. Each failing bar draws the straight line that best fits the floor
// beneath it. A point under such bars is moved from its scanned height to within some slack of
// their average line, as far as the allowed depths permit. The slack shrinks for as long as the
// point is under a failing bar, so the worst spots are worked first and the rest is left alone if
// it can be.
//
// That's a heuristic, so nothing relies on it. The verdict comes from a fresh survey at the end.
import parallel
import ./floor { Floor }
import ./survey { Failure, Layout, Standard, Survey }
import ./target { Depths, Task, slack_steps }

// Only heights differ, and none by more than the depths allow.
pub spec fn is_within(repaired: Floor, scanned: Floor, depths: Depths) -> Bool {
  repaired.rows == scanned.rows
    and repaired.columns == scanned.columns
    and repaired.outline == scanned.outline
    and repaired.heights.size == scanned.heights.size
    and every point in 0..scanned.heights.size {
      -depths.grind <= repaired.heights[point] - scanned.heights[point] <= depths.fill
    }
}

pub type Repair {
  pub readonly check: Survey,  // of the floor as it was scanned
  pub readonly floor: Floor,
  pub readonly recheck: Survey,
}

pub type Verdict = passes | sufficient | insufficient

pub fn Repair.verdict(self) -> Verdict {
  if @check.passes() { :passes } else if @recheck.passes() { :sufficient } else { :insufficient }
}

// The search gives up after this many rounds in which the failures don't fall by a twentieth.
const patience = 100

// What the failing bars of this round want of one point.
data Votes { total: F64 = 0.0, count: u32 = 0 }

type Search {
  floor: Floor,
  votes: List<Votes>,
  pressure: List<u8>,  // for each point, how many steps of its slack are gone
}

// Returns the points that got a vote.
fn Search.collect_votes(edit self, failures: [Failure], task: Task) -> List<Size> {
  floor = @floor
  lines = parallel.map(failures, failure => task.line_for(failure, floor))
  var points = List<Size>()
  for index, failure in failures {
    line = lines[index]
    stride = floor.stride(failure.direction)
    for step in 0..=task.standard.reach.span(failure.direction) {
      point = failure.start + step * stride
      edit votes = @votes[point]
      if votes.count == 0 { points.push(point) }
      votes.total += line.at(step)
      votes.count += 1
    }
  }

  points
}

// Moves a point as its votes ask, and clears them. Returns false if that changed nothing.
fn Search.move(edit self, point: Size, task: Task) -> Bool {
  votes = replace(edit @votes[point], Votes {})
  had_slack = @pressure[point] < slack_steps
  if had_slack { @pressure[point] += 1 }

  height = task.height_for(point, votes.total / F64(votes.count), @pressure[point])
  replace(edit @floor.heights[point], height) != height or had_slack
}

// A floor that passes is left as it is.
pub fn propose(scanned: Floor, standard: Standard, depths: Depths) -> Repair {
  tested claim is_within(result.floor, scanned, depths)
  claim result.check == survey.whole_floor(scanned, standard)
  claim result.recheck == survey.whole_floor(result.floor, standard)
  claim (result.verdict() == :passes) == survey.whole_floor(scanned, standard).runs.is_empty()
  claim (result.verdict() == :insufficient)
    == not survey.whole_floor(result.floor, standard).runs.is_empty()

  check = survey.whole_floor(scanned, standard)
  if check.passes() { return Repair { check, floor: scanned, recheck: check } }

  var search = Search {
    floor: scanned,
    votes: List.filled(scanned.heights.size, Votes {}),
    pressure: List.filled(scanned.heights.size, 0),
  }

  task = Task { scanned, standard, depths }
  layout = Layout(scanned, standard.reach)
  var failures = check.failures(scanned), fewest = failures.size, idle_rounds = 0
  while idle_rounds < patience {
    var has_changed = false
    points = search.collect_votes(failures, task)
    for point in points {
      if search.move(point, task) { has_changed = true }
    }

    if not has_changed { break }

    // A bar that covers none of these points passed before, and nothing under it has moved.
    failures = survey.failures_over(points, search.floor, layout, standard)
    idle_rounds += 1
    if 20 * failures.size < 19 * fewest { (fewest, idle_rounds) = (failures.size, 0) }
  }

  recheck = survey.whole_floor(search.floor, standard)
  Repair { check, floor: take search.floor, recheck }
}
