// Takes needless depth out of the pins, a millimeter at a time, until each one that came any nearer
// to zero would make a wanted bar fail.
import ./draft { Draft, Job }
import ./pins { PinDepth }
import ./placement { Placement }
import ./pull
import ./strip { each_lane }

// Pins that are this many rows or columns of pins apart never move the floor under the same bar.
fn spread_of(job: Job) -> (Size, Size) {
  span = max(job.task.standard.reach.straight, job.task.standard.reach.diagonal)
  (span.ceil_div(job.grid.down.step) + 2, span.ceil_div(job.grid.across.step) + 2)
}

// A team's pins are that far apart, so they can all be tried at once. It's named by its first row
// and column of pins.
fn team_of(pin: Size, job: Job) -> (Size, Size) {
  ((row, column), (down, across)) = (job.grid.place_of(pin), spread_of(job))
  (row % down, column % across)
}

// The one pin of a team that can move the floor under this bar.
fn pin_under(bar: Placement, team: (Size, Size), job: Job) -> Size {
  grid = job.grid
  far_column = bar.after(job.task.standard.reach.span(bar.direction)).1
  (top, left) = (bar.row / grid.down.step, min(bar.column, far_column) / grid.across.step)
  (down, across) = spread_of(job)
  grid.pin_at(top + (team.0 - top).floor_mod(down), left + (team.1 - left).floor_mod(across))
}

// For some pins, a bar that failed when that pin was last tried. It usually fails the next time
// too, and then no other has to be looked at.
type Blockers = Map<Size, Placement>

// Brings each pin of a team a millimeter nearer to zero if it can be, and returns whether any was.
fn trim_team(
  edit draft: Draft,
  edit blockers: Blockers,
  team: (Size, Size),
  pins: [Size],
  job: Job,
) -> Bool {
  proved require draft.is_allowed(job)
  claim draft.is_allowed(job)

  var tried = Map<Size, PinDepth>()
  for pin in pins {
    depth = draft.depths[pin]
    if depth == 0 { continue }
    draft.set(pin, depth - depth.sign(), job)
    if blockers.get(pin) is some(bar)
        and pull.rest_of(bar, draft.floor, job.task.standard.reach).gap
          > job.task.standard.tolerance {
      draft.set(pin, depth, job)
    } else {
      tried[pin] = depth
    }
  }

  for run in draft.failures_among(tried.keys().flat_map(pin => job.bars_over(pin)), job) {
    for offset, lanes in run.lanes {
      each_lane(lanes, (_, lane) => {
        bar = run.placement(offset, lane)
        pin = pin_under(bar, team, job)
        depth = tried.swap_remove(pin) else return
        blockers[pin] = bar
        draft.set(pin, depth, job)
      })
    }
  }

  not tried.is_empty()
}

// Every wanted bar has to pass on the draft, and still does afterward.
pub fn trim(edit draft: Draft, job: Job) {
  proved require draft.is_allowed(job)
  claim draft.is_allowed(job)

  var teams = Map<(Size, Size), List<Size>>(), blockers = Blockers(), has_changed = true
  for pin, depth in draft.depths {
    if depth != 0 { teams.get_or_insert(team_of(pin, job), []).push(pin) }
  }

  while has_changed {
    has_changed = false
    for team, pins in teams {
      if trim_team(edit draft, edit blockers, team, pins, job) { has_changed = true }
    }
  }
}
