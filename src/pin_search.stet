// Looks for depths of the pins that pass.
//
// Each pin has an aim, and its depth is that to the nearest millimeter. The aims start from a
// repair that's free to move each point, which finds a wide mound or dish far sooner than pins can.
//
// Then the search works in rounds. Each failing bar pulls on the pins under its supports and its
// widest gap, and each pin's aim moves by about the average of its pulls. So small pulls add up
// until one pin gives way, and its neighbors needn't.
import parallel
import ./band { Stretch }
import ./depths { Depths }
import ./draft { Draft, Job }
import ./floor { Floor }
import ./pins { PinDepth, are_allowed }
import ./pull { Pull }
import ./stall { Stall }
import ./strip { each_lane }
import ./survey { Run, failure_count }
import ./trim { trim }
import ./units { Height, max_height }

// A pin may be from `lowest` to `highest`. `rise` and `weight` add up one round's pulls.
data Dial {
  lowest: PinDepth,
  highest: PinDepth,
  aim: F32 = 0.0,
  rise: F32 = 0.0,
  weight: F32 = 0.0,
}

spec fn all_within(dials: [Dial], allowed: Depths) -> Bool {
  every dial in dials {
    allowed.allows(10 * dial.lowest) and allowed.allows(10 * dial.highest)
  }
}

// No pin may move a point further than the task lets that point go. Then no mean of them does.
fn dials_for(job: Job) -> List<Dial> {
  claim all_within(result, job.task.depths)

  (scanned, depths) = (job.task.scanned, job.task.depths)
  free = Dial { lowest: PinDepth(-depths.grind / 10), highest: PinDepth(depths.fill / 10) }
  var dials = List.filled(job.grid.count(), free)
  for row in 0..scanned.rows {
    for column, height in scanned.heights.chunk(row, scanned.columns) {
      is_kept = job.task.kept is some(kept) and kept.has(row, column)
      (below, above) = if is_kept { (0, 0) } else { (max_height + height, max_height - height) }
      if below >= depths.grind and above >= depths.fill { continue }
      job.grid.each_pin_at(row, column, (pin, _) => {
        edit dial = dials[pin]
        dial.lowest = PinDepth(max(dial.lowest, -below / 10))
        dial.highest = PinDepth(min(dial.highest, above / 10))
      })
    }
  }

  dials
}

// A pin that few bars pull on moves less, as if bars of this much leverage held it still.
const inertia: F32 = 3.0

// An aim can pass its pin's limit by as much as still rounds to it.
const overshoot: F32 = 0.49

// From 0.5 to 1.5, so that pins don't swing in step forever. It depends on nothing else, so that a
// search which starts again mends the same flaws in the same way.
fn jitter(pin: Size, round: Int) -> F32 {
  mixed = (u64(pin) *% 0x9e37_79b9_7f4a_7c15) ^ (u64(round) *% 0xbf58_476d_1ce4_e5b9)
  0.5 + F32(((mixed ^ (mixed >> 29)) *% 0x94d0_49bb_1331_11eb) >> 48) / 65_536.0
}

fn Dial.add(edit self, rise: F32, weight: F32) {
  (@rise, @weight) = (@rise + weight * rise, @weight + weight)
}

// Moves the aim, forgets the pulls, and returns the depth that the aim is nearest to.
fn Dial.turn(edit self, distance: F32) -> PinDepth {
  claim @lowest <= result <= @highest

  aim = @aim + distance
  @aim = aim.clamp(F32(@lowest) - overshoot, F32(@highest) + overshoot)
  (@rise, @weight) = (0.0, 0.0)
  PinDepth(F64(@aim).round().to_int_clamped(@lowest, @highest))
}

// Aims each pin at the work that `heights` has near it. Returns the pins that aren't zero.
fn imitate(heights: [Height], edit dials: [Dial], edit draft: Draft, job: Job) -> List<Size> {
  proved require all_within(dials, job.task.depths), draft.is_allowed(job)
  claim all_within(dials, job.task.depths), draft.is_allowed(job)

  scanned = job.task.scanned
  for row in 0..scanned.rows {
    for column in 0..scanned.columns {
      point = row * scanned.columns + column
      rise = F32(heights[point] - scanned.heights[point]) / 10.0
      job.grid.each_share_at(row, column, (pin, share) => dials[pin].add(rise, share * share))
    }
  }

  var changed = List<Size>()
  for pin, edit dial in dials {
    if dial.weight == 0.0 { continue }
    depth = dial.turn(dial.rise / dial.weight)
    if depth == 0 { continue }
    draft.set(pin, depth, job)
    changed.push(pin)
  }

  changed
}

// The pulls of every `nth` bar that fails, counted from `skipped`.
fn pulls_of(run: Run, nth: Size, skipped: Size, floor: Floor, job: Job) -> List<Pull> {
  var pulls = List<Pull>(), count = skipped
  for offset, lanes in run.lanes {
    each_lane(lanes, (_, lane) => {
      count += 1
      if count % nth == 0 {
        pull.add_pulls(edit pulls, run.placement(offset, lane), floor, job)
      }
    })
  }

  pulls
}

// A round listens to about this many failing bars at most. That's still several for each pin that's
// under them.
fn max_heard(job: Job) -> Size { max(200_000, job.grid.count() / 2) }

// Returns the pins whose depths changed.
fn turn_dials(
  edit dials: [Dial],
  edit draft: Draft,
  runs: [Run],
  round: Size,
  job: Job,
) -> List<Size> {
  proved require all_within(dials, job.task.depths), draft.is_allowed(job)
  claim all_within(dials, job.task.depths), draft.is_allowed(job)

  nth = failure_count(runs).ceil_div(max_heard(job))
  all_pulls =
    parallel.filled_by(runs.size, at => pulls_of(runs[at], nth, at + round, draft.floor, job))
  var pulled = List<Size>(), changed = List<Size>()
  for pulls in all_pulls {
    for Pull { pin, lever, rise } in pulls {
      edit dial = dials[pin]
      if lever == 0.0 or dial.lowest == dial.highest { continue }
      if dial.weight == 0.0 { pulled.push(pin) }
      dial.add(rise, lever.abs())
    }
  }

  for pin in pulled {
    edit dial = dials[pin]
    depth = dial.turn(jitter(pin, round) * dial.rise / (dial.weight + inertia))
    if depth == draft.depths[pin] { continue }
    draft.set(pin, depth, job)
    changed.push(pin)
  }

  changed
}

// A flaw that the pins can only just mend may take hundreds of rounds, but those rounds are cheap.
// Where much of the floor is hopeless, the search is stopped by its effort.
const min_patience = 30
const max_patience = 1000
const effort_per_point = 1000
const min_effort = 400_000_000

fn is_too_long(stall: Stall, floor: Floor) -> Bool {
  allowed = max(effort_per_point * floor.heights.size, min_effort)
  stall.rounds >= if stall.effort < allowed { max_patience } else { min_patience }
}

// Listening to a bar costs about as much as sliding 16 of them four steps.
fn effort_of(runs: [Run], starts: [Stretch], job: Job) -> Size {
  steps = 4 * min(failure_count(runs), max_heard(job)) + starts.sum(stretch => stretch.size())
  steps * job.task.standard.reach.straight
}

// Any other bar passed before, and nothing under it has moved.
fn bars_to_recheck(runs: [Run], changed: [Size], job: Job) -> List<Stretch> {
  runs.map(run => run.stretch()) + changed.flat_map(pin => job.bars_over(pin))
}

// Starts from the runs of the scan's survey, and the heights of a repair without pins. If the
// depths that it returns pass, none is needless.
pub fn search(job: Job, first_runs: [Run], heights: [Height]) -> List<PinDepth> {
  claim are_allowed(result, job.task.depths)

  var draft = Draft(job), dials = dials_for(job)
  first_pins = imitate(heights, edit dials, edit draft, job)
  var runs = draft.failures_among(bars_to_recheck(first_runs, first_pins, job), job)
  var stall = Stall(failure_count(runs)), round: Size = 0
  while not runs.is_empty() and not is_too_long(stall, draft.floor) {
    changed = turn_dials(edit dials, edit draft, runs, round, job)
    starts = bars_to_recheck(runs, changed, job)
    effort = effort_of(runs, starts, job)
    runs = draft.failures_among(starts, job)
    stall.add_round(failure_count(runs), effort)
    round += 1
  }

  if runs.is_empty() { trim(edit draft, job) }
  draft.depths
}
