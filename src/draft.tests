import random
import ./depths { Depths }
import ./samples

test "a draft stays feathered, and finds each bar that a pin makes fail" (seed: u32, size: u8) {
  var rng = random.new(seed)
  (floor, _) = samples.random_rooms(seed, (_, _, _) => 0)
  standard = samples.standard(2 + rng.below(8), 2 + rng.below(5), 10)
  (grid, wanted) = (Grid(floor, 1 + Int(size) % 20), Layout.of(floor, standard.reach))
  task = Task { scanned: floor, standard, depths: Depths { grind: 200, fill: 200 } }
  job = Job { task, grid, wanted }
  var draft = Draft(job), starts = List<Stretch>()
  for _ in 0..3 {
    pin = rng.below(grid.count())
    draft.set(pin, PinDepth(rng.below(41) - 20), job)
    starts.extend(job.bars_over(pin))
  }

  expect draft.floor == grid.feathered(floor, draft.depths)
  expect draft.failures_among(starts, job).sum(run => run.failure_count)
    == survey.whole_floor(draft.floor, standard).failure_count
}
