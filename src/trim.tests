import random
import ./depths { Depths }
import ./layout { Layout }
import ./pins { Grid }
import ./samples
import ./task { Task }
import ./survey

test "a trimmed floor passes, and has no pin that could be nearer to zero" (seed: u32, size: u8) {
  set_time_limit(120s)
  var rng = random.new(seed)
  (rows, columns, step) = (1 + rng.below(11), 1 + rng.below(20), 1 + Int(size) % 4)
  flat = samples.floor_of(rows, columns, (_, _) => if rng.below(30) == 0 { none } else { 0 })
  grid = Grid(flat, step)

  // Setting the pins to these depths makes the floor flat again.
  depths = List.filled_by(grid.count(), _ => PinDepth(rng.below(7) - 3))
  floor = grid.feathered(flat, depths.map(depth => -depth))
  standard = samples.standard(2 + rng.below(5), 2 + rng.below(3), rng.below(40))
  task = Task { scanned: floor, standard, depths: Depths { grind: 30, fill: 30 } }
  wanted = Layout.of(floor, standard.reach)
  job = Job { task, grid, wanted }
  var draft = Draft(job)
  for pin, depth in depths { draft.set(pin, depth, job) }

  trim(edit draft, job)
  expect survey.whole_floor(grid.feathered(floor, draft.depths), standard).passes()
  for pin, depth in draft.depths {
    if depth == 0 { continue }
    var less = copy draft.depths
    less[pin] -= depth.sign()
    expect not survey.whole_floor(grid.feathered(floor, less), standard).passes()
  }
}
