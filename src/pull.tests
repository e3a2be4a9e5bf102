import ./depths { Depths }
import ./layout { Layout }
import ./pins { Grid }
import ./samples
import ./task { Task }
import ./survey

test "a failing bar's rest has the plain check's gap" (seed: u32) {
  samples.Site { floor, standard } = samples.random_site(seed)
  for failure in survey.whole_floor(floor, standard).failures(floor) {
    expect rest_of(failure.placement(floor), floor, standard.reach).gap == failure.gap
  }
}

test "the pulls of a bar over a hollow or a hump would just close its gap, with the margin" {
  (middle, gap) = each((-50, 50), (50, 100))
  floor = samples.floor_of(1, 5, (_, column) => if column == 2 { middle } else { 0 })
  task = Task {
    scanned: floor,
    standard: samples.standard(4, 2, 30),
    depths: Depths { grind: 50, fill: 50 },
  }

  (grid, wanted) = (Grid(floor, 2), Layout.of(floor, task.standard.reach))
  var pulls = List<Pull>(), rises = [F32(0.0); 3]
  placement = Placement { row: 0, column: 0, direction: :right }
  add_pulls(edit pulls, placement, floor, Job { task, grid, wanted })
  for pull in pulls { rises[pull.pin] += 10.0 * pull.rise }

  bulge = F32(middle) + rises[1] - (rises[0] + rises[2]) / 2.0
  expect (bulge * F32(gap) / F32(middle)).round() == F32(30 - margin)
}
