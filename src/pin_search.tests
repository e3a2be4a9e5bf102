import ./depths { Depths }
import ./layout { Layout }
import ./pins { Grid }
import ./point_set { PointSet }
import ./samples { floor_of }
import ./task { Task }
import ./units { Depth }

const usual = samples.standard(8, 5, 30)

// It's given no head start.
fn searched(task: Task, step: Size) -> Floor {
  (grid, wanted) = (Grid(task.scanned, step), Layout.of(task.scanned, task.standard.reach))
  runs = survey.whole_floor(task.scanned, task.standard).runs_without_gaps()
  grid.feathered(task.scanned, search(Job { task, grid, wanted }, runs, task.scanned.heights))
}

test "pins mend humps and dips, even by only grinding or only filling" {
  (grind, fill) = each((50, 150), (0, 150), (100, 0))
  floor = samples.blemished(each(70, -70), 4)
  depths = Depths { grind: Depth(grind), fill: Depth(fill) }
  mended = searched(Task { scanned: floor, standard: usual, depths }, each(1, 2))
  expect survey.whole_floor(mended, usual).passes()
}

test "no point goes past whole millimeters of the depths, or out of a scan's range" {
  (level, flaw, move) =
    each((0, -200, 30), (0, 200, -20), (max_height - 15, -200, 10), (15 - max_height, 200, -10))

  floor = floor_of(1, 9, (_, column) => if column == 4 { level + flaw } else { level })
  task = Task { scanned: floor, standard: usual, depths: Depths { grind: 29, fill: 35 } }
  expect searched(task, 2).heights[4] - floor.heights[4] == move
}

test "a pin that reaches a point that's kept stays at zero" {
  floor = floor_of(1, 9, (_, column) => if column == 4 { -100 } else { 0 })
  var kept = PointSet.empty(1, 9)
  kept.add(0, 3)
  task = Task { scanned: floor, standard: usual, depths: Depths { grind: 50, fill: 50 }, kept }
  expect searched(task, 2).heights[2..5] == floor.heights[2..5]
}

test "the search for pins starts from the repair that it's given" {
  floor = floor_of(1, 9, (_, column) => if column == 4 { -50 } else { 0 })
  task = Task { scanned: floor, standard: usual, depths: Depths { grind: 50, fill: 50 } }
  (grid, wanted) = (Grid(floor, 1), Layout.of(floor, usual.reach))
  (job, runs) = (Job { task, grid, wanted }, survey.whole_floor(floor, usual).runs_without_gaps())
  expect search(job, runs, [0; 9]) == [0, 0, 0, 0, 2, 0, 0, 0, 0]
  expect search(job, runs, [-50; 9]) == [-2, -2, -2, -2, 0, -2, -2, -2, -2]
}
