import ./depths { Depths }
import ./plain_search
import ./samples

fn agrees_with_plain(task: Task, side: Size) -> Bool {
  layout = Layout.of(task.scanned, task.standard.reach)
  search(task, layout, survey.whole_floor(task.scanned, task.standard).runs_without_gaps(), side)
    == plain_search.search(task).heights
}

test "the search gives the plain search's floor, in tiles of any size" (
  seed: u32,
  grind: u8,
  fill: u8,
) {
  set_time_limit(120s)
  samples.Site { floor, standard } = samples.varied_site(seed)
  task = Task { scanned: floor, standard, depths: Depths { grind, fill } }
  expect agrees_with_plain(task, width * (1 + Int(seed) % 3))
}

test "a checkerboard, whose votes end in halves, is rounded as the plain search rounds it" {
  level = each(0, -41, 99_000)
  floor = samples.floor_of(20, 20, (row, column) => level + (row + column) % 2 * 41)
  standard = samples.standard(each(3, 5, 8), 3, 5)
  expect agrees_with_plain(
    Task { scanned: floor, standard, depths: Depths { grind: 50, fill: 50 } },
    width,
  )
}
