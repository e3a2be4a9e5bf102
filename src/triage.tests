import ./depths { Depths }
import ./samples

// Three rooms, one below another, with a dip of these depths in each.
fn rooms(dips: [Int]) -> Floor {
  samples.floor_of(5, 5, (row, column) => {
    if row % 2 == 1 { none } else if column == 2 { -dips[row / 2] } else { 0 }
  })
}

test "with pins, a patch that only just fails is spared while another is much worse" {
  (has_pins, scanned, standard) =
    (each(true, false), rooms([99, 99, 99]), samples.standard(4, 2, 30))
  task = Task { scanned, standard, depths: Depths { grind: 0, fill: 99 } }
  check = survey.whole_floor(scanned, standard)
  var triage = Triage(task, Layout.of(scanned, standard.reach), check, has_pins)
  for tried in [rooms([36, 0, 0]), rooms([99, 90, 35])] {
    expect triage.give_up(tried, survey.whole_floor(tried, standard), task, check)
  }

  expect [0, 2, 4].map(row => triage.kept.has(row, 2)) == [true, true, not has_pins]
}
