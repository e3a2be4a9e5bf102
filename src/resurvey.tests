import random
import ./band { Band }
import ./floor { Direction }
import ./placement { Placement }
import ./samples { floor_of }

// In the order that failures are listed.
fn bars_in(runs: [Run], floor: Floor) -> List<Placement> {
  var bars = List<Placement>()
  for run in runs {
    for offset, lanes in run.lanes {
      each_lane(lanes, (_, lane) => bars.push(run.placement(offset, lane)))
    }
  }

  expect bars.size == survey.failure_count(runs)
  bars.sorted_by(bar => bar.rank(floor))
}

test "a survey around a point finds every failure that covers it" (seed: u32, choice: u16) {
  // Some of these bars are longer than a strip, and nearly all of them fail.
  var rng = random.new(seed)
  floor = floor_of(1 + rng.below(22), 1 + rng.below(50), (_, _) => rng.below(40))
  standard = samples.standard(2 + rng.below(20), 2 + rng.below(20), 5)
  point = Int(choice) % floor.heights.size
  starts = Direction.all.map(direction => {
    (line, step) = band.locate(direction, point / floor.columns, point % floor.columns)
    from = step - standard.reach.span(direction)
    Stretch { band: Band.of_line(direction, line), from, to: step + 1 }
  })

  runs = runs_among(starts, floor, Layout.of(floor, standard.reach), standard)
  nearby = bars_in(runs, floor)
  for failure in survey.whole_floor(floor, standard).failures(floor) {
    for steps in 0..=standard.reach.span(failure.direction) {
      if failure.start + steps * floor.stride(failure.direction) == point {
        expect nearby.has(failure.placement(floor))
      }
    }
  }
}

fn finds_all(floor: Floor, standard: Standard) -> Bool {
  area = band.whole_area(floor)
  var starts = List<Stretch>()
  for direction in Direction.all {
    (lowest, highest) = area.lines(direction)
    for line in lowest & -width..highest + 1 by width {
      starts.push(Band.of_line(direction, line).within(area))
    }
  }

  bars_in(runs_among(starts, floor, Layout.of(floor, standard.reach), standard), floor)
    == survey.whole_floor(floor, standard).failures(floor).map(failure => failure.placement(floor))
}

test "a resurvey of the whole floor finds just what a survey does" (seed: u32) {
  samples.Site { floor, standard } = samples.varied_site(seed)
  expect finds_all(floor, standard)
}

test "a resurvey agrees with a survey under the longest bar that's screened, and a longer one" {
  var rng = random.new(1)
  floor = floor_of(2, 150, (_, _) => rng.below(28))
  expect finds_all(floor, samples.standard(screen.max_span + each(0, 1), 70, 27))
}
