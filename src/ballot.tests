import ./depths { Depths }
import ./samples
import ./target

test "each point's votes are the plain sum's, to within the stated error" (
  seed: u32,
  grind: u8,
  fill: u8,
) {
  samples.Site { floor, standard } = samples.varied_site(seed)
  task = Task { scanned: floor, standard, depths: Depths { grind, fill } }
  found = survey.whole_floor(floor, standard)
  var totals = List.filled(floor.heights.size, 0.0), counts = List.filled(floor.heights.size, 0)
  for failure in found.failures(floor) {
    line = target.line_for(task, failure.placement(floor), floor)
    for step in 0..=standard.reach.span(failure.direction) {
      totals[failure.start + step * floor.stride(failure.direction)] += line.at(step)
      counts[failure.start + step * floor.stride(failure.direction)] += 1
    }
  }

  side = 32
  error = max_error(side, standard.reach)
  var ballot = Ballot(side, side)
  for top in 0..floor.rows by side {
    for left in 0..floor.columns by side {
      (bottom, right) = (min(top + side, floor.rows), min(left + side, floor.columns))
      area = Area { top, bottom, left, right }
      for run in found.runs { ballot.add_run(run.bars, area, floor, task) }
      ballot.drain(area, (row, column, votes) => {
        for k in 0..min(width, right - column) {
          point = row * floor.columns + column + k
          expect F32(replace(edit counts[point], 0)) == votes.count[k]
          expect (votes.total[k] - totals[point]).abs() <= error * F64(votes.count[k])
        }
      })
    }
  }

  expect counts.all(count => count == 0)
}
