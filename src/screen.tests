import random
import ./band { Band }
import ./samples

// The numbers of bars that were sure to fail, sure to pass and in doubt. It checks each sure one.
fn screened(floor: Floor, span: Span, tolerance: Size) -> (Int, Int, Int) {
  starts = Stretch {
    band: Band { direction: :right, first_line: 0 },
    from: 0,
    to: floor.columns - span,
  }

  var failing = List.filled(starts.size(), u16(0)), in_doubt = copy failing
  var screen = Screen(starts.size(), span), counts = (0, 0, 0)
  screen.sort(starts, starts, floor, span, tolerance, edit failing, edit in_doubt)
  for step in 0..starts.size() {
    for lane in 0..min(floor.rows, width) {
      if strip.has_lane(in_doubt[step], lane) {
        counts.2 += 1
        continue
      }

      is_over = strip.plain_gap(floor.heights[lane * floor.columns + step..], 1, span) > tolerance
      expect strip.has_lane(failing[step], lane) == is_over
      if is_over { counts.0 += 1 } else { counts.1 += 1 }
    }
  }

  counts
}

test "a verdict that's sure is the plain check's" (seed: u32) {
  // The tolerance is some bar's gap, so that many are near it. The heights straddle `max_offset`.
  var rng = random.new(seed)
  (span, noise) = (2 + rng.below(1 + rng.below(max_span - 1)), 1 + rng.below(1 << rng.below(11)))
  (slope, bend, spikes) = (rng.below(41) - 20, rng.below(3) - 1, rng.below(3) * 10)
  floor = samples.floor_of(8, span + 1 + rng.below(12), (row, column) => {
    spike = if rng.below(1000) < spikes { rng.below(1201) - 600 } else { 0 }
    500 + (slope * column + bend * row * column * column / 50) / 4 + rng.below(noise) + spike
  })

  _ = screened(floor, span, max(strip.plain_gap(floor.heights, 1, span) - rng.below(2), 0))
}

test "few bars on an ordinary floor are in doubt, at any level and on a fall" {
  var rng = random.new(1)
  level = each(0, 99_000)
  floor = samples.floor_of(width, 100, (_, column) => {
    level - 5 * column + rng.below(12) + max(50 - (column - 80).pow(2), 0)
  })

  (failing, passing, in_doubt) = screened(floor, each(39, 40), 30)
  expect failing > 200 and passing > 200 and in_doubt < 20
}
