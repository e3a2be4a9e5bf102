import random
import ./units { max_height, max_span }

// With few levels, ties are common. The widest range tries the limits of a lane.
table Roughness | levels: Int | scale: Int {
  ties          | 3           | 7
  ordinary      | 81          | 1
  extreme       | 3           | max_height
  anything      | 200_001     | 1
}

fn rough_heights(size: Size, roughness: Roughness, seed: u32) -> List<Height> {
  var rng = random.new(seed), heights = List<Height>()
  for _ in 0..size {
    heights.push(Height((rng.below(roughness.levels) - roughness.levels / 2) * roughness.scale))
  }

  heights
}

test "every lane of a strip agrees with the plain check" (
  roughness: Roughness,
  seed: u32,
  a: u8,
  b: u8,
) {
  (span, stride) = (2 + Int(a) % 44, 1 + Int(b) % 20)
  heights = rough_heights(span * stride + width, roughness, seed)
  expect gaps(heights, stride, span) == plain_gaps(heights, stride, span)
}

test "a strip agrees with the plain check on a dome, where every point is a possible support" {
  span = each(39, 40)
  heights = List.filled_by(span + width, i => Height(i * i * i / 50 - 9 * (i - 27) * (i - 27)))
  expect gaps(heights, 1, span) == plain_gaps(heights, 1, span)
}

test "the longest bar and the greatest heights don't overflow a lane" {
  set_time_limit(120s)

  // The bars balance on a ridge that is 20 m high, in the middle of the longest span.
  middle = max_span / 2
  var heights = List.filled(max_span + width, Height(-max_height))
  heights[middle] = max_height
  heights[middle + 1] = max_height
  expect gaps(heights, 1, max_span) == plain_gaps(heights, 1, max_span)

  rough = rough_heights(max_span + width, each(Roughness.extreme, Roughness.anything), 1)
  expect gaps(rough, 1, max_span)[0] == plain_gap(rough, 1, max_span)
}
