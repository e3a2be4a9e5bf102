import random
import ./units { max_height, max_span }

// With few levels, ties are common, and so are gaps that are whole numbers. The larger scales
// straddle the limit of what F32s are trusted with.
fn any_lines(steps: Size, seed: u32) -> List<Height> {
  var rng = random.new(seed), heights = List<Height>()
  (levels, scale) = ([2, 3, 81, 2001][rng.below(4)], 1 << rng.below(rng.below(18) + 1))
  (level, slope) = (rng.below(2001) - 1000, (rng.below(3) - 1) * (1 << rng.below(11)))
  (bend, jump) = (rng.below(3) * rng.below(4) - 2, rng.below(2) * (1 << rng.below(17)))
  for step in 0..steps {
    shape = level + slope * step + bend * (step - steps / 2).pow(2) + jump * Int(step > 0)
    for _ in 0..width {
      heights.push(Height((shape + rng.below(levels) * scale).clamp(-max_height, max_height)))
    }
  }

  heights
}

test "every lane of a sweep agrees with the plain check" (seed: u32, a: u8, b: u8) {
  (span, count) = (2 + Int(a) % 44, Int(b) % 30)
  var rng = random.new(seed)
  fits =
    List.filled_by(count, _ => if rng.below(4) == 0 { u16(rng.below(1 << 16)) } else { 0xffff })
  heights = any_lines(count + span, seed)
  expect gaps(heights, span, fits) == plain_gaps(heights, span, fits)
}

test "long bars agree with the plain check, whether or not they're swept" (
  seed: u32,
  a: u8,
  b: u8,
) {
  (span, count) = (60 + Int(a), 1 + Int(b) % 12)
  (heights, fits) = (any_lines(count + span, seed), List.filled(count, u16(0x8001)))
  expect gaps(heights, span, fits) == plain_gaps(heights, span, fits)
}

test "under the longest bar, the least part of a unit counts as a whole one" {
  set_time_limit(120s)

  // The first position has a raised end, which lifts it 1/4000 over a pit of 30.
  count = max_span / 32
  var heights = List.filled((count + max_span) * width, Height(0))
  (heights[width], heights[max_span * width]) = (-30, 1)
  var fits = List.filled(count, u16(0))
  (fits[0], fits[1]) = (1, 1)
  found = gaps(heights, max_span, fits)
  expect found[0][0] == 31 and found == plain_gaps(heights, max_span, fits)
}

fn agrees_on_a_steep_slope(seed: u32) -> Bool {
  var rng = random.new(seed)
  (span, count, rise) = (300 + rng.below(100), 14, 400_000 + rng.below(50_000))
  heights = List.filled_by((count + span) * width, at => {
    Height(at / width * rise / 1000 + rng.below(30) - max_height)
  })

  fits = List.filled(count, u16(1))
  gaps(heights, span, fits) == plain_gaps(heights, span, fits)
}

test "a long bar on a steep slope isn't left to the rounding of F32s" (seed: u32) {
  expect agrees_on_a_steep_slope(seed)
}

// F32s alone make 31 of this gap of 30.
expect agrees_on_a_steep_slope(1_262_087_652)
