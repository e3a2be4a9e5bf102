import random
import ./model
import ./pin_model
import ./plain_patches
import ./plain_repair
import ./samples { blemished, floor_of, repair_of }
import ./units { Depth, max_depth, max_height }

const usual = samples.standard(8, 5, 30)
const usual_depths = Depths { grind: 50, fill: 150 }

test "a repair stays within the depths, and its verdict is the model's" (
  seed: u32,
  grind: u8,
  fill: u8,
) {
  samples.Site { floor, standard } = samples.random_site(seed)
  repair = repair_of(floor, standard, Depths { grind, fill })
  expect repair.floor.outline == floor.outline
  for point, height in repair.floor.heights {
    expect -Int(grind) <= height - floor.heights[point] <= fill
    if not floor.has_floor_at(point / floor.columns, point % floor.columns) { expect height == 0 }
  }

  measured = model.measure_all(repair.floor, standard.reach.straight, standard.reach.diagonal)
  expect (repair.verdict() != :insufficient) == measured.all(each => each.gap <= standard.tolerance)
  expect repair.recheck.placements == measured.size
}

test "a repair gives the plain repair's floor" (seed: u32, grind: u8, fill: u8) {
  samples.Site { floor, standard } = samples.random_site(seed)
  expect repair_of(floor, standard, Depths { grind, fill }).floor.value
    == plain_repair.repaired(Task { scanned: floor, standard, depths: Depths { grind, fill } })
}

// By the model's gaps and the plain patches.
fn expect_no_harm(floor: Floor, standard: Standard, repair: Repair) {
  reach = standard.reach
  after = model.measure_all(repair.floor, reach.straight, reach.diagonal)
  for at, before in model.measure_all(floor, reach.straight, reach.diagonal) {
    expect before.gap > standard.tolerance or after[at].gap <= standard.tolerance
  }

  for patch in plain_patches.group(floor, repair, reach) {
    expect patch.after.count == 0 or patch.work.grind.points + patch.work.fill.points == 0
  }
}

test "no placement that passed fails, and no patch that fails has work" (
  seed: u32,
  grind: u8,
  fill: u8,
) {
  samples.Site { floor, standard } = samples.random_site(seed)
  expect_no_harm(floor, standard, repair_of(floor, standard, Depths {
    grind: grind % 40,
    fill: fill % 80,
  }))
}

test "a repair that feathers far out among walls does no harm, and is the plain one" (
  seed: u32,
  fill: u8,
) {
  var rng = random.new(seed)
  (floor, _) = samples.random_rooms(seed, (_, _, _) => {
    if rng.below(150) == 0 { rng.below(300) - 100 } else { 0 }
  })

  standard = samples.standard(3, 2, 10)
  repair = repair_of(floor, standard, Depths { grind: 0, fill })
  expect_no_harm(floor, standard, repair)
  expect repair.floor.value
    == plain_repair.repaired(Task { scanned: floor, standard, depths: Depths { grind: 0, fill } })
}

test "a flaw is mended just as if the stone across the room weren't there" (seed: u32) {
  var rng = random.new(seed)
  stone = (1 + rng.below(7)) * 26 + 2 + rng.below(3)
  flaw = (1 + rng.below(7), 17 + rng.below(6))
  (stone_height, flaw_height) = ([300, -400, 9000][rng.below(3)], rng.below(141) - 70)
  clean = floor_of(9, 26, (row, column) => if (row, column) == flaw { flaw_height } else { 0 })
  var stony = copy clean
  stony.heights[stone] = i32(stone_height)

  standard = samples.standard(4, 2, 30)
  alone = repair_of(clean, standard, usual_depths)
  expect alone.verdict() != :insufficient

  var expected = copy alone.floor.heights
  expected[stone] = i32(stone_height)
  expect repair_of(stony, standard, usual_depths).floor.heights == expected
}

test "a floor that passes is left alone" {
  repair = repair_of(blemished(-30, 2), usual, usual_depths)
  expect repair.verdict() == :passes and repair.floor.value == blemished(-30, 2)
}

test "a lone spike is ground and a lone pit is filled, and nothing else is touched" {
  floor = blemished(each(50, -80), 1)
  repair = repair_of(floor, usual, usual_depths)
  expect repair.verdict() == :sufficient
  for point, height in floor.heights {
    expect (repair.floor.heights[point] == height) == (point != 10 * 21 + 10)
  }
}

test "humps and dips are repaired, even by only grinding or only filling" {
  (grind, fill) = each((50, 150), (0, 150), (100, 0))
  expect repair_of(blemished(each(70, -70), 3), usual, Depths {
    grind: Depth(grind),
    fill: Depth(fill),
  }).verdict() == :sufficient
}

test "a pit that's deeper than the depths can mend isn't called repaired" {
  expect repair_of(blemished(-231, 1), usual, usual_depths).verdict() == :insufficient
}

test "a repair stays inside the range that a scan can hold" {
  edge = each(max_height, -max_height)
  floor = floor_of(1, 9, (_, column) => if column < 5 { edge } else { edge - edge / 1000 * column })
  expect repair_of(floor, usual, Depths { grind: max_depth, fill: max_depth }).verdict()
    == :sufficient
}

test "the deepest work that can be allowed is done in full, and no more" {
  floor = floor_of(3, 40, (row, column) => (row + column) % 2 * 50_000)
  (grind, fill) = (each(0, max_depth), each(1, max_depth))
  depths = Depths { grind: Depth(grind), fill: Depth(fill) }
  task = Task { scanned: floor, standard: usual, depths }

  // This floor is hopeless, so only the search's own answer has any work.
  runs = survey.whole_floor(floor, usual).runs_without_gaps()
  heights = search_once(task, none, Layout.of(floor, usual.reach), runs).0.heights
  raised = List.filled_by(heights.size, point => Int(heights[point] - floor.heights[point]))
  expect raised.min() == -grind and raised.max() == fill
}

// The search is likeliest to go astray at a tall step, under a fine tolerance.
test "a step that the default depths mend is still mended when more is allowed" (seed: u32) {
  set_time_limit(120s)
  var rng = random.new(seed)
  (from, length, height) = (rng.below(12), 2 + rng.below(8), 100 + rng.below(100))
  floor = floor_of(1, 18, (_, column) => if from <= column < from + length { height } else { 0 })
  standard = samples.standard(4 + rng.below(5), 2, 5)
  (grind, fill) = [(0, 300), (50, 1000), (200, 200), (1000, 150)][rng.below(4)]
  depths = Depths { grind: Depth(grind), fill: Depth(fill) }
  less = Depths { grind: Depth(min(grind, 50)), fill: Depth(min(fill, 150)) }
  for pin_step in [none, some(Size(1))] {
    if repair_of(floor, standard, less, pin_step).verdict() != :sufficient { continue }
    expect repair_of(floor, standard, depths, pin_step).verdict() == :sufficient
  }

  expect repair_of(floor, standard, depths).floor.value
    == plain_repair.repaired(Task { scanned: floor, standard, depths })
  expect_sound_pins(floor, standard, depths, 1)
}

// By the models' floor and gaps, and the plain patches.
fn expect_sound_pins(floor: Floor, standard: Standard, depths: Depths, step: Size) {
  repair = repair_of(floor, standard, depths, step)
  expect (repair.pins is none) == (repair.verdict() == :passes)
  pins = (repair.pins else return).depths.map(depth => Int(depth))
  weights = pin_model.weights(floor, step)
  expect repair.floor.value == pin_model.feathered(floor, weights, pins)
  expect_no_harm(floor, standard, repair)

  measured = model.measure_all(repair.floor, standard.reach.straight, standard.reach.diagonal)
  passing = measured.filter(bar => bar.gap <= standard.tolerance)
  expect (repair.verdict() == :sufficient) == (passing.size == measured.size)
  for pin, depth in pins {
    if depth == 0 { continue }
    expect -depths.grind <= 10 * depth <= depths.fill
    var less = copy pins
    less[pin] -= depth.sign()
    heights = pin_model.feathered(floor, weights, less).heights
    expect passing.any(bar => {
      bar.points.any(point => heights[point] != repair.floor.heights[point])
        and model.gap(bar.points.map(point => Int(heights[point]))) > standard.tolerance
    })
  }
}

test "pins give the floor, do no harm and have no needless depth" (seed: u32, grind: u8, fill: u8) {
  set_time_limit(120s)
  samples.Site { floor, standard } = samples.random_site(seed)
  expect_sound_pins(floor, standard, Depths { grind, fill }, 1 + Int(seed) % 3)
}

test "among walls, pins give the floor, do no harm and have no needless depth" (
  seed: u32,
  grind: u8,
  fill: u8,
) {
  set_time_limit(120s)
  var rng = random.new(seed)
  (floor, _) = samples.random_rooms(seed, (room, _, _) => {
    100 * room + if rng.below(80) == 0 { rng.below(91) - 45 } else { 0 }
  })

  expect_sound_pins(floor, samples.standard(4, 2, 30), Depths { grind, fill }, 1 + rng.below(4))
}
