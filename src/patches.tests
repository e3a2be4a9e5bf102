import random
import ./depths { Depths }
import ./plain_patches
import ./samples { floor_of, repair_of }
import ./scan_file
import ./units { Depth }

fn patches_of(floor: Floor, repair: Repair, reach: Reach) -> List<Patch> {
  group(floor, repair, owners_for(floor, repair, reach), reach)
}

fn patches_with_pits(first_column: Int, second_column: Int) -> List<Patch> {
  floor = floor_of(9, 30, (row, column) => {
    if row != 4 {
      0
    } else if column == first_column {
      -40
    } else if column == second_column {
      -90
    } else {
      0
    }
  })

  standard = samples.standard(3, 2, 30)
  patches_of(floor, repair_of(floor, standard, Depths { grind: 0, fill: 20 }), standard.reach)
}

test "pits that are far apart are separate patches, each with its own recheck" {
  [deep, shallow] = patches_with_pits(5, 22) else panic("expected two patches")
  expect shallow.area == Area { top: 2, bottom: 6, left: 3, right: 7 }
  expect shallow.before.count == 14 and shallow.before.worst?.gap == 40
  expect shallow.after == Tally {} and shallow.work.fill.points == 1
  expect deep.before.worst?.gap == 90 and deep.after.count > 0
}

test "pits are one patch only if they're close" {
  expect patches_with_pits(5, 6).size == 1
  expect patches_with_pits(5, 11).size == 2
}

test "a patch doesn't reach through a wall" {
  floor = scan_file.parse("0 0 -40 0 0\nx x x x x\n0 0 -50 0 0")
  standard = samples.standard(4, 2, 30)
  proposal = repair_of(floor, standard, Depths { grind: 0, fill: 50 })
  expect patches_of(floor, proposal, standard.reach).size == 2
}

test "a patch doesn't reach through a slanting wall" {
  floor = scan_file.parse("0 -40 0 x x x\nx x x 0 -50 0")
  standard = samples.standard(2, 2, 30)
  proposal = repair_of(floor, standard, Depths { grind: 0, fill: 50 })
  expect patches_of(floor, proposal, standard.reach).size == 2
}

test "each room with a failure has patches of its own" (seed: u32) {
  var rng = random.new(seed)
  (floor, rooms) = samples.random_rooms(seed, (_, _, _) => if rng.below(40) == 0 { 150 } else { 0 })
  standard = samples.standard(3, 2, 10)
  proposal = repair_of(floor, standard, Depths { grind: 0, fill: 150 })
  (patches, failures) =
    (patches_of(floor, proposal, standard.reach), proposal.check.failures(floor))
  for room in Set.of(rooms.filter_map(room => room)) {
    own = patches.filter(patch => patch.before.worst is some(worst) and rooms[worst.start] == room)
    expect own.sum(patch => patch.before.count) == failures.count(bar => rooms[bar.start] == room)
  }

  expect patches == plain_patches.group(floor, proposal, standard.reach)
}

test "the patches account for every failure and all of the work" (seed: u32, grind: u8, fill: u8) {
  samples.Site { floor, standard } = samples.random_site(seed)
  proposal = repair_of(floor, standard, Depths { grind, fill })
  patches = patches_of(floor, proposal, standard.reach)
  expect patches.all(patch => patch.before.count > 0)
  expect patches.sum(patch => patch.before.count) == proposal.check.failure_count
  expect patches.sum(patch => patch.after.count) == proposal.recheck.failure_count

  whole = work.between(floor, proposal.floor)
  expect patches.sum(patch => patch.work.fill.total) == whole.fill.total
  expect patches.sum(patch => patch.work.grind.total) == whole.grind.total
}

test "the patches are the plain ones" (seed: u32, grind: u8, fill: u8) {
  set_time_limit(120s)
  samples.Site { floor, standard } = samples.varied_site(seed)
  proposal = repair_of(floor, standard, Depths { grind, fill })
  expect patches_of(floor, proposal, standard.reach)
    == plain_patches.group(floor, proposal, standard.reach)
}

test "the patches are the plain ones where a repair feathers far out among walls" (seed: u32) {
  var rng = random.new(seed)
  (rows, columns, walls) = (10 + rng.below(30), 50 + rng.below(30), 5 + rng.below(20))
  floor = floor_of(rows, columns, (row, column) => {
    is_wall = (row % walls == 3 or column % walls == 4) and rng.below(4) > 0
    if is_wall { none } else if rng.below(300) == 0 { 150 } else { 0 }
  })

  standard = samples.standard(3, 2, 10)
  proposal = repair_of(floor, standard, Depths { grind: 0, fill: Depth(rng.below(200)) })
  expect patches_of(floor, proposal, standard.reach)
    == plain_patches.group(floor, proposal, standard.reach)
}

test "a wide hollow is one patch, though its worst bar is off center" {
  floor = floor_of(1, 40, (_, column) => if 18 <= column <= 21 { -60 } else { 0 })
  standard = samples.standard(8, 5, 30)
  proposal = repair_of(floor, standard, Depths { grind: 50, fill: 150 })
  expect patches_of(floor, proposal, standard.reach).size == 1
}
