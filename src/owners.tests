import random
import ./plain_patches
import ./samples

test "a point's owner is the plain one, whichever points are wanted" (seed: u32) {
  var rng = random.new(seed)
  (rows, columns, walls) = (1 + rng.below(70), 1 + rng.below(70), 5 + rng.below(20))
  var some_points = PointSet.empty(rows, columns)
  floor = samples.floor_of(rows, columns, (row, column) => {
    if (row % walls == 3 or column % walls == 4) and rng.below(8) > 0 { return none }
    if rng.below(500) == 0 { some_points.add(row, column) }
    if rng.below(300) == 0 { 150 } else { 0 }
  })

  standard = samples.standard(3, 2, 10)
  check = survey.whole_floor(floor, standard)
  expected = plain_patches.owners(floor, check.failures(floor), standard.reach)
  for wanted in [floor.outline, some_points] {
    owners = Owners(floor, check, standard.reach, wanted)
    for point, owner in expected {
      (row, column) = (point / columns, point % columns)
      if owners.at(row, column) is some(found) {
        expect found == owner
      } else {
        expect owner == u32.max_value() or not wanted.has(row, column)
      }
    }
  }
}
