import ./depths { Depths }
import ./samples { repair_of }
import ./scan_file

// The plan's grid, without its key.
fn drawn(scan: Str, depths: Depths, cell_size: Size) -> List<Text> {
  (floor, standard) = (scan_file.parse(scan), samples.standard(2, 2, 0))
  proposal = repair_of(floor, standard, depths)
  plan = Plan(floor, proposal, standard, Coverage.of(floor, standard.reach), cell_size)
  plan.draw(100).cut_text("\n\n").0.lines().map(line => copy line)
}

test "a depth is rounded up to whole millimeters" {
  expect [1, 10, 11, 90, 91].map(tenths => depth_mark("+", tenths))
    == ["+1", "+1", "+2", "+9", "++"]
}

test "work, walls and points that no bar reaches are marked" {
  expect drawn("0 -25 0 x 7 7", Depths { grind: 0, fill: 25 }, 1)
    == ["   1         6", "1  ?+3 ?##????"]
  expect drawn("0 120 0", Depths { grind: 120, fill: 0 }, 1) == ["   1", "1  ?-- ?"]
}

test "what still fails is marked over the work" {
  expect drawn("0 -25 0", Depths { grind: 0, fill: 5 }, 1) == ["   1", "1  ?XX ?"]
  expect drawn("0 -25 0 x 0 -5 0", Depths { grind: 0, fill: 5 }, 4) == ["   1", "1 XX+1"]
  expect drawn("0 -25 0 x 0 -5 0", Depths { grind: 0, fill: 5 }, 7) == ["   1", "1 XX"]
}

test "a larger cell doesn't lose work beside a wall, or at a ragged edge" {
  scan = "x x x x x\nx x x x 0\nx x x x -9\nx x x x 0\nx x x x x"
  expect drawn(scan, Depths { grind: 0, fill: 9 }, 2)
    == ["   1", "1 #### ?", "3 ####+1", "5 ######"]
}
