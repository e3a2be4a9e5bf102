// Reads the printed report back, and compares it with the floors that it's about.
import random
import ./model
import ./placement { Reach }
import ./samples { repair_of }

// `marks` has the plan's two characters for each square, row by row.
data Printed { lines: List<Text>, marks: List<Text>, repaired: Floor }

fn printed(
  site: samples.Site,
  depths: Depths,
  cell_size: Size,
  spacing: Length = 500,
  bag: BagSize? = none,
  bar: Length = 1000,  // which any site's bar spans, at 500 mm
  pin_step: Size? = none,
) -> Printed {
  (floor, standard) = (site.floor, site.standard)
  proposal = repair_of(floor, standard, depths, pin_step)
  text = full(floor, proposal, Request { spacing, bar, standard, depths, cell_size, bag })
  lines = text.lines().map(line => copy line)
  columns = floor.columns.ceil_div(cell_size)
  marks = lines[5..5 + floor.rows.ceil_div(cell_size)].flat_map(line => {
    List.filled_by(columns, at => line.last_bytes(2 * (columns - at))[..2].utf8_lossy())
  })

  Printed { lines, marks, repaired: proposal.floor.value }
}

// The points of each square of the plan, row by row.
fn squares_of(floor: Floor, cell_size: Size) -> List<List<Int>> {
  points = List.filled_by(floor.heights.size, point => point)
  points
    .group_by(point => (point / floor.columns / cell_size, point % floor.columns / cell_size))
    .values()
}

test "a report warns of just the floor that bars reach in fewer than two directions" (
  seed: u32,
  size: u8,
) {
  site = samples.random_site(seed)
  (floor, reach, cell_size) = (site.floor, site.standard.reach, 1 + Int(size) % 3)
  report = printed(site, Depths { grind: 50, fill: 150 }, cell_size)
  ways = model.directions_reaching(floor, reach.straight, reach.diagonal)
  one_way = ways.count(count => count == 1)
  unreached = floor.outline.count() - ways.count(count => count > 0)

  [.., above, verdict] = report.lines else panic("a report has many lines")
  expect verdict.ends_with(". Part of the floor is NOT FULLY CHECKED.") == (one_way + unreached > 0)
  expect report.lines.count(line => line.starts_with("One way")) == min(one_way, 1)
  if one_way > 0 {
    points = one_way.with_noun("point", "points")
    expect above == "One way   {points} that bars reach in only one direction"
  }

  for at, square in squares_of(floor, cell_size) {
    (mark, is_one_way) = (report.marks[at], square.any(point => ways[point] == 1))
    expect mark != (if is_one_way { " ." } else { " ?" })
    if mark != " ?" { continue }
    for point in square {
      expect report.repaired.heights[point] == floor.heights[point]
      expect ways[point] > 0 or not floor.has_floor_at(point / floor.columns, point % floor.columns)
    }
  }

  key_end = report.lines.find_where(line => line.ends_with("## no floor")) else panic("no key")
  expect (report.lines[key_end + 1] == "  ? bars reach in only one direction")
    == report.marks.has(" ?")
}

test "a plan warns against working whole squares just if they're over a point, and there's work" (
  seed: u32,
  size: u8,
  grind: u8,
  fill: u8,
  has_pins: Bool,
) {
  set_time_limit(120s)
  (site, cell_size) = (samples.random_site(seed), [1, 2, 3, 40][Int(size) % 4])
  pin_step: Size? = if has_pins { 1 } else { none }
  report = printed(site, Depths { grind, fill }, Size(cell_size), pin_step: pin_step)
  warning =
    "Don't work whole squares to their marks: it can make the floor worse. Work to pins (--pins)."

  // The work counts even if its square shows XX in place of a depth.
  is_due = cell_size > 1 and report.repaired != site.floor
  key_end = report.lines.find_last_where(line => {
    line.ends_with("## no floor") or line.starts_with("  ? bars")
  })

  expect report.lines.count(line => line == warning) == Int(is_due)
  if is_due {
    expect report.lines[(key_end else panic("no key")) + 1] == warning
  }
}

// The liters on the line that starts this way, in hundredths.
fn Printed.centiliters(self, label: Str) -> Int? {
  line = try @lines.first_where(line => line.starts_with(label))
  line[label.size..].trim().cut(' ').0.replace(",", "").replace(".", "").to_int()
}

test "the filler and the bags are enough for the exact heights, and for the marks" (
  seed: u32,
  size: u8,
  a: u16,
  bag: BagSize,
) {
  (site, cell_size, spacing) = (samples.random_site(seed), 1 + Int(size) % 4, Length(1 + Int(a)))
  report = printed(site, Depths { grind: 20, fill: 150 }, cell_size, spacing, bag)
  var exact = 0, to_marks = 0
  for at, square in squares_of(site.floor, cell_size) {
    raised = square.map(point => Int(report.repaired.heights[point] - site.floor.heights[point]))
    fills = raised.filter(depth => depth > 0)
    millimeters = (fills.max() else 0).ceil_div(10)
    if report.marks[at].strip_prefix("+")?.to_int() is some(shown) { expect shown == millimeters }
    (exact, to_marks) = (exact + fills.sum(), to_marks + fills.size * millimeters * 10)
  }

  expect (report.centiliters("Filler") else 0) == (exact * spacing * spacing).ceil_div(100_000)
  expect report.centiliters("To marks")
    == if exact == 0 { none } else { (to_marks * spacing * spacing).ceil_div(100_000) }

  // A floor that fails has a recheck, and its bags are the fewest that are enough for both.
  count = (max(exact, to_marks) * spacing * spacing).ceil_div(bag.units * 1_000_000)
  line = "Bags      {count.with_commas()} to buy, of {bag.units / 10}.{bag.units % 10} L each"
  recheck = report.lines.find_where(text => text.starts_with("Recheck"))
  expect report.lines.count(text => text.contains("Bags")) == Int(recheck is not none)
  if recheck is some(at) { expect report.lines[at - 1] == line }
}

// The whole millimeters between the ends of the longest bar that goes by steps this far down and
// across, and is no longer than `bar`.
fn spanned(bar: Length, down: Int, across: Int) -> Int {
  var steps = 0, millimeters = bar
  while ((steps + 1) * down).pow(2) + ((steps + 1) * across).pow(2) <= bar * bar { steps += 1 }
  while millimeters.pow(2) > (steps * down).pow(2) + (steps * across).pow(2) { millimeters -= 1 }
  millimeters
}

test "any verdict comes with a warning just if the bar spans under 95% of its length" (seed: u32) {
  var rng = random.new(seed)
  spacing = Length(1 + rng.below([9, 900][rng.below(2)]))
  bar = Length(3 * spacing + rng.below(1 + rng.below(20 * spacing)))
  site = samples.random_site(seed)
  standard = Standard { ..site.standard, reach: Reach.of(bar, spacing) else panic("it's in range") }
  depths = Depths { grind: 20, fill: 50 }
  lines = printed(samples.Site { ..site, standard }, depths, 1, spacing, bar: bar).lines

  (straight, diagonal) = (spanned(bar, 0, spacing), spanned(bar, spacing, spacing))
  is_short = 100 * straight < 95 * bar or 100 * diagonal < 95 * bar
  expect lines[lines.size - 1].ends_with(". A full-length bar may find WIDER GAPS.") == is_short
  expect lines.count(line => line.starts_with("Short bar")) == Int(is_short)
  if is_short {
    next = lines.find_where(line => line.cut(' ').0 is "Unchecked" | "One" | "Verdict")
    expect lines[(next else panic("no verdict")) - 1]
      == "Short bar spans {straight} mm along rows and columns, and {diagonal} mm on a diagonal"
  }
}
