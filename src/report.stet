// The words that the command prints.
import parallel
import ./band { Area }
import ./bar { Profile, Rest }
import ./depths { Depths }
import ./floor { Floor }
import ./layout { Coverage }
import ./patches { Patch }
import ./pin_table { Tables }
import ./pins { Pins }
import ./placement { Placement }
import ./plan { Plan }
import ./repair { Repair, Verdict }
import ./survey { Failure, Standard, Survey }
import ./tally { Tally }
import ./units { BagSize, Length, millimeters }
import ./work { Amount, Work }

fn point_text(placement: Placement, steps: Int) -> Text {
  (row, column) = placement.after(steps)
  "{row + 1},{column + 1}"
}

fn gap_text(gap: Size) -> Text { "{gap} ({millimeters(gap)})" }

// Shows one placement's arithmetic, so that it can be checked by hand.
pub fn working(placement: Placement, profile: Profile, rest: Rest) -> Text {
  (left, right, deepest) = (profile[rest.left], profile[rest.right], profile[rest.deepest])
  """
    Bar         {placement}, to {point_text(placement, profile.size - 1)}
    Heights     {profile.map(height => "{height}").join(" ")}
    Rests on    {point_text(placement, rest.left)} and {point_text(placement, rest.right)}
    Widest at   {point_text(placement, rest.deepest)}
    Working     {left} + ({right} - {left}) * {rest.deepest - rest.left} / {rest.right - rest.left} - {deepest}, rounded up
    Gap         {gap_text(rest.gap)}

    """
}

fn summary(check: Survey) -> Text {
  counts = "{check.failure_count.with_commas()} of {check.placements.with_commas()}"
  "{counts} placements fail, and the widest gap is {gap_text(check.widest_gap)}"
}

fn liters(amount: Amount, spacing: Length) -> Text {
  centiliters = amount.centiliters(spacing)
  "{(centiliters / 100).with_commas()}.{(centiliters % 100).zero_pad(2)} L"
}

fn points_text(count: Size) -> Text { count.with_noun("point", "points") }

fn amount_text(amount: Amount) -> Text {
  if amount.points == 0 { return "nothing" }
  "{points_text(amount.points)}, up to {millimeters(amount.deepest)} deep"
}

fn tally_text(tally: Tally, floor: Floor, standard: ProofOnly<Standard>) -> Text {
  proved require tally.is_true(floor, standard)

  worst = tally.worst else return "none"
  "{tally.count.with_commas()}, the worst at {worst.placement(floor)} with gap {gap_text(Size(worst.gap))}"
}

fn patch_text(place: Int, patch: Patch, scanned: Floor, repaired: Floor, request: Request) -> Text {
  proved require patch.before.is_true(scanned, request.standard)
  proved require patch.after.is_true(repaired, request.standard)

  // Nobody is given work in a patch that still fails.
  require patch.after.count == 0 or patch.work == Work {}

  standard: ProofOnly<Standard> = proof_only(request.standard)
  Area { top, bottom, left, right } = patch.area
  filler = if patch.work.fill.total == 0 {
    ""
  } else {
    ", {liters(patch.work.fill, request.spacing)}"
  }

  """
    Patch {place}: rows {top + 1} to {bottom}, columns {left + 1} to {right}
      Failures  {tally_text(patch.before, scanned, standard)}
      Grind     {amount_text(patch.work.grind)}
      Fill      {amount_text(patch.work.fill)}{filler}
      Remaining {tally_text(patch.after, repaired, standard)}

    """
}

// What the user asked for. `cell_size` is the number of points along the side of a plan's mark.
pub data Request {
  spacing: Length,
  bar: Length,
  standard: Standard,
  depths: Depths,
  cell_size: Size,
  bag: BagSize? = none,
} where cell_size > 0

fn heading(floor: Floor, request: Request) -> Text {
  reach = request.standard.reach
  size = "{floor.rows.with_noun("row", "rows")} by {floor.columns.with_noun("column", "columns")}"
  """
    Floor     {size}, {request.spacing} mm apart
    Bar       {request.bar} mm, over {reach.straight + 1} points, or {reach.diagonal + 1} on a diagonal
    Passes    a gap of up to {gap_text(request.standard.tolerance)}

    """
}

// Each patch, with the table of its pins if it has any.
fn patches_text(scanned: Floor, repair: Repair, request: Request) -> Text {
  proved require repair.is_true(scanned, request.standard)

  reach = request.standard.reach
  owners = patches.owners_for(scanned, repair, reach)
  tables = if repair.pins is some(pins) { Tables(pins, scanned, owners) } else { none }
  var text = ""
  for index, patch in patches.group(scanned, repair, owners, reach) {
    text.add(patch_text(index + 1, patch, scanned, repair.floor, request))
    if tables is some(pin_tables) { text.add(pin_tables.text_for(patch, request.spacing)) }
    text.push('\n')
  }

  text
}

fn work_lines(scanned: Floor, repaired: Floor, request: Request) -> Text {
  // The liters are for all that the repair raises, on squares of the scan's spacing.
  claim before liters(amount, spacing) {
    amount.total == work.fill_before(scanned, repaired, scanned.heights.size)
      and spacing == request.spacing
  }

  total = work.between(scanned, repaired)
  """
    Grind     {amount_text(total.grind)} ({millimeters(request.depths.grind)} allowed)
    Fill      {amount_text(total.fill)} ({millimeters(request.depths.fill)} allowed)
    Filler    {liters(total.fill, request.spacing)}, with nothing added for waste

    """
}

fn marks_line(to_marks: Amount, spacing: Length) -> Text {
  claim before liters(amount, side) { amount == to_marks and side == spacing }

  "To marks  {liters(to_marks, spacing)}, if filled to the plan's marks\n"
}

fn bags_line(amount: Amount, spacing: Length, bag: BagSize) -> Text {
  "Bags      {amount.bags(spacing, bag).with_commas()} to buy, of {bag} L each\n"
}

fn pins_line(pins: Pins, spacing: Length) -> Text {
  "Pins      {pins.count_to_set().with_commas()} to set, {pins.grid.step * spacing} mm apart\n"
}

// The lines that follow the check's, for a floor that fails it.
fn repair_totals(plan: Plan, scanned: Floor, repair: Repair, request: Request) -> Text {
  proved require repair.is_true(scanned, request.standard)
  proved require plan.allows(repair.floor, scanned, repair.floor)
  claim before work_lines(from, to, asked) {
    from == scanned and to == repair.floor.value and asked == request
  }

  // The liters are enough for any filling that keeps to the plan.
  claim before marks_line(amount, spacing) {
    spacing == request.spacing and every poured: Floor {
      if plan.allows(poured, scanned, repair.floor) {
        work.fill_before(scanned, poured, scanned.heights.size) <= amount.total
      }
    }
  }

  // So are the bags, and for the exact heights too.
  claim before Amount.bags(amount, spacing, bag) {
    spacing == request.spacing
      and bag == request.bag
      and work.fill_before(scanned, repair.floor, scanned.heights.size) <= amount.total
      and every poured: Floor {
        if plan.allows(poured, scanned, repair.floor) {
          work.fill_before(scanned, poured, scanned.heights.size) <= amount.total
        }
      }
  }

  var text = work_lines(scanned, repair.floor, request)
  to_marks = Amount { total: plan.fill_to_marks(scanned, repair.floor) }
  if to_marks.total > 0 { text.add(marks_line(to_marks, request.spacing)) }
  if request.bag is some(bag) { text.add(bags_line(to_marks, request.spacing, bag)) }
  if repair.pins is some(pins) { text.add(pins_line(pins, request.spacing)) }
  text + "Recheck   {summary(repair.recheck)}\n"
}

// The bar is laid over whole steps of the scan, which may come to less than its length.
const min_span_percent = 95

// The ways in which the check fell short of a real bar's. The spans are in millimeters, and the
// counts are of points.
data Shortfalls {
  straight: Size,
  diagonal: Size,
  is_bar_short: Bool,
  unreached: Size,
  one_way: Size,
}

fn Shortfalls.new(coverage: Coverage, request: Request) -> Shortfalls {
  straight = request.standard.reach.length(:right, request.spacing)
  diagonal = request.standard.reach.length(:down_right, request.spacing)
  Shortfalls {
    straight,
    diagonal,
    is_bar_short: 100 * min(straight, diagonal) < min_span_percent * request.bar,
    unreached: coverage.unreached.count(),
    one_way: coverage.one_way.count(),
  }
}

fn Shortfalls.lines(self) -> Text {
  var text = ""
  if @is_bar_short {
    text.add("Short bar spans {@straight} mm along rows and columns, ")
    text.add("and {@diagonal} mm on a diagonal\n")
  }

  if @unreached > 0 {
    text.add("Unchecked {points_text(@unreached)} that no bar reaches\n")
  }

  if @one_way > 0 {
    text.add("One way   {points_text(@one_way)} that bars reach in only one direction\n")
  }

  text
}

table verdict_text(verdict: Verdict) -> Str {
  :passes       => "The floor PASSES as it is."
  :sufficient   => "The floor FAILS as it is. This repair is SUFFICIENT."
  :insufficient => "The floor FAILS, and STILL FAILS after this repair. No passing one was found."
}

fn verdict_line(verdict: Verdict, shortfalls: Shortfalls) -> Text {
  var text = "Verdict   {verdict_text(verdict)}"
  if shortfalls.unreached > 0 or shortfalls.one_way > 0 {
    text.add(" Part of the floor is NOT FULLY CHECKED.")
  }

  if shortfalls.is_bar_short { text.add(" A full-length bar may find WIDER GAPS.") }
  text + "\n"
}

// The plan, the patches, the totals and the verdict.
pub fn full(scanned: Floor, repair: Repair, request: Request) -> Text {
  proved require repair.is_true(scanned, request.standard)

  coverage = Coverage.of(scanned, request.standard.reach)
  plan = Plan(scanned, repair, request.standard, coverage, request.cell_size)
  var text = "{heading(scanned, request)}\n{plan.draw(request.spacing)}"
  text.add("{plan.cautions(request.depths)}\n")
  check_line = "Check     {summary(repair.check)}\n"
  if repair.check.passes() {
    text.add(check_line)
  } else {
    (patch_list, totals) = parallel.both_complete(
      () => patches_text(scanned, repair, request),
      () => repair_totals(plan, scanned, repair, request),
    )

    text.add("{patch_list}{check_line}{totals}")
  }

  shortfalls = Shortfalls(coverage, request)
  text + shortfalls.lines() + verdict_line(repair.verdict(), shortfalls)
}

fn failure_line(word: Str, failure: Failure, floor: Floor, standard: ProofOnly<Standard>) -> Text {
  proved require failure.is_true(floor, standard)

  "{word} {failure.placement(floor)} gap {failure.gap}\n"
}

// A line for each failure before and after the repair, with a position that `--at` accepts.
pub fn failure_list(scanned: Floor, repair: Repair, standard: Standard) -> Text {
  proved require repair.is_true(scanned, standard)

  var text = ""
  for failure in repair.check.failures(scanned) {
    text.add(failure_line("fails", failure, scanned, proof_only(standard)))
  }

  for failure in repair.recheck.failures(repair.floor) {
    text.add(failure_line("remains", failure, repair.floor, proof_only(standard)))
  }

  text
}
