// The words that the command prints.
import ./bar { Profile, Rest }
import ./floor { Floor }
import ./patches { Patch, Tally }
import ./placement { Placement }
import ./repair { Depths, Repair }
import ./survey { Failure, Standard, Survey }
import ./units { Length, millimeters }
import ./work { Amount, Work }

fn point_text(placement: Placement, steps: Int) -> Text {
  (row, column) = placement.after(steps)
  "{row + 1},{column + 1}"
}

fn gap_text(gap: Size) -> Text { "{gap} ({millimeters(gap)})" }

// Shows one placement's arithmetic, so that it can be checked by hand.
pub fn working(placement: Placement, profile: Profile, rest: Rest) -> Text {
  (left, right, deepest) = (profile[rest.left], profile[rest.right], profile[rest.deepest])
  """
    Bar         {placement}, to {point_text(placement, profile.size - 1)}
    Heights     {profile.map(height => "{height}").join(" ")}
    Rests on    {point_text(placement, rest.left)} and {point_text(placement, rest.right)}
    Widest at   {point_text(placement, rest.deepest)}
    Working     {left} + ({right} - {left}) * {rest.deepest - rest.left} / {rest.right - rest.left} - {deepest}, rounded up
    Gap         {gap_text(rest.gap)}

    """
}

pub fn heading(floor: Floor, spacing: Length, bar: Length, standard: Standard) -> Text {
  """
    Floor     {floor.rows.with_noun("row", "rows")} by {floor.columns.with_noun("column", "columns")}, {spacing} mm apart
    Bar       {bar} mm, over {standard.reach.straight + 1} points, or {standard.reach.diagonal + 1} on a diagonal
    Passes    a gap of up to {gap_text(standard.tolerance)}

    """
}

pub fn summary(survey: Survey) -> Text {
  counts = "{survey.failures.size.with_commas()} of {survey.placements.with_commas()}"
  "{counts} placements fail, and the widest gap is {gap_text(survey.widest_gap)}"
}

// A line for each failure, whose position `--at` accepts.
pub fn failure_line(label: Str, failure: Failure, floor: Floor) -> Text {
  "{label} {failure.placement(floor)} gap {failure.gap}\n"
}

fn liters(amount: Amount, spacing: Length) -> Text {
  centiliters = amount.centiliters(spacing)
  "{(centiliters / 100).with_commas()}.{(centiliters % 100).zero_pad(2)} L"
}

fn amount_text(amount: Amount) -> Text {
  if amount.points == 0 { return "nothing" }
  "{amount.points.with_noun("point", "points")}, up to {millimeters(amount.deepest)} deep"
}

pub fn repair_summary(repair: Repair, work: Work, depths: Depths, spacing: Length) -> Text {
  verdict = if repair.is_sufficient() {
    "The floor FAILS as it is. This repair is SUFFICIENT."
  } else {
    "The floor FAILS as it is, and STILL FAILS after this repair. No passing one was found."
  }

  """
    Grind     {amount_text(work.grind)} ({millimeters(depths.grind)} allowed)
    Fill      {amount_text(work.fill)} ({millimeters(depths.fill)} allowed)
    Filler    {liters(work.fill, spacing)}, with nothing added for waste
    Recheck   {summary(repair.recheck)}
    Verdict   {verdict}

    """
}

pub const pass_verdict = "Verdict   The floor PASSES, and needs no filler.\n"

fn tally_text(tally: Tally, floor: Floor) -> Text {
  worst = tally.worst else return "none"
  "{tally.count.with_commas()}, the worst at {worst.placement(floor)} with gap {gap_text(Size(worst.gap))}"
}

pub fn patch_text(number: Int, patch: Patch, floor: Floor, spacing: Length) -> Text {
  filler = if patch.work.fill.points == 0 { "" } else { ", {liters(patch.work.fill, spacing)}" }
  """
    Patch {number}: rows {patch.top + 1} to {patch.bottom + 1}, columns {patch.left + 1} to {patch.right + 1}
      Failures  {tally_text(patch.before, floor)}
      Grind     {amount_text(patch.work.grind)}
      Fill      {amount_text(patch.work.fill)}{filler}
      Remaining {tally_text(patch.after, floor)}

    """
}
