// The words that the command prints.
import ./bar { Profile, Rest }
import ./floor { Floor }
import ./placement { Placement }
import ./survey { Failure, Standard, Survey }
import ./units { Length, millimeters }

fn point_text(placement: Placement, steps: Int) -> Text {
  (row, column) = placement.after(steps)
  "{row + 1},{column + 1}"
}

fn gap_text(gap: Size) -> Text { "{gap} ({millimeters(gap)})" }

// Shows one placement's arithmetic, so that it can be checked by hand.
pub fn working(placement: Placement, profile: Profile, rest: Rest) -> Text {
  (left, right, deepest) = (profile[rest.left], profile[rest.right], profile[rest.deepest])
  """
    Bar         {placement}, to {point_text(placement, profile.size - 1)}
    Heights     {profile.map(height => "{height}").join(" ")}
    Rests on    {point_text(placement, rest.left)} and {point_text(placement, rest.right)}
    Widest at   {point_text(placement, rest.deepest)}
    Working     {left} + ({right} - {left}) * {rest.deepest - rest.left} / {rest.right - rest.left} - {deepest}, rounded up
    Gap         {gap_text(rest.gap)}

    """
}

pub fn heading(floor: Floor, spacing: Length, bar: Length, standard: Standard) -> Text {
  """
    Floor     {floor.rows.with_noun("row", "rows")} by {floor.columns.with_noun("column", "columns")}, {spacing} mm apart
    Bar       {bar} mm, over {standard.reach.straight + 1} points, or {standard.reach.diagonal + 1} on a diagonal
    Passes    a gap of up to {gap_text(standard.tolerance)}

    """
}

pub fn summary(survey: Survey) -> Text {
  counts = "{survey.failures.size.with_commas()} of {survey.placements.with_commas()}"
  "{counts} placements fail, and the widest gap is {gap_text(survey.widest_gap)}"
}

// A line for each failure, whose position `--at` accepts.
pub fn failure_line(label: Str, failure: Failure, floor: Floor) -> Text {
  "{label} {failure.placement(floor)} gap {failure.gap}\n"
}
