// The words that the command prints.
import ./bar { Profile, Rest }
import ./placement { Placement }
import ./units { millimeters }

fn point_text(placement: Placement, steps: Int) -> Text {
  (row, column) = placement.after(steps)
  "{row + 1},{column + 1}"
}

fn gap_text(gap: Size) -> Text { "{gap} ({millimeters(gap)})" }

// Shows one placement's arithmetic, so that it can be checked by hand.
pub fn working(placement: Placement, profile: Profile, rest: Rest) -> Text {
  (left, right, deepest) = (profile[rest.left], profile[rest.right], profile[rest.deepest])
  """
    Bar         {placement}, to {point_text(placement, profile.size - 1)}
    Heights     {profile.map(height => "{height}").join(" ")}
    Rests on    {point_text(placement, rest.left)} and {point_text(placement, rest.right)}
    Widest at   {point_text(placement, rest.deepest)}
    Working     {left} + ({right} - {left}) * {rest.deepest - rest.left} / {rest.right - rest.left} - {deepest}, rounded up
    Gap         {gap_text(rest.gap)}

    """
}
