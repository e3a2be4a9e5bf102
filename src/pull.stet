// How a failing bar pulls on the pins beneath it.
import ./draft { Job }
import ./floor { Floor }
import ./bar { Rest }
import ./placement { Placement, Reach }
import ./units { Height, Span }

// The bar lies on one point before `split` and one from there on. This finds them as strip.stet
// does, since `bar.lay` takes the square of the span.
fn rest_across(heights: [Height], stride: Size, span: Span, split: Size) -> Rest {
  var left: Size = 0, right: Size = span
  loop {
    (run, rise) = (right - left, Int(heights[right * stride]) - heights[left * stride])
    level = heights[left * stride] * run - left * rise
    var highest = [0, 0], supports = [left, right], deepest = left, widest = 0
    for step in 0..span + 1 {
      (room, half) = (level + step * rise - heights[step * stride] * run, Int(step >= split))
      if -room > highest[half] { (highest[half], supports[half]) = (-room, step) }
      if room > widest { (widest, deepest) = (room, step) }
    }

    if highest == [0, 0] {
      return Rest { left, right, deepest, gap: widest.ceil_div(run) }
    }

    (left, right) = (supports[0], supports[1])
  }
}

pub fn rest_of(placement: Placement, floor: Floor, reach: Reach) -> Rest {
  (heights, stride) = (floor.heights[placement.start(floor)..], floor.stride(placement.direction))
  span = reach.span(placement.direction)
  rest = rest_across(heights, stride, span, span / 2 + 1)

  // If it's balanced on its middle, it can tip the other way too.
  if 2 * rest.left != span { return rest }
  other = rest_across(heights, stride, span, span / 2)
  if other.gap > rest.gap { other } else { rest }
}

// Some steps along a bar, and how much raising the floor at each narrows the gap.
//
// A gap under an overhanging end could be closed by tilting the supports, but that only tips the
// bar the other way. So it's taken as the height of the middle over the gap and the far end.
fn levers(rest: Rest, span: Span) -> [(Size, F32); 4] {
  Rest { left, right, deepest, .. } = rest
  if left < deepest < right {
    share = F32(deepest - left) / F32(right - left)
    return [(deepest, 1.0), (left, share - 1.0), (right, -share), (0, 0.0)]
  }

  far_end = if deepest < left { span } else { 0 }
  far = F32(span - 2 * deepest) / F32(2 * far_end - span)
  share = F32(span - 2 * left) / F32(2 * (right - left))
  [
    (deepest, 1.0),
    (left, (share - 1.0) * (1.0 + far)),
    (right, -share * (1.0 + far)),
    (far_end, far),
  ]
}

// Raising `pin` narrows a bar's gap by `lever` times as much. The bar wants it raised by `rise`
// millimeters.
pub data Pull { pin: Size, lever: F32, rise: F32 = 0.0 }

// A bar asks for a gap that's this many tenths under the tolerance.
const margin = 6

// If the pins hardly affect a gap, they aren't pulled far for its sake.
const min_leverage: F32 = 0.3

// Adds the least moves of the pins that would make the bar pass, if it went on resting as it does.
pub fn add_pulls(edit pulls: List<Pull>, placement: Placement, floor: Floor, job: Job) {
  reach = job.task.standard.reach
  (rest, first) = (rest_of(placement, floor, reach), pulls.size)
  for (step, lever) in levers(rest, reach.span(placement.direction)) {
    if lever == 0.0 { continue }
    point = placement.start(floor) + step * floor.stride(placement.direction)
    job.grid.each_share_at(point / floor.columns, point % floor.columns, (pin, share) => {
      match pulls[first..].find_where(pull => pull.pin == pin) {
        some(at) => pulls[first + at].lever += lever * share
        none => pulls.push(Pull { pin, lever: lever * share })
      }
    })
  }

  var leverage: F32 = 0.0
  for pull in pulls[first..] { leverage += pull.lever * pull.lever }
  wanted = F32(rest.gap - job.task.standard.tolerance + margin) / 10.0
  for edit pull in pulls[first..] {
    pull.rise = wanted * pull.lever / max(leverage, min_leverage)
  }
}
