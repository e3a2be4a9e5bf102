// Finds the failures in some parts of the floor between the search's rounds, where only passing or
// failing matters. Bars are screened, and just those in doubt are measured.
import parallel
import ./band { Stretch }
import ./floor { Floor }
import ./layout { Layout }
import ./screen { Screen }
import ./strip { each_lane, width }
import ./survey { Run, Standard }
import ./units { Height, Span }

// Bars from anywhere on the floor that wait to be measured, one in each lane. `places` has the item
// and the bit that each will set if it fails.
type Doubts { span: Span, heights: List<Height>, places: List<(Size, Int)> = [] }

fn Doubts.new(span: Span) -> Doubts { Doubts { span, heights: List.filled((span + 1) * width, 0) } }

fn Doubts.settle(edit self, tolerance: Size, edit failing: [u16]) {
  if @places.is_empty() { return }
  gaps = strip.gaps(@heights, width, @span)
  for k, (index, lane) in @places { failing[index] |= u16(gaps[k] > tolerance) << lane }
  @places.clear()
}

inline fn Doubts.add(edit self, heights: [Height], stride: Size, place: (Size, Int)) {
  lane = @places.size
  edit into = @heights[lane..]
  for step in 0..@span + 1 { into[step * width] = heights[step * stride] }
  @places.push(place)
}

// Returns the failing lanes of each piece's steps, one piece after another.
simd fn screen_all(
  pieces: [Stretch],
  floor: Floor,
  layout: Layout,
  standard: Standard,
) -> List<u16> {
  (reach, tolerance) = (standard.reach, standard.tolerance)
  most_steps = pieces.map(piece => piece.size()).max() else 0
  var screen = Screen(most_steps, max(reach.straight, reach.diagonal))
  var doubts = [Doubts(reach.straight), Doubts(reach.diagonal)]
  var failing = List.filled(pieces.sum(piece => piece.size()), u16(0))
  var in_doubt = List.filled(most_steps, u16(0)), first: Size = 0
  for index, piece in pieces {
    next = pieces[min(index + 1, pieces.size - 1)]
    (direction, size, at) = (piece.band.direction, piece.size(), first)
    first += size
    fits = layout.lanes_that_fit(piece)[..size]
    for step in 0..size by 32 { fits.prefetch(step) }
    screen.sort(
      piece,
      Stretch { ..next, to: next.to + reach.span(next.band.direction) },
      floor,
      reach.span(direction),
      tolerance,
      edit failing[at..first],
      edit in_doubt[..size],
    )

    edit doubtful = in_doubt[..size]
    edit failed = failing[at..first]
    for step in 0..size {
      failed[step] &= fits[step]
      doubtful[step] &= fits[step]
    }

    // Measuring one bar by itself costs about as much as sliding 16 of them a step.
    if strip.count_lanes(doubtful) > size + width {
      failed.copy_from(survey.measure(piece, floor, layout, standard).failing)
      continue
    }

    edit waiting = doubts[Int(direction is :down_right | :down_left)]
    var step: Size = 0
    while doubtful[step..].find_where(lanes => lanes != 0) is some(skipped) {
      step += skipped
      each_lane(replace(edit doubtful[step], 0), (_, lane) => {
        (row, column) = piece.band.point(piece.from + step, lane)
        heights = floor.heights[row * floor.columns + column..]
        waiting.add(heights, floor.stride(direction), (at + step, lane))
        if waiting.places.size == width { waiting.settle(tolerance, edit failing) }
      })
    }
  }

  for edit waiting in doubts { waiting.settle(tolerance, edit failing) }
  failing
}

fn runs_of(pieces: [Stretch], floor: Floor, layout: Layout, standard: Standard) -> List<Run> {
  failing = if max(standard.reach.straight, standard.reach.diagonal) <= screen.max_span {
    screen_all(pieces, floor, layout, standard)
  } else {
    pieces.flat_map(piece => survey.measure(piece, floor, layout, standard).failing)
  }

  var runs = List<Run>(), at: Size = 0
  for piece in pieces {
    survey.add_runs(edit runs, piece, failing[at..at + piece.size()])
    at += piece.size()
  }

  runs
}

// Starting a stretch costs about as much as screening this many more steps of the last one.
const steps_to_start = 16

// Joins the stretches that overlap, or nearly do, and cuts them into pieces.
fn pieces_of(take starts: List<Stretch>, layout: Layout) -> List<Stretch> {
  starts.sort_by_int(stretch => stretch.from)
  starts.sort_by_int(stretch => stretch.band.first_line / width * 4 + Int(stretch.band.direction))
  var pieces = List<Stretch>(), at: Size = 0
  while at < starts.size {
    var joined = copy starts[at]
    at += 1
    while starts.get(at) is some(next) and next.band == joined.band {
      if next.from > joined.to + steps_to_start { break }
      (joined.to, at) = (max(joined.to, next.to), at + 1)
    }

    layout.add_pieces(joined, edit pieces)
  }

  survey.sort_by_place(edit pieces)
  pieces
}

// A job sets up a screen, and measures its last doubts in lanes that are partly empty.
const min_job_pieces = 8
const max_jobs = 128

// Finds every failure that starts in one of these stretches, and perhaps others near them.
pub fn runs_among(
  take starts: List<Stretch>,
  floor: Floor,
  layout: Layout,
  standard: Standard,
) -> List<Run> {
  pieces = pieces_of(starts, layout)
  jobs = pieces.chunks(max(pieces.size / max_jobs, min_job_pieces)).list()
  var runs = List<Run>()
  for found in take parallel.map(jobs, job => runs_of(job, floor, layout, standard)) {
    runs.append(found)
  }

  runs
}
