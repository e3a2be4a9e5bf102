// Depths for the pins that are still being worked out, and the floor that they give.
import ./band { Band, Stretch }
import ./floor { Direction, Floor }
import ./layout { Layout }
import ./pins { Grid, PinDepth, are_allowed }
import ./resurvey
import ./strip { width }
import ./survey { Run }
import ./task { Task }
import ./units { Height }

// The pins of `grid` have to make the bars of `wanted` pass.
pub data Job { task: Task, grid: read Grid, wanted: read Layout }

pub type Draft { pub readonly depths: List<PinDepth>, pub readonly floor: Floor }

pub spec fn Draft.is_allowed(self, job: Job) -> Bool { are_allowed(@depths, job.task.depths) }

pub fn Draft.new(job: Job) -> Draft {
  claim result.is_allowed(job)

  Draft { depths: List.filled(job.grid.count(), 0), floor: job.task.scanned }
}

pub fn Draft.set(edit self, pin: Size, depth: PinDepth, job: Job) {
  proved require @is_allowed(job), job.task.depths.allows(10 * depth)
  claim @is_allowed(job)

  @depths[pin] = depth
  (area, scanned) = (job.grid.area_of(pin), job.task.scanned)
  for row in area.top..area.bottom {
    for column in area.left..area.right {
      point = row * scanned.columns + column
      @floor.heights[point] =
        Height(scanned.heights[point] + job.grid.move_at(@depths, row, column))
    }
  }
}

// The starts of all the bars that a pin can move the floor under.
pub fn Job.bars_over(self, pin: Size) -> List<Stretch> {
  area = @grid.area_of(pin)
  var starts = List<Stretch>()
  for direction in Direction.all {
    (lowest, highest) = area.lines(direction)
    for first_line in lowest.round_down(width)..highest + 1 by width {
      inside = Band { direction, first_line }.within(area)
      starts.push(Stretch { ..inside, from: inside.from - @task.standard.reach.span(direction) })
    }
  }

  starts
}

// The wanted bars that fail, among these and perhaps others near them.
pub fn Draft.failures_among(self, take starts: List<Stretch>, job: Job) -> List<Run> {
  resurvey.runs_among(starts, @floor, job.wanted, job.task.standard)
}
