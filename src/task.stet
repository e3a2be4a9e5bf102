// What a search is asked to do.
import ./depths { Depths }
import ./floor { Floor }
import ./point_set { PointSet }
import ./survey { Standard }

// What the search starts from, and what it's held to. It moves none of the points that are `kept`.
pub data Task {
  scanned: read Floor,
  standard: Standard,
  depths: Depths,
  kept: read PointSet? = none,
}

// A bit for each of the 16 points from this one on, if it's kept.
pub inline fn Task.kept_lanes(self, row: Int, column: Int) -> u16 {
  if @kept is some(points) { u16.wrap(points.bits_at(row, column)) } else { 0 }
}
