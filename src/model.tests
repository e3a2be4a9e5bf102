// A slow model of the check, written from the README's words. It calls none of the program's code.
import ./floor { Floor }

// Tries the bar on every two points that have its middle between them, keeps the ways that don't
// cut into the floor, and finds the thinnest whole-number shim that no gap is wider than.
pub fn gap(heights: [Int]) -> Int {
  last = heights.size - 1
  var shim = 0
  for a in 0..=last / 2 {
    for b in max(a + 1, (last + 1) / 2)..=last {
      run = b - a
      rooms = List.filled_by(heights.size, k => {
        heights[a] * (b - k) + heights[b] * (k - a) - heights[k] * run
      })

      if rooms.any(room => room < 0) { continue }
      for room in rooms { shim = max(shim, (room + run - 1) / run) }
    }
  }

  shim
}

pub data Measured { row: Int, column: Int, direction: Str, points: List<Int>, gap: Int }

// A diagonal step is blocked when both other corners of its square are x.
pub fn is_blocked(floor: Floor, from: (Int, Int), to: (Int, Int)) -> Bool {
  from.0 != to.0
    and from.1 != to.1
    and not floor.outline.has(from.0, to.1)
    and not floor.outline.has(to.0, from.1)
}

// For each point, the number of directions in which some bar covers it.
pub fn directions_reaching(floor: Floor, straight: Int, diagonal: Int) -> List<Int> {
  var directions = List.filled(floor.heights.size, Set<Text>())
  for bar in measure_all(floor, straight, diagonal) {
    for point in bar.points { directions[point].add(bar.direction) }
  }

  directions.map(found => found.size)
}

// Every position where the whole bar is over floor and no step of it is blocked, by row, then
// direction, then column.
pub fn measure_all(floor: Floor, straight: Int, diagonal: Int) -> List<Measured> {
  var found = List<Measured>()
  ways = [("right", 0, 1), ("down", 1, 0), ("down-right", 1, 1), ("down-left", 1, -1)]
  for row in 0..floor.rows {
    for (direction, down, across) in ways {
      steps = if down == 0 or across == 0 { straight } else { diagonal }
      for column in 0..floor.columns {
        var points = List<Int>()
        for k in 0..=steps {
          (r, c) = (row + k * down, column + k * across)
          if r < floor.rows and 0 <= c < floor.columns and floor.outline.has(r, c) {
            if k > 0 and is_blocked(floor, (r - down, c - across), (r, c)) { break }
            points.push(r * floor.columns + c)
          }
        }

        if points.size > steps {
          heights = points.map(point => Int(floor.heights[point]))
          found.push(Measured { row, column, direction, points, gap: gap(heights) })
        }
      }
    }
  }

  found
}
