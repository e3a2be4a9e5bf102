// A slow model of the check, written from the README's words. It calls none of the program's code.

// Tries the bar on every two points that have its middle between them, keeps the ways that don't
// cut into the floor, and finds the thinnest whole-number shim that no gap is wider than.
pub fn gap(heights: [Int]) -> Int {
  last = heights.size - 1
  var shim = 0
  for a in 0..=last / 2 {
    for b in max(a + 1, (last + 1) / 2)..=last {
      run = b - a
      rooms = List.filled_by(heights.size, k => {
        heights[a] * (b - k) + heights[b] * (k - a) - heights[k] * run
      })

      if rooms.any(room => room < 0) { continue }
      for room in rooms { shim = max(shim, (room + run - 1) / run) }
    }
  }

  shim
}
