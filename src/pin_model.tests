// A slow model of the pins, written from the README's words. It calls none of the program's code.
import ./floor { Floor }
import ./model

// The first of `size` rows or columns, every `step` after it, and the last.
pub fn lines(size: Int, step: Int) -> List<Int> {
  List.filled_by(size, line => line).filter(line => line % step == 0 or line == size - 1)
}

// It falls evenly from 1 at the pin's line to 0 at the next, and is given as a top and a bottom.
fn fraction(pin_lines: [Int], index: Int, line: Int) -> (Int, Int) {
  own = pin_lines[index]
  if line == own { return (1, 1) }
  next = pin_lines[if line < own { index - 1 } else { index + 1 }]
  (max((next - own).abs() - (line - own).abs(), 0), (next - own).abs())
}

// A pin's weight at a point that it reaches is `top / bottom`.
pub data Weight { pin: Int, top: Int, bottom: Int }

// For each point, the weights of the pins that reach it. Pins are numbered row by row.
pub fn weights(floor: Floor, step: Int) -> List<List<Weight>> {
  (rows, columns) = (lines(floor.rows, step), lines(floor.columns, step))
  var found = List.filled(floor.heights.size, List<Weight>())
  for pin in 0..rows.size * columns.size {
    (i, j) = (pin / columns.size, pin % columns.size)
    var waiting: List<(Int, Int)> = [(rows[i], columns[j])]
    while waiting.pop() is some((row, column)) {
      if not floor.outline.has(row, column) { continue }
      (down, across) = (fraction(rows, i, row), fraction(columns, j, column))
      edit known = found[row * floor.columns + column]
      if down.0 * across.0 == 0 or known.any(weight => weight.pin == pin) { continue }
      known.push(Weight { pin, top: down.0 * across.0, bottom: down.1 * across.1 })
      for r in max(row - 1, 0)..min(row + 2, floor.rows) {
        for c in max(column - 1, 0)..min(column + 2, floor.columns) {
          if not model.is_blocked(floor, (row, column), (r, c)) { waiting.push((r, c)) }
        }
      }
    }
  }

  found
}

// The floor that pins of these depths give.
pub fn feathered(floor: Floor, all_weights: [List<Weight>], depths: [Int]) -> Floor {
  var moved = copy floor
  for point, reaching in all_weights {
    if reaching.is_empty() { continue }
    var common = 1
    for weight in reaching { common *= weight.bottom }
    total = reaching.sum(weight => weight.top * common / weight.bottom * 10 * depths[weight.pin])
    whole = reaching.sum(weight => weight.top * common / weight.bottom)
    moved.heights[point] += i32(total.sign() * (total.abs() / whole))
  }

  moved
}
