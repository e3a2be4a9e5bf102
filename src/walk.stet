// How far points are from a start, by steps to any of eight neighbors that never leave the floor,
// or pass between two points of a wall.
import masks
import ./band { Area }
import ./floor { Floor }
import ./point_set { PointSet }

// A point that a wall or a pillar puts further away than it would be on an open floor.
data Detour { row: Int, column: Int, steps: Size }

// All that's within some number of steps of a point. `reached` has the bits of `area`, which is
// whole words wide, with a spare word before each row and a spare row above and below.
pub type Walk {
  pub readonly row: Int,
  pub readonly column: Int,
  pub readonly area: Area,
  reached: List<u64>,
  detours: List<Detour>,
}

inline fn words_across(area: Area) -> Size { (area.right - area.left) / 64 }

inline fn first_word(area: Area, row: Int) -> Size {
  (row - area.top + 1) * (words_across(area) + 1) + 1
}

// The bits `from..to` of a word, which may reach outside it.
inline fn bits_between(from: Int, to: Int) -> u64 {
  if to <= 0 or from >= 64 { return 0 }
  (u64.max_value() <<% max(from, 0)) & (u64.max_value() >> max(64 - to, 0))
}

// The bits of `words[at + 1]`, and their neighbors on each side.
inline fn widened(words: [u64], at: Size) -> u64 {
  here = words[at + 1]
  here | (here <<% 1) | (here >> 1) | (words[at] >> 63) | (words[at + 2] <<% 63)
}

// Sets the bits of the rows `from..to` that are within some steps of a column.
inline fn fill_rows(edit words: [u64], area: Area, from: Int, to: Int, column: Int, steps: Int) {
  (pitch, first, end) = (words_across(area) + 1, first_word(area, from), first_word(area, to))
  for word in 0..pitch - 1 {
    offset = column - area.left - 64 * word
    bits = bits_between(offset - steps, offset + steps + 1)
    if bits == 0 { continue }
    for at in first + word..end by pitch { words[at] = bits }
  }
}

inline fn has_any(words: [u64], area: Area, row: Int) -> Bool {
  words[first_word(area, row)..first_word(area, row + 1)].any(word => word != 0)
}

// The most steps that can be taken from a point, within an area, without meeting one that isn't
// floor.
fn clear_steps(floor: Floor, area: Area, row: Int, column: Int) -> Int {
  var nearest = Int.max_value()
  for at in area.top..area.bottom {
    for left in area.left..area.right by 64 {
      holes = ~floor.outline.bits_at(at, left) & bits_between(0, floor.columns - left)
      if holes == 0 { continue }
      (before, after) =
        (holes & bits_between(0, column - left), holes & bits_between(column - left, 64))
      if before != 0 {
        nearest = min(nearest, max((at - row).abs(), column - (left + before.bit_width() - 1)))
      }

      if after != 0 {
        nearest = min(nearest, max((at - row).abs(), left + after.trailing_zeros() - column))
      }
    }
  }

  nearest - 1
}

pub simd fn Walk.new(floor: Floor, row: Int, column: Int, max_steps: Size) -> Walk {
  area = Area {
    top: max(row - max_steps, 0),
    bottom: min(row + max_steps + 1, floor.rows),
    left: max(column - max_steps, 0).round_down(64),
    right: min(column + max_steps + 1, floor.columns).round_up(64),
  }

  (across, size) = (words_across(area), first_word(area, area.bottom + 1) + 1)
  var open = List.filled(size, u64(0)), reached = List.filled(size, u64(0))
  for at in area.top..area.bottom {
    for word in 0..across {
      open[first_word(area, at) + word] = floor.outline.bits_at(at, area.left + 64 * word)
    }
  }

  // Up to the nearest point that isn't floor, the walk just fills a square.
  clear = min(max_steps, clear_steps(floor, area, row, column))
  var from = max(row - clear, area.top), to = min(row + clear + 1, area.bottom)
  fill_rows(edit reached, area, from, to, column, clear)
  for at, edit word in reached { word &= open[at] }

  // `near` is what an open floor would have reached a step ago.
  var near = List.filled(size, u64(0)), late = List.filled(size, u64(0))
  var wide = List.filled(size, u64(0)), tall = List.filled(size, u64(0))
  var detours = List<Detour>()
  pitch = across + 1
  for steps in clear + 1..max_steps + 1 {
    // Only the rows `from..to` can be reached by now.
    if from > area.top and has_any(reached, area, from) { from -= 1 }
    if to < area.bottom and has_any(reached, area, to - 1) { to += 1 }
    fill_rows(edit near, area, max(from, row - steps + 1), min(to, row + steps), column, steps - 1)
    (start, end) = (first_word(area, from), first_word(area, to) - 1)
    (floor_bits, near_bits) = (open[start..end], near[start..end])

    // A diagonal step goes by way of either corner that's floor: across and then up or down, or the
    // other way around.
    known = reached[start - 1..end + 1]
    for at, edit word in wide[start..end] { word = widened(known, at) & floor_bits[at] }
    (higher, lower) = (reached[start - pitch..end - pitch], reached[start + pitch..end + pitch])
    for at, edit word in tall[start..end] { word = (higher[at] | lower[at]) & floor_bits[at] }

    (above, below) = (wide[start - pitch..end - pitch], wide[start + pitch..end + pitch])
    (level, corners) = (wide[start..end], tall[start - 1..end + 1])
    edit late_bits = late[start..end]
    var any_new: u64 = 0, any_late: u64 = 0
    for at, edit word in reached[start..end] {
      new = (above[at] | level[at] | below[at] | widened(corners, at)) & floor_bits[at] & ~word
      late_bits[at] = new & near_bits[at]
      (word, any_new, any_late) = (word | new, any_new | new, any_late | (new & near_bits[at]))
    }

    if any_new == 0 { break }
    var at = start
    while any_late != 0 and late[at..end].find_where(bits => bits != 0) is some(skipped) {
      at += skipped
      var rest = late[at]
      while rest != 0 {
        left = area.left + (at % pitch - 1) * 64 + masks.first_set_bit(rest)
        detours.push(Detour { row: area.top + at / pitch - 1, column: left, steps })
        rest = masks.clear_first_set_bit(rest)
      }

      at += 1
    }
  }

  Walk { row, column, area, reached, detours }
}

pub fn Walk.add_to(self, edit set: PointSet) {
  for row in @area.top..@area.bottom {
    for word in 0..words_across(@area) {
      set.words[row * set.words_per_row + @area.left / 64 + word] |= @reached[first_word(@area, row)
        + word]
    }
  }
}

// The steps to a start in the high half and its number in the low half, so that the least of them
// is the first of the nearest starts.
pub type Nearest = u64

pub const unreached: Nearest = u64.max_value()

pub inline fn start_of(nearest: Nearest) -> Size { Size(nearest & 0xffff_ffff) }

inline fn nearest_of(steps: Int, start: u32) -> Nearest { (u64.wrap(steps) <<% 32) | u64(start) }

// Takes the points that it's nearest to. `nearest` has the rows `top..bottom` of the floor.
pub simd fn Walk.compete(
  self,
  number: u32,
  top: Int,
  bottom: Int,
  columns: Size,
  edit nearest: [Nearest],
) {
  var direct = copy @reached
  for Detour { row, column, steps } in @detours {
    if not (top <= row < bottom) { continue }
    direct[first_word(@area, row) + (column - @area.left) / 64] &= ~(u64(1) << (column % 64))
    edit known = nearest[(row - top) * columns + column]
    known = min(known, nearest_of(steps, number))
  }

  for row in max(top, @area.top)..min(bottom, @area.bottom) {
    rows_away = (row - @row).abs()
    for word in 0..words_across(@area) {
      var rest = direct[first_word(@area, row) + word]
      while rest != 0 {
        from = masks.first_set_bit(rest)
        to = from + (~(rest >> from)).trailing_zeros()
        rest &= ~bits_between(from, to)

        left = @area.left + 64 * word + from
        (at, offset) = ((row - top) * columns + left, left - @column)
        for index, edit known in nearest[at..at + to - from] {
          steps = max(rows_away, max(offset +% index, 0 -% offset -% index))
          known = min(known, nearest_of(steps, number))
        }
      }
    }
  }
}
