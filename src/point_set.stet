// A set of a grid's points, with a bit for each, so that 64 of them are handled at once.
part proofs/point_set

// A row has at least this many spare bits after it, which are never set. So a line of points can't
// run on into another row, and neither can 16 neighbors of which one is on the grid.
const min_spare_bits = 16

pub data PointSet { words_per_row: Size, words: List<u64> }

pub fn words_for(columns: Size) -> Size { (columns + min_spare_bits).ceil_div(64) }

// Whether it has room for just this grid, and none of its spare bits are set.
pub fn PointSet.is_for(self, rows: Size, columns: Size) -> Bool {
  @words_per_row == words_for(columns)
    and rows.checked_mul(@words_per_row) == @words.size
    and every row in 0..rows { @has_no_spare_bits(row, columns) }
}

// A row's spare bits start in the word that has the bit `columns`, and may take up one more.
fn PointSet.has_no_spare_bits(self, row: Size, columns: Size) -> Bool {
  word = row * @words_per_row + columns / 64
  (@words.get(word) else 0) >> (columns % 64) == 0
    and (columns / 64 + 1 == @words_per_row or @words.get(word + 1) == 0)
}

// Bits are numbered row by row, with the spare ones. Any that's above or below the grid is clear.
pub spec fn PointSet.has_bit(self, bit: Int) -> Bool { is_set(@words, bit) }

pub spec fn PointSet.bit_of(self, row: Int, column: Int) -> Int {
  row * @words_per_row * 64 + column
}

pub spec fn PointSet.contains(self, row: Int, column: Int) -> Bool {
  0 <= column < @words_per_row * 64 and @has_bit(@bit_of(row, column))
}

// Both of the other corners of a diagonal step's square are outside the set. A straight step's
// corners are its own ends.
pub spec fn PointSet.blocks(self, row: Int, column: Int, row_step: Int, column_step: Int) -> Bool {
  not @contains(row + row_step, column) and not @contains(row, column + column_step)
}

// Whether the set has all `size` points of a line, and blocks no step between them.
pub spec fn PointSet.has_line(
  self,
  row: Int,
  column: Int,
  row_step: Int,
  column_step: Int,
  size: Int,
) -> Bool {
  (every step in 0..size {
    @contains(row + step * row_step, column + step * column_step)
  })
    and every step in 0..size - 1 {
      not @blocks(row + step * row_step, column + step * column_step, row_step, column_step)
    }
}

pub fn PointSet.empty(rows: Size, columns: Size) -> PointSet {
  PointSet { words_per_row: words_for(columns), words: List.filled(rows * words_for(columns), 0) }
}

pub inline fn PointSet.has(self, row: Size, column: Size) -> Bool {
  claim result == @has_bit(@bit_of(row, column))

  ((@words[row * @words_per_row + (column >> 6)] >> (column & 63)) & 1) != 0
}

pub inline fn PointSet.add(edit self, row: Size, column: Size) {
  @words[row * @words_per_row + (column >> 6)] |= u64(1) << (column & 63)
}

pub inline fn PointSet.remove(edit self, row: Size, column: Size) {
  @words[row * @words_per_row + (column >> 6)] &= ~(u64(1) << (column & 63))
}

// The 64 bits from this point on, with zeros for any that are above or below the grid.
pub inline fn PointSet.bits_at(self, row: Int, column: Int) -> u64 {
  claim every k in 0..64 { has_bit(result, k) == @has_bit(@bit_of(row, column) + k) }

  word = row * @words_per_row + (column >> 6)
  joined(@words.get(word) else 0, @words.get(word + 1) else 0, column)
}

// For each of the 64 points from this one on, whether it or any of its neighbors is in the set.
pub inline fn PointSet.bits_around(self, row: Int, column: Int) -> u64 {
  var around: u64 = 0
  for near_row in row - 1..row + 2 {
    for near_column in column - 1..column + 2 { around |= @bits_at(near_row, near_column) }
  }

  around
}

// A point and its eight neighbors. The bit `4 * down + across` is for the one that's so many steps
// from their top left corner.
pub inline fn PointSet.square_at(self, row: Int, column: Int) -> u16 {
  (word, offset) = (row * @words_per_row + (column >> 6), column & 63)

  // Nearly every square has its three rows on the grid, and each within one word.
  is_plain = 0 < offset < 63 and @words_per_row <= word < @words.size - @words_per_row
  var square: u16 = 0
  for down in 0..3 {
    bits = if is_plain {
      @words[word + (down - 1) * @words_per_row] >> (offset - 1)
    } else {
      @bits_at(row + down - 1, column - 1)
    }

    square |= u16(bits & 0b111) << (4 * down)
  }

  square
}

// The 64 bits of two neighboring words that start at the bit `offset % 64` of the lower.
inline fn joined(low: u64, high: u64, offset: Int) -> u64 {
  claim every k in 0..64 {
    at = (offset & 63) + k
    has_bit(result, k) == if at < 64 { has_bit(low, at) } else { has_bit(high, at - 64) }
  }

  (low >> (offset & 63)) | ((high <<% 1) <<% (63 - (offset & 63)))
}

pub spec fn PointSet.is_clear(self) -> Bool {
  every word in @words { word == 0 }
}

pub simd fn PointSet.count(self) -> Size {
  claim (result == 0) == @is_clear()

  var count: Size = 0
  for word in @words { count += word.count_ones() }
  count
}

pub simd fn PointSet.remove_all(edit self, other: PointSet) {
  require other.words.size == @words.size

  for index, edit word in @words { word &= ~other.words[index] }
}

pub fn PointSet.without(self, other: PointSet) -> PointSet {
  var rest = copy self
  rest.remove_all(other)
  rest
}

// Makes each bit of `into` the bit of `words` that is `offset` further on, or 0 if there's none.
simd fn shift(words: [u64], offset: Int, edit into: [u64]) {
  require into.size == words.size
  claim every index in 0..words.size {
    into[index] == word_from(words, index + (offset >> 6), offset)
  }

  skip = offset >> 6
  from = max(-skip, 0).clamp(0, words.size)
  to = (words.size - 1 - skip).clamp(from, words.size)
  if from < to {
    (low, high) = (words[from + skip..to + skip], words[from + skip + 1..to + skip + 1])
    for index, edit word in into[from..to] { word = joined(low[index], high[index], offset) }
  }

  for (start, end) in [(0, from), (to, words.size)] {
    for index in start..end {
      into[index] =
        joined(words.get(index + skip) else 0, words.get(index + skip + 1) else 0, offset)
    }
  }
}

type Quantifier = all | any

// The points for which all, or any, of the `size` points from there on are in the set, when each is
// `stride` bits after the last. Each pass doubles the number that have been looked at.
simd fn PointSet.look_ahead(self, stride: Int, size: Size, quantifier: Quantifier) -> PointSet {
  claim result.words_per_row == @words_per_row and result.words.size == @words.size
  claim if quantifier is :all and size > 0 { has_starts(result.words, @words, stride, size) }

  var words = copy @words, ahead = List.filled(@words.size, u64(0)), seen = 1
  while seen < size {
    steps = min(seen, size - seen)
    spec before = words
    shift(words, steps * stride, edit ahead)
    match quantifier {
      :all => for index, edit word in words { word &= ahead[index] }
      :any => for index, edit word in words { word |= ahead[index] }
    }

    proof if quantifier is :all { doubles(@words, before, ahead, words, stride, seen, steps) }
    seen += steps
  }

  PointSet { words_per_row: @words_per_row, words }
}

// The points from which a step of `down + across` bits stays in the set, and isn't blocked.
simd fn PointSet.step_starts(self, down: Int, across: Int) -> PointSet {
  claim result.words_per_row == @words_per_row and has_steps(result.words, @words, down, across)

  var words = List.filled(@words.size, u64(0)), other = List.filled(@words.size, u64(0))
  shift(@words, down, edit words)
  shift(@words, across, edit other)
  for index, edit word in words { word |= other[index] }
  shift(@words, down + across, edit other)
  for index, edit word in words { word &= @words[index] & other[index] }

  proof finds_steps(words, @words, down, across)
  PointSet { words_per_row: @words_per_row, words }
}

// The points at which a line of `size` points can start, and stay in the set without being blocked.
pub fn PointSet.line_starts(self, row_step: Int, column_step: Int, size: Size) -> PointSet {
  claim result.words_per_row == @words_per_row
  claim if size > 0 { result.has_starts_of(self, row_step, column_step, size) }

  if size <= 1 { return self }
  down = row_step * @words_per_row * 64
  steps = @step_starts(down, column_step)
  prove every bit: Bit {
    all_set(steps.words, bit.number, down + column_step, size - 1)
      == all_steps(@words, bit.number, down, column_step, size - 1)
  } by {
    steps_make_a_run(steps.words, @words, bit.number, down, column_step, size - 1)
  }

  steps.look_ahead(down + column_step, size - 1, :all)
}

// The points of the lines that start in the set. Each line has to stay on the grid.
pub fn PointSet.lines_from(self, row_step: Int, column_step: Int, size: Size) -> PointSet {
  @look_ahead(-(row_step * @words_per_row * 64 + column_step), size, :any)
}
