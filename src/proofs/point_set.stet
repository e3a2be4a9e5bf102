// How words of bits stand for points, and why a line of points can't run on into another row.
part of point_set

spec fn word_at(words: [u64], index: Int) -> u64 { words.get(index) else 0 }

spec fn is_set(words: [u64], bit: Int) -> Bool {
  opaque
  has_bit(word_at(words, bit >> 6), bit & 63)
}

spec fn word_from(words: [u64], index: Int, offset: Int) -> u64 {
  require Int.min_value() <= offset <= Int.max_value()

  joined(word_at(words, index), word_at(words, index + 1), offset)
}

proof fn joins_bits(words: [u64], index: Int, offset: Int, k: Int) {
  require Int.min_value() <= offset <= Int.max_value(), 0 <= k < 64
  claim has_bit(word_from(words, index, offset), k) == is_set(words, index * 64 + (offset & 63) + k)
}

spec fn all_set(words: [u64], bit: Int, stride: Int, size: Int) -> Bool {
  decreases size

  size <= 0 or (all_set(words, bit, stride, size - 1) and is_set(words, bit + (size - 1) * stride))
}

// Two runs that overlap, or just meet, make one.
proof fn runs_join(words: [u64], bit: Int, stride: Int, size: Int, steps: Int, more: Int) {
  require 0 <= steps <= size, size <= steps + more
  claim all_set(words, bit, stride, steps + more)
    == (all_set(words, bit, stride, size) and all_set(words, bit + steps * stride, stride, more))
}

// A bit's number, which has no limit.
spec data Bit { number: Int }

spec fn has_starts(starts: [u64], words: [u64], stride: Int, size: Int) -> Bool {
  every bit: Bit {
    is_set(starts, bit.number) == all_set(words, bit.number, stride, size)
  }
}

proof fn doubles(
  words: [u64],
  before: [u64],
  ahead: [u64],
  after: [u64],
  stride: Int,
  seen: Int,
  steps: Int,
) {
  spec offset = steps * stride

  require has_starts(before, words, stride, seen), 0 <= steps <= seen
  require Int.min_value() <= offset <= Int.max_value(),
    ahead.size == before.size,
    after.size == before.size
  require every index in 0..before.size {
    ahead[index] == word_from(before, index + (offset >> 6), offset)
  }

  require every index in 0..before.size { after[index] == before[index] & ahead[index] }

  claim has_starts(after, words, stride, seen + steps)

  prove every bit: Bit {
    is_set(after, bit.number) == all_set(words, bit.number, stride, seen + steps)
  } by {
    (index, k) = (bit.number >> 6, bit.number & 63)
    joins_bits(before, index + (offset >> 6), offset, k)
    prove is_set(after, bit.number)
      == (is_set(before, bit.number) and is_set(before, bit.number + offset))
    runs_join(words, bit.number, stride, seen, steps, seen)
  }
}

// Both ends of the step are set, and so is one of its square's other corners.
spec fn is_step(words: [u64], bit: Int, down: Int, across: Int) -> Bool {
  is_set(words, bit)
    and is_set(words, bit + down + across)
    and (is_set(words, bit + down) or is_set(words, bit + across))
}

spec fn has_steps(starts: [u64], words: [u64], down: Int, across: Int) -> Bool {
  every bit: Bit {
    is_set(starts, bit.number) == is_step(words, bit.number, down, across)
  }
}

spec fn shifted(words: [u64], index: Int, offset: Int) -> u64 {
  require Int.min_value() <= offset <= Int.max_value()

  word_from(words, index + (offset >> 6), offset)
}

proof fn finds_steps(starts: [u64], words: [u64], down: Int, across: Int) {
  require every offset in [down, across, down + across] {
    Int.min_value() <= offset <= Int.max_value()
  }

  require starts.size == words.size,
    every index in 0..words.size {
      starts[index]
        == (shifted(words, index, down) | shifted(words, index, across))
          & (words[index] & shifted(words, index, down + across))
    }

  claim has_steps(starts, words, down, across)

  prove every bit: Bit {
    is_set(starts, bit.number) == is_step(words, bit.number, down, across)
  } by {
    (index, k) = (bit.number >> 6, bit.number & 63)
    joins_bits(words, index + (down >> 6), down, k)
    joins_bits(words, index + (across >> 6), across, k)
    joins_bits(words, index + ((down + across) >> 6), down + across, k)
    unfold is_set(words, bit.number)
  }
}

spec fn all_steps(words: [u64], bit: Int, down: Int, across: Int, count: Int) -> Bool {
  decreases count
  claim if result and count > 0 { is_set(words, bit) }

  count <= 0
    or (all_steps(words, bit, down, across, count - 1)
      and is_step(words, bit + (count - 1) * (down + across), down, across))
}

proof fn steps_make_a_run(
  starts: [u64],
  words: [u64],
  bit: Int,
  down: Int,
  across: Int,
  count: Int,
) {
  require has_steps(starts, words, down, across)
  decreases count
  claim all_set(starts, bit, down + across, count) == all_steps(words, bit, down, across, count)

  if count > 0 {
    steps_make_a_run(starts, words, bit, down, across, count - 1)
  }
}

pub spec fn PointSet.has_starts_of(
  self,
  set: PointSet,
  row_step: Int,
  column_step: Int,
  size: Int,
) -> Bool {
  opaque
  @words_per_row == set.words_per_row and every bit: Bit {
    @has_bit(bit.number)
      == (set.has_bit(bit.number)
        and all_steps(set.words, bit.number, set.bit_of(row_step, 0), column_step, size - 1))
  }
}

pub proof fn PointSet.stays_on_grid(self, rows: Size, columns: Size, row: Int, column: Int) {
  require @is_for(rows, columns)
  claim if @contains(row, column) { 0 <= row < rows and 0 <= column < columns }
  claim columns + min_spare_bits <= @words_per_row * 64

  if @contains(row, column) { unfold is_set(@words, @bit_of(row, column)) }
}

// A point that's just off the side of the grid has a spare bit.
proof fn PointSet.spares_the_sides(self, rows: Size, columns: Size, row: Int, column: Int) {
  require @is_for(rows, columns), -min_spare_bits <= column < columns + min_spare_bits
  claim @has_bit(@bit_of(row, column)) == @contains(row, column)

  @stays_on_grid(rows, columns, row - 1, column + @words_per_row * 64)
}

proof fn PointSet.step_is_a_line(
  self,
  rows: Size,
  columns: Size,
  row: Int,
  column: Int,
  row_step: Int,
  column_step: Int,
) {
  require @is_for(rows, columns), -min_spare_bits <= column < columns + min_spare_bits
  require -1 <= column_step <= 1
  claim is_step(@words, @bit_of(row, column), @bit_of(row_step, 0), column_step)
    == @has_line(row, column, row_step, column_step, 2)

  // If the step starts on the grid, none of its square's corners can run on into another row.
  @spares_the_sides(rows, columns, row, column)
  @stays_on_grid(rows, columns, row, column)
  if @contains(row, column) {
    @spares_the_sides(rows, columns, row + row_step, column)
    @spares_the_sides(rows, columns, row, column + column_step)
    @spares_the_sides(rows, columns, row + row_step, column + column_step)
  }
}

proof fn PointSet.line_is_a_run(
  self,
  rows: Size,
  columns: Size,
  row: Int,
  column: Int,
  row_step: Int,
  column_step: Int,
  size: Int,
) {
  require @is_for(rows, columns), -min_spare_bits <= column < columns + min_spare_bits
  require -1 <= column_step <= 1, size >= 2
  decreases size
  claim all_steps(@words, @bit_of(row, column), @bit_of(row_step, 0), column_step, size - 1)
    == @has_line(row, column, row_step, column_step, size)

  if size > 2 {
    @line_is_a_run(rows, columns, row, column, row_step, column_step, size - 1)
  }

  (near_row, near_column) = (row + (size - 2) * row_step, column + (size - 2) * column_step)
  prove @has_line(row, column, row_step, column_step, size)
    == (@has_line(row, column, row_step, column_step, size - 1)
      and @has_line(near_row, near_column, row_step, column_step, 2))
  if size == 2 or @has_line(row, column, row_step, column_step, size - 1) {
    @stays_on_grid(rows, columns, near_row, near_column)
    @step_is_a_line(rows, columns, near_row, near_column, row_step, column_step)
  }
}

// What `line_starts` has found, for a point that's on the grid or near it.
pub proof fn PointSet.starts_a_line(
  self,
  set: PointSet,
  rows: Size,
  columns: Size,
  row: Int,
  column: Int,
  row_step: Int,
  column_step: Int,
  size: Int,
) {
  require set.is_for(rows, columns), @has_starts_of(set, row_step, column_step, size)
  require -min_spare_bits <= column < columns + min_spare_bits, -1 <= column_step <= 1, size > 0
  claim @has_bit(@bit_of(row, column)) == set.has_line(row, column, row_step, column_step, size)

  set.spares_the_sides(rows, columns, row, column)
  if size > 1 {
    set.line_is_a_run(rows, columns, row, column, row_step, column_step, size)
  }
}

pub proof fn PointSet.has_no_bit(self, bit: Int) { claim not (@is_clear() and @has_bit(bit)) }

pub proof fn PointSet.has_bit_in_word(self, row: Int, column: Int) {
  spec word = row * @words_per_row + column / 64

  require 0 <= column < @words_per_row * 64, 0 <= word < @words.size

  claim @contains(row, column) == has_bit(@words[word], column % 64)
}
