// What the parser holds, partway through the text that was saved for some floor.
part of scan_file

// `points` are the first of `saved`, and the next one's word starts at `at`.
spec fn is_at_word(saved: [Height?], points: [Height?], at: Int) -> Bool {
  points.size < saved.size
    and points.is_prefix_of(saved)
    and at == saved_text.start_of(saved, points.size)
}

// The word at `index` is `row[at..end]`, and one space comes between it and any next one.
spec fn is_next_word(row: [u8], saved: [Height?], index: Int, at: Int, end: Int) -> Bool {
  0 <= index < saved.size
    and 0 <= at < end <= row.size
    and row[at..end] == saved_text.word_of(saved[index])
    and if index + 1 == saved.size {
      end == row.size
    } else {
      end + 1 < row.size
        and row.skip(end, blanks) == end + 1
        and row[end + 1] != ','
        and end + 1 == saved_text.start_of(saved, index + 1)
    }
}

proof fn finds_word(row: [u8], saved: [Height?], index: Int) {
  require row == line_of(saved), 0 <= index < saved.size

  spec at = saved_text.start_of(saved, index)
  claim at <= row.size and is_next_word(row, saved, index, at, row.skip(at, value_bytes))

  saved_text.line_has_word(saved, index)
  if index + 1 < saved.size { saved_text.line_has_word(saved, index + 1) }
}

// The rows of a floor from `first` on.
spec data Source { floor: Floor, first: Int }

spec fn Source.after(self, rows: Int) -> Source { Source { floor: @floor, first: @first + rows } }

spec fn Source.points(self, row: Int) -> [Height?] {
  if 0 <= @first + row < @floor.rows { row_of(@floor, @first + row) } else { [] }
}

spec fn Source.has(self, rows: [Row], columns: Int) -> Bool {
  columns == @floor.columns
    and 0 <= @first
    and @first + rows.size <= @floor.rows
    and every at, row in rows { row.text == line_of(@points(at)) }
}

// The height that a point is read back with.
spec fn saved_height(floor: Floor, point: Int) -> Height {
  opaque
  (row, column) = (point / floor.columns, point % floor.columns)
  if 0 <= point and row < floor.rows { row_of(floor, row)[column] else 0 } else { 0 }
}

proof fn height_is_saved(floor: Floor, row: Int, column: Int) {
  require 0 <= row < floor.rows, 0 <= column < floor.columns
  claim saved_height(floor, row * floor.columns + column) == (row_of(floor, row)[column] else 0)
}

// The lists start with its first `count` rows.
spec fn Source.is_in(self, heights: [Height], outline: [u64], count: Int) -> Bool {
  (columns, words) = (@floor.columns, @floor.outline.words_per_row)
  count * columns <= heights.size
    and count * words <= outline.size
    and (every at in 0..count * columns {
      heights[at] == saved_height(@floor, @first * columns + at)
    })
    and every at in 0..count * words {
      @floor.outline.words.get(@first * words + at) == outline[at]
    }
}

// A row's points are floor just where the outline says, and have the floor's heights there.
proof fn row_has_point(floor: Floor, row: Int, column: Int) {
  spec words = floor.outline.words_per_row

  require 0 <= row < floor.rows, 0 <= column < words * 64

  claim row * words + column / 64 < floor.outline.words.size
  claim floor.outline.contains(row, column)
    == has_bit(floor.outline.words[row * words + column / 64], column % 64)
  claim floor.outline.contains(row, column)
    == (column < floor.columns and row_of(floor, row)[column] is not none)
  claim if floor.outline.contains(row, column) {
    row_of(floor, row)[column] == floor.heights.get(row * floor.columns + column)
  }

  mul_monotonic(row + 1, floor.rows, floor.columns)
  floor.outline.stays_on_grid(floor.rows, floor.columns, row, column)
}

proof fn stores_row(
  source: Source,
  index: Int,
  earlier_heights: [Height],
  earlier_outline: [u64],
  heights: [Height],
  outline: [u64],
) {
  spec (columns, words) = (source.floor.columns, source.floor.outline.words_per_row)

  require 0 <= index, 0 <= source.first, source.first + index < source.floor.rows
  require source.is_in(earlier_heights, earlier_outline, index)
  require (index + 1) * columns <= heights.size, (index + 1) * words <= outline.size
  require heights[..index * columns] == earlier_heights[..index * columns]
  require outline[..index * words] == earlier_outline[..index * words]

  spec row_heights = heights[index * columns..(index + 1) * columns]
  spec row_outline = outline[index * words..(index + 1) * words]

  require are_stored(source.points(index), row_heights, row_outline, columns)

  claim source.is_in(heights, outline, index + 1)

  (floor, row) = (source.floor, source.first + index)
  prove every at in index * columns..(index + 1) * columns {
    heights[at] == saved_height(floor, source.first * columns + at)
  }

  prove every at in index * words..(index + 1) * words {
    floor.outline.words.get(source.first * words + at) == outline[at]
  } by {
    word = at - index * words
    row_has_point(floor, row, word * 64)
    prove every k in 0..64 {
      has_bit(outline[at], k) == has_bit(floor.outline.words[row * words + word], k)
    } by {
      row_has_point(floor, row, word * 64 + k)
    }
  }
}

// `text` is some of the lines that come next.
spec fn Parser.expects(self, text: [u8], floor: Floor) -> Bool {
  floor.rows > 0 and @has_start_of(floor) and are_lines(text.parts('\n'), floor, @lines)
}

// It has stored all of the floor's rows before these.
spec fn Parser.is_before(self, rows: [Row], floor: Floor) -> Bool {
  Source { floor, first: @rows }.has(rows, @columns)
    and @outline.size == @rows * floor.outline.words_per_row
    and Source { floor, first: 0 }.is_in(@heights, @outline, @rows)
}

// It's the saved text's line `number`, and is neither trimmed, a comment nor too short.
spec fn is_line(raw: [u8], floor: Floor, number: Int) -> Bool {
  0 <= number <= floor.rows
    and raw.trim() == raw
    and if number == floor.rows {
      raw.size == 0
    } else {
      raw == line_of(row_of(floor, number)) and raw.size >= 2 * floor.columns - 1 and raw[0] != '#'
    }
}

proof fn line_is_kept(raw: [u8], floor: Floor, number: Int) {
  require 0 <= number <= floor.rows
  require if number < floor.rows { raw == line_of(row_of(floor, number)) } else { raw.size == 0 }
  claim is_line(raw, floor, number)

  if number < floor.rows { saved_text.line_is_plain(row_of(floor, number)) }
}

proof fn is_the_floor(found: Floor, floor: Floor) {
  require found.rows == floor.rows, found.columns == floor.columns
  require Source { floor, first: 0 }.is_in(found.heights, found.outline.words, floor.rows)
  claim is_same_floor(found, floor)

  prove every row in 0..found.rows {
    every column in 0..found.columns {
      point = row * found.columns + column
      if found.has_floor_at(row, column) { found.heights.get(point) == floor.heights.get(point) }
    }
  } by {
    height_is_saved(floor, row, column)
  }
}
