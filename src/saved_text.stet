// The text that `--repaired` saves, for claims. None of this runs.
import ./floor { Floor }
import ./units { Height }

pub spec fn word_of(point: Height?) -> [u8] {
  opaque

  claim result.size >= 1 and every byte in result { byte is '0'..='9' | '-' | 'x' }
  claim (result[0] == 'x') == (point is none) and (point is not none or result.size == 1)
  claim if point is some(height) { parsed_int(result) == height }

  if point is some(height) { signed_decimal(height) } else { ['x'] }
}

// The first `count` points, with a space after each.
pub spec fn words_of(points: [Height?], count: Int) -> [u8] {
  require 0 <= count <= points.size
  decreases count
  claim result.size >= 2 * count

  if count == 0 {
    []
  } else {
    words_of(points, count - 1) + word_of(points[count - 1]) + [' ']
  }
}

pub spec fn line_of(points: [Height?]) -> [u8] {
  words = words_of(points, points.size)
  words[..max(words.size - 1, 0)]
}

// One row's points, from its heights and the words of its outline.
pub spec fn points_of(heights: [Height], outline: [u64]) -> [Height?] {
  opaque

  claim result.size == heights.size
  claim every at in 0..heights.size { result[at] == point_of(heights, outline, at) }

  range_list(0, heights.size).map(at => point_of(heights, outline, at))
}

pub spec fn point_of(heights: [Height], outline: [u64], at: Int) -> Height? {
  if has_point(outline, at) { heights.get(at) } else { none }
}

pub spec fn has_point(outline: [u64], at: Int) -> Bool {
  has_bit(outline.get(at / 64) else 0, at % 64)
}

// A row has the first `count` points, with a height of 0 where there's no floor, and no other bits.
pub spec fn are_stored(points: [Height?], heights: [Height], outline: [u64], count: Int) -> Bool {
  0 <= count <= points.size
    and count <= heights.size
    and (every at in 0..count {
      heights[at] == (points[at] else 0) and has_point(outline, at) == (points[at] is not none)
    })
    and every at in count..outline.size * 64 { not has_point(outline, at) }
}

pub spec fn row_of(floor: Floor, row: Int) -> [Height?] {
  opaque

  require 0 <= row < floor.rows
  claim result.size == floor.columns

  (columns, words) = (floor.columns, floor.outline.words_per_row)
  points_of(
    floor.heights[row * columns..(row + 1) * columns],
    floor.outline.words[row * words..(row + 1) * words],
  )
}

// The rows `from..to`, as far as the floor has them.
pub spec fn text_of_rows(floor: Floor, from: Int, to: Int) -> [u8] {
  decreases to - from

  if to <= from { return [] }
  earlier = text_of_rows(floor, from, to - 1)
  if 0 < to <= floor.rows { earlier + line_of(row_of(floor, to - 1)) + ['\n'] } else { earlier }
}

pub spec fn text_of(floor: Floor) -> [u8] { text_of_rows(floor, 0, floor.rows) }

pub proof fn rows_join(floor: Floor, from: Int, middle: Int, to: Int) {
  require from <= middle <= to
  decreases to - middle
  claim text_of_rows(floor, from, middle) + text_of_rows(floor, middle, to)
    == text_of_rows(floor, from, to)

  if middle < to { rows_join(floor, from, middle, to - 1) }
}

pub proof fn rows_end(floor: Floor, from: Int, to: Int) {
  require floor.rows <= to
  decreases to - from
  claim text_of_rows(floor, from, to) == text_of_rows(floor, from, floor.rows)

  if from < to and floor.rows < to { rows_end(floor, from, to - 1) }
}

// Where a point's word starts in its line.
pub spec fn start_of(points: [Height?], at: Int) -> Int {
  require 0 <= at <= points.size

  words_of(points, at).size
}

proof fn words_grow(points: [Height?], count: Int, more: Int) {
  require 0 <= count <= more <= points.size
  decreases more
  claim words_of(points, count).is_prefix_of(words_of(points, more))

  if count < more { words_grow(points, count, more - 1) }
}

pub proof fn line_has_word(points: [Height?], at: Int) {
  require 0 <= at < points.size

  spec (line, start, end) = (line_of(points), start_of(points, at), start_of(points, at + 1) - 1)
  claim end == start + word_of(points[at]).size and end <= line.size
  claim line[start..end] == word_of(points[at])
  claim every index in start..end { line[index] is '0'..='9' | '-' | 'x' }
  claim if at + 1 < points.size {
    end + 1 < line.size and line[end] == ' '
  } else {
    end == line.size
  }

  if at + 1 < points.size { words_grow(points, at + 2, points.size) }
}

// It has the same grid and outline, and the same height wherever there's floor.
pub spec fn is_same_floor(a: Floor, b: Floor) -> Bool {
  a.rows == b.rows
    and a.columns == b.columns
    and a.outline == b.outline
    and every row in 0..a.rows {
      every column in 0..a.columns {
        point = row * a.columns + column
        if a.has_floor_at(row, column) { a.heights.get(point) == b.heights.get(point) }
      }
    }
}

proof fn words_are_plain(points: [Height?], count: Int) {
  require 0 <= count <= points.size
  decreases count
  claim every byte in words_of(points, count) { byte is '0'..='9' | '-' | 'x' | ' ' }

  if count > 0 { words_are_plain(points, count - 1) }
}

// Nothing in a line makes it a comment, or is trimmed off it.
pub proof fn line_is_plain(points: [Height?]) {
  require points.size > 0

  spec line = line_of(points)
  claim line.size >= 2 * points.size - 1 and not line.has('\n')
  claim line[0] is '0'..='9' | '-' | 'x' and line[line.size - 1] is '0'..='9' | '-' | 'x'

  words_are_plain(points, points.size)
}

// They're the saved text's lines from `first` on. An empty one comes after its last line ending.
pub spec fn are_lines(lines: [[u8]], floor: Floor, first: Int) -> Bool {
  0 <= first and first + lines.size <= floor.rows + 1 and every at, line in lines {
    if first + at < floor.rows {
      line == line_of(row_of(floor, first + at))
    } else {
      line.size == 0
    }
  }
}

pub proof fn text_has_lines(floor: Floor, first: Int) {
  require 0 <= first <= floor.rows
  decreases floor.rows - first

  spec lines = text_of_rows(floor, first, floor.rows).parts('\n')
  claim are_lines(lines, floor, first) and first + lines.size == floor.rows + 1

  if first < floor.rows {
    text_has_lines(floor, first + 1)
    rows_join(floor, first, first + 1, floor.rows)
    line_is_plain(row_of(floor, first))
  }
}
