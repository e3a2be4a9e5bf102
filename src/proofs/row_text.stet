// Each point is spelled as ordinary decimal, and is read back. The build tries every height, as
// there are few enough.
part of row_text

fn byte_of(bytes: u64, k: Int) -> u8 { u8.wrap(bytes >> (8 * (k & 7))) }

spec fn starts_with_word(bytes: u64, word: [u8]) -> Bool {
  word.size < 8 and every k in 0..word.size { byte_of(bytes, k) == word[k] }
}

fn spelling_of(point: Height?) -> (u64, u32) {
  digits = digits_of(point else 0, point is not none)
  (packed(digits.high, digits.low, digits.size, digits.mark), digits.size)
}

fn digits_in(bytes: u64, size: u32) -> u64 {
  first = u32.wrap(bytes) & 0xff
  aligned(bytes, if is_negative(first, size) or is_missing(first, size) { 0xff } else { 0 }, size)
}

// What one lane makes of a word: its height, and whether it's floor.
fn reading_of(bytes: u64, size: u32) -> (Height, Bool) {
  (first, digits) = (u32.wrap(bytes) & 0xff, digits_in(bytes, size))
  number = number_of(u32.wrap(digits), u32.wrap(digits >> 32))
  (height_of(number, is_negative(first, size)), not is_missing(first, size))
}

spec fn is_spelled(point: Height?, bytes: u64, size: u32) -> Bool {
  word = word_of(point)
  size == word.size + 1 and starts_with_word(bytes, word) and byte_of(bytes, word.size) == ' '
}

spec fn is_right(point: Height?) -> Bool {
  opaque
  (bytes, size) = spelling_of(point)
  is_spelled(point, bytes, size)
    and reading_of(bytes, size - 1) == (point else 0, point is not none)
}

fn try_point(point: Height?) {
  claim is_right(point)

  word = if point is some(height) { "{height}" } else { "x" }
  (bytes, size) = spelling_of(point)
  prove word.bytes == word_of(point)
  is_good = size == word.size + 1
    and word.size < 8
    and reading_of(bytes, size - 1) == (point else 0, point is not none)
    and byte_of(bytes, word.size) == ' '
    and every k in 0..word.size { byte_of(bytes, k) == word[k] }
  if not is_good { panic("a point was misspelled") }
}

type Tried { from: Height, to: Height }
  claim is_right(none) and every height in @from..@to + 1 { is_right(Height(height)) }

fn try_heights(from: Height, to: Height) -> Tried {
  try_point(none)
  for height in from..to + 1 { try_point(Height(height)) }

  Tried { from, to }
}

// All of them together would be more than one constant should take to work out.
const first_quarter = try_heights(-max_height, -max_height / 2)
const second_quarter = try_heights(-max_height / 2, 0)
const third_quarter = try_heights(0, max_height / 2)
const last_quarter = try_heights(max_height / 2, max_height)

proof fn every_point_is_right(point: Height?) {
  claim is_right(point)

  prove first_quarter.from == -max_height
    and first_quarter.to == second_quarter.from
    and second_quarter.to == third_quarter.from
  prove third_quarter.to == last_quarter.from and last_quarter.to == max_height

  if point is some(height) { prove is_right(Height(height)) }
}

spec fn point_in(heights: [Height; width], is_floor: u16, k: masks.Lane16) -> Height? {
  if has_lane(is_floor, k) { heights[k] } else { none }
}

proof fn adds_word(before: [u8], text: [u8], end: Int, point: Height?, bytes: u64, size: u32) {
  require is_spelled(point, bytes, size), 0 <= end, end + 8 <= text.size, before.size == text.size
  require text[..end] == before[..end], every k in 0..8 { text[end + k] == byte_of(bytes, k) }
  claim text[..end + size] == before[..end] + word_of(point) + [' ']
}

proof fn later_bytes_are_ignored(a: u64, b: u64, size: u32) {
  require 1 <= size < 8, every k in 0..8 { k >= size or byte_of(a, k) == byte_of(b, k) }
  claim reading_of(a, size) == reading_of(b, size)

  prove u32.wrap(a) & 0xff == u32.wrap(b) & 0xff by bits
  prove aligned(a, 0, size) == aligned(b, 0, size) by bits
  prove aligned(a, 0xff, size) == aligned(b, 0xff, size) by bits
}

proof fn word_is_read(bytes: u64, point: Height?) {
  require every k in 0..min(word_of(point).size, 8) { byte_of(bytes, k) == word_of(point)[k] }
  claim word_of(point).size < 8
  claim reading_of(bytes, u32(word_of(point).size)) == (point else 0, point is not none)

  every_point_is_right(point)
  later_bytes_are_ignored(bytes, spelling_of(point).0, u32(word_of(point).size))
}

spec fn is_unbroken(row: [u8], from: Int, to: Int) -> Bool {
  0 <= from and to <= row.size and every at in from..to { not is_separator(row[at]) }
}

spec fn has_bytes_at(bytes: u64, row: [u8], start: Int) -> Bool {
  0 <= start and every k in 0..min(row.size - start, 8) { byte_of(bytes, k) == row[start + k] }
}

proof fn loads_bytes(row: [u8], start: Int) {
  require 0 <= start, start + 8 <= row.size
  claim has_bytes_at(row.load_le64(start), row, start)
}

// A word runs from `start` up to a separator at `end`, or to the end of the row.
spec fn is_word(row: [u8], bytes: u64, start: Int, end: Int) -> Bool {
  opaque
  start <= end
    and is_unbroken(row, start, end)
    and (end == row.size or is_separator(row[end]))
    and has_bytes_at(bytes, row, start)
}

// The row begins with `count` words, and the next one starts at `next`.
spec fn are_cut(row: [u8], bytes: [u64], starts: [u32], count: Int, next: Int) -> Bool {
  0 <= count <= bytes.size
    and count <= starts.size
    and (if count == 0 { next == 0 } else { starts[0] == 0 })
    and every at in 0..count {
      is_word(
        row,
        bytes[at],
        starts[at],
        (if at + 1 == count { next } else { Int(starts[at + 1]) }) - 1,
      )
    }
}

proof fn cuts_one_more(
  row: [u8],
  earlier_bytes: [u64],
  earlier_starts: [u32],
  bytes: [u64],
  starts: [u32],
  count: Int,
  start: Int,
  end: Int,
) {
  require are_cut(row, earlier_bytes, earlier_starts, count, start),
    count < bytes.size,
    count < starts.size
  require every at in 0..count {
    bytes[at] == earlier_bytes[at] and starts[at] == earlier_starts[at]
  }

  require starts[count] == start, start <= end, is_unbroken(row, start, end)
  require end == row.size or is_separator(row[end]), has_bytes_at(bytes[count], row, start)
  claim are_cut(row, bytes, starts, count + 1, end + 1)
}

spec fn word_at(bytes: [u64], starts: [u32], at: Int) -> (Height, Bool) {
  require 0 <= at < bytes.size, at + 1 < starts.size

  reading_of(bytes[at], starts[at + 1] -% starts[at] -% 1)
}

spec fn are_read(
  bytes: [u64],
  starts: [u32],
  heights: [Height],
  outline: [u64],
  count: Int,
) -> Bool {
  0 <= count <= heights.size
    and count <= bytes.size
    and count < starts.size
    and (every at in 0..count {
      (heights[at], has_point(outline, at)) == word_at(bytes, starts, at)
    })
    and every at in count..outline.size * 64 { not has_point(outline, at) }
}

proof fn sets_strip(before: [u64], outline: [u64], at: Size, lanes: u16) {
  require at % width == 0, at / 64 < before.size
  require outline == before.with_item_at(at / 64, before[at / 64] | (u64(lanes) <<% (at % 64)))
  claim every column in 0..outline.size * 64 {
    has_point(outline, column)
      == (has_point(before, column) or (at <= column < at + width and has_lane(lanes, column - at)))
  }
}

spec fn are_words_of(row: [u8], bytes: [u64], starts: [u32], points: [Height?]) -> Bool {
  row == line_of(points)
    and are_cut(row, bytes, starts, points.size, row.size + 1)
    and points.size < starts.size
    and starts[points.size] == row.size + 1
}

proof fn words_start_in_place(row: [u8], bytes: [u64], starts: [u32], points: [Height?], at: Int) {
  require are_words_of(row, bytes, starts, points), 0 <= at <= points.size, points.size > 0
  decreases at
  claim starts[at] == saved_text.start_of(points, at)

  if at > 0 {
    words_start_in_place(row, bytes, starts, points, at - 1)
    saved_text.line_has_word(points, at - 1)
  }
}

proof fn words_are_points(row: [u8], bytes: [u64], starts: [u32], points: [Height?]) {
  require are_words_of(row, bytes, starts, points)
  claim every at in 0..points.size {
    word_at(bytes, starts, at) == (points[at] else 0, points[at] is not none)
  } by {
    words_start_in_place(row, bytes, starts, points, at)
    saved_text.line_has_word(points, at)
    word_is_read(bytes[at], points[at])
  }
}
