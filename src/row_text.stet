// Reads and writes one row of a scan in vector lanes. A point's text fits in a 64-bit word.
part proofs/row_text

import masks
import ./saved_text { are_stored, has_point, line_of, points_of, word_of, words_of }
import ./strip { has_lane, width }
import ./units { Height, max_height }
import ./band

const zeros: u64 = 0x3030_3030_3030_3030

// Room for a row's words, and for where each starts. One more start marks the end of the last.
pub type Words { bytes: List<u64>, starts: List<u32> }

pub fn Words.new(columns: Size) -> Words {
  Words { bytes: List.filled(columns + 80, 0), starts: List.filled(columns + 80, 0) }
}

inline fn is_separator(byte: u8) -> Bool { (byte == ' ') | (byte == ',') | (byte == '\t') }

// Cuts a row at every space, tab and comma. Returns false unless that makes `columns` words.
inline fn Words.cut(edit self, row: [u8], columns: Size) -> Bool {
  proved require row.size < u32.max_value()
  claim if result {
    are_cut(row, @bytes, @starts, columns, row.size + 1) and @starts[columns] == row.size + 1
  }

  edit bytes = @bytes[..columns + 80]
  edit starts = @starts[..columns + 80]
  var count: Size = 0, start: Size = 0, at: Size = 0
  while at + 72 <= row.size {
    invariant start <= at <= row.size and is_unbroken(row, start, at)
    invariant are_cut(row, bytes, starts, count, start)

    if count > columns { return false }
    block = row[at..at + 64]
    var ends = masks.bitmask_x64(k => is_separator(block[k]))
    while ends != 0 {
      invariant every k in 0..64 {
        has_bit(ends, k) == (at + k >= start and is_separator(row[at + k]))
      }

      end = at + masks.first_set_bit(ends)
      spec (earlier_bytes, earlier_starts) = (bytes, starts)
      (bytes[count], starts[count]) = (row.load_le64(start), u32.wrap(start))
      proof loads_bytes(row, start)
      proof cuts_one_more(row, earlier_bytes, earlier_starts, bytes, starts, count, start, end)
      (count, start) = (count + 1, end + 1)
      ends = masks.clear_first_set_bit(ends)
    }

    at += 64
  }

  for end in at..row.size + 1 {
    invariant start <= end and are_cut(row, bytes, starts, count, start)
    invariant if end <= row.size { is_unbroken(row, start, end) } else { start == row.size + 1 }

    if end < row.size and not is_separator(row[end]) { continue }
    if count >= columns { return false }
    (bytes[count], starts[count]) =
      (row[start..].first_items(8).load_le64_padded(), u32.wrap(start))
    (count, start) = (count + 1, end + 1)
  }

  starts[count] = u32.wrap(start)
  count == columns
}

// The number that four digits spell, with the first in the lowest byte. None of these steps wraps
// if they are digits.
inline fn four_digits(digits: u32) -> u32 {
  pairs = (digits *% 10 +% (digits >> 8)) & 0x00ff_00ff
  (pairs *% 100 +% (pairs >> 16)) & 0xffff
}

inline fn has_only_digits(digits: u32) -> Bool {
  (((digits +% 0x7676_7676) | digits) & 0x8080_8080) == 0
}

// Some points, with a bit for each that's floor and each whose word was understood.
data Points { heights: [Height; width], is_floor: u16, is_read: u16 }

inline fn is_negative(first: u32, size: u32) -> Bool { (first == '-') & (size > 1) }
inline fn is_missing(first: u32, size: u32) -> Bool { ((first | 0x20) == 'x') & (size == 1) }

// A sign or an x becomes a leading zero, and the shift drops what comes after the word.
inline fn aligned(bytes: u64, blank: u32, size: u32) -> u64 {
  ((bytes ^ zeros) & ~u64(blank)) <<% Int((64 -% 8 *% u64(size)) & 63)
}

inline fn number_of(high: u32, low: u32) -> u32 { four_digits(high) *% 10_000 +% four_digits(low) }

inline fn height_of(number: u32, is_below_zero: Bool) -> Height {
  magnitude = if number <= max_height { i32(number) } else { 0 }
  if is_below_zero { -magnitude } else { magnitude }
}

inline fn read_words(bytes: [u64], starts: [u32]) -> Points {
  require bytes.size == width, starts.size == width + 1
  claim every k in 0..width {
    (result.heights[k], has_lane(result.is_floor, k))
      == reading_of(bytes[k], starts[k + 1] -% starts[k] -% 1)
  }

  var sizes = [u32(0); width], firsts = [u32(0); width]
  for k in 0..width { sizes[k] = starts[k + 1] -% starts[k] -% 1 }
  for k in 0..width { firsts[k] = u32.wrap(bytes[k]) & 0xff }
  negative = masks.bitmask_x16(k => is_negative(firsts[k], sizes[k]))
  missing = masks.bitmask_x16(k => is_missing(firsts[k], sizes[k]))
  prove every k in 0..width {
    has_lane(negative | missing, k)
        == (is_negative(firsts[k], sizes[k]) or is_missing(firsts[k], sizes[k]))
      and has_lane(~missing, k) == not is_missing(firsts[k], sizes[k])
  }

  var digits = [u64(0); width]
  var blanks = [u32(0); width], high = [u32(0); width], low = [u32(0); width]
  for k in 0..width {
    blanks[k] = if has_lane(negative | missing, k) { 0xff } else { 0 }
  }

  for k in 0..width { digits[k] = aligned(bytes[k], blanks[k], sizes[k]) }
  prove every k in 0..width { digits[k] == digits_in(bytes[k], sizes[k]) }
  for k in 0..width {
    (high[k], low[k]) = (u32.wrap(digits[k]), u32.wrap(digits[k] >> 32))
  }

  var numbers = [u32(0); width], heights: [Height; width] = [0; width]
  for k in 0..width { numbers[k] = number_of(high[k], low[k]) }
  is_read = masks.bitmask_x16(k => {
    has_only_digits(high[k])
      & has_only_digits(low[k])
      & (sizes[k] -% 1 < 8)
      & (numbers[k] <= max_height)
  })

  for k in 0..width { heights[k] = height_of(numbers[k], has_lane(negative, k)) }
  Points { heights, is_floor: ~missing, is_read }
}

// Reads a row of the usual kind, with one separator between words of up to 8 bytes and no + signs.
// Either all of those are commas, or none is. For any other row, and for a mistake, it returns
// false and leaves `heights` and `outline` in any state.
pub simd fn read(
  row: [u8],
  edit words: Words,
  edit heights: [Height],
  edit outline: [u64],
) -> Bool {
  claim every points: List<Height?> {
    if result and points.size == heights.size > 0 and row == line_of(points) {
      are_stored(points, heights, outline, points.size)
    }
  } by {
    words_are_points(row, words.bytes, words.starts, points)
  }

  if row.has(',') and (row.has(' ') or row.has('\t')) { return false }
  if row.size >= u32.max_value() or not words.cut(row, heights.size) { return false }

  outline.fill(0)
  for at in 0..heights.size by width {
    invariant at % width == 0
      and are_read(words.bytes, words.starts, heights, outline, min(at, heights.size))

    points = read_words(words.bytes[at..at + width], words.starts[at..at + width + 1])
    wanted = u16.max_value() >> max(at + width - heights.size, 0)
    if (points.is_read & wanted) != wanted { return false }
    spec (earlier_heights, earlier_outline) = (heights, outline)
    outline[at / 64] |= u64(points.is_floor & wanted) << (at % 64)
    if at + width <= heights.size {
      edit strip = heights[at..at + width]
      for k in 0..width { strip[k] = points.heights[k] }
    } else {
      rest = heights.size - at
      heights[at..].copy_from(points.heights[..rest])
    }

    proof sets_strip(earlier_outline, outline, at, points.is_floor & wanted)
    prove every k in 0..width {
      has_lane(points.is_floor & wanted, k)
        == (has_lane(points.is_floor, k) and at + k < heights.size)
    }

    prove every column in at..min(at + width, heights.size) {
      (heights[column], has_point(outline, column)) == word_at(words.bytes, words.starts, column)
    }
  }

  true
}

// The texts of some points, each with a space after it, and their sizes.
data Spelled { bytes: [u64; width], sizes: [u32; width] }

// The two digits of a number under 100, with the first in the lower byte.
inline fn two_digits(number: u32) -> u32 {
  tens = (number *% 103) >> 10
  tens | ((number -% tens *% 10) <<% 8)
}

// A point's text with leading zeros, in two halves, and the mark that replaces the last zero.
data Digits { high: u32, low: u32, size: u32, mark: u32 }

inline fn digits_of(height: Height, is_floor: Bool) -> Digits {
  number = u32.wrap(max(height, -height))

  // These multiply and shift in place of dividing by 100, which is exact up to `max_height`.
  hundreds = ((number >> 2) *% 5243) >> 17
  myriads = (hundreds *% 5243) >> 19
  middle = two_digits(hundreds -% myriads *% 100)
  high = (two_digits(myriads) <<% 8) | (middle <<% 24)
  low = (middle >> 8) | (two_digits(number -% hundreds *% 100) <<% 8) | (u32(' ' ^ '0') << 24)

  var size: u32 = if height < 0 { 3 } else { 2 }
  size = if number >= 10 { size +% 1 } else { size }
  size = if number >= 100 { size +% 1 } else { size }
  size = if number >= 1000 { size +% 1 } else { size }
  size = if number >= 10_000 { size +% 1 } else { size }
  size = if number >= 100_000 { size +% 1 } else { size }

  // A sign or an x takes the place of a leading zero.
  sign: u32 = if height < 0 { u32('-' ^ '0') } else { 0 }
  Digits { high, low, size, mark: if is_floor { sign } else { u32('x' ^ '0') } }
}

inline fn packed(high: u32, low: u32, size: u32, mark: u32) -> u64 {
  text = (u64(high) | (u64(low) << 32)) >> Int((64 -% 8 *% u64(size)) & 63)
  text ^ u64(mark) ^ zeros
}

inline fn spell(heights: [Height; width], is_floor: u16) -> Spelled {
  claim every k in 0..width {
    is_spelled(point_in(heights, is_floor, k), result.bytes[k], result.sizes[k])
  } by {
    every_point_is_right(point_in(heights, is_floor, k))
    unfold is_right(point_in(heights, is_floor, k))
  }

  var high = [u32(0); width], low = [u32(0); width]
  var sizes = [u32(0); width], marks = [u32(0); width]
  for k in 0..width {
    invariant every done in 0..k {
      point = point_in(heights, is_floor, done)
      digits_of(point else 0, point is not none)
        == Digits { high: high[done], low: low[done], size: sizes[done], mark: marks[done] }
    }

    digits = digits_of(if has_lane(is_floor, k) { heights[k] } else { 0 }, has_lane(is_floor, k))
    (high[k], low[k], sizes[k], marks[k]) = (digits.high, digits.low, digits.size, digits.mark)
  }

  var bytes = [u64(0); width]
  for k in 0..width { bytes[k] = packed(high[k], low[k], sizes[k], marks[k]) }

  Spelled { bytes, sizes }
}

// The room that `write` needs for a row.
pub fn max_bytes(columns: Size) -> Size { 8 * columns.round_up(width) }

// Writes a row and its line ending at the start of `text`, and returns the number of bytes.
pub simd fn write(heights: [Height], outline: [u64], edit text: [u8]) -> Size {
  require heights.size > 0, text.size >= max_bytes(heights.size)
  claim result <= text.size and text[..result] == line_of(points_of(heights, outline)) + ['\n']

  spec points = points_of(heights, outline)
  var end: Size = 0
  for at in 0..heights.size by width {
    invariant end <= text.size and text[..end] == words_of(points, min(at, heights.size))

    (lanes, is_floor) = (band.heights_at(heights, at), u16.wrap(outline[at / 64] >> (at % 64)))
    prove at % width == 0
    spelled = spell(lanes, is_floor)
    for k in 0..min(width, heights.size - at) {
      invariant end <= text.size and text[..end] == words_of(points, at + k)

      prove points[at + k] == point_in(lanes, is_floor, k)
      spec before = text
      text.store_le64(end, spelled.bytes[k])
      proof adds_word(before, text, end, points[at + k], spelled.bytes[k], spelled.sizes[k])
      end += spelled.sizes[k]
    }
  }

  text[end - 1] = '\n'
  end
}
