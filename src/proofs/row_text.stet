// Each point is spelled as ordinary decimal. The build tries every height, as there are few enough.
part of row_text

fn byte_of(bytes: u64, k: Int) -> u8 { u8.wrap(bytes >> (8 * (k & 7))) }

spec fn starts_with_word(bytes: u64, word: [u8]) -> Bool {
  word.size < 8 and every k in 0..word.size { byte_of(bytes, k) == word[k] }
}

fn spelling_of(point: Height?) -> (u64, u32) {
  digits = digits_of(point else 0, point is not none)
  (packed(digits.high, digits.low, digits.size, digits.mark), digits.size)
}

spec fn is_spelled(point: Height?, bytes: u64, size: u32) -> Bool {
  word = word_of(point)
  size == word.size + 1 and starts_with_word(bytes, word) and byte_of(bytes, word.size) == ' '
}

spec fn is_right(point: Height?) -> Bool {
  opaque
  (bytes, size) = spelling_of(point)
  is_spelled(point, bytes, size)
}

fn try_point(point: Height?) {
  claim is_right(point)

  word = if point is some(height) { "{height}" } else { "x" }
  (bytes, size) = spelling_of(point)
  prove word.bytes == word_of(point) by { unfold word_of(point) }
  is_good = size == word.size + 1
    and word.size < 8
    and byte_of(bytes, word.size) == ' '
    and every k in 0..word.size { byte_of(bytes, k) == word[k] }
  if not is_good { panic("a point was misspelled") }
  proof unfold is_right(point)
}

type Tried { from: Height, to: Height }
  claim is_right(none) and every height in @from..@to + 1 { is_right(Height(height)) }

fn try_heights(from: Height, to: Height) -> Tried {
  try_point(none)
  for height in from..to + 1 {
    invariant every done in from..height { is_right(Height(done)) }

    try_point(Height(height))
  }

  Tried { from, to }
}

// All of them together would be more than one constant should take to work out.
const first_quarter = try_heights(-max_height, -max_height / 2)
const second_quarter = try_heights(-max_height / 2, 0)
const third_quarter = try_heights(0, max_height / 2)
const last_quarter = try_heights(max_height / 2, max_height)

proof fn every_point_is_right(point: Height?) {
  claim is_right(point)

  prove first_quarter.from == -max_height
    and first_quarter.to == second_quarter.from
    and second_quarter.to == third_quarter.from
  prove third_quarter.to == last_quarter.from and last_quarter.to == max_height

  if point is some(height) { prove is_right(Height(height)) }
}

spec fn point_in(heights: [Height; width], is_floor: u16, k: masks.Lane16) -> Height? {
  if has_lane(is_floor, k) { heights[k] } else { none }
}

proof fn strip_has_bit(outline: [u64], at: Size, k: masks.Lane16) {
  require at % width == 0, at / 64 < outline.size
  claim (at + k) / 64 == at / 64
  claim has_lane(u16.wrap(outline[at / 64] >> (at % 64)), k)
    == has_bit(outline[at / 64], (at + k) % 64)

  prove at % 64 == at / width % 4 * width
  prove (at + k) % 64 == at % 64 + k
}

proof fn adds_word(before: [u8], text: [u8], end: Int, point: Height?, bytes: u64, size: u32) {
  require is_spelled(point, bytes, size), 0 <= end, end + 8 <= text.size, before.size == text.size
  require text[..end] == before[..end], every k in 0..8 { text[end + k] == byte_of(bytes, k) }
  claim text[..end + size] == before[..end] + word_of(point) + [' ']

  prove every at in end..end + size - 1 { text[at] == word_of(point)[at - end] } by {
    prove text[end + (at - end)] == byte_of(bytes, at - end)
  }

  prove text[end..end + size - 1] == word_of(point)
  prove text[end + word_of(point).size] == ' '
}
