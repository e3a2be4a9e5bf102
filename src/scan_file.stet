// The text form of a floor: a line for each row, with a whole number or an x for each point.
part proofs/scan_file

import parallel
import ./floor { Floor }
import ./point_set { PointSet }
import ./row_text { Words }
import ./saved_text {
  are_lines, are_stored, has_point, is_same_floor, line_of, row_of, text_of, text_of_rows,
}
import ./units { Height }
import ./strip

pub type ScanError =
  | no_rows
  | bad_height(line: Int, column: Int)
  | uneven_row(line: Int, found: Int, expected: Int)
  | stray_comma(line: Int)
  | stray_return(line: Int)

pub fn ScanError.message(self) -> Text {
  match self {
    :no_rows => "the scan has no rows"
    :bad_height(line, column) => "line {line}, column {column}: expected x, or a whole number of "
      + "tenths of a millimeter from {-units.max_height} to {units.max_height}"
    :uneven_row(line, found, expected) =>
      "line {line} has {found.with_noun("point", "points")}, but the first row has {expected}"
    :stray_comma(line) =>
      "line {line} has commas between only some of its numbers. A height can't have one in it"
    :stray_return(line) =>
      "line {line} has a carriage return inside it. Lines have to end with LF or CR LF"
  }
}

const blanks = ascii_set(" \t")
const value_bytes = ascii_set_where(byte => byte is not ' ' | '\t' | ',')

// Returns a row's points, with none where there's no floor. It refuses whatever could put a point
// in the wrong place: an empty cell, a comma inside a height, or rows that have run together.
fn read_any_row(row: [u8], line: Int) -> List<Height?> {
  claim every saved: List<Height?> {
    if saved.size > 0 and row == line_of(saved) { succeeds and result == saved }
  }

  if row.has('\r') { fail ScanError.stray_return(line) }
  has_commas = row.has(',')
  var points = List<Height?>(), at: Size = 0
  loop {
    invariant every saved: List<Height?> {
      if saved.size > 0 and row == line_of(saved) { is_at_word(saved, points, at) }
    }

    end = row.skip(at, value_bytes)
    prove every saved: List<Height?> {
      if saved.size > 0 and row == line_of(saved) { is_next_word(row, saved, points.size, at, end) }
    } by {
      finds_word(row, saved, points.size)
    }

    word = row[at..end]
    if word.size == 1 and word[0] is 'x' | 'X' {
      points.push(none)
    } else {
      number = word.to_int() else fail ScanError.bad_height(line, points.size + 1)
      points.push(Height.of(number) else fail ScanError.bad_height(line, points.size + 1))
    }

    at = row.skip(end, blanks)
    if at == row.size { return points }
    if has_commas {
      if row[at] != ',' { fail ScanError.stray_comma(line) }
      at = row.skip(at + 1, blanks)
    } else if row[end..at].count(byte => byte == '\t') > 1 {
      fail ScanError.bad_height(line, points.size + 1)
    }
  }
}

// A cell can start with # too, as #N/A does, so a space or the end of the line has to follow.
fn is_comment(line: [u8]) -> Bool {
  rest = line.trim_start().strip_prefix("#") else return false
  rest.starts_with(" ") or rest == "" or rest == "\r"
}

// Returns none for a blank line or a comment. A tab at the start of a row comes after an empty
// cell, and a carriage return in a comment may hide rows, so both are kept for the row to be
// refused.
fn row_in(line: [u8]) -> [u8]? {
  text = line.trim()
  if is_comment(line) and not text.has('\r') { return none }
  if line[..line.size - line.trim_start().size].has('\t') { return line.trim_end() }
  if text.is_empty() { none } else { text }
}

// A row's text, and the number of its line.
data Row { text: [u8], line: Int }

fn Row.points(self, columns: Size) -> List<Height?> {
  points = read_any_row(@text, @line)
  if points.size != columns { fail ScanError.uneven_row(@line, points.size, columns) }
  points
}

// The slow way, for a row that the vector code doesn't take.
fn Row.store(self, edit heights: [Height], edit outline: [u64]) {
  claim every saved: List<Height?> {
    if saved.size == heights.size > 0 and @text == line_of(saved) {
      succeeds and are_stored(saved, heights, outline, saved.size)
    }
  }

  outline.fill(0)
  points = @points(heights.size)
  for column, point in points {
    invariant are_stored(points, heights, outline, column)

    heights[column] = point else 0
    if point is not none { outline[column / 64] |= u64(1) << (column % 64) }
  }
}

fn read_rows(rows: [Row], columns: Size, edit heights: [Height], edit outline: [u64]) {
  claim every source: Source {
    if source.has(rows, columns) { succeeds and source.is_in(heights, outline, rows.size) }
  }

  var words = Words(columns)
  for index, row in rows {
    invariant every source: Source {
      if source.has(rows, columns) { source.is_in(heights, outline, index) }
    }

    spec (earlier_heights, earlier_outline) = (heights, outline)
    edit row_heights = heights.chunk(index, columns)
    edit row_outline = outline.chunk(index, point_set.words_for(columns))
    prove every source: Source {
      if source.has(rows, columns) {
        row.text == line_of(source.points(index)) and source.points(index).size == columns
      }
    }

    if not row_text.read(row.text, edit words, edit row_heights, edit row_outline) {
      row.store(edit row_heights, edit row_outline)
    }

    prove every source: Source {
      if source.has(rows, columns) { source.is_in(heights, outline, index + 1) }
    } by {
      stores_row(source, index, earlier_heights, earlier_outline, heights, outline)
    }
  }
}

// A core is given about this many points at a time.
const points_per_job = 16_000

// Reads a scan a piece at a time. `heights` may be longer than the rows so far need.
pub type Parser {
  lines: Size = 0,
  rows: Size = 0,
  columns: Size = 0,
  heights: List<Height>,
  outline: List<u64> = [],
}

// So far it has read the start of this floor's saved text.
pub spec fn Parser.has_start_of(self, floor: Floor) -> Bool {
  @lines <= floor.rows + 1
    and @rows == min(@lines, floor.rows)
    and @columns == (if @rows == 0 { 0 } else { floor.columns })
    and @outline.size == @rows * floor.outline.words_per_row
    and Source { floor, first: 0 }.is_in(@heights, @outline, @rows)
}

// And `text` is all of the rest.
pub spec fn Parser.awaits(self, text: [u8], floor: Floor) -> Bool {
  opaque
  lines = text.parts('\n')
  floor.rows > 0
    and @has_start_of(floor)
    and are_lines(lines, floor, @lines)
    and @lines + lines.size == floor.rows + 1
}

pub spec fn Parser.has_all_of(self, floor: Floor) -> Bool {
  @has_start_of(floor) and @rows == floor.rows > 0
}

// Room for the most points that the text could hold costs no memory until it's used.
pub fn Parser.new(expected_bytes: Size) -> Parser {
  claim every floor: Floor {
    if floor.rows > 0 { result.awaits(text_of(floor), floor) }
  } by {
    saved_text.text_has_lines(floor, 0)
  }

  Parser { heights: List.filled(expected_bytes / 2 + 1, 0) }
}

// Adds whole lines. The last has no line ending.
pub fn Parser.add_lines(edit self, text: [u8]) {
  claim every floor: Floor {
    if (old self).awaits(text, floor) { succeeds and @has_all_of(floor) }
  }

  claim every floor: Floor {
    every rest: List<u8> {
      if (old self).awaits(text + ['\n'] + rest, floor) { succeeds and @awaits(rest, floor) }
    }
  }

  @add_some_lines(text)
}

fn Parser.add_some_lines(edit self, text: [u8]) {
  claim every floor: Floor {
    if (old self).expects(text, floor) {
      succeeds and @has_start_of(floor) and @lines == old @lines + text.parts('\n').size
    }
  }

  body = if @lines == 0 { text.strip_prefix("\u{feff}") else text } else { text }
  prove every floor: Floor {
    if (old self).expects(text, floor) { body == text }
  }

  var rows = List<Row>(), short_row: Row? = none
  spec lines = body.parts('\n')
  for raw in body.split('\n') {
    invariant old @lines <= @lines <= old @lines + lines.size
      and _rest.remaining() == lines[@lines - old @lines..]
    invariant every floor: Floor {
      if (old self).expects(text, floor) {
        rows.size == min(@lines, floor.rows) - @rows
          and Source { floor, first: @rows }.has(rows, floor.columns)
          and @columns == (if @lines == 0 { 0 } else { floor.columns })
      }
    }

    prove raw == lines[@lines - old @lines]
    prove every floor: Floor {
      if (old self).expects(text, floor) { is_line(raw, floor, @lines) }
    } by {
      line_is_kept(raw, floor, @lines)
    }

    @lines += 1
    kept = row_in(raw) else continue
    row = Row { text: kept, line: @lines }
    if @columns == 0 { @columns = read_any_row(row.text, row.line).size }

    // A row that's too short to be right gets no room, or a small file could ask for a great deal.
    if row.text.size < 2 * @columns - 1 {
      short_row = row
      break
    }

    rows.push(row)
  }

  if not rows.is_empty() { @add_rows(rows) }
  if short_row is some(row) { _ = row.points(@columns) }
}

fn Parser.add_rows(edit self, rows: [Row]) {
  claim @lines == old @lines and @columns == old @columns
  claim if succeeds { @rows == old @rows + rows.size }
  claim every floor: Floor {
    if (old self).is_before(rows, floor) {
      succeeds
        and @outline.size == @rows * floor.outline.words_per_row
        and Source { floor, first: 0 }.is_in(@heights, @outline, @rows)
    }
  }

  (columns, words, first) = (@columns, point_set.words_for(@columns), @rows)
  @rows += rows.size
  @heights.grow_to(@rows * columns, 0)
  @outline.grow_to(@rows * words, 0)
  read_in_jobs(
    rows,
    columns,
    edit @heights[first * columns..@rows * columns],
    edit @outline[first * words..],
  )
}

fn read_in_jobs(rows: [Row], columns: Size, edit heights: [Height], edit outline: [u64]) {
  claim every source: Source {
    if source.has(rows, columns) { succeeds and source.is_in(heights, outline, rows.size) }
  }

  (words, per_job) = (point_set.words_for(columns), points_per_job.ceil_div(columns))
  var mistakes = List<ScanError?>.filled(rows.size.ceil_div(per_job), none)
  parallel.each_index(mistakes.size, job => {
    invariant every source: Source {
      if source.has(rows, columns) {
        source.is_in(heights, outline, min(job * per_job, rows.size))
          and every mistake in mistakes { mistake is none }
      }
    }

    edit job_heights = heights.chunk_up_to(job, per_job * columns)
    edit job_outline = outline.chunk_up_to(job, per_job * words)
    job_rows = rows.chunk_up_to(job, per_job)
    prove every source: Source {
      if source.has(rows, columns) { source.after(job * per_job).has(job_rows, columns) }
    }

    read_rows(job_rows, columns, edit job_heights, edit job_outline) catch e { mistakes[job] = e }
    prove every source: Source {
      if source.has(rows, columns) {
        source.after(job * per_job).is_in(job_heights, job_outline, job_rows.size)
      }
    }
  })

  for mistake in mistakes {
    if mistake is some(first) { fail first }
  }
}

pub fn Parser.finish(take self) -> Floor {
  claim every floor: Floor {
    if @has_all_of(floor) { succeeds and is_same_floor(result, floor) }
  } by {
    if succeeds { is_the_floor(result, floor) }
  }

  if @rows == 0 { fail ScanError.no_rows }
  var heights = take @heights
  heights.truncate(@rows * @columns)
  outline = PointSet { words_per_row: point_set.words_for(@columns), words: take @outline }

  // allow(slow-guard): it looks at a word or two of each row, once for each scan.
  Floor { rows: @rows, columns: @columns, heights, outline }
}

pub fn parse(text: [u8]) -> Floor {
  claim every floor: Floor {
    if floor.rows > 0 and text == text_of(floor) { succeeds and is_same_floor(result, floor) }
  }

  var parser = Parser(text.size)
  parser.add_lines(text)
  parser.finish()
}

// A buffer, of which `size` bytes are in use.
data Piece { text: List<u8>, size: Size = 0 }

spec fn Piece.holds(self, text: [u8]) -> Bool { @size <= @text.size and @text[..@size] == text }

fn Piece.write(edit self, floor: Floor, from: Size, to: Size) {
  claim @holds(text_of_rows(floor, from, to))

  @size = 0
  for row in from..min(to, floor.rows) {
    invariant @holds(text_of_rows(floor, from, row))

    heights = floor.heights.chunk(row, floor.columns)
    outline = floor.outline.words.chunk(row, floor.outline.words_per_row)
    proof unfold saved_text.row_of(floor, row)
    at = @size
    @size += row_text.write(heights, outline, edit @text[at..])
  }
}

// `sent` is all that `add` has been given.
inline fn send<E>(text: [u8], add: fn([u8]) fails E, edit sent: ProofOnly<List<u8>>) {
  add(text)
  sent = proof_only(sent + text)
}

fn has_sent_all(sent: ProofOnly<List<u8>>, floor: Floor) {
  proved require sent == text_of(floor)
}

// Passes the scan's text to `add`, a piece at a time.
pub fn write<E>(floor: Floor, add: fn([u8]) fails E) {
  per_piece = (2 * points_per_job).ceil_div(floor.columns.round_up(strip.width))
  room = min(per_piece, floor.rows) * row_text.max_bytes(floor.columns)
  count = min(floor.rows.ceil_div(per_piece), 8)
  var pieces = List.filled(count, Piece { text: List.filled(room, 0) })
  var sent: ProofOnly<List<u8>> = proof_only([])
  var first: Size = 0
  while first < floor.rows {
    // Every earlier row has been sent, in order.
    invariant pieces.size == count and sent == text_of_rows(floor, 0, first)

    pieces.parallel_each((index, edit piece) => {
      invariant every done in 0..index {
        pieces[done].holds(
          text_of_rows(floor, first + done * per_piece, first + (done + 1) * per_piece)
        )
      }

      piece.write(floor, first + index * per_piece, first + (index + 1) * per_piece)
    })

    for index, piece in pieces {
      invariant sent == text_of_rows(floor, 0, first + index * per_piece)

      send(piece.text[..piece.size], add, edit sent)
      proof saved_text.rows_join(
        floor,
        0,
        first + index * per_piece,
        first + (index + 1) * per_piece,
      )
    }

    first += count * per_piece
  }

  proof saved_text.rows_end(floor, 0, first)
  has_sent_all(sent, floor)
}
