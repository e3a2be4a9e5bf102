// The text form of a floor: a line for each row, with a whole number or an x for each point.
import parallel
import ./floor { Floor }
import ./point_set { PointSet }
import ./row_text { Words }
import ./saved_text { text_of, text_of_rows }
import ./units { Height }
import ./strip

pub type ScanError =
  | no_rows
  | bad_height(line: Int, column: Int)
  | uneven_row(line: Int, found: Int, expected: Int)

pub fn ScanError.message(self) -> Text {
  match self {
    :no_rows => "the scan has no rows"
    :bad_height(line, column) => "line {line}, column {column}: expected x, or a whole number of "
      + "tenths of a millimeter from {-units.max_height} to {units.max_height}"
    :uneven_row(line, found, expected) =>
      "line {line} has {found.with_noun("point", "points")}, but the first row has {expected}"
  }
}

const blanks = ascii_set(" \t\r")
const value_bytes = ascii_set_where(byte => byte is not ' ' | '\t' | '\r' | ',')

// Returns a row's points, with none where there's no floor. A comma needs a value on each side, so
// that an empty cell can't shift a row.
fn read_any_row(row: [u8], line: Int) -> List<Height?> {
  var points = List<Height?>(), at: Size = 0
  loop {
    end = row.skip(at, value_bytes)
    word = row[at..end]
    if word.size == 1 and word[0] is 'x' | 'X' {
      points.push(none)
    } else {
      number = word.to_int() else fail ScanError.bad_height(line, points.size + 1)
      points.push(Height.of(number) else fail ScanError.bad_height(line, points.size + 1))
    }

    at = row.skip(end, blanks)
    if at == row.size { return points }
    if row[at] == ',' { at = row.skip(at + 1, blanks) }
  }
}

// A row's text, and the number of its line.
data Row { text: [u8], line: Int }

fn Row.points(self, columns: Size) -> List<Height?> {
  points = read_any_row(@text, @line)
  if points.size != columns { fail ScanError.uneven_row(@line, points.size, columns) }
  points
}

fn read_rows(rows: [Row], columns: Size, edit heights: [Height], edit outline: [u64]) {
  var words = Words(columns)
  for index, row in rows {
    edit row_heights = heights.chunk(index, columns)
    edit row_outline = outline.chunk(index, point_set.words_for(columns))
    if row_text.read(row.text, edit words, edit row_heights, edit row_outline) { continue }

    row_outline.fill(0)
    for column, point in row.points(columns) {
      row_heights[column] = point else 0
      if point is not none { row_outline[column / 64] |= u64(1) << (column % 64) }
    }
  }
}

// A core is given about this many points at a time.
const points_per_job = 16_000

// Reads a scan a piece at a time. `heights` may be longer than the rows so far need.
pub type Parser {
  lines: Size = 0,
  rows: Size = 0,
  columns: Size = 0,
  heights: List<Height>,
  outline: List<u64> = [],
}

// Room for the most points that the text could hold costs no memory until it's used.
pub fn Parser.new(expected_bytes: Size) -> Parser {
  Parser { heights: List.filled(expected_bytes / 2 + 1, 0) }
}

// Adds whole lines. The last has no line ending.
pub fn Parser.add_lines(edit self, text: [u8]) {
  var rows = List<Row>(), short_row: Row? = none
  for raw in (if @lines == 0 { text.strip_prefix("\u{feff}") else text } else { text }).split(
    '\n'
  ) {
    @lines += 1
    row = Row { text: raw.trim(), line: @lines }
    if row.text.is_empty() or row.text[0] == '#' { continue }
    if @columns == 0 { @columns = read_any_row(row.text, row.line).size }

    // A row that's too short to be right gets no room, or a small file could ask for a great deal.
    if row.text.size < 2 * @columns - 1 {
      short_row = row
      break
    }

    rows.push(row)
  }

  if not rows.is_empty() { @add_rows(rows) }
  if short_row is some(row) { _ = row.points(@columns) }
}

fn Parser.add_rows(edit self, rows: [Row]) {
  (columns, words, first) = (@columns, point_set.words_for(@columns), @rows)
  @rows += rows.size
  @heights.grow_to(@rows * columns, 0)
  @outline.grow_to(@rows * words, 0)

  edit heights = @heights[first * columns..@rows * columns]
  edit outline = @outline[first * words..]
  per_job = points_per_job.ceil_div(columns)
  parallel.each_index(rows.size.ceil_div(per_job), job => {
    edit job_heights = heights.chunk_up_to(job, per_job * columns)
    edit job_outline = outline.chunk_up_to(job, per_job * words)
    read_rows(rows.chunk_up_to(job, per_job), columns, edit job_heights, edit job_outline)
  })
}

pub fn Parser.finish(take self) -> Floor {
  if @rows == 0 { fail ScanError.no_rows }
  var heights = take @heights
  heights.truncate(@rows * @columns)
  outline = PointSet { words_per_row: point_set.words_for(@columns), words: take @outline }
  Floor { rows: @rows, columns: @columns, heights, outline }
}

pub fn parse(text: [u8]) -> Floor {
  var parser = Parser(text.size)
  parser.add_lines(text)
  parser.finish()
}

// A buffer, of which `size` bytes are in use.
data Piece { text: List<u8>, size: Size = 0 }

spec fn Piece.holds(self, text: [u8]) -> Bool { @size <= @text.size and @text[..@size] == text }

fn Piece.write(edit self, floor: Floor, from: Size, to: Size) {
  claim @holds(text_of_rows(floor, from, to))

  @size = 0
  for row in from..min(to, floor.rows) {
    invariant @holds(text_of_rows(floor, from, row))

    heights = floor.heights.chunk(row, floor.columns)
    outline = floor.outline.words.chunk(row, floor.outline.words_per_row)
    proof unfold saved_text.row_of(floor, row)
    at = @size
    @size += row_text.write(heights, outline, edit @text[at..])
  }

  proof if floor.rows < to { saved_text.rows_end(floor, from, to) }
}

// `sent` is all that `add` has been given.
inline fn send<E>(text: [u8], add: fn([u8]) fails E, edit sent: ProofOnly<List<u8>>) {
  add(text)
  sent = proof_only(sent + text)
}

fn has_sent_all(sent: ProofOnly<List<u8>>, floor: Floor) {
  proved require sent == text_of(floor)
}

// Passes the scan's text to `add`, a piece at a time.
pub fn write<E>(floor: Floor, add: fn([u8]) fails E) {
  per_piece = (2 * points_per_job).ceil_div(floor.columns.round_up(strip.width))
  room = min(per_piece, floor.rows) * row_text.max_bytes(floor.columns)
  count = min(floor.rows.ceil_div(per_piece), 8)
  var pieces = List.filled(count, Piece { text: List.filled(room, 0) })
  var sent: ProofOnly<List<u8>> = proof_only([])
  var first: Size = 0
  while first < floor.rows {
    invariant pieces.size == count and sent == text_of_rows(floor, 0, first)

    pieces.parallel_each((index, edit piece) => {
      invariant every done in 0..index {
        pieces[done].holds(
          text_of_rows(floor, first + done * per_piece, first + (done + 1) * per_piece)
        )
      }

      piece.write(floor, first + index * per_piece, first + (index + 1) * per_piece)
    })

    for index, piece in pieces {
      invariant sent == text_of_rows(floor, 0, first + index * per_piece)

      send(piece.text[..piece.size], add, edit sent)
      proof saved_text.rows_join(
        floor,
        0,
        first + index * per_piece,
        first + (index + 1) * per_piece,
      )
    }

    first += count * per_piece
  }

  proof saved_text.rows_end(floor, 0, first)
  has_sent_all(sent, floor)
}
