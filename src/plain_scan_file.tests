// Reading and writing a scan in their plain form, one point at a time.
import ./floor { Floor }
import ./point_set { PointSet }
import ./scan_file { ScanError }
import ./units { Height }

const spaces = ascii_set(" ")
const blanks = ascii_set(" \t")
const value_bytes = ascii_set_where(byte => byte is not ' ' | '\t' | ',')

// Adds a row's points. If it has a comma, there's one between each two of them. If not, there's at
// most one tab.
fn read_row(row: [u8], line: Int, edit heights: List<Height>, edit is_floor: List<Bool>) {
  if row.has('\r') { fail ScanError.stray_return(line) }
  var at: Size = 0, column = 1
  loop {
    end = row.skip(at, value_bytes)
    word = row[at..end]
    is_missing = word.size == 1 and word[0] is 'x' | 'X'
    number = if is_missing { 0 } else { word.to_int() else fail ScanError.bad_height(line, column) }
    heights.push(Height.of(number) else fail ScanError.bad_height(line, column))
    is_floor.push(not is_missing)

    if end == row.size { return }
    if row.has(',') {
      comma = row.skip(end, blanks)
      if row[comma] != ',' { fail ScanError.stray_comma(line) }
      at = row.skip(comma + 1, blanks)
    } else {
      at = row.skip(end, spaces)
      if row[at] == '\t' { at = row.skip(at + 1, spaces) }
    }

    column += 1
  }
}

pub fn parse(text: [u8]) -> Floor {
  var heights = List<Height>(), is_floor = List<Bool>()
  var rows: Size = 0, columns: Size = 0, line = 0
  for raw in (text.strip_prefix("\u{feff}") else text).split('\n') {
    line += 1
    first_word = (raw.strip_suffix("\r") else raw).trim_start().cut(' ').0
    if first_word == "#" and not raw.trim().has('\r') { continue }
    starts_empty = raw.first_where(byte => byte == '\t' or not byte.is_space()) == '\t'
    row = if starts_empty { raw.trim_end() } else { raw.trim() }
    if row.is_empty() and not starts_empty { continue }

    read_row(row, line, edit heights, edit is_floor)
    found = heights.size - rows * columns
    if rows == 0 { columns = found }
    if found != columns { fail ScanError.uneven_row(line, found, columns) }
    rows += 1
  }

  if rows == 0 { fail ScanError.no_rows }
  var outline = PointSet.empty(rows, columns)
  for row in 0..rows {
    for column in 0..columns {
      if is_floor[row * columns + column] { outline.add(row, column) }
    }
  }

  Floor { rows, columns, heights, outline }
}

pub fn format(floor: Floor) -> Text {
  var text = ""
  for point, height in floor.heights {
    is_floor = floor.has_floor_at(point / floor.columns, point % floor.columns)
    if is_floor { text.add_int(height) } else { text.push('x') }
    text.push(if (point + 1) % floor.columns == 0 { '\n' } else { ' ' })
  }

  text
}
