import random
import ./plain_scan_file
import ./samples
import ./units { max_height }

fn format(floor: Floor) -> Text {
  var text = ""
  write(floor, piece => text.add(piece.utf8_lossy()))
  text
}

test "points are separated by spaces, tabs or commas" {
  scan = "\u{feff}# kitchen\r\n 1\t-2  +3 \r\n\r\n4, x ,100000"
  expect format(parse(scan)) == "1 -2 3\n4 x 100000\n"
}

test "a scan is refused at its first mistake" {
  expect parse("# nothing\n\n") fails :no_rows
  expect parse("1 2\n\n3\n") fails :uneven_row(3, 1, 2)
  expect parse("1 2\n3 4 5\n") fails :uneven_row(2, 3, 2)
  bad = each("1.5", "100001", "-100001", "99999999999999999999", "xx", "-", ",2", "")
  expect parse("0,0\n1,{bad}\n") fails :bad_height(2, 2)
}

test "a row with no points, or one that's hidden in a comment, isn't skipped" {
  expect parse("1\t2\n\t\n3\t4\n") fails :bad_height(2, 1)
  expect parse("# hall\r1 2\n3 4\n") fails :stray_return(1)
  expect format(parse("1\t2\t\n\t# hall\n \r\n3\t4\n")) == "1 2\n3 4\n"
}

test "the vector reader leaves a row that has only some commas to be refused" {
  expect parse("1 2 3 4\n1,2{each(" ", "\t")}3,4\n") fails :stray_comma(2)
}

test "of two mistakes that different cores meet, the first is reported" {
  good = "1 2 3 4\n".repeat(points_per_job / 4)
  expect parse("{good}1 2 ? 4\n{good}1 2 3 4 5\n") fails :bad_height(4001, 3)
}

test "a floor reads back as it was written" (first: [Height?; 3], more: List<[Height?; 3]>) {
  var points = copy first[..]
  for row in more { points.extend(row) }
  floor = samples.floor_of(
    1 + more.size,
    3,
    (row, column) => points[3 * row + column].map(height => Int(height)),
  )
  expect parse(format(floor)) == floor
}

test "a point with no floor is saved as x, whatever height it was left with" {
  var floor = parse("1 x 3")
  floor.heights[1] = each(-max_height, 25)
  expect format(floor) == "1 x 3\n"
}

test "damaged text is read or refused, and never panics" (position: u8, byte: u8?) {
  var text = copy "# a\n1, -20 x\r\n4 5 6\n".bytes
  at = Int(position) % text.size
  if byte is some(new) { text[at] = new } else { text.truncate(at) }
  floor = parse(text) catch _ { return }
  expect parse(format(floor)) == floor
}

test "every height is written and read as the plain code does it" {
  set_time_limit(120s)
  floor = samples.floor_of(
    201,
    1001,
    (row, column) => Height.of(row * 1001 + column - max_height).map(height => Int(height)),
  )
  text = plain_scan_file.format(floor)
  expect format(floor) == text and parse(text) == floor
}

const odd_words: List<Text> = [
  "x",
  "X",
  "-x",
  "x0",
  "-",
  "-0",
  "+5",
  "--5",
  "5-",
  "0000007",
  "00000008",
  "-00000009",
  "100000",
  "-100000",
  "100001",
  "99999999",
  "1.5",
  "1:",
  "/",
  "\u{0}1",
  "\u{e9}",
  "",
  "#",
  "#N/A",
  "\u{c}1",
  "\u{feff}1",
]

const odd_separators: List<Text> = [
  " ", ",", "\t", "  ", ", ", " ,", "\r", ",,", "\t\t", "\t \t", "\n", "\r\n", " \n\n", "\n\t",
  "\t\n",
]

// Rows of ordinary points, among which a few words and separators are odd.
fn any_text(seed: u32) -> Text {
  var rng = random.new(seed), text = ""
  (rows, columns) = (1 + rng.below(5), 1 + rng.below(90))
  rarity = 1 + rows * columns * rng.below(3)
  separator = [" ", ",", "\t"][rng.below(3)]
  for point in 0..rows * columns {
    is_odd = rng.below(rarity) == 0
    text.add(
      if is_odd {
        odd_words[rng.below(odd_words.size)]
      } else {
        "{rng.below(10.pow(rng.below(6))) - 20}"
      }
    )
    usual = if (point + 1) % columns == 0 { "\n" } else { separator }
    text.add(
      if rng.below(rarity) == 0 { odd_separators[rng.below(odd_separators.size)] } else { usual }
    )
  }

  text
}

test "any text gets the plain reader's floor or its mistake, wherever it's cut" (
  seed: u32,
  cut: u16,
) {
  text = any_text(seed).into_bytes()
  expected = "{plain_scan_file.format(plain_scan_file.parse(text))}" catch e { e.message() }
  found = {
    var parser = Parser(0)
    end = text.first_items(Int(cut) % text.size).find_last('\n')
    if end is some(at) { parser.add_lines(text[..at]) }
    parser.add_lines(text[(end else -1) + 1..])
    format(parser.finish())
  } catch e {
    e.message()
  }

  expect found == expected
}

// What a spreadsheet or a scanner's software may do, that a scan's format doesn't allow.
type Quirk = decimal_point | decimal_comma | thousands_comma | empty_cells | returns_alone

fn exported_cell(height: Int?, quirk: Quirk?) -> Text {
  tenths = height else return if quirk == Quirk.empty_cells { "" } else { "x" }
  sign = if tenths < 0 { "-" } else { "" }
  match quirk {
    some(:decimal_point) => "{sign}{tenths.abs() / 10}.{tenths.abs() % 10}"
    some(:decimal_comma) => "{sign}{tenths.abs() / 10},{tenths.abs() % 10}"
    some(:thousands_comma) => tenths.with_commas()
    else => "{tenths}"
  }
}

// Each point of floor, with its row and column.
fn placed_points(floor: Floor) -> List<(Int, Int, Int)> {
  var points = List<(Int, Int, Int)>()
  for point, height in floor.heights {
    (row, column) = (point / floor.columns, point % floor.columns)
    if floor.has_floor_at(row, column) { points.push((row, column, height)) }
  }

  points
}

fn exported(floor: Floor, separator: Str, ending: Str, quirk: Quirk?) -> Text {
  var text = ""
  for point, height in floor.heights {
    (row, column) = (point / floor.columns, point % floor.columns)
    text.add(exported_cell(if floor.has_floor_at(row, column) { Int(height) } else { none }, quirk))
    text.add(if column + 1 < floor.columns { separator } else { ending })
  }

  text
}

// Every row has as many holes, and heights of as many digits, so counting a row's words can't show
// that it was misread. A wall may run down it, or slant.
fn regular_floor(seed: u32) -> Floor {
  var rng = random.new(seed)
  (rows, columns) = (1 + rng.below(4), 2 + rng.below(1 + rng.below(40)))
  (holes, wall, slant) = (rng.below(3), rng.below(columns), rng.below(3))
  level = [0, 100, 1200, -1300][rng.below(4)]
  samples.floor_of(rows, columns, (row, column) => {
    if (column + wall + slant * row) % columns < holes { none } else { level + rng.below(90) }
  })
}

const separators: List<Text> = [" ", "   ", "\t", " \t ", ",", ", ", ",\t"]

test "a floor is read as itself, with any separator and line ending" (seed: u32) {
  floor = regular_floor(seed)
  for separator in separators {
    for ending in ["\n", "\r\n", " \n", "\t\r\n"] {
      expect parse(exported(floor, separator, ending, none)) == floor
    }
  }
}

// Between commas, `1,5` is two points, and between spaces an empty cell is only more space. Such a
// text is a good scan of another floor, so no reader could tell.
fn can_be_seen(quirk: Quirk, separator: Str) -> Bool {
  match quirk {
    :decimal_comma | :thousands_comma => not separator.has(',')
    :empty_cells => separator.has(',') or separator.has('\t')
    :decimal_point | :returns_alone => true
  }
}

test "an export that isn't a scan is refused, or has each point in its true place" (
  seed: u32,
  quirk: Quirk,
) {
  floor = regular_floor(seed)
  for separator in separators {
    if not can_be_seen(quirk, separator) { continue }
    text = exported(floor, separator, if quirk is :returns_alone { "\r" } else { "\n" }, quirk)
    found = parse(text) catch _ { continue }
    expect placed_points(found) == placed_points(floor)
  }
}

// What may come before a comment's words: a # and a space, or a # that ends the line.
fn is_marked_as_comment(line: Str) -> Bool {
  words = line.trim_start()
  words.starts_with("# ") or words == "#" or words == "#\r"
}

// Whatever a row's first cell holds, and wherever the row is.
test "no row is dropped unless it's marked as a comment" (seed: u32) {
  var rng = random.new(seed)
  floor = regular_floor(seed)
  for separator in separators {
    var lines = exported(floor, separator, "\n", none).lines().map(line => copy line)
    at = rng.below(lines.size)
    first = ["", " ", "\t"][rng.below(3)]
      + ["#", "#", "/", ";", "%", "\"", "N", "-"][rng.below(8)]
      + ["", "N/A", "#", "7", " ", "\t", "\u{a0}"][rng.below(7)]
    others = lines[at].cut_text(separator).1 else panic("a row has two points")
    lines[at] = first + separator + ["", others][rng.below(2)] + ["", "\r"][rng.below(2)]
    text = lines.join("\n")
    if not is_marked_as_comment(lines[at]) {
      rows = parse(text).rows catch _ { continue }
      expect rows == floor.rows
    } else if floor.rows > 1 {
      expect parse(text).rows == floor.rows - 1
    }
  }
}

test "no short line is dropped unless it's blank or marked as a comment" {
  pieces = ["", " ", "\t", "\r", "#", ",", "0", "x", "N"]
  for number in 0..pieces.size.pow(4) {
    line = List.filled_by(4, at => pieces[number / pieces.size.pow(at) % pieces.size]).join("")
    rows = parse("1 2\n{line}\n3 4\n").rows catch _ { continue }
    expect (rows == 2) == (line.is_blank() or is_marked_as_comment(line))
  }
}
