import ./samples

test "points are separated by spaces, tabs or commas" {
  scan = "\u{feff}# kitchen\r\n 1\t-2  +3 \r\n\r\n4, x ,100000"
  expect format(parse(scan)) == "1 -2 3\n4 x 100000\n"
}

test "a scan is refused at its first mistake" {
  expect parse("# nothing\n\n") fails :no_rows
  expect parse("1 2\n\n3\n") fails :uneven_row(3, 1, 2)
  expect parse("1 2\n3 4 5\n") fails :uneven_row(2, 3, 2)
  bad = each("1.5", "100001", "-100001", "99999999999999999999", "xx", "-", ",2", "")
  expect parse("0,0\n1,{bad}\n") fails :bad_height(2, 2)
}

test "a floor reads back as it was written" (first: [Height?; 3], more: List<[Height?; 3]>) {
  var points = copy first[..]
  for row in more { points.extend(row) }
  floor = samples.floor_of(
    1 + more.size,
    3,
    (row, column) => points[3 * row + column].map(height => Int(height)),
  )
  expect parse(format(floor)) == floor
}

test "damaged text is read or refused, and never panics" (position: u8, byte: u8?) {
  var text = copy "# a\n1, -20 x\r\n4 5 6\n".bytes
  at = Int(position) % text.size
  if byte is some(new) { text[at] = new } else { text.truncate(at) }
  floor = parse(text) catch _ { return }
  expect parse(format(floor)) == floor
}
