import ./samples

test "the bands of a direction hold each point once, with its height" (
  seed: u32,
  direction: Direction,
) {
  floor = samples.random_site(seed).floor
  var seen = PointSet.empty(floor.rows, floor.columns), count = 0
  (lowest, highest) = whole_area(floor).lines(direction)
  for line in lowest & -width..highest + 1 by width {
    stretch = Band.of_line(direction, line).within(whole_area(floor))
    heights = stretch.heights(floor)
    for index, lanes in stretch.lanes_in(floor.outline) {
      for lane in 0..width {
        (row, column) = stretch.band.point(stretch.from + index, lane)
        expect locate(direction, row, column) == (line + lane, stretch.from + index)
        expect (((lanes >> lane) & 1) == 1) == floor.has_floor_at(row, column)
        if not floor.has_floor_at(row, column) { continue }
        expect heights[index * width + lane] == floor.heights[row * floor.columns + column]
        seen.add(row, column)
        count += 1
      }
    }
  }

  expect seen == floor.outline and count == seen.count()
}
