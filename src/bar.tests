import ./model

test "a bar bridges a dip" {
  expect lay([0, -10, -42, -10, 0]) == Rest { left: 0, right: 4, deepest: 2, gap: 42 }
}

test "a bar tips off a hump, and the gap is under its raised end" {
  expect lay([0, 0, 0, 30, 0, 0]) == Rest { left: 0, right: 3, deepest: 5, gap: 50 }
}

// Tipped onto the gentle side it would leave 22, and onto the steep side 40.
test "a bar that balances on its middle counts the worse way to tip" {
  expect lay([0, 19, 20, 10, 0]).gap == 40
  expect lay([0, 10, 20, 19, 0]).gap == 40
}

test "a part of a unit counts as a whole one" { expect lay([0, 0, 0, 1]).gap == 1 }

test "a slope leaves no gap" (start: i16, step: i8, extra: u8) {
  expect lay(List.filled_by(3 + Int(extra), k => Height(Int(start) + k * step))).gap == 0
}

test "a slope that the scan rounded leaves at most 0.2 mm" (thousandths: i16, extra: u8) {
  profile = List.filled_by(3 + Int(extra), k => Height((k * thousandths + 500).floor_div(1000)))
  expect lay(profile).gap <= 2
}

test "the plain check agrees with the model, from either end" (
  ends: [Height; 3],
  more: List<Height>,
) {
  profile = copy ends[..] + more.first_items(30)
  expect lay(profile).gap == model.gap(profile.map(height => Int(height)))
  expect lay(profile.reversed()).gap == lay(profile).gap
}

test "the plain check agrees with the model on every small profile, where ties are common" {
  for size in 3..=7 {
    for code in 0..3.pow(size) {
      heights = List.filled_by(size, k => code / 3.pow(k) % 3 * 7)
      expect lay(heights.map(height => Height(height))).gap == model.gap(heights)
    }
  }
}
