import ./scan_file { parse }

test "grinding doesn't cancel filling" {
  expect between(parse("0 0 5 9 x"), parse("20 3 5 2 x")) == Work {
    grind: Amount { points: 1, deepest: 7, total: 7 },
    fill: Amount { points: 2, deepest: 20, total: 23 },
  }
}

test "a millimeter over a square meter is a liter, and any more is rounded up" {
  expect Amount { total: 10 }.centiliters(1000) == 100
  expect Amount { total: 4001 }.centiliters(50) == 101
  expect Amount {}.centiliters(50) == 0
}

expect Amount { total: 10_000_000_000 }.centiliters(100_000) == 1_000_000_000_000_000

test "a part of a bag counts as one, however small, and exactly three bags are three" {
  expect Amount {}.bags(50, 12.5) == 0
  expect Amount { total: 1 }.bags(1, 1000) == 1
  expect Amount { total: 3 }.bags(1000, 0.1) == 3
  expect Amount { total: 375_000_000 }.bags(1, 12.5) == 3
  expect Amount { total: 375_000_001 }.bags(1, 12.5) == 4
}

expect Amount { total: 10_000_000_000 }.bags(100_000, 0.1) == 100_000_000_000_000
