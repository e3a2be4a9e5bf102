// The parts of a report that many tests expect alike, so that each spells out only what it's about.

// The heading for a scan that's 500 mm apart, with the default bar and tolerance.
pub fn heading(size: Str) -> Text {
  """
    Floor     {size}, 500 mm apart
    Bar       2000 mm, over 5 points, or 3 on a diagonal
    Passes    a gap of up to 30 (3.0 mm)
    """
}

// The key under a plan whose squares are this many millimeters wide.
pub fn key(side: Int) -> Text {
  """
    Each mark covers {side} mm square, and shows the deepest work in it.
     -2 grind up to 2 mm   +3 fill up to 3 mm   -- or ++ over 9 mm   . leave
     XX middle of a bar that still fails   ?? no bar reaches   ## no floor
    """
}

pub const whole_squares =
  "Don't work whole squares to their marks: it can make the floor worse. Work to pins (--pins)."

// The default bar is short on the diagonals of a scan that's 500 mm apart.
pub const short_bar = "Short bar spans 2000 mm along rows and columns, and 1414 mm on a diagonal"
pub const wider_gaps = "A full-length bar may find WIDER GAPS."

// The same report, with this in a `Bags` line just above the totals' line that has the label.
pub fn with_bags(stdout: Str, bags: Str, above: Str) -> Text {
  stdout.replace("\n{above} ", "\nBags      {bags}\n{above} ")
}
