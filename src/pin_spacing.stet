// The value of `--pins`, and all that's required of it.
import ./units { Length }

// The millimeters between pins.
pub data PinSpacing { millimeters: Size }

pub const requirement = "must be a positive whole multiple of --spacing"

pub PinSpacing is FromText {
  misfit = requirement

  fn read(text: Str) -> PinSpacing? { PinSpacing { millimeters: try Size.of(try text.to_int()) } }
}

pub PinSpacing is Shown {
  fn text(self) -> Text { "{@millimeters}" }
}

// The number of the scan's steps from one pin to the next, or none if the requirement isn't met.
pub fn PinSpacing.step(self, spacing: Length) -> Size? {
  claim if result is some(step) { step > 0 and step * spacing == @millimeters }

  if @millimeters > 0 and @millimeters % spacing == 0 { @millimeters / spacing } else { none }
}
