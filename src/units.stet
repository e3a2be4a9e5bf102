// Heights, gaps and depths are all whole numbers of tenths of a millimeter.

// These two limits keep a height times a bar's span well inside a 32-bit vector lane.
pub const max_height = 100_000  // 10 m
pub const max_span = 4_000

pub type Height = i32 where -max_height <= it <= max_height

// The command line allows no more. It lets a point's move fit in 16 bits.
pub const max_depth = 10_000  // 1 m

pub type Depth = i32 where 0 <= it <= max_depth

// The number of steps from one end of a bar to the other. It covers one more point than that.
pub type Span = Int where 2 <= it <= max_span

// The bar's length and the scan's spacing are in whole millimeters.
pub type Length = Int where 1 <= it <= 100_000

pub type Tenths = Decimal(1)

// The liters that one bag of filler makes when it's mixed.
pub type BagSize = Tenths where 0.1 <= it <= 1000

pub fn millimeters(tenths: Size) -> Text { "{tenths / 10}.{tenths % 10} mm" }
