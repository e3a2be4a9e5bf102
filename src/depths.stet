// How deep a repair may go.
import ./units { Depth, Height, Tenths, max_height }

// The millimeters of work that are allowed unless the command line says otherwise.
pub const default_grind: Tenths = 5
pub const default_fill: Tenths = 15

// The deepest that any point may be ground or filled.
pub data Depths { grind: Depth, fill: Depth }

pub fn Depths.cut_to_defaults(self) -> Depths {
  Depths {
    grind: Depth(min(@grind, default_grind.units)),
    fill: Depth(min(@fill, default_fill.units)),
  }
}

// Whether a point may be left this far above its scanned height.
pub spec fn Depths.allows(self, offset: Int) -> Bool { -@grind <= offset <= @fill }

pub spec fn Depths.allows_all(self, scanned: [Height], heights: [Height]) -> Bool {
  heights.size == scanned.size
    and every point in 0..scanned.size { @allows(heights[point] - scanned[point]) }
}

pub inline fn Depths.lowest(self, scanned: Height) -> Height {
  Height(max(scanned - @grind, -max_height))
}

pub inline fn Depths.highest(self, scanned: Height) -> Height {
  Height(min(scanned + @fill, max_height))
}
