// Black and white pictures, packed as a label's panel takes them.

pub const max_side = 1024

pub type Side = Int where 1 <= it <= max_side

// The size of a label's screen, in pixels.
pub data Panel { width: Side, height: Side }
