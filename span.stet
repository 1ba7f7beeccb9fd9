// Lengths and stretches along the strip.

pub const max_pixels = 0x7fff_ffff

// A length in the caller's unit, such as pixels or terminal cells. It has the range of a window
// system's coordinates, which leaves an Int room to add up billions of them.
pub type Pixels = Int where 0 <= it <= max_pixels
