// Lengths and stretches along the strip.

pub const max_pixels = 0x7fff_ffff

// A length in the caller's unit, such as pixels or terminal cells. It has the range of a window
// system's coordinates, which leaves an Int room to add up billions of them.
pub type Pixels = Int where 0 <= it <= max_pixels

// The stretch from `start` up to, but not including, `end`. The strip starts at 0.
pub data Span { start: Int, end: Int } where start <= end

pub fn Span.width(self) -> Int { @end - @start }

pub fn Span.is_empty(self) -> Bool { @start == @end }

pub fn Span.has(self, x: Int) -> Bool { @start <= x < @end }

pub fn Span.contains(self, inner: Span) -> Bool { @start <= inner.start and inner.end <= @end }

pub type Side = start | end

// The end that the pixel at `x` is nearer to, inside the span or not. An odd middle pixel counts as
// nearer the start.
internal fn Span.nearer_side(self, x: Int) -> Side {
  if x < @end - @width() / 2 { :start } else { :end }
}

internal fn Span.overlaps(self, other: Span) -> Bool {
  max(@start, other.start) < min(@end, other.end)
}

// Where something is. Draw it in `frame`, clipped to `visible`. Its neighbors cover the rest.
pub data Placement { frame: Span, visible: Span }

pub fn Placement.is_whole(self) -> Bool { @visible == @frame }
