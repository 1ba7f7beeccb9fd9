// Shares a width among tabs. The widest give way first, so a short title stays readable for as long
// as it can.
import ./span { Pixels, max_pixels }

// The narrowest that a tab may be, and the width that it would like.
pub data Need { least: Pixels, most: Pixels } where least <= most

// The width that this need gets when tabs are cut down to `level`.
pub fn Need.at(self, level: Int) -> Pixels { level.clamp(@least, @most) }

pub data Shares { widths: List<Pixels>, level: Pixels }

// Gives each need a width. They overflow the room only if they would at their narrowest.
pub fn share(needs: [Need], room: Int) -> Shares {
  claim result.widths.size == needs.size
  claim every at, need in needs { need.least <= result.widths[at] <= need.most }

  // The room is filled to the pixel, whenever the needs allow that.
  claim result.widths.sum() == max(min(room, total(needs, max_pixels)), total(needs, 0))
  claim every at, need in needs {
    (if result.widths.sum() > room { result.widths[at] == need.least })
      and if result.widths.sum() < room { result.widths[at] == need.most }
  }

  level = find_level(needs, room)

  // There isn't room to raise every tab by a pixel, so the first few get what's left.
  var spare = room - total_at(needs, level), widths = List<Pixels>()
  spec left_over = spare
  for at, need in needs {
    invariant widths.sum() == total(needs[..at], level) + left_over - spare
    invariant left_over - spare
      == min(max(left_over, 0), total(needs[..at], level + 1) - total(needs[..at], level))

    width = if spare > 0 { need.at(level + 1) } else { need.at(level) }
    spare -= width - need.at(level)
    widths.push(width)
  }

  proof only_at_the_limits(needs, widths)
  Shares { widths, level }
}

// Returns the highest level at which the needs fit, or 0 if there's none.
fn find_level(needs: [Need], room: Int) -> Pixels {
  claim result == 0 or total(needs, result) <= room
  claim result == max_pixels or total(needs, result + 1) > room
  claim result == max_pixels or total(needs, max_pixels) > room

  if total_at(needs, max_pixels) <= room { return max_pixels }

  var fits = 0, too_high = max_pixels
  while too_high - fits > 1 {
    decreases too_high - fits

    middle = (fits + too_high) / 2
    if total_at(needs, middle) <= room { fits = middle } else { too_high = middle }
  }

  fits
}

fn total_at(needs: [Need], level: Int) -> Int {
  claim result == total(needs, level)

  needs.sum(need => Int(need.at(level)))
}

// At level 0 this is the sum of the least widths, and at `max_pixels` the sum of the most.
spec fn total(needs: [Need], level: Int) -> Int {
  needs.sum(need => max(Int(need.least), min(level, Int(need.most))))
}

// Widths add up to the least, or the most, only if each of them is at that limit.
proof fn only_at_the_limits(needs: [Need], widths: [Pixels]) {
  require widths.size == needs.size,
    every at, need in needs { need.least <= widths[at] <= need.most }
  claim total(needs, 0) <= widths.sum() <= total(needs, max_pixels)
  claim every at, need in needs {
    widths[at] - need.least <= widths.sum() - total(needs, 0)
      and need.most - widths[at] <= total(needs, max_pixels) - widths.sum()
  }

  if needs.size > 0 {
    only_at_the_limits(needs[..needs.size - 1], widths[..needs.size - 1])
  }
}
