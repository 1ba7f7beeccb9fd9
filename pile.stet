// Lays a row of pieces along a lane, and piles up what doesn't fit at the lane's two ends.
//
// Some pieces have room reserved: the active one all of its width, and the outermost few a sliver
// each. Each edge between two pieces goes where scrolling would put it, unless that would take room
// that's reserved on either side of it. So edges never cross, and move smoothly as the row scrolls.
import ./span { Pixels, Placement, Side, Span }

pub data Lane {
  span: Span,
  // The position in the row of the piece to keep in view.
  active: Size? = none,
  // How far the row is moved toward the start. If it's negative, there's a gap before the row.
  scroll: Int = 0,
  // The room for each pile, and how much of each piece in it shows.
  pile_width: Pixels,
  sliver_width: Pixels,
  // The room that the piles leave for scrolling through a row that doesn't fit.
  passage: Pixels = 0,
}

pub fn arrange(widths: [Pixels], lane: Lane) -> List<Placement> {
  claim result.size == widths.size
  claim every at, place in result {
    place.frame.width() == widths[at]
      and place.frame.contains(place.visible)
      and lane.span.contains(place.visible)
  }

  claim every at in 1..result.size { result[at - 1].visible.end == result[at].visible.start }
  claim is_in_order(result)
  claim if lane.active is some(at) and widths[at] <= lane.span.width() { result[at].is_whole() }
  claim if lane.scroll <= 0 and widths.sum() - lane.scroll <= lane.span.end - lane.span.start {
    every place in result { place.is_whole() }
  }

  claim if result.last() is some(last) {
    last.visible.end >= min(lane.span.start - lane.scroll + widths.sum(), lane.span.end)
  }

  claim if lane.pile_width == 0 { are_placed_without_piles(result, widths, lane) }

  // Unless it's scrolled past its start, the row covers all of the lane that it reaches.
  claim if lane.scroll >= 0 {
    are_all_covered(
      result,
      lane.span.start,
      min(lane.span.start - lane.scroll + widths.sum(), lane.span.end),
    )
  }

  // The active piece comes first, then the passage, and the piles split what those leave.
  active_width = if lane.active is some(at) { min(widths[at], lane.span.width()) } else { 0 }
  passage = if widths.sum(width => Int(width)) > lane.span.width() { lane.passage } else { 0 }
  pile_width = min(lane.pile_width, max(lane.span.width() - active_width - passage, 0) / 2)
  start_slivers = slivers(widths, lane, pile_width, :start)
  end_slivers = slivers(widths, lane, pile_width, :end)

  // The current edge would be at `natural` in an endless lane, and has to be in `low..=high`.
  var natural = lane.span.start - lane.scroll
  var low = lane.span.start, high = lane.span.end - active_width - end_slivers.sum()
  var placements = List<Placement>()
  for at, width in widths {
    // `low` and `high` leave exactly the room that's reserved before and after this edge.
    invariant low
      == lane.span.start
        + start_slivers[..at].sum()
        + if lane.active is some(active) and active < at { active_width } else { 0 }
    invariant high
      == lane.span.end
        - end_slivers[at..].sum()
        - if lane.active is some(active) and active >= at { active_width } else { 0 }
    invariant at == 0 or placements[at - 1].visible.end == max(low, min(natural, high))
    invariant if lane.pile_width == 0 { are_placed_without_piles(placements, widths, lane) }
    invariant natural == lane.span.start - lane.scroll + widths[..at].sum()
    invariant start_slivers[..at].sum() <= widths[..at].sum() and low <= natural + lane.scroll

    invariant if lane.scroll >= 0 {
      are_all_covered(placements, lane.span.start, max(low, min(natural, high)))
    }

    proof reserves_no_more_than_is_left(widths, end_slivers, lane.active, active_width, at + 1)
    start = natural.clamp(low, high)
    is_in_start_pile = natural < start
    natural += width
    low += if at == lane.active { active_width } else { start_slivers[at] }
    high += if at == lane.active { active_width } else { end_slivers[at] }
    end = natural.clamp(low, high)

    // A piece in a pile shows its outer end.
    frame_start = if is_in_start_pile { start } else { end - width }
    placements.push(Placement {
      frame: Span { start: frame_start, end: frame_start + width },
      visible: Span { start, end },
    })
  }

  placements
}

// Returns how much of each piece shows when it's in the pile at one side.
fn slivers(widths: [Pixels], lane: Lane, pile_width: Int, side: Side) -> List<Int> {
  require pile_width >= 0
  claim result.size == widths.size and result.sum() <= pile_width
  claim every at, sliver in result { 0 <= sliver <= widths[at] }
  claim if lane.active is some(at) and at < widths.size { result[at] == 0 }

  var shown = List.filled(widths.size, 0), spare = pile_width
  for step in 0..widths.size {
    at = if side is :start { step } else { widths.size - 1 - step }
    if at == lane.active { continue }
    shown[at] = min(min(widths[at], lane.sliver_width), spare)
    spare -= shown[at]
  }

  shown
}

pub spec fn is_in_order(places: [Placement]) -> Bool {
  every at in 0..places.size {
    every earlier in 0..at { places[earlier].visible.end <= places[at].visible.start }
  }
}

spec fn are_placed_without_piles(places: [Placement], widths: [Pixels], lane: Lane) -> Bool {
  every at, place in places {
    place.visible.start == edge_without_piles(widths, lane, at)
      and place.visible.end == edge_without_piles(widths, lane, at + 1)
  }
}

// With no piles, only the lane's ends and the active piece keep an edge from where it's scrolled
// to.
spec fn edge_without_piles(widths: [Pixels], lane: Lane, at: Int) -> Int {
  var low = lane.span.start, high = lane.span.end
  if lane.active is some(active) and widths.get(active) is some(width) {
    reserved = min(width, high - low)
    if active < at { low += reserved } else { high -= reserved }
  }

  max(low, min(lane.span.start - lane.scroll + widths[..max(0, min(at, widths.size))].sum(), high))
}

pub spec fn are_all_covered(places: [Placement], from: Int, to: Int) -> Bool {
  every x in from..to { is_covered(places, x) }
}

pub spec fn is_covered(places: [Placement], x: Int) -> Bool {
  any place in places { place.visible.start <= x < place.visible.end }
}

// What's reserved after an edge is no wider than the pieces there, so a row that fits is never
// piled.
proof fn reserves_no_more_than_is_left(
  widths: [Pixels],
  shown: [Int],
  active: Size?,
  active_width: Int,
  from: Int,
) {
  require shown.size == widths.size, 0 <= from <= widths.size
  require every at, sliver in shown {
    sliver + (if at == active { active_width } else { 0 }) <= widths[at]
  }

  claim shown[from..].sum()
      + (if active is some(at) and from <= at < widths.size { active_width } else { 0 })
    <= widths[from..].sum()
  decreases widths.size - from

  if from < widths.size {
    reserves_no_more_than_is_left(widths, shown, active, active_width, from + 1)
  }
}
