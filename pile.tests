fn lane_of(width: Int, scroll: Int, active: Size? = none) -> Lane {
  Lane { span: Span { start: 0, end: width }, active, scroll, pile_width: 4, sliver_width: 2 }
}

// How much shows of each of eight pieces that are 10 wide.
fn shown(lane: Lane) -> List<Int> {
  arrange(List.filled(8, Pixels(10)), lane).map(placement => placement.visible.width())
}

test "a row that fits isn't piled" {
  expect shown(lane_of(80, 0)) == [10, 10, 10, 10, 10, 10, 10, 10]
}

test "the excess piles up at whichever ends it's scrolled past" {
  expect shown(lane_of(34, 0)) == [10, 10, 10, 0, 0, 0, 2, 2]
  expect shown(lane_of(34, 23)) == [2, 2, 3, 10, 10, 3, 2, 2]
  expect shown(lane_of(34, 46)) == [2, 2, 0, 0, 0, 10, 10, 10]
}

test "a piece that has a sliver in one pile doesn't add it to the other" {
  expect shown(lane_of(14, 0)) == [10, 0, 0, 0, 0, 0, 2, 2]
}

test "the active piece stays whole when the row scrolls past it" {
  expect shown(lane_of(34, 46, 3)) == [2, 2, 0, 10, 0, 0, 10, 10]
}

test "the piles give way to the active piece" {
  expect shown(lane_of(12, 0, 3)) == [1, 0, 0, 10, 0, 0, 0, 1]
  expect shown(lane_of(10, 0, 3)) == [0, 0, 0, 10, 0, 0, 0, 0]
  expect shown(lane_of(7, 0, 3)) == [0, 0, 0, 7, 0, 0, 0, 0]
}

test "a piece in a pile shows its outer end" {
  placements = arrange(List.filled(8, Pixels(10)), lane_of(34, 23))
  expect placements[1].frame == Span { start: 2, end: 12 }
  expect placements[6].frame == Span { start: 22, end: 32 }
}

test "a piece that's too wide for the lane shows its end as it comes, and its start as it goes" {
  expect arrange([10, 10], lane_of(8, 0, 1))[1].frame == Span { start: -2, end: 8 }
  expect arrange([10, 10], lane_of(8, 11, 1))[1].frame == Span { start: 0, end: 10 }
}

test "scrolling by a pixel moves no edge by more than that" (sizes: [u8], room: u8, scroll: i8) {
  widths = sizes.map(size => Pixels(size % 32))
  active: Size? = if widths.is_empty() { none } else { widths.size / 2 }
  before = arrange(widths, lane_of(room, scroll, active))
  after = arrange(widths, lane_of(room, Int(scroll) + 1, active))
  for at, placement in after {
    expect 0 <= before[at].visible.end - placement.visible.end <= 1
    expect placement.frame.contains(placement.visible)
  }
}

test "the piles leave a passage, but only in a row that doesn't fit" {
  expect shown(Lane { ..lane_of(25, 20, 3), passage: 10 }) == [2, 0, 8, 10, 3, 0, 0, 2]
  expect shown(Lane { ..lane_of(79, 40), passage: 79 }) == [0, 0, 0, 0, 10, 10, 10, 10]
  expect shown(Lane { ..lane_of(80, 40), passage: 79 }) == [2, 2, 0, 0, 6, 10, 10, 10]
}
