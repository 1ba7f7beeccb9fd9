import tabstrip { Strip }
import ./helpers { laid_out, numbered, shown, span }

test "the view opens on the active tab, with a pile at each end" {
  expect shown(laid_out(numbered(14), 7, 216)) == [6, 6, 6, 0, 18, 36, 36, 72, 18, 0, 0, 6, 6, 6]
}

test "activating a tab that's well in view doesn't scroll" {
  var strip = Strip.new()
  before = strip.lay_out(numbered(30), [], 15, 400)
  after = strip.lay_out(numbered(30), [], 12, 400)
  expect shown(after)[..12] == shown(before)[..12] and shown(after)[16..] == shown(before)[16..]
}

test "clicking on the next tab each time walks through all of them, and back" {
  var strip = Strip.new()
  for active in List.filled_by(59, step => 29 - (29 - step).abs()) {
    visible = shown(strip.lay_out(numbered(30), [], active, 300))
    expect visible[max(active - 1, 0)] >= 18 and visible[min(active + 1, 29)] >= 18
  }
}

test "scrolling stops at the ends, and the active tab stays in view" {
  var strip = Strip.new()
  _ = strip.lay_out(numbered(10, pinned: 1), [], 5, 216)
  strip.scroll_by(each(1000, Int.max_value()))
  expect shown(strip.lay_out(numbered(10, pinned: 1), [], 5, 216))
    == [36, 6, 6, 6, 0, 72, 0, 18, 36, 36]
  strip.scroll_by(-10)
  expect shown(strip.lay_out(numbered(10, pinned: 1), [], 5, 216))
    == [36, 6, 6, 6, 0, 72, 0, 28, 36, 26]
  strip.scroll_by(each(-1000, Int.min_value()))
  expect shown(strip.lay_out(numbered(10, pinned: 1), [], 5, 216))
    == [36, 36, 36, 18, 0, 72, 0, 6, 6, 6]
}

test "after scrolling, the view follows the next tab that's activated" {
  var strip = Strip.new()
  _ = strip.lay_out(numbered(30), [], 0, 300)
  strip.scroll_by(1000)
  expect strip.lay_out(numbered(30), [], 0, 300).tabs[29].place.is_whole()
  expect strip.lay_out(numbered(30), [], 1, 300).tabs[1].place.visible == span(36, 108)
}

test "widening the strip takes the piles apart" {
  var strip = Strip.new()
  _ = strip.lay_out(numbered(30), [], 29, 300)
  expect strip.lay_out(numbered(30), [], 29, 1116).tabs.all(box => box.place.is_whole())
}
