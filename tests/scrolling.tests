import tabstrip { Group, Strip, Style }
import ./helpers { compact, laid_out, numbered, shown, span }

test "the view opens on the active tab, with a pile at each end" {
  expect shown(laid_out(numbered(14), 8, 216)) == [6, 6, 6, 0, 18, 36, 36, 72, 18, 0, 0, 6, 6, 6]
}

test "activating a tab that's well in view doesn't scroll" {
  var strip = Strip.new(compact)
  before = strip.lay_out(numbered(30), [], 16, 400)
  after = strip.lay_out(numbered(30), [], 13, 400)
  expect shown(after)[..12] == shown(before)[..12] and shown(after)[16..] == shown(before)[16..]
}

test "clicking on the next tab each time walks through all of them, and back" {
  var strip = Strip.new(compact)
  for at in List.filled_by(59, step => 29 - (29 - step).abs()) {
    visible = shown(strip.lay_out(numbered(30), [], at + 1, 300))
    expect visible[max(at - 1, 0)] >= 18 and visible[min(at + 1, 29)] >= 18
  }
}

test "a neighbor shows even if there's a label in between" {
  var tabs = numbered(30)
  for at in 15..20 { tabs[at].section = :group(1) }
  groups = [Group { id: 1, label_width: 30 }]
  expect shown(laid_out(tabs, 15, 400, groups))[15] == 18

  var strip = Strip.new(compact)
  _ = strip.lay_out(tabs, groups, 30, 400)
  expect shown(strip.lay_out(tabs, groups, 16, 400))[14] == 18
}

test "the active tab's side with a label gets the room that its other side doesn't need" {
  var tabs = numbered(30)
  for at in 15..20 { tabs[at].section = :group(1) }
  layout = laid_out(tabs, 15, 260, [Group { id: 1, label_width: 100 }])
  expect shown(layout)[13..16] == [18, 72, 18]
}

test "a neighbor shows even if it's only one pixel wide" {
  var strip = Strip.new(Style { ..compact, min_width: 1, padding: 0, close_width: 1 })
  expect shown(strip.lay_out(numbered(300), [], 151, 120))[151] == 1
}

test "scrolling stops at the ends, and the active tab stays in view" {
  var strip = Strip.new(compact)
  _ = strip.lay_out(numbered(10, pinned: 1), [], 6, 216)
  strip.scroll_by(each(1000, Int.max_value()))
  expect shown(strip.lay_out(numbered(10, pinned: 1), [], 6, 216))
    == [36, 6, 6, 6, 0, 72, 0, 18, 36, 36]
  strip.scroll_by(-10)
  expect shown(strip.lay_out(numbered(10, pinned: 1), [], 6, 216))
    == [36, 6, 6, 6, 0, 72, 0, 28, 36, 26]
  strip.scroll_by(each(-1000, Int.min_value()))
  expect shown(strip.lay_out(numbered(10, pinned: 1), [], 6, 216))
    == [36, 36, 36, 18, 0, 72, 0, 6, 6, 6]
}

test "after scrolling, the view follows the next tab that's activated" {
  var strip = Strip.new(compact)
  _ = strip.lay_out(numbered(30), [], 1, 300)
  strip.scroll_by(1000)
  expect strip.lay_out(numbered(30), [], 1, 300).tabs[29].place.is_whole()
  expect strip.lay_out(numbered(30), [], 2, 300).tabs[1].place.visible == span(36, 108)
}

test "widening the strip takes the piles apart" {
  var strip = Strip.new(compact)
  _ = strip.lay_out(numbered(30), [], 30, 300)
  expect strip.lay_out(numbered(30), [], 30, 1116).tabs.all(box => box.place.is_whole())
}

test "scrolls between two layouts add up" {
  var strip = Strip.new(compact)
  strip.scroll_by(50)
  strip.scroll_by(-20)
  expect strip.lay_out(numbered(30), [], none, 300).tabs[4].place.visible == span(114, 150)
}

test "with little room, the active tab's neighbors get half of it each" {
  expect laid_out(numbered(30), 16, 120).tabs[15].place.visible == span(24, 96)
}

test "activating a pinned tab, or none, doesn't scroll" {
  var strip = Strip.new(compact)
  _ = strip.lay_out(numbered(30, pinned: 1), [], 30, 300)
  layout = strip.lay_out(numbered(30, pinned: 1), [], each(some(1), none), 300)
  expect layout.tabs[29].place.visible == span(264, 300)
}

test "after a run of closes the view stays put, until another tab is active" {
  var strip = Strip.new(compact)
  _ = strip.lay_out(numbered(30), [], 1, 400)
  strip.scroll_by(300)
  before = strip.lay_out(numbered(30), [], 1, 400)
  strip.hold_for_close(200)
  strip.pointer_left()
  expect strip.lay_out(numbered(30), [], 1, 400) == before
  expect strip.lay_out(numbered(30), [], 2, 400).tabs[0].place.is_whole()
}

test "a pointer that leaves without closing anything doesn't stop the view from following" {
  var strip = Strip.new(compact)
  _ = strip.lay_out(numbered(30), [], 30, 400)
  strip.pointer_left()
  expect strip.lay_out(numbered(30), [], 30, 200).tabs[28].place.visible == span(92, 128)
}

test "a scroll of no distance doesn't stop the view from following" {
  var strip = Strip.new(compact)
  _ = strip.lay_out(numbered(30), [], 30, 400)
  strip.scroll_by(0)
  expect strip.lay_out(numbered(30), [], 30, 200).tabs[28].place.visible == span(92, 128)
}
