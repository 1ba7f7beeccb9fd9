// Scrolling during a drag, and after a drop.
import ./helpers { Window, crowded, marker, numbered, places, row_a, span, titled }

test "a drag asks to scroll from the end of the strip, for as long as the row can" {
  var window = crowded()
  expect window.pick_up(160) == :tab(3)
  expect window.drag_to(each(10, 563)).scroll_toward is none
  expect window.drag_to(each(564, 700, Int.max_value())).scroll_toward == :end
  expect window.scroll(1637).drag?.scroll_toward == :end
  expect window.scroll(1).drag is some(drag) and drag.scroll_toward is none
}

test "a drag asks to scroll from just after the pinned tabs, unless it's one of them" {
  var window = crowded()
  window.tabs[0].section = :pinned
  _ = window.scroll(100)
  _ = window.pick_up(160)
  expect window.drag_to(72).scroll_toward is none
  expect window.drag_to(each(71, 10, Int.min_value())).scroll_toward == :start
  expect window.pick_up(10) == :tab(1)
  expect window.drag_to(each(10, 590)).scroll_toward is none
}

test "in a narrow room, a drag asks to scroll only toward the nearer end" {
  var window = crowded()
  window.active = none
  _ = window.pick_up(160)
  window.width = 41
  expect window.drag_to(20).scroll_toward is none
  expect window.drag_to(21).scroll_toward == :end
  _ = window.scroll(1)
  expect window.drag_to(20).scroll_toward == :start
}

test "a drag asks to scroll until the limit, even if the row moves unseen behind the active tab" {
  var window = crowded()
  _ = window.pick_up(10)
  window.width = 114
  expect window.drag_to(113).scroll_toward == :end
  expect window.scroll(5000).drag is some(drag) and drag.scroll_toward is none
}

test "a drag asks for no scroll in a row that fits" {
  var window = row_a()
  _ = window.pick_up(each(60, 140))
  expect window.drag_to(each(0, 999)).scroll_toward is none
}

test "a drag asks only to scroll back in a row that has slid during a run" {
  var window = Window.new(titled([100, 140, 40, 40]), width: 800)
  window.close(2, 344)
  expect window.pick_up(270) == :tab(3)
  drag = window.drag_to(0)
  expect drag.scroll_toward is none and drag.marker == marker(100)
  expect window.drag_to(799).scroll_toward == :end
}

test "a tab that's dropped past the end is scrolled into view" {
  var window = crowded()
  _ = window.pick_up(160)
  _ = window.drag_to(300)
  scrolled = window.scroll(360)
  expect scrolled.tab(17)?.place.visible == span(294, 330) and scrolled.drag?.marker == marker(294)
  drag = window.drag_to(700)
  expect drag.marker == marker(600) and drag.ghost.visible == span(564, 600)
  expect window.drop()?.last() == 3
  layout = window.strip.last_layout
  expect layout.tab(3)?.place.visible == span(564, 600)
  expect layout.tab(1)?.place.visible == span(0, 114)
}

// Tab 3 is being dragged, and would land two from the end.
fn over_the_pile() -> Window {
  var window = crowded()
  _ = window.pick_up(160)
  _ = window.drag_to(590)
  window
}

test "after a drop, the row scrolls no further than it must, and then stays put" {
  var window = over_the_pile()
  _ = window.drop()
  expect window.draw().tab(3)?.place.visible == span(552, 588)
  window.width = 590
  expect window.draw().tab(3)?.place.visible == span(552, 578)
  window.active = 2
  expect window.draw().tab(2)?.place.visible == span(36, 150)
}

test "the drop is shown in spite of a scroll or a new active tab that hasn't been drawn" {
  var window = over_the_pile()
  window.strip.scroll_by(each(0, 20))
  window.tabs = window.strip.drop() else panic("there's a marker")
  window.strip.scroll_by(each(0, 20))
  window.active = each(1, 2)
  expect window.draw().tab(3)?.place.visible == span(552, 588)
}

test "with no room for the dropped tab, the row stays where it is" {
  var window = over_the_pile()
  window.width = each(71, 72)
  _ = window.drop()
  expected = if window.width == 72 { span(36, 72) } else { span(71, 71) }
  expect window.draw().tab(3)?.place.visible == expected
}

test "a dropped group shows its label, even if it holds the active tab" {
  var window = crowded()
  window.group(7, from: 1, to: 5)
  expect window.pick_up(10) == :group(7)
  _ = window.drag_to(700)
  _ = window.drop()
  expect window.draw().groups[0].label.visible == span(418, 468)
}

test "a dropped active tab is followed, even after a scroll or during a run" {
  var window = crowded()
  if each(false, true) { window.close(3, 160) }
  expect window.pick_up(10) == :tab(1)
  _ = window.scroll(100)
  _ = window.drag_to(700)
  _ = window.drop()
  expect window.draw().tab(60)?.place.visible == span(450, 486)
  window.width = 400
  expect window.draw().tab(60)?.place.visible == span(250, 286)
}

test "a drop that changes nothing leaves the view following" {
  var window = crowded()
  window.active = 60
  _ = window.pick_up(300)
  expect window.drop() is none
  window.width = 400
  expect window.draw().tab(59)?.place.visible == span(250, 286)
}

test "a drop keeps a run's widths, but doesn't bring the next tab back" {
  var window = Window.new(numbered(5), width: 600)
  window.close(2, 220)
  expect window.pick_up(150) == :tab(3)
  _ = window.drag_to(470)
  expect window.draw().hit(220) == :close(3)
  expect window.drop() == [1, 4, 5, 3]
  layout = window.strip.last_layout
  expect places(layout) == List.filled_by(4, at => span(120 * at, 120 * at + 120))
  expect layout.hit(220) == :tab(4) and layout.tabs[1].face.close is none
  window.strip.pointer_left()
  expect window.draw().tabs.all(box => box.width() == 150)
}

test "a drop during a run is scrolled into view" {
  var window = over_the_pile()
  window.close(1, 100)
  _ = window.draw()
  _ = window.drop()
  expect window.draw().tab(3)?.place.visible == span(552, 588)
}

test "a close that comes before the drop is drawn still brings the next button" {
  var window = over_the_pile()
  window.tabs = window.strip.drop() else panic("there's a marker")
  window.close(1, 100)
  expect window.draw().hit(100) == :close(2)
}
