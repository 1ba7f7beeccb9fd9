// Scrolling during a drag, and after a drop.
import ./helpers { Window, marker, row_a, span }

fn crowded() -> Window { Window.in_default_style([100; 60], width: 600) }

test "a drag asks to scroll from the end of the strip, for as long as the row can" {
  var window = crowded()
  expect window.pick_up(160) == :tab(3)
  expect window.drag_to(each(10, 563)).scroll_toward is none
  expect window.drag_to(each(564, 700, Int.max_value())).scroll_toward == :end
  expect window.scroll(1637).drag?.scroll_toward == :end
  expect window.scroll(1).drag is some(drag) and drag.scroll_toward is none
}

test "the start of the room is after the pinned tabs, which never ask to scroll" {
  var window = crowded()
  window.tabs[0].section = :pinned
  _ = window.scroll(100)
  _ = window.pick_up(160)
  expect window.drag_to(72).scroll_toward is none
  expect window.drag_to(each(71, 10, Int.min_value())).scroll_toward == :start
  expect window.pick_up(10) == :tab(1)
  expect window.drag_to(each(10, 590)).scroll_toward is none
}

test "in a narrow room, only the nearer end counts" {
  var window = crowded()
  window.active = none
  _ = window.pick_up(160)
  window.width = 41
  expect window.drag_to(20).scroll_toward is none
  expect window.drag_to(21).scroll_toward == :end
  _ = window.scroll(1)
  expect window.drag_to(20).scroll_toward == :start
}

test "a row that fits asks for no scroll" {
  var window = row_a()
  _ = window.pick_up(each(60, 140))
  expect window.drag_to(each(0, 999)).scroll_toward is none
}

test "a row that has slid during a run asks only to scroll back" {
  var window = Window.in_default_style([100, 140, 40, 40], width: 800)
  window.close(2, 344)
  expect window.pick_up(270) == :tab(3)
  drag = window.drag_to(0)
  expect drag.scroll_toward is none and drag.marker == marker(100)
  expect window.drag_to(799).scroll_toward == :end
}
