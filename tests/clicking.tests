// A caller that selects a tab and starts a drag on the press, and drops on the release.
import tabstrip { Tab }
import ./helpers { Window, crowded, marker, titled, with_button }

// Tab 14 is pressed at 575. Selecting it moves the row, which leaves the pointer on tab 15.
fn pressed() -> Window {
  var window = crowded()
  expect window.strip.start_drag(575) == :tab(14)
  window.active = 14
  window
}

test "a click has no marker and asks for no scroll, though the row moves under it" {
  var window = pressed()
  expect window.draw().drag is some(drag) and drag.marker is none and drag.scroll_toward is none
  expect window.drop() is none
}

test "a press is still a click within half of the padding" {
  var window = pressed()
  drag = window.drag_to(each(571, 579))
  expect drag.marker is none and drag.scroll_toward is none and window.drop() is none
}

test "a press that moves more than half of the padding is a drag, even if the pointer comes back" {
  var window = pressed()
  expect window.drag_to(580).marker == marker(582)
  drag = window.drag_to(575)
  expect drag.marker == marker(582) and drag.scroll_toward == :end
  expect window.drop() is some(ids) and ids[12..16] == [13, 15, 14, 16]
}

test "a move in either direction turns a press into a drag, even if it's never drawn" {
  var window = pressed()
  window.strip.drag_to(each(570, 580, Int.min_value(), Int.max_value()))
  expect window.drag_to(575).marker == marker(582)
}

test "a click doesn't put a tab in the group that moves under it" {
  var window = Window.new(titled([40; 5]), width: 1000)
  window.group(7, from: 1, to: 2)
  window.groups[0].is_collapsed = true
  window.group(8, from: 4, to: 5)
  expect window.pick_up(210) == :tab(3)
  window.active = 3
  expect window.draw().drag is some(drag) and drag.marker is none
  expect window.drop() is none
}

// README.md warns callers of these two.
test "a double click's second half can be on the close button of the tab that the first selected" {
  var window = crowded()
  expect window.draw().hit(170) == :tab(3)
  window.active = 3
  expect window.draw().hit(170) == :close(3)
}

test "a double click's second half can be on the close button of the tab that the first opened" {
  var window = Window.new(titled([84; 4]), width: 632, style: with_button)
  expect window.draw().hit(580) == :new_tab
  window.tabs.push(Tab { id: 5, title_width: 84 })
  window.active = 5
  expect window.draw().hit(580) == :close(5)
}
