// When the view goes back to following the active tab, and what stops it.
import ./helpers { Window, crowded, numbered, places, span, with_button }

// Tab 1 has been closed, and then tab 61 has opened as the active tab. The view is still on tab 2.
fn opened_during_a_run() -> Window {
  var window = crowded(style: with_button)
  window.close(1, 95)
  _ = window.draw()
  window.open(61)
  window.active = 61
  _ = window.draw()
  window
}

// Lets the pointer leave, and returns how much of tab 60 then shows.
fn leave(edit window: Window) -> Int? {
  window.strip.pointer_left()
  window.draw().tab(60)?.place.visible.width()
}

test "when the pointer leaves, the view follows a tab that became active during the run" {
  var window = opened_during_a_run()
  window.strip.pointer_left()
  expect places(window.draw()).last_items(2) == [span(418, 454), span(454, 568)]
}

test "when the pointer leaves, the view follows the tab before a last one that was closed" {
  var window = crowded()
  window.active = 60
  _ = window.draw()
  window.close(60, 580)
  _ = window.draw()
  window.strip.scroll_by(each(0, 5))  // The row is at its end, so this can't move it.
  window.strip.pointer_left()
  expect places(window.draw()).last_items(2) == [span(450, 486), span(486, 600)]
}

test "a later close doesn't stop the view from following a tab that became active during the run" {
  var window = opened_during_a_run()
  window.close(2, 95)
  if each(false, true) { _ = window.draw() }
  expect leave(edit window) == 36
}

test "a scroll stops the view from following after a run only if it moves the row, drawn or not" {
  var window = opened_during_a_run()
  _ = window.scroll(78)  // That's the gap.
  window.close(3, 40)
  window.active = 59
  _ = window.draw()

  distance = each(-5, 5)
  window.strip.scroll_by(distance)
  if each(false, true) { _ = window.draw() }
  expect leave(edit window) == if distance < 0 { 30 } else { 6 }
}

test "after a scroll that moved the row, another close doesn't make the view follow again" {
  var window = opened_during_a_run()
  _ = window.scroll(1)
  window.close(2, 95)
  expect leave(edit window) == 6
}

test "after a drop that changed the list, drawn or not, no close makes the view follow again" {
  var window = opened_during_a_run()
  _ = window.pick_up(160)
  to = each(160, 300)
  _ = window.drag_to(to)
  window.tabs = window.strip.drop() else window.tabs
  if each(false, true) { _ = window.draw() }
  window.close(2, 95)
  expect leave(edit window) == if to == 160 { 36 } else { 6 }
}

test "a scroll that can't move the row doesn't stop the view from following" {
  var window = Window.new(numbered(30), width: 1200)
  window.active = 30
  _ = window.draw()
  window.strip.scroll_by(each(1, -1))
  if each(true, false) { _ = window.draw() }
  window.width = 600
  visible = places(window.draw())
  expect visible[16] == span(18, 54) and visible[28..] == [span(450, 486), span(486, 600)]
}

test "scrolls that add up to nothing don't stop the view from following" {
  var window = Window.new(numbered(30), width: 600)
  window.active = 30
  _ = window.draw()
  for distance in [-20, 20] { window.strip.scroll_by(distance) }
  window.width = 400
  expect window.draw().tab(29)?.place.visible == span(250, 286)
}

test "a scroll still reaches tabs that open in the same step" {
  var window = Window.new(numbered(3), width: 600)
  for id in 4..=60 { window.open(id) }
  expect window.scroll(5000).tab(60)?.place.visible == span(564, 600)
}
