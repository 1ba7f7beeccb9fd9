// Scrolling during a run of closes.
import tabstrip { Group }
import ./helpers { Window, compact, crowded, numbered, span, titled, with_widths }

// Tab 2 has been closed by its button, and the row is about to slide 100 to bring tab 3's there.
fn after_a_close() -> Window {
  var window = Window.new(titled([100, 140, 40, 40]), width: 800, style: compact)
  window.close(2, 344)
  window
}

test "a brush of the wheel moves the row by a pixel, whether or not the close has been drawn" {
  var window = after_a_close()
  if each(true, false) { expect window.draw().tab(1)?.place.visible == span(100, 260) }
  layout = window.scroll(1)
  expect layout.tab(1)?.place.visible == span(99, 259)
  expect layout.tab(3)?.place.visible == span(259, 359)
  expect layout.hit(344) == :close(3)
}

test "a row that has slid scrolls only toward its limit, and no other button takes the place" {
  var window = after_a_close()
  _ = window.draw()
  brushed = window.scroll(1)
  expect window.scroll(each(-50, Int.min_value())) == brushed

  layout = window.scroll(each(500, Int.max_value()))
  expect layout.tab(1)?.place.visible == span(0, 160)
  expect layout.tab(4)?.place.visible == span(260, 360) and layout.tab(4)?.face.close is none
  expect layout.hit(344) == :tab(4)

  window.strip.pointer_left()
  expect window.draw().hit(344) == :close(4)
}

test "a narrow next tab keeps its button when it's scrolled" {
  var window = Window.new(numbered(20), width: 1280, active: 5, style: compact)
  window.close(5, 312)
  window.active = 4
  _ = window.draw()
  layout = window.scroll(1)
  expect layout.tab(6)?.place.visible == span(263, 327)
  expect layout.tab(6)?.face.close == span(303, 319)
}

test "only a scroll that moves the row stops the next tab from being brought to the pointer" {
  var window = after_a_close()
  _ = window.draw()
  distance = each(-50, 1)
  _ = window.scroll(distance)
  _ = window.tabs.remove(1)
  expect window.draw().tab(4)?.place.visible.end == if distance == 1 { 359 } else { 360 }
  window.tabs.swap(0, 1)
  expect window.draw().tab(4)?.place.visible.end == if distance == 1 { 199 } else { 360 }
}

test "after a middle click, a row that's past its far limit scrolls only back" {
  var window = crowded(active: 60, style: compact)
  window.close(53, 300)
  before = window.draw()
  expect before.tab(60)?.place.visible == span(492, 564)
  expect window.scroll(1) == before
  expect window.scroll(-1).tab(60)?.place.visible == span(493, 565)
  expect window.scroll(-5000).tab(1)?.place.visible == span(0, 36)
  expect window.scroll(5000).tab(59)?.place.visible == span(492, 528)
}

test "a next tab that has slid under the pinned ones comes out by the distance asked" {
  var window = Window.new(with_widths([100, 100, 200, 100]), width: 900, style: compact)
  window.tabs[0].section = :pinned
  _ = window.draw()
  window.close(2, 120)
  expect window.draw().tab(3)?.place.frame == span(-64, 136)
  layout = window.scroll(-1)
  expect layout.tab(3)?.place.frame == span(-63, 137) and layout.hit(120) == :close(3)
}

test "slivers that made way for the button don't jump back over it" {
  var window =
    Window.new(with_widths([60, 100, 100, 100, 100]), width: 900, active: none, style: compact)
  window.tabs[0].has_icon = false
  for at in 1..4 {
    window.tabs[at].section = :group(at)
    window.groups.push(Group { id: at, label_width: 20, is_collapsed: true })
  }

  _ = window.draw()
  window.close(1, 20)
  expect window.draw().tab(5)?.face.close == span(14, 30)
  expect window.scroll(-1).tab(5)?.face.close == span(15, 31)
}

test "a row that a narrower strip has pushed back scrolls from where it's drawn" {
  var window = after_a_close()
  _ = window.draw()
  window.width = 300
  if each(true, false) { expect window.draw().tab(3)?.place.visible == span(160, 260) }
  expect window.scroll(1).tab(3)?.place.visible == span(160, 259)
}

test "a row that a pile has pushed back scrolls from where it's drawn" {
  var window = Window.new(titled([100, 100]), width: 320, style: compact)
  window.close(2, 300)
  expect window.scroll(1).tab(1)?.place.visible == span(159, 319)
  window.open(3)
  expect window.draw().tab(1)?.place.visible == span(154, 314)
  expect window.scroll(1).tab(1)?.place.visible == span(153, 313)
}

test "after a scroll during a run, the view follows the next tab that's activated" {
  var window = crowded(active: 60, style: compact)
  window.close(53, 300)
  _ = window.scroll(-100)
  window.active = 10
  expect window.draw().tab(10)?.place.visible == span(36, 72)

  // Another scroll stops that, even if the pointer leaves before it's drawn.
  window.strip.scroll_by(5000)
  window.strip.pointer_left()
  expect window.draw().tab(60)?.place.visible == span(564, 600)
}
