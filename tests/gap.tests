// The gap that a run of closes leaves before the row, and when it gives way.
import ./helpers { Window, numbered, places, span, titled, with_button }

// Closes the last tab this many times, by clicks in one place.
fn close_from_the_end(edit window: Window, count: Int, pointer: Int) {
  for _ in 0..count {
    id = window.tabs.size
    expect window.draw().hit(pointer) == :close(id)
    window.close(id, pointer)
  }

  _ = window.draw()
}

// Only tab 1 is left, at 480..600, with its close button under the pointer at 580.
fn down_to_one() -> Window {
  var window = Window.new(numbered(5), width: 632, style: with_button)
  close_from_the_end(edit window, 4, 580)
  window
}

test "the gap gives way to a tab that opens as the active one, until the row fits" {
  var window = down_to_one()
  window.open(6)
  window.active = 6
  layout = window.draw()
  expect places(layout) == [span(320, 440), span(440, 600)] and layout.hit(580) == :tab(6)
}

test "the gap gives way until it's gone, if the row still doesn't fit" {
  var window = Window.new(numbered(5), width: 632, style: with_button)
  close_from_the_end(edit window, 1, 580)
  window.open(6)
  window.active = 6
  expect places(window.draw()) == List.filled_by(5, at => span(120 * at, 120 * at + 120))
  window.open(7)
  expect window.draw().tab(2)?.place.visible == span(120, 240)
}

test "the gap stays while it keeps the next button under the pointer" {
  var window = down_to_one()
  window.open(6)
  layout = window.draw()
  expect layout.tab(1)?.place.frame == span(480, 600) and layout.hit(580) == :close(1)
}

test "the gap stays for the next button, even after a brush of the wheel" {
  var window = down_to_one()
  _ = window.scroll(1)
  window.open(6)
  layout = window.draw()
  expect places(layout) == [span(474, 594), span(594, 600)] and layout.hit(580) == :close(1)
}

test "once the next button is scrolled away, the gap gives way to a tab in the background" {
  var window = down_to_one()
  _ = window.scroll(100)
  window.open(6)
  expect places(window.draw()) == [span(320, 440), span(440, 600)]
}

test "a scroll alone doesn't make the gap give way" {
  var window = down_to_one()
  window.open(6)
  if each(false, true) { _ = window.draw() }
  _ = window.scroll(100)
  expect places(window.draw()) == [span(380, 500), span(500, 600)]
}

test "the gap gives way to a narrower strip, and doesn't come back" {
  var window = Window.new(numbered(6), width: 636)
  window.tabs[0].section = :pinned
  close_from_the_end(edit window, 3, 616)
  expect places(window.draw())[1..] == [span(396, 516), span(516, 636)]
  for width in [400, 636] {
    window.width = width
    expect places(window.draw())[1..] == [span(160, 280), span(280, 400)]
  }
}

test "the gap gives way when the next button misses because a hidden tab is selected" {
  var window = down_to_one()
  window.open(6)
  _ = window.draw()
  window.active = 6
  expect places(window.draw()) == [span(320, 440), span(440, 600)]
}

test "the gap gives way to a row that grows in the same step as a middle click" {
  var window = down_to_one()
  window.close(1, 500)
  window.open(6)
  expect places(window.draw()) == [span(440, 600)]
}

test "the gap stays for the next button, even if that piles up a group that has opened" {
  var window = Window.new(titled([40; 11]), width: 1400)
  window.active = 11
  window.group(7, from: 1, to: 8)
  window.groups[0].is_collapsed = true
  _ = window.draw()
  window.close(9, 130)
  _ = window.draw()
  window.groups[0].is_collapsed = false
  held = window.draw()
  expect held.hit(130) == :close(10) and held.tab(8)?.place.visible == span(18, 50)
  expect places(held)[2..7].all(visible => visible.is_empty())

  window.strip.pointer_left()
  after = window.draw()
  expect after.tabs.all(box => box.place.is_whole())
  expect after.tab(11)?.place.visible == span(950, 1050)
}
