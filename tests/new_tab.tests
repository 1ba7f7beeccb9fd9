// The new-tab button: where it goes, what it takes from the tabs, and when it gives way.
import random
import tabstrip { Tab }
import ./helpers {
  Window, beside_title, crowded, marker, numbered, places, shown, span, titled, widths, with_button,
}

test "the new-tab button comes after the last tab, and a click finds it there" {
  var window = Window.new(titled([40; 3]), width: 600, style: with_button)
  layout = window.draw()
  expect widths(layout) == [100, 100, 100] and layout.new_tab == span(300, 332)
  expect layout.hit(299) == :tab(3)
  expect layout.hit(each(300, 331)) == :new_tab
  expect layout.hit(332) is none
}

test "the default style has no new-tab button" {
  var window = Window.new(titled([40; 3]), width: 600)
  layout = window.draw()
  expect layout.new_tab is none and layout.hit(300) is none
}

test "starting a drag on the new-tab button picks up nothing, and ends an earlier drag" {
  var window = Window.new(titled([40; 3]), width: 600, style: with_button)
  if each(false, true) { _ = window.pick_up(10) }
  expect window.pick_up(310) is none
  expect window.draw().drag is none
}

test "with no tabs, the new-tab button is at the start of any strip that can hold it" {
  var window = Window.new([], width: each(600, 32), active: none, style: with_button)
  expect window.draw().new_tab == span(0, 32)
  window.width = 31
  expect window.draw().new_tab is none
}

test "in a strip that's narrower than the new-tab button, the tabs have all the room" {
  var window = Window.new(titled([40; 3]), width: 31, style: with_button)
  layout = window.draw()
  expect layout.new_tab is none and shown(layout) == [31, 0, 0]
}

test "the new-tab button follows the row's end when a group folds" {
  var window = Window.new(titled([40; 4]), width: 600, style: with_button)
  window.active = 2
  window.tabs[0].section = :pinned
  window.group(7, from: 3, to: 4)
  expect window.draw().new_tab == span(386, 418)
  window.groups[0].is_collapsed = true
  layout = window.draw()
  expect layout.groups[0].label.visible == span(136, 186) and layout.new_tab == span(186, 218)
}

test "the new-tab button follows the row's end during a run of closes, and after it" {
  var window = Window.new(numbered(5), width: 632, style: with_button)
  before = window.draw()
  expect widths(before) == [120, 120, 120, 120, 120] and before.new_tab == span(600, 632)
  expect before.hit(220) == :close(2)

  window.close(2, 220)
  held = window.draw()
  expect held.tab(5)?.place.visible.end == 480 and held.new_tab == span(480, 512)
  expect held.hit(220) == :close(3)

  window.strip.pointer_left()
  after = window.draw()
  expect widths(after) == [150, 150, 150, 150] and after.new_tab == span(600, 632)
}

test "the new-tab button stays put when the row slides to the pointer" {
  var window = Window.new(numbered(5), width: 632, style: with_button)
  window.close(5, 580)
  layout = window.draw()
  expect layout.tab(1)?.place.visible.start == 120 and layout.tab(4)?.place.visible.end == 600
  expect layout.hit(580) == :close(4) and layout.new_tab == span(600, 632)
}

test "in a crowded strip the new-tab button comes after the pile, and scrolling doesn't move it" {
  var window = crowded(style: with_button)
  layout = window.draw()
  expect layout.tab(14)?.place.visible == span(546, 550)
  expect places(layout)[57..] == [span(550, 556), span(556, 562), span(562, 568)]
  expect layout.new_tab == span(568, 600)

  scrolled = window.scroll(10_000)
  expect scrolled.tab(60)?.place.visible == span(532, 568) and scrolled.new_tab == span(568, 600)
}

test "a drag scrolls from the end of the tabs' room, and its ghost passes over the new-tab button" {
  var window = crowded(style: with_button)
  expect window.pick_up(160) == :tab(3)
  expect window.drag_to(531).scroll_toward is none
  expect window.drag_to(532).scroll_toward == :end

  drag = window.drag_to(580)
  expect drag.marker == marker(568) and drag.scroll_toward == :end
  expect drag.ghost.frame == span(564, 600) and drag.ghost.is_whole()
  expect window.drop() is some(ids) and ids.last() == 3
  expect window.draw().tab(3)?.place.visible == span(532, 568)
}

test "even after a short row, a pointer on the new-tab button is beyond the tabs' room" {
  var window = Window.new(titled([40; 4]), width: 600, style: with_button)
  window.close(4, 385)  // The row slides to 100..400, so it can scroll toward its end.
  expect window.pick_up(110) == :tab(1)
  expect window.drag_to(each(399, 432)).scroll_toward is none

  drag = window.drag_to(each(400, 431))
  expect drag.marker == marker(400) and drag.scroll_toward == :end
}

test "the new-tab button gives way to an active tab that otherwise wouldn't fit beside the pinned" {
  var window = Window.new(titled([40; 3]), width: 104, style: with_button)
  window.tabs[0].section = :pinned
  window.active = 2
  roomy = window.draw()
  expect shown(roomy) == [36, 36, 0] and roomy.new_tab == span(72, 104)

  window.width = each(103, 72)
  tight = window.draw()
  expect tight.new_tab is none and shown(tight) == [36, 36, window.width - 72]
  expect tight.tabs[1].place.is_whole()
}

test "the new-tab button stays if the active tab wouldn't fit anyway, or there's none" {
  var window = Window.new(titled([40; 3]), width: 35, style: with_button)
  expect window.draw().new_tab == span(3, 35)
  window.active = none
  window.width = 50
  expect window.draw().new_tab == span(18, 50)
}

test "a pinned active tab needs only its own width beside the new-tab button" {
  var window = Window.new(titled([40; 3]), width: 68, style: with_button)
  for edit tab in window.tabs { tab.section = :pinned }
  expect window.draw().new_tab == span(36, 68)
  window.width = each(67, 36)
  layout = window.draw()
  expect layout.new_tab is none and layout.tabs[0].place.is_whole()
}

test "during a run, the new-tab button gives way to the active tab at its held width" {
  var window = Window.new(numbered(3), width: 600, style: with_button)
  window.close(2, 200)
  window.width = 192
  expect window.draw().new_tab == span(160, 192)

  window.width = each(191, 160)
  layout = window.draw()
  expect layout.new_tab is none and layout.tab(1)?.place.visible == span(0, 160)

  window.strip.pointer_left()
  expect window.draw().new_tab == span(window.width - 32, window.width)
}

test "the new-tab button is hidden where a close button was clicked, until the pointer leaves" {
  var window = Window.new(titled([0]), width: 600, style: with_button)
  window.tabs[0].has_icon = false  // Its close button is at 14..30.
  expect window.click_away(20) == [1]
  layout = window.draw()
  expect layout.new_tab is none and layout.hit(20) is none

  window.strip.pointer_left()
  expect window.draw().new_tab == span(0, 32)
}

test "the new-tab button is hidden only for as long as it overlaps the clicked close button" {
  var window = Window.new(titled([140]), width: 600, style: with_button)
  expect window.click_away(180) == [1]  // Its button was at 176..192.
  expect window.draw().new_tab == span(0, 32)

  end = each(144, 145, 191, 192)
  window.tabs.push(Tab { id: 2, title_width: end - beside_title })
  expect window.draw().new_tab == if end is 144 | 192 { span(end, end + 32) } else { none }
  window.tabs.push(Tab { id: 3, title_width: 40 })
  expect window.draw().new_tab == span(end + 100, end + 132)
}

test "a scroll doesn't bring the new-tab button to where a close button was clicked" {
  var window = Window.new(titled([40; 4]), width: 600, style: with_button)
  window.close(4, 385)
  expect window.draw().new_tab == span(400, 432)
  expect window.scroll(20).new_tab is none
  expect window.scroll(80).new_tab == span(300, 332)
}

test "a middle click doesn't hide the new-tab button" {
  var window = Window.new(titled([40; 3]), width: 600, style: with_button)
  window.close(3, 210)
  expect window.draw().hit(210) == :new_tab
}

test "the new-tab button doesn't come back to room where the next close button has to go" {
  var window = Window.new(titled([0; 4]), width: 600, style: with_button)
  window.close(4, 190)  // The active tab is held at 60.
  window.width = 60
  expect window.draw().hit(45) == :close(1)
  window.close(1, 45)
  window.active = none
  layout = window.draw()
  expect layout.hit(45) == :close(2) and layout.new_tab is none

  expect window.click_away(45) == [2, 3]
  expect window.draw().new_tab == span(0, 32)
}

test "a narrowing strip doesn't push the new-tab button to where a close button was clicked" {
  var window = Window.new(numbered(5), width: 632, style: with_button)
  window.close(5, 580)
  window.width = 600
  layout = window.draw()
  expect layout.hit(580) == :close(4) and layout.new_tab is none
}

test "middle clicks bring the row out of its pile as far as the new-tab button" {
  var window = crowded(style: with_button)
  window.active = 60
  _ = window.draw()
  window.close(60, 565)
  layout = window.draw()
  expect layout.tab(59)?.place.visible == span(532, 568) and layout.new_tab == span(568, 600)
}

// The tabs' room always holds the active tab, and never changes, so the button keeps its own.
test "tabs do just what they would in a strip that's narrower by the new-tab button" (seed: u32) {
  var rng = random.new(seed)
  room = 200 + rng.below(500)
  titles = List.filled_by(3 + rng.below(30), _ => rng.below(100))
  var windows = [
    Window.new(titled(titles), room + 32, style: with_button),
    Window.new(titled(titles), room),
  ]
  for edit window in windows {
    window.tabs[0].section = :pinned
    window.group(7, from: 2, to: 3)
  }

  for _ in 0..60 {
    kind = rng.below(8)
    x = rng.below(room)
    for edit window in windows { act(edit window, kind, x) }
    wide = windows[0].draw()
    narrow = windows[1].draw()
    expect wide.tabs == narrow.tabs and wide.groups == narrow.groups
    expect wide.drag?.marker == narrow.drag?.marker
  }
}

fn act(edit window: Window, kind: Int, x: Int) {
  drawn = window.draw()
  box = drawn.tabs.get(x % (drawn.tabs.size + 1)) else return window.strip.pointer_left()
  match kind {
    0 => window.strip.pointer_left()
    1 => window.strip.scroll_by(x - 200)
    2 => window.active = box.id
    3 => if drawn.hit(x) is some(:tab(id)) { window.close(id, x) }
    4 => if box.face.close is some(button) { window.close(box.id, button.start) }
    5 => window.groups[0].is_collapsed = x % 2 == 0
    6 => if drawn.drag is none { _ = window.pick_up(x) } else { _ = window.drop() }
    else => window.strip.drag_to(x)
  }
}
