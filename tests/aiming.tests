import tabstrip { Group, Strip, Style, Tab, TabId }
import ./helpers {
  Window, beside_title, compact, crowded, numbered, places, shown, span, titled, with_widths,
}

test "clicks in one place close the tabs after it, then those before, and no pinned one" {
  var window = Window.new(numbered(7, pinned: 1), width: 636, active: each(2, 4, 7), style: compact)
  expect window.click_away(320) == [4, 5, 6, 7, 3, 2]
}

test "clicks in one place close tabs of different widths" {
  var window = Window.new(
    with_widths([100, 200, 70, 240, 130]),
    width: 900,
    active: each(1, 2),
    style: compact,
  )
  expect window.click_away(285) == [2, 3, 4, 5, 1]
}

test "clicks in one place go through both piles, whose tabs were too narrow to show a button" {
  var window = Window.new(numbered(60), width: 400, active: 31, style: compact)
  button = window.draw().tabs[30].face.close else panic("the active tab has a button")
  expect window.click_away(button.start)
    == List.filled_by(60, n => if n < 30 { 31 + n } else { 60 - n })
}

test "clicks in one place step over labels and collapsed groups" {
  var tabs = numbered(6)
  for at in 2..6 { tabs[at].section = :group(at / 2) }
  groups = [Group { id: 1, label_width: 30, is_collapsed: true }, Group { id: 2, label_width: 50 }]
  var window = Window.new(tabs, width: 900, style: compact, groups: groups)

  // The folded tabs come last, when each in turn becomes active and so shows.
  expect window.click_away(305) == [2, 5, 6, 1, 3, 4]
}

test "clicks in one place skip a tab that's unpinned during the run, if it can't hold a button" {
  style = Style { pinned_width: each(31, 32) }
  var window = Window.new(numbered(4, pinned: 1), width: 900, active: none, style)
  window.close(2, 175)
  window.tabs[0].section = :ungrouped
  window.tabs.swap(0, 1)
  expected: List<TabId> = if style.pinned_width == 31 { [3, 4] } else { [3, 1, 4] }
  expect window.click_away(175) == expected
}

test "a wider tab slides under the pinned ones to show its button" {
  var window = Window.new(with_widths([100, 100, 200, 100]), width: 900, style: compact)
  window.tabs[0].section = :pinned
  _ = window.draw()
  window.close(2, 120)
  layout = window.draw()
  expect layout.hit(120) == :close(3) and layout.tabs[1].place.frame == span(-64, 136)
  expect shown(layout) == [36, 100, 100]
}

test "a wider next tab that's active stays whole, and its button misses the pointer" {
  var window = Window.new(with_widths([100, 200, 100]), width: 900, style: compact)
  expect window.click_away(85) == [1]
  expect shown(window.draw()) == [200, 100]
}

test "if the active tab leaves no room in exactly that place, the button still reaches the pointer" {
  var window = Window.new(with_widths([200, 100, 202]), width: 900, style: compact)

  // The first button is from 176 to 192, and the last can't start before 178.
  pointer = each(177, 178, 191)
  expected: List<TabId> = if pointer == 177 { [1, 2] } else { [1, 2, 3] }
  expect window.click_away(pointer) == expected
}

test "the next button reaches the pointer in a strip that has narrowed into the clicked one" {
  var window = Window.new(with_widths([100, 100, 70]), width: 900, active: none, style: compact)
  window.close(2, 180)
  window.width = 185
  expect window.draw().tabs[1].face.close == span(169, 185)
}

test "when the next button misses the pointer, no other tab's takes its place" {
  var window = Window.new(titled([170, 40, 180, 170]), width: 110, active: 2, style: compact)
  expect window.draw().hit(75) == :close(2)
  window.close(2, 75)
  window.active = 4
  layout = window.draw()
  expect layout.hit(75) == :tab(4)
  expect layout.tabs[2].place.is_whole() and layout.tabs[2].face.close is none

  window.strip.pointer_left()
  expect window.draw().tabs[2].face.close is not none
}

test "a tab that opens in place of the last one isn't closed by a second click" {
  var window = Window.new(numbered(1), width: 900, style: compact)
  expect window.click_away(145) == [1]
  window.open(9)
  expect window.draw().hit(145) == :tab(9)
}

test "a tab that opens with the id of the one that was closed isn't closed by a second click" {
  var window = Window.new(numbered(3), width: 900, style: compact)
  window.close(2, 305)
  _ = window.draw()
  window.open(2)
  expect window.draw().hit(305) == :close(3)
}

test "a pile's slivers make way for the button" {
  var window =
    Window.new(with_widths([60, 100, 100, 100, 100]), width: 900, active: none, style: compact)
  window.tabs[0].has_icon = false  // It's now 38 wide, with its button at 14.
  for at in 1..4 {
    window.tabs[at].section = :group(at)
    window.groups.push(Group { id: at, label_width: 20, is_collapsed: true })
  }

  expect window.click_away(20) == [1, 5]
}

test "nothing moves if the caller doesn't close the tab after all" {
  var window = Window.new(with_widths([100, 200, 70]), width: 900, style: compact)
  before = window.draw()
  window.strip.hold_for_close(285)
  expect window.draw() == before
}

test "after a middle click, the next tab slides in even at the end of the row" {
  var window = Window.new(numbered(30), width: 400, active: 30, style: compact)
  expect window.draw().hit(200) == :tab(26)
  window.close(26, 200)
  expect window.draw().hit(200) == :tab(27)
}

test "the gap closes when the pointer leaves" {
  var window = Window.new(numbered(3), width: 900, style: compact)
  window.close(3, 465)
  expect window.draw().tabs[0].place.visible == span(160, 320)
  window.strip.pointer_left()
  expect window.draw().tabs[0].place.visible == span(0, 160)
}

test "a scroll that hasn't been drawn yet is dropped by a click on what was" {
  var window = Window.new(numbered(30), width: 400, active: 30, style: compact)
  window.strip.scroll_by(each(5000, Int.max_value(), Int.min_value()))
  window.close(26, 200)
  expect window.draw().hit(200) == :tab(27)
}

test "a scroll of no distance doesn't put another tab's button under the pointer" {
  var window = Window.new(with_widths([200, 100, 100]), width: 900, style: compact)
  window.close(1, 185)
  window.strip.scroll_by(0)
  expect window.draw().hit(185) == :close(2)
}

test "a middle click beside the button doesn't slide the row" {
  var window = Window.new(with_widths([100, 200, 70]), width: 900, style: compact)
  window.close(2, each(275, 292))  // The button is between those two.
  expect places(window.draw()) == [span(0, 100), span(100, 170)]
}

test "closing an active tab that had stopped at a pile scrolls back to it, for good" {
  var window = Window.new(numbered(30), width: 400, active: 11, style: compact)
  window.strip.scroll_by(5000)
  expect window.draw().hit(70) == :close(11)
  window.close(11, 70)
  expect window.draw().hit(100) == :tab(13)
  window.strip.pointer_left()
  expect window.draw().tab(13)?.place.visible == span(126, 162)
}

test "the piles keep their slivers during a run, whether the button arrives or misses" {
  var window = Window.new(numbered(30), width: 400, active: 16, style: compact)
  expect window.draw().hit(345) == :close(16)
  window.close(16, 345)
  window.width = each(400, 300)
  visible = shown(window.draw())
  expect visible.first_items(3) == [6, 6, 6] and visible.last_items(3) == [6, 6, 6]
}

test "another tab's button is hidden only if it overlaps the one that was clicked" {
  var window = Window.new(with_widths([100]), width: 900, style: compact)
  expect window.click_away(80) == [1]  // Its button ended at 92.
  width = each(115, 116)
  window.tabs.push(Tab { id: 9, title_width: width - beside_title })
  expect (window.draw().tabs[0].face.close is none) == (width == 115)
}

test "a button that has missed doesn't arrive later, and move the row under a click" {
  var window = Window.new(titled([40, 180, 40, 40]), width: 1000)
  window.close(1, 80)
  frames = [span(0, 240), span(240, 340), span(340, 440)]
  expect window.draw().tabs.map(box => box.place.frame) == frames

  window.active = 3
  layout = window.draw()
  expect layout.tabs.map(box => box.place.frame) == frames and layout.hit(280) == :tab(3)

  // The next close brings a button again.
  window.close(2, 220)
  expect window.draw().hit(220) == :close(3)
}

test "a narrow tab whose button has missed keeps it" {
  var window = crowded()
  window.close(1, 95)
  window.tabs.insert(0, Tab { id: 61, title_width: 100 })
  window.active = 61
  expect window.draw().tab(2)?.face.close == span(126, 142)

  // Selecting a tab at the pile's edge moves nothing either.
  window.active = 14
  expect window.draw().tab(2)?.face.close == span(126, 142)
}

test "after a miss the row doesn't slide, even if another tab becomes the next one" {
  var window = Window.new(titled([40, 180, 40, 40]), width: 1000)
  window.group(7, from: 2, to: 2)
  window.close(1, 80)
  expect window.draw().tab(2)?.place.visible == span(50, 290)

  window.active = 4
  _ = window.draw()
  window.groups[0].is_collapsed = true
  layout = window.draw()
  expect layout.tab(3)?.place.visible == span(50, 150) and layout.hit(80) == :tab(3)
  expect layout.tab(4)?.place.visible == span(150, 250)
}
