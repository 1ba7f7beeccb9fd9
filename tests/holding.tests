import tabstrip { Group, Strip, Tab }
import ./helpers { compact, numbered, shown, widths }

// A strip that had five tabs of 100 each, and whose last is being closed.
fn holding() -> Strip {
  var strip = Strip.new(compact)
  _ = strip.lay_out(numbered(5), [], 1, 500)
  strip.hold_for_close(485)
  strip
}

test "widths are held through a run of closes, until the pointer leaves" {
  var strip = holding()
  expect widths(strip.lay_out(numbered(4), [], 1, 500)) == [100, 100, 100, 100]
  strip.hold_for_close(385)
  expect widths(strip.lay_out(numbered(3), [], 1, 500)) == [100, 100, 100] and strip.is_holding
  strip.pointer_left()
  expect widths(strip.lay_out(numbered(3), [], 1, 500)) == [160, 160, 160] and not strip.is_holding
}

test "widths are held even if titles, pins, the active tab or the strip's width change" {
  var strip = holding()
  tabs = numbered(4, pinned: each(0, 2), title_width: each(0, 900))
  layout = strip.lay_out(tabs, [], 4, each(300, 5000))
  expect widths(layout) == [100, 100, 100, 100] and layout.tabs[3].place.is_whole()
}

test "a tab that opens during a run gets the room that's left, and is then held too" {
  var strip = holding()
  tabs = numbered(4) + [Tab { id: 9, title_width: 100 }]
  expect widths(strip.lay_out(tabs, [], 9, 520)) == [100, 100, 100, 100, 120]
  expect widths(strip.lay_out(tabs[2..], [], 9, 520)) == [100, 100, 120]
}

test "a tab that opens with a closed tab's id doesn't get its width" {
  var strip = holding()
  _ = strip.lay_out(numbered(4), [], 1, 500)
  tabs = [Tab { id: 5, title_width: 100, section: :pinned }] + numbered(4)
  layout = strip.lay_out(tabs, [], 1, 150)
  expect widths(layout) == [36, 100, 100, 100, 100] and layout.tabs[1].place.is_whole()
}

test "a folded tab that becomes active during a run has the width of the others" {
  var strip = Strip.new(compact), tabs = numbered(4)
  tabs[2].section = :group(1)
  groups = [Group { id: 1, label_width: 24, is_collapsed: true }]
  expect shown(strip.lay_out(tabs, groups, 4, 340)) == [100, 100, 0, 100]
  strip.hold_for_close(325)
  expect shown(strip.lay_out(tabs[..3], groups, 3, 340)) == [100, 100, 100]
}

test "a refused list doesn't end the run" {
  var strip = holding()
  expect strip.lay_out(numbered(4), [], 5, 500) fails :unknown_tab(5)
  expect widths(strip.lay_out(numbered(4), [], 4, 500)) == [100, 100, 100, 100]
}
