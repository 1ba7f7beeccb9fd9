// Where a drop lands.
import tabstrip { Section, Tab }
import ./helpers { Window, crowded, marker, row_a, span, titled }

fn sections(window: Window) -> List<Section> { window.tabs.map(tab => tab.section) }

test "a tab passes through a group, and comes out after it" {
  var window = row_a()
  expect window.pick_up(60) == :tab(2)
  expect window.draw().drag is some(drag) and drag.marker is none
  expect window.drag_to(335).marker == marker(286, group: 7)
  expect window.drag_to(336).marker == marker(386, group: 7)
  expect window.drag_to(386).marker == marker(386)
  expect window.drop() == [1, 3, 4, 2, 5]
  expect sections(window) == [:pinned, :group(7), :group(7), :ungrouped, :ungrouped]
  expect window.draw().drag is none and window.drop() is none
}

test "a tab joins the group of the tab that it's dropped on" {
  var window = row_a()
  _ = window.pick_up(60)
  _ = window.drag_to(335)
  expect window.drop() == [1, 3, 2, 4, 5] and window.tabs[2].section == :group(7)
}

test "a tab leaves its group by the label, and stops at the pinned tabs" {
  var window = row_a()
  expect window.pick_up(300) == :tab(4)
  expect window.drag_to(161).marker == marker(186, group: 7)
  expect window.drag_to(160).marker == marker(136)
  drag = window.drag_to(5)
  expect drag.marker == marker(36) and drag.ghost.visible == span(0, 100)
  expect window.drop() == [1, 4, 2, 3, 5] and window.tabs[1].section == :ungrouped
}

test "a tab may change its group without moving, and there's no marker if it does neither" {
  var window = row_a()
  _ = window.pick_up(200)
  expect window.drag_to(each(161, 186, 285, 335)).marker is none
  expect window.drag_to(160).marker == marker(136)
  expect window.drop() == [1, 2, 3, 4, 5] and window.tabs[2].section == :ungrouped
}

test "past a row that ends with a group, a tab goes last and ungrouped" {
  var window = row_a()
  window.tabs[4].section = :group(7)
  _ = window.pick_up(400)
  expect window.drag_to(485).marker is none
  expect window.drag_to(each(486, Int.max_value())).marker == marker(486)
  expect window.drop() == [1, 2, 3, 4, 5] and window.tabs[4].section == :ungrouped
}

test "the only pinned tab has nowhere to go" {
  var window = row_a()
  expect window.pick_up(10) == :tab(1)
  expect window.drag_to(400).marker is none
  expect window.drop() is none and window.draw().drag is none
}

test "a pinned tab moves among the pinned" {
  var window = Window.new(titled([40; 5]), width: 1000)
  for at in 0..3 { window.tabs[at].section = :pinned }
  expect window.pick_up(40) == :tab(2)
  expect window.drag_to(each(Int.min_value(), 17)).marker == marker(0)
  expect window.drag_to(each(18, 89)).marker is none
  expect window.drag_to(each(90, 120, Int.max_value())).marker == marker(108)
  expect window.drop() == [1, 3, 2, 4, 5] and window.tabs[2].section == :pinned
}

test "a group passes another as if that were one tab" {
  var window = row_a()
  window.tabs.push(Tab { id: 6, title_width: 40 })
  window.group(8, from: 5, to: 6)
  expect window.pick_up(140) == :group(7)
  drag = window.drag_to(510)
  expect drag.ghost.visible == span(506, 556) and drag.marker is none
  expect window.drag_to(511).marker == marker(636)
  expect window.drop() == [1, 2, 5, 6, 3, 4]
  expect sections(window) == [:pinned, :ungrouped, :group(8), :group(8), :group(7), :group(7)]
}

test "a collapsed group takes its folded tabs along" {
  var window = row_a()
  window.groups[0].is_collapsed = true
  _ = window.pick_up(140)
  expect window.drag_to(0).marker == marker(36)
  expect window.drop() == [1, 3, 4, 2, 5]
}

test "nothing is dropped into a collapsed group" {
  var window = row_a()
  window.groups[0].is_collapsed = true
  window.active = 3
  _ = window.pick_up(60)
  expect window.drag_to(each(170, 200)).marker == marker(286)
  expect window.drop() == [1, 3, 4, 2, 5] and window.tabs[3].section == :ungrouped
}

test "a collapsed group's active tab stays on itself, and leaves by its label" {
  var window = row_a()
  window.groups[0].is_collapsed = true
  window.active = 3
  _ = window.pick_up(200)
  expect window.drag_to(each(186, 285)).marker is none
  expect window.drag_to(185).marker == marker(286)
  expect window.drop() == [1, 2, 4, 3, 5] and window.tabs[3].section == :ungrouped
}

test "a drop on a sliver goes by the sliver's halves" {
  var window = crowded()
  _ = window.pick_up(160)
  expect window.drag_to(590).marker == marker(588)
  expect window.drag_to(591).marker == marker(594)
  expect window.drop() is some(ids) and ids[57..] == [59, 3, 60]
}

test "a drop on a tab's odd middle pixel is in its first half" {
  var window = Window.new(titled([40, 41]), width: 600)
  _ = window.pick_up(10)
  expect window.drag_to(150).marker is none
  expect window.drag_to(151).marker == marker(201)
}

test "the marker follows the tabs as they close" {
  var window = row_a()
  _ = window.pick_up(60)
  expect window.drag_to(450).marker == marker(486)
  _ = window.tabs.remove(2)
  expect window.draw().drag?.marker == marker(386)
  expect window.drop() == [1, 4, 5, 2]
}

test "a drop changes nothing once its tab has closed, even if another has its id" {
  var window = row_a()
  _ = window.pick_up(60)
  _ = window.drag_to(450)
  expect window.strip.lay_out(window.tabs.filter(tab => tab.id != 2), window.groups, 3, 1000).drag
    is none
  expect window.draw().drag is none and window.drop() is none
}

test "a drop goes by the last layout, and not by a later move or a refused list" {
  var window = row_a()
  _ = window.pick_up(60)
  _ = window.drag_to(450)
  window.strip.drag_to(60)
  expect window.strip.lay_out([], [], 2, 1000) fails :unknown_tab(2)
  expect window.drop() == [1, 3, 4, 5, 2]
}

test "a drop doesn't use the marker of a drag that was canceled or replaced" {
  var window = row_a()
  _ = window.pick_up(60)
  _ = window.drag_to(450)
  if each(true, false) { window.strip.cancel_drag() } else { _ = window.strip.start_drag(200) }
  expect window.drop() is none
}

test "a drop returns the last layout's tabs, whatever has opened or closed since" {
  var window = Window.new(titled([40; 3]), width: 600)
  _ = window.pick_up(20)
  _ = window.drag_to(290)
  window.open(4)
  window.tabs.retain(tab => tab.id != 2)
  expect window.drop() == [2, 3, 1]
}

test "a tab that's pinned during its drag lands among the pinned" {
  var window = Window.new(titled([40; 3]), width: 600)
  window.tabs[0].section = :pinned
  expect window.pick_up(60) == :tab(2)
  expect window.drag_to(5).marker is none
  window.tabs[1].section = :pinned
  drag = window.draw().drag
  expect drag?.ghost.visible == span(0, 36) and drag?.marker == marker(0)
  expect window.drop() == [2, 1, 3] and sections(window) == [:pinned, :pinned, :ungrouped]
}

test "a dragged group takes along a tab that joins it during the drag" {
  var window = Window.new(titled([40; 4]), width: 600)
  window.group(7, from: 2, to: 2)
  expect window.pick_up(110) == :group(7)
  _ = window.drag_to(10)
  window.tabs[2].section = :group(7)
  expect window.draw().drag?.marker == marker(0)
  expect window.drop() == [2, 3, 1, 4]
  expect sections(window) == [:group(7), :group(7), :ungrouped, :ungrouped]
}
