// What a drag picks up, where its ghost goes, and what ends it.
import tabstrip { Placement, Strip }
import ./helpers { crowded, row_a, span }

test "a tab or a label is picked up" {
  var window = row_a()
  expect window.pick_up(10) == :tab(1)
  expect window.pick_up(each(136, 185)) == :group(7)
  expect window.pick_up(186) == :tab(3)
  expect window.draw().drag?.dragged == :tab(3)
}

test "a close button or empty strip picks up nothing, and ends an earlier drag" {
  var window = row_a()
  if each(false, true) { _ = window.pick_up(60) }
  expect window.pick_up(each(120, 486, -1, Int.min_value(), Int.max_value())) is none
  window.strip.drag_to(300)
  expect window.draw().drag is none
}

test "there's nothing to pick up before the first layout" {
  var strip = Strip.new()
  expect strip.start_drag(0) is none
}

test "the ghost keeps its offset inside the strip, and the row stays as it is" {
  var window = row_a()
  before = window.draw()
  _ = window.pick_up(60)
  expect window.draw().drag?.ghost.visible == span(36, 136)
  expect window.drag_to(335).ghost.visible == span(311, 411)
  expect window.drag_to(each(23, Int.min_value())).ghost.visible == span(0, 100)
  expect window.drag_to(each(925, Int.max_value())).ghost.visible == span(900, 1000)
  expect window.draw().tabs == before.tabs and window.draw().groups == before.groups
}

test "a sliver's ghost is the whole tab" {
  var window = crowded()
  expect window.pick_up(590) == :tab(59)
  expect window.draw().drag?.ghost.visible == span(558, 594)
}

test "the ghost takes its tab's new width, and is clipped by a strip that's narrower" {
  var window = row_a()
  _ = window.pick_up(60)
  window.tabs[1].title_width = 100
  expect window.drag_to(335).ghost.visible == span(311, 471)
  window.width = 20
  expect window.drag_to(335).ghost == Placement { frame: span(0, 36), visible: span(0, 20) }
}

test "canceling a drag leaves the strip as it was" {
  var window = row_a()
  before = window.draw()
  _ = window.pick_up(60)
  _ = window.drag_to(450)
  window.strip.cancel_drag()
  expect window.draw() == before
}

test "a layout without what's dragged ends the drag for good" {
  var window = row_a()
  tabs = copy window.tabs
  _ = window.pick_up(each(60, 140))
  window.tabs.remove_range(1, 4)
  window.active = 5
  expect window.draw().drag is none
  window.tabs = tabs
  expect window.draw().drag is none
}

test "a drag outlasts a refused list, the pointer's leaving and its tab's being folded" {
  var window = row_a()
  _ = window.pick_up(200)
  expect window.strip.lay_out([], [], 2, 1000) fails :unknown_tab(2)
  window.strip.pointer_left()
  window.groups[0].is_collapsed = true
  expect window.draw().drag?.ghost.visible == span(186, 286)
}
