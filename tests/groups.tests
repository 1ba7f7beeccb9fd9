import tabstrip { Face, Group, Tab }
import ./helpers { laid_out, numbered, shown, span, widths }

const open = Group { id: 5, label_width: 24 }
const collapsed = Group { ..open, is_collapsed: true }

// Five tabs, of which the middle three are in the group.
fn tabs() -> List<Tab> {
  numbered(5).map(tab => if 2 <= tab.id <= 4 { Tab { ..tab, section: :group(5) } } else { tab })
}

test "a group's label comes before its tabs, and they shrink to make room for it" {
  layout = laid_out(tabs(), 1, 540, [open])
  expect widths(layout) == [100, 100, 100, 100, 100]
  expect layout.groups.map(group => (group.id, group.label.visible, group.extent))
    == [(5, span(100, 140), span(100, 440))]
  expect layout.hit(99) == :tab(1) and layout.hit(100) == :label(5) and layout.hit(140) == :tab(2)
}

test "a collapsed group is only its label, and the other tabs get its room" {
  layout = laid_out(tabs(), 1, 340, [collapsed])
  expect shown(layout) == [150, 0, 0, 0, 150]
  expect layout.tabs.map(box => box.is_folded) == [false, true, true, true, false]
  expect layout.tabs[1].face == Face {}
  expect layout.groups[0].extent == span(150, 190)
}

test "a collapsed group still shows the active tab" {
  layout = laid_out(tabs(), 3, 340, [collapsed])
  expect shown(layout) == [100, 0, 100, 0, 100]
  expect layout.groups[0].extent == span(100, 240)
}

test "a label gives way to the active tab" {
  layout = laid_out(tabs(), 2, 36, [each(open, collapsed)])
  expect layout.tabs[1].place.is_whole() and layout.groups[0].label.visible.is_empty()
}

test "groups come back in the order of their tabs, and one with no tabs isn't shown" {
  var row = tabs()
  row[4].section = :group(2)
  groups = [Group { id: 2, label_width: 900 }, Group { id: 9, label_width: 0 }, open]
  layout = laid_out(row, 1, 2000, groups)
  expect layout.groups.map(group => (group.id, group.label.frame.width())) == [(5, 40), (2, 240)]
}

test "a group that's split, missing or listed twice is refused" {
  var split = tabs()
  split[2].section = each(:ungrouped, :group(6))
  expect laid_out(split, 1, 500, [open, Group { ..open, id: 6 }]) fails :split_group(5)
  expect laid_out(tabs(), 1, 500) fails :unknown_group(5)
  expect laid_out(tabs(), 1, 500, [open, collapsed]) fails :duplicate_group(5)
}
