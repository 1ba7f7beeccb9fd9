// Decides where a drop would land, by what a layout shows under the pointer.
import ./drag_rules
import ./layout { Layout }
import ./move { Block }
import ./span { Side, Span }
import ./tab { Dragged, Group, Section, Tab }

// A place in the list, before the tab at `at`. It's drawn at `x`, and a tab there joins `section`.
pub data Slot { at: Size, x: Int, section: Section }

// `from` is the position of the dragged tab, or of the dragged group's first.
pub fn Slot.under(
  pointer: Int,
  dragged: Dragged,
  from: Size,
  drawn: Layout,
  tabs: [Tab],
  groups: [Group],
) -> Slot {
  proved require drag_rules.is_layout_of(drawn, tabs, groups) and from < tabs.size
  claim move.can_insert(tabs, result.at, result.section)
  claim (result.section is :pinned) == (tabs[from].section is :pinned)
  claim if result.section is :group(_) {
    dragged is :tab(_) and move.is_next_to(tabs, result.at, result.section)
  }

  // The only slot in a collapsed group is the one that the dragged tab already has.
  claim every group in groups {
    if group.is_collapsed and result.section == :group(group.id) {
      from <= result.at <= from + 1 and result.section == tabs[from].section
    }
  }

  claim every at, box in drawn.tabs {
    visible = box.place.visible
    if visible.start < visible.end {
      if at < result.at { visible.end <= result.x } else { result.x <= visible.start }
    }
  }

  pinned_count = tabs.find_where(tab => not tab.is_pinned()) else tabs.size
  (first, end, section) = if from < pinned_count {
    (0, pinned_count, Section.pinned)
  } else {
    (pinned_count, tabs.size, Section.ungrouped)
  }

  found = drawn.tabs[first..end].find_where(box => pointer < box.place.visible.end)
    else return Slot { at: end, x: drawn.tabs[end - 1].place.visible.end, section }

  // The pointer is on this tab, or on the label just before it, or before the first of either.
  at = first + found
  visible = drawn.tabs[at].place.visible
  beside_tab = Slot.beside(Block.at(at), visible, visible.nearer_side(pointer), tabs[at].section)
  :group(id) = tabs[at].section else return beside_tab

  box = drawn.groups.first_where(box => box.id == id) else panic("it has a tab")
  is_on_itself = at == from and visible.has(pointer)
  side: Side = if dragged is :group(_) {
    box.extent.nearer_side(pointer)
  } else if box.label.visible.nearer_side(pointer) is :start {
    :start
  } else if groups.any(group => group.id == id and group.is_collapsed) and not is_on_itself {
    :end
  } else {
    return beside_tab
  }

  Slot.beside(Block.of(:group(id), tabs), box.extent, side, :ungrouped)
}

fn Slot.beside(block: Block, visible: Span, side: Side, section: Section) -> Slot {
  match side {
    :start => Slot { at: block.start, x: visible.start, section }
    :end => Slot { at: block.end, x: visible.end, section }
  }
}
