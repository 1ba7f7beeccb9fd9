// The rules that every drag is proved to follow. None of this is compiled.
import ./layout { DragBox, Layout, Marker, TabBox }
import ./rules
import ./tab as input { Dragged, Group, Tab }

// What a drag relies on in the layout that it's drawn over.
pub spec fn is_layout_of(drawn: Layout, tabs: [Tab], groups: [Group]) -> Bool {
  input.is_consistent(tabs, groups, none) and any width: Int {
    rules.keeps_order(drawn, tabs, width) and rules.keeps_groups_together(drawn, tabs, width)
  }
}

pub spec fn is_dragged(tab: Tab, dragged: Dragged) -> Bool {
  dragged == :tab(tab.id) or (tab.section is :group(id) and dragged == :group(id))
}

// A drag goes on for as long as any tab of what it picked up is open.
pub spec fn still_dragged(dragged: Dragged?, tabs: [Tab]) -> Dragged? {
  if dragged is some(held) and any tab in tabs { is_dragged(tab, held) } { dragged } else { none }
}

// The ghost is as wide as its tab or label. It shows only inside the strip, and whole if it fits.
pub spec fn shows_ghost(drawn: Layout, drag: DragBox, width: Int) -> Bool {
  ghost_width = rules.frame_width(drag.ghost)
  0 <= drag.ghost.visible.start
    and drag.ghost.visible.end <= width
    and (if ghost_width <= width { drag.ghost.visible == drag.ghost.frame })
    and match drag.dragged {
      :tab(id) => any box in drawn.tabs {
        box.id == id and rules.frame_width(box.place) == ghost_width
      }
      :group(id) => any box in drawn.groups {
        box.id == id and rules.frame_width(box.label) == ghost_width
      }
    }
}

// A drop gives a new list exactly when the layout has a marker, and it's the list that the marker
// shows.
pub spec fn shows_drop(
  boxes: [TabBox],
  drag: DragBox?,
  tabs: [Tab],
  groups: [Group],
  reordered: List<Tab>?,
) -> Bool {
  shown = drag else return reordered is none
  marker = shown.marker else return reordered is none
  reordered is some(after) and is_drop(after, tabs, groups, boxes, shown.dragged, marker)
}

// A drop changes something, keeps every tab, moves only what was dragged, and lands where its
// marker showed, which is never in a collapsed group.
pub spec fn is_drop(
  after: [Tab],
  tabs: [Tab],
  groups: [Group],
  boxes: [TabBox],
  dragged: Dragged,
  marker: Marker,
) -> Bool {
  opaque
  after != tabs
    and keeps_every_tab(after, tabs, groups)
    and changes_only(after, tabs, dragged)
    and moves_only(after, tabs, dragged)
    and lands_at(after, tabs, boxes, dragged, marker)
    and every group in groups { not (group.is_collapsed and marker.group == group.id) }
}

// The new list is one that the strip accepts, and has each of the old one's tabs exactly once.
spec fn keeps_every_tab(after: [Tab], before: [Tab], groups: [Group]) -> Bool {
  input.is_consistent(after, groups, none) and after.size == before.size and every was in before {
    any tab in after { tab.id == was.id }
  }
}

// A tab that's dragged alone may change its group. Nothing else about any tab changes.
spec fn changes_only(after: [Tab], before: [Tab], dragged: Dragged) -> Bool {
  every was in before {
    every tab in after {
      if tab.id == was.id {
        tab == Tab { ..was, section: tab.section }
          and (tab.section is :pinned) == (was.section is :pinned)
          and (tab.section == was.section or dragged == :tab(was.id))
      }
    }
  }
}

// Two tabs change their order only if one was dragged and the other wasn't.
spec fn moves_only(after: [Tab], before: [Tab], dragged: Dragged) -> Bool {
  every at in 0..before.size {
    every earlier in 0..at {
      if comes_before(after, before[at], before[earlier]) {
        is_dragged(before[at], dragged) != is_dragged(before[earlier], dragged)
      }
    }
  }
}

// Each other tab that showed is on the side of what was dragged that it was of the marker, and a
// tab that was dragged alone is in the marker's group, or like it in none.
spec fn lands_at(
  after: [Tab],
  before: [Tab],
  boxes: [TabBox],
  dragged: Dragged,
  marker: Marker,
) -> Bool {
  boxes.size == before.size
    and (every moved in before {
      every at, other in before {
        visible = boxes[at].place.visible
        if is_dragged(moved, dragged)
            and not is_dragged(other, dragged)
            and visible.start < visible.end {
          (if comes_before(after, other, moved) { visible.end <= marker.x })
            and if comes_before(after, moved, other) { marker.x <= visible.start }
        }
      }
    })
    and every tab in after {
      if dragged == :tab(tab.id) {
        if tab.section is :group(id) { marker.group == id } else { marker.group is none }
      }
    }
}

spec fn comes_before(tabs: [Tab], first: Tab, second: Tab) -> Bool {
  any at in 0..tabs.size {
    any earlier in 0..at { tabs[earlier].id == first.id and tabs[at].id == second.id }
  }
}
