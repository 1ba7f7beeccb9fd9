// What the caller gets back to draw.
import ./face { Face }
import ./span { Placement, Side, Span }
import ./tab { Dragged, GroupId, Section, TabId }

// A tab that `is_folded` is hidden in a collapsed group. Like one that's deep in a pile, it still
// has a width, but none of it is visible.
pub data TabBox { id: TabId, place: Placement, face: Face, is_folded: Bool }

pub fn TabBox.width(self) -> Int {
  claim result == @place.frame.end - @place.frame.start

  @place.frame.width()
}

// `extent` covers what's visible of the label and the group's tabs, as an underline would.
pub data GroupBox { id: GroupId, label: Placement, extent: Span }

// The visible edge where a drop would land, and the group that a dragged tab would then be in.
pub data Marker { x: Int, group: GroupId? = none }

// A drag that's under way.
pub data DragBox {
  dragged: Dragged,
  // Where to draw the dragged tab or label, above the row.
  ghost: Placement,
  // This is none if dropping would change nothing.
  marker: Marker?,
  // The end that the caller should keep scrolling toward, if the pointer is waiting near one.
  scroll_toward: Side?,
}

// There's a box for each tab that was passed in, and for each group that has a tab, in their order.
pub data Layout {
  tabs: List<TabBox>,
  groups: List<GroupBox>,
  drag: DragBox? = none,
  // Where the new-tab button is, if it shows.
  new_tab: Span? = none,
}

pub fn Layout.tab(self, id: TabId) -> TabBox? { try @tabs.first_where(box => box.id == id) }

// Returns where this tab is, or this group's label.
internal fn Layout.place_of(self, dragged: Dragged) -> Placement? {
  match dragged {
    :tab(id) => @tab(id)?.place
    :group(id) => @groups.first_where(box => box.id == id)?.label
  }
}

pub type Hit = tab(TabId) | close(TabId) | label(GroupId) | new_tab

// Returns what's under the pointer.
pub fn Layout.hit(self, x: Int) -> Hit? {
  if @new_tab is some(button) and button.has(x) { return :new_tab }
  if @groups.first_where(group => group.label.visible.has(x)) is some(group) {
    return :label(group.id)
  }

  box = try @tabs.first_where(box => box.place.visible.has(x))
  if box.face.close is some(button) and button.has(x) { :close(box.id) } else { :tab(box.id) }
}

// Whether this is what someone sees at `x`.
pub spec fn Layout.shows(self, hit: Hit, x: Int) -> Bool {
  match hit {
    :new_tab => covers(@new_tab, x)
    :label(id) => any group in @groups { group.id == id and covers(group.label.visible, x) }
    :close(id) => any box in @tabs { box.id == id and covers(box.face.close, x) }
    :tab(id) => any box in @tabs {
      box.id == id and covers(box.place.visible, x) and not covers(box.face.close, x)
    }
  }
}

pub spec fn covers(part: Span?, x: Int) -> Bool {
  part is some(span) and span.start <= x < span.end
}

// The visible part is inside the frame, and the face is inside the visible part.
pub spec fn TabBox.is_nested(self) -> Bool {
  @place.frame.start <= @place.visible.start
    and @place.visible.end <= @place.frame.end
    and @face.fits_in(@place.visible)
}

// The visible parts of the tabs follow one another inside the strip, and don't overlap.
pub spec fn Layout.is_in_order(self, width: Int) -> Bool {
  (every box in @tabs {
    0 <= box.place.visible.start and box.place.visible.end <= width
  })
    and every at in 0..@tabs.size {
      every earlier in 0..at {
        @tabs[earlier].place.visible.end <= @tabs[at].place.visible.start
      }
    }
}

// The groups follow one another inside the strip, each once, and each begins with its label.
pub spec fn are_in_order(groups: [GroupBox], width: Int) -> Bool {
  (every group in groups {
    0 <= group.extent.start
      and group.extent.end <= width
      and group.label.visible.start == group.extent.start
      and group.label.visible.end <= group.extent.end
      and group.label.frame.start <= group.label.visible.start
      and group.label.visible.end <= group.label.frame.end
  })
    and every at in 0..groups.size {
      every earlier in 0..at {
        groups[earlier].id != groups[at].id
          and groups[earlier].extent.end <= groups[at].extent.start
      }
    }
}

// A tab of this group shows between the label and the group's end, and any other shows outside it.
pub spec fn GroupBox.sets_apart(self, section: Section, visible: Span) -> Bool {
  if section == :group(@id) {
    @label.visible.end <= visible.start and visible.end <= @extent.end
  } else {
    visible.end <= @extent.start or @extent.end <= visible.start
  }
}

pub spec fn Layout.has_distinct_ids(self) -> Bool {
  every at in 0..@tabs.size {
    every earlier in 0..at { @tabs[earlier].id != @tabs[at].id }
  }
}
