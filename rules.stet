// The rules that every layout is proved to follow. None of this is compiled.
import ./hold { Hold }
import ./layout { GroupBox, Layout, TabBox }
import ./span { Placement, Span }
import ./style { Style }
import ./tab { Group, Tab, TabId }

// Every tab is there, in the order given, and inside the strip. No two show in the same place.
pub spec fn keeps_order(drawn: Layout, tabs: [Tab], width: Int) -> Bool {
  drawn.tabs.size == tabs.size
    and drawn.is_in_order(width)
    and every at, tab in tabs { drawn.tabs[at].id == tab.id }
}

// Each group that has a tab is one stretch of the strip, which holds its label and then its tabs.
// No other tab or label shows there.
pub spec fn keeps_groups_together(drawn: Layout, tabs: [Tab], width: Int) -> Bool {
  drawn.tabs.size == tabs.size
    and layout.are_in_order(drawn.groups, width)
    and (every tab in tabs {
      if tab.section is :group(id) {
        any group in drawn.groups { group.id == id }
      }
    })
    and every group in drawn.groups {
      (any tab in tabs { tab.section == :group(group.id) })
        and every at, tab in tabs { group.sets_apart(tab.section, drawn.tabs[at].place.visible) }
    }
}

// Nothing of a tab shows outside its own place, and a pinned one has no close button.
pub spec fn keeps_faces_inside(drawn: Layout, tabs: [Tab], style: Style) -> Bool {
  drawn.tabs.size == tabs.size and every at, box in drawn.tabs {
    box.is_nested()
      and box.face.ends_with_button(box.place.frame, style)
      and if tabs[at].section is :pinned { box.face.close is none }
  }
}

// A tab is folded exactly when its group is collapsed and it isn't active. Then none of it shows.
pub spec fn folds_collapsed(drawn: Layout, tabs: [Tab], groups: [Group], active: TabId?) -> Bool {
  drawn.tabs.size == tabs.size and every at, box in drawn.tabs {
    box.is_folded == is_folded(tabs[at], groups, active)
      and if box.is_folded { box.place.visible.start == box.place.visible.end }
  }
}

pub spec fn is_folded(tab: Tab, groups: [Group], active: TabId?) -> Bool {
  tab.id != active
    and any group in groups { tab.section == :group(group.id) and group.is_collapsed }
}

// A tab that isn't held has the pinned width if it's pinned, and is otherwise within the limits.
pub spec fn keeps_width_limits(drawn: Layout, tabs: [Tab], style: Style, hold: Hold) -> Bool {
  drawn.tabs.size == tabs.size and every at, tab in tabs {
    width = frame_width(drawn.tabs[at].place)
    if hold.width_of(tab.id) is none {
      if tab.section is :pinned {
        width == style.pinned_width
      } else {
        style.min_width <= width <= style.max_width
      }
    }
  }
}

// A label has the width that was given and its padding, up to the widest that a tab may be.
pub spec fn sizes_labels(drawn: Layout, groups: [Group], style: Style) -> Bool {
  every box in drawn.groups {
    every group in groups {
      if group.id == box.id { frame_width(box.label) == label_width(group, style) }
    }
  }
}

pub spec fn label_width(group: Group, style: Style) -> Int {
  min(group.label_width + 2 * style.padding, style.max_width)
}

// The room that the labels and the tabs that aren't folded would take, side by side.
pub spec fn length(drawn: Layout) -> Int { labels_length(drawn.groups) + tabs_length(drawn.tabs) }

pub spec fn labels_length(boxes: [GroupBox]) -> Int { boxes.sum(box => frame_width(box.label)) }

pub spec fn tabs_length(boxes: [TabBox]) -> Int {
  boxes.sum(box => if box.is_folded { 0 } else { frame_width(box.place) })
}

// If the row fits, all of it shows. Either way it starts at 0, and leaves no gap as far as it
// reaches.
pub spec fn wastes_no_room(drawn: Layout, width: Int) -> Bool {
  (if length(drawn) <= width { shows_everything(drawn) })
    and every x in 0..min(length(drawn), width) { shows_something(drawn, x) }
}

pub spec fn shows_everything(drawn: Layout) -> Bool {
  (every box in drawn.tabs { box.is_folded or box.place.visible == box.place.frame })
    and every box in drawn.groups { box.label.visible == box.label.frame }
}

// Whether `x` is over empty strip, past the row's end.
pub spec fn is_past_the_row(drawn: Layout, x: Int, width: Int) -> Bool {
  x < width and every box in drawn.tabs { box.place.visible.end <= x }
}

pub spec fn shows_something(drawn: Layout, x: Int) -> Bool {
  (any box in drawn.tabs { layout.covers(box.place.visible, x) })
    or any box in drawn.groups { layout.covers(box.label.visible, x) }
}

// The row overflows the strip only if its tabs are at their narrowest. If it has room to spare,
// none of them is shrunk. The active tab's narrowest leaves `min_width` for the others.
pub spec fn shrinks_before_piling(
  drawn: Layout,
  tabs: [Tab],
  active: TabId?,
  width: Int,
  style: Style,
  hold: Hold,
) -> Bool {
  active_least =
    min(style.active_min_width, width - pinned_room(tabs, style, hold) - style.min_width)
  drawn.tabs.size == tabs.size and every at, tab in tabs {
    tab_width = frame_width(drawn.tabs[at].place)
    least = max(style.min_width, if tab.id == active { active_least } else { 0 })
    if tab.section is not :pinned and not drawn.tabs[at].is_folded {
      (if length(drawn) > width { tab_width <= least })
        and if length(drawn) < width { tab_width == full_width(tab, style) }
    }
  }
}

pub spec fn full_width(tab: Tab, style: Style) -> Int {
  icon = if tab.has_icon { style.icon_width + style.gap } else { 0 }
  wanted = style.padding + icon + tab.title_width + style.gap + style.close_width + style.padding
  max(style.min_width, min(wanted, style.max_width))
}

// A held tab may have been pinned or unpinned since it got its width.
pub spec fn is_tab_width(width: Int, style: Style) -> Bool {
  width == style.pinned_width or style.min_width <= width <= style.max_width
}

pub spec fn has_tab_widths(drawn: Layout, style: Style) -> Bool {
  every box in drawn.tabs { is_tab_width(frame_width(box.place), style) }
}

pub spec fn frame_width(place: Placement) -> Int { place.frame.end - place.frame.start }

// The active tab is whole if the strip can hold it, at its narrowest, beside the pinned tabs. If
// it's pinned itself, the strip only has to hold that one. Shrinking it further doesn't count.
pub spec fn shows_active(
  drawn: Layout,
  tabs: [Tab],
  active: TabId?,
  width: Int,
  style: Style,
  hold: Hold,
) -> Bool {
  drawn.tabs.size == tabs.size and every at, tab in tabs {
    beside = if tab.section is :pinned { 0 } else { pinned_room(tabs, style, hold) }
    if tab.id == active and beside + narrowest(tab, style, hold) <= width {
      place = drawn.tabs[at].place
      place.visible == place.frame
        and place.frame.end - place.frame.start >= narrowest(tab, style, hold)
    }
  }
}

// Each unpinned tab comes after all the room that the pinned ones take.
pub spec fn leaves_room_for_pinned(
  drawn: Layout,
  tabs: [Tab],
  width: Int,
  style: Style,
  hold: Hold,
) -> Bool {
  drawn.tabs.size == tabs.size and every at, tab in tabs {
    if tab.section is not :pinned {
      drawn.tabs[at].place.visible.start >= min(pinned_room(tabs, style, hold), width)
    }
  }
}

// If the active tab is whole and can be closed, it has its close button.
pub spec fn shows_active_button(drawn: Layout, tabs: [Tab], active: TabId?, style: Style) -> Bool {
  every at, box in drawn.tabs {
    if box.id == active
        and box.place.visible == box.place.frame
        and can_close(drawn, tabs, at, style) {
      box.face.close is not none
    }
  }
}

pub spec fn is_open(id: TabId, tabs: [Tab]) -> Bool {
  any tab in tabs { tab.id == id }
}

pub spec fn still_open(ids: [TabId], tabs: [Tab]) -> [TabId] { ids.filter(id => is_open(id, tabs)) }

// Whether the tab at this position is the first of `candidates` that can be closed by its button.
pub spec fn is_next(
  drawn: Layout,
  tabs: [Tab],
  at: Int,
  candidates: [TabId],
  style: Style,
) -> Bool {
  can_close(drawn, tabs, at, style) and any rank, id in candidates {
    tabs[at].id == id and every other, tab in tabs {
      if can_close(drawn, tabs, other, style) {
        every better in 0..rank { candidates[better] != tab.id }
      }
    }
  }
}

pub spec fn can_close(drawn: Layout, tabs: [Tab], at: Int, style: Style) -> Bool {
  0 <= at < min(tabs.size, drawn.tabs.size)
    and tabs[at].section is not :pinned
    and not drawn.tabs[at].is_folded
    and frame_width(drawn.tabs[at].place) - 2 * style.padding >= style.close_width
}

// No tab but the next one has any of its close button where the clicked one was.
pub spec fn offers_only_the_next(
  drawn: Layout,
  tabs: [Tab],
  clicked: Span,
  candidates: [TabId],
  style: Style,
) -> Bool {
  every at, box in drawn.tabs {
    if box.face.close is some(button)
        and max(button.start, clicked.start) < min(button.end, clicked.end) {
      is_next(drawn, tabs, at, candidates, style)
    }
  }
}

// The next tab's close button is exactly where the clicked one was, if there's room for it. If
// there isn't, it's still under the pointer, if there's room for that.
pub spec fn brings_the_next(
  drawn: Layout,
  tabs: [Tab],
  active: TabId?,
  width: Int,
  clicked: Span,
  pointer: Int,
  candidates: [TabId],
  style: Style,
) -> Bool {
  every at, box in drawn.tabs {
    if is_next(drawn, tabs, at, candidates, style) {
      (if has_room_for_button(drawn, tabs, active, width, at, clicked, style) {
        box.face.close == clicked
      })
        and if has_room_under(drawn, tabs, active, width, at, pointer, style) {
          layout.covers(box.face.close, pointer)
        }
    }
  }
}

// There's a next tab, but no part of its button could be under the pointer.
pub spec fn has_no_room_for_the_next(
  drawn: Layout,
  tabs: [Tab],
  active: TabId?,
  width: Int,
  pointer: Int,
  candidates: [TabId],
  style: Style,
) -> Bool {
  any at in 0..tabs.size {
    is_next(drawn, tabs, at, candidates, style)
      and not has_room_under(drawn, tabs, active, width, at, pointer, style)
  }
}

// The next tab has its close button wherever that's uncovered, however narrow the tab is.
pub spec fn keeps_the_next_button(
  drawn: Layout,
  tabs: [Tab],
  candidates: [TabId],
  style: Style,
) -> Bool {
  every at, box in drawn.tabs {
    if is_next(drawn, tabs, at, candidates, style) { keeps_button(box, style) }
  }
}

pub spec fn keeps_button(box: TabBox, style: Style) -> Bool {
  end = box.place.frame.end - style.padding
  if box.place.visible.start <= end - style.close_width and end <= box.place.visible.end {
    box.face.close is not none
  }
}

// Whether the tab at `next` could have some part of its button under the pointer.
pub spec fn has_room_under(
  drawn: Layout,
  tabs: [Tab],
  active: TabId?,
  width: Int,
  next: Int,
  pointer: Int,
  style: Style,
) -> Bool {
  any button: Span {
    button.start == button.end - style.close_width
      and button.start <= pointer < button.end
      and has_room_for_button(drawn, tabs, active, width, next, button, style)
  }
}

// Whether the tab at `next` could have its button there: beside the pinned tabs and inside the
// strip, with the active tab whole.
pub spec fn has_room_for_button(
  drawn: Layout,
  tabs: [Tab],
  active: TabId?,
  width: Int,
  next: Int,
  button: Span,
  style: Style,
) -> Bool {
  if drawn.tabs.size != tabs.size { return false }

  pinned = tabs_length(drawn.tabs[..pinned_count(tabs)])
  pinned <= button.start and button.end <= width and every at, tab in tabs {
    needed = frame_width(drawn.tabs[at].place)
    if tab.id == active and tab.section is not :pinned {
      if at < next {
        pinned + needed <= button.start
      } else if at > next {
        button.end + needed <= width
      } else {
        pinned + needed <= button.end + style.padding <= width
      }
    }
  }
}

pub spec fn pinned_count(tabs: [Tab]) -> Int {
  tabs.find_where(tab => tab.section is not :pinned) else tabs.size
}

pub spec fn pinned_room(tabs: [Tab], style: Style, hold: Hold) -> Int {
  tabs.sum(tab => if tab.section is :pinned { narrowest(tab, style, hold) } else { 0 })
}

pub spec fn narrowest(tab: Tab, style: Style, hold: Hold) -> Int {
  hold.width_of(tab.id)
    else if tab.section is :pinned { style.pinned_width } else { style.min_width }
}

pub proof fn pinned_room_outside_a_run(tabs: [Tab], style: Style, hold: Hold) {
  require hold.is_empty()
  claim pinned_room(tabs, style, hold)
    == tabs.count(tab => tab.section is :pinned) * style.pinned_width

  if tabs.size > 0 {
    pinned_room_outside_a_run(tabs[..tabs.size - 1], style, hold)
  }
}
