// The rules that the new-tab button is proved to follow. None of this is compiled.
import ./hold { Hold }
import ./layout { Layout }
import ./rules
import ./span { Pixels, Span }
import ./style { Style }
import ./tab { Tab, TabId }

// The button is whole, inside the strip and just after the row. It's missing exactly when it wasn't
// asked for, doesn't fit, would cost the active tab its place, or would be where a close button was
// `clicked`.
pub spec fn shows_button(
  drawn: Layout,
  tabs: [Tab],
  active: TabId?,
  width: Int,
  style: Style,
  hold: Hold,
  clicked: Span?,
) -> Bool {
  opaque
  start = row_end(drawn)
  last_start = width - style.new_tab_width
  if not (0 < style.new_tab_width <= width)
      or is_needed_by_active(tabs, active, last_start, width, style, hold)
      or touches(clicked, min(start, last_start), style.new_tab_width) {
    drawn.new_tab is none
  } else {
    drawn.new_tab is some(button)
      and 0 <= button.start == start
      and button.end == start + style.new_tab_width <= width
  }
}

// Whether the active tab fits in `width`, but not in `room`.
pub spec fn is_needed_by_active(
  tabs: [Tab],
  active: TabId?,
  room: Int,
  width: Int,
  style: Style,
  hold: Hold,
) -> Bool {
  any tab in tabs {
    beside = if tab.section is :pinned { 0 } else { rules.pinned_room(tabs, style, hold) }
    tab.id == active and room < beside + rules.narrowest(tab, style, hold) <= width
  }
}

// No tab or label shows where the button does.
pub spec fn covers_nothing(drawn: Layout) -> Bool {
  opaque
  every x: Int {
    if layout.covers(drawn.new_tab, x) { not rules.shows_something(drawn, x) }
  }
}

// The part of the strip that's left for the tabs. It's all of it if they're drawn in the button's
// room, or a close button was `clicked` there.
pub spec fn tabs_room(drawn: Layout, width: Int, style: Style, clicked: Span?) -> Int {
  room = width - style.new_tab_width
  if row_end(drawn) > room or touches(clicked, room, style.new_tab_width) { width } else { room }
}

// Whether `x` is past the row's end, and the button doesn't fill the rest of the strip.
pub spec fn is_past_a_short_row(drawn: Layout, x: Int, width: Int) -> Bool {
  rules.is_past_the_row(drawn, x, width) and drawn.new_tab?.end != width
}

pub spec fn row_end(drawn: Layout) -> Int { drawn.tabs.last()?.place.visible.end else 0 }

pub spec fn touches(clicked: Span?, start: Int, width: Int) -> Bool {
  clicked is some(spot) and max(spot.start, start) < min(spot.end, start + width)
}

// What `room_for_tabs` returns.
pub spec fn is_room_for_tabs(
  room: Int,
  tabs: [Tab],
  active: TabId?,
  width: Int,
  style: Style,
  hold: Hold,
  clicked: Span?,
) -> Bool {
  opaque
  narrower = width - style.new_tab_width
  gives_way = narrower < 0
    or is_needed_by_active(tabs, active, narrower, width, style, hold)
    or touches(clicked, narrower, style.new_tab_width)
  room == if gives_way { width } else { narrower }
}

// What `place_after` returns, for a row that ends at `start`.
pub spec fn is_after(button: Span?, start: Int, width: Int, style: Style, clicked: Span?) -> Bool {
  end = start + style.new_tab_width
  if start < end <= width and not touches(clicked, start, style.new_tab_width) {
    button is some(shown) and shown.start == start and shown.end == end
  } else {
    button is none
  }
}

// A row that follows the rules in its room follows them in the strip, with the button after it.
pub proof fn from_room_to_strip(
  drawn: Layout,
  tabs: [Tab],
  active: TabId?,
  room: Int,
  width: Pixels,
  style: Style,
  hold: Hold,
  clicked: Span?,
) {
  require is_room_for_tabs(room, tabs, active, width, style, hold, clicked)
  require is_after(drawn.new_tab, row_end(drawn), width, style, clicked)
  require rules.keeps_order(drawn, tabs, room) and rules.keeps_groups_together(drawn, tabs, room)
  require rules.shows_active(drawn, tabs, active, room, style, hold)
  require rules.leaves_room_for_pinned(drawn, tabs, room, style, hold)
  claim shows_button(drawn, tabs, active, width, style, hold, clicked)
  claim covers_nothing(drawn)
  claim rules.shows_active(drawn, tabs, active, width, style, hold)
  claim tabs_room(drawn, width, style, clicked) == room
  claim if clicked is none { width - (drawn.new_tab?.width() else 0) == room }
  claim every x: Int {
    if is_past_a_short_row(drawn, x, width) { rules.is_past_the_row(drawn, min(x, room - 1), room) }
  }
}
