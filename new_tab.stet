// Makes room for the new-tab button, and puts it after the row.
import ./hold { Hold }
import ./layout { Layout }
import ./new_tab_rules
import ./row
import ./span { Pixels, Span }
import ./style { Style }
import ./tab as input { Tab, TabId }

// How much of the strip the tabs get. That's all of it if the button doesn't fit, or if its room is
// needed by the active tab, or holds any of the close button that was `clicked`.
pub fn room_for_tabs(
  style: Style,
  tabs: [Tab],
  active: TabId?,
  width: Pixels,
  hold: Hold,
  clicked: Span?,
) -> Pixels {
  claim result <= width
  claim if input.has_distinct_ids(tabs) {
    new_tab_rules.is_room_for_tabs(result, tabs, active, width, style, hold, clicked)
  }

  if style.new_tab_width == 0 or style.new_tab_width > width { return width }

  room = width - style.new_tab_width
  if clicked is some(spot) and spot.overlaps(Span { start: room, end: width }) { return width }
  if tabs.first_where(tab => tab.id == active) is some(tab)
      and room < width_to_show(tab, style, tabs, hold) <= width {
    return width
  }

  room
}

// The narrowest strip that shows all of this tab when it's active.
fn width_to_show(tab: Tab, style: Style, tabs: [Tab], hold: Hold) -> Int {
  if tab.is_pinned() { return hold.width_of(tab.id) else style.pinned_width }
  row.pinned_room(style, tabs, hold) + (hold.width_of(tab.id) else style.min_width)
}

// Returns none if there's no button, or it doesn't fit after this row. It's also hidden where a
// close button was `clicked`, or one click too many would open a tab.
pub fn place_after(drawn: Layout, style: Style, width: Pixels, clicked: Span?) -> Span? {
  claim new_tab_rules.is_after(result, new_tab_rules.row_end(drawn), width, style, clicked)

  start = drawn.tabs.last()?.place.visible.end else 0
  button = Span { start, end: start + style.new_tab_width }
  if button.is_empty() or button.end > width { return none }
  if clicked is some(spot) and spot.overlaps(button) { none } else { button }
}
