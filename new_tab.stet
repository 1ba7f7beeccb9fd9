// Makes room for the new-tab button, and puts it after the row.
import ./layout { Layout }
import ./span { Pixels, Span }
import ./style { Style }

// How much of the strip the tabs get. That's all of it if the button can't have its room.
pub fn room_for_tabs(style: Style, width: Pixels) -> Pixels {
  if style.new_tab_width > width { width } else { width - style.new_tab_width }
}

// Returns none if there's no button, or it doesn't fit after this row.
pub fn place_after(drawn: Layout, style: Style, width: Pixels) -> Span? {
  start = drawn.tabs.last()?.place.visible.end else 0
  button = Span { start, end: start + style.new_tab_width }
  if button.is_empty() or button.end > width { none } else { button }
}
