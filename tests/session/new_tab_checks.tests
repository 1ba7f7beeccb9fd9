// Checks the new-tab button in a frame.
import tabstrip { Span }
import ./frame { Frame }

// The button is after the row, or at the end of a full strip, unless it has to give way.
pub fn check_new_tab(frame: Frame) {
  wanted = frame.strip.style.new_tab_width
  row_end = frame.layout.tabs.map(box => box.place.visible.end).max() else 0
  start = min(row_end, frame.width - wanted)
  if wanted == 0 or frame.has_no_place_for_button() or frame.was_clicked(start, start + wanted) {
    expect frame.layout.new_tab is none
  } else {
    expect frame.layout.new_tab == Span { start: row_end, end: row_end + wanted }
  }
}
