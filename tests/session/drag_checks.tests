// Checks a drag's ghost, marker and scrolling, and the frame after its drop.
import tabstrip { Dragged, Side, Span }
import ./drag_model { is_dragged, is_in_first_half }
import ./frame { Frame, place_in }
import ./history { Drag, History }

pub fn check_drag(frame: Frame, history: History) {
  expected = history.drag_in(frame)
  expect frame.layout.drag?.dragged == expected?.dragged
  drag = expected else return
  shown = frame.layout.drag else panic("checked above")

  expect shown.marker == drag.outcome_in(frame)?.marker
  expect shown.scroll_toward
    == if drag.is_click_in(frame) { none } else { frame.scroll_wanted(drag) }

  width = place_in(frame.layout, drag.dragged)?.frame.width() else panic("it has a tab")
  start = max(min(drag.pointer - drag.grip, frame.width - width), 0)
  expect shown.ghost.frame == Span { start, end: start + width }
  expect shown.ghost.visible == Span { start, end: start + min(width, frame.width) }
}

fn Frame.scroll_wanted(self, drag: Drag) -> Side? {
  if @tabs.any(tab => is_dragged(tab, drag.dragged) and tab.is_pinned()) { return none }

  if @layout.hit(drag.pointer) == :new_tab {
    return if @can_scroll(Int.max_value()) { :end } else { none }
  }

  room = Span { start: min(@pinned_width(), @room()), end: @room() }
  reach = @strip.style.min_width
  if is_in_first_half(drag.pointer, room) {
    if drag.pointer < room.start + reach and @can_scroll(Int.min_value()) { return :start }
  } else if drag.pointer >= room.end - reach and @can_scroll(Int.max_value()) {
    return :end
  }

  none
}

// This compares strips and not layouts, since a row can move unseen if one piece fills its room.
fn Frame.can_scroll(self, distance: Int) -> Bool {
  var moved = copy @strip, still = copy @strip
  moved.scroll_by(distance)
  _ = moved.lay_out(@tabs, @groups, @active, @width)
  _ = still.lay_out(@tabs, @groups, @active, @width)
  moved != still
}

// What's dropped is whole if any scroll would make it so, and the row moves no further than that
// takes. Fitting in a sliver of a pile doesn't count as having room.
pub fn check_scroll_to_drop(before: Frame, after: Frame, dropped: Dragged) {
  place = place_in(after.layout, dropped) else panic("it was dropped")
  if not place.is_whole() and place.frame.width() > after.strip.style.sliver_width {
    for distance in -after.length()..=after.length() {
      expect not after.is_whole_after(distance, dropped)
    }
  }

  from = before.position() else return
  to = after.position() else return
  if to != from and 0 <= from <= after.scroll_limit() {
    expect place.is_whole() and not after.is_whole_after((from - to).sign(), dropped)
  }
}

fn Frame.is_whole_after(self, distance: Int, dropped: Dragged) -> Bool {
  place_in(@scrolled(distance), dropped) is some(place) and place.is_whole()
}
