// Checks a frame during a run of closes: the held widths, the next button, and where the row is.
import tabstrip { Span, Style, TabBox }
import ./frame { Frame }
import ./history { Click, History }

pub fn check_run(frame: Frame, history: History) {
  held = frame.held else return
  for box in frame.layout.tabs {
    if held.get(box.id) is some(width) { expect box.width() == width }
  }

  if frame.is_gap_pressed(history) { frame.check_gap(history) }
  if history.still_for is some(pointer) { frame.check_still_row(pointer, history) }
  if history.click is some(click) {
    frame.check_next_button(click)

    // The row has to be still in the very frame of a miss, which the history doesn't have yet.
    if click.misses_in(frame) { frame.check_still_row(click.pointer, history) }
  }
}

// The next tab's button is where the clicked one was, or else under the pointer, if there's room.
// After a scroll, a drop or a miss, it's wherever the tab has gone. No other tab's button is ever
// there.
fn Frame.check_next_button(self, click: Click) {
  button = click.button
  next = click.next_to_close(self)
  for x in button.start..button.end {
    expect @layout.hit(x) != :new_tab
    if @layout.hit(x) is some(:close(id)) { expect next is some(at) and id == @tabs[at].id }
  }

  at = next else return
  @check_button_after_scroll(at)
  if click.has_scrolled_or_dropped { return }

  check_kept_button(@layout.tabs[at], @strip.style)
  if click.has_missed { return }

  if @has_room(at, button) { expect @layout.tabs[at].face.close == button }
  for end in click.pointer + 1..=click.pointer + button.width() {
    if @has_room(at, Span { start: end - button.width(), end }) {
      expect @layout.hit(click.pointer) == :close(@tabs[at].id)
    }
  }
}

// Once the row has been scrolled, the next tab shows its button wherever that's uncovered.
fn Frame.check_button_after_scroll(self, next: Size) {
  var strip = copy @strip
  for distance in [1, -2, 20, -40] {
    strip.scroll_by(distance)
    scrolled = strip.lay_out(@tabs, @groups, @active, @width)
    if scrolled != @layout { check_kept_button(scrolled.tabs[next], strip.style) }
  }
}

fn check_kept_button(box: TabBox, style: Style) {
  end = box.place.frame.end - style.padding
  button = Span { start: end - style.close_width, end }
  if box.place.visible.contains(button) { expect box.face.close == button }
}

// Whether the row has grown in this frame, or its room has shrunk, or a button was due and hasn't
// come.
fn Frame.is_gap_pressed(self, history: History) -> Bool {
  was_due = history.click is some(click) and click.is_button_due()
  @unpinned_length() > history.last_frame.unpinned_length()
    or @unpinned_room() < history.last_frame.unpinned_room()
    or (was_due and not @has_button_at_pointer(history))
}

fn Frame.has_button_at_pointer(self, history: History) -> Bool {
  history.click is some(click) and @layout.hit(click.pointer) is some(:close(_))
}

// Nothing is covered while there's empty strip before the row, unless that keeps a button under the
// pointer, or did until this frame's scroll or drop.
fn Frame.check_gap(self, history: History) {
  if @has_button_at_pointer(history) { return }
  if history.click is not none and (history.distance != 0 or history.dropped is not none) { return }

  row_end = @layout.tabs.last()?.place.visible.end else return
  if @pinned_width() < row_end and @layout.hit(@pinned_width()) is none {
    expect @layout.tabs.all(box => box.is_folded or box.place.is_whole())
    expect @layout.groups.all(group => group.label.is_whole())
  }
}

// The row stays still, with two exceptions, which go a pixel at a time here. A gap that's pressed
// gives way until the row fits. And a row that would end at or before the pointer comes out of its
// pile, until its last unfolded tab is centered there or it has reached its limit.
fn Frame.check_still_row(self, pointer: Int, history: History) {
  var expected = history.last_frame.position() else return
  position = @position() else return
  last = @layout.tabs.find_last_where(box => not box.is_folded) else panic("one gave the position")
  middle = @starts()[last] + @layout.tabs[last].width() / 2
  keeps_button = position == expected and @has_button_at_pointer(history)
  if @is_gap_pressed(history) and not keeps_button {
    while expected < 0 and @length() - expected > @room() { expected += 1 }
  }

  if @length() - expected <= pointer {
    while expected > @scroll_limit() and middle - expected != pointer { expected -= 1 }
  }

  expect position == expected
}

// During a run, a scroll moves the row by the distance asked, as far as its limits allow. Nothing
// goes further than that, or the other way.
pub fn check_scroll(frame: Frame, history: History, distance: Int) {
  scrolled = frame.scrolled(distance)
  for at, box in scrolled.tabs {
    was = frame.layout.tabs[at]
    var moves: List<Int> = [
      was.place.visible.start - box.place.visible.start,
      was.place.visible.end - box.place.visible.end,
    ]

    if frame.was_brought(at, history) { moves.push(was.place.frame.end - box.place.frame.end) }
    expect moves.all(moved => min(distance, 0) <= moved <= max(distance, 0))
  }

  from = frame.position() else return
  to = (from + distance).clamp(min(from, 0), max(from, frame.scroll_limit()))
  if frame.position_in(scrolled) is some(position) { expect position == to }
  if to == from { expect scrolled == frame.layout }
}

// Whether the row has slid to put this tab's button under the pointer.
fn Frame.was_brought(self, at: Size, history: History) -> Bool {
  click = history.click else return false
  button = @layout.tabs[at].face.close else return false
  click.is_button_due() and button.has(click.pointer) and @has_room(at, button)
}
