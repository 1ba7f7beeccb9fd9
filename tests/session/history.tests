// What a session has done and drawn, as far as that decides what its next frame should show. The
// caller adds to it, and the checks only read it.
import tabstrip { Dragged, Layout, Span, Tab, TabId }
import ./drag_model { Outcome, is_dragged, outcome_of_drop }
import ./frame { Frame, place_in }

pub data History {
  last_frame: Frame,
  // What the wheel has asked for, and what a drop has moved, since the last frame.
  distance: Int = 0,
  dropped: Dragged? = none,
  // Whether a tab has become active, with no scroll, drop or new run since.
  is_owed_a_follow: Bool = false,
  // The widths that the open tabs have had since a run of closes began.
  held: Map<TabId, Int>? = none,
  // The latest close, if it was on a button and the pointer hasn't left since.
  click: Click? = none,
  // Where the latest close was, if there has been no scroll or drop since, the pointer hasn't left,
  // and no button is coming there. Either the close wasn't on one, or the next has missed.
  still_for: Int? = none,
  drag: Drag? = none,
}

// `ids` are the tabs that were drawn at the time, and `at` is the one that was clicked. Those in
// `closed` have been missing from a frame since.
pub data Click {
  pointer: Int,
  button: Span,
  ids: List<TabId>,
  at: Size,
  closed: Set<TabId> = Set(),
  has_scrolled_or_dropped: Bool = false,
  has_missed: Bool = false,
}

pub data Drag {
  dragged: Dragged,
  pointer: Int,
  grip: Int,
  // Everywhere that the pointer has been, starting where it pressed.
  path: List<Int>,
  // The list that the model says a drop would give, as of the last frame.
  reordered: List<Tab>? = none,
}

pub fn History.note_scroll(edit self, distance: Int) {
  @distance += distance
  if distance != 0 { @let_the_row_move() }
}

// `at` is the tab's position in the last frame.
pub fn History.note_close(edit self, at: Size, pointer: Int) {
  boxes = @last_frame.layout.tabs
  @distance = 0
  @dropped = none
  if @held is none {
    @held = Map.of(boxes, box => (box.id, box.width()))
    @is_owed_a_follow = false
  }

  @click = if boxes[at].face.close is some(button) and button.start <= pointer < button.end {
    Click { pointer, button, ids: boxes.map(box => box.id), at }
  } else {
    none
  }

  @still_for = if @click is none { pointer } else { none }
}

pub fn History.note_leaving(edit self) {
  @held = none
  @click = none
  @still_for = none
}

pub fn History.note_press(edit self, pointer: Int) { @drag = Drag.at(@last_frame.layout, pointer) }

pub fn History.note_drag_to(edit self, pointer: Int) {
  edit drag = @drag else return
  drag.pointer = pointer
  drag.path.push(pointer)
}

pub fn History.note_cancel(edit self) { @drag = none }

// Returns the list that the drop should give.
pub fn History.note_drop(edit self) -> List<Tab>? {
  drag = try @drag.take()
  reordered = try drag.reordered
  @dropped = drag.dragged
  @is_owed_a_follow = false
  @let_the_row_move()
  reordered
}

fn History.let_the_row_move(edit self) {
  @still_for = none
  if edit @click is some(click) { click.has_scrolled_or_dropped = true }
}

pub fn History.note_frame(edit self, take frame: Frame) {
  if @held is not none {
    @held = Map.of(frame.layout.tabs, box => (box.id, box.width()))
  }

  @is_owed_a_follow = @is_owed_a_follow_in(frame)
  if edit @click is some(click) {
    click.closed.extend(click.ids.filter(id => not frame.tabs.any(tab => tab.id == id)))
    if click.misses_in(frame) {
      click.has_missed = true
      @still_for = click.pointer
    }
  }

  @drag = @drag_in(frame).map(drag => Drag { ..drag, reordered: drag.outcome_in(frame)?.tabs })
  @distance = 0
  @dropped = none
  @last_frame = frame
}

// Whether the view should be following the active tab in this new frame, if it's outside a run.
pub fn History.is_following_in(self, frame: Frame) -> Bool {
  @starts_following(frame.active) or @is_owed_a_follow_in(frame)
}

pub fn History.starts_following(self, active: TabId?) -> Bool {
  dropped = @dropped else return active != @last_frame.active
  dropped is :tab(id) and id == active
}

fn History.is_owed_a_follow_in(self, frame: Frame) -> Bool {
  @distance == 0 and @dropped is none and (@is_owed_a_follow or frame.active != @last_frame.active)
}

// A drag ends in a frame that has no tab of what it picked up.
pub fn History.drag_in(self, frame: Frame) -> Drag? {
  drag = try @drag
  if frame.tabs.any(tab => is_dragged(tab, drag.dragged)) { drag } else { none }
}

// Whether the next button should still be brought to the pointer.
pub fn Click.is_button_due(self) -> Bool { not @has_scrolled_or_dropped and not @has_missed }

pub fn Click.misses_in(self, frame: Frame) -> Bool {
  @is_button_due()
    and @next_to_close(frame) is some(at)
    and frame.layout.hit(@pointer) != :close(frame.tabs[at].id)
}

pub fn Click.next_to_close(self, frame: Frame) -> Size? {
  for at in @at..@ids.size {
    if @find_closable(frame, @ids[at]) is some(found) { return found }
  }

  for at in reverse 0..@at {
    if @find_closable(frame, @ids[at]) is some(found) { return found }
  }

  none
}

fn Click.find_closable(self, frame: Frame, id: TabId) -> Size? {
  if @closed.has(id) { return none }

  at = try frame.tabs.find_where(tab => tab.id == id and tab.section is not :pinned)
  box = frame.layout.tabs[at]
  is_too_narrow = box.width() - 2 * frame.strip.style.padding < frame.strip.style.close_width
  if box.is_folded or is_too_narrow { none } else { at }
}

fn Drag.at(layout: Layout, pointer: Int) -> Drag? {
  if layout.hit(pointer) is some(:close(_)) { return none }

  everything =
    layout.tabs.map(box => Dragged.tab(box.id)) + layout.groups.map(box => Dragged.group(box.id))
  for dragged in everything {
    if place_in(layout, dragged) is some(place) and place.visible.has(pointer) {
      return Drag { dragged, pointer, grip: pointer - place.frame.start, path: [pointer] }
    }
  }

  none
}

pub fn Drag.is_click_in(self, frame: Frame) -> Bool {
  @path.all(x => 2 * (x - @path[0]).abs() <= frame.strip.style.padding)
}

pub fn Drag.outcome_in(self, frame: Frame) -> Outcome? {
  if @is_click_in(frame) { none } else { outcome_of_drop(frame, @dragged, @pointer) }
}
