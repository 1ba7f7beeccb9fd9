// Where the row is scrolled to, and what moves it from one layout to the next.
import ./layout { Layout }
import ./row { Crowding, Position, Row }
import ./run { Goal, Request, Run }
import ./tab { Dragged, TabId }

// A view is anchored from a close until a scroll moves the row, a drop changes the list or the
// pointer leaves. It's owed to a tab that has become active during the run, with no such scroll or
// drop since, and so follows that tab once the pointer leaves.
table Mode       | goal: Goal {
  resting        | :stay
  following      | :active_tab
  following_owed | :active_tab
  anchored       | :next_button
  anchored_owed  | :next_button
}

type Event =
  | activated
  | activated_in_a_run
  | scrolled  // This is only for a scroll that moves the row.
  | dropped
  | dropped_active_tab
  | closed
  | pointer_left

// This alone decides when the view follows the active tab. The first row that matches wins.
table mode_after(event: Event, mode: Mode) -> Mode {
  :activated or :dropped_active_tab | _                                 => :following
  :activated_in_a_run               | :anchored or :anchored_owed       => :anchored_owed
  :activated_in_a_run               | _                                 => :following_owed
  :scrolled or :dropped             | _                                 => :resting
  :closed                           | :following_owed or :anchored_owed => :anchored_owed
  :closed                           | _                                 => :anchored
  :pointer_left                     | :resting or :anchored             => :resting
  :pointer_left                     | _                                 => :following
}

pub type View {
  pub readonly position: Position = Position { scroll: 0 },
  mode: Mode = :following,
  // What the caller has scrolled by, and what a drop has moved, since the last layout.
  pending_scroll: Int = 0,
  pending_drop: Dragged? = none,
  // What the last layout had, so that the next can tell what has changed.
  last_active: TabId? = none,
  last_crowding: Crowding = Crowding { length: 0, room: 0 },
}

pub spec fn View.is_anchored(self) -> Bool { @mode.goal is :next_button }

pub spec fn View.has_pending_scroll_or_drop(self) -> Bool {
  @pending_scroll != 0 or @pending_drop is not none
}

pub fn View.new() -> View { View {} }

pub fn View.note_scroll(edit self, distance: Int) {
  // No row is as long as an Int, so a distance that's too large just reaches the end.
  @pending_scroll = @pending_scroll.saturating_add(distance)
}

pub fn View.note_drop(edit self, dropped: Dragged) { @pending_drop = dropped }

// The click was on what was drawn, so the row doesn't move for a scroll or a drop that wasn't. Such
// a drop has still changed the list.
pub fn View.note_close(edit self) {
  @pending_scroll = 0
  if @pending_drop.take() is not none { @note(:dropped) }
  @note(:closed)
  @position.has_slivers = true
}

pub fn View.note_pointer_left(edit self) {
  @note(:pointer_left)
  @position.has_slivers = true
}

fn View.note(edit self, event: Event) { @mode = mode_after(event, @mode) }

// Moves the view for all that has happened since the last layout, and lays the row out there.
pub fn View.lay_out(edit self, row: Row, active: TabId?, edit run: Run?) -> Layout {
  request = @catch_up(row, active, is_in_a_run: run is not none)
  edit current = run else return @lay_out_within_limits(row, request)
  outcome = current.lay_out(row, request, edit @position)
  if outcome.was_scrolled { @note(:scrolled) }
  take outcome.layout
}

// Notes what has happened since the last layout, in the order in which it counts. Outside a run, a
// scroll comes first. During one it comes last, since only the run knows whether it moves the row.
fn View.catch_up(edit self, row: Row, active: TabId?, is_in_a_run: Bool) -> Request {
  if not is_in_a_run and @is_moved_by_scroll(row) { @note(:scrolled) }
  if active != replace(edit @last_active, active) {
    @note(if is_in_a_run { :activated_in_a_run } else { :activated })
  }

  dropped = @pending_drop.take()
  is_followed = dropped is some(:tab(id)) and id == active
  if dropped is not none {
    @note(if is_followed { :dropped_active_tab } else { :dropped })
  }

  earlier = replace(edit @last_crowding, row.crowding())
  Request {
    goal: @mode.goal,
    is_tighter: @last_crowding.is_tighter_than(earlier),
    distance: replace(edit @pending_scroll, 0),
    to_show: if is_followed { none } else { dropped },
  }
}

// Whether the scroll that hasn't been drawn yet moves this row, outside a run.
fn View.is_moved_by_scroll(self, row: Row) -> Bool {
  if @pending_scroll == 0 { return false }

  from = row.position_within_limits(@position)
  to = row.position_within_limits(@position.plus(@pending_scroll))

  // A row that was drawn at its end can go on only because it has changed since. So the scroll has
  // moved nothing unless it goes further than following the active tab would.
  was_at_end = @position.scroll >= @last_crowding.scroll_limit()
  if was_at_end and to.scroll > from.scroll {
    to.scroll > row.position_showing_active(from).scroll
  } else {
    to != from
  }
}

// Outside a run, the row never leaves a needless gap at either end.
fn View.lay_out_within_limits(edit self, row: Row, request: Request) -> Layout {
  @position = @position.plus(request.distance)
  if request.goal is :active_tab { @position = row.position_showing_active(@position) }
  @position = row.position_within_limits(@position)
  if request.to_show is some(dropped) {
    @position = row.position_showing_dropped(@position, dropped)
  }

  row.layout(@position)
}
