// A run of closes: the widths that it holds, its latest close, and where that puts the row.
import ./aim { Aim }
import ./hold { Hold }
import ./layout { Layout }
import ./row {
  NextTab, Position, Row, next_is_the_first_closable, room_in_a_layout_is_room_in_the_row,
}
import ./rules
import ./tab { Dragged, Tab }

// What the row moves for, if anything.
pub type Goal = stay | active_tab | next_button

// What the view asks of one layout.
pub data Request {
  goal: Goal,
  // Whether the row has grown since the last layout, or its room has shrunk.
  is_tighter: Bool,
  // How far the caller has scrolled.
  distance: Int,
  // What a drop has moved, unless that's the active tab, which is followed instead.
  to_show: Dragged?,
}

// `was_scrolled` says that the request's distance moved the row.
pub data Outcome { layout: Layout, was_scrolled: Bool }

// Each close starts this afresh.
pub type Run {
  pub readonly hold: Hold,
  // Where the latest close was.
  pub readonly pointer: Int,
  // This is none if the close wasn't on a button.
  pub readonly aim: Aim?,
  // To uncover the next button, its tab may be tucked under its neighbors. A scroll leaves it so,
  // or it would jump.
  is_tucked: Bool = false,
  // A button that has missed isn't tried again, or the row would jump under some later click.
  pub readonly has_missed: Bool = false,
}

pub fn Run.at(drawn: Layout, pointer: Int) -> Run {
  Run { hold: Hold.of(drawn), pointer, aim: Aim.at(drawn, pointer) }
}

// Holds the tabs that this layout has added, and forgets those that it has gone without.
pub fn Run.remember(edit self, drawn: Layout, tabs: [Tab]) {
  @hold = Hold.of(drawn)
  if edit @aim is some(aimed) { aimed.forget_closed(tabs) }
}

// Moves the row for the request's goal, and scrolls it from there. So it makes no difference
// whether a close was drawn before the scroll came. Then it shows what was dropped.
pub fn Run.lay_out(edit self, row: Row, request: Request, edit position: Position) -> Outcome {
  proved require request.to_show is none or request.goal is :stay
  claim row.is_drawn_by(result.layout)
  claim identical(@hold, old @hold) and @pointer == old @pointer and @aim == old @aim

  // A pointer that's beyond the lane counts as being on its last pixel.
  spec x = min(old @pointer, row.lane.end - 1)
  claim if rules.is_past_the_row(result.layout, x, row.lane.end) {
    rules.shows_everything(result.layout)
  }

  claim if result.was_scrolled { request.distance != 0 }
  claim if @aim is some(aimed) {
    rules.offers_only_the_next(result.layout, row.tabs(), aimed.button, aimed.candidates, row.style)
  }

  claim if request.goal is :next_button
      and not result.was_scrolled
      and not old @has_missed
      and @aim is some(aimed)
      and aimed.is_on_a_button(@pointer, row.style) {
    rules.brings_the_next(
      result.layout,
      row.tabs(),
      row.active_id(),
      row.lane.end,
      aimed.button,
      @pointer,
      aimed.candidates,
      row.style,
    )
  } by {
    room_in_a_layout_is_room_in_the_row(row, result.layout)
  }

  claim if @has_missed
      and not old @has_missed
      and @aim is some(aimed)
      and aimed.is_on_a_button(@pointer, row.style) {
    rules.has_no_room_for_the_next(
      result.layout,
      row.tabs(),
      row.active_id(),
      row.lane.end,
      @pointer,
      aimed.candidates,
      row.style,
    )
  } by {
    room_in_a_layout_is_room_in_the_row(row, result.layout)
  }

  claim if @aim is some(aimed) {
    rules.keeps_the_next_button(result.layout, row.tabs(), aimed.candidates, row.style)
  }

  next = if @aim is some(aimed) { row.first_closable(aimed.candidates) } else { none }
  is_button_due = request.goal is :next_button and @aim is not none and not @has_missed
  var slid: Layout? = none
  match request.goal {
    :stay => {}
    :active_tab => position = row.position_toward(position, row.position_showing_active(position))
    :next_button => if is_button_due { slid = @slide(row, next, edit position) }
  }

  if slid is none {
    if request.is_tighter or is_button_due {
      position = @position_giving_up_gap(row, next, position)
    }

    position = row.position_emptying_pile(position, @pointer)
  }

  scrolled = row.position_after_scroll(position, request.distance)
  if scrolled is some(moved) {
    position = moved
    slid = none
  }

  // Not even a drop may leave the pointer past the end of a row that's piled at its start.
  if request.to_show is some(dropped) {
    showing = row.position_showing_dropped(position, dropped)
    position = row.position_emptying_pile(showing, @pointer)
  }

  spec has_slid = slid is not none
  var drawn = slid else @draw(row, next, position)

  // The pointer is on the button that slid to it.
  prove if has_slid { not rules.is_past_the_row(drawn, x, row.lane.end) }

  // Or else the row has come out as far as it can.
  prove if not has_slid and rules.is_past_the_row(drawn, x, row.lane.end) and drawn.tabs.size > 0 {
    row.needs_no_unpiling(position.scroll, x)
  }

  // Either way, the pointer is past the row's end only if nothing is piled.
  prove if rules.is_past_the_row(drawn, x, row.lane.end) { rules.shows_everything(drawn) }
  if @aim is some(aimed) {
    aimed.hide_other_buttons(edit drawn.tabs, next)
    proof next_is_the_first_closable(row, drawn, aimed.candidates)
  }

  Outcome { layout: drawn, was_scrolled: scrolled is not none }
}

// A gap before the row gives way to it, unless that would take the next button from the pointer.
fn Run.position_giving_up_gap(self, row: Row, next: Size?, from: Position) -> Position {
  fitted = row.position_closing_gap(from)
  is_needed = fitted != from
    and @has_button_at_pointer(row, next, from)
    and not @has_button_at_pointer(row, next, fitted)
  if is_needed { from } else { fitted }
}

// The next tab keeps its button wherever it has gone.
fn Run.draw(self, row: Row, next: Size?, position: Position) -> Layout {
  row.layout(position, next.map(at => NextTab { at, is_tucked: @is_tucked }))
}

fn Run.has_button_at_pointer(self, row: Row, next: Size?, position: Position) -> Bool {
  at = next else return false
  @draw(row, next, position).tabs[at].face.close is some(button) and button.has(@pointer)
}

// Brings the next tab's button to the pointer. It starts afresh each time, with the piles' slivers
// restored and no tab tucked. If there's no next tab, or its button can't be brought, this returns
// none and doesn't scroll. Such a button is recorded as a miss, unless it's at the pointer anyway.
fn Run.slide(edit self, row: Row, next: Size?, edit position: Position) -> Layout? {
  position.has_slivers = true
  @is_tucked = false
  at = try next
  landing = (try @aim).slide_to(@pointer, row, at) else {
    @has_missed = not @has_button_at_pointer(row, at, position)
    return none
  }

  position = landing.position
  @is_tucked = not landing.layout.tabs[at].place.is_whole()
  landing.layout
}
