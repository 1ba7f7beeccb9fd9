// Works out scroll positions for a row. Nothing here moves it, since the view keeps its position.
part of row

// Where a row is drawn.
pub data Position {
  // How far it's moved toward its start. If this is negative, there's a gap before it.
  scroll: Int,
  // The piles may give up their slivers during a run of closes, to uncover the next button.
  has_slivers: Bool = true,
}

fn Position.with_scroll(self, scroll: Int) -> Position { Position { ..self, scroll } }

// No row is as long as an Int, so a distance that's too large is just past its end.
pub fn Position.plus(self, distance: Int) -> Position {
  @with_scroll(@scroll.saturating_add(distance))
}

// The length of the labels and unpinned tabs, side by side, and the room that they have.
pub data Crowding { length: Int, room: Int }

pub fn Crowding.scroll_limit(self) -> Int { max(@length - @room, 0) }

// Whether the row has grown, or its room has shrunk.
pub fn Crowding.is_tighter_than(self, earlier: Crowding) -> Bool {
  @length > earlier.length or @room < earlier.room
}

pub fn Row.crowding(self) -> Crowding {
  Crowding { length: @offset_of(label_piece(@cells.size)), room: @lane.width() }
}

// The nearest position that leaves no needless gap at either end.
pub fn Row.position_within_limits(self, from: Position) -> Position {
  claim @is_within_limits(result.scroll)

  from.with_scroll(from.scroll.clamp(0, @crowding().scroll_limit()))
}

// As far toward `to` as the limits allow. A row that's already past one goes no further out.
pub fn Row.position_toward(self, from: Position, to: Position) -> Position {
  claim min(from.scroll, to.scroll) <= result.scroll <= max(from.scroll, to.scroll)
  claim if @is_within_limits(to.scroll) { result == to }
  claim if @is_within_limits(from.scroll) { @is_within_limits(result.scroll) }

  limited = @position_within_limits(to).scroll
  to.with_scroll(to.scroll.clamp(min(from.scroll, limited), max(from.scroll, limited)))
}

// Where a scroll would take the row, or none if it can't move. During a run of closes, it may start
// from past a limit.
pub fn Row.position_after_scroll(self, from: Position, distance: Int) -> Position? {
  claim if distance == 0 { result is none }

  // A scroll never piles up what `position_emptying_pile` has brought out.
  claim if result is some(moved) {
    @needs_no_unpiling(moved.scroll, @extent(from).end - 1) and every x: Int {
      if @needs_no_unpiling(from.scroll, x) { @needs_no_unpiling(moved.scroll, x) }
    }
  }

  if distance == 0 { return none }

  drawn = @position_as_drawn(from)
  to = @position_toward(drawn, drawn.plus(distance))
  if to == drawn { none } else { to }
}

// Once the whole row is in one pile, it looks the same however much further out it is. This is the
// position at which it got there, or else `from`.
fn Row.position_as_drawn(self, from: Position) -> Position {
  if from == @position_within_limits(from) { return from }

  extent = @extent(from)
  if from.scroll < 0 { return from.with_scroll(@lane.start - extent.start) }
  from.with_scroll(@lane.start + @offset_of(label_piece(@cells.size)) - extent.end)
}

// The nearest position at which the row fits, or there's no gap before it.
pub fn Row.position_closing_gap(self, from: Position) -> Position {
  Crowding { length, room } = @crowding()
  from.with_scroll(max(from.scroll, min(length - room, 0)))
}

// For a row that would end at or before the pointer, this is as far out of the pile at its start as
// centers its last unfolded tab there, or puts it back within its limits. For any other it's
// `from`.
pub fn Row.position_emptying_pile(self, from: Position, pointer: Int) -> Position {
  claim @needs_no_unpiling(result.scroll, pointer) or pointer < @extent(result).end

  limited = @position_within_limits(from)
  if from.scroll <= limited.scroll or pointer < @extent(from).end { return from }

  last = @cells.find_last_where(cell => not cell.is_folded and not cell.tab.is_pinned())
    else return limited
  start = @end_of(last, scroll: 0) - @widths[last]
  from.with_scroll(max(start + @widths[last] / 2 - pointer, limited.scroll))
}

// The nearest position that has the active tab between the piles, with enough of each neighbor
// showing to click on.
pub fn Row.position_showing_active(self, from: Position) -> Position {
  active = @active else return from
  if active < @pinned_count { return from }

  start = @offset_of(tab_piece(active))
  spare = max(@lane.width() - @widths[active], 0)
  reach = @style.pile_width + @style.min_width.ceil_div(2)
  wanted_before = reach + @labels_before(active)
  wanted_after = reach + @labels_after(active)

  // If there isn't room for both, each side can count on half.
  before = min(wanted_before, max(spare / 2, spare - wanted_after))
  after = min(wanted_after, max(spare / 2, spare - wanted_before))
  from.with_scroll(from.scroll.clamp(start - spare + after, start - before))
}

// The width of the labels between this tab and the one that shows before it.
fn Row.labels_before(self, at: Size) -> Int {
  var width = Int(@cells[at].label_width)
  for _, cell in reverse @cells[..at] {
    if not cell.is_folded { break }
    width += cell.label_width
  }

  width
}

// The width of the labels between this tab and the one that shows after it.
fn Row.labels_after(self, at: Size) -> Int {
  var width = 0
  for cell in @cells[at + 1..] {
    width += cell.label_width
    if not cell.is_folded { break }
  }

  width
}

// The nearest position that shows all of this tab, or of this group's label. If there's none, it's
// `from`.
pub fn Row.position_showing_dropped(self, from: Position, dropped: Dragged) -> Position {
  claim if @is_within_limits(from.scroll) { @is_within_limits(result.scroll) }

  at = @cells.find_where(cell => dropped.includes(cell.tab)) else return from
  piece = if dropped is :group(_) { label_piece(at) } else { tab_piece(at) }
  if @place_pieces(from)[piece].is_whole() { return from }

  // Its room runs from where it stops in one pile to where it stops in the other.
  offset = @offset_of(piece)
  first = @place_pieces(from.with_scroll(offset))[piece].visible.start
  last =
    @place_pieces(from.with_scroll(offset - @lane.width()))[piece].visible.end - @piece_width(piece)
  if last < first { return from }

  start = @lane.start + offset
  @position_toward(from, from.with_scroll(from.scroll.clamp(start - last, start - first)))
}

// The position that has this tab end at `end`, even if that leaves a gap.
pub fn Row.position_bringing(self, at: Size, end: Int) -> Position {
  claim if @can_close(at) { @scrolled_end(at, result.scroll) == end }

  Position { scroll: @end_of(at, scroll: 0) - end }
}

// Returns the nearest place to `end` where this tab's close button could end: inside the lane, with
// the active tab whole. If there's no such place, it returns `end`.
pub fn Row.nearest_room(self, at: Size, end: Int) -> Int {
  claim every other: Int {
    if @has_room_for(at, other) {
      @has_room_for(at, result) and min(end, other) <= result <= max(end, other)
    }
  }

  var first = @lane.start + @style.close_width, last = @lane.end
  if @active is some(active) and active >= @pinned_count {
    if active < at {
      first += @widths[active]
    } else if active > at {
      last -= @widths[active]
    } else {
      first = max(first, @lane.start + @widths[active] - @style.padding)
      last -= @style.padding
    }
  }

  if first <= last { end.clamp(first, last) } else { end }
}
