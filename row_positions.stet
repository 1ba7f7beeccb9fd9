// Works out scroll positions for a row. Nothing here moves it, since the view keeps its position.
part of row

// The length of the labels and unpinned tabs, side by side, and the room that they have.
pub data Crowding { length: Int, room: Int }

pub fn Crowding.scroll_limit(self) -> Int { max(@length - @room, 0) }

// Whether the row has grown, or its room has shrunk.
pub fn Crowding.is_tighter_than(self, earlier: Crowding) -> Bool {
  @length > earlier.length or @room < earlier.room
}

pub fn Row.crowding(self) -> Crowding {
  Crowding { length: @offset_of(label_piece(@cells.size)), room: @lane.width() }
}

// Narrows any gap before the row, until the row fits or the gap is gone.
pub fn Row.scroll_to_fit(self, scroll: Int) -> Int {
  Crowding { length, room } = @crowding()
  max(scroll, min(length - room, 0))
}

// Returns the nearest scroll position that leaves no needless gap at either end.
pub fn Row.limit_scroll(self, scroll: Int) -> Int {
  claim @is_within_limits(result)

  scroll.clamp(0, @crowding().scroll_limit())
}

// Goes as far toward `to` as the limits allow. A row that's already past one goes no further out.
pub fn Row.limit_move(self, from: Int, to: Int) -> Int {
  claim min(from, to) <= result <= max(from, to)
  claim if @is_within_limits(to) { result == to }
  claim if @is_within_limits(from) { @is_within_limits(result) }

  limited = @limit_scroll(to)
  to.clamp(min(from, limited), max(from, limited))
}

// Returns the position after a scroll, or none if the row can't move. During a run of closes, it
// may start from past a limit.
pub fn Row.scroll_by(self, scroll: Int, distance: Int, pile_width: Pixels) -> Int? {
  claim if distance == 0 { result is none }

  // A scroll never undoes what `scroll_to_pointer` has done.
  claim if result is some(moved) {
    @needs_no_unpiling(moved, @extent(scroll, pile_width).end - 1) and every x: Int {
      if @needs_no_unpiling(scroll, x) { @needs_no_unpiling(moved, x) }
    }
  }

  if distance == 0 { return none }

  from = @drawn_scroll(scroll, pile_width)
  to = @limit_move(from, from.saturating_add(distance))
  if to == from { none } else { to }
}

// Once the whole row is in one pile, it looks the same however much further out it is. This returns
// the position at which it got there, or else `scroll`.
fn Row.drawn_scroll(self, scroll: Int, pile_width: Pixels) -> Int {
  if scroll == @limit_scroll(scroll) { return scroll }

  extent = @extent(scroll, pile_width)
  if scroll < 0 { return @lane.start - extent.start }
  @lane.start + @offset_of(label_piece(@cells.size)) - extent.end
}

// If the row would end at or before the pointer, this brings it out of the pile at its start, until
// its last unfolded tab is centered there or it's back within its limits.
pub fn Row.scroll_to_pointer(self, scroll: Int, pointer: Int, pile_width: Pixels) -> Int {
  claim @needs_no_unpiling(result, pointer) or pointer < @extent(result, pile_width).end

  limited = @limit_scroll(scroll)
  if scroll <= limited or pointer < @extent(scroll, pile_width).end { return scroll }

  last = @cells.find_last_where(cell => not cell.is_folded and not cell.tab.is_pinned())
    else return limited
  start = @end_of(last, scroll: 0) - @widths[last]
  max(start + @widths[last] / 2 - pointer, limited)
}

// Returns the nearest scroll position that has the active tab between the piles, with enough of
// each neighbor showing to click on.
pub fn Row.scroll_to_active(self, scroll: Int) -> Int {
  active = @active else return scroll
  if active < @pinned_count { return scroll }

  start = @offset_of(tab_piece(active))
  spare = max(@lane.width() - @widths[active], 0)
  reach = @style.pile_width + @style.min_width.ceil_div(2)
  wanted_before = reach + @labels_before(active)
  wanted_after = reach + @labels_after(active)

  // If there isn't room for both, each side can count on half.
  before = min(wanted_before, max(spare / 2, spare - wanted_after))
  after = min(wanted_after, max(spare / 2, spare - wanted_before))
  scroll.clamp(start - spare + after, start - before)
}

// The width of the labels between this tab and the one that shows before it.
fn Row.labels_before(self, at: Size) -> Int {
  var width = Int(@cells[at].label_width)
  for _, cell in reverse @cells[..at] {
    if not cell.is_folded { break }
    width += cell.label_width
  }

  width
}

// The width of the labels between this tab and the one that shows after it.
fn Row.labels_after(self, at: Size) -> Int {
  var width = 0
  for cell in @cells[at + 1..] {
    width += cell.label_width
    if not cell.is_folded { break }
  }

  width
}

// Returns the nearest scroll position that shows all of this tab, or of this group's label. If
// there's none, it returns `scroll`.
pub fn Row.scroll_to_show(self, dropped: Dragged, scroll: Int, pile_width: Pixels) -> Int {
  claim if @is_within_limits(scroll) { @is_within_limits(result) }

  at = @cells.find_where(cell => dropped.includes(cell.tab)) else return scroll
  piece = if dropped is :group(_) { label_piece(at) } else { tab_piece(at) }
  if @place_pieces(scroll, pile_width)[piece].is_whole() { return scroll }

  // Its room runs from where it stops in one pile to where it stops in the other.
  offset = @offset_of(piece)
  first = @place_pieces(offset, pile_width)[piece].visible.start
  last = @place_pieces(offset - @lane.width(), pile_width)[piece].visible.end - @piece_width(piece)
  if last < first { return scroll }

  start = @lane.start + offset
  @limit_move(scroll, scroll.clamp(start - last, start - first))
}

// Returns the scroll position that has the target end where it should, even if that leaves a gap.
pub fn Row.scroll_to(self, target: Target) -> Int {
  claim if @can_close(target.at) { @brings(target, result) }

  @end_of(target.at, scroll: 0) - target.end
}

// Returns the nearest place to `end` where this tab's close button could end: inside the lane, with
// the active tab whole. If there's no such place, it returns `end`.
pub fn Row.nearest_room(self, at: Size, end: Int) -> Int {
  claim every other: Int {
    if @has_room_for(at, other) {
      @has_room_for(at, result) and min(end, other) <= result <= max(end, other)
    }
  }

  var first = @lane.start + @style.close_width, last = @lane.end
  if @active is some(active) and active >= @pinned_count {
    if active < at {
      first += @widths[active]
    } else if active > at {
      last -= @widths[active]
    } else {
      first = max(first, @lane.start + @widths[active] - @style.padding)
      last -= @style.padding
    }
  }

  if first <= last { end.clamp(first, last) } else { end }
}
