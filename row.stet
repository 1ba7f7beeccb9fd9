// A row of tabs that has been checked and sized, and can be laid out at any scroll position.
part row_terms, proofs/row

import ./face { face_of }
import ./hold { Hold }
import ./layout { GroupBox, Layout, TabBox }
import ./pile { Lane }
import ./rules
import ./shrink { Need }
import ./span { Pixels, Placement, Span }
import ./style { Style }
import ./tab as input { Dragged, Group, Problem, Tab, TabId }

// A tab, and the width of the label before it. That's 0 unless the tab is the first of a group.
data Cell { tab: Tab, label_width: Pixels = 0, is_folded: Bool = false }

// The tab whose close button the pointer is waiting for, and where that tab should end.
pub data Target { at: Size, end: Int }

// The length of the labels and unpinned tabs, side by side, and the room that they have.
pub data Crowding { length: Int, room: Int }

pub fn Crowding.scroll_limit(self) -> Int { max(@length - @room, 0) }

// Whether the row has grown, or its room has shrunk.
pub fn Crowding.is_tighter_than(self, earlier: Crowding) -> Bool {
  @length > earlier.length or @room < earlier.room
}

pub type Row {
  pub readonly style: Style,
  cells: List<Cell>,
  widths: List<Pixels>,
  pinned_count: Size,
  active: Size?,
  // The part of the strip that the pinned tabs leave for the others.
  pub readonly lane: Span,
}
  claim @widths.size == @cells.size and @pinned_count <= @cells.size and @lane.start >= 0
  claim if @active is some(at) { at < @cells.size and not @cells[at].is_folded }
  claim input.has_distinct_ids(tabs_of(@cells)) and input.has_contiguous_groups(tabs_of(@cells))
  claim every at, cell in @cells { (cell.tab.section is :pinned) == (at < @pinned_count) }
  claim every width in @widths { width > 0 }
  claim has_labels_only_before_groups(@cells)
  claim @lane.start == min(length_of(@cells, @widths, @pinned_count), @lane.end)

pub fn Row.new(
  style: Style,
  tabs: [Tab],
  groups: [Group],
  active_id: TabId?,
  width: Pixels,
  hold: Hold,
) -> Row fails Problem {
  claim succeeds == input.is_consistent(tabs, groups, active_id)
  claim if succeeds {
    result.tabs() == tabs
      and result.active_id() == active_id
      and result.style == style
      and result.lane.end == width
  }

  claim if succeeds {
    every drawn: Layout {
      if result.is_drawn_by(drawn) {
        rules.keeps_order(drawn, tabs, width)
          and rules.keeps_groups_together(drawn, tabs, width)
          and rules.keeps_faces_inside(drawn, tabs, style)
          and rules.folds_collapsed(drawn, tabs, groups, active_id)
          and rules.sizes_labels(drawn, groups, style)
          and rules.keeps_width_limits(drawn, tabs, style, hold)
          and hold.agrees_with(drawn)
          and rules.shows_active(drawn, tabs, active_id, width, style, hold)
          and rules.leaves_room_for_pinned(drawn, tabs, width, style, hold)
      }
    }
  }

  claim if succeeds and hold.is_empty() {
    every drawn: Layout {
      if result.is_drawn_by(drawn) {
        rules.shrinks_before_piling(drawn, tabs, active_id, width, style, hold)
      }
    }
  }

  input.check_ids(tabs)
  input.check_contiguous(tabs)
  pinned_count = input.count_pinned(tabs)
  active: Size? = if active_id is some(id) { input.position_of(tabs, id) } else { none }
  cells = cells_of(style, tabs, groups, active_id)
  prove tabs_of(cells) == tabs

  lane = Span { start: min(pinned_room(style, tabs, hold), width), end: width }
  needs = tabs.map(tab => need_of(style, tab, tab.id == active_id, lane.width(), hold))
  widths = fit(cells, needs, width)
  proof pinned_room_is_part_of_the_length(cells, widths, tabs, style, hold, pinned_count, tabs.size)
  Row { style, widths, cells, pinned_count, active, lane }
}

fn cells_of(style: Style, tabs: [Tab], groups: [Group], active: TabId?) -> List<Cell>
    fails Problem {
  claim succeeds == (input.has_distinct_group_ids(groups) and input.has_known_groups(tabs, groups))
  claim if succeeds {
    result.size == tabs.size and every at, cell in result {
      cell.tab == tabs[at] and cell.is_folded == rules.is_folded(tabs[at], groups, active)
    }
  }

  claim if succeeds { has_labels_only_before_groups(result) }
  claim if succeeds {
    every at, cell in result {
      every group in groups {
        if cell.tab.section == :group(group.id) and starts_group(result, at) {
          cell.label_width == rules.label_width(group, style)
        }
      }
    }
  }

  groups_by_id = input.index_groups(groups)
  var cells = List<Cell>()
  for at, tab in tabs {
    var cell = Cell { tab }
    if tab.section is :group(id) {
      group = groups_by_id.get(id) else fail :unknown_group(id)
      if input.starts_section(tabs, at) {
        cell.label_width = style.padded_label_width(group.label_width)
      }

      cell.is_folded = group.is_collapsed and tab.id != active
    }

    cells.push(cell)
  }

  cells
}

pub fn pinned_room(style: Style, tabs: [Tab], hold: Hold) -> Int {
  claim result == rules.pinned_room(tabs, style, hold)
  claim every tab in tabs {
    if tab.is_pinned() { rules.narrowest(tab, style, hold) <= result }
  }

  tabs.sum(tab => if tab.is_pinned() {
    Int(hold.width_of(tab.id) else style.pinned_width)
  } else {
    0
  })
}

fn need_of(style: Style, tab: Tab, is_active: Bool, room: Int, hold: Hold) -> Need {
  if hold.width_of(tab.id) is some(held) { return Need { least: held, most: held } }
  if tab.is_pinned() {
    return Need { least: style.pinned_width, most: style.pinned_width }
  }

  most = min(style.natural_width(tab.title_width, tab.has_icon), max(room, style.min_width))
  least = if is_active {
    // It leaves room to scroll the others through.
    min(style.active_min_width, room - style.min_width).clamp(style.min_width, most)
  } else {
    style.min_width
  }

  Need { least, most }
}

// A folded tab takes no room, but is given the width of the tabs that show.
fn fit(cells: [Cell], needs: [Need], width: Pixels) -> List<Pixels> {
  require needs.size == cells.size
  claim result.size == needs.size
  claim every at, need in needs { need.least <= result[at] <= need.most }
  claim every at, need in needs {
    if not cells[at].is_folded {
      (if length_of(cells, result, cells.size) > width { result[at] == need.least })
        and if length_of(cells, result, cells.size) < width { result[at] == need.most }
    }
  }

  showing = List.filled_by(cells.size, at => if cells[at].is_folded {
    Need { least: 0, most: 0 }
  } else {
    needs[at]
  })

  shares = shrink.share(showing, width - cells.sum(cell => Int(cell.label_width)))
  List.filled_by(cells.size, at => if cells[at].is_folded {
    needs[at].at(shares.level)
  } else {
    shares.widths[at]
  })
}

pub fn Row.crowding(self) -> Crowding {
  Crowding { length: @offset_of(label_piece(@cells.size)), room: @lane.width() }
}

// Narrows any gap before the row, until the row fits or the gap is gone.
pub fn Row.scroll_to_fit(self, scroll: Int) -> Int {
  Crowding { length, room } = @crowding()
  max(scroll, min(length - room, 0))
}

// Returns the nearest scroll position that leaves no needless gap at either end.
pub fn Row.limit_scroll(self, scroll: Int) -> Int {
  claim @is_within_limits(result)

  scroll.clamp(0, @crowding().scroll_limit())
}

// Goes as far toward `to` as the limits allow. A row that's already past one goes no further out.
pub fn Row.limit_move(self, from: Int, to: Int) -> Int {
  claim min(from, to) <= result <= max(from, to)
  claim if @is_within_limits(to) { result == to }
  claim if @is_within_limits(from) { @is_within_limits(result) }

  limited = @limit_scroll(to)
  to.clamp(min(from, limited), max(from, limited))
}

// Returns the position after a scroll, or none if the row can't move. During a run of closes, it
// may start from past a limit.
pub fn Row.scroll_by(self, scroll: Int, distance: Int, pile_width: Pixels) -> Int? {
  claim if distance == 0 { result is none }

  // A scroll never undoes what `scroll_to_pointer` has done.
  claim if result is some(moved) {
    @needs_no_unpiling(moved, @extent(scroll, pile_width).end - 1) and every x: Int {
      if @needs_no_unpiling(scroll, x) { @needs_no_unpiling(moved, x) }
    }
  }

  if distance == 0 { return none }

  from = @drawn_scroll(scroll, pile_width)
  to = @limit_move(from, from.saturating_add(distance))
  if to == from { none } else { to }
}

// Once the whole row is in one pile, it looks the same however much further out it is. This returns
// the position at which it got there, or else `scroll`.
fn Row.drawn_scroll(self, scroll: Int, pile_width: Pixels) -> Int {
  if scroll == @limit_scroll(scroll) { return scroll }

  extent = @extent(scroll, pile_width)
  if scroll < 0 { return @lane.start - extent.start }
  @lane.start + @offset_of(label_piece(@cells.size)) - extent.end
}

// If the row would end at or before the pointer, this brings it out of the pile at its start, until
// its last unfolded tab is centered there or it's back within its limits.
pub fn Row.scroll_to_pointer(self, scroll: Int, pointer: Int, pile_width: Pixels) -> Int {
  claim @needs_no_unpiling(result, pointer) or pointer < @extent(result, pile_width).end

  limited = @limit_scroll(scroll)
  if scroll <= limited or pointer < @extent(scroll, pile_width).end { return scroll }

  last = @cells.find_last_where(cell => not cell.is_folded and not cell.tab.is_pinned())
    else return limited
  start = @end_of(last, scroll: 0) - @widths[last]
  max(start + @widths[last] / 2 - pointer, limited)
}

// The stretch in which the labels and unpinned tabs show.
pub fn Row.extent(self, scroll: Int, pile_width: Pixels) -> Span {
  claim result.start >= @lane.start

  places = @place_pieces(scroll, pile_width)
  end = places.last()?.visible.end else 0
  Span { start: places.get(label_piece(@pinned_count))?.visible.start else end, end }
}

// Returns the nearest scroll position that has the active tab between the piles, with enough of
// each neighbor showing to click on.
pub fn Row.scroll_to_active(self, scroll: Int) -> Int {
  active = @active else return scroll
  if active < @pinned_count { return scroll }

  start = @offset_of(tab_piece(active))
  spare = max(@lane.width() - @widths[active], 0)
  reach = @style.pile_width + @style.min_width.ceil_div(2)
  wanted_before = reach + @labels_before(active)
  wanted_after = reach + @labels_after(active)

  // If there isn't room for both, each side can count on half.
  before = min(wanted_before, max(spare / 2, spare - wanted_after))
  after = min(wanted_after, max(spare / 2, spare - wanted_before))
  scroll.clamp(start - spare + after, start - before)
}

// The width of the labels between this tab and the one that shows before it.
fn Row.labels_before(self, at: Size) -> Int {
  var width = Int(@cells[at].label_width)
  for _, cell in reverse @cells[..at] {
    if not cell.is_folded { break }
    width += cell.label_width
  }

  width
}

// The width of the labels between this tab and the one that shows after it.
fn Row.labels_after(self, at: Size) -> Int {
  var width = 0
  for cell in @cells[at + 1..] {
    width += cell.label_width
    if not cell.is_folded { break }
  }

  width
}

// Returns the nearest scroll position that shows all of this tab, or of this group's label. If
// there's none, it returns `scroll`.
pub fn Row.scroll_to_show(self, dropped: Dragged, scroll: Int, pile_width: Pixels) -> Int {
  claim if @is_within_limits(scroll) { @is_within_limits(result) }

  at = @cells.find_where(cell => dropped.includes(cell.tab)) else return scroll
  piece = if dropped is :group(_) { label_piece(at) } else { tab_piece(at) }
  if @place_pieces(scroll, pile_width)[piece].is_whole() { return scroll }

  // Its room runs from where it stops in one pile to where it stops in the other.
  offset = @offset_of(piece)
  first = @place_pieces(offset, pile_width)[piece].visible.start
  last = @place_pieces(offset - @lane.width(), pile_width)[piece].visible.end - @piece_width(piece)
  if last < first { return scroll }

  start = @lane.start + offset
  @limit_move(scroll, scroll.clamp(start - last, start - first))
}

// Returns the scroll position that has the target end where it should, even if that leaves a gap.
pub fn Row.scroll_to(self, target: Target) -> Int {
  claim if @can_close(target.at) { @brings(target, result) }

  @end_of(target.at, scroll: 0) - target.end
}

// Where this tab would end if there were no piles.
pub fn Row.end_of(self, at: Size, scroll: Int) -> Int {
  @lane.start + @offset_of(tab_piece(at) + 1) - scroll
}

// Returns the nearest place to `end` where this tab's close button could end: inside the lane, with
// the active tab whole. If there's no such place, it returns `end`.
pub fn Row.nearest_room(self, at: Size, end: Int) -> Int {
  claim every other: Int {
    if @has_room_for(at, other) {
      @has_room_for(at, result) and min(end, other) <= result <= max(end, other)
    }
  }

  var first = @lane.start + @style.close_width, last = @lane.end
  if @active is some(active) and active >= @pinned_count {
    if active < at {
      first += @widths[active]
    } else if active > at {
      last -= @widths[active]
    } else {
      first = max(first, @lane.start + @widths[active] - @style.padding)
      last -= @style.padding
    }
  }

  if first <= last { end.clamp(first, last) } else { end }
}

// Returns the position of the first of these tabs that's in the row and can show a close button.
pub fn Row.first_closable(self, ids: [TabId]) -> Size? {
  claim every at: Int { (result == at) == @is_first_closable(at, ids) }

  var positions = Map<TabId, Size>()
  for at in @pinned_count..@cells.size {
    invariant every id, found in positions {
      found < at and @can_close(found) and @cells[found].tab.id == id
    }

    invariant every earlier in 0..at {
      if @can_close(earlier) { positions.get(@cells[earlier].tab.id) == earlier }
    }

    // A tab that's unpinned during a run keeps its pinned width, which may not hold a button.
    if not @cells[at].is_folded and @style.has_room_for_close(@widths[at]) {
      positions[@cells[at].tab.id] = at
    }
  }

  try positions.get(try ids.first_where(id => positions.has(id)))
}

// The total width of the unpinned pieces before this one.
fn Row.offset_of(self, piece: Size) -> Int {
  claim if piece >= 2 * @pinned_count { result == @edge(piece) - @edge(2 * @pinned_count) }

  var offset = 0
  for earlier in label_piece(@pinned_count)..piece { offset += @piece_width(earlier) }
  offset
}

// The tab at `next` keeps its close button however narrow it is.
pub fn Row.layout(
  self,
  scroll: Int,
  pile_width: Pixels,
  next: Size? = none,
  target: Target? = none,
) -> Layout {
  claim @is_drawn_by(result)
  claim rules.shows_active_button(result, @tabs(), @active_id(), @style)
  claim if @is_within_limits(scroll) { rules.wastes_no_room(result, @lane.end) }
  claim every x: Int {
    if @needs_no_unpiling(scroll, x) and rules.is_past_the_row(result, x, @lane.end) {
      rules.shows_everything(result)
    }
  }

  claim if result.tabs.last() is some(last) {
    last.place.visible.end == @extent(scroll, pile_width).end
  }

  claim if next is some(at) and @can_close(at) { rules.keeps_button(result.tabs[at], @style) }
  claim if target is some(aimed)
      and aimed.at == next
      and pile_width == 0
      and @brings(aimed, scroll)
      and @has_room_for(aimed.at, aimed.end - @style.padding) {
    result.tabs[aimed.at].face.close is some(button) and button.end == aimed.end - @style.padding
  }

  places = @place_pieces(scroll, pile_width)
  tabs = @tab_boxes(places, next, target)
  proof length_by_boxes(@cells, @widths, tabs, @cells.size)
  drawn = Layout { tabs, groups: @group_boxes(places) }
  proof shows_what_is_covered(drawn, places)
  drawn
}

fn Row.place_pieces(self, scroll: Int, pile_width: Pixels) -> List<Placement> {
  spec length = length_of(@cells, @widths, @cells.size)
  claim @is_placed_by(result)
  claim if result.last() is some(last) { last.visible.end >= @lane.start }
  claim if result.get(2 * @pinned_count) is some(first) { first.visible.start >= @lane.start }
  claim if @is_within_limits(scroll) { pile.are_all_covered(result, 0, min(length, @lane.end)) }
  claim if @is_within_limits(scroll) and length <= @lane.end {
    every place in result { place.is_whole() }
  }

  claim every x: Int {
    if @needs_no_unpiling(scroll, x)
        and result.last() is some(last)
        and last.visible.end <= x < @lane.end {
      every place in result { place.is_whole() }
    }
  }

  claim every target: Target {
    if pile_width == 0
        and @brings(target, scroll)
        and @has_room_for(target.at, target.end - @style.padding) {
      @uncovers_button(target, result)
    }
  }

  proof length_grows(@cells, @widths, @pinned_count, @cells.size)

  // The pinned tabs have a lane of their own, which never scrolls. It piles up only if they
  // overflow the whole strip.
  pinned = @arrange(0, @pinned_count, Span { start: 0, end: @lane.start }, 0, @style.pile_width)
  pinned + @arrange(@pinned_count, @cells.size, @lane, scroll, pile_width)
}

// Each cell is two pieces to the lane, its label and then its tab, and either may have no width.
fn label_piece(at: Int) -> Int { 2 * at }

fn tab_piece(at: Int) -> Int { 2 * at + 1 }

fn Row.piece_width(self, piece: Size) -> Pixels {
  at = piece / 2
  if piece == label_piece(at) {
    @cells[at].label_width
  } else if @cells[at].is_folded {
    0
  } else {
    @widths[at]
  }
}

fn Row.arrange(
  self,
  from: Size,
  to: Size,
  span: Span,
  scroll: Int,
  pile_width: Pixels,
) -> List<Placement> {
  proved require from <= to <= @cells.size

  pieces = List.filled_by(2 * (to - from), piece => @piece_width(label_piece(from) + piece))
  proof edge_by_pieces(self, pieces, 2 * from, pieces.size)
  prove every count in 0..=pieces.size {
    pieces[..count].sum() == @edge(2 * from + count) - @edge(2 * from)
  }

  pile.arrange(pieces, Lane {
    span,
    active: if @active is some(at) and from <= at < to { tab_piece(at - from) } else { none },
    scroll,
    pile_width,
    sliver_width: @style.sliver_width,
    passage: if from < @pinned_count { 0 } else { @style.min_width },
  })
}

fn Row.tab_boxes(self, places: [Placement], next: Size?, target: Target?) -> List<TabBox> {
  proved require @is_placed_by(places)
  claim result.size == @cells.size
  claim every at, box in result {
    box.place.visible == places[2 * at + 1].visible and @has_box(at, box)
  }

  claim every at, box in result {
    if places[2 * at + 1].is_whole() and not box.is_folded { box.place.is_whole() }
  }

  claim if next is some(at) and @can_close(at) { rules.keeps_button(result[at], @style) }
  claim if target is some(aimed) and aimed.at == next and @uncovers_button(aimed, places) {
    result[aimed.at].face.close is some(button) and button.end == aimed.end - @style.padding
  }

  List.filled_by(@cells.size, at => @tab_box(at, places[tab_piece(at)], next, target))
}

fn Row.tab_box(self, at: Size, piece: Placement, next: Size?, target: Target?) -> TabBox {
  cell = @cells[at]
  var frame = Span { start: piece.frame.start, end: piece.frame.start + @widths[at] }

  // A target that's too wide for its place slides under what's before it, to show its button.
  if target is some(aimed) and aimed.at == at {
    end = aimed.end.clamp(piece.visible.end, piece.visible.start + @widths[at])
    frame = Span { start: end - @widths[at], end }
  }

  place = Placement { frame, visible: piece.visible }
  face = face_of(@style, cell.tab, place, keeps_close: at == @active or at == next)
  TabBox { id: cell.tab.id, place, face, is_folded: cell.is_folded }
}

fn Row.group_boxes(self, places: [Placement]) -> List<GroupBox> {
  proved require @is_placed_by(places)
  claim @are_groups_up_to(@cells.size, result, places)
  claim rules.labels_length(result) == labels_length(@cells)

  var boxes = List<GroupBox>()
  for at, cell in @cells {
    invariant @are_groups_up_to(at, boxes, places)
    invariant rules.labels_length(boxes) == labels_length(@cells[..at])
    invariant every box in boxes { at > 0 and box.extent.end <= places[2 * at - 1].visible.end }
    invariant if at > 0 and @cells[at - 1].tab.section is :group(id) {
      boxes.size > 0 and boxes[boxes.size - 1].id == id
    }

    :group(id) = cell.tab.section else continue
    end = places[tab_piece(at)].visible.end
    if boxes.last()?.id == id {
      boxes[boxes.size - 1].extent.end = end
    } else {
      label = places[label_piece(at)]
      boxes.push(GroupBox { id, label, extent: Span { start: label.visible.start, end } })
    }
  }

  boxes
}
