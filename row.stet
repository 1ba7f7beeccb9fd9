// A row of tabs that has been checked and sized, and can be laid out at any scroll position. This
// file has what the parts share, which is the row's pieces and where they go.
part row_sizing, row_positions, row_boxes, row_terms, proofs/row

import ./face { face_of }
import ./hold { Hold }
import ./layout { GroupBox, Layout, TabBox }
import ./pile { Lane }
import ./rules
import ./shrink { Need }
import ./span { Pixels, Placement, Span }
import ./style { Style }
import ./tab as input { Dragged, Group, Problem, Tab, TabId }

// A tab, and the width of the label before it. That's 0 unless the tab is the first of a group.
data Cell { tab: Tab, label_width: Pixels = 0, is_folded: Bool = false }

pub type Row {
  pub readonly style: Style,
  cells: List<Cell>,
  widths: List<Pixels>,
  pinned_count: Size,
  active: Size?,
  // The part of the strip that the pinned tabs leave for the others.
  pub readonly lane: Span,
}
  claim @widths.size == @cells.size and @pinned_count <= @cells.size and @lane.start >= 0
  claim if @active is some(at) { at < @cells.size and not @cells[at].is_folded }
  claim input.has_distinct_ids(tabs_of(@cells)) and input.has_contiguous_groups(tabs_of(@cells))
  claim every at, cell in @cells { (cell.tab.section is :pinned) == (at < @pinned_count) }
  claim every width in @widths { width > 0 }
  claim has_labels_only_before_groups(@cells)
  claim @lane.start == min(length_of(@cells, @widths, @pinned_count), @lane.end)

// Returns the position of the first of these tabs that's in the row and can show a close button.
pub fn Row.first_closable(self, ids: [TabId]) -> Size? {
  claim every at: Int { (result == at) == @is_first_closable(at, ids) }

  var positions = Map<TabId, Size>()
  for at in @pinned_count..@cells.size {
    invariant every id, found in positions {
      found < at and @can_close(found) and @cells[found].tab.id == id
    }

    invariant every earlier in 0..at {
      if @can_close(earlier) { positions.get(@cells[earlier].tab.id) == earlier }
    }

    // A tab that's unpinned during a run keeps its pinned width, which may not hold a button.
    if not @cells[at].is_folded and @style.has_room_for_close(@widths[at]) {
      positions[@cells[at].tab.id] = at
    }
  }

  try positions.get(try ids.first_where(id => positions.has(id)))
}

// The stretch in which the labels and unpinned tabs show.
pub fn Row.extent(self, position: Position) -> Span {
  claim result.start >= @lane.start

  places = @place_pieces(position)
  end = places.last()?.visible.end else 0
  Span { start: places.get(label_piece(@pinned_count))?.visible.start else end, end }
}

// Where this tab would end if there were no piles.
fn Row.end_of(self, at: Size, scroll: Int) -> Int {
  @lane.start + @offset_of(tab_piece(at) + 1) - scroll
}

// The total width of the unpinned pieces before this one.
fn Row.offset_of(self, piece: Size) -> Int {
  claim if piece >= 2 * @pinned_count { result == @edge(piece) - @edge(2 * @pinned_count) }

  at = piece / 2
  var offset = 0
  for earlier in @pinned_count..at {
    invariant offset == @edge(2 * earlier) - @edge(2 * @pinned_count)

    offset += @cells[earlier].label_width + @room_taken(earlier)
  }

  if piece == tab_piece(at) { offset + @cells[at].label_width } else { offset }
}

fn Row.place_pieces(self, position: Position) -> List<Placement> {
  spec scroll = position.scroll
  spec length = length_of(@cells, @widths, @cells.size)
  claim @is_placed_by(result)
  claim if result.last() is some(last) { last.visible.end >= @lane.start }
  claim if result.get(2 * @pinned_count) is some(first) { first.visible.start >= @lane.start }
  claim if @is_within_limits(scroll) { pile.are_all_covered(result, 0, min(length, @lane.end)) }
  claim if @is_within_limits(scroll) and length <= @lane.end {
    every place in result { place.is_whole() }
  }

  claim every x: Int {
    if @needs_no_unpiling(scroll, x)
        and result.last() is some(last)
        and last.visible.end <= x < @lane.end {
      every place in result { place.is_whole() }
    }
  }

  claim every at: Int {
    if @pile_width(position) == 0 and @has_room_as_scrolled(at, scroll) {
      @uncovers_button(at, scroll, result)
    }
  }

  proof length_grows(@cells, @widths, @pinned_count, @cells.size)

  // The pinned tabs have a lane of their own, which never scrolls. It piles up only if they
  // overflow the whole strip.
  pinned = @arrange(0, @pinned_count, Span { start: 0, end: @lane.start }, 0, @style.pile_width)
  pinned + @arrange(@pinned_count, @cells.size, @lane, position.scroll, @pile_width(position))
}

fn Row.pile_width(self, position: Position) -> Pixels {
  if position.has_slivers { @style.pile_width } else { 0 }
}

// Each cell is two pieces to the lane, its label and then its tab, and either may have no width.
fn label_piece(at: Int) -> Int { 2 * at }

fn tab_piece(at: Int) -> Int { 2 * at + 1 }

fn Row.piece_width(self, piece: Size) -> Pixels {
  at = piece / 2
  if piece == label_piece(at) { @cells[at].label_width } else { @room_taken(at) }
}

fn Row.room_taken(self, at: Size) -> Pixels {
  if @cells[at].is_folded { 0 } else { @widths[at] }
}

fn Row.arrange(
  self,
  from: Size,
  to: Size,
  span: Span,
  scroll: Int,
  pile_width: Pixels,
) -> List<Placement> {
  proved require from <= to <= @cells.size

  pieces = List.filled_by(2 * (to - from), piece => @piece_width(label_piece(from) + piece))
  proof edge_by_pieces(self, pieces, 2 * from, pieces.size)
  prove every count in 0..=pieces.size {
    pieces[..count].sum() == @edge(2 * from + count) - @edge(2 * from)
  }

  pile.arrange(pieces, Lane {
    span,
    active: if @active is some(at) and from <= at < to { tab_piece(at - from) } else { none },
    scroll,
    pile_width,
    sliver_width: @style.sliver_width,
    passage: if from < @pinned_count { 0 } else { @style.min_width },
  })
}
