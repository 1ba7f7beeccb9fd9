// Makes the boxes that the caller draws, for a row at one scroll position.
part of row

// The next tab to close, which keeps its button however narrow it is. One that `is_tucked` ends as
// near as it can to where it's scrolled to, even if that puts its start under what's before it.
pub data NextTab { at: Size, is_tucked: Bool }

pub fn Row.layout(self, position: Position, next: NextTab? = none) -> Layout {
  claim @is_drawn_by(result)
  claim rules.shows_active_button(result, @tabs(), @active_id(), @style)
  claim if @is_within_limits(position.scroll) { rules.wastes_no_room(result, @lane.end) }
  claim every x: Int {
    if @needs_no_unpiling(position.scroll, x) and rules.is_past_the_row(result, x, @lane.end) {
      rules.shows_everything(result)
    }
  }

  claim if result.tabs.last() is some(last) { last.place.visible.end == @extent(position).end }

  claim if next?.at is some(at) and @can_close(at) { rules.keeps_button(result.tabs[at], @style) }
  claim if next is some(NextTab { at, is_tucked: true })
      and @pile_width(position) == 0
      and @has_room_as_scrolled(at, position.scroll) {
    result.tabs[at].face.close is some(button)
      and button.end == @scrolled_end(at, position.scroll) - @style.padding
  }

  places = @place_pieces(position)
  tabs = @tab_boxes(places, position.scroll, next)
  proof length_by_boxes(@cells, @widths, tabs, @cells.size)
  drawn = Layout { tabs, groups: @group_boxes(places) }
  proof shows_what_is_covered(drawn, places)
  drawn
}

fn Row.tab_boxes(self, places: [Placement], scroll: Int, next: NextTab?) -> List<TabBox> {
  proved require @is_placed_by(places)
  claim result.size == @cells.size
  claim every at, box in result {
    box.place.visible == places[2 * at + 1].visible and @has_box(at, box)
  }

  claim every at, box in result {
    if places[2 * at + 1].is_whole() and not box.is_folded { box.place.is_whole() }
  }

  claim if next?.at is some(at) and @can_close(at) { rules.keeps_button(result[at], @style) }
  claim if next is some(NextTab { at, is_tucked: true }) and @uncovers_button(at, scroll, places) {
    result[at].face.close is some(button)
      and button.end == @scrolled_end(at, scroll) - @style.padding
  }

  List.filled_by(@cells.size, at => @tab_box(at, places[tab_piece(at)], scroll, next))
}

fn Row.tab_box(self, at: Size, piece: Placement, scroll: Int, next: NextTab?) -> TabBox {
  cell = @cells[at]
  var frame = Span { start: piece.frame.start, end: piece.frame.start + @widths[at] }
  if next is some(tab) and tab.at == at and tab.is_tucked {
    end = @end_of(at, scroll).clamp(piece.visible.end, piece.visible.start + @widths[at])
    frame = Span { start: end - @widths[at], end }
  }

  place = Placement { frame, visible: piece.visible }
  face = face_of(@style, cell.tab, place, keeps_close: at == @active or at == next?.at)
  TabBox { id: cell.tab.id, place, face, is_folded: cell.is_folded }
}

fn Row.group_boxes(self, places: [Placement]) -> List<GroupBox> {
  proved require @is_placed_by(places)
  claim @are_groups_up_to(@cells.size, result, places)
  claim rules.labels_length(result) == labels_length(@cells)

  var boxes = List<GroupBox>()
  for at, cell in @cells {
    invariant @are_groups_up_to(at, boxes, places)
    invariant rules.labels_length(boxes) == labels_length(@cells[..at])
    invariant every box in boxes { at > 0 and box.extent.end <= places[2 * at - 1].visible.end }
    invariant if at > 0 and @cells[at - 1].tab.section is :group(id) {
      boxes.size > 0 and boxes[boxes.size - 1].id == id
    }

    :group(id) = cell.tab.section else continue
    end = places[tab_piece(at)].visible.end
    if boxes.last()?.id == id {
      boxes[boxes.size - 1].extent.end = end
    } else {
      label = places[label_piece(at)]
      boxes.push(GroupBox { id, label, extent: Span { start: label.visible.start, end } })
    }
  }

  boxes
}
