// Lemmas for row.stet. Most show that a length comes out the same, however it's added up.
part of row

proof fn length_by_boxes(cells: [Cell], widths: [Pixels], boxes: [TabBox], count: Int) {
  require 0 <= count <= cells.size, widths.size == cells.size, boxes.size == cells.size
  require every at, box in boxes {
    box.is_folded == cells[at].is_folded and rules.frame_width(box.place) == widths[at]
  }

  claim length_of(cells, widths, count)
    == labels_length(cells[..count]) + rules.tabs_length(boxes[..count])

  if count > 0 { length_by_boxes(cells, widths, boxes, count - 1) }
}

proof fn pinned_room_is_part_of_the_length(
  cells: [Cell],
  widths: [Pixels],
  tabs: [Tab],
  style: Style,
  hold: Hold,
  pinned_count: Size,
  count: Int,
) {
  require 0 <= count <= cells.size, widths.size == cells.size, tabs.size == cells.size
  require every at, tab in tabs {
    (tab.section is :pinned) == (at < pinned_count)
      and if at < pinned_count {
        cells[at].label_width == 0
          and not cells[at].is_folded
          and widths[at] == rules.narrowest(tab, style, hold)
      }
  }

  spec pinned = length_of(cells, widths, min(count, pinned_count))
  claim rules.pinned_room(tabs[..count], style, hold) == pinned
  claim pinned <= length_of(cells, widths, count)
  claim every at in pinned_count..count {
    cells[at].is_folded or pinned + widths[at] <= length_of(cells, widths, count)
  }

  if count > 0 {
    pinned_room_is_part_of_the_length(cells, widths, tabs, style, hold, pinned_count, count - 1)
  }
}

proof fn length_grows(cells: [Cell], widths: [Pixels], fewer: Int, count: Int) {
  require 0 <= fewer <= count <= cells.size, widths.size == cells.size
  claim length_of(cells, widths, fewer) <= length_of(cells, widths, count)

  if count > fewer { length_grows(cells, widths, fewer, count - 1) }
}

proof fn edge_by_pieces(row: Row, pieces: [Pixels], first: Int, count: Int) {
  require 0 <= count <= pieces.size, 0 <= first, first + pieces.size <= 2 * row.cells.size
  require every at, width in pieces { width == row.edge(first + at + 1) - row.edge(first + at) }
  claim pieces[..count].sum() == row.edge(first + count) - row.edge(first)

  if count > 0 { edge_by_pieces(row, pieces, first, count - 1) }
}

proof fn shows_what_is_covered(drawn: Layout, places: [Placement]) {
  require places.size == 2 * drawn.tabs.size
  require every at, box in drawn.tabs {
    label = places[2 * at]
    box.place.visible == places[2 * at + 1].visible
      and (label.visible.start == label.visible.end
        or any group in drawn.groups { group.label == label })
  }

  claim every x: Int {
    if pile.is_covered(places, x) { rules.shows_something(drawn, x) }
  }
}

pub proof fn next_is_the_first_closable(row: Row, drawn: Layout, ids: [TabId]) {
  require row.is_drawn_by(drawn)
  claim every at: Int {
    rules.is_next(drawn, row.tabs(), at, ids, row.style) == row.is_first_closable(at, ids)
  }
}

pub proof fn room_in_a_layout_is_room_in_the_row(row: Row, drawn: Layout) {
  require row.is_drawn_by(drawn)
  claim every at: Int, button: Span {
    if button.start == button.end - row.style.close_width
        and rules.has_room_for_button(
          drawn,
          row.tabs(),
          row.active_id(),
          row.lane.end,
          at,
          button,
          row.style,
        ) {
      row.has_room_for(at, button.end)
    }
  }

  length_by_boxes(row.cells, row.widths, drawn.tabs, row.pinned_count)
}
