// Lemmas that the row's length comes out the same, however it's added up. Each is about the first
// `count` cells.
part of row

proof fn length_by_shares(cells: [Cell], widths: [Pixels], shares: [Pixels], count: Int) {
  require 0 <= count <= cells.size, widths.size == cells.size, shares.size == cells.size
  require every at, cell in cells {
    shares[at] == if cell.is_folded { 0 } else { widths[at] }
  }

  claim length_of(cells, widths, count) == labels_length(cells[..count]) + shares[..count].sum()

  if count > 0 { length_by_shares(cells, widths, shares, count - 1) }
}

proof fn length_by_boxes(cells: [Cell], widths: [Pixels], boxes: [TabBox], count: Int) {
  require 0 <= count <= cells.size, widths.size == cells.size, boxes.size == cells.size
  require every at, box in boxes {
    box.is_folded == cells[at].is_folded and rules.frame_width(box.place) == widths[at]
  }

  claim length_of(cells, widths, count)
    == labels_length(cells[..count]) + rules.tabs_length(boxes[..count])

  if count > 0 { length_by_boxes(cells, widths, boxes, count - 1) }
}

proof fn pinned_room_is_part_of_the_length(
  cells: [Cell],
  widths: [Pixels],
  tabs: [Tab],
  style: Style,
  hold: Hold,
  pinned_count: Size,
  count: Int,
) {
  require 0 <= count <= cells.size, widths.size == cells.size, tabs.size == cells.size
  require every at, tab in tabs {
    (tab.section is :pinned) == (at < pinned_count)
      and if at < pinned_count {
        cells[at].label_width == 0
          and not cells[at].is_folded
          and widths[at] == rules.narrowest(tab, style, hold)
      }
  }

  spec pinned = length_of(cells, widths, min(count, pinned_count))
  claim rules.pinned_room(tabs[..count], style, hold) == pinned
  claim pinned <= length_of(cells, widths, count)
  claim every at in pinned_count..count {
    cells[at].is_folded or pinned + widths[at] <= length_of(cells, widths, count)
  }

  if count > 0 {
    pinned_room_is_part_of_the_length(cells, widths, tabs, style, hold, pinned_count, count - 1)
  }
}
