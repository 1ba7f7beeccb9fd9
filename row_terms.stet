// The terms that row.stet's claims use. None of this is compiled.
part of row

// What holds of each of the row's layouts, however it's scrolled.
pub spec fn Row.is_drawn_by(self, drawn: Layout) -> Bool {
  drawn.tabs.size == @cells.size
    and drawn.is_in_order(@lane.end)
    and rules.keeps_groups_together(drawn, tabs_of(@cells), @lane.end)
    and rules.length(drawn) == length_of(@cells, @widths, @cells.size)
    and (every box in drawn.groups {
      any at, cell in @cells {
        cell.tab.section == :group(box.id)
          and starts_group(@cells, at)
          and rules.frame_width(box.label) == cell.label_width
      }
    })
    and every at, box in drawn.tabs { @has_box(at, box) }
}

spec fn Row.has_box(self, at: Int, box: TabBox) -> Bool {
  0 <= at < @cells.size
    and box.id == @cells[at].tab.id
    and rules.frame_width(box.place) == @widths[at]
    and box.is_nested()
    and (if at >= @pinned_count { box.place.visible.start >= @lane.start })
    and box.face.ends_with_button(box.place.frame, @style)
    and (if @cells[at].tab.section is :pinned { box.face.close is none })
    and box.is_folded == @cells[at].is_folded
    and (if box.is_folded { box.place.visible.start == box.place.visible.end })
    and if @is_active_and_fits(at) { box.place.visible == box.place.frame }
}

spec fn Row.is_active_and_fits(self, at: Int) -> Bool {
  at == @active
    and @widths[at] <= if at < @pinned_count { @lane.start } else { @lane.end - @lane.start }
}

spec fn Row.is_placed_by(self, places: [Placement]) -> Bool {
  places.size == 2 * @cells.size
    and pile.is_in_order(places)
    and (every piece in 2 * @pinned_count..places.size {
      places[piece].visible.start >= @lane.start
    })
    and (every place in places {
      max(place.frame.start, 0) <= place.visible.start
        and place.visible.end <= min(place.frame.end, @lane.end)
    })
    and every at, cell in @cells {
      place = places[2 * at + 1]
      rules.frame_width(places[2 * at]) == cell.label_width
        and rules.frame_width(place) == (if cell.is_folded { 0 } else { Int(@widths[at]) })
        and if @is_active_and_fits(at) { place.visible == place.frame }
    }
}

// Whether these are the boxes for the groups of the first `count` cells.
spec fn Row.are_groups_up_to(self, count: Int, boxes: [GroupBox], places: [Placement]) -> Bool {
  count <= @cells.size
    and places.size == 2 * @cells.size
    and layout.are_in_order(boxes, @lane.end)
    and (every at in 0..count {
      if @cells[at].tab.section is :group(id) {
        any box in boxes { box.id == id }
      }
    })
    and (every at in 0..count {
      if starts_group(@cells, at) {
        any box in boxes { box.label == places[2 * at] }
      }
    })
    and every box in boxes {
      (any at in 0..count {
        @cells[at].tab.section == :group(box.id)
          and starts_group(@cells, at)
          and box.label == places[2 * at]
      })
        and every at in 0..count {
          box.sets_apart(@cells[at].tab.section, places[2 * at + 1].visible)
        }
    }
}

pub spec fn Row.is_within_limits(self, scroll: Int) -> Bool {
  unpinned = @edge(2 * @cells.size) - @edge(2 * @pinned_count)
  0 <= scroll <= max(unpinned - (@lane.end - @lane.start), 0)
}

// Nothing is piled at the row's start, or it's long enough to pass `x` or reach the strip's end.
pub spec fn Row.needs_no_unpiling(self, scroll: Int, x: Int) -> Bool {
  end = @lane.start - scroll + @edge(2 * @cells.size) - @edge(2 * @pinned_count)
  scroll <= 0 or end > x or end >= @lane.end
}

// Where this piece would start in an endless strip.
spec fn Row.edge(self, piece: Int) -> Int {
  at = piece / 2
  length_of(@cells, @widths, at)
    + if piece == 2 * at + 1 and at < @cells.size { Int(@cells[at].label_width) } else { 0 }
}

pub spec fn Row.is_first_closable(self, at: Int, ids: [TabId]) -> Bool {
  @can_close(at) and any rank, id in ids {
    @cells[at].tab.id == id and every other, cell in @cells {
      if @can_close(other) {
        every better in 0..rank { ids[better] != cell.tab.id }
      }
    }
  }
}

pub spec fn Row.can_close(self, at: Int) -> Bool {
  @pinned_count <= at < @cells.size
    and not @cells[at].is_folded
    and @widths[at] - 2 * @style.padding >= @style.close_width
}

// Where this unpinned tab would end if there were no piles.
pub spec fn Row.scrolled_end(self, at: Int, scroll: Int) -> Int {
  @lane.start - scroll + @edge(2 * at + 2) - @edge(2 * @pinned_count)
}

// Whether this tab's close button could be where it's scrolled to.
pub spec fn Row.has_room_as_scrolled(self, at: Int, scroll: Int) -> Bool {
  @can_close(at) and @has_room_for(at, @scrolled_end(at, scroll) - @style.padding)
}

// Whether the close button of the tab at `at` could end at `end`.
pub spec fn Row.has_room_for(self, at: Int, end: Int) -> Bool {
  start = end - @style.close_width
  @lane.start <= start
    and end <= @lane.end
    and if @active is some(active) and active >= @pinned_count {
      if active < at {
        @lane.start + @widths[active] <= start
      } else if active > at {
        end + @widths[active] <= @lane.end
      } else {
        @lane.start + @widths[active] <= end + @style.padding <= @lane.end
      }
    }
}

spec fn Row.uncovers_button(self, at: Int, scroll: Int, places: [Placement]) -> Bool {
  if not @can_close(at) or places.size != 2 * @cells.size { return false }

  visible = places[2 * at + 1].visible
  tab_end = @scrolled_end(at, scroll)
  end = tab_end - @style.padding
  tab_end - @widths[at] <= visible.start <= end - @style.close_width
    and end <= visible.end <= tab_end
}

pub spec fn Row.active_id(self) -> TabId? { @cells[try @active].tab.id }

pub spec fn Row.tabs(self) -> [Tab] { tabs_of(@cells) }

spec fn tabs_of(cells: [Cell]) -> [Tab] { cells.map(cell => cell.tab) }

spec fn starts_group(cells: [Cell], at: Int) -> Bool {
  0 <= at < cells.size
    and cells[at].tab.section is :group(_)
    and (at == 0 or cells[at - 1].tab.section != cells[at].tab.section)
}

spec fn has_labels_only_before_groups(cells: [Cell]) -> Bool {
  every at, cell in cells { cell.label_width == 0 or starts_group(cells, at) }
}

spec fn labels_length(cells: [Cell]) -> Int { cells.sum(cell => Int(cell.label_width)) }

// The room that the first `count` cells take, side by side.
spec fn length_of(cells: [Cell], widths: [Pixels], count: Int) -> Int {
  claim result >= 0

  if not (0 < count <= min(cells.size, widths.size)) { return 0 }
  last = count - 1
  length_of(cells, widths, last)
    + cells[last].label_width
    + if cells[last].is_folded { 0 } else { Int(widths[last]) }
}
