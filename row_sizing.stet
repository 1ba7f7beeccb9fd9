// Checks the caller's tabs, and gives each a width.
part of row

pub fn Row.new(
  style: Style,
  tabs: [Tab],
  groups: [Group],
  active_id: TabId?,
  width: Pixels,
  hold: Hold,
) -> Row fails Problem {
  claim succeeds == input.is_consistent(tabs, groups, active_id)
  claim if succeeds {
    result.tabs() == tabs
      and result.active_id() == active_id
      and result.style == style
      and result.lane.end == width
  }

  claim if succeeds {
    every drawn: Layout {
      if result.is_drawn_by(drawn) {
        rules.keeps_order(drawn, tabs, width)
          and rules.keeps_groups_together(drawn, tabs, width)
          and rules.keeps_faces_inside(drawn, tabs, style)
          and rules.folds_collapsed(drawn, tabs, groups, active_id)
          and rules.sizes_labels(drawn, groups, style)
          and rules.keeps_width_limits(drawn, tabs, style, hold)
          and hold.agrees_with(drawn)
          and rules.shows_active(drawn, tabs, active_id, width, style, hold)
          and rules.leaves_room_for_pinned(drawn, tabs, width, style, hold)
      }
    }
  }

  claim if succeeds and hold.is_empty() {
    every drawn: Layout {
      if result.is_drawn_by(drawn) {
        rules.shrinks_before_piling(drawn, tabs, active_id, width, style, hold)
      }
    }
  }

  input.check_ids(tabs)
  input.check_contiguous(tabs)
  pinned_count = input.count_pinned(tabs)
  active: Size? = if active_id is some(id) { input.position_of(tabs, id) } else { none }
  cells = cells_of(style, tabs, groups, active_id)
  prove tabs_of(cells) == tabs

  lane = Span { start: min(pinned_room(style, tabs, hold), width), end: width }
  needs = tabs.map(tab => need_of(style, tab, tab.id == active_id, lane.width(), hold))
  widths = fit(cells, needs, width)
  proof pinned_room_is_part_of_the_length(cells, widths, tabs, style, hold, pinned_count, tabs.size)
  Row { style, widths, cells, pinned_count, active, lane }
}

fn cells_of(style: Style, tabs: [Tab], groups: [Group], active: TabId?) -> List<Cell>
    fails Problem {
  claim succeeds == (input.has_distinct_group_ids(groups) and input.has_known_groups(tabs, groups))
  claim if succeeds {
    result.size == tabs.size and every at, cell in result {
      cell.tab == tabs[at] and cell.is_folded == rules.is_folded(tabs[at], groups, active)
    }
  }

  claim if succeeds { has_labels_only_before_groups(result) }
  claim if succeeds {
    every at, cell in result {
      every group in groups {
        if cell.tab.section == :group(group.id) and starts_group(result, at) {
          cell.label_width == rules.label_width(group, style)
        }
      }
    }
  }

  groups_by_id = input.index_groups(groups)
  var cells = List<Cell>()
  for at, tab in tabs {
    var cell = Cell { tab }
    if tab.section is :group(id) {
      group = groups_by_id.get(id) else fail :unknown_group(id)
      if input.starts_section(tabs, at) {
        cell.label_width = style.padded_label_width(group.label_width)
      }

      cell.is_folded = group.is_collapsed and tab.id != active
    }

    cells.push(cell)
  }

  cells
}

pub fn pinned_room(style: Style, tabs: [Tab], hold: Hold) -> Int {
  claim result == rules.pinned_room(tabs, style, hold)
  claim every tab in tabs {
    if tab.is_pinned() { rules.narrowest(tab, style, hold) <= result }
  }

  tabs.sum(tab => if tab.is_pinned() {
    Int(hold.width_of(tab.id) else style.pinned_width)
  } else {
    0
  })
}

fn need_of(style: Style, tab: Tab, is_active: Bool, room: Int, hold: Hold) -> Need {
  if hold.width_of(tab.id) is some(held) { return Need { least: held, most: held } }
  if tab.is_pinned() {
    return Need { least: style.pinned_width, most: style.pinned_width }
  }

  most = min(style.natural_width(tab.title_width, tab.has_icon), max(room, style.min_width))
  least = if is_active {
    // It leaves room to scroll the others through.
    min(style.active_min_width, room - style.min_width).clamp(style.min_width, most)
  } else {
    style.min_width
  }

  Need { least, most }
}

// A folded tab takes no room, but is given the width of the tabs that show.
fn fit(cells: [Cell], needs: [Need], width: Pixels) -> List<Pixels> {
  require needs.size == cells.size
  claim result.size == needs.size
  claim every at, need in needs { need.least <= result[at] <= need.most }
  claim every at, need in needs {
    if not cells[at].is_folded {
      (if length_of(cells, result, cells.size) > width { result[at] == need.least })
        and if length_of(cells, result, cells.size) < width { result[at] == need.most }
    }
  }

  showing = List.filled_by(cells.size, at => if cells[at].is_folded {
    Need { least: 0, most: 0 }
  } else {
    needs[at]
  })

  shares = shrink.share(showing, width - cells.sum(cell => Int(cell.label_width)))
  List.filled_by(cells.size, at => if cells[at].is_folded {
    needs[at].at(shares.level)
  } else {
    shares.widths[at]
  })
}
