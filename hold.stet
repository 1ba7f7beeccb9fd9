// The widths that are held during a run of closes.
import ./layout { Layout }
import ./span { Pixels }
import ./tab { TabId }

pub type Hold { widths: Map<TabId, Pixels> }

pub fn Hold.new() -> Hold { Hold { widths: Map() } }

pub fn Hold.width_of(self, id: TabId) -> Pixels? { try @widths.get(id) }

// Holds each tab that isn't held yet at the width that it has in this layout.
pub fn Hold.add(edit self, layout: Layout) {
  claim @extends(old self)
  claim if layout.has_distinct_ids() and (old self).agrees_with(layout) { @has_all_of(layout) }
  claim every id: TabId {
    if @width_of(id) is some(held) and (old self).width_of(id) != held {
      any box in layout.tabs { box.place.frame.end - box.place.frame.start == held }
    }
  }

  for box in layout.tabs {
    invariant if layout.has_distinct_ids() and (old self).agrees_with(layout) {
      @agrees_with(layout)
    }

    if not @widths.has(box.id) { @widths[box.id] = box.width() }
  }
}

pub spec fn Hold.is_empty(self) -> Bool { @widths.size == 0 }

// Whatever was held earlier is still held at the same width.
pub spec fn Hold.extends(self, earlier: Hold) -> Bool {
  every id, width in earlier.widths { @width_of(id) == width }
}

// Each tab in the layout that's held has its held width.
pub spec fn Hold.agrees_with(self, layout: Layout) -> Bool {
  every box in layout.tabs {
    if @width_of(box.id) is some(held) { box.place.frame.end - box.place.frame.start == held }
  }
}

pub spec fn Hold.has_all_of(self, layout: Layout) -> Bool {
  @agrees_with(layout) and every box in layout.tabs { @width_of(box.id) is not none }
}

pub spec fn Hold.has_only_tabs_of(self, layout: Layout) -> Bool {
  every id: TabId {
    if @width_of(id) is not none {
      any box in layout.tabs { box.id == id }
    }
  }
}
