// The widths that are held during a run of closes.
import ./layout { Layout }
import ./span { Pixels }
import ./tab { TabId }

type TabWidth = Pixels where it > 0

pub type Hold { widths: Map<TabId, TabWidth> }

pub fn Hold.new() -> Hold { Hold { widths: Map() } }

pub fn Hold.width_of(self, id: TabId) -> Pixels? { try @widths.get(id) }

// Holds each tab in this layout at the width that it has there.
pub fn Hold.of(layout: Layout) -> Hold {
  claim if layout.has_distinct_ids() { result.has_all_of(layout) }
  claim result.has_only_tabs_of(layout)

  var widths = Map<TabId, TabWidth>()
  for box in layout.tabs { widths[box.id] = box.width() }
  Hold { widths }
}

pub spec fn Hold.is_empty(self) -> Bool { @widths.size == 0 }

// Each tab in the layout that's held has its held width.
pub spec fn Hold.agrees_with(self, layout: Layout) -> Bool {
  every box in layout.tabs {
    if @width_of(box.id) is some(held) { box.place.frame.end - box.place.frame.start == held }
  }
}

pub spec fn Hold.has_all_of(self, layout: Layout) -> Bool {
  @agrees_with(layout) and every box in layout.tabs { @width_of(box.id) is not none }
}

pub spec fn Hold.has_only_tabs_of(self, layout: Layout) -> Bool {
  every id: TabId {
    if @width_of(id) is not none {
      any box in layout.tabs { box.id == id }
    }
  }
}
