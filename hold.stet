// The widths that are held during a run of closes.
import ./layout { Layout }
import ./span { Pixels }
import ./tab { TabId }

pub type Hold { widths: Map<TabId, Pixels> }

pub fn Hold.new() -> Hold { Hold { widths: Map() } }

pub fn Hold.width_of(self, id: TabId) -> Pixels? { try @widths.get(id) }

// Holds each tab that isn't held yet at the width that it has in this layout.
pub fn Hold.add(edit self, layout: Layout) {
  for box in layout.tabs {
    if not @widths.has(box.id) { @widths[box.id] = box.width() }
  }
}
