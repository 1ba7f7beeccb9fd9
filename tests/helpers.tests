import tabstrip { Group, Layout, Span, Strip, Tab, TabId }

// Tabs with the ids 0, 1, 2 and so on. By default each would like to be 160 wide.
pub fn numbered(count: Int, pinned: Int = 0, title_width: Int = 100) -> List<Tab> {
  List.filled_by(count, id => {
    Tab { id, title_width, section: if id < pinned { :pinned } else { :ungrouped } }
  })
}

pub fn widths(layout: Layout) -> List<Int> { layout.tabs.map(box => box.width()) }

pub fn shown(layout: Layout) -> List<Int> { layout.tabs.map(box => box.place.visible.width()) }

pub fn span(start: Int, end: Int) -> Span { Span { start, end } }

pub fn laid_out(tabs: [Tab], active: TabId?, width: Int, groups: [Group] = []) -> Layout {
  var strip = Strip.new()
  strip.lay_out(tabs, groups, active, width)
}
