import tabstrip { Group, Layout, Span, Strip, Style, Tab, TabId }

// The default style, but for an active tab that shrinks to twice the narrowest width.
pub const compact = Style { active_min_width: 72 }

// Tabs with the ids 0, 1, 2 and so on. By default each would like to be 160 wide.
pub fn numbered(count: Int, pinned: Int = 0, title_width: Int = 100) -> List<Tab> {
  List.filled_by(count, id => {
    Tab { id, title_width, section: if id < pinned { :pinned } else { :ungrouped } }
  })
}

pub fn widths(layout: Layout) -> List<Int> { layout.tabs.map(box => box.width()) }

pub fn shown(layout: Layout) -> List<Int> { layout.tabs.map(box => box.place.visible.width()) }

pub fn span(start: Int, end: Int) -> Span { Span { start, end } }

pub fn laid_out(tabs: [Tab], active: TabId?, width: Int, groups: [Group] = []) -> Layout {
  var strip = Strip.new(compact)
  strip.lay_out(tabs, groups, active, width)
}

// A caller, whose tabs are closed by clicking.
pub data Window {
  strip: Strip = Strip.new(compact),
  tabs: List<Tab>,
  groups: List<Group> = [],
  active: TabId?,
  width: Int,
}

pub fn Window.draw(edit self) -> Layout { @strip.lay_out(@tabs, @groups, @active, @width) }

// Closing the active tab activates the next one, or else the one before.
pub fn Window.close(edit self, id: TabId, pointer: Int) {
  @strip.hold_for_close(pointer)
  at = @tabs.find_where(tab => tab.id == id) else panic("no such tab")
  _ = @tabs.remove(at)
  if @active == id { @active = @tabs.get(min(at, @tabs.size - 1))?.id }
}

// Clicks without moving for as long as there's a close button, and returns what was closed.
pub fn Window.click_away(edit self, pointer: Int) -> List<TabId> {
  var closed = List<TabId>()
  while @draw().hit(pointer) is some(:close(id)) {
    @close(id, pointer)
    closed.push(id)
  }

  closed
}

pub fn with_widths(widths: [Int]) -> List<Tab> {
  List.filled_by(widths.size, id => Tab { id, title_width: widths[id] - 60 })
}

// A window in the compact style that has been drawn once. Its tabs are numbered from 1.
pub fn Window.of_titles(titles: [Int], active: TabId?, width: Int) -> Window {
  tabs = List.filled_by(titles.size, at => Tab { id: at + 1, title_width: titles[at] })
  var window = Window { tabs, active, width }
  _ = window.draw()
  window
}

pub fn Window.scroll(edit self, distance: Int) -> Layout {
  @strip.scroll_by(distance)
  @draw()
}
