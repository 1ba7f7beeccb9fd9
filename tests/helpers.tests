import tabstrip { DragBox, Dragged, Group, Layout, Marker, Span, Strip, Style, Tab, TabId }

// The default style, but for an active tab that shrinks to twice the narrowest width.
pub const compact = Style { active_min_width: 72 }

pub const with_button = Style { new_tab_width: 32 }

// What a tab takes beside its title in these styles: its padding, an icon, a button and two gaps.
pub const beside_title = 2 * 8 + 16 + 16 + 2 * 6

// Tabs with titles of these widths. All of these helpers number their tabs from 1.
pub fn titled(titles: [Int]) -> List<Tab> {
  List.filled_by(titles.size, at => Tab { id: at + 1, title_width: titles[at] })
}

// Tabs that would like to be this wide.
pub fn with_widths(widths: [Int]) -> List<Tab> { titled(widths.map(width => width - beside_title)) }

// Equal tabs, of which the first few are pinned. By default each would like to be 160 wide.
pub fn numbered(count: Int, pinned: Int = 0, title_width: Int = 100) -> List<Tab> {
  var tabs = titled(List.filled(count, title_width))
  for edit tab in tabs[..pinned] { tab.section = :pinned }
  tabs
}

pub fn widths(layout: Layout) -> List<Int> { layout.tabs.map(box => box.width()) }

pub fn shown(layout: Layout) -> List<Int> { layout.tabs.map(box => box.place.visible.width()) }

pub fn places(layout: Layout) -> List<Span> { layout.tabs.map(box => box.place.visible) }

pub fn span(start: Int, end: Int) -> Span { Span { start, end } }

pub fn laid_out(tabs: [Tab], active: TabId?, width: Int, groups: [Group] = []) -> Layout {
  var strip = Strip.new(compact)
  strip.lay_out(tabs, groups, active, width)
}

// A caller, whose tabs are closed by clicking.
pub data Window { strip: Strip, tabs: List<Tab>, groups: List<Group>, active: TabId?, width: Int }

// Makes a window, and draws it once.
pub fn Window.new(
  tabs: [Tab],
  width: Int,
  active: TabId? = 1,
  style: Style = Style {},
  groups: [Group] = [],
) -> Window {
  var window = Window { strip: Strip.new(style), tabs, groups, active, width }
  _ = window.draw()
  window
}

pub fn Window.draw(edit self) -> Layout { @strip.lay_out(@tabs, @groups, @active, @width) }

// Closing the active tab activates the next one, or else the one before.
pub fn Window.close(edit self, id: TabId, pointer: Int) {
  @strip.hold_for_close(pointer)
  at = @tabs.find_where(tab => tab.id == id) else panic("no such tab")
  _ = @tabs.remove(at)
  if @active == id { @active = @tabs.get(min(at, @tabs.size - 1))?.id }
}

// Adds a tab at the end, which would like to be 160 wide.
pub fn Window.open(edit self, id: TabId) { @tabs.push(Tab { id, title_width: 100 }) }

// Clicks without moving for as long as there's a close button, and returns what was closed.
pub fn Window.click_away(edit self, pointer: Int) -> List<TabId> {
  var closed = List<TabId>()
  while @draw().hit(pointer) is some(:close(id)) {
    @close(id, pointer)
    closed.push(id)
  }

  closed
}

pub fn Window.scroll(edit self, distance: Int) -> Layout {
  @strip.scroll_by(distance)
  @draw()
}

// 60 tabs in a strip that's 600 wide, so that most of them are piled up.
pub fn crowded(active: TabId = 1, style: Style = Style {}) -> Window {
  Window.new(numbered(60), width: 600, active, style)
}

// Tab 1 is pinned at 0..36, and tab 2 is active at 36..136. Group 7 has its label at 136..186, and
// its tabs 3 and 4 at 186..286 and 286..386. Tab 5 is at 386..486.
pub fn row_a() -> Window {
  var window = Window.new(titled([40; 5]), width: 1000)
  window.active = 2
  window.tabs[0].section = :pinned
  window.group(7, from: 3, to: 4)
  window
}

// Puts the tabs with these ids, and those between, in a new group whose label is 50 wide.
pub fn Window.group(edit self, id: Int, from: TabId, to: TabId) {
  for edit tab in @tabs {
    if from <= tab.id <= to { tab.section = :group(id) }
  }

  @groups.push(Group { id, label_width: 34 })
  _ = @draw()
}

pub fn Window.pick_up(edit self, pointer: Int) -> Dragged? {
  _ = @draw()
  dragged = @strip.start_drag(pointer)
  _ = @draw()
  dragged
}

pub fn Window.drag_to(edit self, pointer: Int) -> DragBox {
  @strip.drag_to(pointer)
  @draw().drag else panic("nothing is being dragged")
}

// Takes the list that the drop gives, draws it, and returns its ids. That's none if nothing
// changed.
pub fn Window.drop(edit self) -> List<TabId>? {
  @tabs = try @strip.drop()
  @draw().tabs.map(box => box.id)
}

pub fn marker(x: Int, group: Int? = none) -> Marker { Marker { x, group } }
