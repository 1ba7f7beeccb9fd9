// One frame of a session, and its geometry. That's worked out from what a caller can see, and
// shares no code with the package, so that one slip can't change both.
import tabstrip { Dragged, Group, Layout, Placement, Span, Strip, Tab, TabId }

pub data Frame {
  // The strip as this frame left it. A check that tries further calls makes them on a copy.
  strip: Strip,
  tabs: List<Tab> = [],
  groups: List<Group> = [],
  active: TabId? = none,
  width: Int = 0,
  layout: Layout = Layout { tabs: [], groups: [] },
  // During a run, the widths that tabs had before this frame, and any button that was last clicked.
  held: Map<TabId, Int>? = none,
  clicked: Span? = none,
}

pub fn Frame.length(self) -> Int {
  labels_width(@layout) + @layout.tabs.sum(box => if box.is_folded { 0 } else { box.width() })
}

pub fn Frame.unpinned_length(self) -> Int { @length() - @pinned_width() }

pub fn Frame.unpinned_room(self) -> Int { max(@room() - @pinned_width(), 0) }

pub fn Frame.scroll_limit(self) -> Int { max(@length() - @room(), 0) }

pub fn Frame.position(self) -> Int? { @position_in(@layout) }

// How far the row is moved toward its start, going by a tab that's in neither pile.
pub fn Frame.position_in(self, layout: Layout) -> Int? {
  for at, box in layout.tabs {
    could_be_parked =
      at < @pinned_count() or box.id == @active or box.width() <= @strip.style.sliver_width
    if box.place.is_whole() and not could_be_parked { return @starts()[at] - box.place.frame.start }
  }

  none
}

// Where each tab would start in an endless strip.
pub fn Frame.starts(self) -> List<Int> {
  var starts = List<Int>(), edge = 0
  for at, box in @layout.tabs {
    section = @tabs[at].section
    if section is :group(id) and (at == 0 or @tabs[at - 1].section != section) {
      edge += @layout.groups.filter(group => group.id == id)[0].label.frame.width()
    }

    starts.push(edge)
    if not box.is_folded { edge += box.width() }
  }

  starts
}

pub fn Frame.is_held(self, id: TabId) -> Bool { @held is some(held) and held.has(id) }

pub fn Frame.pinned_count(self) -> Size { @tabs.count(tab => tab.section is :pinned) }

pub fn Frame.pinned_width(self) -> Int { @layout.tabs[..@pinned_count()].sum(box => box.width()) }

// The narrowest strip that can hold the active tab.
pub fn Frame.needed_by_active(self) -> Int? {
  at = try @tabs.find_where(tab => tab.id == @active)
  box = @layout.tabs[at]
  if at < @pinned_count() {
    box.width()
  } else {
    @pinned_width() + if @is_held(box.id) { box.width() } else { @strip.style.min_width }
  }
}

// The part of the strip that the new-tab button leaves for the tabs.
pub fn Frame.room(self) -> Int {
  room = @width - @strip.style.new_tab_width
  if @has_no_place_for_button() or @was_clicked(room, @width) { @width } else { room }
}

pub fn Frame.has_no_place_for_button(self) -> Bool {
  room = @width - @strip.style.new_tab_width
  room < 0 or (@needed_by_active() is some(needed) and room < needed <= @width)
}

// Whether any of these pixels was on the close button that was clicked.
pub fn Frame.was_clicked(self, start: Int, end: Int) -> Bool {
  button = @clicked else return false
  List.filled_by(end - start, n => start + n).any(x => button.has(x))
}

// Since the click, the strip may have narrowed or more tabs may have been pinned.
pub fn Frame.has_room(self, next: Size, button: Span) -> Bool {
  @pinned_width() <= button.start and button.end <= @room() and not @active_needs_room(next, button)
}

fn Frame.active_needs_room(self, next: Size, button: Span) -> Bool {
  active = @tabs.find_where(tab => tab.id == @active) else return false
  if active < @pinned_count() { return false }

  active_width = @layout.tabs[active].width()
  if active < next { return @pinned_width() + active_width > button.start }
  if active > next { return button.end + active_width > @room() }
  end = button.end + @strip.style.padding
  @pinned_width() + active_width > end or end > @room()
}

// What the next frame would be after only this scroll.
pub fn Frame.scrolled(self, distance: Int) -> Layout {
  var strip = copy @strip
  strip.scroll_by(distance)
  strip.lay_out(@tabs, @groups, @active, @width)
}

pub fn labels_width(layout: Layout) -> Int { layout.groups.sum(group => group.label.frame.width()) }

pub fn place_in(layout: Layout, dragged: Dragged) -> Placement? {
  match dragged {
    :tab(id) => layout.tab(id)?.place
    :group(id) => layout.groups.first_where(box => box.id == id)?.label
  }
}
