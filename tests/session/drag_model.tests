// A slow model of where a drop lands, with a branch for each of NOTES.md's rules for that.
import tabstrip { Dragged, GroupBox, Marker, Section, Span, Tab }
import ./frame { Frame }

pub data Outcome { tabs: List<Tab>, marker: Marker }

// What's dragged goes after the first `count` tabs of the old list.
data Landing { count: Int, x: Int, section: Section = :ungrouped }

pub fn is_dragged(tab: Tab, dragged: Dragged) -> Bool {
  dragged == :tab(tab.id) or (tab.section is :group(id) and dragged == :group(id))
}

// Returns none if the drop would change nothing.
pub fn outcome_of_drop(frame: Frame, dragged: Dragged, x: Int) -> Outcome? {
  moved = frame.tabs.filter(tab => is_dragged(tab, dragged))
  if frame.tab_at(x) is some(at) and is_dragged(frame.tabs[at], dragged) { return none }

  landing = if moved[0].is_pinned() {
    frame.land_pinned(x)
  } else {
    frame.land_unpinned(dragged, x)
  }

  tabs = frame.tabs[..landing.count].filter(tab => not is_dragged(tab, dragged))
    + moved.map(tab => if dragged is :tab(_) {
      Tab { ..tab, section: landing.section }
    } else {
      tab
    })
    + frame.tabs[landing.count..].filter(tab => not is_dragged(tab, dragged))
  if tabs == frame.tabs { return none }

  group: Int? = if landing.section is :group(id) { id } else { none }
  Outcome { tabs, marker: Marker { x: landing.x, group } }
}

fn Frame.land_pinned(self, x: Int) -> Landing {
  count = @tabs.count(tab => tab.is_pinned())
  end = @layout.tabs[count - 1].place.visible.end
  if x < 0 { return Landing { count: 0, x: 0, section: :pinned } }
  if x >= end { return Landing { count, x: end, section: :pinned } }
  @land_on_a_tab(x)
}

fn Frame.land_unpinned(self, dragged: Dragged, x: Int) -> Landing {
  pinned = @tabs.count(tab => tab.is_pinned())
  start = if @tabs[pinned].section is :group(_) {
    @layout.groups[0].extent.start
  } else {
    @layout.tabs[pinned].place.visible.start
  }

  end = @layout.tabs[@tabs.size - 1].place.visible.end
  if x < start { return Landing { count: pinned, x: start } }
  if x >= end { return Landing { count: @tabs.size, x: end } }

  box = @layout.groups.first_where(box => box.extent.has(x)) else return @land_on_a_tab(x)
  @land_on_a_group(box, dragged, x)
}

fn Frame.land_on_a_group(self, box: GroupBox, dragged: Dragged, x: Int) -> Landing {
  section = Section.group(box.id)
  first = @tabs.find_where(tab => tab.section == section) else panic("it has a tab")
  before = Landing { count: first, x: box.extent.start }
  after = Landing { count: first + @tabs.count(tab => tab.section == section), x: box.extent.end }
  label = box.label.visible

  if dragged is :group(_) {
    return if is_in_first_half(x, box.extent) { before } else { after }
  }

  if label.has(x) and is_in_first_half(x, label) { return before }
  if @groups.filter(group => group.id == box.id)[0].is_collapsed { return after }
  if label.has(x) { return Landing { count: first, x: label.end, section } }
  @land_on_a_tab(x)
}

fn Frame.land_on_a_tab(self, x: Int) -> Landing {
  at = @tab_at(x) else panic("the row has a gap")
  visible = @layout.tabs[at].place.visible
  if is_in_first_half(x, visible) {
    Landing { count: at, x: visible.start, section: @tabs[at].section }
  } else {
    Landing { count: at + 1, x: visible.end, section: @tabs[at].section }
  }
}

fn Frame.tab_at(self, x: Int) -> Size? { @layout.tabs.find_where(box => box.place.visible.has(x)) }

// Whether the span has no more pixels before this one than after it.
pub fn is_in_first_half(x: Int, span: Span) -> Bool { x - span.start <= span.end - 1 - x }
