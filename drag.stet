// Follows a drag, from picking something up to letting it go.
import ./drag_rules
import ./layout { DragBox, Layout, Marker }
import ./move { Block, Move }
import ./row { Position, Row }
import ./slot { Slot }
import ./span { Pixels, Placement, Side, Span }
import ./style { Style }
import ./tab as input { Dragged, Group, Section, Tab }

pub type Drag {
  pub readonly dragged: Dragged,
  pointer: Int,
  // Where the pointer pressed, until it has moved too far from there for this to be a click.
  pub readonly press: Int?,
  // How far the pointer was from the start of the tab or label, when it picked that up.
  grip: Pixels,
  // The last layout's list, changed as its marker showed. It's none if there was no marker.
  pub readonly reordered: List<Tab>? = none,
}
  claim @press is none or @reordered is none

// Returns none if the pointer is on a button or on empty strip.
pub fn Drag.at(drawn: Layout, pointer: Int) -> Drag? {
  dragged: Dragged = match try drawn.hit(pointer) {
    :tab(id) => :tab(id)
    :label(id) => :group(id)
    :close(_) | :new_tab => return none
  }

  place = drawn.place_of(dragged) else panic("it was hit")
  Drag { dragged, pointer, press: pointer, grip: pointer - place.frame.start }
}

pub fn Drag.move_to(edit self, pointer: Int, style: Style) {
  @pointer = pointer
  slack = style.padding / 2
  if @press is some(x) and not (x - slack <= pointer <= x + slack) { @press = none }
}

// `drawn` is the row's layout at this position. Returns none if what was picked up has gone.
pub fn Drag.lay_out(
  edit self,
  drawn: Layout,
  tabs: [Tab],
  groups: [Group],
  width: Pixels,
  row: Row,
  position: Position,
) -> DragBox? {
  proved require drag_rules.is_layout_of(drawn, tabs, groups)
  claim @dragged == old @dragged and result?.dragged == drag_rules.still_dragged(@dragged, tabs)
  claim if result is some(drag) { drag_rules.shows_ghost(drawn, drag, width) }
  claim if result is not none {
    drag_rules.shows_drop(drawn.tabs, result, tabs, groups, @reordered)
  }

  place = try drawn.place_of(@dragged)
  ghost = @ghost(place.frame.width(), width)

  // Selecting a tab can move the row under the pointer, and that mustn't turn a click into a drag.
  if @press is not none {
    return DragBox { dragged: @dragged, ghost, marker: none, scroll_toward: none }
  }

  marker = @plan_drop(drawn, tabs, groups)
  is_pinned = tabs.any(tab => @dragged.includes(tab) and tab.is_pinned())
  DragBox {
    dragged: @dragged,
    ghost,
    marker,
    scroll_toward: if is_pinned { none } else { @scroll_toward(drawn, row, position) },
  }
}

// Works out the list that a drop would give, and returns the marker that shows it.
fn Drag.plan_drop(edit self, drawn: Layout, tabs: [Tab], groups: [Group]) -> Marker? {
  proved require drag_rules.is_layout_of(drawn, tabs, groups) and @press is none
  claim (result is none) == (@reordered is none)
  claim if result is some(marker) and @reordered is some(after) {
    drag_rules.is_drop(after, tabs, groups, drawn.tabs, @dragged, marker)
  }

  block = Block.of(@dragged, tabs)
  slot = Slot.under(@pointer, @dragged, block.start, drawn, tabs, groups)
  section = if @dragged is :group(id) { Section.group(id) } else { slot.section }
  move = Move { block, to: slot.at, section }
  if not move.changes(tabs) {
    @reordered = none
    return none
  }

  @reordered = move.apply(tabs)
  Marker { x: slot.x, group: if slot.section is :group(id) { id } else { none } }
}

fn Drag.ghost(self, width: Pixels, strip_width: Pixels) -> Placement {
  // The pointer may be any Int, so it's brought inside before the grip is subtracted.
  start = @pointer.clamp(@grip, @grip + max(strip_width - width, 0)) - @grip
  Placement {
    frame: Span { start, end: start + width },
    visible: Span { start, end: min(start + width, strip_width) },
  }
}

fn Drag.scroll_toward(self, drawn: Layout, row: Row, position: Position) -> Side? {
  // The new-tab button is beyond the tabs' room, however short the row is.
  x = if drawn.new_tab is some(button) and button.has(@pointer) { row.lane.end } else { @pointer }
  reach = row.style.min_width
  if row.lane.start + reach <= x < row.lane.end - reach { return none }

  side = row.lane.nearer_side(x)
  step = if side is :start { -1 } else { 1 }
  if row.position_after_scroll(position, step) is none { none } else { side }
}
