// Lays out a strip of tabs that may not all fit. It shrinks them, and then piles up the excess at
// the two ends.

pub module

import ./aim { Aim }
import ./drag { Drag }
import ./drag_rules
import ./face
import ./hold { Hold }
import ./layout
import ./new_tab
import ./new_tab_rules
import ./row { Row }
import ./rules
import ./run { Run }
import ./span
import ./style
import ./tab
import ./view { View }

pub type Pixels = span.Pixels
pub type Style = style.Style
pub type TabId = tab.TabId
pub type Section = tab.Section
pub type Tab = tab.Tab
pub type GroupId = tab.GroupId
pub type Group = tab.Group
pub type Problem = tab.Problem
pub type Span = span.Span
pub type Side = span.Side
pub type Placement = span.Placement
pub type Face = face.Face
pub type TabBox = layout.TabBox
pub type GroupBox = layout.GroupBox
pub type Layout = layout.Layout
pub type Hit = layout.Hit
pub type Dragged = tab.Dragged
pub type DragBox = layout.DragBox
pub type Marker = layout.Marker

// Keep one of these for each strip on the screen. The tabs themselves stay with the caller.
pub type Strip {
  pub readonly style: Style,
  pub readonly last_layout: Layout = Layout { tabs: [], groups: [] },
  // Whether a run of closes is under way. It's only here for callers, who can't see `run`.
  pub readonly is_holding: Bool = false,
  run: Run? = none,
  view: View = View.new(),
  drag: Drag? = none,
}
  claim @is_holding == (@run is not none)
  claim if @view.is_anchored() { @run is not none }
  claim every pub method {
    if (old self).is_valid() { @is_valid() }
  }
  claim every pub method { @style == old @style }
  claim every pub method except [pointer_left] { @keeps_holding(old self) }
  claim every pub method except [hold_for_close] {
    if @is_holding { old @is_holding }
  }
  claim every pub method except [lay_out] {
    if @has_missed() { (old self).has_missed() }
  }
  claim every pub method except [lay_out, start_drag, drop, cancel_drag] {
    @dragged() == (old self).dragged() and @reordered() == (old self).reordered()
  }

// The widths that a run holds are those of the latest layout.
pub spec fn Strip.is_valid(self) -> Bool {
  @last_layout.has_distinct_ids()
    and rules.has_tab_widths(@last_layout, @style)
    and if @run is some(latest) {
      latest.hold.has_all_of(@last_layout) and latest.hold.has_only_tabs_of(@last_layout)
    }
}

pub spec fn Strip.keeps_holding(self, earlier: Strip) -> Bool {
  if earlier.is_valid() and earlier.is_holding {
    @is_holding and earlier.hold().agrees_with(@last_layout)
  }
}

internal spec fn Strip.held_width(self, id: TabId) -> Pixels? { @hold().width_of(id) }

internal spec fn Strip.aim(self) -> Aim? {
  if @run is some(latest) { latest.aim } else { none }
}

// The part of a strip of this width that the tabs have in the last layout.
internal spec fn Strip.tabs_room(self, width: Int) -> Int {
  new_tab_rules.tabs_room(@last_layout, width, @style, @aim()?.button)
}

internal spec fn Strip.pointer(self) -> Int? { @run?.pointer }

// Whether no scroll has moved the row since the latest close, and no drop has changed the list, as
// of the last layout.
internal spec fn Strip.is_anchored(self) -> Bool { @view.is_anchored() }

// Whether a layout has failed to bring the next button since the latest close.
internal spec fn Strip.has_missed(self) -> Bool { @run is some(latest) and latest.has_missed }

// The aim of the latest close, if that was on a button and the next one hasn't missed.
internal spec fn Strip.awaited(self) -> Aim? {
  aimed = try @aim()
  if aimed.is_on_a_button(try @pointer(), @style) and not @has_missed() { aimed } else { none }
}

internal spec fn Strip.has_pending_scroll_or_drop(self) -> Bool {
  @view.has_pending_scroll_or_drop()
}

internal spec fn Strip.dragged(self) -> Dragged? { @drag?.dragged }

// Whether any drag is still only a click at `x`.
internal spec fn Strip.is_only_pressed(self, x: Int) -> Bool {
  if @drag is some(current) { current.press == x }
}

// What a drop would return.
internal spec fn Strip.reordered(self) -> List<Tab>? { @drag?.reordered }

pub fn Strip.new(style: Style = Style {}) -> Strip {
  claim result.is_valid() and not result.is_holding and result.style == style

  Strip { style }
}

// Works out where everything goes. Call it again whenever anything changes.
pub fn Strip.lay_out(
  edit self,
  tabs: [Tab],
  groups: [Group],
  active: TabId?,
  width: Pixels,
) -> Layout fails Problem {
  // Only input that contradicts itself is refused, and that changes nothing.
  claim succeeds == tab.is_consistent(tabs, groups, active)
  claim if fails { identical(self, old self) }
  claim if succeeds { result == @last_layout }

  // These are SPEC.md's rules. Nothing is `held` outside a run.
  spec held = (old self).hold()
  claim if succeeds {
    rules.shows_active(result, tabs, active, width, @style, held)
  }

  claim if succeeds { rules.keeps_order(result, tabs, width) }
  claim if succeeds { rules.keeps_groups_together(result, tabs, width) }
  claim if succeeds { held.agrees_with(result) }

  // Each tab and label has a proper width, and shows only what it should.
  claim if succeeds { rules.keeps_width_limits(result, tabs, @style, held) }
  claim if succeeds and (old self).is_valid() { rules.has_tab_widths(result, @style) }
  claim if succeeds { rules.sizes_labels(result, groups, @style) }
  claim if succeeds { rules.keeps_faces_inside(result, tabs, @style) }
  claim if succeeds { rules.folds_collapsed(result, tabs, groups, active) }

  // The new-tab button comes after the row, unless it has to give way.
  spec old_aim = (old self).aim()
  claim if succeeds { new_tab_rules.covers_nothing(result) }
  claim if succeeds {
    new_tab_rules.shows_button(result, tabs, active, width, @style, held, old_aim?.button)
  }

  // Outside a run, the tabs get all that the button doesn't cover. Nothing that happened before can
  // waste any of it, or hide the active tab's close button.
  spec is_outside_a_run = (old self).is_valid() and not old @is_holding
  claim if succeeds and is_outside_a_run {
    @tabs_room(width) + (result.new_tab?.width() else 0) == width
  }

  claim if succeeds and is_outside_a_run { rules.wastes_no_room(result, @tabs_room(width)) }
  claim if succeeds and is_outside_a_run { rules.shows_active_button(result, tabs, active, @style) }
  claim if succeeds and is_outside_a_run {
    rules.shrinks_before_piling(result, tabs, active, @tabs_room(width), @style, held)
  }

  // A caller needs this to prove that its own active tab shows. It follows from `shows_active`, but
  // only by a lemma that callers can't import.
  spec pinned_room = tabs.count(each => each.section is :pinned) * old @style.pinned_width
  claim if succeeds and is_outside_a_run and pinned_room + @style.min_width <= width {
    every box in result.tabs {
      if box.id == active { box.place.is_whole() }
    }
  } by {
    rules.pinned_room_outside_a_run(tabs, @style, held)
  }

  // A run stays with its latest close, and leaves the pointer past the row only if nothing is
  // piled.
  claim @pointer() == (old self).pointer()
  claim if (old self).is_anchored() and not (old self).has_pending_scroll_or_drop() {
    @is_anchored() and not @has_pending_scroll_or_drop()
  }

  claim if succeeds
      and @pointer() is some(x)
      and new_tab_rules.is_past_a_short_row(result, x, width) {
    rules.shows_everything(result)
  }

  // After a click on a close button, the tabs that stay open stay in line for its place.
  claim if old_aim is none { @aim() is none }
  claim if succeeds and old_aim is some(aimed) {
    @aim() is some(kept)
      and kept.button == aimed.button
      and kept.candidates == rules.still_open(aimed.candidates, tabs)
  }

  // The next of them keeps its button, and no other button is in that place.
  claim if succeeds and old_aim is some(aimed) {
    rules.keeps_the_next_button(result, tabs, aimed.candidates, @style)
  }

  claim if succeeds and old_aim is some(aimed) {
    rules.offers_only_the_next(result, tabs, aimed.button, aimed.candidates, @style)
  }

  // The next button comes while the view is anchored, and misses only if there's no room for it.
  spec awaited = (old self).awaited()
  claim if succeeds and awaited is some(aimed) and @pointer() is some(x) and @is_anchored() {
    room = @tabs_room(width)
    rules.brings_the_next(result, tabs, active, room, aimed.button, x, aimed.candidates, @style)
  }

  claim if succeeds and awaited is some(aimed) and @pointer() is some(x) and @has_missed() {
    room = @tabs_room(width)
    rules.has_no_room_for_the_next(result, tabs, active, room, x, aimed.candidates, @style)
  }

  // A drag lasts as long as what it picked up, and shows its ghost and the drop that it would make.
  claim if succeeds {
    @dragged() == drag_rules.still_dragged((old self).dragged(), tabs)
      and result.drag?.dragged == @dragged()
  }

  claim if succeeds and result.drag is some(shown) { drag_rules.shows_ghost(result, shown, width) }
  claim if succeeds {
    drag_rules.shows_drop(result.tabs, result.drag, tabs, groups, @reordered())
  }

  clicked = @run?.aim?.button
  room = new_tab.room_for_tabs(@style, tabs, active, width, @hold(), clicked)
  sized = Row.new(@style, tabs, groups, active, room, @hold())
  @last_layout = @view.lay_out(sized, active, edit @run)
  @last_layout.new_tab = new_tab.place_after(@last_layout, @style, width, clicked)
  @last_layout.drag = @lay_out_drag(sized, tabs, groups, width)
  prove sized.is_drawn_by(@last_layout)
  proof new_tab_rules.from_room_to_strip(
    @last_layout, tabs, active, room, width, @style, held, clicked,
  )
  if edit @run is some(latest) { latest.remember(@last_layout, tabs) }
  @last_layout
}

const nothing_held = Hold.new()

fn Strip.hold(self) -> read Hold {
  if @run is some(latest) { latest.hold } else { nothing_held }
}

// Lays out any drag over `last_layout`, or cancels it if what it picked up has gone.
fn Strip.lay_out_drag(
  edit self,
  sized: Row,
  tabs: [Tab],
  groups: [Group],
  width: Pixels,
) -> DragBox? {
  proved require drag_rules.is_layout_of(@last_layout, tabs, groups)
  claim @dragged() == drag_rules.still_dragged((old self).dragged(), tabs)
  claim result?.dragged == @dragged()
  claim if result is some(shown) { drag_rules.shows_ghost(@last_layout, shown, width) }
  claim drag_rules.shows_drop(@last_layout.tabs, result, tabs, groups, @reordered())

  edit current = @drag else return none
  box = current.lay_out(@last_layout, tabs, groups, width, sized, @view.position)
  if box is none { @drag = none }
  box
}

// Call this when the pointer closes a tab, before the next `lay_out`. Every tab then keeps its
// width until `pointer_left`, whatever else changes. If the pointer is on a close button, the row
// slides so that the next tab's button takes its place. Otherwise it moves only if it would end
// short of the pointer with tabs piled at its start.
pub fn Strip.hold_for_close(edit self, pointer: Int) {
  claim @is_holding and @last_layout == old @last_layout
  claim @pointer() == pointer and @aim() == Aim.at(@last_layout, pointer) and not @has_missed()

  @run = Run.at(@last_layout, pointer)
  @is_holding = true
  @view.note_close()
}

// Ends a run of closes, so that the next `lay_out` sizes the tabs afresh. The view then follows a
// tab that became active during the run, unless there has been a scroll or a drop since.
pub fn Strip.pointer_left(edit self) {
  claim not @is_holding

  @run = none
  @is_holding = false
  @view.note_pointer_left()
}

// Moves the view toward the last tab, or toward the first if the distance is negative, as a mouse
// wheel would. The active tab stops at a pile and stays in view. During a run of closes, the row
// moves from wherever it has slid to. A scroll that can't move the row changes nothing.
pub fn Strip.scroll_by(edit self, distance: Int) {
  claim if distance == 0 { identical(self, old self) }

  @view.note_scroll(distance)
}

// Picks up the tab that the last layout shows under the pointer, or for a label its whole group.
// Returns none on a button or on empty strip. Either way, any earlier drag is canceled.
pub fn Strip.start_drag(edit self, pointer: Int) -> Dragged? {
  claim every id: Int {
    (result == :tab(id)) == (@last_layout.hit(pointer) == :tab(id))
      and (result == :group(id)) == (@last_layout.hit(pointer) == :label(id))
  }

  claim @dragged() == result and @reordered() is none

  @drag = Drag.at(@last_layout, pointer)
  @drag?.dragged
}

// Call this when the pointer moves during a drag, even outside the strip, and then `lay_out`.
// Until it has been more than half of `padding` from where it pressed, it's only a click, with no
// marker and no scrolling.
pub fn Strip.drag_to(edit self, pointer: Int) {
  if edit @drag is some(current) { current.move_to(pointer, @style) }
}

// Ends the drag, and returns the last layout's list, changed as its marker showed. Returns none if
// that changes nothing, because there was no marker or no drag. After a change, the next `lay_out`
// scrolls to what was dropped.
pub fn Strip.drop(edit self) -> List<Tab>? {
  claim result == (old self).reordered() and @dragged() is none

  ended = try @drag.take()
  if ended.reordered is not none { @view.note_drop(ended.dragged) }
  ended.reordered
}

pub fn Strip.cancel_drag(edit self) {
  claim @dragged() is none

  @drag = none
}
