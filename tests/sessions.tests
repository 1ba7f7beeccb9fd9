// Plays random sessions in random styles, and checks every rule in NOTES.md on each frame. The
// checks use only what a caller can see.
import random
import tabstrip { Dragged, Group, Section, Side, Span, Strip, Style, Tab, TabBox, TabId }
import ./session/drag_model { is_dragged, is_in_first_half, outcome_of_drop }
import ./session/frame { Frame, place_in }
import ./session/layout_checks { check_layout, check_neighbors, check_reach }
import ./session/new_tab_checks { check_new_tab }

data Session {
  rng: random.Rng,
  strip: Strip,
  tabs: List<Tab> = [],
  groups: List<Group>,
  active: TabId? = none,
  drawn_active: TabId? = none,
  // Whether a tab has become active, with no scroll, drop or new run since.
  is_owed_a_follow: Bool = false,
  width: Int = 0,
  next_id: Int = 0,
  // The last one that was drawn.
  frame: Frame,
  // The widths that the open tabs have had since a run of closes began.
  held: Map<TabId, Int>? = none,
  // The latest close, if it was on a button and the pointer hasn't left since.
  click: Click? = none,
  // Where the latest close was, if the strip hasn't been scrolled or left, and no button is coming
  // there. Either the close wasn't on one, or the next has missed.
  still_for: Int? = none,
  drawn_position: Int? = none,
  drawn_unpinned_length: Int = 0,
  drawn_unpinned_room: Int = 0,
  // What the wheel has asked for since the last frame.
  distance: Int = 0,
  drag: Drag? = none,
  // What a drop has moved since the last frame.
  dropped: Dragged? = none,
}

data Drag {
  dragged: Dragged,
  pointer: Int,
  grip: Int,
  // Everywhere that the pointer has been, starting where it pressed.
  path: List<Int>,
  // The list that the model says a drop would give, as of the last frame.
  reordered: List<Tab>? = none,
}

// `ids` are the tabs that were drawn at the time, and `at` is the one that was clicked. Those in
// `closed` have been missing from a frame since.
data Click {
  pointer: Int,
  button: Span,
  ids: List<TabId>,
  at: Size,
  closed: Set<TabId> = Set(),
  is_scrolled: Bool = false,
  has_missed: Bool = false,
}

test "the rules hold throughout a session" (seed: u32) {
  var session = Session.new(seed)
  session.play(most_tabs: 24, steps: 60, mix: :no_drags)
}

test "the rules hold while tabs are dragged, and each drop lands as the model says" (seed: u32) {
  var session = Session.new(seed)
  session.play(most_tabs: 24, steps: 80, mix: :mostly_drags)
}

test "the rules hold with a new-tab button, in the room that it leaves" (seed: u32) {
  var session = Session.new(seed, has_button: true)
  session.play(most_tabs: 11, steps: 80, mix: :some_drags)
}

test "the rules hold in the gap that's left by closing tabs from the end" (seed: u32) {
  var session = Session.new(seed, has_button: each(false, true))
  for _ in 0..12 { session.open() }
  session.width = 100 + session.rng.below(100)
  session.draw()
  for _ in 0..=session.rng.below(6) {
    at = session.frame.layout.tabs.find_last_where(box => box.face.close is not none) else break
    session.close(at, session.frame.layout.tabs[at].face.close?.start else panic("found above"))
    session.draw()
  }

  for _ in 0..12 {
    match session.rng.below(5) {
      0 => session.open()
      1 => session.width -= session.rng.below(session.width / 4 + 1)
      2 => session.scroll_by(session.rng.below(9) - 2)
      else => session.act()
    }

    if session.rng.below(5) > 0 { session.draw() }
  }
}

test "middle clicks in one place run out of tabs only when none is piled up" (seed: u32) {
  var session = Session.new(seed, has_button: each(false, true))
  for _ in 0..40 { session.open() }
  session.resize()
  session.draw()
  pointer = session.rng.below(session.width + 1)
  while session.frame.layout.hit(pointer) is some(hit) and hit is :tab(_) | :close(_) {
    session.middle_click(pointer)
    session.draw()
  }

  end = session.frame.layout.tabs.last()?.place.visible.end else return
  if end <= pointer < session.width and end < session.frame.room() {
    expect session.frame.layout.tabs.all(box => box.is_folded or box.place.is_whole())
  }
}

test "outside a run, scrolling can show each tab if their room is more than the narrowest" (
  seed: u32,
) {
  var session = Session.new(seed, has_button: each(false, true))
  for _ in 0..session.rng.below(25) { session.open() }
  for _ in 0..10 {
    session.act()
    session.draw()
  }

  session.leave()
  session.draw()
  session.width =
    session.frame.pinned_width() + session.strip.style.new_tab_width + session.rng.below(45)
  session.draw()
  check_reach(session.frame)
}

fn Session.new(seed: u32, has_button: Bool = false) -> Session {
  var rng = random.new(seed)
  padding = rng.below(3)
  close_width = 1 + rng.below(3)
  min_width = 2 * padding + close_width + rng.below(5)
  style = Style {
    pinned_width: 1 + rng.below(8),
    min_width,
    max_width: min_width + rng.below(25),
    active_min_width: rng.below(20),
    pile_width: rng.below(10),
    sliver_width: rng.below(4),
    padding,
    gap: rng.below(3),
    icon_width: rng.below(4),
    close_width,
    min_title_width: rng.below(6),
    new_tab_width: if has_button { 1 + rng.below(15) } else { 0 },
  }

  var groups = List<Group>()
  for id in 0..3 { groups.push(Group { id, label_width: rng.below(12) }) }
  strip = Strip.new(style)
  Session { rng, strip, groups, frame: Frame { strip } }
}

type Mix = no_drags | some_drags | mostly_drags

fn Session.play(edit self, most_tabs: Int, steps: Int, mix: Mix) {
  for _ in 0..@rng.below(most_tabs + 1) { @open() }
  @resize()
  @draw()
  for _ in 0..steps {
    is_drag_step = match mix {
      :no_drags => false
      :some_drags => @rng.below(3) == 0
      :mostly_drags => @rng.below(3) > 0
    }

    if is_drag_step { @act_on_drag() } else { @act() }

    // Several things may happen between two frames.
    if @rng.below(5) > 0 { @draw() }
  }
}

fn Session.act(edit self) {
  match @rng.below(18) {
    0 | 1 => @open()
    2 => @resize()
    3 => @active = @tabs.get(@rng.below(@tabs.size + 1))?.id
    4 => @scroll_by(if @rng.below(3) == 0 { 0 } else { @rng.below(101) - 50 })
    5 => @groups[@rng.below(3)].is_collapsed = @rng.below(3) > 0
    6 => if edit @tabs.get(@rng.below(@tabs.size + 1)) is some(tab) {
      tab.title_width = @rng.below(25)
    }
    7 => if edit @tabs.first_where(tab => tab.section is not :pinned) is some(tab) {
      tab.section = :pinned
    }
    8 | 9 => @leave()
    10 => @middle_click(@rng.below(@width + 1))
    11 => if edit @tabs.last_where(tab => tab.section is :pinned) is some(tab) {
      tab.section = :ungrouped
    }
    12 => @swap_two()
    13 => @pass_a_bad_list()
    else => @click_a_button()
  }
}

fn Session.scroll_by(edit self, distance: Int) {
  @strip.scroll_by(distance)
  @distance += distance
  if distance != 0 and edit @click is some(click) { click.is_scrolled = true }
  if distance != 0 { @still_for = none }
}

fn Session.leave(edit self) {
  @strip.pointer_left()
  @held = none
  @click = none
  @still_for = none
}

fn Session.resize(edit self) {
  @width = @rng.below(if @rng.below(3) == 0 { 30 } else { 250 })
}

// A new tab joins its neighbor, or starts a section where that splits nothing.
fn Session.open(edit self) {
  at = @rng.below(@tabs.size + 1)
  before = if at == 0 { Section.pinned } else { @tabs[at - 1].section }
  after = @tabs.get(at)?.section
  var choices: List<Section> = [before]
  if before != after or before is :ungrouped {
    choices.push(:ungrouped)
    unused = @groups.filter(group => not @tabs.any(tab => tab.section == :group(group.id)))
    if unused.first() is some(group) { choices.push(:group(group.id)) }
  }

  section = if after == Section.pinned { Section.pinned } else { choices[@rng.below(choices.size)] }
  id = @free_id()
  @tabs.insert(at, Tab { id, title_width: @rng.below(25), section, has_icon: @rng.below(4) > 0 })

  if @rng.below(2) == 0 { @active = id }
}

// Half of the time it's one that a closed tab had, if there is one that's no longer drawn.
fn Session.free_id(edit self) -> TabId {
  used_before = List.filled_by(@next_id, id => id)
  free =
    used_before.filter(id => @frame.layout.tab(id) is none and not @tabs.any(tab => tab.id == id))
  if @rng.below(2) == 0 and @rng.choice(free) is some(id) { return id }

  @next_id += 1
  @next_id - 1
}

// Each takes the other's place and section.
fn Session.swap_two(edit self) {
  if @tabs.is_empty() { return }

  one = @rng.below(@tabs.size)
  other = @rng.below(@tabs.size)
  moved = @tabs[one]
  @tabs[one] = Tab { ..@tabs[other], section: moved.section }
  @tabs[other] = Tab { ..moved, section: @tabs[other].section }
}

fn Session.pass_a_bad_list(edit self) {
  expect @strip.lay_out(@tabs, @groups, @next_id, @rng.below(250)) fails :unknown_tab(_)
  expect @strip.last_layout == @frame.layout
}

// Closes the tab that was drawn at this position. It may have gone since.
fn Session.close(edit self, drawn_at: Size, pointer: Int) {
  @strip.hold_for_close(pointer)
  @distance = 0
  @dropped = none
  if @held is none {
    @held = Map.of(@frame.layout.tabs, box => (box.id, box.width()))
    @is_owed_a_follow = false
  }

  clicked = @frame.layout.tabs[drawn_at]
  @click = if clicked.face.close is some(button) and button.start <= pointer < button.end {
    Click { pointer, button, ids: @frame.layout.tabs.map(box => box.id), at: drawn_at }
  } else {
    none
  }

  @still_for = if @click is none { pointer } else { none }

  // Now and then the caller keeps the tab, as it would to ask about unsaved work.
  if @rng.below(10) == 0 { return }
  at = @tabs.find_where(tab => tab.id == clicked.id) else return
  if @tabs.remove(at).id == @active {
    @active = @tabs.get(if @rng.below(2) == 0 { at } else { @rng.below(@tabs.size + 1) })?.id
  }
}

fn Session.middle_click(edit self, pointer: Int) {
  if @frame.layout.tabs.find_where(box => box.place.visible.has(pointer)) is some(at) {
    @close(at, pointer)
  }
}

fn Session.click_a_button(edit self) {
  boxes = @frame.layout.tabs.filter(box => box.face.close is not none)
  box = @rng.choice(boxes) else return
  button = box.face.close else panic("filtered above")
  pointer = button.start + @rng.below(button.width())
  expect @frame.layout.hit(pointer) == :close(box.id)

  @close(@frame.layout.tabs.find(box) else panic("it came from there"), pointer)
}

fn Session.draw(edit self) {
  layout = @strip.lay_out(@tabs, @groups, @active, @width)
  @frame = Frame {
    strip: @strip,
    tabs: @tabs,
    groups: @groups,
    active: @active,
    width: @width,
    layout,
    held: @held,
    clicked: @click?.button,
  }

  @forget_closed_tabs()
  check_layout(@frame)
  check_new_tab(@frame)
  @check_drag()
  is_gap_pressed = @is_gap_pressed()
  if is_gap_pressed { @check_gap() }
  if @click is some(click) { @check_next_button(click) }
  if @still_for is some(pointer) { @check_still_row(pointer, is_gap_pressed) }
  if @held is not none {
    @check_scroll(@rng.below(7) - 3)
    @check_scroll(@rng.below(201) - 100)
  }

  if @active != @drawn_active { @is_owed_a_follow = true }
  if @distance != 0 or @dropped is not none { @is_owed_a_follow = false }
  if edit @held is some(held) {
    for box in @frame.layout.tabs {
      expect held.get_or_insert(box.id, box.width()) == box.width()
    }
  } else {
    if @starts_following() or @is_owed_a_follow { check_neighbors(@frame) }
  }

  @drawn_active = @active
  @drawn_position = @frame.scroll_position(@frame.layout)
  @drawn_unpinned_length = @frame.unpinned_length()
  @drawn_unpinned_room = @frame.unpinned_room()
  @distance = 0
  @dropped = none
}

fn Session.starts_following(self) -> Bool {
  dropped = @dropped else return @active != @drawn_active
  dropped is :tab(id) and id == @active
}

fn Session.forget_closed_tabs(edit self) {
  open = Set.of(@tabs.map(tab => tab.id))
  if edit @held is some(held) { held.retain((id, _) => open.has(id)) }
  if edit @click is some(click) {
    click.closed.extend(click.ids.filter(id => not open.has(id)))
  }
}

// During a run, a scroll moves the row by the distance asked, as far as its limits allow. Nothing
// goes further than that, or the other way.
fn Session.check_scroll(self, distance: Int) {
  scrolled = @frame.scrolled(distance)
  for at, box in scrolled.tabs {
    was = @frame.layout.tabs[at]
    var moves: List<Int> = [
      was.place.visible.start - box.place.visible.start,
      was.place.visible.end - box.place.visible.end,
    ]

    if @was_brought(at) { moves.push(was.place.frame.end - box.place.frame.end) }
    expect moves.all(moved => min(distance, 0) <= moved <= max(distance, 0))
  }

  from = @frame.scroll_position(@frame.layout) else return
  to = (from + distance).clamp(min(from, 0), max(from, @frame.scroll_limit()))
  if @frame.scroll_position(scrolled) is some(position) { expect position == to }
  if to == from { expect scrolled == @frame.layout }
}

// Whether the row has grown in this frame, or its room has shrunk, or a button was due and hasn't
// come.
fn Session.is_gap_pressed(self) -> Bool {
  was_due = @click is some(click) and not click.is_scrolled and not click.has_missed
  @frame.unpinned_length() > @drawn_unpinned_length
    or @frame.unpinned_room() < @drawn_unpinned_room
    or (was_due and not @has_button_at_pointer())
}

fn Session.has_button_at_pointer(self) -> Bool {
  @click is some(click) and @frame.layout.hit(click.pointer) is some(:close(_))
}

// Nothing is covered while there's empty strip before the row, unless that keeps a button under the
// pointer, or did until this frame's scroll or drop.
fn Session.check_gap(self) {
  if @has_button_at_pointer() { return }
  if @click is not none and (@distance != 0 or @dropped is not none) { return }

  row_end = @frame.layout.tabs.last()?.place.visible.end else return
  if @frame.pinned_width() < row_end and @frame.layout.hit(@frame.pinned_width()) is none {
    expect @frame.layout.tabs.all(box => box.is_folded or box.place.is_whole())
    expect @frame.layout.groups.all(group => group.label.is_whole())
  }
}

// The row stays still, with two exceptions, which go a pixel at a time here. A gap that's pressed
// gives way until the row fits. And a row that would end at or before the pointer comes out of its
// pile, until its last unfolded tab is centered there or it has reached its limit.
fn Session.check_still_row(self, pointer: Int, is_gap_pressed: Bool) {
  var expected = @drawn_position else return
  position = @frame.scroll_position(@frame.layout) else return
  last =
    @frame.layout.tabs.find_last_where(box => not box.is_folded) else panic("one gave the position")
  middle = @frame.starts()[last] + @frame.layout.tabs[last].width() / 2
  keeps_button = position == expected and @has_button_at_pointer()
  if is_gap_pressed and not keeps_button {
    while expected < 0 and @frame.length() - expected > @frame.room() { expected += 1 }
  }

  if @frame.length() - expected <= pointer {
    while expected > @frame.scroll_limit() and middle - expected != pointer { expected -= 1 }
  }

  expect position == expected
}

// Whether the row has slid to put this tab's button under the pointer.
fn Session.was_brought(self, at: Size) -> Bool {
  click = @click else return false
  button = @frame.layout.tabs[at].face.close else return false
  not click.is_scrolled
    and not click.has_missed
    and button.has(click.pointer)
    and @frame.has_room(at, button)
}

// The next tab's button is where the clicked one was, or else under the pointer, if there's room.
// After a scroll or a miss, it's wherever the tab has gone. No other tab's button is ever there.
fn Session.check_next_button(edit self, click: Click) {
  button = click.button
  next = @next_to_close(click)
  for x in button.start..button.end {
    expect @frame.layout.hit(x) != :new_tab
    if @frame.layout.hit(x) is some(:close(id)) { expect next is some(at) and id == @tabs[at].id }
  }

  at = next else return
  @check_button_after_scroll(at)
  if click.is_scrolled { return }

  check_kept_button(@frame.layout.tabs[at], @strip.style)
  if click.has_missed { return }

  if @frame.layout.hit(click.pointer) != :close(@tabs[at].id) {
    @click = Click { ..click, has_missed: true }
    @still_for = click.pointer
  }

  if @frame.has_room(at, button) { expect @frame.layout.tabs[at].face.close == button }
  for end in click.pointer + 1..=click.pointer + button.width() {
    if @frame.has_room(at, Span { start: end - button.width(), end }) {
      expect @frame.layout.hit(click.pointer) == :close(@tabs[at].id)
    }
  }
}

// Once the row has been scrolled, the next tab shows its button wherever that's uncovered.
fn Session.check_button_after_scroll(self, next: Size) {
  var strip = copy @strip
  for distance in [1, -2, 20, -40] {
    strip.scroll_by(distance)
    scrolled = strip.lay_out(@tabs, @groups, @active, @width)
    if scrolled != @frame.layout { check_kept_button(scrolled.tabs[next], strip.style) }
  }
}

fn check_kept_button(box: TabBox, style: Style) {
  end = box.place.frame.end - style.padding
  button = Span { start: end - style.close_width, end }
  if box.place.visible.contains(button) { expect box.face.close == button }
}

fn Session.next_to_close(self, click: Click) -> Size? {
  for at in click.at..click.ids.size {
    if @find_closable(click, click.ids[at]) is some(found) { return found }
  }

  for at in reverse 0..click.at {
    if @find_closable(click, click.ids[at]) is some(found) { return found }
  }

  none
}

fn Session.find_closable(self, click: Click, id: TabId) -> Size? {
  if click.closed.has(id) { return none }

  at = try @tabs.find_where(tab => tab.id == id and tab.section is not :pinned)
  box = @frame.layout.tabs[at]
  is_too_narrow = box.width() - 2 * @strip.style.padding < @strip.style.close_width
  if box.is_folded or is_too_narrow { none } else { at }
}

fn Session.act_on_drag(edit self) {
  pointer = @rng.below(min(@width, @frame.length() + @strip.style.new_tab_width) + 10) - 5
  if @drag is none and @rng.below(8) > 0 { return @pick_up(pointer) }

  match @rng.below(13) {
    0 => @pick_up(pointer)
    1 => {
      @strip.cancel_drag()
      @drag = none
    }
    2 | 3 => @drop()
    4 | 5 => @drop_and_check_scroll()
    6 => @drag_to((@drag?.path[0] else pointer) + @rng.below(5) - 2)
    else => @drag_to(pointer)
  }
}

fn Session.drag_to(edit self, pointer: Int) {
  @strip.drag_to(pointer)
  edit drag = @drag else return
  drag.pointer = pointer
  drag.path.push(pointer)
}

fn Session.pick_up(edit self, pointer: Int) {
  @drag = none
  everything = @frame.layout.tabs.map(box => Dragged.tab(box.id))
    + @frame.layout.groups.map(box => Dragged.group(box.id))
  for dragged in everything {
    if place_in(@frame.layout, dragged) is some(place) and place.visible.has(pointer) {
      @drag = Drag { dragged, pointer, grip: pointer - place.frame.start, path: [pointer] }
    }
  }

  if @frame.layout.hit(pointer) is some(:close(_)) { @drag = none }
  expect @strip.start_drag(pointer) == @drag?.dragged
}

// The new list comes from the last frame's, so it lacks any tab that has opened since.
fn Session.drop(edit self) {
  expect @strip.drop() == @drag?.reordered
  drag = @drag.take() else return
  @tabs = drag.reordered else return
  if not @tabs.any(tab => tab.id == @active) { @active = none }

  @dropped = drag.dragged
  @is_owed_a_follow = false
  @still_for = none
  if edit @click is some(click) { click.is_scrolled = true }
}

fn Session.check_drag(edit self) {
  if @drag is some(drag) and not @tabs.any(tab => is_dragged(tab, drag.dragged)) { @drag = none }
  expect @frame.layout.drag?.dragged == @drag?.dragged
  drag = @drag else return
  shown = @frame.layout.drag else panic("checked above")

  is_click = drag.path.all(x => 2 * (x - drag.path[0]).abs() <= @strip.style.padding)
  outcome = if is_click { none } else { outcome_of_drop(@frame, drag.dragged, drag.pointer) }
  expect shown.marker == outcome?.marker
  expect shown.scroll_toward == if is_click { none } else { @scroll_wanted(drag) }

  width = place_in(@frame.layout, drag.dragged)?.frame.width() else panic("it has a tab")
  start = max(min(drag.pointer - drag.grip, @width - width), 0)
  expect shown.ghost.frame == Span { start, end: start + width }
  expect shown.ghost.visible == Span { start, end: start + min(width, @width) }

  @drag = Drag { ..drag, reordered: outcome?.tabs }
}

fn Session.scroll_wanted(self, drag: Drag) -> Side? {
  if @tabs.any(tab => is_dragged(tab, drag.dragged) and tab.is_pinned()) { return none }

  if @frame.layout.hit(drag.pointer) == :new_tab {
    return if @can_scroll(Int.max_value()) { :end } else { none }
  }

  room = Span { start: min(@frame.pinned_width(), @frame.room()), end: @frame.room() }
  reach = @strip.style.min_width
  if is_in_first_half(drag.pointer, room) {
    if drag.pointer < room.start + reach and @can_scroll(Int.min_value()) { return :start }
  } else if drag.pointer >= room.end - reach and @can_scroll(Int.max_value()) {
    return :end
  }

  none
}

// This compares strips and not layouts, since a row can move unseen if one piece fills its room.
fn Session.can_scroll(self, distance: Int) -> Bool {
  var moved = copy @strip, still = copy @strip
  moved.scroll_by(distance)
  _ = moved.lay_out(@tabs, @groups, @active, @width)
  _ = still.lay_out(@tabs, @groups, @active, @width)
  moved != still
}

// What's dropped is whole if any scroll would make it so, and the row moves no further than that
// takes. Fitting in a sliver of a pile doesn't count as having room.
fn Session.drop_and_check_scroll(edit self) {
  @draw()
  before = @drawn_position
  @drop()
  dropped = @dropped else return
  if @starts_following() { return }

  @draw()
  place = place_in(@frame.layout, dropped) else panic("it was dropped")
  if not place.is_whole() and place.frame.width() > @strip.style.sliver_width {
    for distance in -@frame.length()..=@frame.length() {
      expect not @is_whole_after(distance, dropped)
    }
  }

  from = before else return
  to = @drawn_position else return
  if to != from and 0 <= from <= @frame.scroll_limit() {
    expect place.is_whole() and not @is_whole_after((from - to).sign(), dropped)
  }
}

fn Session.is_whole_after(self, distance: Int, dropped: Dragged) -> Bool {
  place_in(@frame.scrolled(distance), dropped) is some(place) and place.is_whole()
}
