// A random caller, which has each frame checked as it's drawn.
import random
import tabstrip { Group, Section, Strip, Style, Tab, TabId }
import ./drag_checks { check_drag, check_scroll_to_drop }
import ./frame { Frame }
import ./history { History }
import ./layout_checks { check_layout }
import ./new_tab_checks { check_new_tab }
import ./run_checks { check_run, check_scroll }

pub data Session {
  rng: random.Rng,
  strip: Strip,
  tabs: List<Tab> = [],
  groups: List<Group>,
  active: TabId? = none,
  width: Int = 0,
  next_id: Int = 0,
  history: History,
}

pub fn Session.new(seed: u32, has_button: Bool = false) -> Session {
  var rng = random.new(seed)
  padding = rng.below(3)
  close_width = 1 + rng.below(3)
  min_width = 2 * padding + close_width + rng.below(5)
  style = Style {
    pinned_width: 1 + rng.below(8),
    min_width,
    max_width: min_width + rng.below(25),
    active_min_width: rng.below(20),
    pile_width: rng.below(10),
    sliver_width: rng.below(4),
    padding,
    gap: rng.below(3),
    icon_width: rng.below(4),
    close_width,
    min_title_width: rng.below(6),
    new_tab_width: if has_button { 1 + rng.below(15) } else { 0 },
  }

  var groups = List<Group>()
  for id in 0..3 { groups.push(Group { id, label_width: rng.below(12) }) }
  strip = Strip.new(style)
  Session { rng, strip, groups, history: History { last_frame: Frame { strip } } }
}

// Each check judges the new frame by the history as it stood before, and changes neither. So they
// can come in any order, as long as the frame joins the history last.
pub fn Session.draw(edit self) {
  layout = @strip.lay_out(@tabs, @groups, @active, @width)
  frame = Frame {
    strip: @strip,
    tabs: @tabs,
    groups: @groups,
    active: @active,
    width: @width,
    layout,
    held: @history.held,
    clicked: @history.click?.button,
  }

  check_layout(frame, @history)
  check_new_tab(frame)
  check_drag(frame, @history)
  check_run(frame, @history)
  if frame.held is not none {
    check_scroll(frame, @history, @rng.below(7) - 3)
    check_scroll(frame, @history, @rng.below(201) - 100)
  }

  @history.note_frame(frame)
}

pub fn Session.frame(self) -> read Frame { @history.last_frame }

pub type Mix = no_drags | some_drags | mostly_drags

pub fn Session.play(edit self, most_tabs: Int, steps: Int, mix: Mix) {
  for _ in 0..@rng.below(most_tabs + 1) { @open() }
  @resize()
  @draw()
  for _ in 0..steps {
    is_drag_step = match mix {
      :no_drags => false
      :some_drags => @rng.below(3) == 0
      :mostly_drags => @rng.below(3) > 0
    }

    if is_drag_step { @act_on_drag() } else { @act() }

    // Several things may happen between two frames.
    if @rng.below(5) > 0 { @draw() }
  }
}

pub fn Session.act(edit self) {
  match @rng.below(18) {
    0 | 1 => @open()
    2 => @resize()
    3 => @active = @tabs.get(@rng.below(@tabs.size + 1))?.id
    4 => @scroll_by(if @rng.below(3) == 0 { 0 } else { @rng.below(101) - 50 })
    5 => @groups[@rng.below(3)].is_collapsed = @rng.below(3) > 0
    6 => if edit @tabs.get(@rng.below(@tabs.size + 1)) is some(tab) {
      tab.title_width = @rng.below(25)
    }
    7 => if edit @tabs.first_where(tab => tab.section is not :pinned) is some(tab) {
      tab.section = :pinned
    }
    8 | 9 => @leave()
    10 => @middle_click(@rng.below(@width + 1))
    11 => if edit @tabs.last_where(tab => tab.section is :pinned) is some(tab) {
      tab.section = :ungrouped
    }
    12 => @swap_two()
    13 => @pass_a_bad_list()
    else => @click_a_button()
  }
}

pub fn Session.scroll_by(edit self, distance: Int) {
  @strip.scroll_by(distance)
  @history.note_scroll(distance)
}

pub fn Session.leave(edit self) {
  @strip.pointer_left()
  @history.note_leaving()
}

pub fn Session.resize(edit self) {
  @width = @rng.below(if @rng.below(3) == 0 { 30 } else { 250 })
}

// A new tab joins its neighbor, or starts a section where that splits nothing.
pub fn Session.open(edit self) {
  at = @rng.below(@tabs.size + 1)
  before = if at == 0 { Section.pinned } else { @tabs[at - 1].section }
  after = @tabs.get(at)?.section
  var choices: List<Section> = [before]
  if before != after or before is :ungrouped {
    choices.push(:ungrouped)
    unused = @groups.filter(group => not @tabs.any(tab => tab.section == :group(group.id)))
    if unused.first() is some(group) { choices.push(:group(group.id)) }
  }

  section = if after == Section.pinned { Section.pinned } else { choices[@rng.below(choices.size)] }
  id = @free_id()
  @tabs.insert(at, Tab { id, title_width: @rng.below(25), section, has_icon: @rng.below(4) > 0 })

  if @rng.below(2) == 0 { @active = id }
}

// Half of the time it's one that a closed tab had, if there is one that's no longer drawn.
fn Session.free_id(edit self) -> TabId {
  used_before = List.filled_by(@next_id, id => id)
  free =
    used_before.filter(id => @frame().layout.tab(id) is none and not @tabs.any(tab => tab.id == id))
  if @rng.below(2) == 0 and @rng.choice(free) is some(id) { return id }

  @next_id += 1
  @next_id - 1
}

// Each takes the other's place and section.
fn Session.swap_two(edit self) {
  if @tabs.is_empty() { return }

  one = @rng.below(@tabs.size)
  other = @rng.below(@tabs.size)
  moved = @tabs[one]
  @tabs[one] = Tab { ..@tabs[other], section: moved.section }
  @tabs[other] = Tab { ..moved, section: @tabs[other].section }
}

fn Session.pass_a_bad_list(edit self) {
  expect @strip.lay_out(@tabs, @groups, @next_id, @rng.below(250)) fails :unknown_tab(_)
  expect @strip.last_layout == @frame().layout
}

// Closes the tab that was drawn at this position. It may have gone since.
pub fn Session.close(edit self, drawn_at: Size, pointer: Int) {
  @strip.hold_for_close(pointer)
  @history.note_close(drawn_at, pointer)
  clicked = @frame().layout.tabs[drawn_at]

  // Now and then the caller keeps the tab, as it would to ask about unsaved work.
  if @rng.below(10) == 0 { return }
  at = @tabs.find_where(tab => tab.id == clicked.id) else return
  if @tabs.remove(at).id == @active {
    @active = @tabs.get(if @rng.below(2) == 0 { at } else { @rng.below(@tabs.size + 1) })?.id
  }
}

pub fn Session.middle_click(edit self, pointer: Int) {
  if @frame().layout.tabs.find_where(box => box.place.visible.has(pointer)) is some(at) {
    @close(at, pointer)
  }
}

fn Session.click_a_button(edit self) {
  boxes = @frame().layout.tabs.filter(box => box.face.close is not none)
  box = @rng.choice(boxes) else return
  button = box.face.close else panic("filtered above")
  pointer = button.start + @rng.below(button.width())
  expect @frame().layout.hit(pointer) == :close(box.id)

  @close(@frame().layout.tabs.find(box) else panic("it came from there"), pointer)
}

fn Session.act_on_drag(edit self) {
  pointer = @rng.below(min(@width, @frame().length() + @strip.style.new_tab_width) + 10) - 5
  if @history.drag is none and @rng.below(8) > 0 { return @pick_up(pointer) }

  match @rng.below(13) {
    0 => @pick_up(pointer)
    1 => {
      @strip.cancel_drag()
      @history.note_cancel()
    }
    2 | 3 => @drop()
    4 | 5 => @drop_between_frames()
    6 => @drag_to((@history.drag?.path[0] else pointer) + @rng.below(5) - 2)
    else => @drag_to(pointer)
  }
}

fn Session.drag_to(edit self, pointer: Int) {
  @strip.drag_to(pointer)
  @history.note_drag_to(pointer)
}

fn Session.pick_up(edit self, pointer: Int) {
  @history.note_press(pointer)
  expect @strip.start_drag(pointer) == @history.drag?.dragged
}

// The new list comes from the last frame's, so it lacks any tab that has opened since.
fn Session.drop(edit self) {
  expected = @history.note_drop()
  expect @strip.drop() == expected
  @tabs = expected else return
  if not @tabs.any(tab => tab.id == @active) { @active = none }
}

// With nothing else between two frames, only the drop can have moved the row.
fn Session.drop_between_frames(edit self) {
  @draw()
  before = copy @frame()
  @drop()
  dropped = @history.dropped else return
  if @history.starts_following(@active) { return }

  @draw()
  check_scroll_to_drop(before, @frame(), dropped)
}
