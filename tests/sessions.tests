// Plays random sessions in random styles, and checks every rule in NOTES.md on each frame. The
// checks use only what a caller can see.
import random
import tabstrip { Group, Layout, Section, Span, Strip, Style, Tab, TabId }

data Session {
  rng: random.Rng,
  strip: Strip,
  tabs: List<Tab> = [],
  groups: List<Group>,
  active: TabId? = none,
  width: Int = 0,
  next_id: Int = 0,
  layout: Layout = Layout { tabs: [], groups: [] },
  // The widths that have been seen since a run of closes began.
  held: Map<TabId, Int>? = none,
}

test "the rules hold throughout a session" (seed: u32) {
  var session = Session.new(seed)
  for _ in 0..session.rng.below(25) { session.open() }
  session.resize()
  for _ in 0..40 {
    session.draw()
    session.act()
  }
}

fn Session.new(seed: u32) -> Session {
  var rng = random.new(seed)
  padding = rng.below(3)
  close_width = 1 + rng.below(3)
  min_width = 2 * padding + close_width + rng.below(5)
  style = Style {
    pinned_width: 1 + rng.below(8),
    min_width,
    max_width: min_width + rng.below(25),
    active_min_width: rng.below(20),
    pile_width: rng.below(10),
    sliver_width: rng.below(4),
    padding,
    gap: rng.below(3),
    icon_width: rng.below(4),
    close_width,
    min_title_width: rng.below(6),
  }

  var groups = List<Group>()
  for id in 0..3 { groups.push(Group { id, label_width: rng.below(12) }) }
  Session { rng, strip: Strip.new(style), groups }
}

fn Session.act(edit self) {
  match @rng.below(14) {
    0 | 1 => @open()
    2 => @resize()
    3 => @active = @tabs.get(@rng.below(@tabs.size + 1))?.id
    4 => @strip.scroll_by(@rng.below(101) - 50)
    5 => @groups[@rng.below(3)].is_collapsed = @rng.below(3) > 0
    6 => if edit @tabs.get(@rng.below(@tabs.size + 1)) is some(tab) {
      tab.title_width = @rng.below(25)
    }
    7 => if edit @tabs.first_where(tab => tab.section is not :pinned) is some(tab) {
      tab.section = :pinned
    }
    8 | 9 => {
      @strip.pointer_left()
      @held = none
    }
    10 => @middle_click(@rng.below(@width + 1))
    else => @click_a_button()
  }
}

fn Session.resize(edit self) {
  @width = @rng.below(if @rng.below(3) == 0 { 30 } else { 250 })
}

// A new tab joins its neighbor, or starts a section where that splits nothing.
fn Session.open(edit self) {
  at = @rng.below(@tabs.size + 1)
  before = if at == 0 { Section.pinned } else { @tabs[at - 1].section }
  after = @tabs.get(at)?.section
  var choices: List<Section> = [before]
  if before != after or before is :ungrouped {
    choices.push(:ungrouped)
    unused = @groups.filter(group => not @tabs.any(tab => tab.section == :group(group.id)))
    if unused.first() is some(group) { choices.push(:group(group.id)) }
  }

  section = if after == Section.pinned { Section.pinned } else { choices[@rng.below(choices.size)] }
  @tabs.insert(at, Tab {
    id: @next_id,
    title_width: @rng.below(25),
    section,
    has_icon: @rng.below(4) > 0,
  })

  if @rng.below(2) == 0 { @active = @next_id }
  @next_id += 1
}

fn Session.close(edit self, at: Size, pointer: Int) {
  @strip.hold_for_close(pointer)
  if @held is none { @held = Map.of(@layout.tabs, box => (box.id, box.width())) }
  if @tabs.remove(at).id == @active {
    @active = @tabs.get(if @rng.below(2) == 0 { at } else { @rng.below(@tabs.size + 1) })?.id
  }
}

fn Session.middle_click(edit self, pointer: Int) {
  if @layout.tabs.find_where(box => box.place.visible.has(pointer)) is some(at) {
    @close(at, pointer)
  }
}

fn Session.click_a_button(edit self) {
  boxes = @layout.tabs.filter(box => box.face.close is not none)
  box = @rng.choice(boxes) else return
  button = box.face.close else panic("filtered above")
  pointer = button.start + @rng.below(button.width())
  expect @layout.hit(pointer) == :close(box.id)

  at = @tabs.find_where(tab => tab.id == box.id) else panic("it was just drawn")
  @close(at, pointer)
  @draw()
  @check_next_button(at, button)
}

fn Session.draw(edit self) {
  @layout = @strip.lay_out(@tabs, @groups, @active, @width)
  expect @layout.tabs.map(box => box.id) == @tabs.map(tab => tab.id)
  @check_order()
  @check_faces()
  @check_active()
  if edit @held is some(held) {
    for box in @layout.tabs {
      expect held.get_or_insert(box.id, box.width()) == box.width()
    }
  } else {
    @check_crowding()
  }
}

// Labels and tabs follow one another with no overlap, and with no gap after the first unpinned one.
fn Session.check_order(self) {
  var edge = 0, labels = 0
  for at, box in @layout.tabs {
    section = @tabs[at].section
    is_first = at == 0 or @tabs[at - 1].section != section
    var spans: List<Span> = [box.place.visible]
    if section is :group(id) {
      if is_first { labels += 1 }
      group = @layout.groups[labels - 1]
      if is_first { spans.insert(0, group.label.visible) }
      expect group.id == id and spans.all(span => group.extent.contains(span))
      expect box.is_folded == (@groups[id].is_collapsed and box.id != @active)
    } else {
      expect not box.is_folded
    }

    may_have_gap = @held is not none and at == @pinned_count()
    for n, span in spans {
      expect if may_have_gap and n == 0 { span.start >= edge } else { span.start == edge }
      edge = span.end
    }

    expect not box.is_folded or box.place.visible.is_empty()
  }

  expect edge <= @width and labels == @layout.groups.size
  for group in @layout.groups {
    for at, box in @layout.tabs {
      if @tabs[at].section != :group(group.id) {
        expect box.place.visible.end <= group.extent.start
          or group.extent.end <= box.place.visible.start
      }
    }
  }
}

fn Session.check_faces(self) {
  for box in @layout.tabs {
    expect box.place.frame.contains(box.place.visible)
    var edge = box.place.visible.start
    for part in [box.face.icon, box.face.title, box.face.close] {
      span = part else continue
      expect edge <= span.start < span.end <= box.place.visible.end
      edge = span.end
    }
  }
}

fn Session.pinned_count(self) -> Size { @tabs.count(tab => tab.section is :pinned) }

fn Session.pinned_width(self) -> Int { @layout.tabs[..@pinned_count()].sum(box => box.width()) }

fn Session.check_active(self) {
  at = @tabs.find_where(tab => tab.id == @active) else return
  box = @layout.tabs[at]
  needed = if at < @pinned_count() {
    box.width()
  } else {
    @pinned_width() + if @held is none { @strip.style.min_width } else { box.width() }
  }

  if needed <= @width { expect box.place.is_whole() }
}

// Outside a run, tabs are covered only when the strip is full and shrinking has done all it can.
fn Session.check_crowding(self) {
  showing = @layout.tabs.filter(box => not box.is_folded)
  if showing.all(box => box.place.is_whole()) { return }

  labels = @layout.groups.sum(group => group.label.visible.width())
  expect labels + showing.sum(box => box.place.visible.width()) == @width
  expect labels_width(@layout) + showing.sum(box => box.width()) > @width
  for box in showing[@pinned_count()..] {
    style = @strip.style
    expect box.width()
      <= max(style.min_width, if box.id == @active { style.active_min_width } else { 0 })
  }
}

fn labels_width(layout: Layout) -> Int { layout.groups.sum(group => group.label.frame.width()) }

// The next tab's button is where the clicked one was, unless the active tab has no other room. No
// other tab's button is ever there.
fn Session.check_next_button(self, closed_at: Size, button: Span) {
  closable = List
    .filled_by(@tabs.size, at => at)
    .filter(at => at >= @pinned_count() and not @layout.tabs[at].is_folded)
  next = closable.first_where(at => at >= closed_at) else closable.last()
  for x in button.start..button.end {
    if @layout.hit(x) is some(:close(id)) { expect next is some(at) and id == @tabs[at].id }
  }

  if next is some(at) and not @active_needs_room(at, button) {
    expect @layout.tabs[at].face.close == button
  }
}

fn Session.active_needs_room(self, next: Size, button: Span) -> Bool {
  active = @tabs.find_where(tab => tab.id == @active) else return false
  if active < @pinned_count() { return false }

  active_width = @layout.tabs[active].width()
  if active < next { return @pinned_width() + active_width > button.start }
  if active > next { return button.end + active_width > @width }
  end = button.end + @strip.style.padding
  @pinned_width() + active_width > end or end > @width
}
