// Checks the order, widths and faces in a frame, and outside a run, how it uses the strip.
import tabstrip { Hit, Span }
import ./frame { Frame, labels_width }
import ./history { History }

pub fn check_layout(frame: Frame, history: History) {
  expect frame.layout.tabs.map(box => box.id) == frame.tabs.map(tab => tab.id)
  frame.check_idle_frame()
  frame.check_order()
  frame.check_widths()
  frame.check_faces()
  frame.check_hits()
  frame.check_active()
  if frame.held is none {
    frame.check_crowding()
    frame.check_idle_scrolls()
    if history.is_following_in(frame) { frame.check_neighbors() }
  }
}

// A frame in which the user has done nothing looks just like the last one.
fn Frame.check_idle_frame(self) {
  var strip = copy @strip
  strip.scroll_by(0)
  expect strip.lay_out(@tabs, @groups, @active, @width) == @layout
}

// Labels and tabs follow one another with no overlap, and with no gap after the first unpinned one.
fn Frame.check_order(self) {
  var edge = 0, labels = 0
  for at, box in @layout.tabs {
    section = @tabs[at].section
    is_first = at == 0 or @tabs[at - 1].section != section
    var spans: List<Span> = [box.place.visible]
    if section is :group(id) {
      if is_first { labels += 1 }
      group = @layout.groups[labels - 1]
      if is_first { spans.insert(0, group.label.visible) }
      expect group.id == id and spans.all(span => group.extent.contains(span))
      expect box.is_folded == (@groups[id].is_collapsed and box.id != @active)
    } else {
      expect not box.is_folded
    }

    may_have_gap = @held is not none and at == @pinned_count()
    for n, span in spans {
      expect if may_have_gap and n == 0 { span.start >= edge } else { span.start == edge }
      edge = span.end
    }

    expect not box.is_folded or box.place.visible.is_empty()
  }

  expect edge <= @room() and labels == @layout.groups.size
  for group in @layout.groups {
    for at, box in @layout.tabs {
      if @tabs[at].section != :group(group.id) {
        expect box.place.visible.end <= group.extent.start
          or group.extent.end <= box.place.visible.start
      }
    }
  }
}

fn Frame.check_widths(self) {
  style = @strip.style
  for at, box in @layout.tabs {
    if @is_held(box.id) { continue }

    if @tabs[at].section is :pinned {
      expect box.width() == style.pinned_width
    } else {
      expect style.min_width <= box.width() <= style.max_width
    }
  }
}

fn Frame.check_faces(self) {
  for box in @layout.tabs {
    expect box.place.frame.contains(box.place.visible)
    var edge = box.place.visible.start
    for part in [box.face.icon, box.face.title, box.face.close] {
      span = part else continue
      expect edge <= span.start < span.end <= box.place.visible.end
      edge = span.end
    }
  }
}

// Paints each pixel with its owner, and expects a click there to find the same one.
fn Frame.check_hits(self) {
  var owners: List<Hit?> = List.filled(@width, none)
  for group in @layout.groups { paint(edit owners, group.label.visible, :label(group.id)) }
  for box in @layout.tabs {
    paint(edit owners, box.place.visible, :tab(box.id))
    if box.face.close is some(button) { paint(edit owners, button, :close(box.id)) }
  }

  if @layout.new_tab is some(button) {
    expect owners[button.start..button.end].all(owner => owner is none)
    paint(edit owners, button, :new_tab)
  }

  expect List.filled_by(@width, x => @layout.hit(x)) == owners
  expect @layout.hit(-1) is none and @layout.hit(@width) is none
}

fn paint(edit owners: [Hit?], span: Span, owner: Hit) {
  for x in span.start..span.end { owners[x] = owner }
}

fn Frame.check_active(self) {
  box = @layout.tabs.first_where(box => box.id == @active) else return
  if @needed_by_active() is some(needed) and needed <= @width { expect box.place.is_whole() }
}

// Outside a run, tabs are covered only when the strip is full and shrinking has done all it can.
fn Frame.check_crowding(self) {
  showing = @layout.tabs.filter(box => not box.is_folded)
  if showing.all(box => box.place.is_whole()) { return }

  labels = @layout.groups.sum(group => group.label.visible.width())
  expect labels + showing.sum(box => box.place.visible.width()) == @room()
  expect labels_width(@layout) + showing.sum(box => box.width()) > @room()
  for box in showing[@pinned_count()..] {
    style = @strip.style
    expect box.width()
      <= max(style.min_width, if box.id == @active { style.active_min_width } else { 0 })
  }
}

// A scroll that can't move the row makes no difference, even to a later frame in a narrower strip.
fn Frame.check_idle_scrolls(self) {
  position = @position() else return
  var still = copy @strip
  later = still.lay_out(@tabs, @groups, @active, @width / 2)
  for distance in [-1, 1] {
    if 0 <= position + distance <= @scroll_limit() { continue }

    var strip = copy @strip
    strip.scroll_by(distance)
    expect strip.lay_out(@tabs, @groups, @active, @width) == @layout
    expect strip.lay_out(@tabs, @groups, @active, @width / 2) == later
  }
}

// An active tab that the view follows has half of a narrow tab to click on at each side, if the
// strip can hold those, the piles and the labels in between.
fn Frame.check_neighbors(self) {
  active = @tabs.find_where(tab => tab.id == @active and tab.section is not :pinned) else return
  showing = List
    .filled_by(@tabs.size, at => at)
    .filter(at => { at >= @pinned_count() and not @layout.tabs[at].is_folded })

  before = showing.last_where(at => at < active)
  after = showing.first_where(at => at > active)
  labels = @layout.groups.filter(group => {
    first = @tabs.find_where(tab => tab.section == :group(group.id)) else panic("it has a tab")
    (before else -1) < first <= (after else @tabs.size)
  })

  half = @strip.style.min_width.ceil_div(2)
  needed = @pinned_width()
    + @layout.tabs[active].width()
    + labels.sum(group => group.label.frame.width())
    + 2 * (half + @strip.style.pile_width)
  if needed > @room() { return }

  if before is some(at) { expect @layout.tabs[at].place.visible.width() >= half }
  if after is some(at) { expect @layout.tabs[at].place.visible.width() >= half }
}

// Scrolls through the row a pixel at a time. Each unpinned tab has to show `min_width` at some
// point, or else all the room that's left beside an active tab of that width.
pub fn check_reach(frame: Frame) {
  var strip = copy frame.strip, most = List.filled(frame.tabs.size, 0)
  strip.scroll_by(Int.min_value())
  for _ in 0..=frame.scroll_limit() {
    for at, box in strip.lay_out(frame.tabs, frame.groups, frame.active, frame.width).tabs {
      most[at] = max(most[at], box.place.visible.width())
    }

    strip.scroll_by(1)
  }

  wanted = min(strip.style.min_width, frame.unpinned_room() - strip.style.min_width)
  for at in frame.pinned_count()..frame.tabs.size {
    expect frame.layout.tabs[at].is_folded or most[at] >= wanted
  }
}
