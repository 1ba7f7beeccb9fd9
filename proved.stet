// Laws about several calls, which are only here to be proved. Users can't import this file.
import ./drag_rules
import ./layout
import ./new_tab_rules
import ./rules
import ./tab as input
import ./tabstrip { Group, Hit, Layout, Pixels, Span, Strip, Tab, TabId }

pub data Contents { tabs: List<Tab>, groups: List<Group>, active: TabId?, width: Pixels }

spec fn Contents.is_accepted(self) -> Bool { input.is_consistent(@tabs, @groups, @active) }

spec fn Contents.closes(self, id: TabId) -> Bool { @is_accepted() and not rules.is_open(id, @tabs) }

// A click finds exactly what's drawn under it. So no pixel belongs to two things.
pub fn click(edit strip: Strip, now: Contents, x: Int) -> Hit? {
  claim if succeeds {
    every hit: Hit { (result == hit) == strip.last_layout.shows(hit, x) }
  }

  strip.lay_out(now.tabs, now.groups, now.active, now.width).hit(x)
}

// Everything that a caller can do, apart from saying that the pointer has left.
pub type Call =
  | lay_out(Contents)
  | hold_for_close(Int)
  | scroll_by(Int)
  | start_drag(Int)
  | drag_to(Int)
  | drop
  | cancel_drag

fn Call.make(self, edit strip: Strip) {
  match self {
    :lay_out(now) => _ = strip.lay_out(now.tabs, now.groups, now.active, now.width) catch _ {
      return
    }
    :hold_for_close(x) => strip.hold_for_close(x)
    :scroll_by(distance) => strip.scroll_by(distance)
    :start_drag(x) => _ = strip.start_drag(x)
    :drag_to(x) => strip.drag_to(x)
    :drop => _ = strip.drop()
    :cancel_drag => strip.cancel_drag()
  }
}

spec fn stays_open(id: TabId, calls: [Call]) -> Bool {
  every call in calls { not (call is :lay_out(now) and now.closes(id)) }
}

// Once a close begins, no tab that stays open changes width, whatever calls follow. The run may be
// under way already, so this covers tabs that were opened during it too.
pub fn run_of_closes(edit strip: Strip, pointer: Int, calls: [Call]) {
  proved require strip.is_valid()
  claim every before in (old strip).last_layout.tabs {
    every after in strip.last_layout.tabs {
      if after.id == before.id and stays_open(before.id, calls) { after.width() == before.width() }
    }
  }

  strip.hold_for_close(pointer)
  for at, call in calls {
    invariant strip.is_valid() and strip.is_holding
    invariant every before in (old strip).last_layout.tabs {
      if stays_open(before.id, calls[..at]) {
        strip.held_width(before.id) == rules.frame_width(before.place)
      }
    }

    call.make(edit strip)
  }
}

// The pointer closes a tab, by its button or not, and stays there while the caller scrolls, drags
// and lays out whatever it likes. It's left past the row's end only if nothing is piled up.
pub fn stay_after_a_close(
  edit strip: Strip,
  pointer: Int,
  between: [Call],
  now: Contents,
) -> Layout {
  require every call in between { call is not :hold_for_close(_) }
  claim if succeeds and new_tab_rules.is_past_a_short_row(result, pointer, now.width) {
    rules.shows_everything(result)
  }

  strip.hold_for_close(pointer)
  for call in between {
    invariant strip.pointer() == pointer

    call.make(edit strip)
  }

  strip.lay_out(now.tabs, now.groups, now.active, now.width)
}

// Those of `ids` that none of these calls has closed.
spec fn survivors(ids: [TabId], calls: [Call]) -> [TabId] {
  claim every id in result { ids.has(id) and stays_open(id, calls) }

  last = calls.last() else return ids
  earlier = survivors(ids, calls[..calls.size - 1])
  if last is :lay_out(now) and now.is_accepted() {
    rules.still_open(earlier, now.tabs)
  } else {
    earlier
  }
}

spec fn has_no_scroll_or_drop(calls: [Call]) -> Bool {
  every call in calls {
    call is not :drop and if call is :scroll_by(distance) { distance == 0 }
  }
}

// The part of the strip that the tabs have in its last layout, after a click on this close button.
spec fn room_after(strip: Strip, now: Contents, clicked: Span) -> Int {
  new_tab_rules.tabs_room(strip.last_layout, now.width, strip.style, clicked)
}

// The pointer clicks a close button at `x`, and stays there while the caller scrolls, drags and
// lays out whatever it likes. Then it clicks again.
pub fn second_click(
  edit strip: Strip,
  before: Contents,
  clicked: Size,
  button: Span,
  x: Int,
  between: [Call],
  now: Contents,
) -> Hit? {
  require clicked < before.tabs.size
  require every call in between { call is not :hold_for_close(_) }

  // The next tab is the clicked one if it's still there, or else one after it, or else one before.
  spec ids = before.tabs.map(tab => tab.id)
  spec at_click = ids[clicked..] + ids[..clicked].reversed()
  spec order = survivors(at_click, between)

  // That closes no tab but the next one.
  claim if succeeds and result is some(:close(id)) {
    any at, tab in now.tabs {
      tab.id == id and rules.is_next(strip.last_layout, now.tabs, at, order, strip.style)
    }
  }

  // Nor does it open one.
  claim if succeeds { result != :new_tab }

  // It never closes a tab that has opened since the first click, whatever id that was given.
  claim if succeeds and result is some(:close(id)) {
    rules.is_open(id, before.tabs) and stays_open(id, between)
  }

  // With no scroll, drop or miss, it does close the next one, if there's room for its button under
  // the pointer. `lay_out` claims that a button misses only when there isn't.
  claim if succeeds and has_no_scroll_or_drop(between) and not strip.has_missed() {
    every at, tab in now.tabs {
      if rules.is_next(strip.last_layout, now.tabs, at, order, strip.style)
          and rules.has_room_under(
            strip.last_layout,
            now.tabs,
            now.active,
            room_after(strip, now, button),
            at,
            x,
            strip.style,
          ) {
        result == :close(tab.id)
      }
    }
  }

  // If there's room where the clicked button was, that's exactly where the next one is.
  claim if succeeds and has_no_scroll_or_drop(between) and not strip.has_missed() {
    rules.brings_the_next(
      strip.last_layout,
      now.tabs,
      now.active,
      room_after(strip, now, button),
      button,
      x,
      order,
      strip.style,
    )
  }

  first = strip.lay_out(before.tabs, before.groups, before.active, before.width)
  if first.tabs[clicked].face.close != button or not button.has(x) { fail NotOnItsButton {} }
  strip.hold_for_close(x)
  for at, call in between {
    invariant strip.pointer() == x
    invariant strip.aim() is some(aimed)
      and aimed.button == button
      and aimed.is_on_a_button(x, strip.style)
      and aimed.candidates == survivors(at_click, between[..at])
    invariant if has_no_scroll_or_drop(between[..at]) {
      strip.is_anchored() and not strip.has_pending_scroll_or_drop()
    }

    call.make(edit strip)
  }

  found = click(edit strip, now, x)
  prove if has_no_scroll_or_drop(between) and not strip.has_missed() {
    rules.brings_the_next(
      strip.last_layout,
      now.tabs,
      now.active,
      room_after(strip, now, button),
      button,
      x,
      order,
      strip.style,
    )
  }

  prove every box in strip.last_layout.tabs {
    if layout.covers(box.face.close, x) {
      strip.last_layout.shows(:close(box.id), x) and found == :close(box.id)
    }
  }

  found
}

pub type NotOnItsButton {}

// A layout is drawn, and then the caller does anything but draw another or end the drag. The drop
// that follows is the one that the layout showed.
pub fn drop_after_a_layout(
  edit strip: Strip,
  now: Contents,
  between: [Call],
) -> (Layout, List<Tab>?) {
  proved require every call in between {
    call is not :start_drag(_) | :drop | :cancel_drag
      and if call is :lay_out(other) { not other.is_accepted() }
  }

  claim if succeeds {
    (drawn, reordered) = result
    drag_rules.shows_drop(drawn.tabs, drawn.drag, now.tabs, now.groups, reordered)
      and if reordered is some(tabs) { input.is_consistent(tabs, now.groups, now.active) }
  }

  shown = strip.lay_out(now.tabs, now.groups, now.active, now.width)
  spec planned = strip.reordered()
  for call in between {
    invariant strip.reordered() == planned

    call.make(edit strip)
  }

  (shown, strip.drop())
}

// The pointer presses at `x`, and is never reported more than half of the padding from there.
// Whatever else the caller does meanwhile, letting go changes nothing.
pub fn release_in_place(edit strip: Strip, x: Int, between: [Call]) -> List<Tab>? {
  proved require every call in between {
    call is not :start_drag(_)
      and if call is :drag_to(to) { -strip.style.padding <= 2 * (to - x) <= strip.style.padding }
  }

  claim result is none

  _ = strip.start_drag(x)
  for call in between {
    invariant strip.style == old strip.style and strip.is_only_pressed(x)

    call.make(edit strip)
  }

  strip.drop()
}
