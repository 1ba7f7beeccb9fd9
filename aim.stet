// Brings the next close button to where the last one was clicked. Holding widths isn't enough for
// that, since the next tab may be wider or narrower, or have a label before it, or not exist.
import ./face { Face }
import ./layout { Layout, TabBox }
import ./row { Row, Target, next_is_the_first_closable, room_in_a_layout_is_room_in_the_row }
import ./rules
import ./span { Span }
import ./style { Style }
import ./tab { Tab, TabId }

pub type Aim {
  pub readonly button: Span,
  // The tabs that might take the place, best first. The clicked one leads, since the caller may
  // not remove it at once, or at all.
  pub readonly candidates: List<TabId>,
}

// Returns none if there's no close button under the pointer.
pub fn Aim.at(layout: Layout, pointer: Int) -> Aim? {
  clicked = try layout.tabs.find_where(box => box.place.visible.has(pointer))
  button = try layout.tabs[clicked].face.close
  if not button.has(pointer) { return none }

  ids = layout.tabs.map(box => box.id)
  Aim { button, candidates: ids[clicked..] + ids[..clicked].reversed() }
}

// A tab that opens later with the id of one that has closed isn't a candidate.
pub fn Aim.forget_closed(edit self, tabs: [Tab]) {
  claim @button == old @button and @candidates == rules.still_open(old @candidates, tabs)

  open = Set.of(tabs.map(tab => tab.id))
  proof filter_same(@candidates, id => open.has(id), id => rules.is_open(id, tabs))
  @candidates.retain(id => open.has(id))
}

pub data Landing { layout: Layout, scroll: Int }

// Slides the row to bring the next tab's button to the pointer. If that can't be done, the row
// stays at `scroll`, and any other tab's button that lies there is hidden, or one more click would
// close the wrong tab.
pub fn Aim.land(self, row: Row, scroll: Int) -> Landing {
  claim row.is_drawn_by(result.layout)
  claim rules.offers_only_the_next(result.layout, row.tabs(), @button, @candidates, row.style) by {
    next_is_the_first_closable(row, result.layout, @candidates)
  }

  claim if @is_sized_for(row.style) {
    rules.brings_the_next(
      result.layout,
      row.tabs(),
      row.active_id(),
      row.lane.end,
      @button,
      @candidates,
      row.style,
    )
  } by {
    room_in_a_layout_is_room_in_the_row(row, result.layout, @button)
  }

  next = row.first_closable(@candidates)
  if next is some(at) {
    target = Target { at, end: @button.end + row.style.padding }
    if @slide_to(row, target) is some(landing) { return landing }
  }

  var layout = row.layout(scroll, row.style.pile_width)
  @hide_other_buttons(edit layout.tabs, next)
  Landing { layout, scroll }
}

fn Aim.hide_other_buttons(self, edit boxes: [TabBox], next: Size?) {
  claim every at, was in old boxes {
    is_hidden = at != next and was.face.close is some(button) and button.overlaps(@button)
    boxes[at]
      == if is_hidden { TabBox { ..was, face: Face { ..was.face, close: none } } } else { was }
  }

  for at, edit box in boxes {
    if at != next and box.face.close is some(button) and button.overlaps(@button) {
      box.face.close = none
    }
  }
}

// Returns none if there's no room for this tab's button there, as when the active tab needs it.
fn Aim.slide_to(self, row: Row, target: Target) -> Landing? {
  claim if result is some(landing) {
    row.is_drawn_by(landing.layout)
      and target.at < landing.layout.tabs.size
      and landing.layout.tabs[target.at].face.close == @button
  }

  claim if @is_sized_for(row.style)
      and target.end == @button.end + row.style.padding
      and row.can_close(target.at)
      and row.has_room_for(target) {
    result is not none
  }

  scroll = row.scroll_to(target)

  // Near an end of the strip, the slivers of a pile may be all that's in the way.
  for pile_width in [row.style.pile_width, 0] {
    layout = row.layout(scroll, pile_width, target)
    if layout.tabs[target.at].face.close == @button { return Landing { layout, scroll } }
  }

  none
}

pub spec fn Aim.is_sized_for(self, style: Style) -> Bool {
  @button.start == @button.end - style.close_width
}
