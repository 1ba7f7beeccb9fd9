// Brings the next close button to where the last one was clicked. Holding widths isn't enough for
// that, since the next tab may be wider or narrower, or have a label before it, or not exist.
import ./face { Face }
import ./layout { Layout, TabBox }
import ./row { NextTab, Position, Row }
import ./rules
import ./span { Span }
import ./style { Style }
import ./tab { Tab, TabId }

// The close button that was clicked, and the tabs that are in line for its place.
pub type Aim {
  pub readonly button: Span,
  // The tabs that might take the place, best first. The clicked one leads, since the caller may
  // not remove it at once, or at all.
  pub readonly candidates: List<TabId>,
}

// Returns none if there's no close button under the pointer.
pub fn Aim.at(layout: Layout, pointer: Int) -> Aim? {
  clicked = try layout.tabs.find_where(box => box.place.visible.has(pointer))
  button = try layout.tabs[clicked].face.close
  if not button.has(pointer) { return none }

  ids = layout.tabs.map(box => box.id)
  Aim { button, candidates: ids[clicked..] + ids[..clicked].reversed() }
}

// A tab that opens later with the id of one that has closed isn't a candidate.
pub fn Aim.forget_closed(edit self, tabs: [Tab]) {
  claim @button == old @button
  claim @candidates == rules.still_open(old @candidates, tabs)

  open = Set.of(tabs.map(tab => tab.id))
  proof filter_same(@candidates, id => open.has(id), id => rules.is_open(id, tabs))
  @candidates.retain(id => open.has(id))
}

pub data Landing { layout: Layout, position: Position }

// Hides any button but the next tab's that lies where the clicked one was, or one more click would
// close the wrong tab.
pub fn Aim.hide_other_buttons(self, edit boxes: [TabBox], next: Size?) {
  claim every at, was in old boxes {
    is_hidden = at != next and was.face.close is some(button) and button.overlaps(@button)
    boxes[at]
      == if is_hidden { TabBox { ..was, face: Face { ..was.face, close: none } } } else { was }
  }

  for at, edit box in boxes {
    if at != next and box.face.close is some(button) and button.overlaps(@button) {
      box.face.close = none
    }
  }
}

// Brings this tab's button as near as there's room for. Returns none if that isn't under the
// pointer, as when the active tab needs the room.
pub fn Aim.slide_to(self, pointer: Int, row: Row, at: Size) -> Landing? {
  spec can_arrive = @is_on_a_button(pointer, row.style) and row.can_close(at)
  claim if result is some(landing) {
    row.is_drawn_by(landing.layout)
      and layout.covers(landing.layout.tabs[at].face.close, pointer)
      and pointer < row.extent(landing.position).end
  }

  claim if can_arrive and row.has_room_for(at, @button.end) {
    result is some(landing) and landing.layout.tabs[at].face.close == @button
  }

  claim every end in pointer + 1..=pointer + row.style.close_width {
    if can_arrive and row.has_room_for(at, end) {
      result is some(landing) and layout.covers(landing.layout.tabs[at].face.close, pointer)
    }
  }

  end = row.nearest_room(at, @button.end)
  button = Span { start: end - row.style.close_width, end }
  if not button.has(pointer) { return none }

  slid = row.position_bringing(at, end + row.style.padding)

  // Near an end of the strip, the slivers of a pile may be all that's in the way.
  for position in [slid, Position { ..slid, has_slivers: false }] {
    drawn = row.layout(position, NextTab { at, is_tucked: true })
    if drawn.tabs[at].face.close == button { return Landing { layout: drawn, position } }
  }

  none
}

// Whether `button` is a whole close button in this style, with the pointer on it.
pub spec fn Aim.is_on_a_button(self, pointer: Int, style: Style) -> Bool {
  @button.start == @button.end - style.close_width and @button.start <= pointer < @button.end
}
