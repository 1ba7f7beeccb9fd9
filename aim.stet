// Brings the next close button to where the last one was clicked. Holding widths isn't enough for
// that, since the next tab may be wider or narrower, or have a label before it, or not exist.
import ./layout { Layout }
import ./row { Row, Target }
import ./span { Span }
import ./tab { TabId }

pub type Aim {
  button: Span,
  // The tabs that might take the place, best first. The clicked one leads, since the caller may
  // not remove it at once, or at all.
  candidates: List<TabId>,
}

// Returns none if there's no close button under the pointer.
pub fn Aim.at(layout: Layout, pointer: Int) -> Aim? {
  clicked = try layout.tabs.find_where(box => box.place.visible.has(pointer))
  button = try layout.tabs[clicked].face.close
  if not button.has(pointer) { return none }

  ids = layout.tabs.map(box => box.id)
  Aim { button, candidates: ids[clicked..] + ids[..clicked].reversed() }
}

pub data Landing { layout: Layout, scroll: Int }

// Returns none if no tab is left to close, or the active tab needs the room.
pub fn Aim.land(self, row: Row) -> Landing? {
  claim if result is some(landing) { row.is_drawn_by(landing.layout) }

  at = try row.first_closable(@candidates)
  target = Target { at, end: @button.end + row.style.padding }
  scroll = row.scroll_to(target)

  // Near an end of the strip, the slivers of a pile may be all that's in the way.
  for pile_width in [row.style.pile_width, 0] {
    layout = row.layout(scroll, pile_width, target)
    if layout.tabs[at].face.close == @button { return Landing { layout, scroll } }
  }

  none
}
