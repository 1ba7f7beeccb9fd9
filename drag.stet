// Follows a drag, from picking something up to letting it go.
import ./layout { DragBox, Layout }
import ./span { Pixels, Placement, Span }
import ./tab { Dragged }

pub type Drag {
  pub readonly dragged: Dragged,
  pub pointer: Int,
  // How far the pointer was from the start of the tab or label, when it picked that up.
  grip: Pixels,
}

// Returns none if the pointer is on a close button or on empty strip.
pub fn Drag.at(drawn: Layout, pointer: Int) -> Drag? {
  dragged: Dragged = match try drawn.hit(pointer) {
    :tab(id) => :tab(id)
    :label(id) => :group(id)
    :close(_) => return none
  }

  place = drawn.place_of(dragged) else panic("it was hit")
  Drag { dragged, pointer, grip: pointer - place.frame.start }
}

// Returns none if what was picked up has gone.
pub fn Drag.lay_out(self, drawn: Layout, width: Pixels) -> DragBox? {
  place = try drawn.place_of(@dragged)
  DragBox { dragged: @dragged, ghost: @ghost(place.frame.width(), width) }
}

fn Drag.ghost(self, width: Pixels, strip_width: Pixels) -> Placement {
  // The pointer may be any Int, so it's brought inside before the grip is subtracted.
  start = @pointer.clamp(@grip, @grip + max(strip_width - width, 0)) - @grip
  Placement {
    frame: Span { start, end: start + width },
    visible: Span { start, end: min(start + width, strip_width) },
  }
}
