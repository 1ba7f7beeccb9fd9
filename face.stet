// Decides which of a tab's icon, title and close button it has room to show, and where.
import ./span { Placement, Span }
import ./style { Style }
import ./tab { Tab }

// Each part is none if it doesn't show. Those that do are inside the visible part of the tab.
pub data Face { icon: Span? = none, title: Span? = none, close: Span? = none }

// As a tab narrows it loses its close button, then its title and then its icon. One that
// `keeps_close` loses its close button last. A pinned tab has only its icon, or else its title.
pub fn face_of(style: Style, tab: Tab, place: Placement, keeps_close: Bool) -> Face {
  claim result.fits_in(place.visible) and result.ends_with_button(place.frame, style)
  claim if tab.section is :pinned { result.close is none }

  // The title goes before the icon does, and a button that may go goes before either.
  spec lacks_icon = tab.has_icon and style.icon_width > 0 and result.icon is none
  claim if place.visible == place.frame and lacks_icon { result.title is none }
  claim if place.visible == place.frame and not keeps_close and result.close is not none {
    not lacks_icon and (result.title?.width() else 0) >= min(tab.title_width, style.min_title_width)
  }

  var start = place.frame.start + style.padding, end = place.frame.end - style.padding
  var face = Face {}

  close_room = if keeps_close { style.close_width } else { room_for_everything(style, tab) }
  if not tab.is_pinned() and end - start >= close_room {
    face.close = if_uncovered(Span { start: end - style.close_width, end }, place)
    end -= style.close_width + style.gap
  }

  if tab.has_icon and tab.is_pinned() and style.icon_width <= place.frame.width() {
    start = place.frame.start + (place.frame.width() - style.icon_width) / 2
    return Face { icon: if_uncovered(Span { start, end: start + style.icon_width }, place) }
  }

  if tab.has_icon {
    if end - start < style.icon_width { return face }

    face.icon = if_uncovered(Span { start, end: start + style.icon_width }, place)
    start += style.icon_width + style.gap
  }

  start = max(start, place.visible.start)
  end = min(end, place.visible.end)
  if start < end { face.title = Span { start, end } }
  face
}

fn room_for_everything(style: Style, tab: Tab) -> Int {
  style.content_width(min(tab.title_width, style.min_title_width), tab.has_icon)
}

// An icon or a button shows whole or not at all.
fn if_uncovered(part: Span, place: Placement) -> Span? {
  if place.visible.contains(part) and not part.is_empty() { part } else { none }
}

// The parts that show are inside `visible`, in the order icon, title and button, with no overlap.
pub spec fn Face.fits_in(self, visible: Span) -> Bool {
  is_inside(@icon, visible)
    and is_inside(@title, visible)
    and is_inside(@close, visible)
    and is_before(@icon, @title)
    and is_before(@title, @close)
    and is_before(@icon, @close)
}

// A close button that shows is whole, and at the end of the frame.
pub spec fn Face.ends_with_button(self, frame: Span, style: Style) -> Bool {
  if @close is some(button) {
    button.end == frame.end - style.padding and button.start == button.end - style.close_width
  }
}

spec fn is_inside(part: Span?, visible: Span) -> Bool {
  if part is some(span) { visible.start <= span.start < span.end <= visible.end }
}

spec fn is_before(first: Span?, second: Span?) -> Bool {
  if first is some(left) and second is some(right) { left.end <= right.start }
}
