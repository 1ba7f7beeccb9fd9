// A row of tabs that has been checked and sized, and can be placed at any scroll position.
import ./pile { Lane }
import ./shrink { Need }
import ./span { Pixels, Placement, Span }
import ./style { Style }
import ./tab { Problem, Tab, TabId, check_ids, count_pinned, position_of }

pub type Row {
  style: Style,
  widths: List<Pixels>,
  pinned_count: Size,
  active: Size?,
  // The part of the strip that the pinned tabs leave for the others.
  lane: Span,
}

pub fn Row.new(style: Style, tabs: [Tab], active_id: TabId?, width: Pixels) -> Row fails Problem {
  check_ids(tabs)
  pinned_count = count_pinned(tabs)
  active: Size? = if active_id is some(id) { position_of(tabs, id) } else { none }

  lane = Span { start: min(pinned_count * style.pinned_width, width), end: width }
  needs = tabs.map(tab => need_of(style, tab, tab.id == active_id, lane.width()))
  Row { style, widths: shrink.share(needs, width).widths, pinned_count, active, lane }
}

fn need_of(style: Style, tab: Tab, is_active: Bool, room: Int) -> Need {
  if tab.is_pinned() {
    return Need { least: style.pinned_width, most: style.pinned_width }
  }

  most = min(style.natural_width(tab.title_width, tab.has_icon), max(room, style.min_width))
  least = if is_active {
    style.active_min_width.clamp(style.min_width, most)
  } else {
    style.min_width
  }

  Need { least, most }
}

// The pinned tabs have a lane of their own, which never scrolls. It piles up only if they overflow
// the whole strip.
pub fn Row.place(self, scroll: Int) -> List<Placement> {
  pinned = @place_part(0, @pinned_count, Span { start: 0, end: @lane.start }, 0)
  pinned + @place_part(@pinned_count, @widths.size, @lane, scroll)
}

fn Row.place_part(self, from: Size, to: Size, span: Span, scroll: Int) -> List<Placement> {
  pile.arrange(@widths[from..to], Lane {
    span,
    active: if @active is some(at) and from <= at < to { at - from } else { none },
    scroll,
    pile_width: @style.pile_width,
    sliver_width: @style.sliver_width,
  })
}
