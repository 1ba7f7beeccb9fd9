import tabstrip { Group, Strip, Style, Tab }
import ./helpers { numbered, shown, widths }

const largest = 0x7fff_ffff

test "the largest measurements don't overflow" {
  style = Style {
    pinned_width: each(1, largest),
    min_width: each(36, largest),
    max_width: largest,
    active_min_width: largest,
    pile_width: largest,
    sliver_width: largest,
    gap: largest,
    icon_width: largest,
    min_title_width: largest,
  }

  var strip = Strip.new(style), tabs = numbered(6, pinned: 1, title_width: largest)
  tabs[2] = Tab { id: Int.min_value(), title_width: largest, section: :group(Int.max_value()) }
  groups = [Group { id: Int.max_value(), label_width: largest }]
  for scroll in [Int.max_value(), Int.min_value()] {
    strip.scroll_by(scroll)
    strip.scroll_by(scroll)
    layout = strip.lay_out(tabs, groups, 4, largest)
    expect layout.tabs.last()?.place.visible.end == largest
    strip.hold_for_close(layout.tab(4)?.face.close?.start else scroll)

    // Hidden frames may move, since the row scrolls to a clicked tab that had stopped at a pile.
    held = strip.lay_out(tabs, groups, 4, largest)
    expect widths(held) == widths(layout) and shown(held) == shown(layout)
    expect held.tab(4) == layout.tab(4)
  }
}

test "a run of closes works in the middle of ten thousand tabs" {
  var strip = Strip.new(), tabs = numbered(10_000, pinned: 5)
  button = strip.lay_out(tabs, [], 5000, 1200).tabs[5000].face.close else panic("it's active")
  for id in 5000..5003 {
    expect strip.last_layout.hit(button.start) == :close(id)
    strip.hold_for_close(button.start)
    _ = tabs.remove(5000)
    expect strip.lay_out(tabs, [], id + 1, 1200).tabs[5000].place.is_whole()
  }
}
