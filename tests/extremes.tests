import random
import tabstrip { Group, Section, Strip, Style, Tab }
import ./helpers { numbered, shown, widths }

const largest = 0x7fff_ffff

test "the largest measurements don't overflow" {
  style = Style {
    pinned_width: each(1, largest),
    min_width: each(36, largest),
    max_width: largest,
    active_min_width: largest,
    pile_width: largest,
    sliver_width: largest,
    gap: largest,
    icon_width: largest,
    min_title_width: largest,
  }

  var strip = Strip.new(style), tabs = numbered(6, pinned: 1, title_width: largest)
  tabs[2] = Tab { id: Int.min_value(), title_width: largest, section: :group(Int.max_value()) }
  groups = [Group { id: Int.max_value(), label_width: largest }]
  for scroll in [Int.max_value(), Int.min_value()] {
    strip.scroll_by(scroll)
    strip.scroll_by(scroll)
    layout = strip.lay_out(tabs, groups, 5, largest)
    expect layout.tabs.last()?.place.visible.end == largest
    strip.hold_for_close(layout.tab(5)?.face.close?.start else scroll)

    // Another tab may show, since the row scrolls to a clicked tab that had stopped at a pile.
    held = strip.lay_out(tabs, groups, 5, largest)
    expect widths(held) == widths(layout) and shown(held).sorted() == shown(layout).sorted()
    expect held.tab(5) == layout.tab(5)
  }
}

// A length at or near either end of the range, or anywhere in it.
fn any_length(edit rng: random.Rng) -> Int {
  match rng.below(4) {
    0 => rng.below(3)
    1 => rng.below(300)
    2 => largest - rng.below(3)
    else => rng.below(largest)
  }
}

fn any_style(edit rng: random.Rng) -> Style {
  min_width = max(any_length(edit rng), 1)
  close_width = any_length(edit rng).clamp(1, min_width)
  Style {
    pinned_width: max(any_length(edit rng), 1),
    min_width,
    max_width: max(any_length(edit rng), min_width),
    active_min_width: any_length(edit rng),
    pile_width: any_length(edit rng),
    sliver_width: any_length(edit rng),
    padding: min(any_length(edit rng), (min_width - close_width) / 2),
    gap: any_length(edit rng),
    icon_width: any_length(edit rng),
    close_width,
    min_title_width: any_length(edit rng),
    new_tab_width: if rng.below(2) == 0 { 0 } else { any_length(edit rng) },
  }
}

fn any_tabs(edit rng: random.Rng) -> List<Tab> {
  pinned = rng.below(3)
  var tabs = List<Tab>()
  for id in 0..8 {
    section: Section = if id < pinned {
      :pinned
    } else if id is 4 | 5 {
      :group(1)
    } else {
      :ungrouped
    }

    tab = Tab { id, title_width: any_length(edit rng), section, has_icon: rng.below(2) == 0 }
    if rng.below(4) > 0 { tabs.push(tab) }
  }

  tabs
}

test "no mix of tiny and huge measurements makes a call panic" (seed: u32) {
  var rng = random.new(seed), strip = Strip.new(any_style(edit rng))
  for _ in 0..40 {
    tabs = any_tabs(edit rng)
    group = Group { id: 1, label_width: any_length(edit rng), is_collapsed: rng.below(2) == 0 }
    layout = strip.lay_out(tabs, [group], tabs.get(rng.below(9))?.id, any_length(edit rng))
    buttons = layout.tabs.filter_map(box => box.face.close)
    length = any_length(edit rng)
    far = [Int.min_value(), -length, length, Int.max_value()][rng.below(4)]
    match rng.below(6) {
      0 => strip.pointer_left()
      1 => strip.scroll_by(far)
      2 => strip.hold_for_close(far)
      else => if rng.choice(buttons) is some(button) { strip.hold_for_close(button.start) }
    }
  }
}

test "no drag among tiny and huge measurements makes a call panic" (seed: u32) {
  var rng = random.new(seed), strip = Strip.new(any_style(edit rng)), tabs = any_tabs(edit rng)
  for _ in 0..60 {
    group = Group { id: 1, label_width: any_length(edit rng), is_collapsed: rng.below(2) == 0 }
    layout = strip.lay_out(tabs, [group], tabs.get(rng.below(9))?.id, any_length(edit rng))
    length = any_length(edit rng)
    far = [Int.min_value(), -length, length, Int.max_value()][rng.below(4)]
    if layout.drag is none { _ = strip.start_drag(length) }
    match rng.below(8) {
      0 => strip.pointer_left()
      1 => strip.scroll_by(far)
      2 => strip.hold_for_close(far)
      3 | 4 => tabs = strip.drop() else tabs
      else => strip.drag_to(far)
    }
  }
}

test "a run of closes works in the middle of ten thousand tabs" {
  var strip = Strip.new(), tabs = numbered(10_000, pinned: 5)
  button = strip.lay_out(tabs, [], 5001, 1200).tabs[5000].face.close else panic("it's active")
  for id in 5001..5004 {
    expect strip.last_layout.hit(button.start) == :close(id)
    strip.hold_for_close(button.start)
    _ = tabs.remove(5000)
    expect strip.lay_out(tabs, [], id + 1, 1200).tabs[5000].place.is_whole()
  }
}
