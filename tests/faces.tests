import tabstrip { Face, Strip, Style, Tab }
import ./helpers { laid_out, numbered, span }

// The face of a tab that has a strip of this width to itself.
fn face_at(width: Int, is_active: Bool) -> Face {
  laid_out(numbered(1), if is_active { 1 } else { none }, width).tabs[0].face
}

test "a tab loses its close button first, and then its title" {
  expect face_at(92, false) == Face { icon: span(8, 24), title: span(30, 62), close: span(68, 84) }
  expect face_at(91, false) == Face { icon: span(8, 24), title: span(30, 83) }
  expect face_at(39, false) == Face { icon: span(8, 24), title: span(30, 31) }
  expect face_at(38, false) == Face { icon: span(8, 24) }
}

test "the active tab keeps its close button longest" {
  expect face_at(72, true) == Face { icon: span(8, 24), title: span(30, 42), close: span(48, 64) }
  expect face_at(54, true) == Face { icon: span(8, 24), close: span(30, 46) }
  expect face_at(36, true) == Face { close: span(12, 28) }
}

test "a title doesn't come back when the icon goes" {
  expect face_at(53, true) == Face { close: span(29, 45) }
}

test "no part of a face comes back as its tab narrows" {
  style = Style {
    min_width: 18,
    padding: each(0, 1),
    gap: each(0, 6),
    icon_width: each(1, 16, 40),
    min_title_width: each(1, 32),
  }

  tab = Tab { id: 1, title_width: each(1, 100), has_icon: each(false, true) }
  active = each(none, some(1))
  var strip = Strip.new(style), wider = strip.lay_out([tab], [], active, 240).tabs[0].face
  for width in reverse style.min_width..240 {
    face = strip.lay_out([tab], [], active, width).tabs[0].face
    expect face.icon is none or wider.icon is not none
    expect face.title is none or wider.title is not none
    expect face.close is none or wider.close is not none
    wider = face
  }
}

test "the active tab's title can be read in a crowded strip" {
  var strip = Strip.new()
  tabs = strip.lay_out(numbered(20), [], 5, 1280).tabs
  expect tabs[4].place.visible == span(248, 362) and tabs[4].face.title?.width() == 54
  for neighbor in [tabs[3], tabs[5]] {
    expect neighbor.width() == 62 and neighbor.face.title?.width() == 24
  }
}

test "by default, no tab shows more of the same title than the active one, but for an odd pixel" {
  has_icon = each(true, false)
  title_width = each(10, 40, 300)
  tabs = numbered(each(2, 7), title_width: title_width).map(tab => Tab { ..tab, has_icon })
  var strip = Strip.new()
  active_least = min(strip.lay_out(tabs, [], 2, 1700).tabs[1].width(), 114)
  for width in 0..1700 {
    // Here the active tab shrinks further, so that the others can be reached.
    if 36 < width < active_least + 36 { continue }

    boxes = strip.lay_out(tabs, [], 2, width).tabs
    active = boxes[1]
    for box in boxes {
      odd_pixel = if box.width() > active.width() { 1 } else { 0 }
      readable = min(box.face.title?.width() else 0, title_width)
      expect readable <= (active.face.title?.width() else 0) + odd_pixel
    }
  }
}

test "a short title doesn't cost a tab its close button" {
  layout = laid_out([Tab { id: 1, title_width: 5, has_icon: false }], none, 500)
  expect layout.tabs[0].face == Face { title: span(8, 13), close: span(19, 35) }
}

test "a pinned tab shows its icon, or its title if it has none, and never a close button" {
  var tabs = numbered(2, pinned: 2)
  tabs[1].has_icon = false
  layout = laid_out(tabs, each(1, 2), 500)
  expect layout.tabs.map(box => box.face)
    == [Face { icon: span(10, 26) }, Face { title: span(44, 64) }]
}

test "a pinned tab's icon needs no padding" {
  var strip = Strip.new(Style { pinned_width: 16 })
  expect strip.lay_out(numbered(1, pinned: 1), [], 1, 500).tabs[0].face
    == Face { icon: span(0, 16) }
}

test "a title that's partly covered is cut short" {
  layout = laid_out([Tab { id: 1, title_width: 100, has_icon: false }], none, 20)
  expect layout.tabs[0].face == Face { title: span(0, 12) }
}

test "an icon or a button that's partly covered isn't shown" {
  expect face_at(35, false).icon is not none
  expect face_at(27, false).icon is none
  expect face_at(23, true).close is none
}

test "a click finds the tab or the button that shows there" {
  layout = laid_out(numbered(2), 1, 500)
  expect layout.hit(-1) is none and layout.hit(320) is none
  expect layout.hit(135) == :tab(1) and layout.hit(152) == :tab(1) and layout.hit(160) == :tab(2)
  expect layout.hit(136) == :close(1) and layout.hit(151) == :close(1)
  expect laid_out(numbered(20), 1, 200).hit(195) == :tab(20)
}
