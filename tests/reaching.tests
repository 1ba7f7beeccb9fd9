// The room that's kept for scrolling the unpinned tabs through.
import ./helpers { Window, numbered, places, shown, span, with_button }

// A new strip with 32 tabs, of which the first 12 are pinned at 0..432. Tab 22 is active.
fn mostly_pinned(width: Int) -> Window {
  var window = Window.new(numbered(32), width, style: with_button)
  for edit tab in window.tabs[..12] { tab.section = :pinned }
  window.active = 22
  window
}

test "the piles and then the active tab give way, so that scrolling can show each tab whole" {
  var window = mostly_pinned(600)
  expect places(window.draw())[20..23] == [span(432, 450), span(450, 550), span(550, 568)]
  expect window.draw().tabs[21].place.is_whole()

  layouts = [window.scroll(-5000)] + List.filled_by(700, _ => window.scroll(1))
  for at in 12..32 {
    expect layouts.any(layout => layout.tabs[at].place.is_whole())
  }
}

test "the active tab doesn't shrink while the piles have room to give" {
  var window = mostly_pinned(630)
  layout = window.draw()
  expect shown(layout)[12..] == [6, 2, 0, 0, 0, 0, 0, 0, 18, 114, 18, 0, 0, 0, 0, 0, 0, 0, 2, 6]
  expect layout.tab(22)?.place.visible == span(458, 572)
}

test "the active tab shrinks no further than any other tab" {
  var window = mostly_pinned(each(501, 536))
  expect window.draw().tabs[21].width() == 36
}

test "during a run the piles give way, but the active tab keeps its width" {
  var window = mostly_pinned(700)
  _ = window.draw()
  window.close(13, 432)
  window.width = 600
  visible = shown(window.draw())[12..].filter(width => width > 0)
  expect visible == [14, 8, 114]
}

test "enough pinned tabs hide all the others, even the active one, but not the new-tab button" {
  var window = Window.new(numbered(20), width: 600, style: with_button)
  for edit tab in window.tabs[..17] { tab.section = :pinned }
  window.active = 20
  for layout in [window.draw(), window.scroll(500)] {
    expect places(layout)[15..17] == [span(540, 562), span(562, 568)]
    expect shown(layout)[17..] == [0, 0, 0] and layout.new_tab == span(568, 600)
  }
}
