import tabstrip { Problem, Tab }
import ./helpers { laid_out, numbered, places, shown, span, widths }

test "a strip may have no tabs, or no width" {
  expect laid_out([], none, 500).tabs.is_empty()
  expect shown(laid_out(numbered(3, pinned: 1), 3, 0)) == [0, 0, 0]
}

test "with room to spare, a tab fits its title, up to the widest allowed" {
  tabs = [
    Tab { id: 7, title_width: 500, section: :pinned },
    Tab { id: 3, title_width: 40 },
    Tab { id: 9, title_width: 40, has_icon: false },
    Tab { id: 1, title_width: 500 },
  ]

  layout = laid_out(tabs, 3, 1000)
  expect layout.tabs.map(box => box.id) == [7, 3, 9, 1]
  expect places(layout) == [span(0, 36), span(36, 136), span(136, 214), span(214, 454)]
}

test "crowded tabs fill the strip, and the active one stops shrinking first" {
  expect widths(laid_out(numbered(4, pinned: 1), 3, 337)) == [36, 101, 100, 100]
  expect widths(laid_out(numbered(4, pinned: 1), 3, 188)) == [36, 40, 72, 40]
}

test "tabs pile up once they're at their narrowest" {
  layout = laid_out(numbered(9, pinned: 1), 2, 180)
  expect widths(layout) == [36, 72, 36, 36, 36, 36, 36, 36, 36]
  expect shown(layout) == [36, 72, 36, 18, 0, 0, 6, 6, 6]
}

test "the active tab is whole in any strip that can hold it beside the pinned ones" {
  active = each(3..=12)
  layout = laid_out(numbered(12, pinned: 2), active, each(108, 109, 143, 144, 145, 300))
  expect layout.tabs[active - 1].place.is_whole()
  expect shown(layout)[..2] == [36, 36]
}

test "in a strip that's narrower still, the active tab has all that the pinned ones leave" {
  expect shown(laid_out(numbered(5, pinned: 2), 4, 100)) == [36, 36, 0, 28, 0]
}

test "pinned tabs pile up if they overflow the strip, and an active one stays whole" {
  expect shown(laid_out(numbered(7, pinned: 6), 5, 80)) == [26, 0, 6, 6, 36, 6, 0]
}

test "a list that contradicts itself is refused" {
  expect laid_out(numbered(2) + numbered(1), none, 500) fails :duplicate_tab(1)
  expect laid_out(numbered(2), 6, 500) fails :unknown_tab(6)
  expect laid_out(numbered(2, pinned: 1).reversed(), 2, 500) fails :pinned_after_unpinned(1)
}

test "a refusal says what's wrong, and with which id" {
  expect "{Problem.duplicate_tab(1)}" == "two tabs have the id 1"
  expect "{Problem.unknown_tab(2)}" == "the strip has no tab 2"
  expect "{Problem.pinned_after_unpinned(3)}" == "tab 3 is pinned, but comes after a tab that isn't"
  expect "{Problem.duplicate_group(4)}" == "two groups have the id 4"
  expect "{Problem.unknown_group(5)}" == "a tab is in group 5, which wasn't passed in"
  expect "{Problem.split_group(6)}" == "the tabs of group 6 aren't next to each other"
}
