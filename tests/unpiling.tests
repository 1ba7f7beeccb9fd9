// A row that runs out during a run of closes, while its start is piled up.
import tabstrip { Group, Layout, TabId }
import ./helpers { Window, compact, crowded, numbered, places, shown, span }

fn at_the_end() -> Window { crowded(active: 60, style: compact) }

// Closes whichever tab is there, makes the last one active, and returns the one that was closed.
fn middle_click(edit window: Window, pointer: Int) -> TabId? {
  id = try window.draw().tabs.first_where(box => box.place.visible.has(pointer))?.id
  window.close(id, pointer)
  window.active = window.tabs.last()?.id
  id
}

// With one close, removes all but the first few tabs, and makes the last of those active.
fn keep_only(edit window: Window, count: Size, pointer: Int) -> Layout {
  window.strip.hold_for_close(pointer)
  window.tabs.truncate(count)
  window.active = count
  window.draw()
}

test "when middle clicks reach the row's end, the tabs before come out of the pile" {
  var window = at_the_end()
  for id in 53..=60 { expect middle_click(edit window, 300) == id }
  for id in [52, 51] {
    expect window.draw().tab(id)?.place.visible == span(282, 318)
    expect middle_click(edit window, 300) == id
  }
}

test "a row that comes out of its pile stops when nothing is left there" {
  var window = at_the_end()
  expect places(keep_only(edit window, 8, 300))
    == List.filled_by(8, at => span(36 * at, 36 * at + 36))
}

test "a row with no pile stays still when it ends short of the pointer" {
  var window = Window.new(numbered(4), width: 800, style: compact)
  window.close(4, 500)
  layout = window.draw()
  expect places(layout) == [span(0, 160), span(160, 320), span(320, 480)]
  expect layout.hit(500) is none
}

test "a row that ends at the pointer moves, and one that ends a pixel later doesn't" {
  var window = at_the_end()
  pointer = each(275, 276)
  expected = if pointer == 275 { span(240, 276) } else { span(258, 294) }
  expect keep_only(edit window, 52, pointer).tab(52)?.place.visible == expected
}

test "a row that comes out of its pile stops when its end reaches the strip's" {
  var window = at_the_end()
  expect keep_only(edit window, 59, 595).tab(59)?.place.visible == span(564, 600)
}

test "a row that comes out of its pile centers its last unfolded tab, and not a label after it" {
  var window = at_the_end()
  window.tabs[40].section = :group(1)
  window.groups.push(Group { id: 1, label_width: 24, is_collapsed: true })
  window.strip.hold_for_close(300)
  window.tabs.truncate(41)
  window.active = 40
  layout = window.draw()
  expect layout.tab(40)?.place.visible == span(282, 318) and layout.hit(318) == :label(1)
}

test "a row comes out of its pile even after a scroll" {
  var window = at_the_end()
  window.close(53, 300)
  _ = window.scroll(-1)
  window.tabs.truncate(40)
  window.active = 40
  expect window.draw().tab(40)?.place.visible == span(282, 318)
  expect window.scroll(5).tab(40)?.place.visible == span(282, 318)
  expect window.scroll(-5).tab(40)?.place.visible == span(287, 323)
}

test "a row comes out of its pile after a click on a button, if the next one misses" {
  var window = at_the_end()
  expect window.draw().hit(580) == :close(60)
  window.width = 500
  expect keep_only(edit window, 40, 580).tab(40)?.place.visible == span(464, 500)
}

test "with the pointer on the pile, the row stays still, and the wheel brings it straight out" {
  var window = at_the_end()
  expect shown(keep_only(edit window, 8, 30)) == [6, 6, 6, 0, 0, 0, 0, 36]
  expect shown(window.scroll(-10)) == [6, 6, 6, 0, 0, 0, 10, 36]
}
