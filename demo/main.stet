// Draws an editor's tabs in terminal cells, as its window narrows and someone closes, drags and
// opens them.
import tabstrip { DragBox, Group, Layout, Span, Strip, Style, Tab, TabId }

// A tab's id is its position here.
const titles: List<Text> = [
  "Inbox", "Chat", "main.c", "parser.c", "io.h", "guide.md", "faq.md", "Makefile", "test_parser.c",
  "notes", "lexer.c", "eval.c", "gc.c", "vm.c", "untitled",
]

// The tab that the new-tab button opens.
const untitled = titles.size - 1

const group_name = "docs"

const cells = Style {
  pinned_width: 3,
  min_width: 6,
  max_width: 20,
  active_min_width: 12,
  pile_width: 3,
  sliver_width: 1,
  padding: 1,
  gap: 1,
  icon_width: 1,
  close_width: 1,
  min_title_width: 4,
  new_tab_width: 3,
}

// The program owns its tabs, and the Strip only remembers how they were last shown.
type Editor { strip: Strip, tabs: List<Tab>, group: Group, active: TabId?, width: Int }

fn main() {
  var editor = Editor {
    strip: Strip.new(cells),
    tabs: List.filled_by(7, tab_for),
    group: Group { id: 1, label_width: group_name.size },
    active: 3,
    width: 87,
  }

  editor.show("Two pinned tabs, three files and a group. The active tab is in brackets.")
  editor.width = 56
  editor.show("In a narrower window they shrink, and some lose their close buttons.")
  editor.group.is_collapsed = true
  editor.show("The group collapses.")
  for id in 7..untitled { editor.tabs.push(tab_for(id)) }
  editor.active = 9
  editor.show("With more files, the excess piles up.")
  editor.strip.scroll_by(100)
  editor.show("The wheel scrolls to the other end.")

  pointer = editor.strip.last_layout.tab(9)?.face.close?.start else panic("it's the active tab")
  for _ in 0..3 {
    editor.click(pointer)
    editor.show("A click closes a tab, and the next button arrives.", pointer)
  }

  editor.strip.pointer_left()
  editor.show("The pointer leaves, and the tabs are sized afresh.")

  editor.pick_up(editor.strip.last_layout.groups[0].label.visible.start)
  editor.strip.drag_to(7)
  editor.show("The group is dragged by its label. The bar marks where it would land.")

  // A real program would take one of these steps at each tick of a timer.
  while editor.lay_out().drag?.scroll_toward is some(side) {
    editor.strip.scroll_by(if side is :start { -1 } else { 1 })
  }

  editor.show("It waits near the start, so the row scrolls.")
  editor.drop()
  editor.group.is_collapsed = false
  editor.show("It's dropped there, and opened.")

  editor.pick_up(28)
  editor.strip.drag_to(19)
  editor.show("A file is dragged between the group's tabs.")
  editor.drop()
  editor.show("Dropping it there adds it to the group.")

  editor.click(editor.strip.last_layout.new_tab?.start else panic("there's room for it"))
  editor.show("A click on the + opens a tab.")
}

fn tab_for(id: TabId) -> Tab {
  section: tabstrip.Section = match id {
    0 | 1 => :pinned
    5 | 6 => :group(1)
    else => :ungrouped
  }

  Tab { id, title_width: titles[id].size, section, has_icon: section is :pinned }
}

fn Editor.click(edit self, x: Int) {
  match @strip.last_layout.hit(x) else return {
    :tab(id) => @active = id
    :label(_) => @group.is_collapsed = not @group.is_collapsed
    :new_tab => {
      @tabs.push(tab_for(untitled))
      @active = untitled
    }
    :close(id) => {
      @strip.hold_for_close(x)
      at = @tabs.find_where(tab => tab.id == id) else panic("only open tabs are drawn")
      _ = @tabs.remove(at)
      if @active == id { @active = @tabs.get(min(at, @tabs.size - 1))?.id }
    }
  }
}

fn Editor.pick_up(edit self, x: Int) { _ = @strip.start_drag(x) }

fn Editor.drop(edit self) {
  if @strip.drop() is some(reordered) { @tabs = reordered }
}

fn Editor.lay_out(edit self) -> Layout { @strip.lay_out(@tabs, [@group], @active, @width) }

fn Editor.show(edit self, caption: Str, pointer: Int? = none) {
  layout = @lay_out()
  Console.print(caption)
  if layout.drag is some(drag) { Console.print(draw_drag(drag, @width)) }
  Console.print(draw(layout, @active, @width))
  Console.print(if pointer is some(x) { "^".pad_start(x + 1) } else { "" })
}

fn draw(layout: Layout, active: TabId?, width: Int) -> Text {
  var line = List.filled(width, u8(' '))
  for group in layout.groups {
    paint(edit line, "<{group_name}>", group.label.frame.start, group.label.visible)
  }

  for box in layout.tabs {
    inside = " ".repeat(box.width() - 2)
    outline = if box.id == active { "[{inside}]" } else { "/{inside}\\" }
    paint(edit line, outline, box.place.frame.start, box.place.visible)
    if box.face.icon is some(icon) { paint(edit line, titles[box.id], icon.start, icon) }
    if box.face.title is some(title) { paint(edit line, titles[box.id], title.start, title) }
    if box.face.close is some(close) { paint(edit line, "x", close.start, close) }
  }

  if layout.new_tab is some(button) { paint(edit line, "(+)", button.start, button) }
  line.utf8_lossy().trim_end()
}

// Draws the ghost on one line, and any marker on the next.
fn draw_drag(drag: DragBox, width: Int) -> Text {
  inside = drag.ghost.frame.width() - 2
  ghost = match drag.dragged {
    :tab(id) => "/{titles[id].first_bytes(inside).pad_end(inside)}\\"
    :group(_) => "<{group_name}>"
  }

  var line = List.filled(width, u8(' '))
  paint(edit line, ghost, drag.ghost.frame.start, drag.ghost.visible)
  bar = if drag.marker is some(marker) { "|".pad_start(marker.x + 1) } else { "" }
  "{line.utf8_lossy().trim_end()}\n{bar}"
}

fn paint(edit line: [u8], text: Str, start: Int, clip: Span) {
  for offset, letter in text.bytes {
    if clip.has(start + offset) { line[start + offset] = letter }
  }
}
