# tabstrip
This Stet package lays out a strip of tabs for a program, such as an editor or a browser, that may
have more of them than fit. You give it the tabs and the strip's width, and it tells you where to
draw each one. You keep the tabs and do the drawing.

It shrinks the tabs, decides which of them still show an icon or a close button, and piles up the
excess at both ends. While someone closes one tab after another, it holds their widths and brings
each close button to the pointer. It also handles pinned tabs, collapsible groups, dragging and a
new-tab button.

    /I\/C\/main.c x\[parser.c x]/io.h x\<docs>/guide.md x\/faq.md x\(+)   with room
    /I\/C\/main x\[parser.c x]/io.h \<docs>/guide\/faq.m\(+)              shrunk
    /I\/C\/m/pars\/io.h\<docs>/Make\/test\[notes x]le\\\\(+)              piled

                   /main\                                                 a dragged tab's ghost
                      |                                                   and its marker
    /I\/C\<docs>/guid\/faq.\/main\/pars\/io.h\\\[gc.c x]\(+)

Those pictures are from the demo, which draws a strip in terminal cells and plays some clicks and
drags on it. To see it, run `stet run demo/main.stet` in this folder.

## Words used here
- The **strip** is the whole width that you have for tabs. The **row** is the tabs and their groups'
  labels, side by side, and may be shorter or longer than the strip.
- The tabs' **room** is the part of the strip that they may use. That's all of it, less what's set
  aside for a new-tab button. The unpinned tabs' room is what the pinned ones leave of that.
- A **pinned** tab comes before the others, doesn't shrink, and has no close button and no group.
- A tab is **folded** when it's hidden in a collapsed group. The active tab is never folded.
- A **pile** is where tabs that don't fit overlap, at one end of their room. A few of them show a
  thin **sliver**, and the rest are hidden. The **view** is the part of the row that shows between
  the piles.
- A **run** of closes lasts from when the pointer closes a tab until you say that it has left the
  strip. During a run each tab is **held**, which means that it keeps its width.
- After a click on a close button, the **next tab** is the one that another click there should
  close. That's the clicked tab for as long as you keep it, then the one after it, or at the row's
  end the one before. A few are skipped, such as folded ones, as NOTES.md says.
- The **next button** is that tab's close button. It **misses** if it can't be brought to the
  pointer.

## Laying out and drawing
Add the package to your project with `stet add PATH_TO_THIS_FOLDER local/tabstrip`. Each example
here is a whole program, which you can save as src/main.stet and start with `stet run`.

```stet
import local/tabstrip { Group, Strip, Tab }

fn main() {
  var strip = Strip.new()  // Keep this for as long as the strip is on the screen.
  tabs = [
    Tab { id: 1, title_width: 40, section: :pinned },
    Tab { id: 2, title_width: 120 },
    Tab { id: 3, title_width: 90, section: :group(7) },
    Tab { id: 4, title_width: 200, section: :group(7) },
  ]
  groups = [Group { id: 7, label_width: 34 }]

  layout = strip.lay_out(tabs, groups, active: 2, width: 446)
  for box in layout.tabs {
    Console.print("tab {box.id} at {box.place.visible.start}..{box.place.visible.end}")
  }

  for box in layout.groups {
    Console.print("label {box.id} at {box.label.visible.start}..{box.label.visible.end}")
  }
}
```
```text
tab 1 at 0..36
tab 2 at 36..156
tab 3 at 206..326
tab 4 at 326..446
label 7 at 156..206
```

Call `lay_out` again whenever anything changes. It returns a `Layout`, and the strip keeps that as
`last_layout`. `active` may be none. `Strip.new` can take a `Style`, whose measurements are listed
in style.stet.

**To draw** a box in `layout.tabs`, paint the tab in `place.frame`, clipped to `place.visible`. The
visible parts don't overlap, so any order will do. `face` says where the icon, title and close
button go, and each is none if it doesn't show. A box in `layout.groups` has its `label`, which is
drawn the same way, and an `extent` to underline. `layout.tab(id)` finds one tab's box. For a
right-to-left strip, mirror every x.

**To handle a click,** call `layout.hit(x)`. It returns `:tab(id)`, `:close(id)`,
`:label(group_id)`, `:new_tab` or none.

**To scroll** through the piles, as a wheel would, call `strip.scroll_by(distance)`. A positive
distance goes toward the last tab. A scroll that can't move the row changes nothing.

**Lengths** are whole numbers in your own unit, from 0 to 2^31 - 1. For tabs of equal width, as in a
browser, give them all the same `title_width`. A length out of range is a panic, and so is a style
whose `min_width` can't hold a close button or exceeds its `max_width`.

**Pinned tabs** get their room first, so enough of them hide all the others, even the active one.

**`lay_out` fails** with a `Problem`, and changes nothing, if an id is repeated or unknown, a pinned
tab follows an unpinned one, or a group's tabs aren't next to each other.

A layout of 100 tabs takes about 15 µs, one of 10,000 takes 1.5 ms, and one of a million takes half
a second. During a drag, it takes about a fifth longer.

## Closing tabs
When the pointer closes a tab, by its button or by a middle click, call `hold_for_close` with the
pointer's place. That starts a run, or continues one. Then remove the tab from your list, and lay
out again. When the pointer leaves the strip, call `pointer_left`, since nothing else ends the run.
`strip.is_holding` says whether one is under way.

```stet
import local/tabstrip { Strip, Tab }

fn main() {
  var strip = Strip.new()
  var tabs = List.filled_by(5, at => Tab { id: at + 1, title_width: 100 })
  var layout = strip.lay_out(tabs, [], active: 1, width: 600)

  // Someone clicks three times at x = 220, without moving the pointer.
  for _ in 0..3 {
    if layout.hit(220) is some(:close(id)) {
      strip.hold_for_close(220)
      tabs.retain(tab => tab.id != id)
      layout = strip.lay_out(tabs, [], active: 1, width: 600)
      Console.print("closed tab {id}, and tab 1 is {layout.tabs[0].width()} wide")
    }
  }

  strip.pointer_left()
  layout = strip.lay_out(tabs, [], active: 1, width: 600)
  Console.print("the pointer left, and tab 1 is {layout.tabs[0].width()} wide")
}
```
```text
closed tab 2, and tab 1 is 120 wide
closed tab 3, and tab 1 is 120 wide
closed tab 4, and tab 1 is 120 wide
the pointer left, and tab 1 is 160 wide
```

If you remove the active tab, pass another as `active`, or none.

**Beware of double clicks.** When the first click selects or opens a tab, the layout changes, and
the second can land on a close button. With 60 tabs in a strip that's 600 wide, a click at 170
selects tab 3, and 170 is then on its close button. A double click on the new-tab button can
likewise hit the close button of the tab that it opened. So if the first click of a double click
selected or opened a tab, ignore a `:close` from the second.

**A tab's id** may be used again once a layout has gone without it, and the tab that has it then is
a new one. Any sooner, it's taken for the same tab, which you chose not to close.

## The new-tab button
Give the style a `new_tab_width`. It's 0 by default, which means that there's no button.

```stet
import local/tabstrip { Strip, Style, Tab }

fn main() {
  var strip = Strip.new(Style { new_tab_width: 32 })
  var tabs: List<Tab> = [Tab { id: 1, title_width: 40 }, Tab { id: 2, title_width: 40 }]

  layout = strip.lay_out(tabs, [], active: 1, width: 600)
  if layout.new_tab is some(button) { Console.print("+ at {button.start}..{button.end}") }  // 200..232

  // Opening the tab is up to you.
  if layout.hit(210) == :new_tab { tabs.push(Tab { id: 3, title_width: 40 }) }
}
```

The button starts where the row ends. The tabs are laid out as in a strip that's narrower by its
width, so in a crowded strip it's at the very end. It never shrinks, but `layout.new_tab` is none in
three cases:
- The strip is narrower than the button.
- The strip can hold the active tab, but not with the button.
- During a run, the button would overlap the close button that was last clicked.

## Dragging
The row isn't rearranged during a drag. You draw a **ghost** of what's dragged above it, and a
**marker** where that would land. The drop then gives you the new list.

```stet
import local/tabstrip { Group, Strip, Tab }

fn main() {
  var strip = Strip.new()
  var tabs: List<Tab> = [
    Tab { id: 1, title_width: 40 },
    Tab { id: 2, title_width: 40, section: :group(7) },
    Tab { id: 3, title_width: 40, section: :group(7) },
  ]
  groups = [Group { id: 7, label_width: 34 }]
  _ = strip.lay_out(tabs, groups, active: 1, width: 600)

  _ = strip.start_drag(20)  // That's on tab 1.
  strip.drag_to(260)        // That's on the first half of tab 3.

  if strip.lay_out(tabs, groups, active: 1, width: 600).drag is some(drag) {
    Console.print("ghost at {drag.ghost.frame.start}")                        // 240
    if drag.marker is some(marker) { Console.print("marker at {marker.x}") }  // 250
  }

  if strip.drop() is some(reordered) { tabs = reordered }
  Console.print("{tabs.map(tab => tab.id)}")  // [2, 1, 3], all in group 7
}
```

- `start_drag(x)` picks up what the last layout shows at `x`, and returns `:tab(id)`, or for a label
  `:group(id)`. It returns none on a button or on empty strip.
- `drag_to(x)` reports the pointer during a drag, even outside the strip.
- `drop()` ends the drag, and returns the last layout's list, changed as its marker showed. It
  returns none if there was no marker or no drag.
- `cancel_drag()` just ends the drag.

During a drag, each layout has a `drag` with these fields:

| Field | What it is |
|-|-|
| `dragged` | What was picked up. |
| `ghost` | Where to draw that tab or label above the row: in `frame`, clipped to `visible`. |
| `marker` | The `x` where a drop would land, and the `group` that a tab would then be in, if any. It's none if dropping would change nothing. |
| `scroll_toward` | `:start`, `:end` or none. While it's set, call `scroll_by` on a timer, with a negative distance for `:start`, and lay out again. |

You can start a drag on every press, and drop on every release. Until `drag_to` reports the pointer
more than half of the style's `padding` from where it pressed, there's no marker and no scroll is
asked for, however the row moves. So a click changes nothing.

Tabs may open, close or change during a drag, and a layout without what's dragged cancels it. Lay
out after each such change, since the list from `drop` has only what the last layout had. The layout
after a drop scrolls to what was dropped. A drag doesn't end a run of closes, and `pointer_left`
doesn't end a drag. A pointer on the new-tab button is past the row's end and beyond the tabs' room,
even if the row is short, and the ghost may pass over that button. NOTES.md has the rules for where
things land.

## What's proved
These hold for every style and input, in each call that returns. First come SPEC.md's three rules.

1. **The active tab is fully visible whenever the strip can hold it beside the pinned tabs.** That
   means at `min_width`, or during a run at its held width. A pinned active tab only has to fit the
   strip.
2. **Tabs keep their order, and a group stays contiguous.** Every tab comes back in the order given.
   Each group that has a tab is one stretch of the strip, with its label and then its tabs, and no
   other tab or label shows there.
3. **During a run of closes, no remaining tab changes width.** That lasts from `hold_for_close`
   until `pointer_left`, whatever is called in between. It's the width of the tab's frame, and less
   of it may show.

The claims for those and the rest are in tabstrip.stet and proved.stet. Their terms are in
rules.stet, drag_rules.stet and new_tab_rules.stet, and `stet prove` checks them.

**In every layout**
- A tab's visible part is inside its frame and the strip, and overlaps no other tab or label.
- A tab is folded exactly when its group is collapsed and it isn't active, and then none of it
  shows.
- A pinned tab is `pinned_width` wide, and any other is from `min_width` to `max_width`. A held tab
  has one of those widths, but may have been pinned or unpinned since. A label has the width given
  and its padding, up to `max_width`.
- An icon, title or close button that shows is inside the visible part of its tab, and they don't
  overlap. A pinned tab has no close button.
- The new-tab button starts where the row is drawn to end, or at 0 with no tabs. It has its full
  width, is inside the strip, and shares no pixel with a tab or a label. It's missing in each of the
  three cases under "The new-tab button". Outside a run, one that was asked for is missing in no
  other.
- `hit` finds exactly the label, button or tab that shows at that pixel, or none if nothing does.
- A list is refused for exactly the reasons under "`lay_out` fails", and that changes nothing.

**Outside a run of closes**, which only `hold_for_close` can start
- The tabs' room is the strip, less the new-tab button if one shows. The row starts at 0 and has no
  gap. If it fits, every label and every tab that isn't folded is fully visible. If not, it fills
  the room.
- The row fails to fit only when its unpinned tabs are down to `min_width`, and the active one to
  `active_min_width`, or further toward `min_width` until it leaves at least that much for the
  others. With room to spare, no tab is shrunk. Folded tabs aren't counted.
- An unpinned active tab that's fully visible has its close button.

**After a close**, through any layouts, scrolls and drags, until the next close or `pointer_left`
- Once a layout has gone without a tab, its held width is forgotten, even if its id is used again.
- If a close button was clicked, the next tab's button comes to the same place, or failing that,
  elsewhere under the pointer. There are two exceptions:
  - The button misses if that place is now under pinned tabs or past the strip's end, or the active
    tab needs it. Here the strip ends where the new-tab button's room begins, unless the clicked
    button reached into that room, or the active tab can't be fully visible without it.
  - After a scroll or a drop, the button may leave the pointer, and after a miss it needn't come.
- The next tab has its button wherever that's uncovered.
- No other tab's button is ever where the clicked one was, and nor is the new-tab button. So a
  second click there can't open a tab, close the wrong one, or close one that has opened since.
- The place of the close is over empty strip past the row's end only if every label, and every tab
  that isn't folded, is fully visible.

**When dragging**
- `start_drag` picks up just the tab or label that `hit` finds. A layout ends the drag exactly when
  it has no tab of what was picked up. Otherwise only `drop`, `cancel_drag` or `start_drag` ends it.
- If the pointer is never reported more than half of `padding` from where it pressed, `drop` returns
  none, whatever layouts, scrolls and closes come in between.
- The ghost is as wide as its tab or label. It shows only inside the strip, and whole if it fits.
- `drop` returns a list exactly when the drag's last layout had a marker, and that list differs from
  the layout's.
- The strip accepts that list, with the layout's groups and active tab. It has each of that layout's
  tabs exactly once, so it lacks any that you've opened since, and has any that you've closed.
- The tabs that weren't dragged keep their order, and so do a dragged group's. No tab changes in any
  other way, except that one that's dragged alone may change its group. None is pinned or unpinned.
- What's dropped goes after the tabs that showed before the marker, and before those that showed
  after it.
- A tab that's dragged alone ends up in the marker's group, or in none if the marker names none. The
  marker never names a collapsed group.

## What's only tested
**These are checked in random sessions,** in random styles, along with most of what's proved.
- Laying out the same input again gives the same layout.
- Outside a run, a tab that becomes active, or is dropped while active, has enough of each neighbor
  showing to click on, if there's room and nothing else was just dropped. One that became active
  during a run has that once the pointer leaves, if there's been no scroll or drop since.
- Outside a run, scrolling can show part of each unpinned tab that isn't folded, as long as their
  room is more than `min_width`.
- A scroll that can't move the row changes nothing.
- During a run, the only gap in the row is before the first unpinned tab. It gives way as NOTES.md
  says. Tabs that it hides for the next button's sake can stay hidden after a scroll, a drop or a
  middle click.
- During a run, a scroll moves the row by the distance asked, as far as its limits allow, and never
  further or the other way.
- After a close that isn't on a button, or once the next button has missed, the row stays still
  unless its gap gives way or it comes out of its pile to reach the pointer.
- During a run, the new-tab button is missing only in its three cases. A middle click beside a close
  button doesn't count as a click on that button.
- The marker follows the pointer, and a drop takes its place among hidden tabs, just as in a slow
  model of NOTES.md's rules.
- The ghost keeps its offset from the pointer, and a drag asks for a scroll near an end of the room.
- The layout after a drop shows all of the tab or label if there's room, and scrolls no further.

**These are compared with another answer,** on random input.
- With a new-tab button, the tabs are placed just as in a strip that's narrower by its width. That's
  tried in the default style.
- The widest tabs shrink first, just as in a slow model that takes one pixel at a time.

**These are tested by example.**
- The view scrolls to where NOTES.md says, and the piles have the widths and slivers that it gives.
- The active tab shrinks no further than it must to leave `min_width` for the others.
- Pinned tabs stay whole and still while the others pile up and scroll.
- A tab shows its icon and title when it has room for them. The same goes for the close button of a
  tab that's neither active nor next, and during a run for the active tab's.
- No icon, title or close button comes back as its tab narrows.
- A group's `extent` stops at its last tab.

It isn't proved that a call never panics. Indexes and arithmetic are checked at run time where they
aren't proved, and tested on random mixes of the smallest and largest measurements. NOTES.md has the
choices made where the spec is silent.
