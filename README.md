# tabstrip
A Stet package that lays out a crowded strip of tabs, with pinned tabs and collapsible groups. It
shrinks the tabs, decides which still show an icon or a close button, and piles up the excess at
both ends. While someone closes one tab after another, it holds their widths and brings each close
button to the pointer. When they drag a tab or a group, it works out where that lands. It can also
put a new-tab button after the last tab. You keep the tabs and do the drawing.

    /I\/C\/main.c x\[parser.c x]/io.h x\<docs>/guide.md x\/faq.md x\(+)   with room
    /I\/C\/main x\[parser.c x]/io.h \<docs>/guide\/faq.m\(+)              shrunk
    /I\/C\/m/pars\/io.h\<docs>/Make\/test\[notes x]le\\\\(+)              piled

                   /main\                                                 a dragged tab's ghost
                      |                                                   and its marker
    /I\/C\<docs>/guid\/faq.\/main\/pars\/io.h\\\[gc.c x]\(+)

Those are from demo/main.stet, which draws a strip in terminal cells and handles clicks and drags.

## Using it
Add it to your project with `stet add PATH_TO_THIS_FOLDER local/tabstrip`.

```stet
import local/tabstrip { Group, Strip, Tab }

fn main() {
  var strip = Strip.new()  // Keep this for as long as the strip is on the screen.
  var tabs: List<Tab> = [
    Tab { id: 1, title_width: 40, section: :pinned },
    Tab { id: 2, title_width: 120 },
    Tab { id: 3, title_width: 90, section: :group(7) },
    Tab { id: 4, title_width: 200, section: :group(7) },
  ]
  groups = [Group { id: 7, label_width: 34 }]

  layout = strip.lay_out(tabs, groups, active: 2, width: 446)
  for box in layout.tabs { Console.print("tab {box.id} is {box.width()} wide") }  // 36, then 120s

  // A click at x = 310 is on tab 3's close button.
  if layout.hit(310) is some(:close(id)) {
    strip.hold_for_close(310)
    tabs.retain(tab => tab.id != id)
  }

  held = strip.lay_out(tabs, groups, active: 2, width: 446)
  Console.print("{held.hit(310) == :close(4)}")  // true

  strip.pointer_left()  // The next layout lets the tabs grow.
}
```

| Call | What it does |
|-|-|
| `Strip.new(style)` | Makes a strip. The style is optional, and style.stet lists its measurements. |
| `lay_out(tabs, groups, active, width)` | Returns a `Layout`, and keeps it as `last_layout`. Call it whenever anything changes. `active` may be none. |
| `hold_for_close(x)` | Starts or continues a run of closes. Call it when the pointer, at `x`, closes a tab, by its button or a middle click. |
| `pointer_left()` | Ends the run. Nothing else does. The view then follows a tab that became active during it, unless a scroll has moved the row or a drop has changed the list since. |
| `scroll_by(distance)` | Scrolls through the piles, as a wheel would. One that can't move the row changes nothing. During a run, the row moves from where it has slid to. |
| `start_drag(x)` | Picks up what the last layout shows at `x`, and returns `:tab(id)`, or for a label `:group(id)`. It returns none on a button or empty strip. |
| `drag_to(x)` | Reports the pointer during a drag, even outside the strip. |
| `drop()` | Ends the drag, and returns the last layout's list, changed as its marker showed. It returns none if there was no marker or no drag. |
| `cancel_drag()` | Just ends the drag. |
| `layout.hit(x)` | Returns `:tab(id)`, `:close(id)`, `:label(group_id)`, `:new_tab` or none. |
| `layout.tab(id)` | Returns one tab's box. |

**To draw** a box in `layout.tabs`, paint the tab in `place.frame`, clipped to `place.visible`. The
visible parts don't overlap, so any order will do. `face` says where the icon, title and close button
go, and each is none if it doesn't show. A box in `layout.groups` has its `label`, drawn the same
way, and an `extent` to underline. For a right-to-left strip, mirror every x.

**Lengths** are whole numbers in your own unit, from 0 to 2^31 - 1. For tabs of equal width, as in a
browser, give them all the same `title_width`. A length out of range is a panic, and so is a style
whose `min_width` can't hold a close button or exceeds its `max_width`.

**Pinned tabs** get their room first, so enough of them hide all the others, even the active one. As
long as the others have more than `min_width`, scrolling can show part of each that isn't folded,
outside a run of closes. To make room for that, the piles shrink, and then the active tab does.

**A tab's id** may be used again once a layout has gone without it, and the tab that has it then is a
new one. Any sooner, it's taken for the same tab, which you chose not to close.

**`lay_out` fails** with a `Problem`, and changes nothing, if an id is repeated or unknown, a pinned
tab follows an unpinned one, or a group's tabs aren't next to each other.

A layout of 100 tabs takes about 15 µs, one of 10,000 takes 1.5 ms, and one of a million takes half
a second. During a drag, it takes about a fifth longer.

## The new-tab button
Give the style a `new_tab_width`. It's 0 by default, which means that there's no button.

```stet
import local/tabstrip { Strip, Style, Tab }

fn main() {
  var strip = Strip.new(Style { new_tab_width: 32 })
  var tabs: List<Tab> = [Tab { id: 1, title_width: 40 }, Tab { id: 2, title_width: 40 }]

  layout = strip.lay_out(tabs, [], active: 1, width: 600)
  if layout.new_tab is some(button) { Console.print("+ at {button.start}..{button.end}") }  // 200..232

  // Opening the tab is up to you.
  if layout.hit(210) == :new_tab { tabs.push(Tab { id: 3, title_width: 40 }) }
}
```

The button starts where the row ends. The tabs are laid out as in a strip that's narrower by its
width, so in a crowded strip it's at the very end. It never shrinks, and `layout.new_tab` is none:
- if the strip is narrower than the button
- if the strip can hold the active tab, but not with the button
- during a run of closes, while it would overlap the close button that was last clicked

During a drag, a pointer on the button is past the row's end and beyond the tabs' room, and the ghost
may pass over it.

## Dragging
```stet
import local/tabstrip { Group, Strip, Tab }

fn main() {
  var strip = Strip.new()
  var tabs: List<Tab> = [
    Tab { id: 1, title_width: 40 },
    Tab { id: 2, title_width: 40, section: :group(7) },
    Tab { id: 3, title_width: 40, section: :group(7) },
  ]
  groups = [Group { id: 7, label_width: 34 }]
  _ = strip.lay_out(tabs, groups, active: 1, width: 600)

  _ = strip.start_drag(20)  // That's on tab 1.
  strip.drag_to(260)        // That's on the first half of tab 3.

  if strip.lay_out(tabs, groups, active: 1, width: 600).drag is some(drag) {
    Console.print("ghost at {drag.ghost.frame.start}")                        // 240
    if drag.marker is some(marker) { Console.print("marker at {marker.x}") }  // 250
  }

  if strip.drop() is some(reordered) { tabs = reordered }
  Console.print("{tabs.map(tab => tab.id)}")  // [2, 1, 3], all in group 7
}
```

The row isn't rearranged during a drag. Each layout has a `drag`, with these fields:

| Field | What it is |
|-|-|
| `dragged` | What was picked up. |
| `ghost` | Where to draw that tab or label above the row: in `frame`, clipped to `visible`. |
| `marker` | The `x` where a drop would land, and the `group` that a tab would then be in, if any. It's none if dropping would change nothing. |
| `scroll_toward` | `:start`, `:end` or none. While it's set, call `scroll_by` on a timer, with a negative distance for `:start`, and lay out again. |

You can start a drag on every press, and drop on every release. Until `drag_to` reports the pointer
more than half of the style's `padding` from where it pressed, there's no marker and no scroll is
asked for, however the row moves. So a click changes nothing.

Tabs may open, close or change during a drag, and a layout without what's dragged cancels it. Lay out
after each such change, since the list from `drop` has only what the last layout had. The layout
after a drop scrolls to what was dropped. A drag doesn't end a run of closes, and `pointer_left`
doesn't end a drag. NOTES.md has the rules for where things land.

## What's proved
These hold for every style and input, in each call that returns. The claims are on `lay_out` and in
proved.stet. Their terms are in rules.stet, drag_rules.stet and new_tab_rules.stet.

**In every layout**
- The active tab is fully visible whenever the strip can hold it beside the pinned tabs. That means
  at `min_width`, or during a run of closes at its held width. A pinned active tab only has to fit
  the strip.
- Every tab comes back in the order given. Its visible part is inside its frame and the strip, and
  overlaps no other tab or label.
- Each group that has a tab is one stretch of the strip, with its label and then its tabs. No other
  tab or label shows there.
- A tab is folded exactly when its group is collapsed and it isn't active, and then none of it shows.
- A pinned tab is `pinned_width` wide, and any other is from `min_width` to `max_width`. A held tab
  has one of those widths, but may have been pinned or unpinned since. A label has the width given
  and its padding, up to `max_width`.
- An icon, title or close button that shows is inside the visible part of its tab, and they don't
  overlap. A pinned tab has no close button.
- The new-tab button starts where the row is drawn to end, or at 0 with no tabs. It has its full
  width, is inside the strip, and shares no pixel with a tab or a label. If it was asked for, it's
  missing in exactly the three cases under "The new-tab button". That a middle click beside a close
  button doesn't count as a click on it is only tested.
- `hit` finds exactly the label, button or tab that shows at that pixel, or none if nothing does.
- A list is refused for exactly the reasons under "`lay_out` fails", and that changes nothing.

**Outside a run of closes**, which only `hold_for_close` can start
- The row's room is the strip, less the new-tab button if one shows. The row starts at 0 and has no
  gap. If it fits, every label and every tab that isn't folded is fully visible. If not, it fills
  its room.
- It fails to fit only when its unpinned tabs are down to `min_width`, and the active one to
  `active_min_width`, or further toward `min_width` until it leaves that much for the others. That
  it shrinks no more than that is only tested. With room to spare, no tab is shrunk. Folded tabs aren't
  counted.
- An unpinned active tab that's fully visible has its close button.

**During a run of closes**
- From `hold_for_close` until `pointer_left`, no tab that stays open changes width, whatever is
  called in between. That's the width of its frame, and less of it may show.
- Once a layout has gone without a tab, its held width is forgotten, even if its id is used again.

**After a close**, through any layouts, scrolls and drags, until the next close or `pointer_left`
- If a close button was clicked, the next tab's button comes to the same place, or failing that,
  elsewhere under the pointer. The next tab is the clicked one for as long as you keep it, and
  NOTES.md says which it is after that. There are two exceptions:
  - The button misses if that place is now under pinned tabs or past the strip's end, or the active tab
    needs it. Here the strip ends where the new-tab button's room begins, unless the clicked button
    reached into that room, or the active tab can't be fully visible without it.
  - After a scroll or a drop, the button may leave the pointer, and after a miss it needn't come.
- The next tab has its button wherever that's uncovered.
- No other tab's button is ever where the clicked one was, and nor is the new-tab button. So a second
  click there can't open a tab, close the wrong one, or close one that has opened since.
- The place of the close is over empty strip past the row's end only if every label, and every tab
  that isn't folded, is fully visible. The rule for empty strip before the row is weaker, and is only
  tested.

**When dragging**
- `start_drag` picks up just the tab or label that `hit` finds. A layout ends the drag exactly when
  it has no tab of what was picked up. Otherwise only `drop`, `cancel_drag` or `start_drag` ends it.
- If the pointer is never reported more than half of `padding` from where it pressed, `drop` returns
  none, whatever layouts, scrolls and closes come in between.
- The ghost is as wide as its tab or label. It shows only inside the strip, and whole if it fits.
- `drop` returns a list exactly when the drag's last layout had a marker, and that list differs from
  the layout's.
- The strip accepts that list, with the layout's groups and active tab. It has each of that layout's
  tabs exactly once, so it lacks any that you've opened since, and has any that you've closed.
- The tabs that weren't dragged keep their order, and so do a dragged group's. No tab changes in any
  other way, except that one that's dragged alone may change its group. None is pinned or unpinned.
- What's dropped goes after the tabs that showed before the marker, and before those that showed
  after it. Its place among hidden tabs, such as a collapsed group's, is only tested. So is whether
  the marker follows the pointer.
- A tab that's dragged alone ends up in the marker's group, or in none if the marker names none. The
  marker never names a collapsed group.

## What's only tested
These are checked on every frame of random sessions in random styles, along with most of the above:
- Laying out the same input again gives the same layout.
- With a new-tab button, the tabs are placed just as in a strip that's narrower by its width. That's
  compared with such a strip, in the default style.
- Outside a run, a tab that becomes active, or is dropped while active, has enough of each neighbor
  showing to click on, if there's room and nothing else was just dropped. One that became active during
  a run has that once the pointer leaves, if there's been no scroll or drop since.
- A scroll that can't move the row changes nothing.
- During a run of closes, the only gap in the row is before the first unpinned tab. When the row
  grows, its room shrinks or the next button misses, the gap gives way until the row fits, unless it's
  keeping that button under the pointer. Tabs that it hides for the button's sake can stay hidden after
  a scroll, a drop or a middle click.
- During a run, a scroll moves the row by the distance asked, as far as its limits allow, and never
  further or the other way.
- After a close that isn't on a button, or once the next button has missed, the row otherwise stays
  still, unless it would end at or before the pointer. Then it comes out of its pile, as far as it can,
  to center its last tab there.
- Whether a pointer's place gets a marker, and which, and where a drop goes among tabs that don't
  show. Those are compared with a slow model.
- The ghost's offset from the pointer, and when a drag asks for a scroll.
- The layout after a drop shows all of the tab or label if there's room, and scrolls no further.

That scrolling can show each unpinned tab is checked on random narrow strips, a pixel at a time.

These are tested by example:
- Where the view scrolls to, how wide the piles are, and which tabs have slivers in them.
- That pinned tabs stay whole and still while the others pile up and scroll.
- Whether a tab shows its icon and title, and whether it shows a close button if it's neither active
  nor next. During a run, that goes for the active tab's button too.
- That no part of a face comes back as its tab narrows.
- That the widest tabs shrink first, which is also compared with a slow model.
- That a group's `extent` stops at its last tab.

It isn't proved that a call never panics. Indexes and arithmetic are checked at run time where they
aren't proved, and tested on random mixes of the smallest and largest measurements. NOTES.md has the
choices made where the spec is silent.
