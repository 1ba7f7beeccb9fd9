# Notes

## Open questions about the spec
- **Which wins when the window narrows during a run of closes?** The spec holds widths until the
  pointer has left, and also shows the active tab whenever the strip can hold it. Widths win here:
  during a run, "can hold it" means at its held width. Otherwise it means at `min_width`.
- **What if holding widths isn't enough to bring the next close button to the pointer?** Titles
  differ, so tabs do. The row slides to make up the difference, but never at the active tab's
  expense. If the active tab needs that room, the button misses the pointer.
- **What if the list has a group in two pieces, or a pinned tab after an unpinned one?** Mending it
  would change the tabs' order, so it's refused.
- **What if the active tab is in a collapsed group?** It's shown, alone, after the group's label.

## Rules that must always hold
1. I can see all of my active tab whenever the strip can hold it beside the pinned ones.
2. My tabs stay in the order I gave, and none is lost.
3. Nothing ever comes between the tabs of a group.
4. While I close tabs one after another, no other tab changes width until my pointer has left.
5. When I close a tab, the next close button is under my pointer, unless the active tab needs the room.
6. Nothing shows outside the strip, and no pixel belongs to two tabs, so a click can't close the wrong one.
7. Tabs pile up only when shrinking them isn't enough, or to bring a close button to my pointer.
