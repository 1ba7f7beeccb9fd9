# Notes
README.md explains the words that are used here, such as run, row, room, folded and miss.

## Rules that must always hold
1. I can see all of my active tab whenever the strip can hold it beside the pinned ones. That
   means at `min_width`, or during a run at its held width. If it's in a collapsed group, it shows
   alone after the label.
2. My tabs stay in the order I gave, none is lost, and nothing comes between the tabs of a group. So
   a list with a split group, or a pinned tab after an unpinned one, is refused.
3. While I close tabs one after another, no other tab changes width until my pointer has left. Held
   widths survive a new title, pinning and a narrower window.
4. When I click a close button, the next one comes under my pointer, unless the active tab needs the
   room, the strip has narrowed, or newly pinned tabs cover the spot. Once it has missed, it needn't
   arrive later. Another click there closes the next tab or nothing, even if I've scrolled or
   dragged in between. Any other button there is hidden, even the active tab's or the new-tab
   button, until the next close or until my pointer leaves.
5. Nothing shows outside the strip, and no pixel belongs to two things, so a click finds exactly the
   tab, label or button that shows there. The new-tab button shows whole or not at all.
6. Outside a run, tabs pile up only when shrinking them isn't enough. If the unpinned tabs' room is
   more than `min_width`, scrolling can then show part of each one that isn't folded.
7. During a run, a scroll never moves the row further than I asked, or the other way.
8. During a run, my pointer is never left over empty strip past the row's end while tabs are piled
   at its start.
9. A drop lands where the marker last showed, and gives a list that the strip accepts, with each of
   the last layout's tabs exactly once. Only what I dragged moves or changes group, and nothing is
   pinned or unpinned.
10. A click that doesn't move never changes my list of tabs.

## Other rules

### Sizes, faces and piles
- The widest tabs shrink first, and odd pixels go to the first of them. The active tab stops at
  `active_min_width`. That's 114 by default, so that it shows as much of its title as its neighbors
  do.
- As a tab narrows it loses its close button, then its title, then its icon. The active tab, and the
  next one to close, keep their close buttons however narrow they are.
- A pinned tab shows its icon, or its title if it has no icon.
- If the pinned tabs overflow the whole strip, they pile up too, and don't scroll.
- A pile shows slivers of its outermost tabs, and hides the rest. It gives way to the active tab.
- When the unpinned tabs don't fit, `min_width` of their room is kept to scroll them through. Each
  pile gets at most half, rounded down, of what's left after that and an unpinned active tab. Then
  the active tab shrinks below `active_min_width`, as far as `min_width`, unless its width is held.
- A tab that's wider than the room between the piles shows its end until its start is scrolled into
  the first pile, and then shows its start.
- A group with no tabs isn't shown.

### The view
- The view follows the active tab, and shows enough of its neighbors to click on if there's room,
  even past a label. A close, a scroll that moves the row, or a drop that changes the list makes it
  stay put until another tab is active. If that happens during a run, the following waits for the
  pointer to leave, unless there has been such a scroll or drop since the latest close. A later
  close in the run only puts it off again, but a later scroll or drop cancels it. During a run, a
  scroll or a drop that's drawn in the same layout as a new active tab counts as coming after it.
- An active tab that's scrolled away stops at the pile. Clicking its close button scrolls back to
  it.
- Scrolls between two layouts add up, and count as one. Outside a run, if the row was drawn at its
  end and has changed since, a scroll that way counts only if it goes further than the view would
  anyway.

### A run of closes
- In choosing the next tab, folded and pinned tabs are skipped. So is one that has opened since the
  click, or is held too narrow for a button.
- The next button goes exactly where the last one was, or else as near as there's room for, if
  that's still under the pointer.
- Once that button has missed, a scroll has moved the row, or a drop has changed the list, the row
  doesn't slide for a button until the next close, even if another tab becomes the next one. A
  layout with no next tab isn't a miss.
- Sliding may leave a gap before the first unpinned tab, until the run ends or it's scrolled away.
  The gap gives way, until the row fits or the gap is gone, when the labels and unpinned tabs are
  longer than in the last layout, or have less room, or the next button misses or has no tab left.
  But it stays if giving way would take the next button from under the pointer, even after a scroll,
  and even if that hides a tab that opened in the background or the tabs of a group that was opened.
- A scroll moves the row from where it's drawn, or from where a close that hasn't been drawn yet
  puts it. It stops at the usual limits, and a row that's past one may only move back toward it. If
  the piles' slivers made way for the next button, neither a scroll nor a drop brings them back,
  since the row would jump. The next close does, or the pointer leaving.
- A row that would end at or before the place of the latest close comes out of the pile at its
  start, until its last unfolded tab starts half its width, rounded down, before that place. It
  stops sooner if the pile is used up, or its end reaches the strip's. The row ends where it's drawn
  to end, so it stays still under a pointer that's on the pile itself, or on an active tab that has
  stopped there.
- Otherwise a close that isn't on a button, such as a middle click, leaves the row still.
- A tab that opens during a run gets the room that's left, and is then held too.

### The new-tab button
- If it's missing because the strip is too narrow for it, or for the active tab's sake, the tabs
  have the whole strip. So they do if the close button that was clicked reached into its room, so
  that the next one can get there. If it's hidden for a click elsewhere, the row stays as it is.
- A middle click beside a close button doesn't hide it.

### Dragging
- Starting a drag ends any earlier one, even if it picks up nothing. The new one has no marker until
  it's laid out.
- Once a press has moved too far to be a click, it's an ordinary drag, even if the pointer comes
  back.
- A drag goes by the latest layout. So a tab that's pinned, unpinned, regrouped or folded meanwhile
  is dragged as what it now is, and a group takes the tabs that it now has. With none, its drag
  ends.
- The ghost's offset is from the start of the whole tab or label, even if only a sliver of it
  showed, and stays the same if its width changes. A ghost that's wider than the strip starts at 0,
  and is clipped at the strip's end.
- A tab lands by what shows under the pointer, slivers included. Halves are of the visible part, and
  an odd middle pixel is in the first.
  - On itself, it stays as it is.
  - On another tab, it goes before it in the first half, and else after, in that tab's group or
    none.
  - On a label's first half, it goes before the group, ungrouped. On the second, it's first in it.
  - On a collapsed group's active tab, or its label's second half, it goes after the group,
    ungrouped.
  - Before everything unpinned, it goes first among them. At or past the row's end, it goes last.
    Either way it's ungrouped.
  - A pinned tab moves only among the pinned. Before them it goes first, and past them last.
- A group lands like an unpinned tab, and any group under the pointer counts as one tab, as wide as
  its extent. Its marker names no group.
- A scroll is asked for toward the nearer end of the unpinned tabs' room, from its outermost
  `min_width` pixels or beyond, if the row can scroll that way. An odd middle pixel is nearer the
  start. A pinned tab never asks.
- The layout after a drop scrolls as little as it must to show all of the dropped tab or label, and
  not at all if there's no room beside the pinned tabs, the active tab and the piles. That comes
  after any scroll that hasn't been drawn, and wins over another tab's becoming active in that
  layout. A dropped tab that's active in that layout is followed instead, but a dropped group shows
  its label even if it holds the active tab. A close that comes between a drop and its layout
  decides where the row goes.
