# Notes

## Open questions about the spec
- After a miss, should the row slide if another tab becomes the next one, as when the one that missed
  is folded? It doesn't, since it would jump under the click that folded it.

## Rules that must always hold
1. I can see all of my active tab whenever the strip can hold it beside the pinned ones. That
   means at `min_width`, or during a run of closes at its held width. If it's in a collapsed group,
   it shows alone after the label.
2. My tabs stay in the order I gave, and none is lost. So a list with a split group, or a pinned tab
   after an unpinned one, is refused.
3. Nothing ever comes between the tabs of a group.
4. While I close tabs one after another, no other tab changes width until my pointer has left. Held
   widths win even when the window narrows.
5. When I click a close button, the next one comes under my pointer, unless the active tab needs the
   room, the strip has narrowed, or newly pinned tabs cover the spot. Once it has missed, it needn't
   arrive later. Another click there closes the next tab or nothing, even if I've scrolled or dragged
   in between. Any other button there is hidden, even the active tab's or the new-tab button, until
   the next close or until my pointer leaves.
6. Nothing shows outside the strip, and no pixel belongs to two tabs, so a click can't close the
   wrong one.
7. Outside a run of closes, tabs pile up only when shrinking them isn't enough.
8. During a run, a scroll never moves the row further than I asked, or the other way.
9. During a run, my pointer is never left over empty strip past the row's end while tabs are piled at
   its start.
10. A drop always gives a list that the strip accepts, with each of my tabs exactly once.
11. Only what I dragged moves or changes group, and nothing is pinned or unpinned.
12. A drop lands where the marker last showed.
13. The new-tab button shows whole or not at all, and never shares a pixel with a tab or a label.
14. A click finds the new-tab button exactly where it shows.
15. If I don't ask for a new-tab button, it changes no answer.
16. A click that doesn't move never changes my list of tabs.
17. Outside a run, if the unpinned tabs' room is more than `min_width`, scrolling can show part of
    each one that isn't folded.

## Other rules
- The widest tabs shrink first, and odd pixels go to the first of them. Pinned tabs and labels don't
  shrink, and the active tab stops at `active_min_width`. That's 114 by default, so that the active
  tab shows as much of its title as its neighbors do.
- As a tab narrows it loses its close button, then its title, then its icon. The active tab, and the
  next one to close, keep their close buttons however narrow they are.
- A pinned tab shows its icon, or its title if it has no icon. It has no close button and no group.
- Pinned tabs get their room before an unpinned active tab does. If they overflow the whole strip,
  they pile up too, and don't scroll.
- A pile shows slivers of its outermost tabs, and hides the rest. It gives way to the active tab.
- When the unpinned tabs don't fit, `min_width` of their room is kept to scroll them through. Each pile
  gets at most half, rounded down, of what's left after that and an unpinned active tab. Then the active
  tab shrinks below `active_min_width`, as far as `min_width`, unless its width is held.
- A tab that's wider than the room between the piles shows its end until its start is scrolled into
  the first pile, and then shows its start.
- The view follows the active tab, and shows enough of its neighbors to click on if there's room,
  even past a label. After a scroll that moves the row, it stays put until another tab is active.
- So it does after a run of closes, unless a tab became active during the run, and no scroll has moved
  the row or drop changed the list since. During a run, a scroll or a drop that's drawn in the same
  layout as a new active tab counts as coming after it.
- A scroll that can't move the row changes nothing. Outside a run, if the row was drawn at its end
  and has changed since, a scroll that way counts only if it goes further than the view would anyway.
- An active tab that's scrolled away stops at the pile. Clicking its close button scrolls back to it.
- The next tab to close is the one after, or at the end of the row the one before. Folded and pinned
  tabs are skipped, and so is one that has opened since the click or is held too narrow for a button.
- The next button goes exactly where the last one was, or else as near as there's room for, if that's
  still under the pointer.
- Sliding the row to the pointer may leave a gap before the first unpinned tab, until the run ends or
  it's scrolled away.
- That gap gives way, until the row fits or the gap is gone, when the labels and unpinned tabs are
  longer than in the last layout, or have less room, or the next button misses or has no tab left.
- It stays if giving way would take the next button from under the pointer, even after a scroll, and
  even if that hides a tab that opened in the background.
- During a run, a scroll moves the row from where it's drawn, and stops at the usual limits. A row
  that's past a limit may only move back toward it.
- Scrolls between two layouts add up, and count as one. If a close hasn't been drawn yet, they start
  from where that close puts the row.
- Once a layout has failed to bring the next button, a scroll has moved the row, or a drop has changed
  the list, the row doesn't slide for that button until the next close. The next tab keeps it wherever
  it's uncovered. A layout with no next tab isn't a miss.
- If the piles' slivers made way for the next button, a scroll or a drop doesn't bring them back,
  since the row would jump. The next close does, or the pointer leaving.
- During a run, a row that would end at or before the pointer comes out of the pile at its start,
  until its last unfolded tab starts half its width, rounded down, before the pointer. It stops sooner
  if that pile is used up, or its end reaches the strip's. The pointer is where the latest close was.
- The row ends where it's drawn to end. So it stays still under a pointer that's on the pile itself,
  or on an active tab that has stopped there.
- Otherwise a close that isn't on a button, such as a middle click, leaves the row still.
- Held widths survive a new title, pinning and resizing. A tab that opens during a run gets the room
  that's left, and is then held too.
- A group with no tabs isn't shown.

### The new-tab button
- It starts where the row is drawn to end, or at 0 if there are no tabs, during a run of closes too.
- Its room is the end of the strip. The tabs shrink, pile up, scroll and slide to the pointer as they
  would in a strip without that room.
- A strip that's narrower than the button has none, and the tabs have all of it.
- So they do if the strip can hold the active tab, but not with the button (rule 1). If it can't hold
  that tab either way, the button stays.
- It's hidden while it would overlap the close button that was clicked (rule 5). If that was in the
  button's room, the tabs have the whole strip, so that the next close button can get there. Otherwise
  the row ends short of that room, and stays as it is. A middle click doesn't hide it.
- During a drag, a pointer on it is past the row's end. It's also beyond the end of the unpinned
  tabs' room, even if the row is short. The ghost may pass over it, as far as the strip's end.

### Dragging
- Starting a drag ends any earlier one, even if it picks up nothing. The new one has no marker until
  it's laid out.
- Until the pointer has been reported more than half of `padding`, rounded down, from where it pressed,
  a drag has only its ghost. After that it's an ordinary drag, even if the pointer comes back.
- A drag goes by the latest layout. So a tab that's pinned, unpinned, regrouped or folded meanwhile is
  dragged as what it now is, and a group takes the tabs that it now has. With none, its drag ends.
- The ghost's offset is from the start of the whole tab or label, even if only a sliver of it showed,
  and stays the same if its width changes. A ghost that's wider than the strip starts at 0, and is
  clipped at the strip's end (rule 6).
- A tab lands by what shows under the pointer, slivers included. Halves are of the visible part, and
  an odd middle pixel is in the first.
  - On itself, it stays as it is.
  - On another tab, it goes before it in the first half, and else after, in that tab's group or none.
  - On a label's first half, it goes before the group, ungrouped. On the second, it's first in it.
  - On a collapsed group's active tab, or its label's second half, it goes after the group, ungrouped.
  - Before everything unpinned, it goes first among them. At or past the row's end, it goes last.
    Either way it's ungrouped.
  - A pinned tab moves only among the pinned. Before them it goes first, and past them last.
- A group lands like an unpinned tab, and any group under the pointer counts as one tab, as wide as
  its extent. Its marker names no group.
- A scroll is asked for toward the nearer end of the unpinned tabs' room, from its outermost
  `min_width` pixels or beyond, if the row can scroll that way. An odd middle pixel is nearer the
  start. A pinned tab never asks.
- The layout after a drop scrolls as little as it must to show all of the dropped tab or label, and
  not at all if there's no room beside the pinned tabs, the active tab and the piles. The view then
  stays put. That comes after any scroll that hasn't been drawn, and wins over another tab's becoming
  active in that layout.
- A dropped tab that's active in that layout is followed instead. A dropped group shows its label,
  even if it holds the active tab.
- A close that comes between a drop and its layout decides where the row goes (rule 5).
