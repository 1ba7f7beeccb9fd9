# Notes

## Open questions about the spec
None.

## Rules that must always hold
1. I can see all of my active tab whenever the strip can hold it beside the pinned ones. That
   means at `min_width`, or during a run of closes at its held width. If it's in a collapsed group,
   it shows alone after the label.
2. My tabs stay in the order I gave, and none is lost. So a list with a split group, or a pinned tab
   after an unpinned one, is refused.
3. Nothing ever comes between the tabs of a group.
4. While I close tabs one after another, no other tab changes width until my pointer has left. Held
   widths win even when the window narrows.
5. When I click a close button, the next one comes under my pointer, unless the active tab needs the
   room, the strip has narrowed, or newly pinned tabs cover the spot. Another click there closes the
   next tab or nothing, even if I've scrolled in between. Any other button there is hidden, even the
   active tab's, until the next close or until my pointer leaves.
6. Nothing shows outside the strip, and no pixel belongs to two tabs, so a click can't close the
   wrong one.
7. Outside a run of closes, tabs pile up only when shrinking them isn't enough.
8. During a run, a scroll never moves the row further than I asked, or the other way.
9. During a run, my pointer is never left over empty strip past the row's end while tabs are piled at
   its start.

## Other rules
- The widest tabs shrink first, and odd pixels go to the first of them. Pinned tabs and labels don't
  shrink, and the active tab stops at `active_min_width`. That's 114 by default, so that the active
  tab shows as much of its title as its neighbors do.
- As a tab narrows it loses its close button, then its title, then its icon. The active tab, and the
  one that's brought to the pointer, keep their close buttons however narrow they are.
- A pinned tab shows its icon, or its title if it has no icon. It has no close button and no group.
- Pinned tabs get their room before an unpinned active tab does. If they overflow the whole strip,
  they pile up too, and don't scroll.
- A pile shows slivers of its outermost tabs, and hides the rest. It gives way to the active tab.
- A tab that's wider than the room between the piles shows its end until its start is scrolled into
  the first pile, and then shows its start.
- The view follows the active tab, and shows enough of its neighbors to click on if there's room,
  even past a label. After a scroll or a run of closes, it stays put until another tab is active.
- An active tab that's scrolled away stops at the pile. Clicking its close button scrolls back to it.
- The next tab to close is the one after, or at the end of the row the one before. Folded and pinned
  tabs are skipped, and so is one that has opened since the click or is held too narrow for a button.
- The next button goes exactly where the last one was, or else as near as there's room for, if that's
  still under the pointer.
- Sliding the row to the pointer may leave a gap before the first unpinned tab, until the run ends or
  it's scrolled away.
- During a run, a scroll moves the row from where it's drawn, and stops at the usual limits. A row
  that's past a limit may only move back toward it. A scroll that can't move the row changes nothing.
- Scrolls between two layouts add up, and count as one. If a close hasn't been drawn yet, they start
  from where that close puts the row.
- Once a scroll has moved the row, the next tab isn't brought back to the pointer. It keeps its close
  button wherever that's uncovered.
- If the piles' slivers made way for the next button, a scroll doesn't bring them back, since the row
  would jump. The next close does, or the pointer leaving.
- During a run, a row that would end at or before the pointer comes out of the pile at its start,
  until its last unfolded tab starts half its width, rounded down, before the pointer. It stops sooner
  if that pile is used up, or its end reaches the strip's. The pointer is where the latest close was.
- The row ends where it's drawn to end. So it stays still under a pointer that's on the pile itself,
  or on an active tab that has stopped there.
- Otherwise a close that isn't on a button, such as a middle click, leaves the row still.
- Held widths survive a new title, pinning and resizing. A tab that opens during a run gets the room
  that's left, and is then held too.
- A group with no tabs isn't shown.
