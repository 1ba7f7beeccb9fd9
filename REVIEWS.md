# Reviews
Each describes the code as it then was. Since these two, the first one's bug and its points 3 and 5 have
been mended, as have the second's points 1, 3 and 5. Enough pinned tabs still hide all the others.

## 2027-01-08, after the new-tab button
Unless a case says otherwise, it has the default style with a button 32 wide, and ungrouped tabs with
icons and titles of 100. They're numbered from 1, tab 1 is active, and each step is followed by a layout.

**Tried,** through a caller that isn't committed:
- The README's three examples, and the demo.
- Closing mixed with the new-tab button, middle clicks, scrolls, unfolding, narrowing and dragging, and
  the widths at which the button comes and goes.
- 20,000 random sessions of 80 steps, half of them starting with equal titles, and with the smallest and
  largest Int as pointers and scrolls. Nothing panicked, no idle frame changed, no scroll went too far
  or the wrong way, and every drag stopped asking to scroll.
- Up to a million tabs, with huge or negative ids, or with a group for each. A layout took at most
  about a second.

### One bug
**A tab that opens during a run of closes is hidden, or buries the others, in a mostly empty strip.**

*Input.* Five tabs, width 632. Click the close button at 580 four times, which closes tabs 5 to 2 and
leaves tab 1 at 480..600. Click the new-tab button at 610, and add tab 6 as the active tab. The pointer
hasn't left the strip, so there's no `pointer_left`.

*Right answer.* Both tabs are whole, since they take 280 of the 600 pixels. SPEC.md piles up only "the
excess", and NOTES.md gives a tab that opens during a run "the room that's left". NOTES.md does allow a
gap before the first tab, and rule 7 leaves runs out. But that gap is for bringing a close button to the
pointer, and here it brings none.

*What it did.* 0..434 is empty, tab 1 is a sliver at 434..440, and tab 6 is at 440..600. Neither has a
close button. It stays so until the pointer leaves.
- After three more clicks on the button, 0..468 is empty, three tabs are slivers, and tab 1 is hidden.
- If tab 6 opens without becoming active, none of it shows, while 0..480 is empty. That also happens
  with no button, at width 600.
- One close is enough. After the ticket's case 5, a click on the button leaves tab 4 a sliver at
  474..480, while 0..120 is empty. With a `scroll_by(1)` before that click, all five tabs are whole.

### For the owner to decide
README.md or NOTES.md allows each of these, but they could hurt a user.
1. **A drop loses a tab that opened since the last layout.** Three titles of 40, width 600. Drag tab 1
   from 20 to 290. Then open tab 4 and close tab 2, with no layout. `drop` returns 2, 3, 1, so a caller
   that lays out once a frame can lose tab 4 and get tab 2 back, with no warning.
2. **A double click on the new-tab button can close the tab that it opened.** Four titles of 84, width
   632. A click at 580 opens tab 5, and 580 is then on tab 5's close button.
3. **Many pinned tabs put the others out of reach.** At width 600, with 12 of 32 tabs pinned and tab 22
   active, no scroll shows a pixel of 15 of the tabs. With 17 of 20 pinned, no unpinned tab shows, not
   even the active one, but the new-tab button does.
4. **The button takes room from an active tab that's a pixel short.** With three pinned tabs and tab 4
   active, all 36 pixels of tab 4 show at width 144. At 143 the button comes back, and 3 show. At width
   32, only the button shows.
5. **The view never goes to a tab that became active during a run.** 60 tabs, width 600. Close tab 1 at
   95, open tab 61 with the button, and let the pointer leave. Tab 61 is whole, but the view stays on
   tabs 2 to 14, and tab 60 is a sliver. With a `scroll_by(1)` after the close, the view follows.

## 2027-01-08, a second look
The code is the same, so the bug and the questions above are still open. The cases here are set up
as above, but with no new-tab button, and each group has a `label_width` of 34.

**Tried,** through a caller that isn't committed:
- What ordinary clicks do: selecting a tab as it's pressed, double clicks, and folding a group. Also
  where the view rests, drops on a pile, and styles whose parts don't fit their tabs.
- "If I don't ask for a button, every answer is as before." In 3,000 random sessions of 60 steps,
  every layout matched that of 8f25ad7, the last commit before the button's ticket.
- 10,000 such sessions, half of them with a button, each replayed with things that shouldn't matter:
  extra layouts, canceled drags, the groups listed in reverse, scrolls split in two, and scrolls that
  can't move the row during a run. No later layout changed. Where the strip had room, pinned tabs
  stayed still, and outside a run the active tab didn't shrink below `active_min_width`.
- The package as a dependency. `stet prove deps` proves its 198 claims, and a JavaScript build of the
  caller gave the native build's layouts in 300 sessions.
- Closing and dragging at once, with nearly all tabs folded or a quarter pinned. The times are near the
  README's: about 20 µs a layout for 100 tabs, 2 ms for 10,000, and half a second for a million.

**I found no new bug.**

### For the owner to decide
README.md or NOTES.md allows each of these, but they could hurt a user. The worst is first.
1. **A click that never moves can reorder a tab, or put it in a group.** This takes a caller that
   selects the tab and calls `start_drag` on a press, and calls `drop` on the release. Selecting moves
   the row, so the pointer is then on another tab. README.md doesn't tell callers to cancel such a drag.
   - 60 tabs, width 600. Press at 575, make tab 14 active, and drop, with no `drag_to`. Tabs 14 and 15
     change places. So do 58 and 59 after a click at 585, on tab 58's sliver.
   - Five titles of 40, width 1000, with tabs 1 and 2 in a collapsed group, and 4 and 5 in an open one.
     The same click at 210, on tab 3, puts it in the open group.
2. **A double click that selects a tab can close it, or close its neighbor.**
   - 60 tabs, width 600. 170 is on tab 3, which has no button. Once it's active, 170 is on its button.
   - Titles of 60, 40, 80 and 40, width 1000, with tabs 1 and 2 in a collapsed group. A click at 270
     selects tab 3. Tab 1 folds away, and 270 is on tab 4's close button.
3. **A next button that missed arrives late, and moves the row under a click.** Titles of 40, 180, 40
   and 40, width 1000. Close tab 1 at 80, and make tab 2 active. Its button misses, as rule 5 allows.
   Now select tab 3 at 280. The row jumps 140 pixels to bring tab 2's button to 80, where the pointer
   no longer is, and 280 is on tab 4's close button.
4. **A group that's opened during a run goes into a pile, in a mostly empty strip.** 11 titles of 40,
   width 1400, tab 11 active, and tabs 1 to 8 in a collapsed group. Close tab 9 at 130, and open the
   group. Tabs 3 to 7 are hidden, and the label and tabs 1 and 2 are slivers, while 250..1400 is empty.
   Unlike the bug above, rule 5 asks for this, since it keeps tab 10's button at 130.
5. **The view can be left far from an active tab that nobody scrolled away from.**
   - 30 tabs, width 1200, tab 30 active. They all fit, so `scroll_by(1)` moves nothing, but it stops the
     view from following. At width 600, it then shows tabs 1 to 13, and 27 to 29 are slivers. Without
     that scroll it shows 17 to 30. Only during a run does such a scroll change nothing.
   - 60 tabs, width 600, tab 60 active. Close it at 580, make tab 59 active, and let the pointer leave.
     Tab 59 grows over its neighbors, so that 57 and 58 become slivers at 474..486.
6. **Some styles that are accepted leave nothing to see.**
   - With `icon_width` 24, 60 tabs and width 600, 13 whole tabs show neither an icon nor a title.
   - With `padding` 0, a collapsed group whose `label_width` is 0 has no pixel to click on to open it.
