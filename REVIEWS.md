# Reviews

## 2027-01-08, after the new-tab button
Unless a case says otherwise, it has the default style with a button 32 wide, and ungrouped tabs with
icons and titles of 100. They're numbered from 1, tab 1 is active, and each step is followed by a layout.

**Tried,** through a caller that isn't committed:
- The README's three examples, and the demo.
- Closing mixed with the new-tab button, middle clicks, scrolls, unfolding, narrowing and dragging, and
  the widths at which the button comes and goes.
- 20,000 random sessions of 80 steps, half of them starting with equal titles, and with the smallest and
  largest Int as pointers and scrolls. Nothing panicked, no idle frame changed, no scroll went too far
  or the wrong way, and every drag stopped asking to scroll.
- Up to a million tabs, with huge or negative ids, or with a group for each. A layout took at most
  about a second.

### One bug
**A tab that opens during a run of closes is hidden, or buries the others, in a mostly empty strip.**

*Input.* Five tabs, width 632. Click the close button at 580 four times, which closes tabs 5 to 2 and
leaves tab 1 at 480..600. Click the new-tab button at 610, and add tab 6 as the active tab. The pointer
hasn't left the strip, so there's no `pointer_left`.

*Right answer.* Both tabs are whole, since they take 280 of the 600 pixels. SPEC.md piles up only "the
excess", and NOTES.md gives a tab that opens during a run "the room that's left". NOTES.md does allow a
gap before the first tab, and rule 7 leaves runs out. But that gap is for bringing a close button to the
pointer, and here it brings none.

*What it did.* 0..434 is empty, tab 1 is a sliver at 434..440, and tab 6 is at 440..600. Neither has a
close button. It stays so until the pointer leaves.
- After three more clicks on the button, 0..468 is empty, three tabs are slivers, and tab 1 is hidden.
- If tab 6 opens without becoming active, none of it shows, while 0..480 is empty. That also happens
  with no button, at width 600.
- One close is enough. After the ticket's case 5, a click on the button leaves tab 4 a sliver at
  474..480, while 0..120 is empty. With a `scroll_by(1)` before that click, all five tabs are whole.

### For the owner to decide
README.md or NOTES.md allows each of these, but they could hurt a user.
1. **A drop loses a tab that opened since the last layout.** Three titles of 40, width 600. Drag tab 1
   from 20 to 290. Then open tab 4 and close tab 2, with no layout. `drop` returns 2, 3, 1, so a caller
   that lays out once a frame can lose tab 4 and get tab 2 back, with no warning.
2. **A double click on the new-tab button can close the tab that it opened.** Four titles of 84, width
   632. A click at 580 opens tab 5, and 580 is then on tab 5's close button.
3. **Many pinned tabs put the others out of reach.** At width 600, with 12 of 32 tabs pinned and tab 22
   active, no scroll shows a pixel of 15 of the tabs. With 17 of 20 pinned, no unpinned tab shows, not
   even the active one, but the new-tab button does.
4. **The button takes room from an active tab that's a pixel short.** With three pinned tabs and tab 4
   active, all 36 pixels of tab 4 show at width 144. At 143 the button comes back, and 3 show. At width
   32, only the button shows.
5. **The view never goes to a tab that became active during a run.** 60 tabs, width 600. Close tab 1 at
   95, open tab 61 with the button, and let the pointer leave. Tab 61 is whole, but the view stays on
   tabs 2 to 14, and tab 60 is a sliver. With a `scroll_by(1)` after the close, the view follows.
