# Reviews

## 2027-01-08, of d50cf17

I drove the built page in Chromium, and found three bugs. None is in the layout's arithmetic.

### Bugs, worst first

**1. After the outline is replaced, Undo adds old text to the new one, and that's saved.**

- Input: on a first visit, select all of the example, and paste `screen Mine` over it. Choose File, New outline, and Replace it. Press Ctrl+Z.
- Right answer: `screen Mine` comes back, or nothing changes. Undo should never give an outline that nobody had.
- What it did: it kept the new outline, and added all 70 lines of the walks example to its end. That made six screens, with "No problems in the outline". They were still there after a reload, and `screen Mine` didn't come back.
- The same happens after Open a text file, after Edit a copy, and after an edit in a second tab, where both tabs get the mixture. It took an earlier step that deleted or pasted over the whole text. After smaller edits, Undo did nothing.

**2. A row of stars sticks out of its part with no flag, and the screen is said to fit.**

- Input, on Phone:

      screen A
        row
          heading "⭐⭐⭐⭐⭐"
          field "Your review" min 220

- Right answer: the row stacks, or the stars wrap, or line 3 is flagged. README.md says that nothing is ever squeezed, and that a part with too little room is flagged. Its limits name only other scripts.
- What it did: it gave the heading 111 px, and drew the stars 150 px wide on one line. The field hides the fifth, so the sketch shows four stars. The verdict is "Fits at 375 px".
- `heading "⭐⭐⭐⭐⭐" max 100` and `text "✅✅✅✅✅✅" max 100` stick out unflagged too. Five 😀 wrap, and fit.

**3. A click in a link's blue ring can go to another link's screen.**

- Input, on Phone, with screens B and C below it. Click the ring around "Pay", which sticks out under the card.

      screen A
        row
          column max 100
            row nostack
              button "Back now"
              button "Pay" -> C
          card -> B
            text

- Right answer: screen C. README.md says to click what's blue, and gives such a link its ring for just this case.
- What it did: it went to B, and no pixel in the ring leads to C. The row is flagged, but nothing says that the link can't be clicked.
- With no overflow and no report, the same goes for the ring of a `space -> C` that's in a `row` in a `card -> B`.

### For the owner to decide

All but the last two are gaps that README.md names. I saw each one.

- **Should a `max` lower a usual minimum?** `field "CVV" max 80` is 120 wide, though the ticket says that no part stretches past its `max`. It also turns the verdict into "No width is wide enough", which hides the screen's first overflow. `field min 0 max 100` is 100 wide, but the message doesn't suggest that.
- **Should a row narrow once all its parts are at their `max`?** Two of `field max 200` leave 656 px empty at 1100. Measure says so, but has no sum for a row of one part.
- **Should a `use` be reported when its link goes nowhere?** If the piece is just `button -> A`, then `use P -> B` leads only to A, with "No problems in the outline".
- **Are rough widths still good enough?** `link "شششش صصصص"` sticks out by 27 px and `link "₩₩₩₩"` by 15, unflagged. A Thai sentence that would wrap to fit the phone is flagged.
- **Should a shared link have a limit?** One with a 10 KB label in `list 1499` froze its tab for 8 s.
- **Should a label be cut short when a blank is filled?** Past 2,000 bytes it ends in "…", and the rest is dropped. There's no report, and README.md's limits leave it out.
- **With storage full, which of two tabs should win?** A tab that couldn't save warns, and ignores what the other saves. Its next save that fits replaces that work in both, without asking.

### Tried, and found sound

- 600 random outlines with `max`, `min`, `width`, `grow`, grids and breakpoints, at 3,695 widths that include both ends of every range. Each drawn width, position and flag matched a separate model of README.md's rules, and so did the ranges.
- Bad, repeated and misplaced numbers, odd names for screens, and control characters in labels.
- The widths of Latin, Greek and Cyrillic letters, and labels at zooms down to 18%.
- Dragging across two ranges, the Width box, and the highlight 300 lines down.
- Shared links that are whole, empty or cut short. Keep mine, Back and Forward, and typing in two tabs. Files with a BOM and CRLF, in UTF-16 and in Latin-1.
- A row of 1,498 parts with a `max`, nested `grid 4000`, pieces that double 30 times, and 5,000 lines of prose. None took over 0.5 s.

I tried no other browser, and no touch screen.
