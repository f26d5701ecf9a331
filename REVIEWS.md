# Reviews

The five bugs in these two reviews have since been fixed, and their questions answered. README.md says what the page does now.

## 2027-01-08, of b1945e6

A second review of the same code, which looks where the one below didn't. I drove the built page in Chromium, and found two more bugs. The three below haven't been fixed.

### Bugs, worst first

**1. Ctrl+Z while the Guide is open throws away a step of Undo, so deleted work can't be got back.**

- Input: select all of the outline, and press Backspace. Open the Guide, and press Ctrl+Z. Close the Guide, click in the outline, and press Ctrl+Z again.
- Right answer: one of the two presses brings the outline back, as the second does if the first is left out. It's the browser's only copy, and README.md names only a reload as losing Undo.
- What it did: the outline stayed empty, through more Undos and Redos, and after a reload.
- The steps before the lost one still run, and make text that nobody wrote. Type `screen Mine` in an empty outline, and press Ctrl+Z once with the Guide open. Three Undos then give `screen Mie`, `screen Me` and `screene`, which is saved.
- Share, All screens and "Replace your outline?" lose a step too. Present doesn't. Unlike the first bug below, this needs no outline to be replaced.

**2. A drag that goes out past an overflow doesn't catch on its way back in.**

- Input: `image width 400` under `screen A`, on Phone, where the first overflow is at 431 px. Drag the edge out to 455, and without letting go, drag it back in, 5 px at a time.
- Right answer: it catches at 431, as a drag that begins at 455 does. README.md says that a drag inward catches at each top. It even lists as proved that one can't skip a top in moves of at most 10 px, though that claim is only about tops below the width where the drag began.
- What it did: it went 440, 435, 430, 425, with no catch, and never showed 431. The verdict still gave the right number.
- A drag that begins at the top itself, after Show me, doesn't catch there either. So it happens whenever someone widens an overflowing preview until it fits, and eases back to find the place.

### For the owner to decide

I saw each of these, and README.md names none of them.

- **Should a label be able to hold quotes?** `text "Tap “Save” to go on"` is drawn as "Tap", with two reports that don't say why. A curly quote ends a label that began with a straight one, and `\"` does too.
- **Should a line break at a hyphen or a dash?** `text "https://example.com/a-very-long-address-that-would-wrap-at-hyphens"` counts as one word of 498 px, so it's flagged on the phone. So are words joined by "—".
- **Should a misspelled blank be reported?** In `piece Q {title}`, `text "{titel}"` is drawn just so, with "No problems in the outline". `piece Q {a} {a}` drops its first label, also with no report.
- **Should the current screen's tab be scrolled into view?** With twelve screens in a 1440 px window, a link to the last leaves its tab out of sight, and nothing else shows its name.
- **Should the preview's edge cover a link that sticks out?** On Phone, in a `row nostack` of `field min 348` and `icon "menu" -> B`, the blue icon lies under the edge's handle, and a click on it does nothing. The row is flagged.
- **Should All screens have a limit?** It took 2.5 s to open with 200 screens of 50 parts, and 35 s or more with 200 of 1,200.

### Tried, and found sound

- 300 random outlines with labels, heights and links, each put in over the last. Each was drawn just as it is from scratch. No label left its part, and nothing stuck out above or below. The middle of each innermost link took its click, except for one under the handle.
- Emulated touch screens, the size of a phone and a tablet, with taps and a drag. Dark mode, larger fonts, and the keyboard on links and on the edge.
- The highlight 1,200 lines down, at display scales of 67%, 94% and 138%. A very long line, and a list of 600 problems.
- Tab, Shift+Tab and their Undo, typing through an input method, and renaming a screen that's been visited.
- Saving: a tab that comes back by Back or from being frozen after another has edited, fast typing beside a slow second tab, a crashed tab, and storage turned off. A download is the outline, byte for byte.
- Shared links with escaped slashes or a trailing full stop, and Back while Edit a copy is asking.

I tried no other browser, and no real touch screen.

## 2027-01-08, of d50cf17

I drove the built page in Chromium, and found three bugs. None is in the layout's arithmetic.

### Bugs, worst first

**1. After the outline is replaced, Undo adds old text to the new one, and that's saved.**

- Input: on a first visit, select all of the example, and paste `screen Mine` over it. Choose File, New outline, and Replace it. Press Ctrl+Z.
- Right answer: `screen Mine` comes back, or nothing changes. Undo should never give an outline that nobody had.
- What it did: it kept the new outline, and added all 70 lines of the walks example to its end. That made six screens, with "No problems in the outline". They were still there after a reload, and `screen Mine` didn't come back.
- The same happens after Open a text file, after Edit a copy, and after an edit in a second tab, where both tabs get the mixture. It took an earlier step that deleted or pasted over the whole text. After smaller edits, Undo did nothing.

**2. A row of stars sticks out of its part with no flag, and the screen is said to fit.**

- Input, on Phone:

      screen A
        row
          heading "⭐⭐⭐⭐⭐"
          field "Your review" min 220

- Right answer: the row stacks, or the stars wrap, or line 3 is flagged. README.md says that nothing is ever squeezed, and that a part with too little room is flagged. Its limits name only other scripts.
- What it did: it gave the heading 111 px, and drew the stars 150 px wide on one line. The field hides the fifth, so the sketch shows four stars. The verdict is "Fits at 375 px".
- `heading "⭐⭐⭐⭐⭐" max 100` and `text "✅✅✅✅✅✅" max 100` stick out unflagged too. Five 😀 wrap, and fit.

**3. A click in a link's blue ring can go to another link's screen.**

- Input, on Phone, with screens B and C below it. Click the ring around "Pay", which sticks out under the card.

      screen A
        row
          column max 100
            row nostack
              button "Back now"
              button "Pay" -> C
          card -> B
            text

- Right answer: screen C. README.md says to click what's blue, and gives such a link its ring for just this case.
- What it did: it went to B, and no pixel in the ring leads to C. The row is flagged, but nothing says that the link can't be clicked.
- With no overflow and no report, the same goes for the ring of a `space -> C` that's in a `row` in a `card -> B`.

### For the owner to decide

All but the last two are gaps that README.md names. I saw each one.

- **Should a `max` lower a usual minimum?** `field "CVV" max 80` is 120 wide, though the ticket says that no part stretches past its `max`. It also turns the verdict into "No width is wide enough", which hides the screen's first overflow. `field min 0 max 100` is 100 wide, but the message doesn't suggest that.
- **Should a row narrow once all its parts are at their `max`?** Two of `field max 200` leave 656 px empty at 1100. Measure says so, but has no sum for a row of one part.
- **Should a `use` be reported when its link goes nowhere?** If the piece is just `button -> A`, then `use P -> B` leads only to A, with "No problems in the outline".
- **Are rough widths still good enough?** `link "شششش صصصص"` sticks out by 27 px and `link "₩₩₩₩"` by 15, unflagged. A Thai sentence that would wrap to fit the phone is flagged.
- **Should a shared link have a limit?** One with a 10 KB label in `list 1499` froze its tab for 8 s.
- **Should a label be cut short when a blank is filled?** Past 2,000 bytes it ends in "…", and the rest is dropped. There's no report, and README.md's limits leave it out.
- **With storage full, which of two tabs should win?** A tab that couldn't save warns, and ignores what the other saves. Its next save that fits replaces that work in both, without asking.

### Tried, and found sound

- 600 random outlines with `max`, `min`, `width`, `grow`, grids and breakpoints, at 3,695 widths that include both ends of every range. Each drawn width, position and flag matched a separate model of README.md's rules, and so did the ranges.
- Bad, repeated and misplaced numbers, odd names for screens, and control characters in labels.
- The widths of Latin, Greek and Cyrillic letters, and labels at zooms down to 18%.
- Dragging across two ranges, the Width box, and the highlight 300 lines down.
- Shared links that are whole, empty or cut short. Keep mine, Back and Forward, and typing in two tabs. Files with a BOM and CRLF, in UTF-16 and in Latin-1.
- A row of 1,498 parts with a `max`, nested `grid 4000`, pieces that double 30 times, and 5,000 lines of prose. None took over 0.5 s.

I tried no other browser, and no touch screen.
