# Scamp

Scamp turns an indented outline into clickable wireframes, at a phone's width and a desktop's. It's a web page with no server, written in Stet. Stet's pages are experimental, and this one has only been tried in Chromium.

    screen Home
      row
        field "Search" min 200 grow 3
        button "Go" primary -> Results

    screen Results
      list 3
        use Result "A good walk"

    piece Result {title}
      row nostack -> Home
        image width 80 height 60
        text "{title}"

- **Type** on the left, and the sketches follow. **Guide** has the whole language.
- **Click** what's blue to go from screen to screen. **All screens** shows where each one leads.
- **Drag** the preview's edge. It catches wherever something begins to overflow, and the line to blame turns red.
- **Measure** shows how each row's or grid's width was shared.
- **Present** hides the outline, and **Share** makes a link that holds it, for a colleague to click through.

The browser keeps one outline, and **File** opens or downloads others. If it can't be saved, the page says so, and the browser asks before you leave. To run the page, you need Node 22.15 or later, and the tests need Chromium and Python 3 too.

    stet run --watch       # serves the page
    stet test --scripts    # runs the tests
    stet prove             # proves the claims
    stet release           # writes the site to site/dist

## How it lays things out

- Stretchy parts share what the fixed ones leave, in proportion to their `grow`. One that would fall below its minimum is held there, and so is one that would pass its `max`. A row with no `width` is a stretchy part, but its children only fill it if one of them stretches too. A row with only fixed parts leaves the rest empty, and its gaps never widen.
- A row stacks when its children can't all have the least that they need, unless it says `nostack`.
- A stretchy part's *unstacked width* is the least at which it fits with no row stacked, whether itself or one at any depth inside it, through columns, grids, cards, lists and pieces. A fixed part counts at its own width, and one with a `max` at no more than that, so rows inside either may still stack.
- When a row has room for its gaps, its padding and every child's unstacked width, no child gets less. One whose share by `grow` would be too small is held at its unstacked width, and the others share the rest. That goes for `nostack` rows and fixed ones too. With less room, the children are only held at the least that they need, so a row inside a row may stack first.
- Nothing is ever squeezed. A part that has too little room keeps its minimum, sticks out and is flagged. A fixed part that's too small for its contents grows to hold them, and is flagged at every width.
- Labels are measured from a table of Arial's widths, so the numbers are the same on every machine. Characters outside ASCII are estimated, on the wide side for everyday Latin, Greek and Cyrillic letters and punctuation. Heights and line breaks are left to the browser.
- A word is measured whole, even with a hyphen or a dash in it, so a long address can be flagged where a browser would break it.
- Emoji stay inside their part. In a heading, a text, a checkbox, a switch or an image, a line may break between any two of them. In any other part, they're given the room.
- On a stretchy part, `min` replaces the usual minimum, up or down. On one that neither stretches nor has a `width`, it only ever widens it, and `width` is the way to make it smaller.

## A greatest width

    row
      space
      card grow 9 max 400
        field "Email"
      space

- `max 400` stops a stretchy part stretching at 400 px, padding included. With less room, it stretches as any other does.
- In a row, the width that it doesn't take goes to the other stretchy parts, in proportion to their `grow`, so the card above is in the middle.
- A stretchy row that has stretchy children, all with a `max`, stretches no further than its children at their widest, its gaps and its padding. That width acts as its `max`, for the row or the grid around it too, unless its own is less. Only shown children count. So a `row` of two `field max 200` stops at 412 px. That's never flagged or reported.
- If such a row's `min` is larger than that, it's just its `min` wide, and leaves the rest empty, as a row with a `width` does.
- In a screen, a column, a card, a list, a stacked row or a grid's column, it sits at the left.
- What's inside it is laid out for the width that it gets, so its rows may stack and its grids may have fewer columns. Whatever is too wide for that sticks out, and is flagged at every width.
- A `max` never squeezes its own part. If the line's `min` is larger, the line is reported, and the `min` counts as its `max`. A part whose usual minimum, label, padding or `nostack` needs more than its `max` is just as wide as it has to be, and is flagged at every width. Its unstacked width is then that width. So `field max 80` is 120 wide, and `field min 60 max 80` is the way to a narrow field.
- On a part that doesn't stretch, such as one with a `width` or a button with no `grow`, `max` is reported and ignored.

## Grids

    grid 6 across 4
      card min 240

- A `grid` is stretchy, and holds parts and takes options and a link as a column does. `grid 6` repeats its contents six times. Unlike a list, it has no labels, and no dummy text when it's empty.
- Its parts fill columns from left to right, line after line, with `gap` both ways. A short last line keeps to the same columns.
- It has the most columns that fit inside its padding, with their gaps, when each is as wide as the largest unstacked width among its parts. It has at least one, and no more than it has parts. With `across 4` the limit is 4 instead, even if that leaves columns empty.
- Columns share the width equally, and odd pixels go one each to the leftmost. So the columns, gaps and padding always add up to the grid's width, and no two columns differ by more than a pixel.
- A stretchy part fills its column, up to its `max`, whatever its `grow`. Any other keeps its width, at the column's left.
- Wrapping isn't stacking. A grid's least and unstacked widths are those of a column with the same contents.
- Measure adds up a grid's columns, including the empty ones, unless it has just one column with at most one part.

## Breakpoints

    row
      link "My trips" from 700
      icon "menu" under 700

- `from 700` shows a part only when its frame is 700 px or wider, and `under 700` only when it's narrower. A part may have both. Each frame and thumbnail goes by its own width. A `use` can't have either, so put them on the piece's parts, or on a column around the `use`.
- At any width, a screen is laid out exactly as if its hidden parts, and all that's in them, weren't there. They're never flagged or blamed, and can't be clicked or focused. Hiding all of a list's lines brings no dummy text.
- Problems in hidden lines are still reported, and hidden parts count toward a screen's limits, at every width.
- In All screens, "Leads to" and "Can't be reached from the first screen" count hidden links too. Of any other screen, it says at which of 375, 768 and 1100 px the links shown there don't reach it.

## Overflows

- With breakpoints, a screen can fit at 375 and 1100 px, yet overflow between them. Something is flagged at a width exactly when that width is in a reported range. Ranges that touch are one, and a range may have no top. The *first overflow* is the top of the range with the widest widths.
- The verdict gives every range, widest first, with the lines that are blamed at its top, or at its bottom if it has no top. **Show me** goes to that width. The ruler shades the ranges, and labels those that it has room for. All screens gives them too, in red if one has 375 px or any wider width.
- A screen whose only range runs all the way down is told by its top, as in "The first overflow is at 331 px" and "Fits down to 332 px".
- The preview is never narrower than 32 px, so a range that's wholly below that isn't reported, and one that covers every width is blamed at 32 px. A screen with no breakpoints differs in two ways. If nothing in it can overflow, its ruler marks 31 px, and if it always overflows, it only says "No width is wide enough".
- Moving inward, the edge catches at each top that it comes to from above, every time, wherever the drag began. A new drag or arrow key that goes straight in from a top moves on, and Escape goes back to where the drag began. Where tops are close together they take turns, and each holds the edge for as long as it would alone.

## How it reads a line

- No part is ever narrower than any `min` on its line. Of several, the largest counts, and one without a usable number cancels none of the others. For any other option, the last counts. A repeat is reported either way. A line whose kind is misspelled keeps its `min`, `max`, `from` and `under` too, but a `use` has no options.
- `max`, `from`, `under` and `across` take whole numbers from 1 to 4,000. Otherwise they're reported and ignored, so an earlier one on the line still counts. A line whose `from` isn't less than its `under` is reported, and never shows. Only a grid takes `across`.
- A number can be at most 4,000, and a larger one is reported. After `min` or `width`, a larger whole number counts as 4,000, however long it is.
- Outside quotes, `//` always begins a comment, so a name that has `//` needs quotes.
- A label can't hold quotes. Any double quote ends it, whether it's straight or curly, and even after a backslash.
- A blank that its piece doesn't have, such as a misspelled one, is drawn as it's written, with no report. If a piece names a blank twice, the last label fills it, with no report either.
- The link on a `use` goes to the piece's outermost parts that have none. If they all have their own, it's dropped, with no report.
- An icon whose name isn't in the Guide is drawn as a dashed square, with no report.
- Names are case-sensitive, and options aren't picked out of them. `screen Home min 400` names a screen "Home min 400".
- A tab indents to the next multiple of two spaces.

## What it shows

- Every link that can be clicked through to a screen shows blue, without the pointer or the focus. A part's own border, picture or letters turn blue. One that has none gets a blue ring, as every linked row, column, grid and list does. So does one that sticks out of a part with a `max` in a row or a grid, where a neighbor may cover it. No part changes its size for that. A link to a missing screen has a dashed red line in place of the ring, and Measure turns links off.
- A ring, or a dashed line in its place, counts as part of its link, and so does all that's inside it. Where links overlap, a click goes to the inner one, or else to the one that sticks out. Between neighbors that are only close together, it goes to the one whose part it's on.
- The handle on the preview's edge covers a link that sticks out under it, and takes the click.
- The screens' tabs don't scroll by themselves, so with many screens, the current one's tab may be out of sight.
- Measure adds up each row that has two parts or more.
- A screen that's cut short says so, without scrolling, in the preview, in Present, in a shared link and in All screens. Nothing says that it fits. Overflows among the parts that are drawn are still flagged and blamed.

## Undo and Redo

- They never lose a step, and only give whole outlines that you've had. The page keeps the steps itself, since the browser's own can mix two outlines.
- A run of typing is one step, until a new line, a Tab or a move of the caret. So is a run of Backspaces, or of Deletes. Undo and Redo put the caret where the outline changed.
- In Present, in a shared link and while a dialog is open, they leave the outline and its steps alone. They carry on afterward, and through any change in the window's width.
- Replacing the outline, from the File menu or by Edit a copy, is a step, so Undo brings back the one before. When another tab changes the outline, this tab's steps are forgotten, so that Undo can't erase that work.

## Limits

- A screen is cut short past 1,500 parts or 40 levels, where each `use` counts as one, even of an empty piece.
- A whole outline has no limit. 200 ordinary screens take 0.1 s a keystroke, but a chain of 2,000 pieces takes 5 s, and a label of 10 KB in `list 1499` takes 8 s. A shared link has no limit either, so a hostile one can freeze its tab.
- All screens has no limit. It takes 2.5 s to open with 200 screens of 50 parts, and over half a minute with 200 of 1,200.
- Filling in a blank cuts a label short past 2,000 bytes. It then ends in “…”, with no report.
- A screen takes longer for each different breakpoint that it has. With 3,000 of them a keystroke takes 0.5 s, and with 750 ranges, or 1,499 grids of 4,000 columns, it takes 1 s.
- Other scripts have only rough widths, since the numbers must be the same on every machine. A Thai sentence counts as one word, and is flagged where it would wrap. Some Arabic and Armenian letters, and signs such as ₩, are wider than their estimate, and could stick out with no flag.
- An emoji's width is an estimate too, of 1.25 times the font's size, so one from a wider font could stick out with no flag. So could a joined emoji that the font lacks, and draws as several, in a part that's only about one emoji wide.
- When the browser's storage is full, a tab that couldn't save warns, and ignores what another tab saves. Its next save that fits replaces that work in both, without asking.
- A reload loses Undo and Redo. Until then, each step keeps a copy of the outline. The browser's menus don't know of the steps, so Redo is gray there, and needs Ctrl+Shift+Z, ⇧⌘Z or Ctrl+Y.

## What's proved

The proofs begin once a line has been split into words, labels and arrows. They end with the widths, flags, links and reports that are worked out for the page to draw. So these gaps go for every rule below:

- A label's width is an estimate. A label that's drawn wider than that can stick out with no flag, on a screen that's said to fit.
- What the page draws, and where a click goes, are only tested.
- Nothing proves that the code can't panic or hang.

**From a line to its part,** for every outline:

- Reading loses, invents and reorders no line. Each one that isn't blank or a comment begins a screen or a piece, belongs to the nearest one above it, or is reported as outside any. None ends up inside a control or a `use`. (outline.stet, outline_rules.stet)
- A line is read with the kind or the piece that it names, and its link. A part's line is read with its largest `min`, its last `width` and `grow`, and its last usable `max`, `from` and `under`. A `min` or a `width` above 4,000 counts as 4,000. If a `min` or a `width` isn't kept just as it's written, the line is reported. A line whose kind is unknown is read as a column, and only its `min` is proved to be kept. After `screen`, `piece`, `use` or an arrow, a word such as `min` is part of a name. (items.stet, wording.stet, outline_rules.stet)
- Every screen is a stretchy column, with no minimum or `max` of its own. (design.stet, plan.stet)
- Unless it's marked and reported as cut short, a screen has just the parts that its lines, lists, grids and pieces ask for, in order, counting hidden ones. Each has its line's number, kind, `min`, `width`, `grow`, `from`, `under` and link. A stretchy part has its line's `max` too, which a larger `min` raises, and no other part has one. The link on a `use` goes to those of the piece's outermost parts that have none, but not to the notice that replaces a missing or looping piece. (design.stet, expand.stet, plan.stet, sizing.stet)
- At any width, and even on a screen that's cut short, the part that's laid out for a line has that line's link, `from` and `under`, and is at least as wide as its `min`. With a `width`, it's exactly that wide, or is wider and flagged. With both, the larger counts as its `width`. If it stretches, it's no wider than its `max`, or its `min` if that's larger, unless it's flagged. (design.stet, origins.stet)
- That part is never narrower than any `min` on its line that's a plain whole number, where one above 4,000 counts as 4,000. Any other, such as `min 1,000`, is only reported. A list's `min` is for the list and not its labels, and a `use` can't have one. (design.stet, origins.stet, wording.stet)
- A part that doesn't stretch is sized as it would be without its `min`, unless that's wider. (sizing.stet)

**Breakpoints,** for every tree of parts, at every width and depth:

- No part is laid out in a frame that's narrower than its `from`, or as wide as its `under`, and nor is anything inside it. Every other part is. (breakpoints.stet)
- A screen is laid out exactly as a tree with only its shown parts would be. (breakpoints.stet)
- Something is flagged at a width of 32 px or more exactly when that width is in a reported range. The ranges go from the widest down, none is empty, and no two touch. (ranges.stet)

**The layout,** for every tree of shown parts, at every width and depth:

- Laying out adds, drops and moves no part, and each keeps its options, its line and its link. (layout.stet)
- A grid's columns, gaps and padding add up to its width in whole pixels. No two columns differ by more than one, and the wider ones are on the left. (layout.stet, columns.stet)
- A grid has the most columns that fit its largest unstacked width, up to its limit, and at least one. Its parts take them in turn. Unless it's flagged, a stretchy part fills its column up to its `max`, and any other keeps its width and fits in it. A grid's least and unstacked widths follow the same rule as a column's. (layout.stet, columns.stet, parts.stet)
- No part stretches past its `max`, but its minimum, label, padding or `nostack` can hold it wider, and then it's flagged. A usual minimum counts, so `field max 100` is 120 wide. (layout.stet, parts.stet)
- Otherwise, a part never asks for more than its `max`, even as its unstacked width. Whatever is too wide for it sticks out and is flagged, and may overlap a neighbor. (layout.stet, parts.stet)
- Side by side, a stretchy row's children, gaps and padding add up to its width in whole pixels, unless none of its children is stretchy or its `min` holds it wider. In any row they add up while a child can still stretch, and they never come to more. (layout.stet, shares.stet)
- A stretchy row whose children all stop stretching, and aren't all fixed, goes no wider than they do with its gaps and padding, unless its `min` is larger. That width acts as its `max` in the row or the grid around it. Nothing else but a `max` stops a part stretching there. (layout.stet, parts.stet)
- A row that may stack does so exactly when its children's needs don't fit, and a `nostack` row never does. (layout.stet, parts.stet)
- On a screen that's at least as wide as its unstacked width, no row stacks, unless it's fixed or at its `max`, or is inside a part that is. On any narrower screen, a row outside those parts stacks, or something overflows. (layout.stet, parts.stet)
- When a row is side by side, and has room for all its children's unstacked widths, each gets at least that. With less room, each is only held at the least that it needs. (layout.stet)
- A row's stretchy children share in proportion to their `grow`, to within a pixel each. A child only gets more than its share when it's held at its least or its unstacked width, and only gets less when it's at its `max`. (layout.stet, shares.stet)
- No part is narrower than its minimum. A part is flagged exactly when it sticks out of its parent or outgrows its fixed width or its `max`, and by then it's down to its least width. Only a fixed part or a `nostack` row is flagged for what's in it. (layout.stet, parts.stet)
- The lines that are blamed are just those of the flagged parts. Each is listed once for a frame, with its worst overflow, and the worst comes first. (overflow.stet)

**The reports,** for every outline:

- Every link from inside a screen or a piece to a missing screen is reported with its line, and no other link is reported as missing. (references.stet, design.stet)
- Every arrow outside quotes and comments names a screen that exists, or else its line is reported. That doesn't mean that there's something to click: the link on a `use` is dropped, with no report, if the piece's outermost parts all have their own. (design.stet, outline_rules.stet)
- Every piece that contains itself is reported, however many other pieces lie between. (loops.stet, references.stet, design.stet)
- No other piece is said to contain itself, in the problems or in a sketch, and the loop that a report names is a real one. (references.stet, design.stet, origins.stet)

**The preview's edge,** at any zoom:

- The edge follows the pointer from 32 to 9,999 px, except while it's caught at the top of a range. It lets go before the pointer is 20 px past, or 20 px for each top where several are close together. (scale.stet)
- A drag inward can't skip the top of a range if it moves at most 10 px on the display at a time, as an arrow key does. That holds wherever it began, and however often it has turned round. A faster one can skip a top. (scale.stet)
- A drag that goes straight in from a top moves on. (scale.stet)

## What's only tested

- That the lines are those that the field shows.
- Splitting a line into words, labels and arrows, and which line its indent puts it inside.
- Reading labels, a list's or a grid's number, the options other than `min`, `max`, `width`, `grow`, `from` and `under`, and the `max` and the breakpoints of a line whose kind is unknown.
- Filling in blanks, measuring labels, a part's `height`, each kind's defaults, that a row has no label to hold it wider, and the screen's own padding.
- That a screen is only marked as cut short past its limits, which parts it then keeps, and that each view says so.
- That a stretchy part fills a screen, a column, a card, a list or a stacked row, up to its `max`. There it's only proved to fit or be flagged, and to keep to its minimum and its `max`.
- Which child of a row gets an odd pixel.
- All the other reports, including those of a faulty or ignored `max`, a faulty `from`, `under` or `across`, and the wording of every one.
- That each frame and thumbnail is laid out for its own width, that the verdict, the ruler and All screens give the ranges that were found, and at which width a range is blamed.
- Which screens can be reached, and at which widths.
- That the page draws each part with the width, column, flag and link that were worked out, that one with a `max` sits at the left, that Measure adds them up, that labels and emoji fit, and where a blamed line's highlight is drawn.
- That every kind of link shows blue and keeps its size, which test/blue_links.py checks in pictures.
- That the top bar and the toolbar, with all of the Width box's number, fit in windows from 320 px up.
- That a drag is given the right distance, zoom and tops, and that Escape undoes it.
- Clicking through, which of two overlapping links takes a click, Undo and Redo, the overview, saving, files and shared links.

## Stet's parts

The page uses the look, code_view, panes and its divider, undo, icons, dialog, menus, tabs and toasts, and shortcuts to read a key. It leaves out these:

- extra/zoomable pans and magnifies a picture. Here a drag has to change the layout's width, and the zoom only makes the frames fit.
- uploads is for sending files, with progress. An outline is read on the spot, and is chosen from a menu item, which its `FileButton` isn't.
- The listener and palette of widgets/shortcuts, and tooltips, since there are few commands, and the main ones are labeled wherever there's room. The listener also leaves Ctrl+Z in a field to the browser.
