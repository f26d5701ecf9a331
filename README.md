# Scamp

Scamp turns an indented outline into clickable wireframes, at a phone's width and a desktop's. It's a web page with no server, written in Stet. Stet's pages are experimental, and this one has only been tried in Chromium.

    screen Home
      row
        field "Search" min 200 grow 3
        button "Go" primary -> Results

    screen Results
      list 3
        use Result "A good walk"

    piece Result {title}
      row nostack -> Home
        image width 80 height 60
        text "{title}"

- **Type** on the left, and the sketches follow. **Guide** has the whole language.
- **Click** what's blue to go from screen to screen. **All screens** shows where each one leads.
- **Drag** the preview's edge. It catches at the first width where something overflows, and the line to blame turns red.
- **Measure** shows how each row's width was shared.
- **Present** hides the outline, and **Share** makes a link that holds it, for a colleague to click through.

The browser keeps one outline, and **File** opens or downloads others. To run the page, you need Node 22.15 or later, and the tests need Chromium too.

    stet run --watch    # serves the page
    stet test           # runs the tests
    stet prove          # proves the claims
    stet release        # writes the site to site/dist

## How it lays things out

The brief leaves these open, so they're this page's choices.

- Stretchy parts share what the fixed ones leave, in proportion to their `grow`. One that would fall below its minimum is held there. A row with no `width` is a stretchy part, but its children only fill it if one of them stretches too.
- A row stacks when its children can't all have the least that they need, unless it says `nostack`.
- A stretchy part's *unstacked width* is the least at which it fits with no row stacked, whether itself or one at any depth inside it, through columns, cards, lists and pieces. A fixed part counts at its own width, and rows inside it may still stack.
- When a row has room for its gaps, its padding and every child's unstacked width, no child gets less. One whose share by `grow` would be too small is held at its unstacked width, and the others share the rest. That goes for `nostack` rows and fixed ones too. With less room, the children are only held at the least that they need, so a row inside a row may stack first.
- Nothing is ever squeezed. A part that has too little room keeps its minimum, sticks out and is flagged. A fixed part that's too small for its contents grows to hold them, and is flagged at every width.
- Labels are measured from a table of Arial's widths, so the numbers are the same on every machine. Characters outside ASCII are estimated. Heights and line breaks are left to the browser.
- If a line gives an option twice, that's reported, and the last one counts.
- Names are case-sensitive. A number can be at most 4,000. A screen is cut short, with a report, past 1,500 parts or 40 levels, where each `use` counts as one.

## What's proved

These hold for every tree of parts, at every width. They don't say that the code can't panic.

- When a row with a stretchy child is side by side, its children, gaps and padding add up to its width in whole pixels. No row's come to more. (layout.stet, shares.stet)
- A row that may stack does so exactly when its children's needs don't fit. (layout.stet, parts.stet)
- On a screen that's at least as wide as its unstacked width, no row stacks, unless it's fixed or inside a fixed part. On any narrower one, a row outside the fixed parts stacks, or something overflows. (layout.stet, parts.stet)
- When a row is side by side, and has room for all its children's unstacked widths, each gets at least that. (layout.stet)
- No part is narrower than its minimum, which is at least the `min` or `width` that was read for it. Any part that sticks out of its parent, or outgrows its fixed width, is flagged. (layout.stet, sizing.stet)
- The first overflow is exact. Something is flagged at that width and at every narrower one, and nothing is at any wider one. (overflow.stet)

These hold for every outline, once it has been read into screens and pieces.

- Every link to a missing screen is reported with its line, and the link check reports no others. (references.stet, design.stet)
- Every piece that contains itself is reported, however many other pieces lie between. (loops.stet, references.stet, design.stet)

## What's only tested

- Reading the text, and building the tree from its lines, lists and pieces.
- That shares follow `grow` to within rounding, and that a row without room for every unstacked width holds no child at one.
- That no piece is wrongly said to contain itself, and all the other reports.
- Which line is blamed for an overflow, and where its highlight is drawn.
- That the browser draws the widths that were worked out, and that labels fit in them.
- That the top bar and the toolbar, with all of the Width box's number, fit in windows from 320 px up.
- Dragging, clicking through, the overview, saving, files and shared links.

## Stet's parts

The page uses the look, code_view, panes and its divider, icons, dialog, menus, tabs and toasts. It leaves out these:

- extra/zoomable pans and magnifies a picture. Here a drag has to change the layout's width, and the zoom only makes the frames fit.
- uploads is for sending files, with progress. An outline is read on the spot, and is chosen from a menu item, which its `FileButton` isn't.
- widgets/shortcuts and tooltips, since there are few commands, and the main ones are labeled wherever there's room.
