# Scamp

Scamp is for product designers who want to try out some screens before drawing them. You type an indented outline of rows, buttons and fields, and Scamp draws it as wireframes, at a phone's width and a desktop's. You can see at which widths something stops fitting, and a colleague can click from screen to screen.

It's a web page with no server, written in Stet. Stet's pages are experimental, and this one has only been tried in Chromium.

## Try it

You need Stet, and Node 22.15 or later. Run this in the project's folder, and open the address that it prints.

```sh
stet run --watch
```

The page opens with an example on the left. Select all of that, and paste this over it.

```
screen Home
  row
    field "Search" min 200 grow 3
    button "Go" primary -> Results

screen Results
  list 3
    use Result "A good walk"

piece Result {title}
  row nostack -> Home
    image width 80 height 60
    text "{title}"
```

1. The page says "No problems in the outline", and the preview shows Home, with a search field and a button side by side. In a wide window it's drawn twice, at 375 and 1100 px.
2. Click Go, which is blue because it's a link. Results shows "A good walk" three times, and a click on one of those rows leads back to Home.
3. Drag the preview's right edge slowly to the left. At 302 px the button drops below the field. At 231 px the edge catches, because the field no longer fits, and line 3 turns red.

The page's buttons do the rest.

- **Guide** teaches the outline's language, with examples.
- **All screens** shows where each screen leads, and how narrow it can go.
- **Measure** shows how each row's or grid's width was shared.
- **Present** hides the outline, and **Share** makes a link that holds it, for a colleague to click through.
- **File** opens and downloads outlines, since the browser keeps only one. If that one can't be saved, the page says so, and the browser asks before you leave.

## Words used here

- A *part* is anything that's drawn, and its *children* are the parts indented under it. A *piece* is a group of parts that you write once and use anywhere.
- A *frame* is a screen drawn at one width.
- A *stretchy* part takes the width that it's offered. A *fixed* part keeps its own.
- A part's *minimum* is its `min`, or else the usual one for its kind and its label.
- A row *stacks* when it puts its children one below another, for want of room.
- A part *overflows* when it's wider than its room. It's then *flagged*, with a red outline, and its line is *blamed*, which turns it red.
- The *verdict*, under the preview, says whether the screen fits, and at which widths it overflows.
- A mistake in a line is *reported* in the list under the outline.

## Rules that must always hold

These come from the brief, in SPEC.md.

1. **The children and gaps of a stretchy row add up to its width, in whole pixels,** counting its padding, whenever they're side by side. The only exceptions are a row with no stretchy child, and one that its `min` holds wider than its children can stretch.
2. **Nothing shrinks below its stated minimum without being flagged.** In fact nothing is ever squeezed. A part that has too little room keeps its minimum, sticks out and is flagged.
3. **A piece that contains itself is reported,** however many other pieces lie between.
4. **A link to a missing screen is reported,** with its line.

## How far you can trust it

Those four rules are proved for the widths and reports that Scamp works out, whatever the outline. So are the sharing of rows and grids, and the widths at which a screen overflows. What the browser then draws, where a click goes, Undo and saving are only tested. A label's width is an estimate, so an unusual letter can stick out with no flag, on a screen that's said to fit. [What's proved](#whats-proved) and [What's only tested](#whats-only-tested) have the details.

## Writing an outline

`screen Name` begins a screen, and `piece Name {blank}` begins a piece. `use Name "label"` draws a piece, and its labels fill in the blanks in order. Any other line has a kind of part, and may go on with a label in quotes and some options. It may end with `-> Name`, which makes it a link to that screen.

| Parts | What they do |
|-|-|
| `row`, `column`, `card`, `list`, `grid` | They hold other parts, and are stretchy. A number after `list` or `grid` repeats its contents. |
| `heading`, `text`, `field`, `select`, `checkbox`, `switch`, `image`, `divider`, `space` | They're stretchy. |
| `button`, `link`, `tag`, `icon`, `avatar` | They're fixed, unless they say `grow`. |

| Option | What it does |
|-|-|
| `width 200` | It makes the part fixed, at that width. |
| `min 200`, `max 400` | They give the least width, and the most that the part stretches to. |
| `grow 2` | It makes the part stretchy, with two shares of its row. The usual share is 1. |
| `height 60` | It gives the least height. |
| `gap 8`, `pad 16` | They set the room between a part's children, and around them. |
| `nostack` | It keeps a row from stacking. |
| `across 4` | It limits a grid's columns. Only a grid takes it. |
| `from 700`, `under 700` | They show the part only in wider frames, or only in narrower ones. |
| `primary` | It stresses a button, text, tag or card, or turns on a checkbox or a switch. |

### Numbers and repeats

- A number can be at most 4,000, and a larger one is reported. After `min` or `width`, a larger whole number counts as 4,000, however long it is. `max`, `from`, `under` and `across` take whole numbers from 1.
- An option that's given twice is reported. Of several `min`s the largest counts, and for any other option the last does.
- A number that's missing or can't be used is reported. After `min`, `max`, `from`, `under` or `across` it's ignored, so an earlier one on the line still counts. After `width`, `grow`, `height`, `gap` or `pad` it cancels the earlier one, though a bare `grow` means `grow 1`.
- A line with both a `width` and a `min` is reported, and is fixed at the larger.
- A line whose kind is misspelled is read as a column, and keeps its `min`, `max`, `from` and `under`. A `use` has no options, and a list's options are for the list and not its labels.

### Names, labels and indents

- Names are case-sensitive, and options aren't picked out of them. `screen Home min 400` names a screen "Home min 400".
- Outside quotes, `//` always begins a comment, so a name that has `//` needs quotes.
- A label can't hold quotes. Any double quote ends it, whether it's straight or curly, and even after a backslash.
- A blank that its piece doesn't have, such as a misspelled one, is drawn as it's written, with no report. If a piece names a blank twice, the last label fills it, with no report either.
- The link on a `use` goes to the piece's outermost parts that have none. If they all have their own, it's dropped, with no report. It doesn't go to the notice that replaces a missing or looping piece.
- An icon whose name isn't in the Guide is drawn as a dashed square, with no report.
- A tab indents to the next multiple of two spaces. A line that's outside any screen or piece is reported.

## How it lays things out

A screen is a stretchy column, with no minimum or `max` of its own. Scamp works out every width, and leaves heights and line breaks to the browser.

### Minimums and labels

- No part is ever narrower than any `min` on its line. On a stretchy part, `min` replaces the usual minimum, up or down. On a fixed one it only ever widens the part, and `width` is the way to make it smaller.
- A fixed part that's too small for its contents grows to hold them, and is flagged at every width.
- Labels are measured from a table of Arial's widths, so the numbers are the same on every machine. Characters outside ASCII are estimated, on the wide side for everyday Latin, Greek and Cyrillic letters and punctuation.
- A word is measured whole, even with a hyphen or a dash in it, so a long address can be flagged where a browser would break it.
- Emoji stay inside their part. In a heading, a text, a checkbox, a switch or an image, a line may break between any two of them. In any other part, they're given the room.

### Rows

- A row stacks exactly when its children can't all have the least that they need, unless it says `nostack`.
- Side by side, stretchy children share what the fixed ones leave, in proportion to their `grow`, to within a pixel each. One whose share would be too small is held at the least that it needs, and one whose share would pass its `max` is held there. The others share the rest.
- The children fill any row while one of them can still stretch, and never come to more than its width. A row with only fixed parts leaves the rest empty, and its gaps never widen.

### Unstacked widths

These keep a row inside a row from stacking while its neighbors have width to spare.

- A stretchy part's *unstacked width* is the least at which it fits with no row stacked, whether itself or one at any depth inside it, through columns, grids, cards, lists and pieces. A fixed part counts at its own width. One with a `max` counts at no more than that, unless it can't be drawn so narrow, and then it counts at the width that it has. So rows inside either may still stack.
- When a row has room for its gaps, its padding and every child's unstacked width, each child is held at no less than that. This goes for `nostack` rows and fixed ones too. With less room, the children are only held at the least that they need, so a row inside a row may stack first.
- So on a screen that's at least as wide as its own unstacked width, no row stacks, unless it's fixed or at its `max`, or is inside a part that is. On any narrower screen, some other row stacks, or something overflows.

### Where a part stops stretching

```
screen Sign in
  row
    space
    card grow 9 max 400
      field "Email"
    space
```

- `max 400` stops a stretchy part at 400 px, padding included. With less room, it stretches as any other does. Here the spaces share what the card leaves, which puts it in the middle. In a screen, a column, a card, a list, a stacked row or a grid's column, a part that has stopped sits at the left.
- What's inside it is laid out for the width that it gets, so its rows may stack and its grids may have fewer columns. Whatever is too wide for that sticks out, may overlap a neighbor, and is flagged at every width.
- A `max` never squeezes its own part. If the line's `min` is larger, the line is reported, and the `min` counts as its `max`. A part whose usual minimum, label, padding or `nostack` needs more than its `max` is just as wide as it has to be, and is flagged at every width. So `field max 80` is 120 wide, and `field min 60 max 80` is the way to a narrow field.
- On a fixed part, `max` is reported and ignored.
- A stretchy row also stops where its children do, if it shows at least one stretchy child, and all such children stop. The greatest widths of the children that it shows, with its gaps and padding, then act as its `max`, for the row or the grid around it too, unless its own is less. So a `row` of two `field max 200` stops at 412 px, and that's never flagged or reported. If its `min` is larger, it's just its `min` wide, and leaves the rest empty, as a row with a `width` does.
- Nothing else stops a part stretching.

### Grids

- A `grid` holds parts, and takes options and a link, as a column does. `grid 6` repeats its contents six times. Unlike a list, it has no labels, and no dummy text when it's empty.
- Its parts fill columns from left to right, line after line, with `gap` both ways. A short last line keeps to the same columns.
- It has the most columns that fit inside its padding, with their gaps, when each is as wide as the largest unstacked width among its parts. It has at least one, and no more than it has parts. With `across 4` the limit is 4 instead, even if that leaves columns empty.
- Columns share the width equally, and odd pixels go one each to the leftmost. So the columns, gaps and padding always add up to the grid's width, and no two columns differ by more than a pixel.
- A stretchy part fills its column, whatever its `grow`, unless it stops sooner. A fixed one keeps its width, at the column's left.
- Wrapping isn't stacking. A grid's least and unstacked widths are those of a column with the same contents.

### Breakpoints

- `from 700` shows a part only when its frame is 700 px or wider, and `under 700` only when it's narrower. These widths are its *breakpoints*, and each frame and thumbnail goes by its own width.
- A part may have both. If its `from` isn't less than its `under`, it's reported, and never shows. A `use` can't have either, so put them on the piece's parts, or on a column around the `use`.
- At any width, a screen is laid out exactly as if its hidden parts, and all that's in them, weren't there. They're never flagged or blamed, and can't be clicked or focused. Hiding all of a list's lines brings no dummy text.
- Problems in hidden lines are still reported, and hidden parts count toward a screen's limits, at every width.

## What the page does

### Overflows

- A part is flagged exactly when it sticks out of its parent, or outgrows its fixed width or its `max`, and by then it's as narrow as it can be. Only a fixed part or a `nostack` row is flagged for what's in it.
- The lines that are blamed are just those of the flagged parts. Each is listed once for a frame, with its worst overflow, and the worst comes first.
- With breakpoints, a screen can fit at 375 and 1100 px, yet overflow between them. So its overflows are given as *ranges* of widths, and something is flagged at a width exactly when that width is in a range. Ranges that touch are one, and a range may have no top. The *first overflow* is the top of the range with the widest widths.
- The verdict gives every range, widest first, with the lines that are blamed at its top, or at its bottom if it has no top. **Show me** goes to that width. The ruler above the preview shades the ranges, and labels those that it has room for. All screens gives them too, in red if one has 375 px or any wider width.
- A screen whose only range runs all the way down is told by its top, as in "The first overflow is at 331 px" and "Fits down to 332 px".
- The preview is never narrower than 32 px, so a range that's wholly below that isn't given, and one that covers every width is blamed at 32 px. A screen with no breakpoints differs in two ways. If nothing in it can overflow, its ruler marks 31 px, and if it always overflows, it only says "No width is wide enough".

### Dragging the preview's edge

- The edge follows the pointer from 32 to 9,999 px, at any zoom. Moving inward, it catches at the top of each range that it comes to from above, every time, wherever the drag began.
- It lets go before the pointer is 20 px past. Where tops are close together they take turns, and each holds the edge for as long as it would alone.
- A drag can't skip a top if it moves at most 10 px on the display at a time, as an arrow key does. A faster one can.
- A new drag or arrow key that goes straight in from a top moves on. Escape goes back to where the drag began.

### Links

- Every link that can be clicked through to a screen shows blue, without the pointer or the focus. A part's own border, picture or letters turn blue. One that has none gets a blue ring, as every linked row, column, grid and list does. So does one that sticks out of a part with a `max` in a row or a grid, where a neighbor may cover it. No part changes its size for that. A link to a missing screen has a dashed red line in place of the ring.
- A ring, or a dashed line in its place, counts as part of its link, and so does all that's inside it. Where links overlap, a click goes to the inner one, or else to the one that sticks out. Between neighbors that are only close together, it goes to the one whose part it's on.
- The handle on the preview's edge covers a link that sticks out under it, and takes the click.
- In All screens, "Leads to" and "Can't be reached from the first screen" count hidden links too. Of any other screen, it says at which of 375, 768 and 1100 px the links shown there don't reach it.
- The screens' tabs don't scroll by themselves, so with many screens, the current one's tab may be out of sight.

### Measure

- Measure adds up each row that has two parts or more. It adds up a grid's columns, including the empty ones, unless the grid has just one column with at most one part.
- It turns links off.

### Undo and Redo

- They never lose a step, and only give whole outlines that you've had. The page keeps the steps itself, since the browser's own can mix two outlines.
- A run of typing is one step, until a new line, a Tab or a move of the caret. So is a run of Backspaces, or of Deletes. Undo and Redo put the caret where the outline changed.
- In Present, in a shared link and while a dialog is open, they leave the outline and its steps alone. They carry on afterward, and through any change in the window's width.
- Replacing the outline, from the File menu or by a shared link's Edit a copy, is a step, so Undo brings back the one before. When another tab changes the outline, this tab's steps are forgotten, so that Undo can't erase that work.
- A reload loses the steps. Until then, each keeps a copy of the outline. The browser's menus don't know of them, so Redo is gray there, and needs Ctrl+Shift+Z, ⇧⌘Z or Ctrl+Y.

## Limits

- A screen is *cut short* past 1,500 parts or 40 levels, where each `use` counts as one, even of an empty piece. That's reported, and the screen says so, without scrolling, in the preview, in Present, in a shared link and in All screens. Nothing says that it fits. Overflows among the parts that are drawn are still flagged and blamed.
- Filling in a blank cuts a label short past 2,000 bytes. It then ends in “…”, with no report.
- A whole outline has no limit. 200 ordinary screens take 0.1 s a keystroke, but a chain of 2,000 pieces takes 5 s, and a label of 10 KB in `list 1499` takes 8 s. A shared link has no limit either, so a hostile one can freeze its tab.
- All screens has no limit. It takes 2.5 s to open with 200 screens of 50 parts, and over half a minute with 200 of 1,200.
- A screen takes longer for each different breakpoint that it has. With 3,000 of them a keystroke takes 0.5 s, and with 750 ranges, or 1,499 grids of 4,000 columns, it takes 1 s.
- Scripts other than Latin, Greek and Cyrillic have only rough widths, since the numbers must be the same on every machine. A Thai sentence counts as one word, and is flagged where it would wrap. Some Arabic and Armenian letters, and signs such as ₩, are wider than their estimate, and could stick out with no flag.
- An emoji's width is an estimate too, of 1.25 times the font's size, so one from a wider font could stick out with no flag. So could a joined emoji that the font lacks, and draws as several, in a part that's only about one emoji wide.
- When the browser's storage is full, a tab that couldn't save warns, and ignores what another tab saves. Its next save that fits replaces that work in both, without asking.

## What's proved

The proofs begin once a line has been split into words, labels and arrows. They end with the widths, flags, links and reports that are worked out for the page to draw. They take a label's estimated width as given, and nothing proves that the code can't panic or hang. The files named here are in site/src.

**Reading is proved for every outline.**

- It loses, invents and reorders no line. Each one that isn't blank or a comment begins a screen or a piece, belongs to the nearest one above it, or is reported as outside any. None ends up inside a `use`, or a part that can't hold others. (outline.stet, outline_rules.stet)
- A line is read with the kind or the piece that it names, and its link, and no option is picked out of a name. Its `min`, `max`, `width`, `grow`, `from` and `under` are kept as [Numbers and repeats](#numbers-and-repeats) says, but if its kind is unknown, that's only proved of its `min`. If a `min` or a `width` isn't kept just as it's written, the line is reported. (items.stet, wording.stet, outline_rules.stet)
- Every screen is a stretchy column. Unless it's marked and reported as cut short, it has just the parts that its lines, lists, grids and pieces ask for, in order, counting hidden ones. Each has its line's number, kind, link and those six options, though only a stretchy part has a `max`. The link on a `use` goes to just the parts that [its rule](#names-labels-and-indents) names. (design.stet, expand.stet, plan.stet, sizing.stet)
- At any width, and even on a screen that's cut short, the part that's laid out for a line has that line's link and breakpoints. It's never narrower than any `min` there that's a plain whole number, counting at most 4,000. Any other, such as `min 1,000`, is only reported. Unless it's wider and flagged, it's exactly its `width`, or if it stretches, no wider than its `max`. A larger `min` takes the place of either. (design.stet, origins.stet, wording.stet)
- A `min` only widens a part that doesn't stretch. (sizing.stet)

**The layout is proved for every tree of parts, at every width and depth.** (layout.stet, layout_rules.stet, placed.stet, parts.stet, shares.stet, columns.stet)

- It adds, drops and moves no part, and each keeps its options, its line and its link.
- A stretchy row adds up, and nothing is narrower than its minimum, as the first two [rules that must always hold](#rules-that-must-always-hold) say.
- The widths are as [Rows](#rows) and [Unstacked widths](#unstacked-widths) say, and so is which rows stack.
- No part is wider than its `max`, or asks for more, unless it can't be drawn so narrow, and then it's flagged. A row stops with its children, as [Where a part stops stretching](#where-a-part-stops-stretching) says. In a row or a grid, nothing else stops a part.
- The number of a grid's columns, their widths, and the widths of the unflagged parts in them are as [Grids](#grids) says.

**Breakpoints and overflows are proved for every tree too.**

- A part is laid out just when neither it nor anything around it is hidden, and the screen is laid out exactly as a tree with only those parts would be. (breakpoints.stet)
- The parts that are flagged, and the lines that are blamed, are as the first two rules of [Overflows](#overflows) say. (layout.stet, placed.stet, overflow.stet)
- Something is flagged at a width of 32 px or more exactly when that width is in a range. The ranges go from the widest down, none is empty, and no two touch. (ranges.stet)

**These reports are proved for every outline.**

- Every link from inside a screen or a piece to a missing screen is reported with its line, and no other link is reported as missing. (references.stet, design.stet)
- Every arrow outside quotes and comments names a screen that exists, or else its line is reported. That doesn't mean that there's something to click, since the link on a `use` may be dropped. (design.stet, outline_rules.stet)
- Every piece that contains itself is reported. No other piece is said to, in the problems or in a sketch, and the loop that a report names is a real one. (loops.stet, references.stet, design.stet, origins.stet)

**The preview's edge is proved at any zoom.** It follows the pointer except while it's caught, and lets go within 20 px for each top. A slow drag skips no top, wherever it began and however often it has turned round, and one that goes straight in from a top moves on. (scale.stet)

## What's only tested

- **In reading,** tests cover that the lines are those that the field shows, how a line is split into words, labels and arrows, and which line its indent puts it inside. They cover labels, blanks, a list's or a grid's number, the other options, and the `max` and the breakpoints of a line whose kind is unknown.
- **In sizing,** they cover the measuring of labels, a part's `height`, each kind's defaults, the screen's own padding, and that a row has no label to hold it wider.
- **In the layout,** they cover which child of a row gets an odd pixel, and that a stretchy part fills a screen, a column, a card, a list or a stacked row, up to where it stops. There it's only proved to fit or be flagged, and to keep to its minimum and its `max`.
- **Of the reports,** they cover all those that aren't named above, including those of a faulty or ignored `max`, and a faulty `from`, `under` or `across`. They cover the wording of every one.
- **At the limits,** they cover that a screen is only marked as cut short past them, which parts it then keeps, and that each view says so.
- **In the drawing,** they cover that each frame and thumbnail is laid out for its own width, and that each part has the width, column, flag and link that were worked out. They cover that a part with a `max` sits at the left, that labels and emoji fit, and that Measure adds the widths up. test/blue_links.py checks in pictures that every kind of link shows blue and keeps its size.
- **For overflows,** they cover that the verdict, the ruler and All screens give the ranges that were found, at which width a range is blamed, and where a blamed line's highlight is drawn. They cover that a drag is given the right distance, zoom and tops, and that Escape undoes it.
- **On the rest of the page,** they cover clicking through, which of two overlapping links takes a click, and which screens can be reached at which widths. They cover Undo and Redo, All screens, saving, files and shared links, and that the top bar and the toolbar, with all of the Width box's number, fit in windows from 320 px up.

## Working on it

The tests need Chromium and Python 3 too.

```sh
stet test --scripts    # runs the tests
stet prove             # proves the claims
stet release           # writes the site to site/dist
```

The code is in site/src. An outline is read by outline.stet and items.stet, becomes a tree of parts in expand.stet and parts.stet, gets its widths in layout.stet, and is drawn by sketch.stet. The page begins in app.stet. Tests sit beside their code, and share helpers.tests, and jumbles.tests for random outlines.

Of Stet's ready-made parts, the page uses the look, code_view, panes and its divider, undo, icons, dialog, menus, tabs and toasts, and shortcuts to read a key. It leaves out these:

- extra/zoomable pans and magnifies a picture. Here a drag has to change the layout's width, and the zoom only makes the frames fit.
- uploads is for sending files, with progress. An outline is read on the spot, and is chosen from a menu item, which its `FileButton` isn't.
- The listener and palette of widgets/shortcuts aren't needed, and nor are tooltips, since there are few commands, and the main ones are labeled wherever there's room. The listener also leaves Ctrl+Z in a field to the browser.
