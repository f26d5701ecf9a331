import test_tabs { BoundingBox, BrowserTab, css, role }
import unicode
import ./breakpoints { lay_out }
import ./design { read_design }
import ./helpers {
  drawn_spans, navigation_bar, open_page, open_unzoomed, open_with, paste_outline, set_width,
}
import ./kinds { Kind }
import ./samples { Sample }

with test_tabs

test "at its minimum width, each kind of control really has room for its label" {
  // Each label has every printable ASCII character but the quote.
  ascii = List.filled_by(94, i => u8(33 + i)).filter(byte => byte != '"').utf8_lossy()
  kinds = "heading text link tag button field select checkbox switch image".words().list()
  lines = kinds.map(kind => "  {kind} \"{ascii}\" min 0\n  {kind} \"Wow\" min 0")
  tab = open_with("screen A\n{lines.join("\n")}")
  tab.click("Phone")
  set_width(tab, 32)

  boxes = tab.bounding_boxes(css("#main .part:has(> .words)"))
  ends = tab.bounding_boxes(css("#main :is(.chevron, .words:not(.kind-select *))"))
  expect boxes.size == 20 and ends.size == 20
  for i, box in boxes {
    expect box.x <= ends[i].x and ends[i].x + ends[i].width <= box.x + box.width
  }
}

// The labels that the browser draws wider than their room, in controls at their narrowest.
fn labels_that_spill(kind: Kind, labels: [Text]) -> List<Text> {
  tab = open_page()
  tab.click("Phone")
  set_width(tab, 32)
  paste_outline(tab, "screen A{labels.map(label => "\n{kind.name} \"{label}\" min 0").join("")}")
  boxes = tab.bounding_boxes(css("#main .part:has(> .words)"))
  drawn = tab.bounding_boxes(css("#main .words"))
  var spilled = List<Text>()
  for at, label in labels {
    if drawn[at].width + F64(kind.trim) > boxes[at].width { spilled.push(label) }
  }

  spilled
}

test "a label with wide letters, a dash or a ligature has room" {
  expect labels_that_spill(:link, ["ЖЕНЩИНЫ", "Œuvres", "More…", "A — B"]) == []
  expect labels_that_spill(:text, ["identiﬁcation", "𝐁𝐨𝐥𝐝"]) == []
}

// European and Vietnamese letters, punctuation, common signs, arrows and ligatures.
const everyday_characters = [
  ('¡', 'ſ'), ('Ơ', 'ơ'), ('Ư', 'ư'), ('Ș', 'ț'), ('Ά', 'ώ'), ('Ѐ', 'џ'), ('Ґ', 'ґ'), ('Ẁ', 'ẅ'),
  ('Ạ', 'ỹ'), ('‐', '‛'), ('„', '…'), ('‰', '‰'), ('€', '€'), ('№', '№'), ('™', '™'), ('←', '↓'),
  ('ﬁ', 'ﬂ'),
]

test "a word of any everyday character has room, whether or not it may wrap" {
  set_time_limit(120s)
  var labels = List<Text>()
  for (first, last) in everyday_characters {
    for code in Int(first)..=Int(last) {
      if unicode.is_printable(Char(code)) { labels.push("{Char(code)}".repeat(8)) }
    }
  }

  expect labels_that_spill(each(Kind.link, Kind.button, Kind.heading), labels) == []
}

test "stars and ticks stay inside their parts, and the field covers none" {
  tab = open_with("""
    screen A
      row
        heading "⭐⭐⭐⭐⭐"
        field "Your review" min 220
      heading "⭐⭐⭐⭐⭐" max 100
      text "✅✅✅✅✅✅" max 100
    """)
  tab.click("Phone")
  parts = tab.bounding_boxes(css("#main :is(.kind-heading, .kind-text)"))
  labels = tab.bounding_boxes(css("#main :is(.kind-heading, .kind-text) .words"))
  expect parts.map(part => part.width) == [111.0, 100.0, 100.0]
  expect labels.map(label => (label.width, label.height))
    == [(111.0, 60.0), (100.0, 60.0), (100.0, 44.0)]
  expect tab.is_visible("Fits at 375 px")
}

// A run of each character that can be an emoji, and then some that are joined or among others.
fn emoji_labels() -> List<Text> {
  ends = unicode.property_ranges("Emoji") else panic("it's a property")
  var labels = List<Text>()
  for at in 0..ends.size by 2 {
    for code in ends[at]..=ends[at + 1] { labels.push("{Char(code)}".repeat(3)) }
  }

  labels
    + ["⭐️⭐️⭐️", "❤️❤️❤️", "‼️‼️", "1️⃣2️⃣3️⃣", "👍🏽👍🏽", "👨‍👩‍👧‍👦👩‍💻", "🇬🇧🇫🇷", "(😀)", "Wow⭐⭐!", "$5✅"]
}

test "a run of any emoji stays inside a part that's at its narrowest" {
  set_time_limit(120s)
  kind = each(Kind.heading, :checkbox, :image, :tag, :link)
  expect labels_that_spill(kind, emoji_labels()) == []
}

// The path of each stroke in the icon that's drawn for a line. A circle or a box has none.
fn strokes_of(tab: BrowserTab, line: Int) -> List<Text?> {
  strokes = "#main [data-line='{line}'] svg > *"
  List.filled_by(
    tab.count(css(strokes)),
    at => tab.attribute(css("{strokes}:nth-child({at + 1})"), "d"),
  )
}

test "each of the Guide's icons has its own picture, and any other name has a dashed square" {
  set_time_limit(120s)
  named =
    "back bell cart check close heart home mail map menu plus search settings star".words().list()
  labels = named.map(name => "\"{name}\"") + [`"rocket"`, `"Search"`, ""]
  tab = open_unzoomed("screen A{labels.map(label => "\n  icon {label}").join("")}")
  expect tab.is_visible("No problems in the outline")
  expect drawn_spans(tab, ".picture") == List<Text>.filled(17, "16+24")

  pictures = List.filled_by(17, at => strokes_of(tab, at + 2))
  expect Set.of(pictures[..15]).size == 15 and Set.of(pictures[14..]).size == 1
  expect icon_named("rocket") == icons.square_dashed

  tab.click("Guide")
  expect tab.has_text(css("dialog"), "The icons are {named[..13].join(", ")} and {named[13]},")
}

// How far each select's arrow is from its right edge.
fn arrow_insets(lines: [Text]) -> List<F64> {
  tab = open_with("screen A\n{lines.join("\n")}")
  tab.click("Tablet")
  boxes = tab.bounding_boxes(css("#main .kind-select"))
  arrows = tab.bounding_boxes(css("#main .chevron"))
  List.filled_by(lines.size, i => boxes[i].x + boxes[i].width - arrows[i].x - arrows[i].width)
}

test "a select has its arrow on the right, whatever its label and its width" {
  sizes = ["", "min 0", "width 10", "width 300"]
  lines =
    ["", `""`, `" "`, `"Country"`].flat_map(label => sizes.map(size => "select {label} {size}"))
  expect arrow_insets(lines) == List.filled(lines.size, 14.0)
}

test "nested rows, cards and lists are drawn to the pixel" {
  tab = open_with(
    "screen A\n  card\n    list pad 3\n      row gap 7\n        field\n        card\n        image"
  )
  tab.click("Tablet")

  // The row starts at 16 + 16 + 3 = 35, so it is 698 wide, and has 684 left after its gaps.
  expect drawn_spans(tab, ".across > .part") == ["35+228", "270+228", "505+228"]
}

// The span of each part of the first grid, with a slash between the grid's lines.
fn drawn_cells(tab: BrowserTab, width: Int) -> Text {
  set_width(tab, width)
  selector = "[data-line='2'] > .part"
  tops = tab.bounding_boxes(css("#main {selector}")).map(box => box.y)
  var cells = List<Text>()
  for at, span in drawn_spans(tab, selector) {
    if at > 0 and tops[at] != tops[at - 1] { cells.push("/") }
    cells.push(span)
  }

  cells.join(" ")
}

test "a grid is drawn to the pixel, line after line, with its gap both ways" {
  tab = open_unzoomed("screen A\n  grid 6 height 900 -> A\n    card min 240")
  expect drawn_cells(tab, 1100) == "16+258 286+258 556+258 826+258 / 16+258 286+258"
  expect drawn_cells(tab, 1027) == "16+324 352+324 688+323 / 16+324 352+324 688+323"

  cards = tab.bounding_boxes(css("#main .kind-card"))
  expect cards[3].y - cards[0].y - cards[0].height == 12.0
}

test "a fixed part is drawn at its column's left, and empty columns keep their room" {
  tab = open_unzoomed("screen A\n grid pad 10 gap 20\n  field grow 5\n  image width 100\n  field")
  expect drawn_cells(tab, 1100) == "26+336 382+100 738+336"
  expect drawn_cells(tab, 375) == "26+152 198+100 / 26+152"

  paste_outline(tab, "screen A\n  grid 2 across 4\n    image")
  expect drawn_cells(tab, 1100) == "16+258 286+258"
}

test "a part with a max is drawn at the left of whatever holds it, unless spaces move it" {
  tab = open_unzoomed("screen A")
  for (body, line, expected) in [
    ("card max 400\n field\n field", 2, "16+400"),
    ("column\n image max 300", 3, "16+300"),
    ("card\n image max 300", 3, "32+300"),
    ("list\n image max 300", 3, "16+300"),
    ("row\n image max 300\n image min 1060", 3, "16+300"),
    ("row\n field max 200\n field max 200", 2, "16+412"),
    ("grid 2\n image max 300", 3, "16+300 556+300"),
    ("row\n space\n card grow 9 max 400\n  field\n space", 4, "350+400"),
  ] {
    paste_outline(tab, "screen A\n{body}")
    expect drawn_spans(tab, "[data-line='{line}']").join(" ") == expected
  }
}

test "a navigation bar's links are drawn on one line, on the desktop and on the phone" {
  tab = open_with(navigation_bar)
  for frame in ["main", "phone"] {
    links = tab.bounding_boxes(css("#{frame} .kind-link"))
    expect links.size == 5 and links.all(link => link.y == links[0].y)
  }

  tab.click("Measure")
  expect tab.texts(css("#sums li"))[0]
    == "Line 2 216 + 12 + 308 + 12 + 432 + 12 + 24 + 12 + 40 = 1068 px"
}

fn in_drawn_order(placed: Placed) -> List<Placed> {
  [placed] + placed.children.flat_map(child => in_drawn_order(child))
}

// No claim can say what a view draws, so this takes over where the proofs end.
test "every part is drawn in order, with the line, width, flag and link that it was given" {
  set_time_limit(120s)
  outline = each(Sample.walks, Sample.invoices).outline
  tab = open_with(outline)
  tab.click("Tablet")
  for screen in read_design(outline).screens {
    tab.click(role(:tab, screen.name))
    for width in [768, 150] {
      set_width(tab, width)
      expect_drawn(tab, in_drawn_order(lay_out(screen.root, width)))
    }

    expect tab.count(css("#main .flagged")) > 0 and tab.count(css("#main .hotspot")) > 0
  }
}

fn expect_drawn(tab: BrowserTab, all: [Placed]) {
  boxes = tab.bounding_boxes(css("#main .part"))
  expect boxes.map(box => box.width) == all.map(part => F64(part.width))

  // Each sort of part has to be found in just the places where the layout has one.
  selectors = all.map(selector_for)
  for selector in Set.of(selectors) {
    var expected = List<BoundingBox>()
    for at, box in boxes {
      if selectors[at] == selector { expected.push(box) }
    }

    expect tab.bounding_boxes(css(selector)) == expected
  }

  blamed = Set.of(all.filter(part => part.width > part.room).map(part => part.sketch.line))
  expect tab.count(css(".blamed")) == blamed.size
  for line in blamed { expect tab.count(css("#blamed-{line}")) == 1 }
}

fn selector_for(part: Placed) -> Text {
  flag = if part.width > part.room { ".flagged" } else { ":not(.flagged)" }
  link = match part.sketch.link {
    some(target) => ":has(> .hotspot[aria-label$=', leads to {target}'])"
    none => ":not(:has(> .hotspot))"
  }

  "#main .kind-{part.sketch.kind.name}[data-line='{part.sketch.line}']{flag}{link}"
}

test "no gauge covers another, however the rows are nested" {
  tab = open_with(navigation_bar)
  tab.click("Desktop")
  tab.click("Measure")
  outlines = ["row", "row pad 5", "column", "list 2", "card", "grid 4 gap 0"].map(holder => {
    "screen A\n row\n  image\n  {holder}\n   row\n    field\n    field\n    field"
  })

  for outline in outlines + [navigation_bar] {
    paste_outline(tab, outline)
    gauges = tab.bounding_boxes(css("#main .gauge"))
    for i, gauge in gauges { expect not gauges[..i].any(other => other.overlaps(gauge)) }
  }
}
