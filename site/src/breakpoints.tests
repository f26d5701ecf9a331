import test_tabs { BrowserTab, css }
import ./design { read_design }
import ./helpers { first_part, hotspot, open_with, screen_of, set_width, widths, words }
import ./jumbles { JumbledLine, Pick, holders, parts_with_breakpoints }
import ./share_link { to_fragment }

const sidebar = """
  row
    icon "menu" under 700
    column width 220 from 700
      text
    field
    field from 400 under 900
  """

test "a row is shared among the parts that show at its frame's width" {
  for (frame, expected) in [
    (1100, [220, 836].list()),
    (900, [220, 636]),
    (899, [220, 311, 312]),
    (700, [220, 212, 212]),
    (699, [24, 309, 310]),
    (399, [24, 331]),
  ] {
    expect widths(first_part(sidebar, frame)) == expected
  }
}

test "a hidden part has no cell in a grid, and doesn't widen its columns" {
  grid = "grid 2\n  image\n  image min 900 from 1200"
  expect widths(first_part(grid, 1100)) == [528, 528]
    and widths(first_part(grid, 1200)) == [1168, 1168, 1168, 1168]
}

test "hiding all of a list's lines brings no dummy text" {
  list = "list 2\n  image from 700"
  expect widths(first_part(list, 699)) == [] and widths(first_part(list, 700)) == [668, 668]
}

test "a piece's parts and a misspelled part go by their own lines" {
  body = "row\n use P\n colum min 300 from 700\npiece P\n icon under 700\n avatar"
  expect widths(first_part(body, 699)) == [24, 40] and widths(first_part(body, 700)) == [40, 616]
}

test "a line with a faulty breakpoint is reported, and never shows or always does" {
  (line, count) = each(
    ("text from 700 under 700", 0),
    ("text from 0", 1),
    ("text under 5000", 1),
    ("text from", 1),
  )

  found = read_design("screen A\n  {line}")
  expect found.problems.map(problem => problem.line) == [2]
  for width in [32, 699, 700, 4000, 5000, 9999] {
    expect lay_out(found.screens[0].root, width).children.size == count
  }
}

test "any screen is laid out as it would be with its hidden lines left blank" (picks: [Pick; 7]) {
  root = screen_of(parts_with_breakpoints.body(picks))
  lines = parts_with_breakpoints.lines(picks)
  for width in [150, 199, 200, 299, 300, 301, 399, 400, 1100] {
    expect described(lay_out(root, width))
      == described(place(screen_of(with_hidden_left_blank(lines, width)), width))
  }
}

// The same body with no breakpoints, where each line that's hidden at this width is blank.
fn with_hidden_left_blank(lines: [JumbledLine], width: Int) -> Text {
  var kept = List<Text>()
  for at, line in lines {
    around = holders_around(lines, at)
    is_kept = shows_at(line, width) and around.all(holder => shows_at(holder, width))
    kept.push(if is_kept { "{" ".repeat(around.size)}{line.opening}" } else { "" })
  }

  kept.join("\n")
}

fn holders_around(lines: [JumbledLine], at: Int) -> List<JumbledLine> {
  parent = lines[..at].find_last_where(line => line.indent < lines[at].indent) else return []
  holders_around(lines, parent) + [lines[parent]].filter(line => holders.has(line.opening))
}

fn shows_at(line: JumbledLine, width: Int) -> Bool {
  (number_after("from ", line) else 0) <= width < (number_after("under ", line) else 9999)
}

fn number_after(word: Str, line: JumbledLine) -> Int? {
  line.options.filter_map(option => option.strip_prefix(word)?.to_int()).first()
}

// Each part's line, room, width and columns, in the order that they're drawn.
fn described(placed: Placed) -> List<Text> {
  columns = placed.columns.map(column => "{column}").join("+")
  ["{placed.sketch.line}: {placed.room} {placed.width} {placed.is_across} {columns}"]
    + placed.children.flat_map(child => described(child))
}

fn icons_and_columns(tab: BrowserTab, place: Str) -> (Int, Int) {
  (tab.count(css("{place} .kind-icon")), tab.count(css("{place} [data-line='4']")))
}

test "each frame and thumbnail goes by its own width, even in Present or a link" with test_tabs {
  set_time_limit(120s)
  outline = "screen A\n{sidebar}"
  tab = open_with(outline)
  for step in 0..3 {
    if step == 1 { tab.click("Present") }
    if step == 2 { tab.visit("/#{to_fragment(outline)}") }
    expect icons_and_columns(tab, "#phone") == (1, 0) and icons_and_columns(tab, "#main") == (0, 1)
    tab.click("All screens")
    expect icons_and_columns(tab, ".thumbnail") == (1, 0)
    tab.press("escape")
  }
}

test "a hidden link isn't there to be clicked or focused" with test_tabs {
  tab = open_with("screen A\n card from 700\n  link -> B\nscreen B\n text \"b\"\npiece P")
  set_width(tab, 699)
  expect tab.count(css(".hotspot")) == 0
  set_width(tab, 700)
  tab.click(hotspot(3))
  expect words(tab) == ["b"]
}

test "hidden lines are still checked, and still count toward the limits" with test_tabs {
  set_time_limit(120s)
  tab = open_with("""
    screen A
      link from 700 -> Nowhere
      grid 1500 from 700
        text
    piece P
      column from 700
        use P
    """)
  for device in ["Phone", "Desktop"] {
    tab.click(device)
    expect tab.is_visible("This screen is cut short. Parts are missing.")
    expect tab.texts(css("#problems li")) == [
      "Line 1 This screen is cut short. It can have 1,500 parts, nested 40 deep.",
      "Line 2 There's no screen called “Nowhere”.",
      "Line 5 “P” contains itself: P → P.",
    ]
  }
}
