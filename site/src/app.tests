import test_tabs { BrowserTab, css, open_blank_tab, open_tab, role }
import ./helpers {
  drawn_spans, hotspot, nested_columns, open_page, open_unzoomed, open_with, paste_outline,
  set_width, words,
}
import ./share_link { to_fragment }

with test_tabs

test "the sketches follow the outline" {
  tab = open_tab("/")
  paste_outline(tab, "screen A\n  heading \"Hello\"\n  list 2 \"Row\"")
  expect tab.texts(css("#main .words")) == ["Hello", "Row", "Row"]
  tab.type("Outline", "")
  expect tab.is_visible("No screens yet")
}

// This is the example in README.md.
const search_and_results = """
  screen Home
    row
      field "Search" min 200 grow 3
      button "Go" primary -> Results

  screen Results
    list 3
      use Result "A good walk"

  piece Result \{title}
    row nostack -> Home
      image width 80 height 60
      text "\{title}"
  """

test "the README's example does what it's said to" {
  set_time_limit(120s)
  tab = open_unzoomed(search_and_results)
  expect tab.is_visible("No problems in the outline")
  for (frame, field, button) in [
    (1100, "16+997", "1025+59"),
    (375, "16+272", "300+59"),
    (303, "16+200", "228+59"),
    (302, "16+270", "16+59"),
  ] {
    set_width(tab, frame)
    expect drawn_spans(tab, ":is(.kind-field, .kind-button)") == [field, button]
  }

  expect tab.is_visible("The first overflow is at 231 px, on line 3.")
  tab.click(hotspot(4))
  expect words(tab) == List<Text>.filled(3, "A good walk")
  tab.click(css("#main .kind-row:first-child > .hotspot"))
  expect words(tab) == ["Search", "Go"]
}

test "the page opens with a grid, and with links on the desktop and a menu on the phone" {
  tab = open_page()
  expect tab.count(css("#main .kind-grid > .kind-card")) == 6
  expect tab.texts(css("#main .kind-link")) == ["Walks", "My trips"]
  expect tab.count(css("#phone .kind-link")) == 0
  expect tab.count(css("#main .kind-icon")) == 1 and tab.count(css("#phone .kind-icon")) == 2

  tab.click("All screens")
  expect tab.count(css(".overview .failing")) == 0
}

test "the page opens with a select that stops at its max, on the desktop and the phone" {
  tab = open_page()
  tab.resize(2400, 900)
  for frame in ["main", "phone"] {
    expect tab.bounding_box(css("#{frame} .kind-select")).width == 200.0
  }
}

test "problems are listed by line, until they're mended" {
  tab = open_tab("/")
  expect tab.is_visible("No problems in the outline")
  paste_outline(tab, "piece P\n  use P\nscreen A\n  use P\n  button -> B")
  expect tab.is_visible("2 problems in the outline")
  expect tab.texts(css("#problems li"))
    == ["Line 1 “P” contains itself: P → P.", "Line 5 There's no screen called “B”."]
  expect tab.texts(css(".is-marked")).join("").replace(" ", "") == "piecePbutton->B"
  expect tab.texts(css("#main .stand-in")) == ["“P” contains itself"]

  tab.click(css("#problems b", text: "Line 5"))
  expect tab.is_focused("Outline")
  paste_outline(tab, "screen A\n  button -> A")
  expect tab.is_visible("No problems in the outline")
}

test "on a phone, the outline is above a phone-sized preview, and both fit" {
  tab = open_blank_tab()
  tab.resize(360, 740)
  tab.visit("/")
  expect tab.value("Width") == "375"
  expect tab.bounding_box(css("#problems")).y < tab.bounding_box(css("#main")).y
  expect not tab.overflows_horizontally(css("html, #stage"))
}

test "the panes start afresh when the window's width crosses 760 px" {
  tab = open_with("screen A")
  divider = css("[role=separator]:not(.handle)")
  usual_width = tab.bounding_box(css(".editor")).width
  tab.press_in(divider, "end")
  expect tab.bounding_box(css(".editor")).width > usual_width

  tab.resize(700, 900)
  editor = tab.bounding_box(css(".editor"))
  expect editor.width == 700.0 and editor.height == 230.0
  tab.press_in(divider, "down")
  expect tab.bounding_box(css(".editor")).height > 230.0

  tab.resize(1440, 900)
  expect tab.bounding_box(css(".editor")).width == usual_width
}

// Checks what one part of the page says of the last screen. Word of a cut has to be in sight.
fn expect_told(tab: BrowserTab, place: Str, is_cut_short: Bool) {
  expect tab.has_text(css(place), "cut short") == is_cut_short
  if not is_cut_short { return }
  expect not tab.has_text(css(".preview, .overview li:last-child"), "Fits")

  notice = tab.bounding_boxes(css("{place} p", showing: "cut short"))[0]
  for around in [tab.bounding_box(css(place)), tab.bounding_box(css(".app"))] {
    expect around.x <= notice.x and notice.x + notice.width <= around.x + around.width
    expect around.y <= notice.y and notice.y + notice.height <= around.y + around.height
  }
}

// Goes through the preview, Present and a shared link, and opens All screens in each.
fn expect_told_everywhere(tab: BrowserTab, is_cut_short: Bool) {
  link = "/#{to_fragment(tab.value("Outline"))}"
  for step in 0..3 {
    if step == 1 { tab.click("Present") }
    if step == 2 { tab.visit(link) }
    tab.click(role(:tab, "A"))
    expect_told(tab, ".preview", is_cut_short)
    tab.click("All screens")
    expect_told(tab, ".overview", is_cut_short)
    tab.press("escape")
  }
}

fn long_list(size: Int) -> Text {
  "screen A\n  list {size}\n    text\n  button \"Next\" width 2000 -> A"
}

test "a screen that has lost its last button says so, and doesn't say that it fits" {
  set_time_limit(120s)
  tab = open_with(long_list(1499))
  expect tab.count(css("#main .kind-button")) == 0
  expect_told_everywhere(tab, true)
}

test "a screen with just room for its last button isn't said to be cut short" {
  set_time_limit(120s)
  tab = open_with(long_list(1498))
  expect words(tab) == ["Next"]
  expect tab.is_visible("The first overflow is at 2031 px, on line 4.")
  expect_told_everywhere(tab, false)
}

test "whoever sees a screen is told just if it's past either limit, even in a small window" {
  set_time_limit(120s)
  excess = each(0, 1)
  many = "list {1499 + excess}\n space"
  deep = nested_columns(40 + excess)

  // The screens before it put its thumbnail out of sight.
  tab = open_with("screen X\nscreen Y\nscreen Z\nscreen A\n{each(many, deep)}")
  tab.resize(320, 568)
  expect_told_everywhere(tab, excess > 0)

  tab.click(role(:tab, "X"))
  expect_told(tab, ".preview", false)
}

test "random use never panics" {
  set_time_limit(120s)
  open_tab("/").run_random_steps(40)
}
