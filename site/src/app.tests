import test_tabs { css, open_blank_tab, open_tab }
import ./helpers { paste_outline }

with test_tabs

test "the sketches follow the outline" {
  tab = open_tab("/")
  paste_outline(tab, "screen A\n  heading \"Hello\"\n  list 2 \"Row\"")
  expect tab.texts(css("#main .words")) == ["Hello", "Row", "Row"]
  tab.type("Outline", "")
  expect tab.is_visible("No screens yet")
}

test "problems are listed by line, until they're mended" {
  tab = open_tab("/")
  expect tab.is_visible("No problems in the outline")
  paste_outline(tab, "piece P\n  use P\nscreen A\n  use P\n  button -> B")
  expect tab.is_visible("2 problems in the outline")
  expect tab.texts(css("#problems li"))
    == ["Line 1 “P” contains itself: P → P.", "Line 5 There's no screen called “B”."]
  expect tab.texts(css(".is-marked")).join("").replace(" ", "") == "piecePbutton->B"
  expect tab.texts(css("#main .stand-in")) == ["“P” contains itself"]

  tab.click(css("#problems b", text: "Line 5"))
  expect tab.is_focused("Outline")
  paste_outline(tab, "screen A\n  button -> A")
  expect tab.is_visible("No problems in the outline")
}

test "on a phone, the outline is above a phone-sized preview, and both fit" {
  tab = open_blank_tab()
  tab.resize(360, 740)
  tab.visit("/")
  expect tab.value("Width") == "375"
  expect tab.bounding_box(css("#problems")).y < tab.bounding_box(css("#main")).y
  expect not tab.overflows_horizontally(css("html, #stage"))
}

test "random use never panics" {
  set_time_limit(120s)
  open_tab("/").run_random_steps(40)
}
