import test_tabs { css }
import ./helpers { navigation_bar, open_with, paste_outline, set_width, words }

with test_tabs

const rows = """
  screen A
    row gap 10 pad 5
      image width 100
      image min 200
      image grow 2
    row
      avatar -> A
      avatar
  """

test "measuring shows each child's width, and each row's sum" {
  tab = open_with(rows)
  tab.click("Tablet")
  tab.click("Measure")
  expect tab.texts(css("#main .gauge")) == ["100", "202", "404", "40", "40"]
  expect tab.texts(css("#sums li")) == [
    "Line 2 5 + 100 + 10 + 202 + 10 + 404 + 5 = 736 px",
    "Line 6 40 + 12 + 40 = 92 px, with 644 to spare",
  ]

  set_width(tab, 400)
  expect tab.texts(css("#sums li"))[0] == "Line 2 Stacked, since it doesn't fit in 368 px"
  tab.click("Measure")
  expect tab.count(css(".gauge, #sums")) == 0
}

test "measuring a row whose parts are all at their max only finds width to spare with a min" {
  tab = open_with("""
    screen A
      row
        field max 240
        field
        field grow 2
      row
        field max 240
        field max 300
      row min 600
        field max 200
        field max 200
    """)
  tab.click("Desktop")
  tab.click("Measure")
  expect tab.texts(css("#sums li")) == [
    "Line 2 240 + 12 + 268 + 12 + 536 = 1068 px",
    "Line 6 240 + 12 + 300 = 552 px",
    "Line 9 200 + 12 + 200 = 412 px, with 188 to spare",
  ]
}

test "measuring adds up a grid's columns, even those that are empty or not filled" {
  tab = open_with("""
    screen A
      grid 6
        card min 240
      grid across 3 pad 10 gap 20
        image width 100
      grid
        image
    """)
  tab.click("Measure")
  expect tab.texts(css("#main .gauge")) == List<Text>.filled(6, "258") + ["100", "1068"]
  expect tab.texts(css("#sums li")) == [
    "Line 2 258 + 12 + 258 + 12 + 258 + 12 + 258 = 1068 px",
    "Line 4 10 + 336 + 20 + 336 + 20 + 336 + 10 = 1068 px",
  ]

  set_width(tab, 1027)
  expect tab.texts(css("#sums li"))[0] == "Line 2 324 + 12 + 324 + 12 + 323 = 995 px"
  set_width(tab, 375)
  expect tab.texts(css("#sums li"))[0] == "Line 2 343 = 343 px"
}

test "while measuring, a click on a part puts the caret at the end of its line" {
  tab = open_with("screen A\n  card -> B\n    button \"Go\nscreen B\npiece P")
  tab.click("Measure")
  tab.click(css("#main .kind-button"))
  tab.press("x")
  expect words(tab) == ["Gox"]
  expect tab.attribute(css("#main .at-caret"), "data-line") == "3"
  tab.click("Measure")
  expect tab.count(css(".at-caret")) == 0
}

test "a problem far down the outline is scrolled to, and its screen is shown" {
  tab = open_with("screen A{"\n".repeat(90)}screen B\n  text \"b\" wide{"\n".repeat(90)}screen C")
  tab.click(css("#problems button"))
  expect words(tab) == ["b"]
  expect tab.bounding_box(css("#caret-line")).overlaps(tab.bounding_box(css(".sheet")))
}

test "no gauge covers another, however the rows are nested" {
  tab = open_with(navigation_bar)
  tab.click("Desktop")
  tab.click("Measure")
  outlines = ["row", "row pad 5", "column", "list 2", "card", "grid 4 gap 0"].map(holder => {
    "screen A\n row\n  image\n  {holder}\n   row\n    field\n    field\n    field"
  })

  for outline in outlines + [navigation_bar] {
    paste_outline(tab, outline)
    gauges = tab.bounding_boxes(css("#main .gauge"))
    for i, gauge in gauges { expect not gauges[..i].any(other => other.overlaps(gauge)) }
  }
}
