import test_tabs { css }
import ./helpers { open_with, set_width }

with test_tabs

const rows = """
  screen A
    row gap 10 pad 5
      image width 100
      image min 200
      image grow 2
    row
      avatar -> A
      avatar
  """

test "measuring shows each child's width, and each row's sum" {
  tab = open_with(rows)
  tab.click("Tablet")
  tab.click("Measure")
  expect tab.texts(css("#main .gauge")) == ["100", "202", "404", "40", "40"]
  expect tab.texts(css("#sums li")) == [
    "Line 2 5 + 100 + 10 + 202 + 10 + 404 + 5 = 736 px",
    "Line 6 40 + 12 + 40 = 92 px, with 644 to spare",
  ]

  set_width(tab, 400)
  expect tab.texts(css("#sums li"))[0] == "Line 2 Stacked, since it doesn't fit in 368 px"
  tab.click("Measure")
  expect tab.count(css(".gauge, #sums")) == 0
}

test "measuring a row whose parts are all at their max only finds width to spare with a min" {
  tab = open_with("""
    screen A
      row
        field max 240
        field
        field grow 2
      row
        field max 240
        field max 300
      row min 600
        field max 200
        field max 200
    """)
  tab.click("Desktop")
  tab.click("Measure")
  expect tab.texts(css("#sums li")) == [
    "Line 2 240 + 12 + 268 + 12 + 536 = 1068 px",
    "Line 6 240 + 12 + 300 = 552 px",
    "Line 9 200 + 12 + 200 = 412 px, with 188 to spare",
  ]
}

test "measuring adds up a grid's columns, even those that are empty or not filled" {
  tab = open_with("""
    screen A
      grid 6
        card min 240
      grid across 3 pad 10 gap 20
        image width 100
      grid
        image
    """)
  tab.click("Measure")
  expect tab.texts(css("#main .gauge")) == List<Text>.filled(6, "258") + ["100", "1068"]
  expect tab.texts(css("#sums li")) == [
    "Line 2 258 + 12 + 258 + 12 + 258 + 12 + 258 = 1068 px",
    "Line 4 10 + 336 + 20 + 336 + 20 + 336 + 10 = 1068 px",
  ]

  set_width(tab, 1027)
  expect tab.texts(css("#sums li"))[0] == "Line 2 324 + 12 + 324 + 12 + 323 = 995 px"
  set_width(tab, 375)
  expect tab.texts(css("#sums li"))[0] == "Line 2 343 = 343 px"
}
