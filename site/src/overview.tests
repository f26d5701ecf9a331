import test_tabs { css }
import ./helpers { endless_range, hotspot, nested_columns, open_with, two_ranges, words }

with test_tabs

const outline = """
  screen A
    use Link -> B
    avatar -> Gone
    avatar -> B
  screen B
    image "Wide" min 400
  screen C
    button "Too long" width 40 -> D
  screen D
    avatar -> C
  piece Link
    icon
  """

test "the overview shows where each screen leads, how narrow it goes, and if it's cut off" {
  tab = open_with(outline)
  tab.click("All screens")
  expect tab.texts(css(".overview li > :is(button, p)")).join("; ")
    == [
      "A; Leads to B, Gone (missing); Fits down to 72 px",
      "B; Leads nowhere; Fits down to 432 px",
      "C; Leads to D; Overflows at every width; Can't be reached from the first screen",
      "D; Leads to C; Fits down to 72 px; Can't be reached from the first screen",
    ].join("; ")

  tab.point_at(css(".overview li:nth-child(2)"), 100.0, 100.0)
  tab.pointer_down()
  tab.pointer_up()
  expect words(tab) == ["Wide"] and tab.count(css(".overview")) == 0
}

test "only the screens that are cut short are marked, and none of those is said to fit" {
  deep = nested_columns(41)
  tab = open_with("screen A\navatar\n{deep}\nscreen B\navatar\nscreen C\ntag width 1\n{deep}")
  tab.click("All screens")
  expect tab.is_visible("2 screens are cut short, with parts missing: “A”, “C”.")
  expect tab.texts(css(".overview li > :is(button, p)")).join("; ")
    == [
      "Cut short; A; Leads nowhere; What's drawn overflows at 71 px",
      "B; Leads nowhere; Fits down to 72 px; Can't be reached from the first screen",
      "Cut short; C; Leads nowhere; Overflows at every width; Can't be reached from the first screen",
    ].join("; ")
}

test "the overview gives every range, in red if one is at a phone's width or above" {
  tab = open_with(
    [
      two_ranges,
      endless_range.replace("screen A", "screen B"),
      "screen C\n  field from 100",
      "screen D\n  field from 700",
    ].join("\n")
  )
  tab.click("All screens")
  expect tab.texts(css(".overview li > p:nth-of-type(2)")) == [
    "Overflows from 700 to 831 px, and at 331 px and below",
    "Overflows at 700 px and up, and at 331 px and below",
    "Overflows from 100 to 151 px",
    "Fits down to 32 px",
  ]
  expect tab.count(css(".overview li:nth-child(-n+2) > p.failing:nth-of-type(2)")) == 2
  expect tab.count(css(".overview li > p.failing:nth-of-type(2)")) == 2
}

test "hidden links still lead somewhere, but each width is reached only by those that show" {
  tab = open_with("""
    screen A
      link from 700 -> B
      column from 768 under 769
        use Link -> E
    screen B
      link under 700 -> C
    screen C
      text
    screen D
    screen E
    piece Link
      icon
    """)
  tab.click("All screens")
  expect tab.texts(css(".overview li > :is(button, p:not(:nth-of-type(2)))")).join("; ")
    == [
      "A; Leads to B, E",
      "B; Leads to C; Can't be reached at 375 px",
      "C; Leads nowhere; Can't be reached at 375, 768 or 1100 px",
      "D; Leads nowhere; Can't be reached from the first screen",
      "E; Leads nowhere; Can't be reached at 375 or 1100 px",
    ].join("; ")
}

test "a screen is only in red once it doesn't fit the phone" {
  (image, said, red_count) = each((343, "Fits down to 375 px", 0), (344, "Fits down to 376 px", 1))
  tab = open_with("screen A\n  image width {image}")
  tab.click("All screens")
  expect tab.texts(css(".overview li > p:nth-of-type(2)")) == [said]
  expect tab.count(css(".overview .failing")) == red_count
}

test "a blank that's named twice takes the last label, and a use's link may be dropped" {
  tab = open_with("""
    screen A
      use P "one" "two" -> B
    screen B
    piece P \{a} \{a}
      button "\{a}" -> A
    """)
  expect tab.is_visible("No problems in the outline") and words(tab) == ["two"]
  expect tab.attribute(hotspot(5), "aria-label") == "two, leads to A"
  tab.click("All screens")
  expect tab.texts(css(".overview li > :is(button, p:not(:nth-of-type(2)))")).join("; ")
    == "A; Leads to A; B; Leads nowhere; Can't be reached from the first screen"
}
