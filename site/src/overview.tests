import test_tabs { css }
import ./helpers { nested_columns, open_with, words }

with test_tabs

const outline = """
  screen A
    use Link -> B
    avatar -> Gone
    avatar -> B
  screen B
    image "Wide" min 400
  screen C
    button "Too long" width 40 -> D
  screen D
    avatar -> C
  piece Link
    icon
  """

test "the overview shows where each screen leads, how narrow it goes, and if it's cut off" {
  tab = open_with(outline)
  tab.click("All screens")
  expect tab.texts(css(".overview li > :is(button, p)")).join("; ")
    == [
      "A; Leads to B, Gone (missing); Fits down to 72 px",
      "B; Leads nowhere; Fits down to 432 px",
      "C; Leads to D; Overflows at every width; Can't be reached from the first screen",
      "D; Leads to C; Fits down to 72 px; Can't be reached from the first screen",
    ].join("; ")

  tab.point_at(css(".overview li:nth-child(2)"), 100.0, 100.0)
  tab.pointer_down()
  tab.pointer_up()
  expect words(tab) == ["Wide"] and tab.count(css(".overview")) == 0
}

test "only the screens that are cut short are marked, and none of those is said to fit" {
  deep = nested_columns(41)
  tab = open_with("screen A\navatar\n{deep}\nscreen B\navatar\nscreen C\ntag width 1\n{deep}")
  tab.click("All screens")
  expect tab.is_visible("2 screens are cut short, with parts missing: “A”, “C”.")
  expect tab.texts(css(".overview li > :is(button, p)")).join("; ")
    == [
      "Cut short; A; Leads nowhere; What's drawn overflows at 71 px",
      "B; Leads nowhere; Fits down to 72 px; Can't be reached from the first screen",
      "Cut short; C; Leads nowhere; Overflows at every width; Can't be reached from the first screen",
    ].join("; ")
}
