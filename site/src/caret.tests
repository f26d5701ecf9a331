import test_tabs { css }
import ./helpers { open_with, words }

with test_tabs

test "while measuring, a click on a part puts the caret at the end of its line" {
  tab = open_with("screen A\n  card -> B\n    button \"Go\nscreen B\npiece P")
  tab.click("Measure")
  tab.click(css("#main .kind-button"))
  tab.press("x")
  expect words(tab) == ["Gox"]
  expect tab.attribute(css("#main .at-caret"), "data-line") == "3"
  tab.click("Measure")
  expect tab.count(css(".at-caret")) == 0
}

test "a problem far down the outline is scrolled to, and its screen is shown" {
  tab = open_with("screen A{"\n".repeat(90)}screen B\n  text \"b\" wide{"\n".repeat(90)}screen C")
  tab.click(css("#problems button"))
  expect words(tab) == ["b"]
  expect tab.bounding_box(css("#caret-line")).overlaps(tab.bounding_box(css(".sheet")))
}
