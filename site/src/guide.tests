import test_tabs
import ./helpers { open_page, reports, screen_of }
import ./kinds { Kind }
import ./ranges { reported_ranges }

test "every example in the guide works" {
  for topic in topics { expect reports(topic.example) == [] }
}

test "the guide shows every kind of part" (kind: Kind) {
  expect topics.any(topic => topic.example.words().list().has(kind.name))
}

test "the guide's example of overflows has the ranges that it's said to" {
  topic = topics.first_where(it => it.title == "Overflows") else panic("it's in the guide")
  ranges = reported_ranges(screen_of(topic.example))
  expect topic.explanation.contains("overflows {ranges.map(it => it.text()).join(", and ")}.")
}

test "the guide opens and closes" with test_tabs {
  tab = open_page()
  tab.click("Guide")
  expect tab.is_visible("Pieces") and tab.is_visible("Rows inside rows")
  expect tab.is_visible("A greatest width")
  tab.press("escape")
  expect not tab.is_visible("Pieces")
}
