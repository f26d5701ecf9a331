import test_tabs
import ./design { read_design }
import ./helpers { open_page }
import ./kinds { Kind }
import ./ranges { reported_ranges }

test "every example in the guide works" {
  for topic in topics {
    expect read_design("screen Test\n{topic.example}").problems == []
  }
}

test "the guide shows every kind of part" (kind: Kind) {
  expect topics.any(topic => topic.example.words().list().has(kind.name))
}

test "the guide's example of overflows has the ranges that it's said to" {
  topic = topics.first_where(it => it.title == "Overflows") else panic("it's in the guide")
  ranges = reported_ranges(read_design("screen Test\n{topic.example}").screens[0].root)
  expect topic.explanation.contains("overflows {ranges.map(it => it.text()).join(", and ")}.")
}

test "the guide opens and closes" with test_tabs {
  tab = open_page()
  tab.click("Guide")
  expect tab.is_visible("Pieces") and tab.is_visible("Rows inside rows")
  expect tab.is_visible("A greatest width")
  tab.press("escape")
  expect not tab.is_visible("Pieces")
}
