import test_tabs { css, wait }
import ./helpers { Change, change_outline, mine, open_page, open_with, paste_outline, words }

with test_tabs

test "the outline outlasts a reload, even if it's empty" {
  tab = open_with(mine)
  tab.reload()
  expect tab.value("Outline") == mine
  tab.type("Outline", "")
  tab.reload()
  expect tab.is_visible("No screens yet")
}

test "two tabs keep the same outline" {
  (first, second) = (open_page(), open_page())
  paste_outline(first, mine)
  wait(1s)
  expect words(second) == ["My work"]
  paste_outline(second, "screen B")
  wait(1s)
  expect first.value("Outline") == "screen B"
}

test "the browser asks before a reload loses an outline that couldn't be saved" {
  tab = open_with("screen Old")
  tab.set_storage_full(true)
  paste_outline(tab, mine)
  tab.reload()
  expect tab.browser_messages() == ["Leave site?"]
}

test "there's a warning, and a question on leaving, just when work would be lost" {
  tab = open_page()
  tab.set_storage_full(true)
  change_outline(tab, each(Change.all), mine)
  if each(false, true) {
    tab.set_storage_full(false)
    tab.press_in("Outline", "x")
  }

  written = tab.value("Outline")
  was_warned = tab.count(css(".alert"), showing: "isn't saved") == 1
  tab.reload()
  is_lost = tab.value("Outline") != written
  expect was_warned == is_lost
  expect tab.browser_messages().has("Leave site?") == is_lost
}
