import test_tabs { BrowserTab }
import ./helpers { open_with, words }

with test_tabs

const whole = "screen A\n  button \"Go\"\n  text \"Hi\""
const shortened = "screen A\n  button \"Go\"\n"

fn delete_last_line() -> BrowserTab {
  tab = open_with(whole)
  tab.press("shift+home")
  tab.press("backspace")
  expect tab.value("Outline") == shortened
  tab
}

fn expect_undo(tab: BrowserTab) {
  tab.click("Outline")
  tab.press("ctrl+z")
  expect tab.value("Outline") == whole and words(tab) == ["Go", "Hi"]
}

fn expect_redo(tab: BrowserTab) {
  tab.click("Outline")
  tab.press("ctrl+shift+z")
  expect tab.value("Outline") == shortened and words(tab) == ["Go"]
}

type Detour = present | narrow | narrow_and_back

fn take_detour(tab: BrowserTab, detour: Detour) {
  match detour {
    :present => {
      tab.click("Present")
      tab.click("Edit")
    }
    :narrow => tab.resize(700, 900)
    :narrow_and_back => {
      tab.resize(700, 900)
      tab.resize(1440, 900)
    }
  }
}

test "a deletion can be undone and redone after a detour" {
  tab = delete_last_line()
  take_detour(tab, each(Detour.all))
  expect_undo(tab)
  expect_redo(tab)
}
