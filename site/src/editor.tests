import test_tabs { BrowserTab, css, role }
import ./helpers { open_page, open_with, set_width, words }
import ./samples { Sample }
import ./share_link { to_fragment }

with test_tabs

const whole = "screen A\n  button \"Go\"\n  text \"Hi\""
const shortened = "screen A\n  button \"Go\"\n"

fn delete_last_line() -> BrowserTab {
  tab = open_with(whole)
  tab.press("shift+home")
  tab.press("backspace")
  expect tab.value("Outline") == shortened
  tab
}

fn expect_undo(tab: BrowserTab) {
  tab.click("Outline")
  tab.press("ctrl+z")
  expect tab.value("Outline") == whole and words(tab) == ["Go", "Hi"]
}

fn expect_redo(tab: BrowserTab) {
  tab.click("Outline")
  tab.press("ctrl+shift+z")
  expect tab.value("Outline") == shortened and words(tab) == ["Go"]
}

type Detour = present | present_at_another_width | narrow | narrow_and_back

fn take_detour(tab: BrowserTab, detour: Detour) {
  match detour {
    :present => {
      tab.click("Present")
      tab.click("Edit")
    }
    // The browser has one history for all the page's fields.
    :present_at_another_width => {
      tab.click("Present")
      set_width(tab, 500)
      tab.click("Edit")
    }
    :narrow => tab.resize(700, 900)
    :narrow_and_back => {
      tab.resize(700, 900)
      tab.resize(1440, 900)
    }
  }
}

test "a deletion can be undone and redone after a detour" {
  set_time_limit(120s)
  tab = delete_last_line()
  take_detour(tab, each(Detour.all))
  expect_undo(tab)
  expect_redo(tab)
}

// Everything that changes the page around the field, without editing the outline.
type Step = present_or_edit | resize | measure | look_at_all_screens | open_a_shared_link

// Takes the steps, and then comes back to the outline.
fn wander(tab: BrowserTab, steps: [Step]) {
  for step in steps {
    match step {
      :present_or_edit => click_first(tab, ["Present", "Edit", "My outline"])
      :resize =>
        tab.resize(if tab.bounding_box(css(".app")).width < 760.0 { 760 } else { 759 }, 900)
      :measure => click_first(tab, ["Measure"])
      :look_at_all_screens => {
        tab.click("All screens")
        tab.press("escape")
      }
      // Its problem and its overflow are on a line that the person's own outline hasn't got.
      :open_a_shared_link => tab.visit("/#{to_fragment("screen B\n\n\n\n\nimage min 5000")}")
    }
  }

  // An outline that's out of sight mustn't be changed.
  if not tab.is_visible("Outline") {
    shown = words(tab)
    for keys in ["ctrl+shift+z", "ctrl+z"] {
      tab.press(keys)
      expect words(tab) == shown
    }
  }

  click_first(tab, ["Edit", "My outline"])
}

fn click_first(tab: BrowserTab, labels: [Str]) {
  if labels.first_where(label => tab.is_visible(role(:button, label))) is some(label) {
    tab.click(label)
  }
}

test "Undo and Redo carry on through anything but an edit or a reload" {
  set_time_limit(120s)
  steps = [each(Step.present_or_edit, Step.resize), each(Step.all)]
  tab = delete_last_line()
  wander(tab, steps)
  expect_undo(tab)
  wander(tab, steps)
  expect_redo(tab)
}

test "Undo with the Guide open doesn't lose an outline that was deleted" {
  tab = open_page()
  tab.press_in("Outline", "ctrl+a")
  tab.press("backspace")
  tab.click("Guide")
  tab.press("ctrl+z")
  tab.press("escape")
  expect tab.value("Outline") == ""
  tab.click("Outline")
  tab.press("ctrl+z")
  expect tab.value("Outline") == Sample.walks.outline
}

test "Undo doesn't add the example to a new outline" {
  tab = open_page()
  tab.press_in("Outline", "ctrl+a")
  tab.paste("Outline", "screen Mine")
  expect tab.value("Outline") == "screen Mine"
  tab.click("File")
  tab.click("New outline")
  tab.click("Replace it")
  tab.click("Outline")
  tab.press("ctrl+z")
  expect tab.value("Outline") == Sample.blank.outline
  tab.reload()
  expect tab.value("Outline") == Sample.blank.outline
}
