import test_tabs { BrowserTab, css, role, wait }
import ./helpers { Change, change_outline, open_page, open_with, set_width, words }
import ./samples { Sample }
import ./share_link { to_fragment }

with test_tabs

const whole = "screen A\n  button \"Go\"\n  text \"Hi\""
const shortened = "screen A\n  button \"Go\"\n"

fn delete_last_line() -> BrowserTab {
  tab = open_with(whole)
  tab.press("shift+home")
  tab.press("backspace")
  expect tab.value("Outline") == shortened
  tab
}

fn expect_undo(tab: BrowserTab) {
  tab.click("Outline")
  tab.press("ctrl+z")
  expect tab.value("Outline") == whole and words(tab) == ["Go", "Hi"]
}

fn expect_redo(tab: BrowserTab) {
  tab.click("Outline")
  tab.press("ctrl+shift+z")
  expect tab.value("Outline") == shortened and words(tab) == ["Go"]
}

type Detour = present | present_at_another_width | narrow | narrow_and_back

fn take_detour(tab: BrowserTab, detour: Detour) {
  match detour {
    :present => {
      tab.click("Present")
      tab.click("Edit")
    }
    // The browser has one history for all the page's fields.
    :present_at_another_width => {
      tab.click("Present")
      set_width(tab, 500)
      tab.click("Edit")
    }
    :narrow => tab.resize(700, 900)
    :narrow_and_back => {
      tab.resize(700, 900)
      tab.resize(1440, 900)
    }
  }
}

test "a deletion can be undone and redone after a detour" {
  set_time_limit(120s)
  tab = delete_last_line()
  take_detour(tab, each(Detour.all))
  expect_undo(tab)
  expect_redo(tab)
}

// Everything that changes the page around the field, without editing the outline.
type Step = present_or_edit | resize | measure | look_at_all_screens | open_a_shared_link

// Takes the steps, and then comes back to the outline.
fn wander(tab: BrowserTab, steps: [Step]) {
  for step in steps {
    match step {
      :present_or_edit => click_first(tab, ["Present", "Edit", "My outline"])
      :resize =>
        tab.resize(if tab.bounding_box(css(".app")).width < 760.0 { 760 } else { 759 }, 900)
      :measure => click_first(tab, ["Measure"])
      :look_at_all_screens => {
        tab.click("All screens")
        tab.press("escape")
      }
      // Its problem and its overflow are on a line that the person's own outline hasn't got.
      :open_a_shared_link => tab.visit("/#{to_fragment("screen B\n\n\n\n\nimage min 5000")}")
    }
  }

  // An outline that's out of sight mustn't be changed.
  if not tab.is_visible("Outline") {
    shown = words(tab)
    for keys in ["ctrl+shift+z", "ctrl+z"] {
      tab.press(keys)
      expect words(tab) == shown
    }
  }

  click_first(tab, ["Edit", "My outline"])
}

fn click_first(tab: BrowserTab, labels: [Str]) {
  if labels.first_where(label => tab.is_visible(role(:button, label))) is some(label) {
    tab.click(label)
  }
}

test "Undo and Redo carry on through anything but an edit or a reload" {
  set_time_limit(120s)
  steps = [each(Step.present_or_edit, Step.resize), each(Step.all)]
  tab = delete_last_line()
  wander(tab, steps)
  expect_undo(tab)
  wander(tab, steps)
  expect_redo(tab)
}

test "Undo with the Guide open doesn't lose an outline that was deleted" {
  tab = open_page()
  tab.press_in("Outline", "ctrl+a")
  tab.press("backspace")
  tab.click("Guide")
  tab.press("ctrl+z")
  tab.press("escape")
  expect tab.value("Outline") == ""
  tab.click("Outline")
  tab.press("ctrl+z")
  expect tab.value("Outline") == Sample.walks.outline
}

test "Undo doesn't add the example to a new outline" {
  tab = open_page()
  tab.press_in("Outline", "ctrl+a")
  tab.paste("Outline", "screen Mine")
  expect tab.value("Outline") == "screen Mine"
  tab.click("File")
  tab.click("New outline")
  tab.click("Replace it")
  tab.click("Outline")
  tab.press("ctrl+z")
  expect tab.value("Outline") == Sample.blank.outline
  tab.reload()
  expect tab.value("Outline") == Sample.blank.outline
}

test "Redo brings back all that was written in an emptied field" {
  tab = open_with(whole)
  for keys in ["ctrl+z", "ctrl+z", "ctrl+shift+z", "ctrl+shift+z"] { tab.press(keys) }
  expect tab.value("Outline") == whole
}

// Each is a step after the one before. Between them they add, delete and paste over text.
const drafts: List<Text> = [Sample.walks.outline, "", whole, shortened, "screen Mine"]

// This leaves `shortened` in the field, with steps both to undo and to redo.
fn write_drafts() -> BrowserTab {
  tab = open_page()
  tab.press_in("Outline", "ctrl+a")
  tab.press("backspace")
  tab.paste("Outline", whole)
  tab.press("shift+home")
  tab.press("backspace")
  tab.press("ctrl+a")
  tab.paste("Outline", "screen Mine")
  tab.press("ctrl+z")
  expect tab.value("Outline") == shortened
  tab
}

// The outlines that more Undos than there are steps, and then as many Redos, go through.
fn undo_and_redo_all(tab: BrowserTab) -> List<Text> {
  tab.click("Outline")
  var seen = [tab.value("Outline")].list()
  for keys in ["ctrl+z", "ctrl+shift+z"] {
    for _ in drafts {
      tab.press(keys)
      outline = tab.value("Outline")
      if seen.last() != outline { seen.push(outline) }
    }
  }

  seen
}

test "whichever dialog is open, Undo and Redo leave the outline and all its steps alone" {
  set_time_limit(120s)
  tab = write_drafts()
  tab.click(each("Guide", "Share", "All screens", "File"))
  if tab.is_visible("New outline") { tab.click("New outline") }

  expect tab.count(css("dialog:modal")) == 1
  tab.press(each("ctrl+z", "ctrl+shift+z"))
  expect words(tab) == ["Go"]
  tab.press("escape")
  expect undo_and_redo_all(tab) == drafts[..4].reversed() + drafts[1..]
}

test "however the outline is replaced, Undo and Redo only go through the edits made since" {
  set_time_limit(120s)
  tab = write_drafts()
  new = Sample.blank.outline
  how = each(Change.all)

  // Typing only replaces the outline if it's done in another tab.
  change_outline(if how == :typing or each(false, true) { open_page() } else { tab }, how, new)
  wait(1s)
  expect undo_and_redo_all(tab) == [new]
  tab.press("ctrl+a")
  tab.paste("Outline", whole)
  expect undo_and_redo_all(tab) == [whole, new, whole]
  tab.reload()
  expect tab.value("Outline") == whole
}
