import test_tabs { BrowserTab, css, role, wait }
import ./helpers { Change, change_outline, open_page, open_with, set_width, words }
import ./samples { Sample }
import ./share_link { to_fragment }

with test_tabs

const whole = "screen A\n  button \"Go\"\n  text \"Hi\""
const shortened = "screen A\n  button \"Go\"\n"

fn delete_last_line() -> BrowserTab {
  tab = open_with(whole)
  tab.press("shift+home")
  tab.press("backspace")
  expect tab.value("Outline") == shortened
  tab
}

fn expect_undo(tab: BrowserTab) {
  tab.click("Outline")
  tab.press("ctrl+z")
  expect tab.value("Outline") == whole and words(tab) == ["Go", "Hi"]
}

fn expect_redo(tab: BrowserTab) {
  tab.click("Outline")
  tab.press("ctrl+shift+z")
  expect tab.value("Outline") == shortened and words(tab) == ["Go"]
}

// Everything that changes the page around the field, without editing the outline.
type Step =
  | present_or_edit
  | resize
  | type_a_width
  | measure
  | look_at_all_screens
  | open_a_shared_link

// Takes the steps, and then comes back to the outline.
fn wander(tab: BrowserTab, steps: [Step]) {
  for step in steps {
    match step {
      :present_or_edit => click_first(tab, ["Present", "Edit", "My outline"])
      :resize =>
        tab.resize(if tab.bounding_box(css(".app")).width < 760.0 { 760 } else { 759 }, 900)
      :type_a_width => set_width(tab, 500)
      :measure => click_first(tab, ["Measure"])
      :look_at_all_screens => {
        tab.click("All screens")
        tab.press("escape")
      }
      // Its problem and its overflow are on a line that the person's own outline hasn't got.
      :open_a_shared_link => tab.visit("/#{to_fragment("screen B\n\n\n\n\nimage min 5000")}")
    }
  }

  // An outline that's out of sight mustn't be changed.
  if not tab.is_visible("Outline") {
    shown = words(tab)
    for keys in ["ctrl+shift+z", "ctrl+z"] {
      tab.press(keys)
      expect words(tab) == shown
    }
  }

  click_first(tab, ["Edit", "My outline"])
}

fn click_first(tab: BrowserTab, labels: [Str]) {
  if labels.first_where(label => tab.is_visible(role(:button, label))) is some(label) {
    tab.click(label)
  }
}

test "a deletion can be undone and redone after Present, or in a window of another width" {
  set_time_limit(120s)
  tab = delete_last_line()
  steps = each(
    [Step.present_or_edit].list(),
    [:present_or_edit, :type_a_width],
    [:resize],
    [:resize, :resize],
  )

  wander(tab, steps)
  expect_undo(tab)
  expect_redo(tab)
}

test "Undo and Redo carry on through anything but an edit or a reload" {
  set_time_limit(120s)
  steps = [each(Step.present_or_edit, Step.resize), each(Step.all)]
  tab = delete_last_line()
  wander(tab, steps)
  expect_undo(tab)
  wander(tab, steps)
  expect_redo(tab)
}

test "Undo with the Guide open doesn't lose an outline that was deleted" {
  tab = open_page()
  tab.press_in("Outline", "ctrl+a")
  tab.press("backspace")
  tab.click("Guide")
  tab.press("ctrl+z")
  tab.press("escape")
  expect tab.value("Outline") == ""
  tab.click("Outline")
  tab.press("ctrl+z")
  expect tab.value("Outline") == Sample.walks.outline
}

test "Undo doesn't add the example to a new outline" {
  tab = open_page()
  tab.press_in("Outline", "ctrl+a")
  tab.paste("Outline", "screen Mine")
  expect tab.value("Outline") == "screen Mine"
  tab.click("File")
  tab.click("New outline")
  tab.click("Replace it")
  tab.click("Outline")
  tab.press("ctrl+z")
  expect tab.value("Outline") == "screen Mine"
  tab.reload()
  expect tab.value("Outline") == "screen Mine"
}

test "Redo brings back all that was written in an emptied field" {
  tab = open_with(whole)
  for keys in ["ctrl+z", "ctrl+z", "ctrl+shift+z", "ctrl+shift+z"] { tab.press(keys) }
  expect tab.value("Outline") == whole
}

// Each is a step after the one before. Between them they add, delete and paste over text.
const written: List<Text> = [Sample.walks.outline, "", whole, shortened, "screen Mine"]

// This leaves `shortened` in the field, with steps both to undo and to redo.
fn write_drafts() -> BrowserTab {
  tab = open_page()
  tab.press_in("Outline", "ctrl+a")
  tab.press("backspace")
  tab.paste("Outline", whole)
  tab.press("shift+home")
  tab.press("backspace")
  tab.press("ctrl+a")
  tab.paste("Outline", "screen Mine")
  tab.press("ctrl+z")
  expect tab.value("Outline") == shortened
  tab
}

// The outlines that more Undos than there are steps, and then as many Redos, go through.
fn undo_and_redo_all(tab: BrowserTab) -> List<Text> {
  tab.click("Outline")
  var seen = [tab.value("Outline")].list()
  for keys in ["ctrl+z", "ctrl+shift+z"] {
    for _ in written {
      tab.press(keys)
      outline = tab.value("Outline")
      if seen.last() != outline { seen.push(outline) }
    }
  }

  seen
}

test "whichever dialog is open, Undo and Redo leave the outline and all its steps alone" {
  set_time_limit(120s)
  tab = write_drafts()
  tab.click(each("Guide", "Share", "All screens", "File"))
  if tab.is_visible("New outline") { tab.click("New outline") }

  expect tab.count(css("dialog:modal")) == 1
  tab.press(each("ctrl+z", "ctrl+shift+z"))
  expect words(tab) == ["Go"]
  tab.press("escape")
  expect undo_and_redo_all(tab) == written[..4].reversed() + written[1..]
}

// After this, Undo goes from the new outline through `earlier`.
fn expect_steps_after_replacing(tab: BrowserTab, earlier: [Text]) {
  new = Sample.blank.outline
  expect undo_and_redo_all(tab) == [new] + earlier + ([new] + earlier).reversed()[1..]
  tab.press("ctrl+a")
  tab.paste("Outline", whole)
  tab.press("ctrl+z")
  expect tab.value("Outline") == new
  tab.reload()
  expect tab.value("Outline") == new
}

test "however the outline is replaced, Undo brings back the one before, whole" {
  set_time_limit(120s)
  tab = write_drafts()
  change_outline(tab, each(Change.opening_a_file, :copying_a_shared_link), Sample.blank.outline)
  expect_steps_after_replacing(tab, written[..4].reversed())
}

test "once another tab has changed the outline, Undo only goes through later edits" {
  set_time_limit(120s)
  tab = write_drafts()
  other = open_page()
  other.click("Outline")  // A page asks no question until it has been used.
  change_outline(other, each(Change.all), Sample.blank.outline)
  wait(1s)
  expect_steps_after_replacing(tab, [])
}

test "a run of the same keys is one step, and a new line, Tab or a move begins another" {
  tab = open_with("screen A")
  for key in "enter t a g x y backspace backspace home tab end left o".words() { tab.press(key) }
  for left in ["\n  tag", "\ntag", "\ntagxy", ""] {
    tab.press("ctrl+z")
    expect tab.value("Outline") == "screen A{left}"
  }
}

test "a run of Deletes is one step, and a Backspace elsewhere is another" {
  tab = open_with("screen A\n  text")
  for key in "home delete delete delete end backspace".words() { tab.press(key) }
  expect tab.value("Outline") == "screen A\nex"
  for (keys, line) in [("ctrl+z", "ext"), ("ctrl+z", "  text"), ("ctrl+y", "ext")] {
    tab.press(keys)
    expect tab.value("Outline") == "screen A\n{line}"
  }
}

test "Undo and Redo work with the focus elsewhere, and put the caret where the change is" {
  tab = open_with("screen Ä\nscreen B")
  for key in ["up", "x", "down"] { tab.press(key) }
  for (keys, name) in [("ctrl+z", "Ä"), ("ctrl+y", "Äx")] {
    tab.click(role(:tab, "B"))
    tab.press(keys)
    expect tab.is_focused("Outline") and tab.texts(css("[aria-selected=true]")) == [name]
  }

  tab.press("y")
  expect tab.value("Outline") == "screen Äxy\nscreen B"
}

test "the Width box undoes its own typing, and costs the outline no step" {
  tab = write_drafts()
  tab.press_in("Width", "end")
  tab.press("backspace")
  expect tab.value("Width") == "110"
  tab.press("ctrl+z")
  expect tab.value("Width") == "1100"
  expect undo_and_redo_all(tab) == written[..4].reversed() + written[1..]
}
