import test_tabs { BrowserTab, css, wait }
import ./helpers { Change, change_outline, open_page, open_with, paste_outline, words }

with test_tabs

const mine = "screen Mine\n  text \"My work\""

test "the outline outlasts a reload, even if it's empty" {
  tab = open_with(mine)
  tab.reload()
  expect tab.value("Outline") == mine
  tab.type("Outline", "")
  tab.reload()
  expect tab.is_visible("No screens yet")
}

test "two tabs keep the same outline" {
  (first, second) = (open_page(), open_page())
  paste_outline(first, mine)
  wait(1s)
  expect words(second) == ["My work"]
  paste_outline(second, "screen B")
  wait(1s)
  expect first.value("Outline") == "screen B"
}

test "someone's own outline is only replaced if they agree" {
  tab = open_with(mine)
  tab.click("File")
  tab.click("New outline")
  tab.click("Keep mine")
  expect tab.value("Outline") == mine
  tab.click("File")
  tab.click("New outline")
  tab.click("Replace it")
  expect words(tab) == ["Hello", "Next"]
}

test "an outline can be opened and downloaded, but a picture is refused" {
  tab = open_page()
  tab.add_file("mine.txt", "text/plain", "\u{feff}{mine}".bytes)
  tab.add_file("photo.txt", "text/plain", [0xff, 0xd8, 0xff])
  tab.type("File to open", "mine.txt")
  expect words(tab) == ["My work"]
  tab.type("File to open", "photo.txt")
  expect tab.is_visible("That file isn't plain text.")
  tab.click("File")
  tab.click("Download the outline")
  expect tab.downloads().map(file => file.body.utf8_lossy()) == [mine]
}

test "a long file that isn't an outline leaves the page usable" {
  tab = open_page()
  tab.add_file("log.txt", "text/plain", "not an outline\n".repeat(10_000).bytes)
  tab.type("File to open", "log.txt")
  expect tab.texts(css("#problems h2")) == ["10,000 problems in the outline"]
  expect tab.count(css("#problems button")) < 200
}

test "no sample has a problem" {
  for sample in Sample.all { expect read_design(sample.outline).problems == [] }
}

test "the browser asks before a reload loses an outline that couldn't be saved" {
  tab = open_with("screen Old")
  tab.set_storage_full(true)
  paste_outline(tab, mine)
  tab.reload()
  expect tab.browser_messages() == ["Leave site?"]
}

test "there's a warning, and a question on leaving, just when work would be lost" {
  tab = open_page()
  tab.set_storage_full(true)
  change_outline(tab, each(Change.all), mine)
  if each(false, true) {
    tab.set_storage_full(false)
    tab.press_in("Outline", "x")
  }

  written = tab.value("Outline")
  was_warned = tab.count(css(".alert"), showing: "isn't saved") == 1
  tab.reload()
  is_lost = tab.value("Outline") != written
  expect was_warned == is_lost
  expect tab.browser_messages().has("Leave site?") == is_lost
}

test "a file whose lines end in a bare carriage return is read line by line" {
  tab = open_page()
  change_outline(tab, :opening_a_file, "screen A\r  text \"Hi\"\r  button -> B\r")
  expect words(tab) == ["Hi", "Button"]
  expect tab.texts(css("#problems li")) == ["Line 3 There's no screen called “B”."]
}

test "however an outline arrives and its lines end, they're numbered as the field shows them" {
  endings = ["\n", "\r", "\r\n"]
  var outline = "screen A\n"
  for first in endings {
    for second in endings { outline.add("  wrong{first}  wrong{first}{second}") }
  }

  tab = open_page()
  change_outline(tab, each(Change.all), outline)
  var shown_wrong = List<Text>()
  for at, line in tab.value("Outline").lines() {
    if line == "  wrong" { shown_wrong.push("Line {at + 1}") }
  }

  expect shown_wrong.size == 18
  expect tab.texts(css("#problems b")) == shown_wrong
}
