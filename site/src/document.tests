import test_tabs { css }
import ./helpers { Change, change_outline, mine, open_page, open_with, words }

with test_tabs

test "someone's own outline is only replaced if they agree" {
  tab = open_with(mine)
  tab.click("File")
  tab.click("New outline")
  tab.click("Keep mine")
  expect tab.value("Outline") == mine
  tab.click("File")
  tab.click("New outline")
  tab.click("Replace it")
  expect words(tab) == ["Hello", "Next"]
}

test "an outline can be opened and downloaded, but a picture is refused" {
  tab = open_page()
  tab.add_file("mine.txt", "text/plain", "\u{feff}{mine}".bytes)
  tab.add_file("photo.txt", "text/plain", [0xff, 0xd8, 0xff])
  tab.type("File to open", "mine.txt")
  expect words(tab) == ["My work"]
  tab.type("File to open", "photo.txt")
  expect tab.is_visible("That file isn't plain text.")
  tab.click("File")
  tab.click("Download the outline")
  expect tab.downloads().map(file => file.body.utf8_lossy()) == [mine]
}

test "a long file that isn't an outline leaves the page usable" {
  tab = open_page()
  tab.add_file("log.txt", "text/plain", "not an outline\n".repeat(10_000).bytes)
  tab.type("File to open", "log.txt")
  expect tab.texts(css("#problems h2")) == ["10,000 problems in the outline"]
  expect tab.count(css("#problems button")) < 200
}

test "no sample has a problem" {
  for sample in Sample.all { expect read_design(sample.outline).problems == [] }
}

test "a file whose lines end in a bare carriage return is read line by line" {
  tab = open_page()
  change_outline(tab, :opening_a_file, "screen A\r  text \"Hi\"\r  button -> B\r")
  expect words(tab) == ["Hi", "Button"]
  expect tab.texts(css("#problems li")) == ["Line 3 There's no screen called “B”."]
}

test "however an outline arrives and its lines end, they're numbered as the field shows them" {
  endings = ["\n", "\r", "\r\n"]
  var outline = "screen A\n"
  for first in endings {
    for second in endings { outline.add("  wrong{first}  wrong{first}{second}") }
  }

  tab = open_page()
  change_outline(tab, each(Change.all), outline)
  var shown_wrong = List<Text>()
  for at, line in tab.value("Outline").lines() {
    if line == "  wrong" { shown_wrong.push("Line {at + 1}") }
  }

  expect shown_wrong.size == 18
  expect tab.texts(css("#problems b")) == shown_wrong
}
