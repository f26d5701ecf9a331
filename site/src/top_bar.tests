import test_tabs { css }
import ./helpers { hotspot, mine, open_page, open_with, words }

with test_tabs

const theirs = "screen A\n  button \"Café\" -> B\nscreen B\n  text \"The end\""

test "a colleague clicks through a shared link, from its first screen" {
  tab = open_with(theirs)
  tab.click("Share")
  tab.click("Copy the link")
  expect tab.is_visible("Copied.") and tab.copied() == tab.value("Link")

  colleague = open_page(address: "/#{tab.value("Link").cut('#').1 else ""}")
  expect words(colleague) == ["Café"] and not colleague.is_visible("Outline")
  colleague.click(hotspot(2))
  expect words(colleague) == ["The end"]
}

test "a shared link leaves someone's own outline alone, until they agree to replace it" {
  tab = open_with(mine)
  tab.visit("/#{to_fragment(theirs)}")
  tab.click("Edit a copy")
  tab.click("Keep mine")
  expect words(tab) == ["Café"]
  tab.click("My outline")
  expect tab.value("Outline") == mine

  tab.back()
  tab.click("Edit a copy")
  tab.click("Replace it")
  tab.reload()
  expect tab.value("Outline") == theirs
}

test "a damaged link says so" {
  tab = open_page(address: "/#{to_fragment(theirs).first_bytes(31)}")
  expect tab.is_visible("That link is incomplete, so this is your own outline.")
  expect tab.is_visible("Outline")
}

test "presenting hides the outline, and links work even if the author was measuring" {
  tab = open_with("{theirs}\npiece P")
  tab.click("Measure")
  tab.click("Present")
  expect not tab.is_visible("Outline") and tab.count(css("#verdict")) == 0
  tab.click(hotspot(2))
  tab.click("Edit")
  expect words(tab) == ["The end"] and tab.is_visible("Outline")
}

test "a link that's opened in the middle of a tour starts at its own first screen" {
  tab = open_with("screen A\nscreen B")
  tab.visit("/#{to_fragment("{theirs}\n  button -> Missing")}")
  expect words(tab) == ["Café"]
  tab.click("My outline")
  tab.click("B")
  tab.back()
  expect words(tab) == ["Café"]
}

test "starting a new outline while presenting brings back the editor" {
  tab = open_page()
  tab.click("Present")
  tab.click("File")
  tab.click("New outline")
  expect tab.value("Outline").starts_with("screen Home")
}
