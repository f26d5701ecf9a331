import test_tabs { BrowserTab, css }
import ./helpers { open_with, paste_outline }

// The ring that's drawn for the one link in the body.
fn drawn_ring(tab: BrowserTab, body: Str) -> Ring {
  paste_outline(tab, "screen A\n{body}")
  expect tab.count(css("#main .hotspot")) == 1
  if tab.count(css("#main .ringed")) == 0 { return :absent }
  if tab.count(css("#main .around-flag")) == 0 { :close } else { :around_flag }
}

test "a link is ringed if it has nothing to turn blue, or a neighbor may cover it" with test_tabs {
  tab = open_with("screen A")
  for (body, ring) in [
    ("button -> A", Ring.absent),
    ("space -> A", :close),
    ("space min 2000 -> A", :around_flag),
    ("space min 2000 -> Missing", :absent),
    ("row\n column max 50\n  button -> A\n field", :close),
    ("grid\n column max 50\n  row nostack\n   button -> A", :close),

    // Each of these lacks one of the steps to being covered.
    ("column max 50\n button -> A", :absent),
    ("row\n column\n  button width 9 -> A\n field", :absent),
    ("row\n column max 500\n  button -> A\n field", :absent),
    ("row\n button grow max 50 -> A\n field", :absent),
  ] {
    expect drawn_ring(tab, body) == ring
  }
}
