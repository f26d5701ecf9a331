import test_tabs { BrowserTab, css, role }
import ./helpers { hotspot, open_with, paste_outline, words }

with test_tabs

const shop = """
  screen Shop
    card -> Item
      image
      button "Buy" -> Cart
    link "Help" -> Help
  screen Item
    button "Add" -> Cart
  screen Cart
    link "Refresh" -> Cart
  piece Unused
  """

fn showing(tab: BrowserTab) -> Text { tab.texts(css("[role=tab][aria-selected=true]")).join(",") }

test "links lead through the screens, and Back retraces them" {
  tab = open_with(shop)
  expect showing(tab) == "Shop" and tab.is_disabled("Back")
  tab.click(hotspot(2))
  expect showing(tab) == "Item" and words(tab) == ["Add"]
  tab.click(hotspot(7))
  tab.click(hotspot(9))
  expect showing(tab) == "Cart"
  tab.click("Back")
  expect showing(tab) == "Item"
  tab.click("Back")
  expect showing(tab) == "Shop" and tab.is_disabled("Back")
}

test "a button inside a linked card follows its own link, by pointer or by key" {
  tab = open_with(shop)
  tab.click(hotspot(4))
  expect showing(tab) == "Cart"
  tab.click("Back")
  tab.press_in(hotspot(4), "enter")
  expect showing(tab) == "Cart"
}

test "a broken link says so, and goes nowhere" {
  tab = open_with(shop)
  expect tab.count(css("#main .hotspot.broken")) == 1
  tab.click(hotspot(5))
  expect tab.is_visible("That leads to “Help”, but there's no such screen.")
  expect showing(tab) == "Shop"
}

test "Back skips a screen that has been deleted" {
  tab = open_with(shop)
  tab.click(role(:tab, "Item"))
  tab.click(role(:tab, "Cart"))
  paste_outline(tab, shop.replace("screen Item", "piece Item"))
  tab.click("Back")
  expect showing(tab) == "Shop" and tab.is_disabled("Back")
}

test "the preview follows the caret, even while a screen is being renamed" {
  tab = open_with("screen A\n  text \"😀😀😀😀😀😀\"\nscreen B")
  expect showing(tab) == "B"
  tab.press("x")
  expect showing(tab) == "Bx"
  tab.press("up")
  expect showing(tab) == "A"
}

test "a click near the edge of a link doesn't follow the one beside it" {
  tab = open_with("screen A\n row gap 0\n  icon -> B\n  icon -> C\nscreen B\nscreen C\npiece P")
  tab.click("Tablet")

  // The first icon runs from 16 to 40.
  tab.point_at(css("#main"), 38.0, 28.0)
  tab.pointer_down()
  tab.pointer_up()
  expect showing(tab) == "B"
}

test "however tightly the parts are packed, both corners of each follow its own link" {
  set_time_limit(120s)
  tab = open_with("""
    screen Home
      {each("row", "list", "card pad 0")} gap {each(0, 2)} -> Home
        icon -> S0
        icon -> S1
        column width 24 -> Home
          icon -> S2
        icon -> S3
    screen S0
    screen S1
    screen S2
    screen S3
    piece Unused
    """)
  tab.click("Tablet")
  frame = tab.bounding_box(css("#main"))
  for at, icon in tab.bounding_boxes(css("#main .kind-icon")) {
    for inset in [1.0, icon.width - 1.0] {
      tab.point_at(css("#main"), icon.x - frame.x + inset, icon.y - frame.y + inset)
      tab.pointer_down()
      tab.pointer_up()
      expect showing(tab) == "S{at}"
      tab.click("Back")
    }
  }
}

fn open_on_phone(body: Str) -> BrowserTab {
  tab = open_with("screen A\n{body}\nscreen B\nscreen C\nscreen D\npiece P")
  tab.click("Phone")
  tab
}

test "a click in a ring follows that link, though a card is under it or around it" {
  tab = open_on_phone("""
    row
      column max 100
        row nostack
          button "Back now"
          button "Pay" -> C
      card -> B
        text
    card -> B
      row
        text "Hi"
        space -> C
    """)

  // These are in the middle of each ring, on its line, and then on each card.
  for (line, x, y, screen) in [
    (6, 30.0, 25.0, "C"),
    (6, 30.0, 1.0, "C"),
    (12, 30.0, 4.0, "C"),
    (12, 30.0, 1.0, "C"),
    (7, 200.0, 40.0, "B"),
    (9, 30.0, 12.0, "B"),
  ] {
    tab.point_at(hotspot(line), x, y)
    tab.pointer_down()
    tab.pointer_up()
    expect showing(tab) == screen
    tab.click("Back")
  }
}

// In each of these, @ is where a link goes. The first ones put it inside other links.
const around_a_link: List<Text> = [
  "card -> B\n row\n  text \"Hi\"\n  @",
  "card pad 0 -> B\n @",
  "row -> B\n column -> D\n  @",
  "row -> B\n column max 9\n  row nostack -> D\n   @\n card -> B\n  text",
]

// These come after a part that it sticks out of. The last has links that stick out in their turn.
const under_a_link: List<Text> = [
  "card -> B\n  text",
  "column -> B\n  card pad 0 -> B\n   button grow height 60 -> D",
  "column max 120 -> B\n  row nostack -> B\n   image width 150 height 60 -> D",
]

// The line of the link that a click at this point of the frame would follow.
fn link_under(tab: BrowserTab, x: F64, y: F64) -> Text? {
  tab.point_at(css("#main"), x, y)
  hovered = css(".part:has(> .hotspot:hover)")
  if tab.count(hovered) == 0 { none } else { tab.attribute(hovered, "data-line") }
}

test "an inner link, or one that sticks out, takes the clicks on itself and its ring, and no more" {
  set_time_limit(120s)
  sticking_out = under_a_link.map(
    neighbor => "row\n column max 50\n  row nostack\n   image width 60 height 60\n   @\n {neighbor}"
  )
  holder = each(around_a_link + sticking_out)
  line = holder.cut('@').0.lines().size + 1
  tab = open_on_phone("")

  // A button has a border to turn blue, so it only has a ring where it sticks out.
  for (link, reach) in [
    ("space width 40 -> C", 4.0),
    ("column width 40 height 20 -> C", 4.0),
    ("column width 10 pad 10 -> C", 6.0),
    ("divider width 40 -> Missing", 6.0),
    ("button \"Go\" -> C", if holder.contains("max") { 4.0 } else { 0.0 }),
  ] {
    paste_outline(
      tab,
      "screen A\n{holder.replace("@", link)}\nscreen B\nscreen C\nscreen D\npiece P",
    )
    frame = tab.bounding_box(css("#main"))
    box = tab.bounding_box(css("#main [data-line='{line}']"))
    (left, top) = (box.x - frame.x, box.y - frame.y)

    // Where there's no other link, any link takes the clicks in the 4 px that glow around it.
    for (past, is_on_link) in [(reach - 1.0, true), (max(reach, 4.0) + 2.0, false)] {
      for (x, y) in [(left + box.width + past, top + box.height / 2.0), (left + 5.0, top - past)] {
        expect (link_under(tab, x, y) == "{line}") == is_on_link
      }
    }
  }
}
