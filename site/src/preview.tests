import test_tabs { BrowserTab, css, open_blank_tab }
import ./helpers {
  drawn_spans, endless_range, nested_columns, open_with, paste_outline, set_width, two_ranges,
}

with test_tabs

// The row stacks below 32 + 100 + 12 + 250 = 394, and line 4 overflows below 32 + 250 = 282.
const pair = "screen A\n  row\n    image width 100\n    image min 250"

fn verdict(tab: BrowserTab) -> List<Text> { tab.texts(css("#verdict :is(strong, p, li)")) }

fn grab_handle(tab: BrowserTab) {
  tab.point_at(css(".handle"), 10.0, 100.0)
  tab.pointer_down()
}

// Moves the pointer to where it would hold the handle of a frame that's this wide on the display.
fn move_edge_to(tab: BrowserTab, x: F64) { tab.point_at(css(".main-slot"), x + 10.0, 136.0) }

test "the browser draws the widths that the page worked out" {
  tab = open_with(pair)
  tab.click("Tablet")
  expect drawn_spans(tab, ".kind-image") == ["16+100", "128+624"]
  set_width(tab, 394)
  expect drawn_spans(tab, ".kind-image") == ["16+100", "128+250"]
  set_width(tab, 393)
  expect drawn_spans(tab, ".kind-image") == ["16+100", "16+361"]
  expect tab.bounding_box(css(".danger-zone")).width == 281.0
}

test "dragging narrower catches at the first overflow, and Escape undoes the drag" {
  tab = open_with(pair)
  tab.click("Tablet")
  grab_handle(tab)
  move_edge_to(tab, 282.0)
  expect verdict(tab) == ["Fits at 282 px", "The first overflow is at 281 px, on line 4."]
  expect tab.count(css(".blamed, .flagged")) == 0

  move_edge_to(tab, 275.0)
  expect verdict(tab)[0] == "Overflows at 281 px"
  move_edge_to(tab, 200.0)
  expect verdict(tab)[2..] == ["Line 4 This image needs 250 px, and has 168."]
  expect tab.attribute(css(".flagged"), "data-line") == "4"
  expect tab.bounding_box(css(".spill")).width == 82.0

  tab.press("escape")
  tab.pointer_up()
  expect tab.value("Width") == "768" and tab.count(css(".blamed, .flagged")) == 0
}

test "the arrow keys catch at the first overflow when the preview is zoomed out" {
  tab = open_with("screen A\n  image min 1067")
  tab.press_in(css(".handle"), "left")
  expect verdict(tab)[..2]
    == ["Overflows at 1098 px", "The first overflow is at 1098 px, on line 2."]
}

test "the edge stays with the pointer when the preview is zoomed out" {
  tab = open_with(pair)
  expect tab.bounding_box(css("#main")).width < 800.0
  grab_handle(tab)
  move_edge_to(tab, 400.0)
  tab.pointer_up()
  expect (tab.bounding_box(css("#main")).width - 400.0).abs() < 2.0
}

test "the highlight lies on the line to blame, which is scrolled into view" {
  tab = open_with("screen A\n  use P{"\n".repeat(80)}piece P\n  image min 300{"\n".repeat(80)}")
  tab.click("Show me")
  expect tab.value("Width") == "331"
  band = tab.bounding_box(css(".blamed"))
  number = tab.bounding_box(css(".sheet span:not(:has(*))", text: "300"))
  expect band.y <= number.y and number.y + number.height <= band.y + band.height
  expect band.overlaps(tab.bounding_box(css(".sheet")))
}

test "lines that first overflow at the same width are all named and highlighted" {
  tab = open_with("screen A\n  image min 232\n  image min 231\n  card\n    image min 200")
  tab.click("Show me")
  expect verdict(tab)[..2]
    == ["Overflows at 263 px", "The first overflow is at 263 px, on lines 2, 5."]
  expect tab.count(css(".blamed")) == 2 and tab.count(css("#blamed-2, #blamed-5")) == 2
}

test "an overflow on the phone is flagged too" {
  tab = open_with("screen A\n  image min 500")
  expect verdict(tab) == [
    "Fits at 1100 px",
    "The first overflow is at 531 px, on line 2.",
    "Line 2 On the phone: This image needs 500 px, and has 343.",
  ]
  expect tab.count(css("#phone .flagged")) == 1 and tab.count(css("#blamed-2")) == 1
}

test "a width that's blank or out of range is put right" {
  tab = open_with("screen A")
  set_width(tab, 5)
  set_width(tab, -7)
  expect tab.value("Width") == "32"
  tab.type("Width", "")
  tab.click("Outline")
  expect tab.value("Width") == "32"
  expect verdict(tab) == ["Fits at 32 px", "Nothing here can overflow."]
}

test "a part that's too small for its label overflows at every width, and is listed once" {
  tab = open_with("screen A\n  button \"Go\" width 50")
  expect verdict(tab) == [
    "Overflows at 1100 px",
    "No width is wide enough.",
    "Line 2 This button is fixed at 50 px, but what's in it needs 59.",
  ]
}

// Where each of the ruler's shaded zones begins and ends.
fn shaded(tab: BrowserTab) -> List<Text> {
  ruler = tab.bounding_box(css(".ruler"))
  tab.bounding_boxes(css(".danger-zone")).map(box => {
    end = box.x + box.width - ruler.x
    "{box.x - ruler.x} to {if end == ruler.width { "the end" } else { "{end}" }}"
  })
}

fn show_range(tab: BrowserTab, number: Int) {
  tab.click(css(".range:nth-of-type({number}) button"))
}

test "the verdict and the ruler give every range, and each has a Show me" {
  tab = open_with(two_ranges)
  tab.click("Tablet")
  expect shaded(tab) == ["700 to 831", "0 to 331"]
  for width in [1100, 832, 699, 375, 332] {
    set_width(tab, width)
    expect verdict(tab) == [
      "Fits at {width} px",
      "It overflows from 700 to 831 px, on line 2.",
      "It overflows at 331 px and below, on line 3.",
    ]
  }

  show_range(tab, 1)
  expect verdict(tab)[0] == "Overflows at 831 px"
    and tab.attribute(css(".blamed"), "id") == "blamed-2"
  show_range(tab, 2)
  expect verdict(tab)[0] == "Overflows at 331 px"
    and tab.attribute(css(".blamed"), "id") == "blamed-3"
}

test "one slow drag catches at the top of each range" {
  set_time_limit(120s)
  tab = open_with(two_ranges)
  tab.resize(1800, 900)
  tab.click("Desktop")
  grab_handle(tab)
  for (pointer, width, red_line) in [(835, 835, 0), (825, 831, 2), (500, 500, 0), (325, 331, 3)] {
    move_edge_to(tab, F64(pointer))
    expect tab.value("Width") == "{width}"
    expect tab.count(css(".blamed")) == Int(red_line > 0)
    expect tab.count(css("#blamed-{red_line}")) == Int(red_line > 0)
  }
}

test "the arrow keys stop at each top, however close they are" {
  tab = open_with("screen A\n  image min 1067 from 1098\n  image min 1067 under 1097")
  for width in ["1098", "1096"] {
    tab.press_in(css(".handle"), "left")
    expect verdict(tab)[0] == "Overflows at {width} px"
  }
}

test "a range with no top is shown from its bottom, and isn't taken for every width" {
  tab = open_with(endless_range)
  tab.click("Phone")
  expect shaded(tab) == ["700 to the end", "0 to 331"]
  expect verdict(tab) == [
    "Fits at 375 px",
    "It overflows at 700 px and up, on line 2.",
    "It overflows at 331 px and below, on line 4.",
  ]

  show_range(tab, 1)
  expect verdict(tab)[0] == "Overflows at 700 px"
    and tab.attribute(css(".blamed"), "id") == "blamed-2"
}

test "breakpoints can make a screen overflow at every width, or at none" {
  tab = open_with("{endless_range}\n  image width 800 under 700")
  tab.click("Phone")
  expect shaded(tab) == ["0 to the end"]
  expect verdict(tab)[1..3] == ["No width is wide enough.", "It overflows at 32 px, on lines 5, 4."]
  tab.click("Show me")
  expect tab.value("Width") == "32"

  paste_outline(tab, "screen A\n  field from 700")
  expect tab.count(css(".danger-zone")) == 0
  expect verdict(tab) == ["Fits at 32 px", "Nothing here can overflow."]
  paste_outline(tab, "screen A\n  space")
  expect shaded(tab) == ["0 to 31"]
}

test "of two labels on the ruler that would overlap, only the wider range's is drawn" {
  tab = open_with("{two_ranges}\n  image width 650 from 600")
  expect tab.count(css(".danger-zone")) == 3 and tab.texts(css(".danger-zone b")) == ["831", "331"]
}

test "on a screen that's cut short, what's drawn is still flagged and blamed" {
  deep = nested_columns(41)
  tab = open_with("screen A\nimage min 300\n{deep}")
  expect verdict(tab) == ["Cut short", "The first overflow is at 331 px, on line 2."]
  tab.click("Show me")
  expect verdict(tab)[0] == "Overflows at 331 px" and tab.has_text(css(".preview"), "cut short")
  expect tab.attribute(css(".flagged"), "data-line") == "2" and tab.count(css("#blamed-2")) == 1

  paste_outline(tab, "screen A\n{deep}")
  expect verdict(tab) == ["Cut short", "Nothing that's drawn can overflow."]
}

// The look makes buttons larger on a touch screen, which leaves the toolbar less room.
fn open_window(width: Int, has_touch: Bool) -> BrowserTab {
  tab = open_blank_tab()
  if has_touch { tab.add_touch_screen() }
  tab.resize(width, 740)
  tab.visit("/")
  tab
}

test "on a phone, the Width box shows its whole number, and the buttons beside it work" {
  tab = open_window(375, each(false, true))
  tab.click("Desktop")
  expect tab.value("Width") == "1100" and not tab.overflows_horizontally("Width")
  set_width(tab, 9999)
  expect tab.value("Width") == "9999" and not tab.overflows_horizontally("Width")

  box = tab.bounding_box("Width")
  for label in ["Both", "Phone", "Tablet", "Desktop", "Measure"] {
    button = tab.bounding_box(label)
    expect button.x >= 0.0 and button.x + button.width <= 375.0 and not button.overlaps(box)
    expect button.y < box.y + box.height and box.y < button.y + button.height
    tab.click(label)
    expect tab.attribute(label, "aria-pressed") == "true"
  }
}

// How much wider a frame is than the screen that's drawn in it.
fn spare_in_frame(tab: BrowserTab, id: Str) -> F64 {
  tab.bounding_box(css("#{id}")).width - tab.bounding_box(css("#{id} > .drawing > .part")).width
}

test "on a phone, the phone's frame is no wider than its screen" {
  tab = open_window(375, false)
  tab.click("Both")
  expect spare_in_frame(tab, "phone") == 0.0
}

test "each frame is just as wide as its screen, at any zoom" {
  tab = open_with(pair)
  for window in [320, 760, 1440] {
    tab.resize(window, 740)
    for width in [scale.narrowest, 1100, scale.widest] {
      set_width(tab, width)
      for id in ["main", "phone"] { expect spare_in_frame(tab, id) == 0.0 }
    }
  }
}

test "no control is cut off, whatever the window and the width" {
  set_time_limit(120s)
  tab = open_window(1440, each(false, true))
  for digit in 1..=9 {
    // Digits differ in width, so each one fills the longest number in turn.
    number = "{digit}".repeat("{scale.widest}".size)
    tab.type("Width", number)
    tab.press("enter")

    // These have the narrowest window for each of the page's layouts.
    for window in [320, 360, 375, 479, 480, 759, 760, 1440] {
      tab.resize(window, 740)
      expect tab.value("Width") == number
      expect not tab.overflows_horizontally(css("html, .toolbar, .toolbar :is(input, button)"))
    }
  }
}

// The widths that the edge goes through, as the pointer goes through these.
fn drag_through(tab: BrowserTab, pointers: [Int]) -> List<Int> {
  pointers.map(pointer => {
    move_edge_to(tab, F64(pointer))
    tab.value("Width").to_int() else panic("the box has a number")
  })
}

// The first overflow is at 431.
fn grab_wide_image(from: Int) -> BrowserTab {
  tab = open_with("screen A\n  image width 400")
  tab.click("Phone")
  set_width(tab, from)
  grab_handle(tab)
  tab
}

test "a drag catches each time that it comes back in, wherever it began" {
  set_time_limit(120s)
  tab = grab_wide_image(each(375, 425, 431, 455))
  for _ in 0..2 {
    expect drag_through(tab, [455, 440, 435, 430, 425, 420, 415])
      == [455, 440, 435, 431, 431, 431, 415]
  }
}

test "a drag that hasn't been above a top doesn't catch there, going in or out" {
  tab = grab_wide_image(431)
  expect drag_through(tab, [426, 421, 426, 431, 426]) == [426, 421, 426, 431, 426]
  tab.pointer_up()
  set_width(tab, 431)
  tab.press_in(css(".handle"), "left")
  expect tab.value("Width") == "421"
}

test "Escape undoes a drag that began just inside an overflow, and has been outside it" {
  tab = grab_wide_image(425)
  expect drag_through(tab, each([455, 440], [455, 425]))[0] == 455
  tab.press("escape")
  tab.pointer_up()
  expect tab.value("Width") == "425"
}
