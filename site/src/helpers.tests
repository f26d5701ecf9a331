import test_tabs { BrowserTab, css, open_blank_tab }
import ./breakpoints { lay_out }
import ./design { read_design }
import ./layout { Placed }
import ./overflow { lines_blamed_at }
import ./parts { Part }
import ./problems { Problem }
import ./ranges { Range, overflow_ranges }
import ./share_link { to_fragment }
import ./shares { Pixels }

// The links need 308 px to be side by side, which is more than their row's share of a desktop.
pub const navigation_bar = """
  screen Shop
    row
      heading "Outfitters"
      row
        link "Men"
        link "Women"
        link "Children"
        link "Equipment"
        link "Sale"
      field "Search" grow 2
      icon "cart"
      avatar
  """

// It overflows from 700 to 831 px, and at 331 px and below.
pub const two_ranges = "screen A\n  image width 800 from 700\n  field min 300"

// It overflows at 700 px and up, and at 331 px and below.
pub const endless_range = "screen A\n  column width 100 from 700\n    field\n  field min 300"

pub const mine = "screen Mine\n  text \"My work\""

pub fn nested_columns(levels: Int) -> Text {
  List.filled_by(levels, depth => "{" ".repeat(depth)}column").join("\n")
}

// The first screen of a whole outline.
pub fn root_of(outline: Str) -> Part { read_design(outline).screens[0].root }

// A body is what goes under `screen A`, so it begins on line 2.
pub fn screen_of(body: Str) -> Part { root_of("screen A\n{body}") }

// The body's first part, laid out as the page would in a frame of this width.
pub fn first_part(body: Str, frame: Pixels) -> Placed {
  lay_out(screen_of(body), frame).children[0]
}

pub fn widths(placed: Placed) -> List<Int> { placed.children.map(child => Int(child.width)) }

pub fn width_and_flag(placed: Placed) -> (Int, Bool) { (placed.width, placed.is_flagged()) }

pub fn expect_first_overflow_on_line_2(body: Str, width: Pixels) {
  expect overflow_ranges(screen_of(body)) == [Range { top: width }]
  expect lines_blamed_at(screen_of(body), width) == [2]
}

pub fn with_lines(problems: [Problem]) -> List<Text> {
  problems.map(problem => "{problem.line}: {problem.fault.message()}")
}

pub fn reports(body: Str) -> List<Text> { with_lines(read_design("screen A\n{body}").problems) }

pub fn open_page(address: Str = "/") -> BrowserTab {
  tab = open_blank_tab()
  tab.resize(1440, 900)
  tab.visit(address)
  tab
}

pub fn open_with(outline: Str) -> BrowserTab {
  tab = open_page()
  paste_outline(tab, outline)
  tab
}

// The window is wide enough for the desktop's frame to be drawn at full size.
pub fn open_unzoomed(outline: Str) -> BrowserTab {
  tab = open_with(outline)
  tab.resize(1800, 900)
  tab.click("Desktop")
  tab
}

// This leaves the caret at the end, so an outline that ends in a screen shows that screen.
pub fn paste_outline(tab: BrowserTab, outline: Str) {
  tab.type("Outline", "")
  tab.paste("Outline", outline)
}

pub type Change = typing | opening_a_file | copying_a_shared_link

pub fn change_outline(tab: BrowserTab, how: Change, outline: Str) {
  match how {
    :typing => paste_outline(tab, outline)
    :opening_a_file => {
      tab.add_file("new.txt", "text/plain", outline.bytes)
      tab.type("File to open", "new.txt")
    }
    :copying_a_shared_link => {
      tab.visit("/#{to_fragment(outline)}")
      tab.click("Edit a copy")
    }
  }

  if tab.is_visible("Replace it") { tab.click("Replace it") }
}

// The labels that are drawn in the main preview.
pub fn words(tab: BrowserTab) -> List<Text> { tab.texts(css("#main .words")) }

// Where the browser has really drawn these parts of the main preview. Each is given as its left
// edge and its width, as in "16+100".
pub fn drawn_spans(tab: BrowserTab, selector: Str) -> List<Text> {
  left = tab.bounding_box(css("#main")).x
  tab.bounding_boxes(css("#main {selector}")).map(box => "{box.x - left}+{box.width}")
}

// The link on the part that's written on a line of the outline.
pub fn hotspot(line: Int) -> Text { css("#main [data-line='{line}'] > .hotspot") }

pub fn set_width(tab: BrowserTab, width: Int) {
  tab.type("Width", "{width}")
  tab.press("enter")
}
