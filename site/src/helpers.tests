import test_tabs { BrowserTab, css, open_blank_tab }

// The links need 308 px to be side by side, which is more than their row's share of a desktop.
pub const navigation_bar = """
  screen Shop
    row
      heading "Outfitters"
      row
        link "Men"
        link "Women"
        link "Children"
        link "Equipment"
        link "Sale"
      field "Search" grow 2
      icon "cart"
      avatar
  """

pub fn nested_columns(levels: Int) -> Text {
  List.filled_by(levels, depth => "{" ".repeat(depth)}column").join("\n")
}

pub fn open_page(address: Str = "/") -> BrowserTab {
  tab = open_blank_tab()
  tab.resize(1440, 900)
  tab.visit(address)
  tab
}

pub fn open_with(outline: Str) -> BrowserTab {
  tab = open_page()
  paste_outline(tab, outline)
  tab
}

// This leaves the caret at the end, so an outline that ends in a screen shows that screen.
pub fn paste_outline(tab: BrowserTab, outline: Str) {
  tab.type("Outline", "")
  tab.paste("Outline", outline)
}

// The labels that are drawn in the main preview.
pub fn words(tab: BrowserTab) -> List<Text> { tab.texts(css("#main .words")) }

// The link on the part that's written on a line of the outline.
pub fn hotspot(line: Int) -> Text { css("#main [data-line='{line}'] > .hotspot") }

pub fn set_width(tab: BrowserTab, width: Int) {
  tab.type("Width", "{width}")
  tab.press("enter")
}
