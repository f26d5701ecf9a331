// The line that the caret is on, which ties the outline to the sketches.
import browser
import ./document
import ./tour

// This is none while the focus is elsewhere.
pub var line: Int? = none

pub fn follow() {
  field = browser.document.get_element_by_id("outline")?.as<HTMLTextAreaElement>() else return

  // The browser counts in UTF-16, so it has to do the slicing.
  before = String.slice(field.value, 0, field.selection_start)
  arrive_at(before.bytes.count(byte => byte == '\n') + 1)
}

pub fn leave() { @line = none }

pub fn go_to(number: Int) {
  lines = document.text.lines()
  Window.focus("outline")
  Window.place_caret("outline", lines[..number].join("\n"))
  arrive_at(number)
  Window.scroll_into_view("caret-line")
}

fn arrive_at(number: Int) {
  @line = number
  tour.follow_line(number)
}
