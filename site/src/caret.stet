// The line that the caret is on, which ties the outline to the sketches.
import browser
import ./tour
import ./writing

// This is none while the focus is elsewhere.
pub var line: Int? = none

pub fn follow() {
  field = browser.document.get_element_by_id("outline")?.as<HTMLTextAreaElement>() else return

  // The browser counts in UTF-16, so it has to do the slicing.
  before = String.slice(field.value, 0, field.selection_start)
  arrive_after(before)
}

pub fn leave() { @line = none }

pub fn go_to(number: Int) { put_after(writing.text.lines()[..number].join("\n")) }

pub fn put_after(before: Str) {
  Window.focus("outline")
  Window.place_caret("outline", before)
  arrive_after(before)
  Window.scroll_into_view("caret-line")
}

fn arrive_after(before: Str) {
  number = before.bytes.count(byte => byte == '\n') + 1
  @line = number
  tour.follow_line(number)
}
