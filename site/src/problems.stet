// What can be wrong with an outline, and how to say it to the person who's typing.

pub data Problem { line: Int, fault: Fault }

pub type Fault =
  | unknown_kind(word: Text)
  | unknown_option(word: Text)
  | bad_number(option: Text, low: Int, high: Int)
  | misplaced(what: Text, kind: Text)
  | fixed_and_stretchy
  | unclosed_quote
  | nameless(after: Text)
  | outside_any_screen

pub fn Fault.message(self) -> Text {
  match self {
    :unknown_kind(word) => "There's no part called “{word}”. Try row, column, text or button."
    :unknown_option(word) => "“{word}” isn't an option here. If it's a label, put it in quotes."
    :bad_number(option, low, high) => "“{option}” needs a whole number from {low} to {high}."
    :misplaced(what, kind) => "“{kind}” can't have {what}."
    :fixed_and_stretchy => "“width” makes this fixed, so it can't have “min” or “grow” too."
    :unclosed_quote => "This label needs a closing quote."
    :nameless(after) => "“{after}” needs a name after it."
    :outside_any_screen => "This isn't in a screen. Put a line such as “screen Home” above it."
  }
}
