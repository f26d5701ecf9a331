// What can be wrong with an outline, and how to say it to the person who's typing.

pub data Problem { line: Int, fault: Fault }

pub type Fault =
  | unknown_kind(word: Text)
  | unknown_option(word: Text)
  | bad_number(option: Text, low: Int, high: Int)
  | capped_number(option: Text, high: Int)
  | misplaced(what: Text, kind: Text)
  | repeated(option: Text, kind: Text)
  | fixed_and_stretchy
  | max_without_stretch
  | min_over_max
  | never_shown
  | unclosed_quote
  | nameless(after: Text)
  | outside_any_screen
  | link_on_header(role: Text)
  | missing_screen(name: Text)
  | missing_piece(name: Text)
  | contains_itself(path: List<Text>)
  | wrong_label_count(name: Text, wanted: Int, given: Int)
  | duplicate(name: Text, first_line: Int)
  | too_large(max_parts: Int, max_nesting: Int)

// These can only be told from the whole outline, so reading a line never reports one.
pub spec fn Fault.is_loop_or_broken_link(self) -> Bool {
  self is :contains_itself(_) | :missing_screen(_)
}

pub fn Fault.message(self) -> Text {
  match self {
    :unknown_kind(word) => "There's no part called “{word}”. Try row, column, text or button."
    :unknown_option(word) => "“{word}” isn't an option here. If it's a label, put it in quotes."
    :bad_number(option, low, high) => "“{option}” needs a whole number from {low} to {high}."
    :capped_number(option, high) =>
      "This number is too large for “{option}”, so it counts as {high}."
    :misplaced(what, kind) => "“{kind}” can't have {what}."
    :repeated(option, kind) => "“{kind}” can't have a second “{option}”."
    :fixed_and_stretchy => "“width” makes this fixed, so it can't have “min” or “grow” too."
    :max_without_stretch => "This doesn't stretch, so its “max” is ignored."
    :min_over_max => "This has a “min” that's more than its “max”, so the “min” counts."
    :never_shown => "This never shows, since its “from” isn't less than its “under”."
    :unclosed_quote => "This label needs a closing quote."
    :nameless(after) => "“{after}” needs a name after it."
    :outside_any_screen => "This isn't in a screen. Put a line such as “screen Home” above it."
    :link_on_header(role) =>
      "“{role}” can't have a link. Put it on a part, or put the whole name in quotes."
    :missing_screen(name) => "There's no screen called “{name}”."
    :missing_piece(name) => "There's no piece called “{name}”."
    :contains_itself(path) => "“{path[0]}” contains itself: {path.join(" → ")} → {path[0]}."
    :wrong_label_count(name, wanted, given) =>
      "“{name}” takes {wanted.with_noun("label", "labels")}, but is given {given}."
    :duplicate(name, first_line) => "“{name}” is already defined on line {first_line}."
    :too_large(parts, levels) =>
      "This screen is cut short. It can have {parts.with_commas()} parts, nested {levels} deep."
  }
}
