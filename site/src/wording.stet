// What a line's words say, which is what reading it is proved against. None of this is ever run.
import ./items { Item, Settings }
import ./kinds { Kind }
import ./tokens { Token }

// Whether the item has the link, the kind, the sizes and the breakpoints that the words give, or
// uses their piece.
pub spec fn is_read_from(tokens: [Token], item: Item) -> Bool {
  opaque
  first = tokens.first() else return false
  rest = tokens[1..]
  arrow = rest.find(:arrow) else rest.size
  target = if arrow < rest.size { name_in(rest[arrow + 1..]) } else { [] }
  has_link = if item.link is some(link) { link == target and target != [] } else { target == [] }
  has_link
    and has_subject(first.text().lower_ascii(), rest[..arrow], item)
    and if item.subject is :part(_) {
      meets_every_min(options_in(tokens), item.settings.min else 0)
    }
}

spec fn has_subject(keyword: Str, details: [Token], item: Item) -> Bool {
  if Kind.from_name(keyword) is some(kind) {
    item.subject == :part(kind) and has_sizes_and_breakpoints(words_in(details), item.settings)
  } else if keyword == "use" and details.size > 0 {
    first_label = details.find_where(token => token is not :word(_)) else details.size
    item.subject is :piece(name) and name == name_in(details[..max(1, first_label)])
  } else {
    item.subject == :part(:column)
  }
}

pub spec fn name_in(tokens: [Token]) -> [u8] { tokens.map(token => token.text()).join(" ") }

pub spec fn words_in(tokens: [Token]) -> [Text] {
  tokens.filter(token => token is :word(_)).map(token => token.text())
}

pub spec fn has_sizes_and_breakpoints(words: [Text], settings: Settings) -> Bool {
  has_sizes_and_breakpoints_up_to(words, words.size, settings)
}

pub spec fn has_sizes_and_breakpoints_up_to(words: [Text], end: Int, settings: Settings) -> Bool {
  settings.min == largest_min(words, end)
    and settings.max == last_usable(words, end, "max")
    and settings.width == last_given(words, end, "width")
    and settings.grow == last_given(words, end, "grow")
    and settings.from == last_usable(words, end, "from")
    and settings.under == last_usable(words, end, "under")
}

// The largest usable number that follows a `min` before `end`.
spec fn largest_min(words: [Text], end: Int) -> u16? {
  if end <= 0 or end > words.size { return none }
  earlier = largest_min(words, end - 1)
  if words[end - 1].lower_ascii() != "min" or end == words.size { return earlier }
  stated = size_in(words[end], 0) else return earlier
  if earlier is some(other) and other > stated { other } else { stated }
}

// The number after the option's last appearance before `end`, if it's usable. A bare `grow` is 1.
spec fn last_given(words: [Text], end: Int, option: Str) -> u16? {
  if end <= 0 or end > words.size { return none }
  if words[end - 1].lower_ascii() != option { return last_given(words, end - 1, option) }
  if words.get(end) is some(word) and has_digit(word) {
    return if option == "width" { size_in(word, 1) } else { number_in(word, 1) }
  }

  if option == "grow" { 1 } else { none }
}

// The last number from 1 to 4000 that follows the option before `end`.
spec fn last_usable(words: [Text], end: Int, option: Str) -> u16? {
  if end <= 0 or end > words.size { return none }
  if words[end - 1].lower_ascii() == option and words.get(end) is some(word) and has_digit(word) {
    if number_in(word, 1) is some(number) { return number }
  }

  last_usable(words, end - 1, option)
}

// Whether a part has every `min` and `width` just as it's written. After `use` or an arrow, those
// words are part of a name.
pub spec fn keeps_every_size(tokens: [Token], item: Item) -> Bool {
  opaque
  if tokens.size == 0 or item.subject is :piece(_) { return true }
  drops_no_size(options_in(tokens), options_in(tokens).size, item.settings)
}

// The words between a line's first one and its arrow.
pub spec fn options_in(tokens: [Token]) -> [Text] {
  if tokens.size == 0 { return [] }
  rest = tokens[1..]
  words_in(rest[..rest.find(:arrow) else rest.size])
}

// Whether no `min` asks for more than this width, where one above 4000 counts as 4000.
pub spec fn meets_every_min(words: [Text], width: Int) -> Bool {
  every at in 1..words.size {
    if words[at - 1].lower_ascii() == "min" and whole_number_in(words[at]) is some(stated) {
      width >= min(stated, 4000)
    }
  }
}

// Whether every `min` and `width` before `end` has a number after it, and that number was kept.
pub spec fn drops_no_size(words: [Text], end: Int, settings: Settings) -> Bool {
  every at in 0..min(end, words.size) {
    (if words[at].lower_ascii() == "min" { is_kept(words, at + 1, settings.min) })
      and (if words[at].lower_ascii() == "width" { is_kept(words, at + 1, settings.width) })
  }
}

spec fn is_kept(words: [Text], at: Int, kept: u16?) -> Bool {
  kept is not none and 0 <= at < words.size and kept == number_in(words[at], 0)
}

pub spec fn has_digit(word: Str) -> Bool {
  any byte in word.bytes { byte is '0'..='9' }
}

pub spec fn number_in(word: Str, low: Int) -> u16? {
  number = try whole_number_in(word)
  if low <= number <= 4000 { u16.of(number) } else { none }
}

pub spec fn size_in(word: Str, low: Int) -> u16? {
  if (try whole_number_in(word)) > 4000 { 4000 } else { number_in(word, low) }
}

spec fn whole_number_in(word: Str) -> Int? {
  parsed_int(if word.ends_with("px") { word[..word.size - 2] } else { word })
}
