// Reads one line from inside a screen or a piece. It keeps as much of a faulty line as it can, so
// that the sketch holds still while someone types.
import ./kinds { Kind }
import ./problems { Fault }
import ./tokens { Token, name_of }
import ./wording {
  drops_no_size, has_digit, has_sizes_and_breakpoints, has_sizes_and_breakpoints_up_to,
  is_read_from, keeps_every_size, meets_every_min, number_in, options_in, size_in,
}

const max_number = 4000

// No line can say `grow 0`, so a part that has a `grow` always stretches by it.
pub type Grow = u16 where it >= 1

pub data Settings {
  width: u16? = none,
  min: u16? = none,
  max: u16? = none,
  grow: Grow? = none,
  height: u16? = none,
  gap: u16? = none,
  pad: u16? = none,
  repeats: u16? = none,
  across: u16? = none,
  from: u16? = none,
  under: u16? = none,
  stacks: Bool = true,
  is_primary: Bool = false,
}

// Whether a part of this kind stretches, with these settings. If not, it's fixed.
pub fn Settings.stretches(self, kind: Kind) -> Bool {
  @width is none and (kind.stretches or @grow is not none)
}

// A line either draws a part or uses a piece, whose blanks its labels fill in.
pub type Subject = part(Kind) | piece(Text)

pub data Item {
  subject: Subject,
  labels: List<Text> = [],
  settings: Settings = Settings {},
  link: Text? = none,
}

pub fn read_item(tokens: [Token], edit faults: List<Fault>) -> Item {
  require not tokens.is_empty()
  claim is_read_from(tokens, result)
  claim if result.subject is :part(_) {
    meets_every_min(options_in(tokens), result.settings.min else 0)
  }

  claim faults.size > old faults.size or keeps_every_size(tokens, result)
  claim if tokens.has(:arrow) { faults.size > old faults.size or result.link is not none }
  claim every fault in faults {
    (old faults).has(fault) or not fault.is_loop_or_broken_link()
  }

  if tokens.last() is some(:unclosed_label(_)) { faults.push(:unclosed_quote) }
  (details, link) = cut_link(tokens[1..], edit faults)
  labels = details.filter(token => token is not :word(_)).map(token => token.text())
  words = details.filter(token => token is :word(_)).map(token => token.text())
  keyword = tokens[0].text().lower_ascii()
  if keyword == "use" { return Item { ..read_use(details, edit faults), link } }

  kind = Kind.from_name(keyword) else {
    faults.push(:unknown_kind(tokens[0].text()))

    // The options can't be judged without a kind, but no part may be narrower than its `min`,
    // stretch past its `max`, or show where it's meant to be hidden.
    var unreported = List<Fault>()
    stated = read_settings(:column, words, edit unreported)
    settings = Settings { min: stated.min, max: stated.max, from: stated.from, under: stated.under }
    return Item { subject: :part(:column), settings, link }
  }

  if labels.size > 0 and not takes_label(kind) {
    faults.push(:misplaced("a label", kind.name))
  } else if labels.size > 1 and kind != :list {
    faults.push(:misplaced("a second label", kind.name))
  }

  settings = read_settings(kind, words, edit faults)
  report_clashes(kind, settings, edit faults)
  Item { subject: :part(kind), labels, settings, link }
}

fn cut_link(tokens: [Token], edit faults: List<Fault>) -> (List<Token>, Text?) {
  arrow = tokens.find(:arrow) else return (tokens, none)
  target = name_of(tokens[arrow + 1..])
  if target.is_empty() { faults.push(:nameless("->")) }
  (tokens[..arrow], if target.is_empty() { none } else { target })
}

fn read_use(tokens: [Token], edit faults: List<Fault>) -> Item {
  if tokens.is_empty() {
    faults.push(:nameless("use"))
    return Item { subject: :part(:column) }
  }

  name_end = max(1, tokens.find_where(token => token is not :word(_)) else tokens.size)
  var labels = List<Text>()
  for token in tokens[name_end..] {
    if token is :word(word) {
      faults.push(:unknown_option(word))
    } else {
      labels.push(token.text())
    }
  }

  Item { subject: :piece(name_of(tokens[..name_end])), labels }
}

fn takes_label(kind: Kind) -> Bool {
  kind is not (:row | :column | :grid | :card | :avatar | :divider | :space)
}

// What comes after an option. A size is a number that counts as the largest if it's too large.
type Argument = nothing | number(lowest: u8) | number_or_one | size(lowest: u8)

// A number that's missing or can't be used is always reported. It then either cancels what the same
// option said earlier on the line, or is ignored.
type BadNumber = cancels | is_ignored

table Option | takes: Argument | bad_number: BadNumber? {
  width      | :size(1)        | :cancels
  min        | :size(0)        | :is_ignored
  max        | :number(1)      | :is_ignored
  grow       | :number_or_one  | :cancels
  height     | :number(1)      | :cancels
  gap        | :number(0)      | :cancels
  pad        | :number(0)      | :cancels
  across     | :number(1)      | :is_ignored
  from       | :number(1)      | :is_ignored
  under      | :number(1)      | :is_ignored
  nostack    | :nothing        | none
  primary    | :nothing        | none
}

fn suits(option: Option, kind: Kind) -> Bool {
  match option {
    :width | :min | :max | :grow | :height | :from | :under => true
    :gap | :pad => kind.holds
    :across => kind == :grid
    :nostack => kind == :row
    :primary => kind is :button | :text | :tag | :checkbox | :switch | :card
  }
}

fn read_settings(kind: Kind, words: [Text], edit faults: List<Fault>) -> Settings {
  claim has_sizes_and_breakpoints(words, result)
  claim meets_every_min(words, result.min else 0)
  claim faults.size > old faults.size or drops_no_size(words, words.size, result)
  claim every fault in faults {
    (old faults).has(fault) or not fault.is_loop_or_broken_link()
  }

  var settings = Settings {}, unread = words.reversed(), given = Set<Option>()
  if kind is :list | :grid and is_number_next(unread) {
    settings.repeats = read_number(kind.name, 1, edit unread, edit faults)
  }

  while unread.pop() is some(word) {
    invariant unread.size <= words.size
    invariant every i in 0..unread.size { unread[i] == words[words.size - 1 - i] }
    invariant has_sizes_and_breakpoints_up_to(words, words.size - unread.size, settings)
    invariant (settings.min is none or given.has(:min))
      and (settings.width is none or given.has(:width))
    invariant faults.size > old faults.size
      or drops_no_size(words, words.size - unread.size, settings)

    match Option.from_name(word.lower_ascii()) {
      none => faults.push(:unknown_option(word))
      some(option) if suits(option, kind) => {
        if given.has(option) { faults.push(:repeated(option.name, kind.name)) }
        given.add(option)
        settings.set(option, read_argument(option, edit unread, edit faults))
      }
      some(_) => {
        faults.push(:misplaced("“{word}”", kind.name))
        if is_number_next(unread) { _ = unread.pop() }
      }
    }
  }

  settings
}

// `number` is none if the option's number was bad, or if it takes none.
fn Settings.set(edit self, option: Option, number: u16?) {
  if number is none and option.bad_number == :is_ignored { return }

  match option {
    :width => @width = number
    :min => @min = number.map(stated => max(stated, @min else 0))
    :max => @max = number
    :grow => @grow = number.map(weight => Grow(weight))
    :height => @height = number
    :gap => @gap = number
    :pad => @pad = number
    :across => @across = number
    :from => @from = number
    :under => @under = number
    :nostack => @stacks = false
    :primary => @is_primary = true
  }
}

// Reports the options that were each read well, but don't go together.
fn report_clashes(kind: Kind, settings: Settings, edit faults: List<Fault>) {
  if settings.width is not none and (settings.min is not none or settings.grow is not none) {
    faults.push(:fixed_and_stretchy)
  }

  if settings.max is some(most) {
    if not settings.stretches(kind) {
      faults.push(:max_without_stretch)
    } else if (settings.min else 0) > most {
      faults.push(:min_over_max)
    }
  }

  if settings.from is some(from) and settings.under is some(under) and from >= under {
    faults.push(:never_shown)
  }
}

// `unread` has the words that follow the option, with the next one last.
fn read_argument(option: Option, edit unread: List<Text>, edit faults: List<Fault>) -> u16? {
  match option.takes {
    :nothing => none
    :number(lowest) => read_number(option.name, lowest, edit unread, edit faults)
    :number_or_one if is_number_next(unread) =>
      read_number(option.name, 1, edit unread, edit faults)
    :number_or_one => 1
    :size(lowest) => read_size(option.name, lowest, edit unread, edit faults)
  }
}

fn is_number_next(unread: [Text]) -> Bool {
  unread.last() is some(word) and word.bytes.any(byte => byte.is_digit())
}

// A size that's too large counts as the largest, even if it has too many digits for an Int.
fn read_size(option: Str, low: Int, edit unread: List<Text>, edit faults: List<Fault>) -> u16? {
  claim if (old unread).last() is some(word) and has_digit(word) {
    result == size_in(word, low) and unread + [word] == old unread
  } else {
    result is none and unread == old unread
  }

  if unread.last() is some(word) and is_too_large(word) {
    _ = unread.pop()
    faults.push(:capped_number(option, max_number))
    return max_number
  }

  read_number(option, low, edit unread, edit faults)
}

fn is_too_large(word: Str) -> Bool {
  signed = word.strip_suffix("px") else word
  digits = signed.strip_prefix("+") else signed
  digits.bytes.parse_size_clamped() is some(number) and number > max_number
}

fn read_number(option: Str, low: Int, edit unread: List<Text>, edit faults: List<Fault>) -> u16? {
  claim if (old unread).last() is some(word) and has_digit(word) {
    result == number_in(word, low) and unread + [word] == old unread
  } else {
    result is none and unread == old unread
  }

  if is_number_next(unread) and unread.pop() is some(word) {
    digits = word.strip_suffix("px") else word
    if digits.to_int() is some(number) and low <= number <= max_number { return u16.of(number) }
  }

  faults.push(:bad_number(option, low, max_number))
  none
}
