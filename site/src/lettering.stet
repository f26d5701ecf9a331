// Measures text without a browser, so that an outline has the same widths on every machine.
// sketch.css draws with Arial, Helvetica or Liberation Sans, whose letters are all this wide.
import unicode

pub table Face | pixels: Int | is_bold: Bool {
  body         | 16          | false
  strong       | 16          | true
  small        | 13          | true
  heading      | 24          | true
}

// These are in hundredths of the font's size, rounded up, for each character from ' ' to '~'.
const regular_widths: List<u8> = [
  28, 28, 36, 56, 56, 89, 67, 20, 34, 34, 39, 59, 28, 34, 28, 28, 56, 56, 56, 56, 56, 56, 56, 56,
  56, 56, 28, 28, 59, 59, 59, 56, 102, 67, 67, 73, 73, 67, 62, 78, 73, 28, 50, 67, 56, 84, 73, 78,
  67, 78, 73, 67, 62, 73, 67, 95, 67, 67, 62, 28, 28, 28, 47, 56, 34, 56, 56, 50, 56, 56, 28, 56,
  56, 23, 23, 50, 23, 84, 56, 56, 56, 56, 34, 50, 28, 56, 50, 73, 50, 50, 50, 34, 26, 34, 59,
]

const bold_widths: List<u8> = [
  28, 34, 48, 56, 56, 89, 73, 24, 34, 34, 39, 59, 28, 34, 28, 28, 56, 56, 56, 56, 56, 56, 56, 56,
  56, 56, 34, 34, 59, 59, 59, 62, 98, 73, 73, 73, 73, 67, 62, 78, 73, 28, 56, 73, 62, 84, 73, 78,
  67, 78, 73, 67, 62, 73, 67, 95, 67, 67, 62, 34, 28, 34, 59, 56, 34, 56, 62, 56, 62, 56, 34, 62,
  62, 28, 28, 56, 28, 89, 62, 62, 62, 62, 39, 56, 34, 62, 56, 78, 56, 56, 50, 39, 28, 39, 59,
]

// The everyday characters that are wider than the usual guess, by the width that's enough for them.
const within_85 = Set.of("¼½¾ÒÓÔÕÖØĜĞĠĢĲŌŎŐŵẁẃẅỌỎỐỒỔỖỘΌΏΘΜΟΦΨΩπψωώМОшщ".chars.list())
const within_100 = Set.of("ÆæŒœŴẀẂẄƠƯỚỜỞỠỢỨỪỬỮỰΈΉΎЂЋЖФЪЫфыюљњ—―…‰™".chars.list())
const within_115 = Set.of("ЉЊШЩЮ№".chars.list())

// The usual guesses. Everyday letters come before Unicode's arrows. From there on are symbols,
// emoji and East Asian scripts, which may come from any font, so each is given an emoji's width.
const first_arrow = '\u{2190}'
const emoji_width = 125
const letter_width = 75

// This is the one emoji that sketch.tests finds to be wider than the rest, at just over 144.
const keyboard = '⌨'
const keyboard_width = 145

// Chinese, Japanese, Korean and emoji are wide, and a line may break between any two of them. It
// may break between half-width kana, and between flags, too.
fn stands_alone(c: Char) -> Bool {
  unicode.char_width(c) == 2 or c is '\u{ff66}'..='\u{ff9d}' | '\u{1f1e6}'..='\u{1f1ff}'
}

// The browser doesn't break between all of those unless it's told to, as with ⭐⭐.
pub fn may_break_anywhere(text: Str) -> Bool { text.chars.any(stands_alone) }

fn is_skin_tone(c: Char) -> Bool { c is '\u{1f3fb}'..='\u{1f3ff}' }

// Outside ASCII, this is a guess. It's wide enough for all that sketch.tests lists.
fn Face.hundredths(self, c: Char) -> Int {
  if c is ' '..='~' {
    at = Int(c) - Int(' ')
    return if @is_bold { bold_widths[at] } else { regular_widths[at] }
  }

  if within_85.has(c) { return 85 }
  if within_100.has(c) { return 100 }
  if within_115.has(c) { return 115 }
  if c == keyboard { return keyboard_width }
  if c >= first_arrow { emoji_width } else { letter_width }
}

fn Face.to_pixels(self, hundredths: Int) -> Int { (hundredths * @pixels).ceil_div(100) }

pub fn Face.line_width(self, text: Str) -> Int {
  var total = 0
  for c in text.chars { total += @hundredths(c) }
  @to_pixels(total)
}

// The narrowest that the text can be wrapped to.
pub fn Face.longest_word(self, text: Str) -> Int {
  var longest = 0, word = 0, last = ' '
  for c in text.chars {
    // Skin tones are drawn side by side, but no line ever breaks between them.
    is_joined = is_skin_tone(last) and is_skin_tone(c)
    if c == ' ' or (stands_alone(c) and not is_joined) { word = 0 }
    if c != ' ' { word += @hundredths(c) }
    longest = max(longest, word)
    last = c
  }

  @to_pixels(longest)
}

// "Go" is 78 + 56 hundredths of 16 pixels, or 78 + 62 in bold.
expect Face.body.line_width("Go") == 22 and Face.strong.line_width("Go") == 23
expect Face.body.longest_word("iiiii Go a") == 22
expect Face.body.longest_word("山登り") == 20 and Face.body.longest_word("ﾔﾏ😀😀") == 20
expect Face.heading.line_width("") == 0
