// Splits one line of an outline into words, quoted labels and arrows.
import scan

pub type Token = word(Text) | label(Text) | unclosed_label(Text) | arrow

pub fn Token.text(self) -> Text {
  match self {
    :word(text) | :label(text) | :unclosed_label(text) => text
    :arrow => "->"
  }
}

// Text that's pasted from a document or a chat may have spaces that don't break.
pub fn is_blank(c: Char) -> Bool { c.is_space() or c == '\u{a0}' }

// Phones and word processors turn straight quotes into curly ones.
fn is_quote(c: Char) -> Bool { c is '"' | '“' | '”' }

pub fn split_line(line: Str) -> List<Token> {
  var input = scan.new(line), tokens = List<Token>()
  loop {
    _ = input.eat_chars_while(is_blank)
    if input.is_at_end() or input.eat("//") { return tokens }
    tokens.push(next_token(edit input))
  }
}

fn next_token(edit input: scan.Scanner) -> Token {
  if input.eat("->") or input.eat("→") { return :arrow }
  if not eat_quote(edit input) { return :word(eat_word(edit input)) }

  label: Text = input.eat_chars_while(c => not is_quote(c))
  if eat_quote(edit input) { :label(label) } else { :unclosed_label(label) }
}

// A word ends at a blank, a quote, an arrow or a comment, but may have hyphens and slashes.
fn eat_word(edit input: scan.Scanner) -> Text {
  start = input.offset()
  loop {
    _ = input.eat_chars_while(
      c => not is_blank(c) and not is_quote(c) and c is not ('-' | '/' | '→')
    )
    var ahead = copy input
    if ahead.eat("->") or ahead.eat("//") { break }
    if not input.eat("-") and not input.eat("/") { break }
  }

  input.text_since(start)
}

fn eat_quote(edit input: scan.Scanner) -> Bool {
  input.eat(`"`) or input.eat("“") or input.eat("”")
}

// The name of a screen or a piece may have several words, and may be quoted.
pub fn name_of(tokens: [Token]) -> Text { tokens.map(token => token.text()).join(" ") }

expect split_line(`  button "Go on"->Sign in`)
  == [:word("button"), :label("Go on"), :arrow, :word("Sign"), :word("in")]

expect split_line(`“a -> b // c” → // note`) == [:label("a -> b // c"), :arrow]
expect split_line(`"" "half`) == [:label(""), :unclosed_label("half")]
expect split_line(" \t\u{a0}") == []
