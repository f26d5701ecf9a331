// Ways to type a token, and to leave room between two. Labels hold what means something outside.
table Typed   | text: Str           | token: Token {
  option      | "min"               | :word("min")
  number      | "120px"             | :word("120px")
  name        | "Café-2/b"          | :word("Café-2/b")
  arrow       | "->"                | :arrow
  real_arrow  | "→"                 | :arrow
  label       | `"min 5 -> A // b"` | :label("min 5 -> A // b")
  curly_label | "“ 山 ”"            | :label(" 山 ")
  empty_label | `""`                | :label("")
}

table Room | text: Str {
  space    | " "
  spaces   | "   "
  tab      | "\t"
  no_break | "\u{a0}"
}

test "a line splits into the tokens that were typed" (typed: List<(Room, Typed)>, has_note: Bool) {
  line = typed.map(((room, it)) => "{room.text}{it.text}").join("")
  note = if has_note { ` // width 9 "a" -> B` } else { "" }
  expect split_line("{line}{note}") == typed.map(((_, it)) => it.token)
}

test "only two words need any room between them" (typed: List<Typed>) {
  var line = ""
  for at, it in typed {
    if at > 0 and typed[at - 1].token is :word(_) and it.token is :word(_) { line.push(' ') }
    line.add(it.text)
  }

  expect split_line(line) == typed.map(it => it.token)
}

test "a comment changes nothing on its line, whatever it touches and whatever it says" (
  typed: List<(Room, Typed)>,
  note: Text,
) {
  line = typed.map(((room, it)) => "{room.text}{it.text}").join("")
  expect split_line("{line}//{note}") == typed.map(((_, it)) => it.token)
}
