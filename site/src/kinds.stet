// The words that a line of an outline can begin with, and what each one does unless it's told
// otherwise. `least` is its minimum width, and one that doesn't stretch is as wide as its label.
// `trim` is the width that its borders and ornaments take beside that label, as in sketch.css.
pub table Kind | holds: Bool | stretches: Bool | least: u8 | trim: u8 | pad: u8 {
  row          | true        | true            | 0         | 0        | 0
  column       | true        | true            | 0         | 0        | 0
  grid         | true        | true            | 0         | 0        | 0
  card         | true        | true            | 0         | 0        | 16
  list         | true        | true            | 0         | 0        | 0
  heading      | false       | true            | 0         | 0        | 0
  text         | false       | true            | 0         | 0        | 0
  link         | false       | false           | 0         | 0        | 0
  tag          | false       | false           | 0         | 20       | 0
  button       | false       | false           | 0         | 36       | 0
  field        | false       | true            | 120       | 28       | 0
  select       | false       | true            | 120       | 52       | 0
  checkbox     | false       | true            | 0         | 30       | 0
  switch       | false       | true            | 0         | 50       | 0
  image        | false       | true            | 48        | 0        | 0
  avatar       | false       | false           | 40        | 0        | 0
  icon         | false       | false           | 24        | 0        | 0
  divider      | false       | true            | 0         | 0        | 0
  space        | false       | true            | 0         | 0        | 0
}

// Without some label, these would be invisible or unrecognizable.
pub table default_label(kind: Kind) -> Str {
  :heading => "Heading"
  :link    => "Link"
  :tag     => "Tag"
  :button  => "Button"
  else     => ""
}
