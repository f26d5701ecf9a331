import ./helpers { with_lines }
import ./outline { read_outline }

fn checked(text: Str) -> List<Text> { with_lines(check_references(read_outline(text).definitions)) }

test "a link may lead to a screen above it, below it, or to its own" {
  expect checked("screen A\n  button -> B\nscreen B\n  card -> A\n    link -> B") == []
}

test "a link to a missing screen is reported, even from a piece that's never used" {
  expect checked("screen A\n  button -> a\npiece P\n  link -> P")
    == ["2: There's no screen called “a”.", "4: There's no screen called “P”."]
}

test "a piece that uses itself is reported" {
  expect checked("piece P\n  row\n    card\n      use P") == ["1: “P” contains itself: P → P."]
}

test "every piece in a loop is reported, but not one that only leads into it" {
  expect checked("piece In\n  use A\npiece A\n  use B\npiece B\n  use A")
    == ["3: “A” contains itself: A → B → A.", "5: “B” contains itself: B → A → B."]
}

test "a screen may share its name with a piece that it uses" {
  expect checked("screen Menu\n  use Menu\n  use Menu\npiece Menu\n  text") == []
}

test "a piece has to exist, and to be given a label for each blank" {
  expect checked("screen A\n  use A\n  use P \"x\"\npiece P \{a} \{b}")
    == ["2: There's no piece called “A”.", "3: “P” takes 2 labels, but is given 1."]
}

test "a name can only be defined once" {
  expect checked("screen A\nscreen B\nscreen A") == ["3: “A” is already defined on line 1."]
}
