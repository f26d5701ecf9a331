import test_tabs { css }
import ./helpers { open_with }

fn depths(text: Str) -> List<(Int, Int)> {
  read_outline(text).definitions[0].body.map(line => (line.number, line.depth))
}

test "an outline is split into screens and pieces" {
  found = read_outline("screen Sign in\n  text\n\n// A note\npiece Top bar \{title} \{user}\n  row")
  expect found.problems == []
  expect found.definitions.map(it => "{it.line} {it.role.name} {it.name} {it.body.size}")
    == ["1 screen Sign in 1", "5 piece Top bar 1"]
  expect found.definitions[1].blanks == [`{title}`, `{user}`]
}

test "a line belongs to the nearest one above that's indented less" {
  expect depths("screen A\n  row\n      card\n       text\n\n    text\n  text")
    == [(2, 0), (3, 1), (4, 2), (6, 1), (7, 0)]
}

type Indent = Int where 0 <= it <= 6
data Indented { indent: Indent, is_card: Bool }

// Walks up from parent to parent, and counts the cards on the way.
fn cards_around(lines: [Indented], at: Int) -> Int {
  parent = lines[..at].find_last_where(line => line.indent < lines[at].indent) else return 0
  cards_around(lines, parent) + Int(lines[parent].is_card)
}

test "however ragged the indents, a line is inside just the cards above it" (
  lines: List<Indented>,
) {
  typed = lines.map(line => "{" ".repeat(line.indent)}{if line.is_card { "card" } else { "text" }}")
  expect depths("screen A\n{typed.join("\n")}")
    == List.filled_by(lines.size, at => (at + 2, cards_around(lines, at)))
}

test "tabs and Windows line endings are understood" {
  text = "screen A\r\n\trow\r\n\t\ttext\r\n  text\r\n"
  expect read_outline(text).problems == []
  expect depths(text) == [(2, 0), (3, 1), (4, 0)]
}

test "a line under a control is reported, and drawn beside it" {
  text = "screen A\n  button\n    text"
  expect read_outline(text).problems
    == [Problem { line: 3, fault: :misplaced("lines indented under it", "button") }]
  expect depths(text) == [(2, 0), (3, 0)]
}

test "a line before any screen is reported, and so is a screen with no name" {
  expect read_outline("row\nscreen").problems == [
    Problem { line: 1, fault: :outside_any_screen },
    Problem { line: 2, fault: :nameless("screen") },
  ]
}

test "only a piece can have blanks" {
  expect read_outline(`screen A {title}`).problems
    == [Problem { line: 1, fault: :misplaced("blanks", "screen") }]
}

test "any text can be read, and its problems are on its own lines" (text: Text) {
  whole = "screen A\n{text}"
  expect read_outline(whole).problems.all(problem => 2 <= problem.line <= whole.lines().size)
}

// How far right the editor draws a line with each of these indents.
fn drawn_indents(indents: [Text]) -> List<F64> {
  tab = open_with("screen A\n{indents.map(indent => "{indent}card pad 777").join("\n")}")
  tab.bounding_boxes(css(".sheet span:not(:has(*))", text: "777")).map(box => box.x)
}

test "a tab is drawn as far in as the two spaces that it's read as" with test_tabs {
  drawn = drawn_indents(["  ", "\t"])
  expect (drawn[1] - drawn[0]).abs() < 1.0
}

test "with any spaces and tabs, a line is inside another just if it looks it" with test_tabs {
  blanks = ["", " ", "\t"]
  indents = blanks.flat_map(a => blanks.flat_map(b => blanks.map(c => "{a}{b}{c}")))
  drawn = drawn_indents(indents)
  for i, above in indents {
    for j, below in indents {
      looks_inside = drawn[j] > drawn[i] + 1.0
      expect depths("screen A\n{above}card\n{below}card")[1] == (3, Int(looks_inside))
    }
  }
}
