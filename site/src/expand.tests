import ./outline { read_outline }

fn expanded(text: Str) -> Expansion {
  definitions = read_outline("screen Test\n{text}").definitions
  expand_screen(definitions, definitions[0])
}

fn show(part: Part) -> Text {
  label = if part.sketch.label.is_empty() { "" } else { " {part.sketch.label}" }
  link = if part.sketch.link is some(name) { " -> {name}" } else { "" }
  inside = if part.children.is_empty() { "" } else { " ({part.children.map(show).join(", ")})" }
  "{part.sketch.kind.name}{label}{link}{inside}"
}

fn shown(text: Str) -> List<Text> { expanded(text).root.children.map(show) }

test "lines nest by their depth" {
  expect shown("row\n  card\n    text\n  image\nbutton")
    == ["row (card (text), image)", "button Button"]
}

test "a part that would be unrecognizable without a label is given one" {
  expect shown("heading\nlink\ntag\nfield") == ["heading Heading", "link Link", "tag Tag", "field"]
}

test "a part has its line's height, and is stressed if that says primary" {
  found = expanded("card height 90\nbutton primary").root.children.map(part => part.sketch)
  expect found[0].height == 90 and not found[0].is_primary
  expect found[1].height is none and found[1].is_primary
}

test "a list repeats its labels and its lines" {
  expect shown("list 2 \"a\"\n  image") == ["list (text a, image, text a, image)"]
  expect shown(`list "a" "b"`) == ["list (text a, text b)"]
  expect shown("list") == ["list (text, text, text)"]
}

test "a grid repeats its lines, and has no labels or dummy text" {
  expect shown("grid 2 -> A\n  image\n  text") == ["grid -> A (image, text, image, text)"]
  expect shown("grid\n  image") == ["grid (image)"]
  expect shown(each("grid", "grid 3", `grid "a"`)) == ["grid"]
}

test "a piece's parts take the place of its use, and its outermost ones take the link" {
  expect shown("row\n  use P -> A\npiece P\n  card\n    text\n  button -> B")
    == ["row (card -> A (text), button Button -> B)"]
}

test "blanks are filled in, and can be handed on to another piece" {
  text = """
    use Outer "Ann" "Bo"
    piece Outer \{a} \{b}
      use Inner "\{b} and \{a}"
    piece Inner \{a}
      text "Hi \{a}, \{b} \{\{a}"
    """
  expect shown(text) == [`text Hi Bo and Ann, {b} {Bo and Ann`]
  sketch = expanded(text).root.children[0].sketch
  expect sketch.line == 6 and sketch.used_at == [2, 4]
}

test "a piece that's missing, or inside itself, gets a stand-in" {
  expect shown("use P") == ["text No piece “P”"]
  expect shown("use P\npiece P\n  card\n    use Q\npiece Q\n  use P")
    == ["card (text “P” contains itself)"]
}

test "a screen is cut short only when it has too many parts" {
  expect not expanded("list 1499").is_cut_short
  expect expanded("list 1500").is_cut_short
  expect expanded("list 4000\n list 4000\n  list 4000\n   use P\npiece P").is_cut_short
}

test "a screen that's cut short keeps its first 1,500 parts, where a use counts as one" {
  expect not expanded("text\nlist 749\n  use P\npiece P\n  icon").is_cut_short
  cut = expanded("text\nlist 750\n  use P\nbutton\npiece P\n  icon")
  expect cut.is_cut_short and cut.root.children.map(part => part.children.size) == [0, 749]
}

test "a use counts as a level, and what comes after the deep part is still drawn" {
  chain = List.filled_by(39, i => "piece P{i}\n  use P{i + 1}").join("\n")
  pieces = "{chain}\npiece P39\n  icon"
  expect shown("use P1\navatar\n{pieces}") == ["icon", "avatar"]
  expect not expanded("use P1\n{pieces}").is_cut_short
  expect shown("use P0\navatar\n{pieces}") == ["avatar"]
  expect expanded("use P0\n{pieces}").is_cut_short
}

test "deep nesting is cut short" {
  lines = List.filled_by(300, depth => "{" ".repeat(depth)}column")
  expect not expanded(lines[..40].join("\n")).is_cut_short
  expect expanded(lines.join("\n")).is_cut_short
}

test "a label that doubles in each piece stays small" {
  pieces = List.filled_by(30, i => "piece P{i} \{x}\n  use P{i + 1} \"\{x}\{x}\"").join("\n")
  root = expanded("use P0 \"ab\"\n{pieces}\npiece P30 \{x}\n  text \"\{x}\"").root
  expect root.children[0].sketch.label == "{"ab".repeat(1000)}…"
}

type Excess = Int where -1 <= it <= 1
type Few = Int where 1 <= it <= 6
data Block { repeats: Few, labels: Few, icons: Few }

test "however its parts add up, a screen is cut short just past 1,500" (
  blocks: [Block; 3],
  excess: Excess,
) {
  var lines = "", pieces = "", count = 0
  for at, block in blocks {
    lines.add("list {block.repeats}{` "a"`.repeat(block.labels)}\n use P{at}\n")
    pieces.add("piece P{at}\n{" icon\n".repeat(block.icons)}")
    count += 1 + block.repeats * (block.labels + 1 + block.icons)
  }

  expect expanded("list {1499 + excess - count}\n{lines}{pieces}").is_cut_short == (excess > 0)
}

type Level = row | grid | card | list | piece

test "however its levels add up, a screen is cut short just past 40" (
  levels: [Level; 40],
  excess: Excess,
) {
  var text = ""
  for depth, level in levels[..39 + excess] {
    line = if level == :piece { "use P{depth}\npiece P{depth}" } else { "{level.name}" }
    text.add("{line}\n{" ".repeat(depth + 1)}")
  }

  expect expanded("{text}icon").is_cut_short == (excess > 0)
}
