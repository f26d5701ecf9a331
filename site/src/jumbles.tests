// Draws outlines at random. A test takes some Picks as its parameter, and has the Vocabulary that
// suits it turn them into lines.

pub data Pick { step: u8, opening: u8, options: [u16; 2] }

// A line has one of the openings, and then one option from each list.
pub data Vocabulary { openings: List<Text>, options: [List<Text>; 2] }

pub data JumbledLine { indent: Int, opening: Text, options: List<Text> }

// How much further in a line may be than the one above.
const steps: List<Int> = [1, 0, -1, 2, -2, 3, -3]

pub fn Vocabulary.lines(self, picks: [Pick]) -> List<JumbledLine> {
  var lines = List<JumbledLine>()
  for pick in picks {
    lines.push(JumbledLine {
      indent: max(0, (lines.last()?.indent else 0) + one_of(steps, pick.step)),
      opening: one_of(@openings, pick.opening),
      options: [one_of(@options[0], pick.options[0]), one_of(@options[1], pick.options[1])],
    })
  }

  lines
}

// The lines as they'd be typed under a screen's own.
pub fn Vocabulary.body(self, picks: [Pick]) -> Text {
  @lines(picks).map(it => "{" ".repeat(it.indent)}{it.opening} {it.options.join(" ")}").join("\n")
}

fn one_of<T: Copy>(choices: [T], pick: Int) -> T { choices[pick % choices.size] }

// Parts with all sorts of sizes, which show at every width. One in four has a max.
pub const sized_parts = Vocabulary {
  openings: ["row", "row nostack", "card", "list 2", "grid 2", "image", `button "Go"`],
  options: [
    List.filled_by(
      256,
      n => one_of<Text>(["", "", "min {n}", "grow {n % 3 + 1}", "width {n + 150}"], n),
    ),
    List.filled_by(1024, n => if n % 4 == 3 { "max {n / 4 + 100}" } else { "" }),
  ],
}

// Parts that come and go. With so few breakpoints, the ends of the ranges often meet.
pub const parts_with_breakpoints = Vocabulary {
  openings: holders + [
    "field", "icon", "image min 167", "image min 168", "image min 267", "image width 300",
    "image max 150",
  ],
  options: [
    ["from 200", "from 300", "from 301", "from 400", "", "", "", "", ""],
    ["under 200", "under 300", "under 301", "under 400", "", "", "", "", ""],
  ],
}

// Those of its openings that can have parts inside them.
pub const holders: List<Text> = [
  "row", "row nostack", "card", "column width 130", "grid 2", "grid across 3", "row max 200",
]

// Screens, pieces, extreme numbers and mistakes.
pub const anything = Vocabulary {
  openings: [
    "screen A",
    "screen B",
    "piece A",
    `piece B {x}`,
    "use A",
    "use B",
    "row",
    "row nostack",
    "card",
    "list 3",
    "grid 3",
    "button",
    "text",
    "image",
    "->",
    "",
  ],
  options: [any_detail, any_detail],
}

const any_detail: List<Text> = [
  "", "", `"{x} {"`, `"`, "min 0", "min 4000", "max 1", "max 300", "width 1", "width 300",
  "grow 4000", "pad 4000", "gap 0", "from 700", "under 700", "across 4000", "min", "-> A", "-> C",
  "->", "//",
]
