import ./helpers { expect_first_overflow_on_line_2, first_part, screen_of, widths }
import ./jumbles { Pick, sized_parts }
import ./ranges { Range, overflow_ranges }

fn blamed(body: Str, width: Pixels) -> List<Text> {
  worst_by_line(spills(lay_out(screen_of(body), width)))
    .map(it => "{it.sketch.line}: {it.message()}")
}

test "a row stacks before anything in it overflows" {
  body = "row\n  image min 200\n  card\n    image min 250"

  // The screen and the card each have 16 pixels of padding on both sides.
  expect overflow_ranges(screen_of(body)) == [Range { top: 250 + 64 - 1 }]
  expect blamed(body, 314) == []
  expect blamed(body, 313) == ["5: This image needs 250 px, and has 249."]
}

test "a row that can't stack is to blame, and not its children" {
  expect blamed("row nostack\n  image width 100\n  image min 100", 243)
    == ["2: This row can't stack. It needs 212 px, and has 211."]
}

test "a fixed part that's too small overflows at every width" {
  body = "column width 100\n  image min 150"
  expect overflow_ranges(screen_of(body)) == [Range { bottom: 0, top: none }]
  expect blamed(body, 2000) == ["2: This column is fixed at 100 px, but what's in it needs 150."]
}

test "each line is blamed once, for its worst spill, and the worst line comes first" {
  expect blamed("image min 170\nuse P\ncard\n  use P\npiece P\n  image min 200", 200) == [
    "7: This image needs 200 px, and has 136. It's used from line 5.",
    "2: This image needs 170 px, and has 168.",
  ]
}

test "a max that's too small squeezes nothing, and something is flagged at every width" {
  (body, width, blame) = each(
    ("field max 100", 120, "2: This field needs 120 px, but its max is 100."),
    ("button grow max 50", 89, "2: This button needs 89 px, but its max is 50."),
    ("card max 10", 32, "2: This card needs 32 px, but its max is 10."),
    ("card max 100\n field", 100, "3: This field needs 120 px, and has 68."),
    (
      "row nostack max 200\n field\n field",
      252,
      "2: This row can't stack. It needs 252 px, and has 200.",
    ),
  )

  expect first_part(body, 1100).width == width and blamed(body, 1100) == [blame]
  expect overflow_ranges(screen_of(body)) == [Range { bottom: 0, top: none }]

  in_row = first_part("row\n  {body.replace("\n", "\n  ")}\n  space", 1100)
  expect widths(in_row) == [width, 1056 - width]
}

test "a max that's just large enough isn't flagged" {
  expect_first_overflow_on_line_2("field max 120", 151)
  expect_first_overflow_on_line_2("field min 80 max 80", 111)
  expect overflow_ranges(screen_of("card max 152\n field")) == [Range { top: 183 }]
}

// How much of the width each takes from what's in it.
table Holder | line: Str      | padding: Int {
  row        | "row"          | 0
  column     | "column pad 8" | 16
  card       | "card"         | 32
  grid       | "grid 2"       | 0
  list       | "list 2"       | 0
}

// Minimums go up in steps of 16 px, as the paddings do, so that lines often tie.
type Steps = Int where 1 <= it <= 3
data Nested { holders: [Holder; 2], steps: Steps }

test "the first overflow is blamed on just the images that need most" (images: [Nested; 4]) {
  body = images.map(
    image => "{image.holders[0].line}\n {image.holders[1].line}\n  image min {image.steps * 16}\n  space"
  )
  needs = images.map(image => 32 + image.holders.sum(it => it.padding) + image.steps * 16)
  most_needed = needs.max() else panic("there are four")
  var expected = List<Int>()
  for at, need in needs {
    if need == most_needed { expected.push(4 * at + 4) }
  }

  root = screen_of(body.join("\n"))
  expect overflow_ranges(root) == [Range { top: most_needed - 1 }]
  expect lines_blamed_at(root, most_needed - 1) == expected
}

test "generated outlines overflow at the widths that are said" (picks: [Pick; 8]) {
  root = screen_of(sized_parts.body(picks))
  [Range { bottom: 0, top }] = overflow_ranges(root) else panic("there's one, from 0")
  for width in 0..600 by 7 {
    expect lay_out(root, width).has_overflow == not (top is some(limit) and width > limit)
  }
}
