import ./breakpoints { lay_out }
import ./helpers { first_part, navigation_bar, reports, root_of, screen_of, widths }
import ./overflow { lines_blamed_at }
import ./parts { Flow }
import ./ranges { Range, overflow_ranges }

// The first tests build their trees by hand, with no screen around them and nothing to hide.
fn part(sizing: Sizing, children: [Part] = []) -> Part {
  Part(Sketch { kind: :column, line: 1 }, sizing, children)
}

fn fixed(width: Pixels) -> Part { part(Sizing { min: width, weight: 0 }) }
fn stretchy(least: Pixels) -> Part { part(Sizing { min: least }) }

fn row(flow: Flow, children: [Part]) -> Part {
  part(Sizing { flow, gap: 10, pad: 5 }, children: children)
}

test "a row shares what its gaps and padding leave" {
  placed = place(row(:across_if_it_fits, [fixed(100), stretchy(50), stretchy(50)]), 431)
  expect placed.is_across and widths(placed) == [100, 150, 151]
}

test "a row stacks when it's one pixel short" {
  pair = row(:across_if_it_fits, [fixed(100), stretchy(50)])
  expect widths(place(pair, 170)) == [100, 50] and not place(pair, 170).is_stacked()
  expect widths(place(pair, 169)) == [100, 159] and place(pair, 169).is_stacked()
  expect not place(pair, 169).has_overflow
}

test "a row that may not stack keeps its width, and is flagged" {
  placed = place(row(:always_across, [fixed(100), stretchy(50)]), 169)
  expect placed.width == 170 and placed.is_flagged() and widths(placed) == [100, 50]
}

test "only the child that's too wide sticks out of a column" {
  placed = place(row(:down, [stretchy(300), stretchy(50)]), 200)
  expect widths(placed) == [300, 190]
  expect placed.children.map(child => child.is_flagged()) == [true, false]
  expect placed.has_overflow and not placed.is_flagged()
}

test "a fixed part that's too small for its label is flagged, and doesn't overlap the next" {
  cramped = part(Sizing { min: 40, weight: 0, label_width: 90 })
  placed = place(row(:across_if_it_fits, [cramped, stretchy(0)]), 500)
  expect widths(placed) == [90, 390] and placed.children[0].room == 40
}

test "a fixed column that's too small for its contents still adds up with its neighbor" {
  cramped = part(Sizing { min: 40, weight: 0 }, children: [stretchy(90)])
  placed = place(row(:across_if_it_fits, [cramped, stretchy(0)]), 500)
  expect widths(placed) == [90, 390] and placed.children[0].is_flagged()
}

test "an empty row has no gaps" { expect place(row(:always_across, []), 0).width == 10 }

// The widths in each row, from the top: "1 2" if they're side by side, and "1 / 2" if stacked.
fn rows_in(placed: Placed) -> List<Text> {
  inner = placed.children.flat_map(child => rows_in(child))
  if not placed.sizing.flow.is_row() { return inner }
  [widths(placed).map(width => "{width}").join(if placed.is_across { " " } else { " / " })] + inner
}

fn rows_at(root: Part, width: Pixels) -> List<Text> { rows_in(lay_out(root, width)) }

const links_across = "32 56 61 78 33"

test "a row in a row is held at its unstacked width, until its share is more than that" {
  bar = root_of(navigation_bar)
  expect rows_at(bar, 1100) == ["216 308 432 24 40", links_across]
  expect rows_at(bar, 768) == ["110 308 206 24 40", links_across]
  expect rows_at(bar, 682) == ["110 308 120 24 40", links_across]
  expect rows_at(bar, 1600) == ["364 364 728 24 40", links_across]
}

test "without room for every unstacked width, a row shares by grow, or stacks" {
  bar = root_of(navigation_bar)
  expect rows_at(bar, 681) == ["134 134 269 24 40", links_across.replace(" ", " / ")]
  expect rows_at(bar, 375) == ["343 / 343 / 343 / 24 / 40", links_across]
  expect overflow_ranges(bar) == [Range { top: 151 }]
}

fn image_and_fields(outer: Str = "row", holder: Str = "card") -> Part {
  root_of("""
    screen A
      {outer}
        image grow 3
        {holder}
          row
            field min 200
            field min 200
    """)
}

test "an unstacked width reaches through a card, a column or a list" {
  root = image_and_fields(holder: each("card", "column pad 16", "list pad 16"))
  expect rows_at(root, 1100) == ["612 444", "200 200"]
  expect rows_at(root, 536) == ["48 444", "200 200"]
  expect rows_at(root, 535) == ["259 232", "200 / 200"]
}

test "an unstacked width reaches through a piece, and is that of its widest row" {
  root = root_of("""
    screen A
      row
        image grow 3
        column
          use Form
    piece Form
      row
        field min 250
        avatar
      row
        field min 200
        field min 200
    """)
  expect rows_at(root, 1100) == ["644 412", "360 40", "200 200"]
}

test "a fixed part keeps its width, though a row in it has to stack" {
  root = image_and_fields(holder: "card width 300")
  expect rows_at(root, 1100) == ["756 300", "268 / 268"]
  expect not lay_out(root, 1100).has_overflow
}

test "a fixed row gives its children their unstacked widths if it has room" {
  expect rows_at(image_and_fields(outer: "row width 504"), 1100) == ["48 444", "200 200"]
  expect rows_at(image_and_fields(outer: "row width 503"), 1100) == ["259 232", "200 / 200"]
}

test "a row that may not stack gives unstacked widths too, and overflows no sooner for it" {
  root = image_and_fields(outer: "row nostack")
  expect rows_at(root, 1100) == ["612 444", "200 200"]
  expect rows_at(root, 324) == ["48 232", "200 / 200"] and not lay_out(root, 324).has_overflow
  expect overflow_ranges(root) == [Range { top: 323 }] and lines_blamed_at(root, 323) == [2]
}

test "holding one row can bring another down to its unstacked width, and no odd pixel is lost" {
  wide = row(:across_if_it_fits, [fixed(140), fixed(140)])
  narrow = row(:across_if_it_fits, [fixed(60), fixed(60)])
  outer = row(:across_if_it_fits, [stretchy(0), narrow, stretchy(0), wide])

  // The children have 601 px. A quarter would do for `narrow`, until `wide` has taken 300.
  expect rows_at(outer, 641) == ["80 140 81 300", "60 60", "140 140"]
}

test "a grid has the most columns that fit, and a short last line keeps to them" {
  cards = "grid 6\n  card min 240"
  expect first_part(cards, 1100).columns == [258, 258, 258, 258]
  expect widths(first_part(cards, 1100)) == [258, 258, 258, 258, 258, 258]
  expect first_part(cards, 1028).columns == [240, 240, 240, 240]
  expect widths(first_part(cards, 1027)) == [324, 324, 323, 324, 324, 323]
  expect first_part(cards, 768).columns == [362, 362]
  expect first_part(cards, 375).columns == [343]
  expect first_part(cards, 2000).columns == [318, 318, 318, 318, 318, 318]

  root = screen_of(cards)
  expect overflow_ranges(root) == [Range { top: 271 }] and lines_blamed_at(root, 271) == [3]
}

test "a grid has no more columns than parts, unless it says how many go across" {
  expect widths(first_part("grid 2\n  image", 1100)) == [528, 528]
  expect widths(first_part("grid 2 across 4\n  image", 1100)) == [258, 258]
  expect first_part("grid 2 across 4\n  image", 1100).columns == [258, 258, 258, 258]
  expect first_part("grid 6 across 2\n  image", 1100).columns == [528, 528]
  expect first_part("grid across 4\n  image min 500", 1100).columns == [528, 528]
  expect first_part("grid", 1100).columns == [1068]
}

test "in a grid, a stretchy part fills its column whatever its grow, and a fixed one doesn't" {
  mixed = "grid pad 10 gap 20\n  field grow 5\n  image width 100\n  field"
  expect widths(first_part(mixed, 1100)) == [336, 100, 336]
  expect widths(first_part(mixed, 375)) == [152, 100, 152]
}

test "a grid gives up a column before a row in it stacks" {
  pairs = "grid 4\n  row\n    field\n    field"
  expect first_part(pairs, 1076).columns == [252, 252, 252, 252]
  expect first_part(pairs, 1075).columns.size == 3
  expect first_part(pairs, 548).columns == [252, 252] and first_part(pairs, 547).columns == [515]

  root = screen_of(pairs)
  for width in 283..1200 {
    grid = lay_out(root, width).children[0]
    expect grid.children.count(it => it.is_stacked()) == if width == 283 { 4 } else { 0 }
    expect not grid.is_stacked()
  }

  expect overflow_ranges(root) == [Range { top: 151 }]
}

test "a row holds a grid as it would a column with the same contents" {
  root = image_and_fields(holder: "grid 3 across 3 pad 16")
  expect rows_at(root, 1100)[..2] == ["612 444", "200 200"]
  expect rows_at(root, 535)[..2] == ["259 232", "200 / 200"]
}

test "a part stops stretching at its max, padding included, and overflows no sooner for it" {
  root = screen_of("card max 400\n  field\n  field")
  for (frame, width) in [(1100, 400), (432, 400), (431, 399), (375, 343)] {
    card = lay_out(root, frame).children[0]
    expect card.width == width and widths(card) == [width - 32, width - 32]
  }

  expect overflow_ranges(root) == [Range { top: 183 }] and lines_blamed_at(root, 183) == [3, 4]
}

test "in a row, what a max leaves goes to the other stretchy parts, by their grow" {
  root = screen_of("row\n  field max 240\n  field\n  field grow 2")
  expect rows_at(root, 1100) == ["240 268 536"]
  expect rows_at(root, 768) == ["178 178 356"]
  expect rows_at(root, 375) == ["240 / 343 / 343"]
}

test "one max can bring another part up to its own, or lift it off its minimum" {
  expect rows_at(screen_of("row\n field max 150\n field max 400\n field"), 1100) == ["150 400 494"]
  expect rows_at(screen_of("row\n image max 100\n image min 400\n image"), 1100) == ["100 472 472"]
}

test "spaces put a card with a max in the middle" {
  root = screen_of("row\n  space\n  card grow 9 max 400\n    field\n  space")
  expect rows_at(root, 1100) == ["322 400 322"] and rows_at(root, 375) == ["29 261 29"]
}

test "a width or a min holds a row wider than its parts at their max, and the rest is empty" {
  size = each("width 1068", "min 1068")
  root = screen_of("row {size}\n  field max 200\n  button\n  field max 300")
  expect rows_at(root, 1100) == ["200 89 300"] and widths(lay_out(root, 1100)) == [1068]
  expect not lay_out(root, 1100).has_overflow
}

test "a max doesn't narrow the column that it's in, but a grid's own gives it fewer" {
  images = first_part("grid 2\n  image max 300", 1100)
  expect images.columns == [528, 528] and widths(images) == [300, 300]
  expect first_part("grid 6 max 800\n  card min 240", 1100).columns == [259, 259, 258]
}

test "an unstacked width counts as no more than the max, in a grid and in a row" {
  grid = first_part("grid 4\n  row max 200\n    field\n    field", 1028)
  expect grid.columns == [240, 240, 240, 240] and widths(grid) == [200, 200, 200, 200]
  expect grid.children.all(it => it.is_stacked())
  expect first_part("grid 4\n  row\n    field\n    field", 1028).columns == [324, 324, 324]

  root = screen_of("row\n column max 200\n  row\n   field\n   field\n field")
  expect rows_at(root, 1100) == ["200 856", "200 / 200"]
}

test "a row holds a part at its max, if that's less than its unstacked width" {
  expect rows_at(image_and_fields(holder: "card max 300"), 1100) == ["756 300", "268 / 268"]
  expect rows_at(image_and_fields(holder: "card max 500"), 1100) == ["612 444", "200 200"]
}

test "a list's max is for the list, and a piece's parts have their own" {
  root = screen_of("list \"a\" max 300\n  use P\nuse P\npiece P\n  image max 500")
  expect widths(lay_out(root, 1100)) == [300, 500]
  expect widths(lay_out(root, 1100).children[0]) == [300, 300]
}

const two_fields = "\n field max 200\n field max 200"

test "a stretchy row stops where its children do, and overflows no sooner for it" {
  root = screen_of("row{two_fields}")
  expect [1100, 444, 443, 375].map(frame => first_part("row{two_fields}", frame).width)
    == [412, 412, 411, 343]
  expect rows_at(root, 1100) == ["200 200"] and rows_at(root, 375) == ["165 166"]
  expect overflow_ranges(root) == [Range { top: 151 }]
}

test "such a row keeps to a smaller max, a larger min or a width, with no report" {
  (options, width, fields) = each(
    ("min 300", 412, "200 200"),
    ("max 300", 300, "144 144"),
    ("max 600", 412, "200 200"),
    ("min 600", 600, "200 200"),
    ("min 600 max 800", 600, "200 200"),
    ("width 600", 600, "200 200"),
    ("nostack pad 5 gap 20", 430, "200 200"),
  )

  body = "row {options}{two_fields}"
  expect first_part(body, 1100).width == width and rows_at(screen_of(body), 1100) == [fields]
  expect reports(body) == []
}

test "the width that such a row stops at is its max for the row or the grid around it" {
  inner = "row\n  field max 200\n  field max 200"
  root = screen_of("row\n {inner}\n field")
  expect rows_at(root, 1100) == ["412 644", "200 200"]
  expect rows_at(root, 768) == ["362 362", "175 175"]

  expect rows_at(screen_of("row\n {inner}\n field max 150"), 1100) == ["412 150", "200 200"]
  expect first_part("row\n {inner}\n field max 150", 1100).width == 574
  expect widths(first_part("grid 2\n {inner}", 1100)) == [412, 412]
}

test "only shown children stop a row, each at its widest, and only if one of them is stretchy" {
  sometimes = "row\n field max 200\n field from 700"
  expect first_part(sometimes, 1100).width == 1068 and first_part(sometimes, 699).width == 200
  expect rows_at(screen_of(sometimes), 1100) == ["200 856"]
  expect first_part("row\n field max 200\n button", 1100).width == 301
  expect first_part("row\n button\n button", 1100).width == 1068

  cramped = "row\n field max 100\n field max 200"
  expect first_part(cramped, 1100).width == 332 and rows_at(screen_of(cramped), 1100) == ["120 200"]
  expect lines_blamed_at(screen_of(cramped), 1100) == [3]
}

test "a row that stops doesn't stop the card around it, and still stacks below its minimums" {
  body = "card pad 0\n row\n  field min 150 max 200\n  field min 150 max 200"
  (frame, card_width, row_width, fields) =
    each((1100, 1068, 412, "200 200"), (344, 312, 312, "150 150"), (343, 311, 311, "200 / 200"))

  card = first_part(body, frame)
  expect card.width == card_width and widths(card) == [row_width] and rows_in(card) == [fields]
  expect not lay_out(screen_of(body), frame).has_overflow
}
