import ./helpers { screen_of }
import ./jumbles { Pick, parts_with_breakpoints }
import ./overflow { lines_blamed_at }

fn reported(body: Str) -> List<Text> {
  root = screen_of(body)
  reported_ranges(root).map(range => {
    lines = lines_blamed_at(root, range.blamed_width()).map(line => "{line}")
    "{range.text()}: {lines.join(" ")}"
  })
}

test "a screen can fit on the phone and the desktop, and overflow between them" {
  expect reported("image width 800 from 700\nfield min 300")
    == ["from 700 to 831 px: 2", "at 331 px and below: 3"]
}

test "ranges that touch are one, and those that are a pixel apart aren't" {
  expect reported("image width 800 from 332\nfield min 300") == ["at 831 px and below: 2"]
  expect reported("image width 800 from 333\nfield min 300")
    == ["from 333 to 831 px: 2", "at 331 px and below: 3"]
}

test "a range ends where its part is hidden" {
  expect reported("image width 800 under 700\nfield min 300") == ["at 699 px and below: 2"]
  expect reported("image width 800 from 700 under 701") == ["at 700 px: 2"]
  expect reported("image width 800 from 832") == []
}

test "a range with no top is blamed at its bottom" {
  expect reported("column width 100 from 700\n  field\nfield min 300")
    == ["at 700 px and up: 2", "at 331 px and below: 4"]
  expect reported("column width 100\n  field from 4000\nimage width 4000 from 900")
    == ["at 900 px and up: 4", "at 131 px and below: 2"]
}

test "what's inside a hidden part is never blamed" {
  expect reported("""
      row
        icon "menu" under 700
        column width 220 from 700
          text
        field
        field from 400 under 900
      """)
    == ["at 151 px and below: 6"]
}

test "a range that's narrower than any frame isn't reported" {
  expect reported("space") == [] and reported("space min 1") == ["at 32 px and below: 2"]
  expect reported("field from 32") == ["at 151 px and below: 2"]
  expect reported("field from 33") == ["from 33 to 151 px: 2"]
}

test "any screen's ranges are those that are found by trying each width" (picks: [Pick; 7]) {
  set_time_limit(120s)
  root = screen_of(parts_with_breakpoints.body(picks))
  ranges = overflow_ranges(root)
  for width in List.filled_by(450, i => i) + [1100, 9999] {
    holding = ranges.count(range => range.bottom <= width <= (range.top else width))
    expect holding == Int(lay_out(root, width).has_overflow)
  }

  for at in 1..ranges.size {
    expect ranges[at].top is some(top) and top + 1 < ranges[at - 1].bottom
  }
}
