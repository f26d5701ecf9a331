import ./breakpoints { lay_out }
import ./helpers {
  expect_first_overflow_on_line_2, first_part, reports, screen_of, width_and_flag, widths,
}
import ./ranges { Range, overflow_ranges }

fn min_and_weight(kind: Kind, label: Str, settings: Settings) -> (Int, Int) {
  found = sizing_of(kind, label, settings)
  (found.min, found.weight)
}

test "a button is as wide as its label and trim, unless it's told to grow" {
  expect min_and_weight(:button, "Go", Settings {}) == (23 + 36, 0)
  expect min_and_weight(:button, "Go", Settings { min: 120 }) == (120, 0)
  expect min_and_weight(:button, "Go", Settings { min: 10, grow: 2 }) == (59, 2)
}

test "a stated minimum or width replaces a field's usual minimum" {
  expect min_and_weight(:field, "Go", Settings {}) == (120, 1)
  expect min_and_weight(:field, "Go", Settings { min: 60 }) == (60, 1)
  expect min_and_weight(:field, "Go", Settings { width: 70 }) == (70, 0)
}

test "text stays readable, and never breaks a word" {
  sentence = "Go ".repeat(20)
  expect min_and_weight(:text, "Go", Settings {}) == (22, 1)
  expect min_and_weight(:text, sentence, Settings {}) == (96, 1)
  expect min_and_weight(:text, sentence, Settings { min: 0 }) == (22, 1)
}

test "an icon's name takes no room" {
  expect min_and_weight(:icon, "settings", Settings {}) == (24, 0)
}

test "a minimum only widens a part that doesn't stretch, and a width makes it smaller" {
  body = """
    avatar min 0
    avatar min 20
    avatar min 60
    avatar width 20
    icon min 0
    """
  expect reports(body) == []
  expect widths(lay_out(screen_of(body), 1100)) == [40, 40, 60, 20, 24]
}

test "a stretchy part's minimum can be less than its usual one" {
  (line, first) = each(("field min 40", 71), ("avatar grow min 20", 51))
  expect overflow_ranges(screen_of(line)) == [Range { top: first }]
}

test "a min outranks a smaller max, and the part stretches no further" {
  line = each("field min 300 max 200", "field max 200 min 300")
  expect width_and_flag(first_part(line, 1100)) == (300, false)
    and width_and_flag(first_part(line, 300)) == (300, true)
  expect_first_overflow_on_line_2(line, 331)
}

test "a word is measured whole, though it has hyphens" {
  hyphenated = `text "a-very-long-word-that-a-browser-would-break-at-hyphens"`
  expect width_and_flag(first_part(hyphenated, 375)) == (410, true)
  expect_first_overflow_on_line_2(hyphenated, 441)

  spaced = hyphenated.replace("-", " ")
  expect width_and_flag(first_part(spaced, 375)) == (343, false)
  expect_first_overflow_on_line_2(spaced, 127)
}
