import ./helpers { with_lines }
import ./jumbles { Pick, anything }
import ./overflow { lines_blamed_at, spills }
import ./ranges { Range, overflow_ranges }
import ./row_sums { sums_in }
import ./scale { Width }

test "only screens are drawn, and only the first of each name" {
  found = read_design("piece A\nscreen A\n  text\nscreen B\nscreen A")
  expect found.screens.map(screen => "{screen.name} {screen.line}") == ["A 2", "B 4"]
}

test "problems of every sort are gathered" {
  found = read_design("screen A\n  nonsense\n  button -> B\n  list 4000")
  expect found.problems.map(problem => problem.line).sorted() == [1, 2, 3]
}

test "a screen that's cut short says what the limits are" {
  expect with_lines(read_design("screen A\nscreen B\n  list 1500").problems)
    == ["2: This screen is cut short. It can have 1,500 parts, nested 40 deep."]
}

test "a link on a screen's or a piece's own line is reported" {
  found = read_design("screen Splash -> Gone\n  text\npiece Card \{title} -> Gone\n  card")
  expect with_lines(found.problems) == [
    "1: “screen” can't have a link. Put it on a part, or put the whole name in quotes.",
    "3: “piece” can't have a link. Put it on a part, or put the whole name in quotes.",
  ]
}

test "an arrow needs no space before it" {
  found = read_design("screen A\n  card->Gone\n  button primary→A\nscreen Splash->Gone")
  expect found.problems == [
    Problem { line: 4, fault: :link_on_header("screen") },
    Problem { line: 2, fault: :missing_screen("Gone") },
  ]
}

test "an arrow in a quoted name isn't a link" {
  expect read_design("screen \"Cart → Pay\"\n  button -> \"Cart → Pay\"").problems == []
}

test "a comment needs no space before it" {
  found = read_design("""
    screen Home// start here
      button "Go" -> In/out// later
      field min 300// wide
      text "a//b"
    screen In/out
      button "Back" -> Home
    """)
  expect found.problems == []
  expect found.screens.map(screen => screen.name) == ["Home", "In/out"]
  expect found.screens.filter_map(it => it.root.children[0].sketch.link) == ["In/out", "Home"]

  home = found.screens[0].root
  expect home.children[2].sketch.label == "a//b"
  expect overflow_ranges(home) == [Range { top: 331 }] and lines_blamed_at(home, 331) == [3]
}

test "a name may hold an option's words, or two slashes if it's quoted" {
  found = read_design("screen Home min 400\n  link -> \"a//b\"// note\nscreen \"a//b\"")
  expect found.problems == []
  expect found.screens.map(screen => screen.name) == ["Home min 400", "a//b"]
}

// The proofs don't rule out a panic, and the editor looks up each of these lines in the text.
test "any jumble of lines is laid out, and every remark is about one of them" (
  picks: List<Pick>,
  width: Width,
) {
  text = "screen A\n{anything.body(picks)}"
  found = read_design(text)
  var remarks = found.problems.map(it => (it.line, it.fault.message()))
  for screen in found.screens {
    root = lay_out(screen.root, width)
    remarks.append(spills(root).map(it => (it.sketch.line, it.message())))
    remarks.append(sums_in(root).map(it => (it.line, it.text)))
  }

  for (line, _) in remarks { expect not text.lines()[line - 1].is_blank() }
}
