test "only screens are drawn, and only the first of each name" {
  found = read_design("piece A\nscreen A\n  text\nscreen B\nscreen A")
  expect found.screens.map(screen => "{screen.name} {screen.line}") == ["A 2", "B 4"]
}

test "problems of every sort are gathered" {
  found = read_design("screen A\n  nonsense\n  button -> B\n  list 4000")
  expect found.problems.map(problem => problem.line).sorted() == [1, 2, 3]
}

test "a screen that's cut short says what the limits are" {
  expect read_design("screen A\nscreen B\n  list 1500").problems
      .map(it => "{it.line}: {it.fault.message()}")
    == ["2: This screen is cut short. It can have 1,500 parts, nested 40 deep."]
}

test "a link on a screen's or a piece's own line is reported" {
  found = read_design("screen Splash -> Gone\n  text\npiece Card \{title} -> Gone\n  card")
  expect found.problems.map(it => "{it.line}: {it.fault.message()}") == [
    "1: “screen” can't have a link. Put it on a part, or put the whole name in quotes.",
    "3: “piece” can't have a link. Put it on a part, or put the whole name in quotes.",
  ]
}

test "an arrow in a quoted name isn't a link" {
  expect read_design("screen \"Cart → Pay\"\n  button -> \"Cart → Pay\"").problems == []
}
