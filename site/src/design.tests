test "only screens are drawn, and only the first of each name" {
  found = read_design("piece A\nscreen A\n  text\nscreen B\nscreen A")
  expect found.screens.map(screen => "{screen.name} {screen.line}") == ["A 2", "B 4"]
}

test "problems of every sort are gathered" {
  found = read_design("screen A\n  nonsense\n  button -> B\n  list 4000")
  expect found.problems.map(problem => problem.line).sorted() == [1, 2, 3]
}

test "a screen that's cut short says what the limits are" {
  expect read_design("screen A\nscreen B\n  list 1500").problems
      .map(it => "{it.line}: {it.fault.message()}")
    == ["2: This screen is cut short. It can have 1,500 parts, nested 40 deep."]
}
