test "only screens are drawn, and only the first of each name" {
  found = read_design("piece A\nscreen A\n  text\nscreen B\nscreen A")
  expect found.screens.map(screen => "{screen.name} {screen.line}") == ["A 2", "B 4"]
}

test "problems of every sort are gathered" {
  found = read_design("screen A\n  nonsense\n  button -> B\n  list 4000")
  expect found.problems.map(problem => problem.line).sorted() == [1, 2, 3]
}
