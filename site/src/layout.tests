import ./parts { Flow }

fn part(sizing: Sizing, children: [Part] = []) -> Part {
  Part(Sketch { kind: :column, line: 1 }, sizing, children)
}

fn fixed(width: Pixels) -> Part { part(Sizing { min: width, weight: 0 }) }
fn stretchy(least: Pixels) -> Part { part(Sizing { min: least }) }

fn row(flow: Flow, children: [Part]) -> Part {
  part(Sizing { flow, gap: 10, pad: 5 }, children: children)
}

fn widths(placed: Placed) -> List<Int> { placed.children.map(child => Int(child.width)) }

test "a row shares what its gaps and padding leave" {
  placed = place(row(:across_if_it_fits, [fixed(100), stretchy(50), stretchy(50)]), 431)
  expect placed.is_across and widths(placed) == [100, 150, 151]
}

test "a row stacks when it's one pixel short" {
  pair = row(:across_if_it_fits, [fixed(100), stretchy(50)])
  expect widths(place(pair, 170)) == [100, 50] and not place(pair, 170).is_stacked()
  expect widths(place(pair, 169)) == [100, 159] and place(pair, 169).is_stacked()
  expect not place(pair, 169).has_overflow
}

test "a row that may not stack keeps its width, and is flagged" {
  placed = place(row(:always_across, [fixed(100), stretchy(50)]), 169)
  expect placed.width == 170 and placed.is_flagged() and widths(placed) == [100, 50]
}

test "only the child that's too wide sticks out of a column" {
  placed = place(row(:down, [stretchy(300), stretchy(50)]), 200)
  expect widths(placed) == [300, 190]
  expect placed.children.map(child => child.is_flagged()) == [true, false]
  expect placed.has_overflow and not placed.is_flagged()
}

test "a fixed part that's too small for its label is flagged, and doesn't overlap the next" {
  cramped = part(Sizing { min: 40, weight: 0, label_width: 90 })
  placed = place(row(:across_if_it_fits, [cramped, stretchy(0)]), 500)
  expect widths(placed) == [90, 390] and placed.children[0].room == 40
}

test "a fixed column that's too small for its contents still adds up with its neighbor" {
  cramped = part(Sizing { min: 40, weight: 0 }, children: [stretchy(90)])
  placed = place(row(:across_if_it_fits, [cramped, stretchy(0)]), 500)
  expect widths(placed) == [90, 390] and placed.children[0].is_flagged()
}

test "an empty row has no gaps" { expect place(row(:always_across, []), 0).width == 10 }
