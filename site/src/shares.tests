fn fixed(width: Pixels) -> Demand { Demand { least: width, weight: 0 } }

fn stretchy(weight: Weight, least: Pixels = 0, most: Pixels? = none) -> Demand {
  Demand { least, weight, most }
}

test "stretchy children divide what the fixed ones leave, by weight" {
  expect share_out(400, [fixed(100), stretchy(1), stretchy(2)]) == [100, 100, 200]
}

test "odd pixels are handed out, and not lost" {
  expect share_out(101, [stretchy(1), stretchy(1), stretchy(1)]) == [33, 34, 34]
}

test "a minimum changes nothing until it's reached" {
  demands = [stretchy(1, least: 150), stretchy(1, least: 10)]
  expect share_out(400, demands) == [200, 200]
  expect share_out(200, demands) == [150, 50]
}

test "holding one child at its minimum can bring another down to its own" {
  demands = [stretchy(1, least: 90), stretchy(1, least: 160), stretchy(1)]
  expect share_out(300, demands) == [90, 160, 50]
}

test "fixed children leave the rest of the row empty" {
  expect share_out(400, [fixed(100), fixed(50)]) == [100, 50]
  expect share_out(400, []) == []
}

test "no child gains a pixel more than its weight deserves" (asked: List<(u8, u8)>, spare: u16) {
  demands = asked.map(((least, weight)) => Demand { least, weight: weight % 5 })
  widths = share_out(demands.sum(demand => demand.least) + spare, demands)
  for i, gainer in demands {
    if widths[i] == gainer.least { continue }
    for j, other in demands {
      expect (widths[i] - 1) * other.weight < (widths[j] + 1) * gainer.weight
    }
  }
}

test "a maximum changes nothing until it's reached, and then the others share the rest" {
  demands = [stretchy(1, most: 100), stretchy(1), stretchy(2)]
  expect share_out(200, demands) == [50, 50, 100]
  expect share_out(700, demands) == [100, 200, 400]
}

test "holding one child at its maximum can bring another up to its own" {
  demands = [stretchy(1, most: 400), stretchy(1, most: 150), stretchy(1)]
  expect share_out(1044, demands) == [400, 150, 494]
}

test "a maximum can lift another child off its minimum, and a minimum keep one off its maximum" {
  demands = [stretchy(1, most: 100), stretchy(1, least: 400), stretchy(1)]
  expect share_out(1044, demands) == [100, 472, 472]
  expect share_out(560, demands) == [80, 400, 80]
}

test "children that are all at their maximums leave the rest of the row empty" {
  demands = [stretchy(1, most: 100), fixed(50), stretchy(9, most: 200)]
  expect share_out(349, demands) == [99, 50, 200]
  expect share_out(each(350, 351, 9999), demands) == [100, 50, 200]
}

test "odd pixels go as they would if a child that's over its maximum were fixed there" {
  others = List.filled(3, stretchy(1))
  room = each(401..410)
  expect share_out(room, [stretchy(1, most: 100)] + others)
    == share_out(room, [fixed(100)] + others)
}

// Hands out one pixel at a time, to the child that's furthest behind and can still take it.
fn dealt(room: Int, demands: [Demand]) -> List<Int> {
  var widths = demands.map(demand => Int(demand.least))
  for _ in widths.sum()..room {
    open = List
      .filled_by(demands.size, i => i)
      .filter(i => demands[i].weight > 0 and demands[i].most != widths[i])
    next = open.min_by(i => (2 * widths[i] + 1) * 6 / demands[i].weight) else break
    widths[next] += 1
  }

  widths
}

test "shares are within a pixel of those that are dealt one by one" (
  asked: [(u8, u8, u8?); 4],
  spare: u8,
) {
  demands = asked.map(((least, weight, leeway)) => Demand {
    least: least % 64,
    weight: weight % 4,
    most: leeway.map(extra => least % 64 + extra % 64),
  })

  room = demands.sum(demand => demand.least) + spare
  (widths, expected) = (share_out(room, demands), dealt(room, demands))
  expect widths.sum() == expected.sum()
  for i, width in widths { expect (width - expected[i]).abs() <= 1 }
}
