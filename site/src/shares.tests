fn fixed(width: Pixels) -> Demand { Demand { least: width, weight: 0 } }
fn stretchy(weight: Weight, least: Pixels = 0) -> Demand { Demand { least, weight } }

test "stretchy children divide what the fixed ones leave, by weight" {
  expect share_out(400, [fixed(100), stretchy(1), stretchy(2)]) == [100, 100, 200]
}

test "odd pixels are handed out, and not lost" {
  expect share_out(101, [stretchy(1), stretchy(1), stretchy(1)]) == [33, 34, 34]
}

test "a minimum changes nothing until it's reached" {
  demands = [stretchy(1, least: 150), stretchy(1, least: 10)]
  expect share_out(400, demands) == [200, 200]
  expect share_out(200, demands) == [150, 50]
}

test "holding one child at its minimum can bring another down to its own" {
  demands = [stretchy(1, least: 90), stretchy(1, least: 160), stretchy(1)]
  expect share_out(300, demands) == [90, 160, 50]
}

test "fixed children leave the rest of the row empty" {
  expect share_out(400, [fixed(100), fixed(50)]) == [100, 50]
  expect share_out(400, []) == []
}

test "no child gains a pixel more than its weight deserves" (asked: List<(u8, u8)>, spare: u16) {
  demands = asked.map(((least, weight)) => Demand { least, weight: weight % 5 })
  widths = share_out(demands.sum(demand => demand.least) + spare, demands)
  for i, gainer in demands {
    if widths[i] == gainer.least { continue }
    for j, other in demands {
      expect (widths[i] - 1) * other.weight < (widths[j] + 1) * gainer.weight
    }
  }
}
