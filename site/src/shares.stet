// Shares a row's width among its children, in whole pixels.

pub type Pixels = Int where it >= 0
pub type Weight = Int where it >= 0

// What one child asks of its row. With a weight of 0 it's fixed, and gets exactly `least`.
pub data Demand { least: Pixels, weight: Weight }

pub spec fn is_met(demand: Demand, width: Int) -> Bool {
  if demand.weight == 0 { width == demand.least } else { width >= demand.least }
}

// Stretchy children divide what the fixed ones leave, by weight. One whose share would be under
// its minimum is held at that minimum, and the others divide the rest.
pub fn share_out(room: Pixels, demands: [Demand]) -> List<Pixels> {
  proved require demands.sum(demand => demand.least) <= room
  claim result.size == demands.size
  claim if demands.any(demand => demand.weight > 0) { result.sum() == room }
  claim result.sum() <= room
  claim every i in 0..demands.size { is_met(demands[i], result[i]) }

  var held: List<Demand> = demands
  while find_starved(room, held) is some(starved) {
    invariant held.size == demands.size
    invariant every i in 0..held.size {
      held[i].least == demands[i].least and held[i].weight <= demands[i].weight
    }

    invariant held.sum(demand => demand.least) <= room
    invariant if total_weight(demands) > 0 { total_weight(held) > 0 }

    spec before = held
    held[starved].weight = 0

    // There was room for this child's minimum, so some other child was starving it.
    prove fixed_width(held) <= room
    prove before[starved].least <= room - fixed_width(before)
    prove before[starved].weight < total_weight(before)
  }

  divide(room, held)
}

spec fn total_weight(demands: [Demand]) -> Int { demands.sum(demand => demand.weight) }

spec fn fixed_width(demands: [Demand]) -> Int {
  demands.sum(demand => if demand.weight == 0 { demand.least } else { 0 })
}

// The pixels that the stretchy children share, and the sum of their weights.
fn pool(room: Pixels, demands: [Demand]) -> (Int, Int) {
  fixed = demands.sum(demand => if demand.weight == 0 { demand.least } else { 0 })
  (room - fixed, demands.sum(demand => demand.weight))
}

// Finds a stretchy child whose share by weight is less than its minimum.
fn find_starved(room: Pixels, demands: [Demand]) -> Size? {
  (free, whole) = pool(room, demands)
  demands.find_where(demand => demand.weight > 0 and free * demand.weight < demand.least * whole)
}

// Each share is rounded down, and its fraction is carried to the next, so that no pixel is lost.
fn divide(room: Pixels, demands: [Demand]) -> List<Pixels> {
  proved require fixed_width(demands) <= room
  proved require every demand in demands {
    demand.weight == 0
      or (room - fixed_width(demands)) * demand.weight >= demand.least * total_weight(demands)
  }

  claim result.size == demands.size
  claim result.sum() == if total_weight(demands) > 0 { room } else { fixed_width(demands) }
  claim every i in 0..demands.size { is_met(demands[i], result[i]) }

  (free, whole) = pool(room, demands)
  var widths = List<Pixels>(), carry = 0
  for at, demand in demands {
    invariant widths.size == at and (every i in 0..at { is_met(demands[i], widths[i]) })
    invariant carry == 0 or 0 < carry < whole
    invariant if whole == 0 { widths.sum() == fixed_width(demands[..at]) }
    invariant (widths.sum() - fixed_width(demands[..at])) * whole + carry
      == free * total_weight(demands[..at])

    if demand.weight == 0 {
      widths.push(demand.least)
    } else {
      due = free * demand.weight + carry
      prove due >= demand.least * whole and whole > 0
      prove due / whole >= demand.least
      widths.push(due / whole)
      carry = due % whole
    }
  }

  widths
}
