// Shares a row's width among its children, in whole pixels.
part lemmas/shares

pub type Pixels = Int where it >= 0
pub type Weight = Int where it >= 0

// What one child asks of its row. With a weight of 0 it's fixed, and gets exactly `least`.
pub data Demand { least: Pixels, weight: Weight, most: Pixels? = none }

pub spec fn is_met(demand: Demand, width: Int) -> Bool {
  if demand.weight == 0 { width == demand.least } else { width >= demand.least }
}

pub spec fn is_within_most(demand: Demand, width: Int) -> Bool {
  if demand.most is some(most) { width <= most }
}

// No child that gets more than its minimum is ahead of another that could take more, weight for
// weight, by more than a pixel's rounding in each. So only its minimum can hold a child above its
// share, and only its maximum below.
pub spec fn follows_weights(demands: [Demand], widths: [Pixels]) -> Bool {
  widths.size == demands.size and every i in 0..demands.size {
    every j in 0..demands.size {
      if widths[i] > demands[i].least and demands[j].most != widths[j] {
        is_not_ahead(widths[i], demands[i].weight, widths[j], demands[j].weight)
      }
    }
  }
}

pub spec fn is_not_ahead(width: Int, weight: Int, other_width: Int, other_weight: Int) -> Bool {
  opaque
  (width - 1) * other_weight < (other_width + 1) * weight
}

// Stretchy children divide what the fixed ones leave, by weight. One whose share would be under
// its minimum or over its maximum is held there, and the others divide the rest.
pub fn share_out(room: Pixels, demands: [Demand]) -> List<Pixels> {
  proved require demands.sum(demand => demand.least) <= room
  proved require every demand in demands { is_within_most(demand, demand.least) }
  claim result.size == demands.size
  claim if any i, demand in demands { demand.weight > 0 and demand.most != result[i] } {
    result.sum() == room
  }

  claim result.sum() <= room
  claim every i in 0..demands.size { is_met(demands[i], result[i]) }
  claim every i in 0..demands.size { is_within_most(demands[i], result[i]) }
  claim follows_weights(demands, result)

  // Capping a child leaves more for the others, so it stays capped, but a starved one may recover.
  var capped: List<Demand> = demands
  var held = hold_starved(room, capped)
  loop {
    invariant capped.size == demands.size and are_held(room, capped, held)
    invariant every i in 0..demands.size {
      capped[i] == demands[i]
        or is_capped(demands[i], capped[i], room - fixed_width(held), total_weight(held))
    }

    (free, whole) = pool(room, held)
    if not capped.any(demand => is_overfed(demand, free, whole)) { break }

    spec before = held
    capped = capped.map(demand => cap_if_overfed(demand, free, whole))
    proof leaves_room(room, before, capped)
    held = hold_starved(room, capped)
    proof rate_rises(room, before, held)
    prove every i in 0..demands.size {
      capped[i] == demands[i]
        or is_capped(demands[i], capped[i], room - fixed_width(held), total_weight(held))
    } by {
      stays_capped(demands[i], capped[i], free, whole, room - fixed_width(held), total_weight(held))
    }
  }

  widths = divide(room, held)
  proof one_rate_is_fair(demands, widths, room - fixed_width(held), total_weight(held))
  widths
}

// Whether its share is over its maximum, when `free` pixels go to weights that add up to `whole`.
fn is_overfed(demand: Demand, free: Int, whole: Int) -> Bool {
  demand.most is some(most) and free * demand.weight > most * whole
}

fn cap_if_overfed(demand: Demand, free: Int, whole: Int) -> Demand {
  if demand.most is some(most) and is_overfed(demand, free, whole) {
    Demand { least: most, weight: 0, most }
  } else {
    demand
  }
}

// Fixes each child whose share would be under its minimum.
fn hold_starved(room: Pixels, demands: [Demand]) -> List<Demand> {
  proved require demands.sum(demand => demand.least) <= room
  claim are_held(room, demands, result)

  var held: List<Demand> = demands
  while find_starved(room, held) is some(starved) {
    invariant held.size == demands.size
    invariant every i in 0..held.size {
      held[i].least == demands[i].least and held[i].weight <= demands[i].weight
    }

    invariant held.sum(demand => demand.least) <= room
    invariant if total_weight(demands) > 0 { total_weight(held) > 0 }
    invariant every i in 0..held.size {
      held[i].weight == demands[i].weight
        or (held[i].weight == 0
          and is_starved(demands[i], room - fixed_width(held), total_weight(held)))
    }

    spec before = held
    held[starved].weight = 0

    // There was room for this child's minimum, so some other child was starving it.
    prove fixed_width(held) <= room
    prove before[starved].least <= room - fixed_width(before)
    prove before[starved].weight < total_weight(before)

    // Holding it leaves less for the others, so any that were starved still are.
    spec free = room - fixed_width(before)
    spec whole = total_weight(before)
    prove room - fixed_width(held) == free - before[starved].least
    prove total_weight(held) == whole - before[starved].weight
    prove is_starved(before[starved], free, whole)
    prove every demand in demands {
      if is_starved(demand, free, whole) {
        is_starved(demand, room - fixed_width(held), total_weight(held))
      }
    } by {
      stays_starved(demand, before[starved], free, whole)
    }
  }

  held
}

// Whether its share is under its minimum, when `free` pixels go to weights that add up to `whole`.
spec fn is_starved(demand: Demand, free: Int, whole: Int) -> Bool {
  free * demand.weight < demand.least * whole
}

// Whether `width` is less than a pixel from the exact share.
spec fn is_share(width: Int, weight: Int, free: Int, whole: Int) -> Bool {
  (width - 1) * whole < free * weight < (width + 1) * whole
}

spec fn total_weight(demands: [Demand]) -> Int { demands.sum(demand => demand.weight) }

spec fn fixed_width(demands: [Demand]) -> Int {
  demands.sum(demand => if demand.weight == 0 { demand.least } else { 0 })
}

// The pixels that the stretchy children share, and the sum of their weights.
fn pool(room: Pixels, demands: [Demand]) -> (Int, Int) {
  fixed = demands.sum(demand => if demand.weight == 0 { demand.least } else { 0 })
  (room - fixed, demands.sum(demand => demand.weight))
}

// Finds a stretchy child whose share by weight is less than its minimum.
fn find_starved(room: Pixels, demands: [Demand]) -> Size? {
  (free, whole) = pool(room, demands)
  demands.find_where(demand => demand.weight > 0 and free * demand.weight < demand.least * whole)
}

// Each share is rounded down, and its fraction is carried to the next, so that no pixel is lost.
fn divide(room: Pixels, demands: [Demand]) -> List<Pixels> {
  proved require fixed_width(demands) <= room
  proved require every demand in demands {
    demand.weight == 0
      or (room - fixed_width(demands)) * demand.weight >= demand.least * total_weight(demands)
  }

  claim result.size == demands.size
  claim result.sum() == if total_weight(demands) > 0 { room } else { fixed_width(demands) }
  claim every i in 0..demands.size { is_met(demands[i], result[i]) }
  claim every i, demand in demands {
    demand.weight == 0
      or is_share(result[i], demand.weight, room - fixed_width(demands), total_weight(demands))
  }

  (free, whole) = pool(room, demands)
  var widths = List<Pixels>(), carry = 0
  for at, demand in demands {
    invariant widths.size == at and (every i in 0..at { is_met(demands[i], widths[i]) })
    invariant every i in 0..at {
      demands[i].weight == 0 or is_share(widths[i], demands[i].weight, free, whole)
    }

    invariant carry == 0 or 0 < carry < whole
    invariant if whole == 0 { widths.sum() == fixed_width(demands[..at]) }
    invariant (widths.sum() - fixed_width(demands[..at])) * whole + carry
      == free * total_weight(demands[..at])

    if demand.weight == 0 {
      widths.push(demand.least)
    } else {
      due = free * demand.weight + carry
      prove due >= demand.least * whole and whole > 0
      prove due / whole >= demand.least
      prove is_share(due / whole, demand.weight, free, whole)
      widths.push(due / whole)
      carry = due % whole
    }
  }

  widths
}
