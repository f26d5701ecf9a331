// Why shares follow their weights.
part of shares

// Holding a starved child at its minimum leaves less for each unit of the remaining weight.
proof fn stays_starved(demand: Demand, held: Demand, free: Int, whole: Int) {
  require is_starved(demand, free, whole) and is_starved(held, free, whole) and held.weight < whole
  claim is_starved(demand, free - held.least, whole - held.weight)

  prove (free - held.least) * whole <= free * (whole - held.weight)
  prove (free - held.least) * whole * demand.weight <= free * (whole - held.weight) * demand.weight
  prove free * demand.weight * (whole - held.weight) < demand.least * whole * (whole - held.weight)
}

// If each child has its share of the same pool, or is held above that, no two are out of step.
proof fn one_rate_is_fair(demands: [Demand], widths: [Pixels], free: Int, whole: Int) {
  require widths.size == demands.size and whole >= 0
  require every i, demand in demands {
    (widths[i] == demand.least and (demand.weight == 0 or is_starved(demand, free, whole)))
      or (demand.weight > 0 and is_share(widths[i], demand.weight, free, whole))
  }

  claim follows_weights(demands, widths)

  prove every i in 0..demands.size {
    every j in 0..demands.size {
      if widths[i] > demands[i].least {
        is_not_ahead(widths[i], demands[i].weight, widths[j], demands[j].weight)
      }
    }
  } by {
    compare_shares(widths[i], demands[i].weight, widths[j], demands[j].weight, free, whole)
  }
}

proof fn compare_shares(
  width: Pixels,
  weight: Weight,
  other_width: Pixels,
  other_weight: Weight,
  free: Int,
  whole: Int,
) {
  require weight > 0 and is_share(width, weight, free, whole)
  require other_weight == 0 or free * other_weight < (other_width + 1) * whole
  claim is_not_ahead(width, weight, other_width, other_weight)

  if other_weight > 0 {
    prove whole > 0
    prove (width - 1) * whole * other_weight < free * weight * other_weight
    prove free * other_weight * weight < (other_width + 1) * whole * weight
  }
}
