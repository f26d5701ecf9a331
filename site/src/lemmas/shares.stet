// Why shares follow their weights.
part of shares

// Holding a starved child at its minimum leaves less for each unit of the remaining weight.
proof fn stays_starved(demand: Demand, held: Demand, free: Int, whole: Int) {
  require is_starved(demand, free, whole) and is_starved(held, free, whole) and held.weight < whole
  claim is_starved(demand, free - held.least, whole - held.weight)

  // The new rate is no more than the old one, with both divisions multiplied out.
  prove (free - held.least) * whole <= free * (whole - held.weight)
  prove (free - held.least) * whole * demand.weight <= free * (whole - held.weight) * demand.weight
}

// If each child has its share of the same pool, or is held above or below that, no two are out of
// step.
proof fn one_rate_is_fair(demands: [Demand], widths: [Pixels], free: Int, whole: Int) {
  require widths.size == demands.size and whole >= 0
  require every i, demand in demands {
    (widths[i] == demand.least and (demand.weight == 0 or is_starved(demand, free, whole)))
      or (demand.most == widths[i] and free * demand.weight >= widths[i] * whole)
      or (demand.weight > 0 and is_share(widths[i], demand.weight, free, whole))
  }

  claim follows_weights(demands, widths)
}
