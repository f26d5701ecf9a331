// Why shares follow their weights.
part of shares

// Whether `held` is the demands with just the starved ones fixed, and those fit in the room.
spec fn are_held(room: Int, demands: [Demand], held: [Demand]) -> Bool {
  (free, whole) = (room - fixed_width(held), total_weight(held))
  held.size == demands.size
    and free >= 0
    and (if total_weight(demands) > 0 { whole > 0 })
    and every i, demand in demands {
      held[i].least == demand.least
        and ((held[i].weight == demand.weight
            and (demand.weight == 0 or not is_starved(demand, free, whole)))
          or (held[i].weight == 0 and is_starved(demand, free, whole)))
    }
}

// Whether it's been fixed at its maximum, and its share is at least that.
spec fn is_capped(demand: Demand, capped: Demand, free: Int, whole: Int) -> Bool {
  capped.weight == 0
    and demand.weight > 0
    and demand.most == capped.least
    and free * demand.weight >= capped.least * whole
}

// A child's exact width, times `whole`.
spec fn taken(demand: Demand, free: Int, whole: Int) -> Int {
  if demand.weight == 0 { demand.least * whole } else { free * demand.weight }
}

spec fn all_taken(demands: [Demand], free: Int, whole: Int) -> Int {
  demands.sum(demand => taken(demand, free, whole))
}

proof fn taken_adds_up(demands: [Demand], free: Int, whole: Int) {
  claim all_taken(demands, free, whole)
    == fixed_width(demands) * whole + free * total_weight(demands)

  if demands.size > 0 { taken_adds_up(demands[1..], free, whole) }
}

// Capping only takes width away, so the minimums still fit.
proof fn leaves_room(room: Int, held: [Demand], capped: [Demand]) {
  spec (free, whole) = (room - fixed_width(held), total_weight(held))

  require capped.size == held.size and whole > 0
  require every i in 0..held.size { capped[i].least * whole <= taken(held[i], free, whole) }

  claim capped.sum(demand => demand.least) <= room

  taken_adds_up(held, free, whole)
  minimums_take_less(capped, held, free, whole)
}

proof fn minimums_take_less(fewer: [Demand], more: [Demand], free: Int, whole: Int) {
  require fewer.size == more.size
  require every i in 0..more.size { fewer[i].least * whole <= taken(more[i], free, whole) }
  claim fewer.sum(demand => demand.least) * whole <= all_taken(more, free, whole)

  if more.size > 0 { minimums_take_less(fewer[1..], more[1..], free, whole) }
}

// If no child takes more than it did at the old rate, there's no less for each unit of weight.
proof fn rate_rises(room: Int, before: [Demand], after: [Demand]) {
  spec (free, whole) = (room - fixed_width(before), total_weight(before))

  require after.size == before.size
  require every i in 0..before.size {
    taken(after[i], free, whole) <= taken(before[i], free, whole)
  }

  claim free * total_weight(after) <= (room - fixed_width(after)) * whole

  // Together they took all the room, and now they'd take no more.
  prove all_taken(after, free, whole) <= all_taken(before, free, whole)
  taken_adds_up(before, free, whole)
  taken_adds_up(after, free, whole)
}

// A share that was over its maximum still is, at a rate that's no lower.
proof fn stays_capped(
  demand: Demand,
  capped: Demand,
  free: Int,
  whole: Int,
  later_free: Int,
  later_whole: Int,
) {
  require whole > 0 and later_whole >= 0 and free * later_whole <= later_free * whole
  claim if is_capped(demand, capped, free, whole) {
    is_capped(demand, capped, later_free, later_whole)
  }
}

// Holding a starved child at its minimum leaves less for each unit of the remaining weight.
proof fn stays_starved(demand: Demand, held: Demand, free: Int, whole: Int) {
  require is_starved(demand, free, whole) and is_starved(held, free, whole) and held.weight < whole
  claim is_starved(demand, free - held.least, whole - held.weight)

  // The new rate is no more than the old one, with both divisions multiplied out.
  prove (free - held.least) * whole <= free * (whole - held.weight)
  prove (free - held.least) * whole * demand.weight <= free * (whole - held.weight) * demand.weight
}

// If each child has its share of the same pool, or is held above or below that, no two are out of
// step.
proof fn one_rate_is_fair(demands: [Demand], widths: [Pixels], free: Int, whole: Int) {
  require widths.size == demands.size and whole >= 0
  require every i, demand in demands {
    (widths[i] == demand.least and (demand.weight == 0 or is_starved(demand, free, whole)))
      or (demand.weight > 0
        and demand.most == widths[i]
        and free * demand.weight >= widths[i] * whole)
      or (demand.weight > 0 and is_share(widths[i], demand.weight, free, whole))
  }

  claim follows_weights(demands, widths)
}
