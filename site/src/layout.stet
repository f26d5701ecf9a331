// Gives each part of a screen its width. Heights are left to the browser.
import ./columns { are_even, divide_into_columns, is_most_that_fit }
import ./parts { Part, Sizing, Sketch, largest_unstacked }
import ./shares { Demand, Pixels, is_not_ahead, share_out }

part placed
part layout_rules

pub fn place(part: Part, offered: Pixels) -> Placed {
  claim is_placing(part, offered, result)
  claim stacks_just_when_short(part, offered, result)
  claim follows_rules(part, result)

  room = room_for(part, offered)
  width = max(room, part.least)

  // No limit keeps a part from its unstacked width.
  prove min(width, part.unstacked) == min(max(offered, part.least), part.unstacked)

  is_across = part.sizing.flow.is_row() and part.abreast <= width
  columns = columns_of(part, width)
  children = if is_across {
    place_across(part, width)
  } else if columns.size > 1 {
    place_in_columns(part, columns)
  } else {
    place_down(part, width)
  }

  has_overflow = width > room or children.any(child => child.has_overflow)
  Placed {
    sketch: part.sketch,
    sizing: part.sizing,
    room,
    width,
    stretch_limit: part.stretch_limit,
    is_across,
    columns,
    children,
    has_overflow,
  }
}

fn room_for(part: Part, offered: Pixels) -> Pixels {
  claim result <= offered

  // The limit has already allowed for the `max`.
  claim if part.sizing.weight > 0 {
    result == min(min(offered, part.sizing.max else offered), part.stretch_limit else offered)
  }

  min(offered, part.stretch_limit else offered)
}

fn place_down(part: Part, width: Pixels) -> List<Placed> {
  proved require width >= 2 * part.sizing.pad
  claim result.size == part.children.size
  claim every i in 0..result.size {
    is_placing(part.children[i], width - 2 * part.sizing.pad, result[i])
  }

  claim every i in 0..result.size {
    stacks_just_when_short(part.children[i], width - 2 * part.sizing.pad, result[i])
  }

  claim every i in 0..result.size { follows_rules(part.children[i], result[i]) }

  part.children.map(child => place(child, width - 2 * part.sizing.pad))
}

fn columns_of(part: Part, width: Pixels) -> List<Pixels> {
  proved require width >= 2 * part.sizing.pad

  if part.sizing.flow != :in_columns { return [] }
  limit: Size = if part.sizing.max_columns is some(stated) { stated } else { part.children.size }
  room = width - 2 * part.sizing.pad
  divide_into_columns(room, part.sizing.gap, largest_unstacked(part.children), limit)
}

fn place_in_columns(part: Part, columns: [Pixels]) -> List<Placed> {
  proved require columns.size > 0
  claim result.size == part.children.size
  claim every i in 0..result.size {
    is_placing(part.children[i], columns[i % columns.size], result[i])
  }

  claim every i in 0..result.size {
    stacks_just_when_short(part.children[i], columns[i % columns.size], result[i])
  }

  claim every i in 0..result.size { follows_rules(part.children[i], result[i]) }

  List.filled_by(part.children.size, i => place(part.children[i], columns[i % columns.size]))
}

fn place_across(part: Part, width: Pixels) -> List<Placed> {
  proved require part.abreast <= width
  spec inside = width - part.sizing.gaps(part.children.size) - 2 * part.sizing.pad
  spec unstacked = part.children.sum(child => child.unstacked)
  claim result.size == part.children.size
  claim every i in 0..result.size { mirrors(part.children[i], result[i]) }
  claim result.sum(child => child.width) <= inside
  claim if any child in result { child.can_stretch() } {
    result.sum(child => child.width) == inside
  }

  claim if every child in result { not child.can_stretch() } {
    (every child in part.children { child.stretch_limit is not none })
      and result.sum(child => child.width) == part.children.sum(child => child.width_when_stopped())
  }

  claim every i in 0..result.size { result[i].has_overflow == part.children[i].never_fits }
  claim every child in result {
    if child.is_flagged() { child.has_outgrown_its_size() }
  }

  claim if inside >= unstacked {
    every i in 0..result.size { result[i].width >= part.children[i].unstacked }
  }

  claim (any child in result { has_stacked_row(child) }) == (inside < unstacked)
  claim shares_by_grow(part, width, result)
  claim every i in 0..result.size { follows_rules(part.children[i], result[i]) }

  // The children are held at their unstacked widths only if all of them can be.
  room = width - part.sizing.gaps(part.children.size) - 2 * part.sizing.pad
  fits_unstacked = part.children.sum(child => child.unstacked) <= room
  demands = part.children.map(child => Demand {
    least: if fits_unstacked { child.unstacked } else { child.need },
    weight: child.sizing.weight,
    most: child.final_width(),
  })

  widths = share_out(room, demands)
  var placed = List<Placed>()
  for at, child in part.children {
    invariant placed.size == at and placed.sum(it => it.width) == widths[..at].sum()
    invariant every i in 0..at { is_placing(part.children[i], widths[i], placed[i]) }
    invariant every i in 0..at { follows_rules(part.children[i], placed[i]) }
    invariant every i in 0..at {
      stacks_just_when_short(part.children[i], widths[i], placed[i])
    }

    placed.push(place(child, widths[at]))
  }

  prove every i in 0..placed.size { placed[i].width == widths[i] }
  prove every i, child in part.children { demands[i].least == held_at(part, width, child) }
  placed
}
