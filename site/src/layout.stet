// Gives each part of a screen its width. Heights are left to the browser.
import ./columns { are_even, divide_into_columns, is_most_that_fit }
import ./parts { Part, Sizing, Sketch, largest_unstacked }
import ./shares { Demand, Pixels, is_not_ahead, share_out }

// A part at one width of the preview. These claims hold for every part, however deep it is.
pub type Placed {
  pub readonly sketch: Sketch,
  pub readonly sizing: Sizing,
  pub readonly room: Pixels,  // The width that it may take. It's flagged if it takes more.
  pub readonly width: Pixels,
  pub readonly stretch_limit: Pixels?,
  pub readonly is_across: Bool,
  pub readonly columns: List<Pixels>,  // Only a grid has these.
  pub readonly children: List<Placed>,
  pub readonly has_overflow: Bool,
}
  // A stretchy row's children, gaps and padding add up to its width, unless none of its children is
  // stretchy or its `min` holds it wider. A label would too, but no line gives a row one.
  claim if @is_across and @sizing.weight > 0 {
    @width_across() == @width
      or (every child in @children { child.sizing.weight == 0 })
      or @width == max(@sizing.min, @sizing.label_width + 2 * @sizing.pad)
  }
  // In any row, they add up while a child can stretch, and never come to more.
  claim if @is_across {
    @width_across() <= @width
      and if any child in @children { child.can_stretch() } { @width_across() == @width }
  }
  // A grid's columns, gaps and padding add up to its width, and no two differ by more than one.
  claim @columns.is_empty() == (@sizing.flow != :in_columns)
  claim if @sizing.flow == :in_columns {
    @columns.sum() + @sizing.gap * (@columns.size - 1) + 2 * @sizing.pad == @width
      and are_even(@columns)
  }
  // Nothing shrinks below its minimum, or squeezes its label.
  claim @width >= @sizing.min and @width >= @sizing.label_width
  // No part stretches past its `max`. One that can't be that narrow is flagged.
  claim if @sizing.max is some(most) { @width <= most or @width > @room }
  // Whatever sticks out of its parent is flagged, and so is a fixed part that has had to grow.
  claim every child in @children {
    child.width <= @width - 2 * @sizing.pad or child.is_flagged()
  }
  claim if @sizing.weight == 0 { @width == @sizing.min or @width > @room }
  // Nothing else is flagged.
  claim every child in @children {
    if child.is_flagged() {
      child.width > @width - 2 * @sizing.pad or child.has_outgrown_its_size()
    }
  }
  // Only a fixed part, or a row that may not stack, takes the blame for what's in it.
  claim if @width > @room and @sizing.weight > 0 and @sizing.flow != :always_across {
    @width == max(@sizing.min, @sizing.label_width + 2 * @sizing.pad)
  }
  claim @has_overflow == (@width > @room or @children.any(child => child.has_overflow))

pub fn Placed.is_flagged(self) -> Bool { @width > @room }

pub fn Placed.is_stacked(self) -> Bool {
  @sizing.flow.is_row() and not @is_across and @children.size > 1
}

spec fn Placed.width_across(self) -> Int {
  @children.sum(child => child.width) + @sizing.gap * max(0, @children.size - 1) + 2 * @sizing.pad
}

// Whether it would be wider with more room.
spec fn Placed.can_stretch(self) -> Bool {
  @sizing.weight > 0 and if @stretch_limit is some(limit) { @width < limit }
}

spec fn Placed.has_outgrown_its_size(self) -> Bool {
  (@sizing.weight == 0 and @width > @sizing.min) or (@sizing.max is some(most) and @width > most)
}

pub spec fn overflows_in(part: Part, room: Int) -> Bool { part.never_fits or room < part.need }

// Whether it's stacked, or a row at any depth inside it is. Parts that are fixed or at their `max`
// aren't looked into.
pub spec fn has_stacked_row(placed: Placed) -> Bool {
  if placed.sizing.weight == 0 { return false }
  if placed.sizing.max is some(most) and placed.width >= most { return false }
  placed.is_stacked() or any child in placed.children { has_stacked_row(child) }
}

// A part that fits has a stacked row exactly when it has less room than its unstacked width.
pub spec fn stacks_just_when_short(part: Part, offered: Int, placed: Placed) -> Bool {
  if offered >= part.need { has_stacked_row(placed) == (offered < part.unstacked) }
}

// At every depth, each placed part has the sizing, the line, the link and the rest of the sketch
// of the matching part of the tree. None is added, left out or moved.
pub spec fn mirrors(part: Part, placed: Placed) -> Bool {
  placed.sizing == part.sizing
    and placed.sketch == part.sketch
    and placed.stretch_limit == part.stretch_limit
    and placed.children.size == part.children.size
    and every i, child in part.children { mirrors(child, placed.children[i]) }
}

// At every depth, a row is side by side just when it may not stack or its children's needs fit,
// and then it shares its width by `grow`. A part that's flagged is already as narrow as it can be.
spec fn follows_rules(part: Part, placed: Placed) -> Bool {
  should_be_across = match part.sizing.flow {
    :down | :in_columns => false
    :across_if_it_fits => part.abreast <= placed.width
    :always_across => true
  }

  placed.is_across == should_be_across
    and (if placed.is_across { shares_by_grow(part, placed.width, placed.children) })
    and (if part.sizing.flow == :in_columns { follows_grid_rules(part, placed) })
    and (if placed.is_flagged() { placed.width == part.least })
    and placed.children.size == part.children.size
    and every i, child in part.children { follows_rules(child, placed.children[i]) }
}

// Each child has the width that it's held at, unless it's stretchy and has more. Then it isn't
// ahead of any other child that can stretch, for its `grow`.
spec fn shares_by_grow(row: Part, width: Int, placed: [Placed]) -> Bool {
  opaque
  placed.size == row.children.size and every i, child in row.children {
    held = held_at(row, width, child)
    placed[i].width == held
      or (placed[i].width > held and child.sizing.weight > 0 and every j, other in row.children {
        if placed[j].can_stretch() {
          is_not_ahead(placed[i].width, child.sizing.weight, placed[j].width, other.sizing.weight)
        }
      })
  }
}

// Without room for every child's unstacked width, a row holds each only at the least that it needs.
spec fn held_at(row: Part, width: Int, child: Part) -> Int {
  gaps = row.sizing.gap * max(0, row.children.size - 1)
  all_unstacked = row.children.sum(other => other.unstacked) + gaps + 2 * row.sizing.pad
  if width >= all_unstacked { child.unstacked } else { child.need }
}

// A grid has the most columns that can each hold any of its parts unstacked, and its parts take
// them in turn.
spec fn follows_grid_rules(grid: Part, placed: Placed) -> Bool {
  inside = placed.width - 2 * grid.sizing.pad
  each = largest_unstacked(grid.children)
  limit = if grid.sizing.max_columns is some(stated) { Int(stated) } else { grid.children.size }
  is_most_that_fit(placed.columns.size, each, grid.sizing.gap, inside, limit)
    and every i, child in placed.children {
      sits_in_column(child, placed.columns[i % placed.columns.size])
    }
}

// A stretchy part fills its column, up to its limit, and any other keeps its width. Only a flagged
// one is wider.
spec fn sits_in_column(placed: Placed, column: Int) -> Bool {
  if placed.sizing.weight == 0 {
    return placed.is_flagged() or (placed.width == placed.sizing.min and placed.width <= column)
  }

  filled = min(column, placed.stretch_limit else column)
  if placed.is_flagged() { placed.width > filled } else { placed.width == filled }
}

pub fn place(part: Part, offered: Pixels) -> Placed {
  claim is_placing(part, offered, result)
  claim stacks_just_when_short(part, offered, result)
  claim follows_rules(part, result)

  room = room_for(part, offered)
  width = max(room, part.least)

  // No limit keeps a part from its unstacked width.
  prove min(width, part.unstacked) == min(max(offered, part.least), part.unstacked)

  is_across = part.sizing.flow.is_row() and part.abreast <= width
  columns = columns_of(part, width)
  children = if is_across {
    place_across(part, width)
  } else if columns.size > 1 {
    place_in_columns(part, columns)
  } else {
    place_down(part, width)
  }

  has_overflow = width > room or children.any(child => child.has_overflow)
  Placed {
    sketch: part.sketch,
    sizing: part.sizing,
    room,
    width,
    stretch_limit: part.stretch_limit,
    is_across,
    columns,
    children,
    has_overflow,
  }
}

fn room_for(part: Part, offered: Pixels) -> Pixels {
  claim result <= offered

  // The limit has already allowed for the `max`.
  claim if part.sizing.weight > 0 {
    result == min(min(offered, part.sizing.max else offered), part.stretch_limit else offered)
  }

  min(offered, part.stretch_limit else offered)
}

spec fn is_placing(part: Part, offered: Pixels, placed: Placed) -> Bool {
  mirrors(part, placed)
    and placed.room == room_for(part, offered)
    and placed.width == max(placed.room, part.least)
    and placed.has_overflow == overflows_in(part, offered)
}

fn place_down(part: Part, width: Pixels) -> List<Placed> {
  proved require width >= 2 * part.sizing.pad
  claim result.size == part.children.size
  claim every i in 0..result.size {
    is_placing(part.children[i], width - 2 * part.sizing.pad, result[i])
  }

  claim every i in 0..result.size {
    stacks_just_when_short(part.children[i], width - 2 * part.sizing.pad, result[i])
  }

  claim every i in 0..result.size { follows_rules(part.children[i], result[i]) }

  part.children.map(child => place(child, width - 2 * part.sizing.pad))
}

fn columns_of(part: Part, width: Pixels) -> List<Pixels> {
  proved require width >= 2 * part.sizing.pad

  if part.sizing.flow != :in_columns { return [] }
  limit: Size = if part.sizing.max_columns is some(stated) { stated } else { part.children.size }
  room = width - 2 * part.sizing.pad
  divide_into_columns(room, part.sizing.gap, largest_unstacked(part.children), limit)
}

fn place_in_columns(part: Part, columns: [Pixels]) -> List<Placed> {
  proved require columns.size > 0
  claim result.size == part.children.size
  claim every i in 0..result.size {
    is_placing(part.children[i], columns[i % columns.size], result[i])
  }

  claim every i in 0..result.size {
    stacks_just_when_short(part.children[i], columns[i % columns.size], result[i])
  }

  claim every i in 0..result.size { follows_rules(part.children[i], result[i]) }

  List.filled_by(part.children.size, i => place(part.children[i], columns[i % columns.size]))
}

fn place_across(part: Part, width: Pixels) -> List<Placed> {
  proved require part.abreast <= width
  spec inside = width - part.sizing.gaps(part.children.size) - 2 * part.sizing.pad
  spec unstacked = part.children.sum(child => child.unstacked)
  claim result.size == part.children.size
  claim every i in 0..result.size { mirrors(part.children[i], result[i]) }
  claim result.sum(child => child.width) <= inside
  claim if any child in result { child.can_stretch() } {
    result.sum(child => child.width) == inside
  }

  claim if every child in result { not child.can_stretch() } {
    (every child in part.children { child.stretch_limit is not none })
      and result.sum(child => child.width) == part.children.sum(child => child.width_when_stopped())
  }

  claim every i in 0..result.size { result[i].has_overflow == part.children[i].never_fits }
  claim every child in result {
    if child.is_flagged() { child.has_outgrown_its_size() }
  }

  claim if inside >= unstacked {
    every i in 0..result.size { result[i].width >= part.children[i].unstacked }
  }

  claim (any child in result { has_stacked_row(child) }) == (inside < unstacked)
  claim shares_by_grow(part, width, result)
  claim every i in 0..result.size { follows_rules(part.children[i], result[i]) }

  // The children are held at their unstacked widths only if all of them can be.
  room = width - part.sizing.gaps(part.children.size) - 2 * part.sizing.pad
  fits_unstacked = part.children.sum(child => child.unstacked) <= room
  demands = part.children.map(child => Demand {
    least: if fits_unstacked { child.unstacked } else { child.need },
    weight: child.sizing.weight,
    most: child.final_width(),
  })

  widths = share_out(room, demands)
  var placed = List<Placed>()
  for at, child in part.children {
    invariant placed.size == at and placed.sum(it => it.width) == widths[..at].sum()
    invariant every i in 0..at { is_placing(part.children[i], widths[i], placed[i]) }
    invariant every i in 0..at { follows_rules(part.children[i], placed[i]) }
    invariant every i in 0..at {
      stacks_just_when_short(part.children[i], widths[i], placed[i])
    }

    placed.push(place(child, widths[at]))
  }

  prove every i in 0..placed.size { placed[i].width == widths[i] }
  prove every i, child in part.children { demands[i].least == held_at(part, width, child) }
  placed
}
