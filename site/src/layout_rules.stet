// What `place` is proved to do with a tree of parts. None of this is ever run.
part of layout

// Whether the part has its room and its width, and overflows just when it has to.
spec fn is_placing(part: Part, offered: Pixels, placed: Placed) -> Bool {
  mirrors(part, placed)
    and placed.room == room_for(part, offered)
    and placed.width == max(placed.room, part.least)
    and placed.has_overflow == overflows_in(part, offered)
}

pub spec fn overflows_in(part: Part, room: Int) -> Bool { part.never_fits or room < part.need }

// Whether it's stacked, or a row at any depth inside it is. Parts that are fixed or at their `max`
// aren't looked into.
pub spec fn has_stacked_row(placed: Placed) -> Bool {
  if placed.sizing.weight == 0 { return false }
  if placed.sizing.max is some(most) and placed.width >= most { return false }
  placed.is_stacked() or any child in placed.children { has_stacked_row(child) }
}

// A part that fits has a stacked row exactly when it has less room than its unstacked width.
pub spec fn stacks_just_when_short(part: Part, offered: Int, placed: Placed) -> Bool {
  if offered >= part.need { has_stacked_row(placed) == (offered < part.unstacked) }
}

// At every depth, each placed part has the sizing, the line, the link and the rest of the sketch
// of the matching part of the tree. None is added, left out or moved.
pub spec fn mirrors(part: Part, placed: Placed) -> Bool {
  placed.sizing == part.sizing
    and placed.sketch == part.sketch
    and placed.stretch_limit == part.stretch_limit
    and placed.children.size == part.children.size
    and every i, child in part.children { mirrors(child, placed.children[i]) }
}

// At every depth, a row is side by side just when it may not stack or its children's needs fit,
// and then it shares its width by `grow`. A part that's flagged is already as narrow as it can be.
spec fn follows_rules(part: Part, placed: Placed) -> Bool {
  should_be_across = match part.sizing.flow {
    :down | :in_columns => false
    :across_if_it_fits => part.abreast <= placed.width
    :always_across => true
  }

  placed.is_across == should_be_across
    and (if placed.is_across { shares_by_grow(part, placed.width, placed.children) })
    and (if part.sizing.flow == :in_columns { follows_grid_rules(part, placed) })
    and (if placed.is_flagged() { placed.width == part.least })
    and placed.children.size == part.children.size
    and every i, child in part.children { follows_rules(child, placed.children[i]) }
}

// Each child has the width that it's held at, unless it's stretchy and has more. Then it isn't
// ahead of any other child that can stretch, for its `grow`.
spec fn shares_by_grow(row: Part, width: Int, placed: [Placed]) -> Bool {
  opaque
  placed.size == row.children.size and every i, child in row.children {
    held = held_at(row, width, child)
    placed[i].width == held
      or (placed[i].width > held and child.sizing.weight > 0 and every j, other in row.children {
        if placed[j].can_stretch() {
          is_not_ahead(placed[i].width, child.sizing.weight, placed[j].width, other.sizing.weight)
        }
      })
  }
}

// Without room for every child's unstacked width, a row holds each only at the least that it needs.
spec fn held_at(row: Part, width: Int, child: Part) -> Int {
  gaps = row.sizing.gap * max(0, row.children.size - 1)
  all_unstacked = row.children.sum(other => other.unstacked) + gaps + 2 * row.sizing.pad
  if width >= all_unstacked { child.unstacked } else { child.need }
}

// A grid has the most columns that can each hold any of its parts unstacked, and its parts take
// them in turn.
spec fn follows_grid_rules(grid: Part, placed: Placed) -> Bool {
  inside = placed.width - 2 * grid.sizing.pad
  each = largest_unstacked(grid.children)
  limit = if grid.sizing.max_columns is some(stated) { Int(stated) } else { grid.children.size }
  is_most_that_fit(placed.columns.size, each, grid.sizing.gap, inside, limit)
    and every i, child in placed.children {
      sits_in_column(child, placed.columns[i % placed.columns.size])
    }
}

// A stretchy part fills its column, up to its limit, and any other keeps its width. Only a flagged
// one is wider.
spec fn sits_in_column(placed: Placed, column: Int) -> Bool {
  if placed.sizing.weight == 0 {
    return placed.is_flagged() or (placed.width == placed.sizing.min and placed.width <= column)
  }

  filled = min(column, placed.stretch_limit else column)
  if placed.is_flagged() { placed.width > filled } else { placed.width == filled }
}
