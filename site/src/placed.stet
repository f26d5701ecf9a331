// What the layout gives the page to draw.
part of layout

// A part at one width of the preview. These claims hold for every part, however deep it is.
pub type Placed {
  pub readonly sketch: Sketch,
  pub readonly sizing: Sizing,
  pub readonly room: Pixels,  // The width that it may take. It's flagged if it takes more.
  pub readonly width: Pixels,
  pub readonly stretch_limit: Pixels?,
  pub readonly is_across: Bool,
  pub readonly columns: List<Pixels>,  // Only a grid has these.
  pub readonly children: List<Placed>,
  pub readonly has_overflow: Bool,
}
  // A stretchy row's children, gaps and padding add up to its width, unless none of its children is
  // stretchy or its `min` holds it wider. A label would too, but no line gives a row one.
  claim if @is_across and @sizing.weight > 0 {
    @width_across() == @width
      or (every child in @children { child.sizing.weight == 0 })
      or @width == max(@sizing.min, @sizing.label_width + 2 * @sizing.pad)
  }
  // In any row, they add up while a child can stretch, and never come to more.
  claim if @is_across {
    @width_across() <= @width
      and if any child in @children { child.can_stretch() } { @width_across() == @width }
  }
  // A grid's columns, gaps and padding add up to its width, and no two differ by more than one.
  claim @columns.is_empty() == (@sizing.flow != :in_columns)
  claim if @sizing.flow == :in_columns {
    @columns.sum() + @sizing.gap * (@columns.size - 1) + 2 * @sizing.pad == @width
      and are_even(@columns)
  }
  // Nothing shrinks below its minimum, or squeezes its label.
  claim @width >= @sizing.min and @width >= @sizing.label_width
  // No part stretches past its `max`. One that can't be that narrow is flagged.
  claim if @sizing.max is some(most) { @width <= most or @width > @room }
  // Whatever sticks out of its parent is flagged, and so is a fixed part that has had to grow.
  claim every child in @children {
    child.width <= @width - 2 * @sizing.pad or child.is_flagged()
  }
  claim if @sizing.weight == 0 { @width == @sizing.min or @width > @room }
  // Nothing else is flagged.
  claim every child in @children {
    if child.is_flagged() {
      child.width > @width - 2 * @sizing.pad or child.has_outgrown_its_size()
    }
  }
  // Only a fixed part, or a row that may not stack, takes the blame for what's in it.
  claim if @width > @room and @sizing.weight > 0 and @sizing.flow != :always_across {
    @width == max(@sizing.min, @sizing.label_width + 2 * @sizing.pad)
  }
  claim @has_overflow == (@width > @room or @children.any(child => child.has_overflow))

pub fn Placed.is_flagged(self) -> Bool { @width > @room }

// Whether its children can have neighbors to their right.
pub fn Placed.sets_side_by_side(self) -> Bool { @is_across or @sizing.flow == :in_columns }

pub fn Placed.is_stacked(self) -> Bool {
  @sizing.flow.is_row() and not @is_across and @children.size > 1
}

spec fn Placed.width_across(self) -> Int {
  @children.sum(child => child.width) + @sizing.gap * max(0, @children.size - 1) + 2 * @sizing.pad
}

// Whether it would be wider with more room.
spec fn Placed.can_stretch(self) -> Bool {
  @sizing.weight > 0 and if @stretch_limit is some(limit) { @width < limit }
}

spec fn Placed.has_outgrown_its_size(self) -> Bool {
  (@sizing.weight == 0 and @width > @sizing.min) or (@sizing.max is some(most) and @width > most)
}
