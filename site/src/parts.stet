// A screen as a tree of parts, each of which knows how much width it needs.
import ./kinds { Kind }
import ./shares { Pixels, Weight }

// What a part looks like, in which frames it shows, and where it came from. `used_at` has the `use`
// lines that brought it to its screen, from the outermost in.
pub data Sketch {
  kind: Kind,
  line: Int,
  used_at: List<Int> = [],
  label: Text = "",
  link: Text? = none,
  height: u16? = none,
  from: u16? = none,
  under: u16? = none,
  is_primary: Bool = false,
  is_stand_in: Bool = false,
}

pub type Flow = down | in_columns | across_if_it_fits | always_across

pub fn Flow.is_row(self) -> Bool { self is :across_if_it_fits | :always_across }

// With a weight of 0 a part is fixed, and `min` is the width that it's meant to have.
pub data Sizing {
  min: Pixels = 0,
  weight: Weight = 1,
  label_width: Pixels = 0,
  flow: Flow = :down,
  gap: Pixels = 0,
  pad: Pixels = 0,
  max_columns: u16? = none,  // Without this, a grid may have a column for each part.
}

// The width of the gaps in a row of `count` children.
pub fn Sizing.gaps(self, count: Size) -> Pixels { @gap * max(0, count - 1) }

pub type Part {
  pub readonly sketch: Sketch,
  pub readonly sizing: Sizing,
  pub readonly children: List<Part>,
  // The width at which its children just fit side by side.
  pub readonly abreast: Pixels,
  // It's never drawn narrower than this.
  pub readonly least: Pixels,
  // With less room than this, it or something in it overflows.
  pub readonly need: Pixels,
  // The least width at which it fits with no row stacked, apart from those in fixed parts.
  pub readonly unstacked: Pixels,
  // Whether it, or something in it, is fixed at a width that's too small for its contents.
  pub readonly never_fits: Bool,
}
  claim @abreast
    == @children.sum(child => child.need) + @sizing.gaps(@children.size) + 2 * @sizing.pad
  claim @least >= @sizing.min and @least >= @sizing.label_width + 2 * @sizing.pad
  claim if @sizing.flow == :always_across { @least >= @abreast }
  claim if @sizing.weight == 0 { @least == @need }
  // Its least width is never more than something calls for, so it can't be flagged for nothing.
  claim @least == @sizing.min
    or @least == @sizing.label_width + 2 * @sizing.pad
    or (@sizing.flow == :always_across and @least == @abreast)
    or (@sizing.weight == 0 and any child in @children { @least == child.need + 2 * @sizing.pad })
  claim @need >= @least and every child in @children { @need >= child.need + 2 * @sizing.pad }
  claim @need == @least or any child in @children { @need == child.need + 2 * @sizing.pad }
  claim @unstacked >= @need
  claim if @sizing.weight == 0 {
    @unstacked == @need
  } else if @sizing.flow is :down | :in_columns {
    (every child in @children { @unstacked >= child.unstacked + 2 * @sizing.pad })
      and (@unstacked == @need
        or any child in @children { @unstacked == child.unstacked + 2 * @sizing.pad })
  } else {
    inside = @children.sum(child => child.unstacked) + @sizing.gaps(@children.size)
    @unstacked == max(@need, inside + 2 * @sizing.pad)
  }
  claim @never_fits
    == ((@sizing.weight == 0 and @need > @sizing.min) or @children.any(child => child.never_fits))

pub fn Part.new(take sketch: Sketch, sizing: Sizing, take children: List<Part>) -> Part {
  claim result.sketch == sketch and result.sizing == sizing and result.children == children

  padding = 2 * sizing.pad
  abreast = children.sum(child => child.need) + sizing.gaps(children.size) + padding
  own = max(sizing.min, sizing.label_width + padding)
  rigid = if sizing.flow == :always_across { max(own, abreast) } else { own }
  widest_child = children.max_by(child => child.need)?.need else 0
  need = max(rigid, widest_child + padding)

  // A fixed part grows to hold its contents, so that they don't run over its neighbors.
  least = if sizing.weight == 0 { need } else { rigid }
  never_fits = (sizing.weight == 0 and need > sizing.min) or children.any(child => child.never_fits)

  unstacked_inside = if sizing.flow.is_row() {
    children.sum(child => child.unstacked) + sizing.gaps(children.size)
  } else {
    widest_unstacked(children)
  }

  unstacked = if sizing.weight == 0 { need } else { max(need, unstacked_inside + padding) }
  Part { sketch, sizing, children, abreast, least, need, unstacked, never_fits }
}

pub fn widest_unstacked(parts: [Part]) -> Pixels {
  claim every part in parts { result >= part.unstacked }
  claim if parts.is_empty() {
    result == 0
  } else {
    any part in parts { result == part.unstacked }
  }

  parts.max_by(part => part.unstacked)?.unstacked else 0
}
