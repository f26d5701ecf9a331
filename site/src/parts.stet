// A screen as a tree of parts, each of which knows how much width it needs.
import ./kinds { Kind }
import ./shares { Pixels, Weight }

// What a part looks like, in which frames it shows, and where it came from. `used_at` has the `use`
// lines that brought it to its screen, from the outermost in.
pub data Sketch {
  kind: Kind,
  line: Int,
  used_at: List<Int> = [],
  label: Text = "",
  link: Text? = none,
  height: u16? = none,
  from: u16? = none,
  under: u16? = none,
  is_primary: Bool = false,
  is_stand_in: Bool = false,
}

pub type Flow = down | in_columns | across_if_it_fits | always_across

pub fn Flow.is_row(self) -> Bool { self is :across_if_it_fits | :always_across }

// With a weight of 0 a part is fixed, and `min` is the width that it's meant to have.
pub data Sizing {
  min: Pixels = 0,
  max: Pixels? = none,  // It stretches no further than this.
  weight: Weight = 1,
  label_width: Pixels = 0,
  flow: Flow = :down,
  gap: Pixels = 0,
  pad: Pixels = 0,
  max_columns: u16? = none,  // Without this, a grid may have a column for each part.
}

// The width of the gaps in a row of `count` children.
pub fn Sizing.gaps(self, count: Size) -> Pixels { @gap * max(0, count - 1) }

// How much of this width it can stretch to.
pub fn Sizing.up_to_max(self, width: Pixels) -> Pixels { min(width, @max else width) }

pub type Part {
  pub readonly sketch: Sketch,
  pub readonly sizing: Sizing,
  pub readonly children: List<Part>,
  // The width at which its children just fit side by side.
  pub readonly abreast: Pixels,
  // It's never drawn narrower than this.
  pub readonly least: Pixels,
  // With less room than this, it or something in it overflows.
  pub readonly need: Pixels,
  // The least width at which it fits with no row stacked, apart from those in fixed parts. It
  // doesn't ask for more than its `max`, and nor does `need`, unless `least` is more.
  pub readonly unstacked: Pixels,
  // It's never drawn wider than this. It's none if nothing stops it stretching.
  pub readonly widest: Pixels?,
  // Whether it, or something in it, has a fixed width or a `max` that's too small for its contents.
  pub readonly never_fits: Bool,
}
  claim @abreast
    == @children.sum(child => child.need) + @sizing.gaps(@children.size) + 2 * @sizing.pad
  claim @least >= @sizing.min and @least >= @sizing.label_width + 2 * @sizing.pad
  claim if @sizing.flow == :always_across { @least >= @abreast }
  claim if @sizing.weight == 0 { @least == @need }
  // Its least width is never more than something calls for, so it can't be flagged for nothing.
  claim @least == @sizing.min
    or @least == @sizing.label_width + 2 * @sizing.pad
    or (@sizing.flow == :always_across and @least == @abreast)
    or (@sizing.weight == 0 and any child in @children { @least == child.need + 2 * @sizing.pad })
  claim @need >= @least and every child in @children { @need >= @sizing.to_hold(child.need) }
  claim @need == @least or any child in @children { @need == @sizing.to_hold(child.need) }
  claim @unstacked >= @need
  claim if @sizing.weight == 0 {
    @unstacked == @need
  } else if @sizing.flow is :down | :in_columns {
    (every child in @children { @unstacked >= @sizing.to_hold(child.unstacked) })
      and (@unstacked == @need
        or any child in @children { @unstacked == @sizing.to_hold(child.unstacked) })
  } else {
    inside = @children.sum(child => child.unstacked) + @sizing.gaps(@children.size)
    @unstacked == max(@need, @sizing.to_hold(inside))
  }
  // Its unstacked width is no more than its `max`, unless it can't be drawn that narrow.
  claim if @sizing.max is some(most) { @unstacked <= most or @unstacked == @least }
  // It stops at its `max`. A row stops where its children do, if that's sooner, unless none of them
  // is stretchy. Neither can make it narrower than its least width.
  claim if @sizing.weight == 0 {
    @widest == @least
  } else if @sizing.flow.is_row() and do_all_stop(@children) {
    full = @children.sum(child => child.widest else 0) + @sizing.gaps(@children.size)
    @widest is some(widest) and widest == max(@least, @sizing.to_hold(full))
  } else if @sizing.max is some(most) {
    @widest == max(@least, most)
  } else {
    @widest is none
  }
  claim if @widest is some(widest) { widest >= @unstacked }
  claim @never_fits
    == ((@sizing.weight == 0 and @need > @sizing.min)
      or (@sizing.max is some(most)
        and (@least > most or any child in @children { child.need + 2 * @sizing.pad > most }))
      or @children.any(child => child.never_fits))

spec fn do_all_stop(parts: [Part]) -> Bool {
  (any part in parts { part.sizing.weight > 0 }) and every part in parts { part.widest is not none }
}

// The width that it asks for, to hold contents that are this wide.
spec fn Sizing.to_hold(self, inside: Int) -> Int {
  padded = inside + 2 * @pad
  if @weight > 0 and @max is some(most) and most < padded { most } else { padded }
}

pub fn Part.new(take sketch: Sketch, sizing: Sizing, take children: List<Part>) -> Part {
  claim result.sketch == sketch and result.sizing == sizing and result.children == children

  padding = 2 * sizing.pad
  abreast = children.sum(child => child.need) + sizing.gaps(children.size) + padding
  own = max(sizing.min, sizing.label_width + padding)
  rigid = if sizing.flow == :always_across { max(own, abreast) } else { own }
  widest_child = children.max_by(child => child.need)?.need else 0
  whole = max(rigid, widest_child + padding)

  // A fixed part grows to hold its contents, so that they don't run over its neighbors.
  least = if sizing.weight == 0 { whole } else { rigid }
  need = max(least, sizing.up_to_max(whole))
  never_fits = (sizing.weight == 0 and whole > sizing.min)
    or whole > sizing.up_to_max(whole)
    or children.any(child => child.never_fits)

  unstacked_inside = if sizing.flow.is_row() {
    children.sum(child => child.unstacked) + sizing.gaps(children.size)
  } else {
    widest_unstacked(children)
  }

  wanted = sizing.up_to_max(unstacked_inside + padding)
  unstacked = if sizing.weight == 0 { need } else { max(need, wanted) }
  widest = stretch_limit(sizing, children).map(limit => max(limit, least))
  Part { sketch, sizing, children, abreast, least, need, unstacked, widest, never_fits }
}

fn stretch_limit(sizing: Sizing, children: [Part]) -> Pixels? {
  if sizing.weight == 0 { return sizing.min }

  stops_with_children = sizing.flow.is_row()
    and children.any(child => child.sizing.weight > 0)
    and children.all(child => child.widest is not none)
  if not stops_with_children { return sizing.max }

  inside = children.sum(child => child.widest else 0) + sizing.gaps(children.size)
  sizing.up_to_max(inside + 2 * sizing.pad)
}

pub fn widest_unstacked(parts: [Part]) -> Pixels {
  claim every part in parts { result >= part.unstacked }
  claim if parts.is_empty() {
    result == 0
  } else {
    any part in parts { result == part.unstacked }
  }

  parts.max_by(part => part.unstacked)?.unstacked else 0
}
