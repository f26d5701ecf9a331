// A screen as a tree of parts, each of which knows how much width it needs.
import ./kinds { Kind }
import ./shares { Pixels, Weight }

// What a part looks like, in which frames it shows, and where it came from. `used_at` has the `use`
// lines that brought it to its screen, from the outermost in.
pub data Sketch {
  kind: Kind,
  line: Int,
  used_at: List<Int> = [],
  label: Text = "",
  link: Text? = none,
  height: u16? = none,
  from: u16? = none,
  under: u16? = none,
  is_primary: Bool = false,
  is_stand_in: Bool = false,
}

pub type Flow = down | in_columns | across_if_it_fits | always_across

pub fn Flow.is_row(self) -> Bool { self is :across_if_it_fits | :always_across }

// With a weight of 0 a part is fixed, and `min` is the width that it's meant to have.
pub data Sizing {
  min: Pixels = 0,
  max: Pixels? = none,  // It stretches no further than this.
  weight: Weight = 1,
  label_width: Pixels = 0,
  flow: Flow = :down,
  gap: Pixels = 0,
  pad: Pixels = 0,
  max_columns: u16? = none,  // Without this, a grid may have a column for each part.
}

// The width of the gaps in a row of `count` children.
pub fn Sizing.gaps(self, count: Size) -> Pixels { @gap * max(0, count - 1) }

// The width of a row whose `count` children add up to `total`, with its gaps and padding.
fn Sizing.side_by_side(self, total: Pixels, count: Size) -> Pixels {
  total + @gaps(count) + 2 * @pad
}

// How much of this width it can stretch to.
fn Sizing.up_to_max(self, width: Pixels) -> Pixels { min(width, @max else width) }

// Whether its fixed width or its `max` is less than this.
fn Sizing.is_too_small_for(self, width: Pixels) -> Bool {
  (@weight == 0 and width > @min) or width > @up_to_max(width)
}

pub type Part {
  pub readonly sketch: Sketch,
  pub readonly sizing: Sizing,
  pub readonly children: List<Part>,
  // The width at which its children just fit side by side.
  pub readonly abreast: Pixels,
  // It's never drawn narrower than this.
  pub readonly least: Pixels,
  // With less room than this, it or something in it overflows.
  pub readonly need: Pixels,
  // The least width at which it fits with no row stacked, apart from those in fixed parts. It
  // doesn't ask for more than its `max`, and nor does `need`, unless `least` is more.
  pub readonly unstacked: Pixels,
  // The most room that it takes, or none if nothing stops it stretching. This allows for its `max`,
  // so the layout needn't. If it's less than `least`, the part is flagged at every width.
  pub readonly stretch_limit: Pixels?,
  // Whether it, or something in it, has a fixed width or a `max` that's too small for its contents.
  pub readonly never_fits: Bool,
}
  claim @abreast
    == @children.sum(child => child.need) + @sizing.gaps(@children.size) + 2 * @sizing.pad
  claim @least >= @sizing.min and @least >= @sizing.label_width + 2 * @sizing.pad
  claim if @sizing.flow == :always_across { @least >= @abreast }
  claim if @sizing.weight == 0 { @least == @need }
  // Its least width is never more than something calls for, so it can't be flagged for nothing.
  claim @least == @sizing.min
    or @least == @sizing.label_width + 2 * @sizing.pad
    or (@sizing.flow == :always_across and @least == @abreast)
    or (@sizing.weight == 0 and any child in @children { @least == child.need + 2 * @sizing.pad })
  claim @need >= @least and every child in @children { @need >= @sizing.to_hold(child.need) }
  claim @need == @least or any child in @children { @need == @sizing.to_hold(child.need) }
  claim @unstacked >= @need
  claim if @sizing.weight == 0 {
    @unstacked == @need
  } else if @sizing.flow is :down | :in_columns {
    (every child in @children { @unstacked >= @sizing.to_hold(child.unstacked) })
      and (@unstacked == @need
        or any child in @children { @unstacked == @sizing.to_hold(child.unstacked) })
  } else {
    inside = @children.sum(child => child.unstacked) + @sizing.gaps(@children.size)
    @unstacked == max(@need, @sizing.to_hold(inside))
  }
  // Its unstacked width is no more than its `max`, unless it can't be drawn that narrow.
  claim if @sizing.max is some(most) { @unstacked <= most or @unstacked == @least }
  // A fixed part stops at its own width, and any other at its `max`. A row stops where its children
  // do, if that's sooner, unless none of them is stretchy. They can't stop it short of `least`.
  claim if @sizing.weight == 0 {
    @stretch_limit == min(@sizing.min, @sizing.max else @sizing.min)
  } else if @sizing.flow.is_row() and do_all_stop(@children) {
    inside = @children.sum(child => child.width_when_stopped()) + @sizing.gaps(@children.size)
    full = max(@least, inside + 2 * @sizing.pad)
    @stretch_limit is some(limit) and limit == min(full, @sizing.max else full)
  } else {
    @stretch_limit == @sizing.max
  }
  claim if @stretch_limit is some(limit) { max(@least, limit) >= @unstacked }
  claim @never_fits
    == ((@sizing.weight == 0 and @need > @sizing.min)
      or (@sizing.max is some(most)
        and (@least > most or any child in @children { child.need + 2 * @sizing.pad > most }))
      or @children.any(child => child.never_fits))

spec fn do_all_stop(parts: [Part]) -> Bool {
  (any part in parts { part.sizing.weight > 0 })
    and every part in parts { part.stretch_limit is not none }
}

// The claims say this in place of `final_width`, so that they don't share a slip with the code.
pub spec fn Part.width_when_stopped(self) -> Int { max(@least, @stretch_limit else 0) }

// The width that it asks for, to hold contents that are this wide.
spec fn Sizing.to_hold(self, inside: Int) -> Int {
  padded = inside + 2 * @pad
  if @weight > 0 and @max is some(most) and most < padded { most } else { padded }
}

pub fn Part.new(take sketch: Sketch, sizing: Sizing, take children: List<Part>) -> Part {
  claim result.sketch == sketch and result.sizing == sizing and result.children == children

  abreast = sizing.side_by_side(children.sum(child => child.need), children.size)
  for_itself = width_for_itself(sizing, abreast)

  // Its children can go one below another, so it only has to hold the one that needs most.
  largest_need = children.max_by(child => child.need)?.need else 0
  with_contents = max(for_itself, largest_need + 2 * sizing.pad)

  // A fixed part grows to hold its contents, so that they don't run over its neighbors.
  least = if sizing.weight == 0 { with_contents } else { for_itself }
  need = max(least, sizing.up_to_max(with_contents))
  unstacked = unstacked_width(sizing, children, need)
  stretch_limit = limit_of(sizing, children, least)
  never_fits = sizing.is_too_small_for(with_contents) or children.any(child => child.never_fits)
  Part { sketch, sizing, children, abreast, least, need, unstacked, stretch_limit, never_fits }
}

// The width that it keeps even while its children stick out: its minimum, or room for its label. A
// row that can't stack keeps room for all its children too.
fn width_for_itself(sizing: Sizing, abreast: Pixels) -> Pixels {
  when_empty = max(sizing.min, sizing.label_width + 2 * sizing.pad)
  if sizing.flow == :always_across { max(when_empty, abreast) } else { when_empty }
}

fn unstacked_width(sizing: Sizing, children: [Part], need: Pixels) -> Pixels {
  if sizing.weight == 0 { return need }

  with_nothing_stacked = if sizing.flow.is_row() {
    sizing.side_by_side(children.sum(child => child.unstacked), children.size)
  } else {
    largest_unstacked(children) + 2 * sizing.pad
  }

  max(need, sizing.up_to_max(with_nothing_stacked))
}

fn limit_of(sizing: Sizing, children: [Part], least: Pixels) -> Pixels? {
  if sizing.weight == 0 { return sizing.up_to_max(sizing.min) }

  stops_with_children = sizing.flow.is_row()
    and children.any(child => child.sizing.weight > 0)
    and children.all(child => child.stretch_limit is not none)
  if not stops_with_children { return sizing.max }

  full = sizing.side_by_side(children.sum(child => child.final_width() else 0), children.size)
  sizing.up_to_max(max(least, full))
}

// Its width once it has stopped stretching, if it ever does. A limit squeezes nothing.
pub fn Part.final_width(self) -> Pixels? { @stretch_limit.map(limit => max(limit, @least)) }

pub fn largest_unstacked(parts: [Part]) -> Pixels {
  claim every part in parts { result >= part.unstacked }
  claim if parts.is_empty() {
    result == 0
  } else {
    any part in parts { result == part.unstacked }
  }

  parts.max_by(part => part.unstacked)?.unstacked else 0
}
