// Finds the ranges of widths at which a screen overflows.
import ./breakpoints {
  breakpoint_below, hides_alike, is_without_hidden, lay_out, same_parts_show, shown_at,
}
import ./layout { overflows_in }
import ./overflow { spills }
import ./parts { Part }
import ./scale { narrowest }
import ./shares { Pixels }

// Both ends are included. With no top, it has every width from its bottom up.
pub data Range { key bottom: Pixels = 0, top: Pixels? = none }

pub spec fn Range.has(self, width: Int) -> Bool {
  @bottom <= width and if @top is some(top) { width <= top }
}

// None is empty, and each is below those before it, with a width between them that's in neither.
spec fn are_apart(ranges: [Range]) -> Bool {
  every at, range in ranges {
    range.has(range.bottom)
      and every above in 0..at { range.top is some(top) and top + 1 < ranges[above].bottom }
  }
}

spec fn is_in(ranges: [Range], width: Int) -> Bool {
  any range in ranges { range.has(width) }
}

// The widest comes first. This works down through the stretches between breakpoints, in each of
// which the same parts show.
pub fn overflow_ranges(root: Part) -> List<Range> {
  claim are_apart(result)
  claim every width: Pixels, shown: Part {
    if is_without_hidden(root, width, shown) { is_in(result, width) == overflows_in(shown, width) }
  }

  var ranges = List<Range>(), top: Pixels? = none
  loop {
    invariant every range in ranges { top is some(limit) and range.bottom > limit }
    invariant every width: Pixels, shown: Part {
      if top is some(limit) and width > limit and is_without_hidden(root, width, shown) {
        is_in(ranges, width) == overflows_in(shown, width)
      }
    }

    bottom = breakpoint_below(root, top)
    if overflow_in(root, Range { bottom, top }) is some(range) { add_below(edit ranges, range) }
    if bottom == 0 { return ranges }
    top = bottom - 1
  }
}

fn overflow_in(root: Part, stretch: Range) -> Range? {
  proved require stretch.has(stretch.bottom)
  proved require every width: Pixels {
    if stretch.has(width) { hides_alike(root, stretch.bottom, width) }
  }

  claim if result is some(range) { range.bottom == stretch.bottom and range.has(range.bottom) }
  claim if result is some(range) and stretch.top is some(limit) {
    range.top is some(top) and top <= limit
  }

  claim every width: Pixels, other: Part {
    if stretch.has(width) and is_without_hidden(root, width, other) {
      (result is some(range) and range.has(width)) == overflows_in(other, width)
    }
  }

  shown = shown_at(root, stretch.bottom)
  prove every width: Pixels, other: Part {
    if stretch.has(width) and is_without_hidden(root, width, other) { other == shown }
  } by {
    if stretch.has(width) and is_without_hidden(root, width, other) {
      same_parts_show(root, stretch.bottom, shown, width, other)
    }
  }

  if shown.never_fits or (stretch.top is some(top) and top < shown.need) { return stretch }
  if shown.need <= stretch.bottom { return none }
  Range { bottom: stretch.bottom, top: shown.need - 1 }
}

// Ranges that touch are one.
fn add_below(edit ranges: List<Range>, range: Range) {
  proved require are_apart(ranges) and range.has(range.bottom)
  proved require every above in ranges { range.top is some(top) and top < above.bottom }
  claim are_apart(ranges) and every other in ranges { other.bottom >= range.bottom }
  claim every width: Int {
    is_in(ranges, width) == (is_in(old ranges, width) or range.has(width))
  }

  if ranges.last() is some(above) and range.top is some(top) and top + 1 == above.bottom {
    ranges[ranges.size - 1].bottom = range.bottom
  } else {
    ranges.push(range)
  }
}

// Every screen overflows when there's no room for its own padding, but no frame is that narrow.
pub fn reported_ranges(root: Part) -> List<Range> {
  claim are_apart(result)

  overflow_ranges(root).filter(range => range.reaches(narrowest))
}

// Whether it has this width, or any wider one.
pub fn Range.reaches(self, width: Int) -> Bool { (@top else width) >= width }

// The width that stands for the range, when its lines are blamed.
pub fn Range.blamed_width(self) -> Pixels { @top else max(@bottom, narrowest) }

pub fn Range.text(self) -> Text {
  match (@bottom, @top) {
    (0, none) => "at every width"
    (0, some(top)) => "at {top} px and below"
    (bottom, none) => "at {bottom} px and up"
    (bottom, some(top)) if bottom == top => "at {top} px"
    (bottom, some(top)) => "from {bottom} to {top} px"
  }
}

// Something is flagged at a width exactly when that width is in a range.
pub proof fn ranges_are_exact(root: Part, width: Pixels) {
  spec overflows = not spills(lay_out(root, width)).is_empty()
  claim overflows == is_in(overflow_ranges(root), width)
  claim if width >= narrowest { overflows == is_in(reported_ranges(root), width) }
}
