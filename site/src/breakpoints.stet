// Leaves out the parts that `from` and `under` hide at a frame's width.
import ./layout { Placed, place }
import ./parts { Part, Sketch }
import ./shares { Pixels }

pub fn lay_out(root: Part, width: Pixels) -> Placed { place(shown_at(root, width), width) }

// Each part is made afresh, so that what it needs is worked out from the parts that are left.
pub fn shown_at(part: Part, width: Pixels) -> Part {
  claim is_without_hidden(part, width, result)

  var children = List<Part>()
  for child in part.children {
    if is_shown(child.sketch, width) { children.push(shown_at(child, width)) }
  }

  Part(part.sketch, part.sizing, children)
}

fn is_shown(sketch: Sketch, width: Pixels) -> Bool {
  width >= (sketch.from else 0) and not (sketch.under is some(under) and width >= under)
}

pub spec fn is_hidden(from: u16?, under: u16?, width: Int) -> Bool {
  (from is some(least) and width < least) or (under is some(limit) and width >= limit)
}

// At every depth, `shown` has just the parts that aren't hidden, unchanged and in order.
pub spec fn is_without_hidden(part: Part, width: Int, shown: Part) -> Bool {
  kept = part.children.filter(child => not is_hidden(child.sketch.from, child.sketch.under, width))
  shown.sketch == part.sketch
    and shown.sizing == part.sizing
    and shown.children.size == kept.size
    and every i, child in shown.children { is_without_hidden(kept[i], width, child) }
}

// The largest `from` or `under` inside the part that's at most `top`, or 0 if there's none.
pub fn breakpoint_below(part: Part, top: Pixels?) -> Pixels {
  var largest: Pixels = 0
  for child in part.children {
    own = max(if_at_most(child.sketch.from, top), if_at_most(child.sketch.under, top))
    largest = max(largest, max(own, breakpoint_below(child, top)))
  }

  largest
}

fn if_at_most(breakpoint: u16?, top: Pixels?) -> Pixels {
  if breakpoint is some(width) and width <= (top else width) { width } else { 0 }
}

pub fn has_breakpoints(root: Part) -> Bool { breakpoint_below(root, none) > 0 }
