// Leaves out the parts that `from` and `under` hide at a frame's width.
import ./layout { Placed, mirrors, place }
import ./parts { Part, Sketch }
import ./shares { Pixels }

part lemmas/breakpoints

pub fn lay_out(root: Part, width: Pixels) -> Placed { place(shown_at(root, width), width) }

// A screen is laid out exactly as any tree would be that has only its shown parts.
pub proof fn hidden_parts_change_nothing(root: Part, width: Pixels, bare: Part) {
  require is_without_hidden(root, width, bare)
  claim lay_out(root, width) == place(bare, width)

  same_parts_show(root, width, shown_at(root, width), width, bare)
}

// No part is drawn in a frame that's narrower than its `from`, or as wide as its `under`.
pub proof fn nothing_hidden_is_drawn(root: Part, width: Pixels) {
  claim has_nothing_hidden(lay_out(root, width), width)

  placing_shows_nothing_hidden(root, width, shown_at(root, width), lay_out(root, width))
}

spec fn has_nothing_hidden(placed: Placed, width: Int) -> Bool {
  every child in placed.children {
    (if child.sketch.from is some(from) { width >= from })
      and (if child.sketch.under is some(under) { width < under })
      and has_nothing_hidden(child, width)
  }
}

// Each part is made afresh, so that what it needs is worked out from the parts that are left.
pub fn shown_at(part: Part, width: Pixels) -> Part {
  claim is_without_hidden(part, width, result)

  var children = List<Part>()
  for at, child in part.children {
    spec kept = part.children[..at].filter(it => not is_hidden(it.sketch, width))

    invariant children.size == kept.size
    invariant every i, shown in children { is_without_hidden(kept[i], width, shown) }

    if is_shown(child.sketch, width) { children.push(shown_at(child, width)) }
  }

  Part(part.sketch, part.sizing, children)
}

fn is_shown(sketch: Sketch, width: Pixels) -> Bool {
  width >= (sketch.from else 0) and not (sketch.under is some(under) and width >= under)
}

spec fn is_hidden(sketch: Sketch, width: Int) -> Bool {
  (sketch.from is some(from) and width < from) or (sketch.under is some(under) and width >= under)
}

pub spec fn shown_children(part: Part, width: Int) -> [Part] {
  part.children.filter(child => not is_hidden(child.sketch, width))
}

// At every depth, `shown` has just the parts that aren't hidden, unchanged and in order.
pub spec fn is_without_hidden(part: Part, width: Int, shown: Part) -> Bool {
  kept = shown_children(part, width)
  shown.sketch == part.sketch
    and shown.sizing == part.sizing
    and shown.children.size == kept.size
    and every i, child in shown.children { is_without_hidden(kept[i], width, child) }
}

// Whether each part inside it is hidden at both widths or at neither.
pub spec fn hides_alike(part: Part, width: Int, other: Int) -> Bool {
  every child in part.children {
    is_hidden(child.sketch, width) == is_hidden(child.sketch, other)
      and hides_alike(child, width, other)
  }
}

// The largest `from` or `under` inside the part that's at most `top`, or 0 if there's none.
pub fn breakpoint_below(part: Part, top: Pixels?) -> Pixels {
  claim if top is some(limit) { result <= limit }
  claim every bottom: Int, width: Int {
    if result <= bottom <= width and (if top is some(limit) { width <= limit }) {
      hides_alike(part, bottom, width)
    }
  }

  var largest: Pixels = 0
  for at, child in part.children {
    invariant if top is some(limit) { largest <= limit }
    invariant every bottom: Int, width: Int {
      if largest <= bottom <= width and (if top is some(limit) { width <= limit }) {
        every done in part.children[..at] {
          is_hidden(done.sketch, bottom) == is_hidden(done.sketch, width)
            and hides_alike(done, bottom, width)
        }
      }
    }

    own = max(if_at_most(child.sketch.from, top), if_at_most(child.sketch.under, top))
    largest = max(largest, max(own, breakpoint_below(child, top)))
  }

  largest
}

fn if_at_most(breakpoint: u16?, top: Pixels?) -> Pixels {
  if breakpoint is some(width) and width <= (top else width) { width } else { 0 }
}

pub fn has_breakpoints(root: Part) -> Bool { breakpoint_below(root, none) > 0 }
