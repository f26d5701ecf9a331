// Decides which links get a blue ring, because nothing else would be sure to show them blue.
import unicode
import ./layout { Placed }

const smallest_clear_picture = 16

pub type Ring = absent | close | around_flag

// A part can only be covered by a neighbor if it sticks out of a part with a `max`, in a row or a
// grid. These are the steps to that, on the way down from the screen.
pub type Surroundings = open | among_neighbors | held_by_max | may_be_covered

// The surroundings of the part's own link, and of its children.
pub fn Surroundings.inside(self, placed: Placed) -> Surroundings {
  match self {
    :open if placed.sets_side_by_side() => :among_neighbors
    :among_neighbors if placed.sizing.max is not none => :held_by_max
    :held_by_max if placed.is_flagged() => :may_be_covered
    else => self
  }
}

// Where the ring is all that shows blue, it goes around a flag's red line, and not over it.
pub fn ring_for(placed: Placed, surroundings: Surroundings) -> Ring {
  if has_ink(placed) {
    if surroundings == :may_be_covered { :close } else { :absent }
  } else {
    if placed.is_flagged() { :around_flag } else { :close }
  }
}

// Whether the part itself has a border, a picture or letters, which its link turns blue.
fn has_ink(placed: Placed) -> Bool {
  match placed.sketch.kind {
    :card | :button | :field | :select | :checkbox | :switch | :image => true
    :avatar | :icon => placed.width >= smallest_clear_picture
    :heading | :text | :link | :tag => has_letters(placed.sketch.label)
    :row | :column | :grid | :list | :divider | :space => false
  }
}

// Emoji keep their own colors, and these two marks can make one of a letter or a digit.
fn has_letters(label: Str) -> Bool {
  if label.contains("\u{fe0f}") or label.contains("\u{20e3}") { return false }
  label.chars.any(
    c => (unicode.is_letter(c) or c.is_digit()) and not unicode.is_default_ignorable(c)
  )
}
