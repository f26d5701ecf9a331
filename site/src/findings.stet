// Sorts a screen's overflows into the cases that the verdict, the ruler and All screens tell apart.
import ./breakpoints { has_breakpoints }
import ./parts { Part }
import ./ranges { Range, reported_ranges }
import ./scale { narrowest }
import ./shares { Pixels }

// Here even an empty screen has no room for its own padding, but no frame is this narrow.
const padding_overflow = narrowest - 1

pub type Extent =
  // It fits in every frame. Without breakpoints, the ruler marks where its padding would overflow.
  | nowhere(marks_padding: Bool)
  // Its only range runs all the way down, so it's told by its top.
  | up_to(top: Pixels)
  // With breakpoints, the lines to blame can differ from width to width, so the verdict names those
  // in the narrowest frame. Without, it only lists those at the width that's showing.
  | everywhere(blames_narrowest: Bool)
  // Anything else is told range by range.
  | in_ranges

pub data Findings { ranges: List<Range>, extent: Extent }

pub const no_findings = Findings { ranges: [], extent: :nowhere(marks_padding: false) }

pub fn findings_for(root: Part) -> Findings {
  ranges = reported_ranges(root)
  extent: Extent = match ranges {
    [] => :nowhere(marks_padding: not has_breakpoints(root))
    [Range { bottom: 0, top: some(top) }] => :up_to(top)
    [Range { bottom: 0, top: none }] => :everywhere(blames_narrowest: has_breakpoints(root))
    else => :in_ranges
  }

  Findings { ranges, extent }
}

// The ranges that the ruler shades.
pub fn Findings.shaded(self) -> List<Range> {
  if @extent is :nowhere(true) { [Range { top: padding_overflow }] } else { @ranges }
}

// If one width says it all, this is that: the screen overflows there and below, and fits above.
pub fn Findings.only_top(self) -> Pixels? {
  match @extent {
    :nowhere(_) => padding_overflow
    :up_to(top) => top
    :everywhere(_) | :in_ranges => none
  }
}
