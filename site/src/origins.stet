// What must never happen to a line on its way to the sketch, even on a screen that's cut short.
// It's worded without plan.stet, so that the two can't share a mistake. None of this is ever run.
import ./breakpoints { is_without_hidden, shown_children }
import ./layout { Placed, mirrors }
import ./outline { Definition, Line, find_named, invents_no_line }
import ./parts { Part, Sizing, Sketch }
import ./references { contains_itself }
import ./tokens { Token, split_line }
import ./wording { meets_every_min, options_in }

// Each part that's drawn, at any depth, has the number of a line of the outline, and does what that
// line says. It's never narrower than its `min` or `width`, nor wider than its `width` or its
// `max` unflagged.
pub spec fn is_drawn_as_stated(definitions: [Definition], placed: Placed) -> Bool {
  (any definition in definitions {
    any line in definition.body {
      is_from(definitions, line, placed.sketch)
        and if is_own_part(line, placed.sketch) { has_stated_width(line, placed) }
    }
  }) and every child in placed.children { is_drawn_as_stated(definitions, child) }
}

spec fn has_stated_width(line: Line, placed: Placed) -> Bool {
  stated = line.item.settings
  placed.width >= (stated.min else 0)
    and (if stated_max(line) is some(most) { placed.width <= most or placed.is_flagged() })
    and if stated.width is some(width) {
      // A line with both is reported, and is fixed at the larger.
      fixed = max(width, stated.min else 0)
      placed.width == fixed or (placed.width > fixed and placed.is_flagged())
    }
}

// A `max` only counts on a line that stretches, and a larger `min` takes its place.
spec fn stated_max(line: Line) -> Int? {
  stated = line.item.settings
  :part(kind) = line.item.subject else return none
  if stated.width is not none or (stated.grow else u16(kind.stretches)) == 0 { return none }
  Int(max(try stated.max, stated.min else 0))
}

// A line draws its own part, with its link, and a list draws its labels too. A `use` draws nothing
// itself, unless its piece is missing or really does contain itself, and then it says which.
pub spec fn is_from(definitions: [Definition], line: Line, sketch: Sketch) -> Bool {
  sketch.line == line.number and match line.item.subject {
    :part(kind) if kind == sketch.kind => not sketch.is_stand_in
      and (line.item.link is none or sketch.link == line.item.link)
      and sketch.from == line.item.settings.from
      and sketch.under == line.item.settings.under
    :part(kind) => not sketch.is_stand_in and kind == :list and sketch.kind == :text
    :piece(name) => sketch.is_stand_in and match find_named(definitions, :piece, name) {
      none => sketch.label == "No piece “{name}”"
      some(at) => sketch.label == "“{name}” contains itself" and contains_itself(definitions, at)
    }
  }
}

spec fn is_own_part(line: Line, sketch: Sketch) -> Bool { line.item.subject == :part(sketch.kind) }

// What has to be true of a tree for it to be drawn as stated, at any width.
pub spec fn is_sized_as_stated(definitions: [Definition], part: Part) -> Bool {
  (any definition in definitions {
    any line in definition.body {
      is_from(definitions, line, part.sketch)
        and if is_own_part(line, part.sketch) { has_stated_sizing(line, part.sizing) }
    }
  }) and every child in part.children { is_sized_as_stated(definitions, child) }
}

spec fn has_stated_sizing(line: Line, sizing: Sizing) -> Bool {
  stated = line.item.settings
  sizing.min >= (stated.min else 0)
    and (if stated_max(line) is some(most) { sizing.max == most })
    and if stated.width is some(width) {
      sizing.weight == 0 and sizing.min == max(width, stated.min else 0)
    }
}

pub proof fn hiding_keeps_what_is_stated(
  definitions: [Definition],
  part: Part,
  width: Int,
  shown: Part,
) {
  require is_without_hidden(part, width, shown)
  require every child in part.children { is_sized_as_stated(definitions, child) }
  claim every child in shown.children { is_sized_as_stated(definitions, child) }

  spec kept = shown_children(part, width)
  prove every i in 0..shown.children.size {
    is_sized_as_stated(definitions, shown.children[i])
  } by {
    hiding_keeps_what_is_stated(definitions, kept[i], width, shown.children[i])
  }
}

pub proof fn placing_keeps_what_is_stated(definitions: [Definition], part: Part, placed: Placed) {
  require is_sized_as_stated(definitions, part) and mirrors(part, placed)
  claim is_drawn_as_stated(definitions, placed)

  prove every i in 0..placed.children.size {
    is_drawn_as_stated(definitions, placed.children[i])
  } by {
    placing_keeps_what_is_stated(definitions, part.children[i], placed.children[i])
  }
}

// No part, at any depth, is narrower than any `min` that's typed on its line. A list's `min` is for
// the list and not its labels, and a `use` can't have one.
pub spec fn keeps_every_min(lines: [Str], placed: Placed) -> Bool {
  if not (1 <= placed.sketch.line <= lines.size) { return false }
  tokens = split_line(lines[placed.sketch.line - 1])
  (placed.sketch.is_stand_in
      or is_list_label(tokens, placed.sketch)
      or meets_every_min(options_in(tokens), placed.width))
    and every child in placed.children { keeps_every_min(lines, child) }
}

spec fn is_list_label(tokens: [Token], sketch: Sketch) -> Bool {
  sketch.kind == :text and tokens.first() is some(first) and first.text().lower_ascii() == "list"
}

pub proof fn what_is_stated_has_every_min(lines: [Str], definitions: [Definition], placed: Placed) {
  require invents_no_line(lines, definitions) and is_drawn_as_stated(definitions, placed)
  claim keeps_every_min(lines, placed)

  prove every child in placed.children { keeps_every_min(lines, child) } by {
    what_is_stated_has_every_min(lines, definitions, child)
  }
}
