// Finds the parts and the lines to blame when a screen overflows.
import ./breakpoints { lay_out }
import ./layout { Placed }
import ./parts { Part, Sizing, Sketch }
import ./shares { Pixels }

// A part that's wider than its room.
pub data Spill { sketch: Sketch, sizing: Sizing, width: Pixels, room: Pixels }

pub fn spills(placed: Placed) -> List<Spill> {
  claim result.is_empty() == not placed.has_overflow
  claim result == flagged_parts(placed)
  claim every spill in result { spill.width > spill.room }

  var found = List<Spill>()
  if placed.is_flagged() {
    found.push(Spill {
      sketch: placed.sketch,
      sizing: placed.sizing,
      width: placed.width,
      room: placed.room,
    })
  }

  for at, child in placed.children {
    invariant (found.size > 0)
      == (placed.is_flagged() or any i in 0..at { placed.children[i].has_overflow })

    found.append(spills(child))
  }

  found
}

// Each part that's wider than its room, in the order that they're drawn.
spec fn flagged_parts(placed: Placed) -> [Spill] {
  inside = placed.children.flat_map(child => flagged_parts(child))
  if placed.width <= placed.room { return inside }
  [Spill { sketch: placed.sketch, sizing: placed.sizing, width: placed.width, room: placed.room }]
    + inside
}

spec fn Spill.excess(self) -> Int { @width - @room }

// A line in a list or a piece can spill many times over. This keeps the worst for each line.
pub fn worst_by_line(all: [Spill]) -> List<Spill> {
  claim every kept in result { all.has(kept) }
  claim every spill in all { has_as_bad_on_line(result, spill) }
  claim is_worst_first(result)

  worst_first = all.sorted_by(spill => spill.room - spill.width)
  var worst = Map<Int, Spill>()
  for at, spill in worst_first {
    invariant every line, kept in worst { kept.sketch.line == line and all.has(kept) }
    invariant every i in 0..at { has_as_bad_on_line(worst.values(), worst_first[i]) }
    invariant every kept in worst.values() {
      every i in at..worst_first.size { kept.excess() >= worst_first[i].excess() }
    }

    invariant is_worst_first(worst.values())

    spec before = worst.values()
    if not worst.has(spill.sketch.line) {
      prove every kept in before { kept.sketch.line != spill.sketch.line }
      worst[spill.sketch.line] = spill
      prove worst.values() == before + [spill]
    }
  }

  worst.values()
}

spec fn has_as_bad_on_line(listed: [Spill], spill: Spill) -> Bool {
  any kept in listed {
    kept.sketch.line == spill.sketch.line and kept.excess() >= spill.excess()
  }
}

// Whether they go from worst to mildest, with no line listed twice.
spec fn is_worst_first(listed: [Spill]) -> Bool {
  every later in 0..listed.size {
    every earlier in 0..later {
      listed[earlier].sketch.line != listed[later].sketch.line
        and listed[earlier].excess() >= listed[later].excess()
    }
  }
}

pub fn lines_to_blame(all: [Spill]) -> List<Int> {
  claim are_lines_of(all, result)

  worst_by_line(all).map(spill => spill.sketch.line)
}

// Whether these are the lines of all the spills, and no others.
spec fn are_lines_of(all: [Spill], lines: [Int]) -> Bool {
  (every spill in all { lines.has(spill.sketch.line) }) and every line in lines {
    any spill in all { spill.sketch.line == line }
  }
}

pub fn lines_blamed_at(root: Part, width: Pixels) -> List<Int> {
  claim are_lines_of(flagged_parts(lay_out(root, width)), result)

  lines_to_blame(spills(lay_out(root, width)))
}

pub fn Spill.message(self) -> Text {
  kind = @sketch.kind.name
  source = if @sketch.used_at.last() is some(line) { " It's used from line {line}." } else { "" }
  if @sizing.weight == 0 and @room == @sizing.min {
    "This {kind} is fixed at {@room} px, but what's in it needs {@width}.{source}"
  } else if @sizing.flow == :always_across {
    "This row can't stack. It needs {@width} px, and has {@room}.{source}"
  } else if @sizing.max == @room {
    "This {kind} needs {@width} px, but its max is {@room}.{source}"
  } else {
    "This {kind} needs {@width} px, and has {@room}.{source}"
  }
}
