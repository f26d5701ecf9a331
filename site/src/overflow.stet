// Finds the first width at which a screen overflows as it's made narrower, and the parts to blame.
import ./layout { Placed, place }
import ./parts { Part, Sizing, Sketch }
import ./shares { Pixels }

pub type Overflow = at_every_width | at_or_below(Int)

pub fn first_overflow(root: Part) -> Overflow {
  if root.never_fits { :at_every_width } else { :at_or_below(root.need - 1) }
}

// Something overflows at that width and at every narrower one, and nothing does at any wider one.
pub proof fn first_overflow_is_exact(root: Part, width: Pixels) {
  claim spills(place(root, width)).is_empty()
    == (first_overflow(root) is :at_or_below(first) and width > first)
}

// A part that's wider than its room.
pub data Spill { sketch: Sketch, sizing: Sizing, width: Pixels, room: Pixels }

pub fn spills(placed: Placed) -> List<Spill> {
  claim result.is_empty() == not placed.has_overflow
  claim result.size == flagged_count(placed)
  claim every spill in result { spill.width > spill.room }

  var found = List<Spill>()
  if placed.is_flagged() {
    found.push(Spill {
      sketch: placed.sketch,
      sizing: placed.sizing,
      width: placed.width,
      room: placed.room,
    })
  }

  for at, child in placed.children {
    invariant (found.size > 0)
      == (placed.is_flagged() or any i in 0..at { placed.children[i].has_overflow })

    found.append(spills(child))
  }

  found
}

spec fn flagged_count(placed: Placed) -> Int {
  Int(placed.width > placed.room) + placed.children.sum(child => flagged_count(child))
}

// A line in a list or a piece can spill many times over. This keeps the worst for each line.
pub fn worst_by_line(all: [Spill]) -> List<Spill> {
  var worst = Map<Int, Spill>()
  for spill in all.sorted_by(spill => spill.room - spill.width) {
    if not worst.has(spill.sketch.line) { worst[spill.sketch.line] = spill }
  }

  worst.values()
}

pub fn lines_blamed_at(root: Part, width: Pixels) -> List<Int> {
  worst_by_line(spills(place(root, width))).map(spill => spill.sketch.line)
}

pub fn Spill.message(self) -> Text {
  kind = @sketch.kind.name
  source = if @sketch.used_at.last() is some(line) { " It's used from line {line}." } else { "" }
  if @sizing.weight == 0 and @room == @sizing.min {
    "This {kind} is fixed at {@room} px, but what's in it needs {@width}.{source}"
  } else if @sizing.flow == :always_across {
    "This row can't stack. It needs {@width} px, and has {@room}.{source}"
  } else {
    "This {kind} needs {@width} px, and has {@room}.{source}"
  }
}
