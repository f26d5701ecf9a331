// Puts a screen's links one above another, so that the right one takes a click where they overlap.
import ./expand { max_nesting }
import ./layout { Placed }

// There's one for each part. A link is above those around it, and one that sticks out, or is in a
// part that does, is above those that it can reach.
pub data Layer { level: Int, children: List<Layer> }

// Where nothing sticks out, a link's level counts it and the links around it. Parts only nest so
// deep, so any level above this one is above all those links.
const highest_ordinary_level = max_nesting

pub fn layers_of(root: Placed) -> Layer {
  var highest = highest_ordinary_level
  layer_for(root, 0, edit highest)
}

fn layer_for(placed: Placed, around: Int, edit highest: Int) -> Layer {
  level = if placed.is_flagged() {
    highest + 1
  } else {
    around + Int(placed.sketch.link is not none)
  }

  highest = max(highest, level)

  // A part only sticks out to the right, over those that come after it, so they go first.
  var children = List<Layer>()
  for _, child in reverse placed.children { children.push(layer_for(child, level, edit highest)) }
  children.reverse()
  Layer { level, children }
}
