// Which screens lead to which.
import ./breakpoints { shown_at }
import ./design { Screen }
import ./parts { Part }
import ./shares { Pixels }

// The names that a part and everything in it link to, each once, in the order that they're drawn.
pub fn targets_of(part: Part) -> List<Text> {
  var targets = List<Text>()
  if part.sketch.link is some(name) { targets.push(name) }
  for child in part.children {
    for name in targets_of(child) {
      if not targets.has(name) { targets.push(name) }
    }
  }

  targets
}

// The screens that someone can get to by following links from the first one. Given a width,
// only the links that show there count.
pub fn reachable_names(screens: [Screen], at: Pixels? = none) -> Set<Text> {
  var reached = Set<Text>(), waiting = List<Text>()
  if screens.first() is some(first) { waiting.push(first.name) }
  while waiting.pop() is some(name) {
    screen = screens.first_where(other => other.name == name) else continue
    if reached.has(name) { continue }
    reached.add(name)
    waiting.append(match at {
      some(width) => targets_of(shown_at(screen.root, width))
      none => targets_of(screen.root)
    })
  }

  reached
}
