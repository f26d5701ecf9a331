// Everything that follows from an outline's text: its screens, and what's wrong with it.
import ./breakpoints { lay_out, shown_at }
import ./expand { expand_screen, max_nesting, max_parts }
import ./origins {
  hiding_keeps_what_is_stated, is_drawn_as_stated, is_sized_as_stated, keeps_every_min,
  placing_keeps_what_is_stated, what_is_stated_has_every_min,
}
import ./outline { Definition, find_named, read_outline }
import ./parts { Part }
import ./plan { fills_its_frame, is_built_from }
import ./problems { Problem }
import ./references { check_references, is_deserved, reports_broken_links, reports_loops }
import ./shares { Pixels }
import ./tokens { split_line }

pub data Screen { key name: Text, line: Int, last_line: Int, root: Part, is_cut_short: Bool }

pub data Design { screens: List<Screen>, problems: List<Problem> }

pub fn read_design(text: Str) -> Design {
  claim every problem in read_outline(text).problems { result.problems.has(problem) }
  claim reports_broken_links(read_outline(text).definitions, result.problems)
  claim reports_loops(read_outline(text).definitions, result.problems)
  claim every problem in result.problems { is_deserved(read_outline(text).definitions, problem) }
  claim every definition in read_outline(text).definitions {
    if definition.role == :screen {
      any screen in result.screens { screen.name == definition.name }
    }
  }

  claim every screen in result.screens {
    is_as_written(read_outline(text).definitions, screen, result.problems)
  }

  claim every screen in result.screens {
    every part in screen.root.children { is_sized_as_stated(read_outline(text).definitions, part) }
  }

  claim every screen in result.screens { fills_its_frame(screen.root) }

  source = read_outline(text)
  var screens = List<Screen>(), too_large = List<Problem>()
  for at, definition in source.definitions {
    invariant every screen in screens { is_as_written(source.definitions, screen, too_large) }

    if find_named(source.definitions, :screen, definition.name) != at { continue }
    expansion = expand_screen(source.definitions, definition)
    if expansion.is_cut_short {
      too_large.push(Problem { line: definition.line, fault: :too_large(max_parts, max_nesting) })
    }

    last_line = definition.body.last()?.number else definition.line
    screens.push(Screen {
      name: definition.name,
      line: definition.line,
      last_line,
      root: expansion.root,
      is_cut_short: expansion.is_cut_short,
    })
  }

  Design { screens, problems: source.problems + check_references(source.definitions) + too_large }
}

// A screen has just the parts that its lines ask for, unless it's marked and reported as cut short.
spec fn is_as_written(definitions: [Definition], screen: Screen, problems: [Problem]) -> Bool {
  at = find_named(definitions, :screen, screen.name) else return false
  is_reported = any problem in problems {
    problem.line == screen.line and problem.fault is :too_large(_, _)
  }

  screen.line == definitions[at].line
    and if screen.is_cut_short {
      is_reported
    } else {
      is_built_from(definitions, definitions[at], screen.root)
    }
}

// For any text and at any width, every part that's drawn keeps its line's sizes and link.
pub proof fn screens_are_drawn_as_stated(text: Str, screen: Screen, width: Pixels) {
  require read_design(text).screens.has(screen)

  spec definitions = read_outline(text).definitions
  spec shown = shown_at(screen.root, width)
  spec drawn = lay_out(screen.root, width).children
  claim every i in 0..drawn.size { is_drawn_as_stated(definitions, drawn[i]) } by {
    hiding_keeps_what_is_stated(definitions, screen.root, width, shown)
    placing_keeps_what_is_stated(definitions, shown.children[i], drawn[i])
  }
}

// For any text and at any width, no part is narrower than any `min` on its line.
pub proof fn no_minimum_is_dropped(text: Str, screen: Screen, width: Pixels) {
  require read_outline(text) returns _
  require read_design(text).screens.has(screen)

  spec definitions = read_outline(text).definitions
  spec shown = shown_at(screen.root, width)
  spec drawn = lay_out(screen.root, width).children
  claim every i in 0..drawn.size { keeps_every_min(text.lines(), drawn[i]) } by {
    hiding_keeps_what_is_stated(definitions, screen.root, width, shown)
    placing_keeps_what_is_stated(definitions, shown.children[i], drawn[i])
    what_is_stated_has_every_min(text.lines(), definitions, drawn[i])
  }
}

// Wherever an arrow is typed, it leads to a screen that's drawn, or else its line is reported.
pub proof fn no_arrow_is_a_silent_dead_end(text: Str, number: Int) {
  require read_outline(text) returns _
  require 1 <= number <= text.lines().size and split_line(text.lines()[number - 1]).has(:arrow)
  require every problem in read_design(text).problems { problem.line != number }
  claim any definition in read_outline(text).definitions {
    any line in definition.body {
      line.number == number
        and any screen in read_design(text).screens { line.item.link == screen.name }
    }
  }
}

pub fn Design.screen_at(self, line: Int) -> Text? {
  @screens.first_where(screen => screen.line <= line <= screen.last_line)?.name
}

pub fn Design.screen_named(self, name: Str) -> read Screen? {
  @screens.first_where(screen => screen.name == name)
}
