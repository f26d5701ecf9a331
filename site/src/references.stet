// Checks the names in an outline: the screens that it links to, and the pieces that it uses.
import ./loops { find_loop, is_loop }
import ./outline { Definition, Line, find_named }
import ./problems { Problem }

pub fn check_references(definitions: [Definition]) -> List<Problem> {
  claim reports_broken_links(definitions, result)
  claim reports_loops(definitions, result)
  claim every problem in result { is_deserved(definitions, problem) }

  broken_links(definitions)
    + self_containing(definitions)
    + bad_uses(definitions)
    + duplicates(definitions)
}

pub spec fn has_screen(definitions: [Definition], name: Str) -> Bool {
  any definition in definitions { definition.role == :screen and definition.name == name }
}

pub spec fn reports_broken_links(definitions: [Definition], found: [Problem]) -> Bool {
  every definition in definitions {
    every line in definition.body {
      if line.item.link is some(name) and not has_screen(definitions, name) {
        found.has(Problem { line: line.number, fault: :missing_screen(name) })
      }
    }
  }
}

pub spec fn reports_loops(definitions: [Definition], found: [Problem]) -> Bool {
  every at in 0..definitions.size {
    if contains_itself(definitions, at) {
      any problem in found {
        problem.line == definitions[at].line and problem.fault is :contains_itself(_)
      }
    }
  }
}

pub spec fn contains_itself(definitions: [Definition], at: Size) -> Bool {
  any path: List<Size> { is_loop(pieces_used(definitions), at, path) }
}

// A report of a loop is on a piece's own line, and names the pieces of a real loop from it. One of
// a missing screen is on a line that links to that name, which no screen has.
pub spec fn is_deserved(definitions: [Definition], problem: Problem) -> Bool {
  match problem.fault {
    :contains_itself(names) => any at, piece in definitions {
      piece.role == :piece and piece.line == problem.line and names_a_loop(definitions, at, names)
    }
    :missing_screen(name) => not has_screen(definitions, name) and any definition in definitions {
      any line in definition.body { line.number == problem.line and line.item.link == name }
    }
    else => true
  }
}

spec fn names_a_loop(definitions: [Definition], at: Size, names: [Text]) -> Bool {
  any path: List<Size> {
    is_loop(pieces_used(definitions), at, path)
      and names.size == path.size
      and every i, step in path {
        step < definitions.size and names[i] == definitions[step].name
      }
  }
}

// Whether one of a definition's own lines uses the piece at that position.
pub spec fn uses_piece(definitions: [Definition], user: Definition, used: Size) -> Bool {
  any line in user.body {
    line.item.subject is :piece(name) and find_named(definitions, :piece, name) == used
  }
}

// For each definition, the positions of the pieces that its own lines use.
pub fn pieces_used(definitions: [Definition]) -> List<List<Size>> {
  claim result.size == definitions.size
  claim every at in 0..definitions.size {
    every line in definitions[at].body {
      if line.item.subject is :piece(name) and find_named(definitions, :piece, name) is some(used) {
        result[at].has(used)
      }
    }
  }

  claim every at, definition in definitions {
    every used in result[at] { uses_piece(definitions, definition, used) }
  }

  definitions.map(definition => definition.body.filter_map(line => piece_on(definitions, line)))
}

fn piece_on(definitions: [Definition], line: Line) -> Size? {
  :piece(name) = line.item.subject else return none
  find_named(definitions, :piece, name)
}

fn broken_links(definitions: [Definition]) -> List<Problem> {
  claim reports_broken_links(definitions, result)
  claim every problem in result {
    problem.fault is :missing_screen(_) and is_deserved(definitions, problem)
  }

  var found = List<Problem>()
  for definition in definitions {
    for line in definition.body {
      if line.item.link is some(name) and find_named(definitions, :screen, name) is none {
        found.push(Problem { line: line.number, fault: :missing_screen(name) })
      }
    }
  }

  found
}

fn self_containing(definitions: [Definition]) -> List<Problem> {
  claim reports_loops(definitions, result)
  claim every problem in result { is_deserved(definitions, problem) }

  edges = pieces_used(definitions)
  var found = List<Problem>()
  for at, definition in definitions {
    path = find_loop(edges, at) else continue
    names = path.map(step => definitions[step].name)
    found.push(Problem { line: definition.line, fault: :contains_itself(names) })
  }

  found
}

fn bad_uses(definitions: [Definition]) -> List<Problem> {
  definitions.flat_map(definition => definition.body.filter_map(line => bad_use(definitions, line)))
}

fn bad_use(definitions: [Definition], line: Line) -> Problem? {
  :piece(name) = line.item.subject else return none
  at = piece_on(definitions, line)
    else return Problem { line: line.number, fault: :missing_piece(name) }
  (wanted, given) = (definitions[at].blanks.size, line.item.labels.size)
  if wanted == given { return none }
  Problem { line: line.number, fault: :wrong_label_count(name, wanted, given) }
}

fn duplicates(definitions: [Definition]) -> List<Problem> {
  var found = List<Problem>()
  for at, definition in definitions {
    first = find_named(definitions[..at], definition.role, definition.name) else continue
    found.push(Problem {
      line: definition.line,
      fault: :duplicate(definition.name, definitions[first].line),
    })
  }

  found
}
