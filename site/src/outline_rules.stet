// What reading a whole outline is proved to do with its lines. None of this is ever run.
part of outline

// Each of the first `count` lines is blank, begins a screen or a piece, is in one, or is reported.
spec fn loses_no_line(
  lines: [Str],
  count: Int,
  definitions: [Definition],
  found: [Problem],
) -> Bool {
  every at in 0..min(count, lines.size) {
    is_accounted_for(at + 1, split_line(lines[at]), definitions, found)
  }
}

spec fn is_accounted_for(
  number: Int,
  tokens: [Token],
  definitions: [Definition],
  found: [Problem],
) -> Bool {
  if tokens.size == 0 { return true }
  if role_in(tokens) is not none {
    any definition in definitions { definition.line == number }
  } else if definitions.size > 0 and definitions[0].line < number {
    any definition in definitions {
      any line in definition.body { line.number == number }
    }
  } else {
    any problem in found {
      problem.line == number and problem.fault == :outside_any_screen
    }
  }
}

// Each screen, piece and line says what the text does at its number.
pub spec fn invents_no_line(lines: [Str], definitions: [Definition]) -> Bool {
  every definition in definitions {
    1 <= definition.line <= lines.size
      and is_header(split_line(lines[definition.line - 1]), definition.role, definition.name)
      and every line in definition.body {
        1 <= line.number <= lines.size
          and is_read_from(split_line(lines[line.number - 1]), line.item)
      }
  }
}

spec fn is_header(tokens: [Token], role: Role, name: Str) -> Bool {
  if tokens.size == 0 { return false }
  written = name_in(tokens[1..].filter(word => not is_braced(word)))
  role_in(tokens) == role and if written == [] { name == "Untitled" } else { name == written }
}

// A line that loses a `min` or a `width`, by a bad number or by giving it twice, is reported.
spec fn reports_lost_sizes(lines: [Str], definitions: [Definition], found: [Problem]) -> Bool {
  every definition in definitions {
    every line in definition.body {
      (1 <= line.number <= lines.size
          and keeps_every_size(split_line(lines[line.number - 1]), line.item))
        or any problem in found { problem.line == line.number }
    }
  }
}

// On each of the first `count` lines, of whatever sort, an arrow makes a link or is reported.
spec fn ignores_no_arrow(
  lines: [Str],
  count: Int,
  definitions: [Definition],
  found: [Problem],
) -> Bool {
  every at in 0..min(count, lines.size) {
    heeds_arrow(at + 1, split_line(lines[at]), definitions)
      or any problem in found { problem.line == at + 1 }
  }
}

spec fn heeds_arrow(number: Int, tokens: [Token], definitions: [Definition]) -> Bool {
  if tokens.has(:arrow) {
    any definition in definitions {
      any line in definition.body { line.number == number and line.item.link is not none }
    }
  }
}

// The lines keep their order, so each is in the nearest screen or piece above it.
spec fn are_in_order(definitions: [Definition], last_line: Int) -> Bool {
  every at, definition in definitions {
    end = if at + 1 < definitions.size { definitions[at + 1].line } else { last_line + 1 }
    definition.line < end and every i, line in definition.body {
      (if i == 0 { definition.line } else { definition.body[i - 1].number }) < line.number < end
    }
  }
}

// No line is inside a control or a `use`, where it wouldn't be drawn.
spec fn is_well_nested(body: [Line]) -> Bool {
  every at, line in body {
    0 <= line.depth <= if at == 0 { 0 } else { depth_under(body[at - 1]) }
  }
}

spec fn depth_under(line: Line) -> Int {
  line.depth + Int(line.item.subject is :part(kind) and kind.holds)
}

spec fn Reader.nests_well(self) -> Bool {
  deepest = if @definitions.last() is some(open) and open.body.last() is some(line) {
    depth_under(line)
  } else {
    0
  }

  @ancestors.count(ancestor => ancestor.holds) == deepest
    and every definition in @definitions { is_well_nested(definition.body) }
}

spec fn role_in(tokens: [Token]) -> Role? {
  Role.from_name((try tokens.first()).text().lower_ascii())
}

// What one more line does to the definitions.
spec fn is_added(
  number: Int,
  tokens: [Token],
  before: [Definition],
  after: [Definition],
  faults: [Fault],
) -> Bool {
  if tokens.size == 0 { return after == before }
  if role_in(tokens) is not none {
    added = after.last() else return false
    return after == before + [added]
      and is_header(tokens, added.role, added.name)
      and added.line == number
      and added.body.size == 0
  }

  if before.size == 0 { return after == before and faults.has(:outside_any_screen) }
  at = before.size - 1
  if after.size != before.size { return false }
  line = after[at].body.last() else return false
  (every i in 0..at { after[i] == before[i] })
    and after[at].role == before[at].role
    and after[at].name == before[at].name
    and after[at].line == before[at].line
    and after[at].body == before[at].body + [line]
    and line.number == number
    and is_read_from(tokens, line.item)
    and (keeps_every_size(tokens, line.item) or faults.size > 0)
}
