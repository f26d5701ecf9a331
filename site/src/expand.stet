// Builds a screen's tree of parts from its lines, by putting in its pieces and repeating its lists.
import ./items { Settings }
import ./kinds { Kind, default_label }
import ./loops { is_loop }
import ./origins { is_sized_as_stated }
import ./outline { Definition, Line, find_named }
import ./parts { Part, Sizing, Sketch }
import ./plan {
  Context, all_follow, fills_its_frame, is_built_from, list_entries, plain_text, plans_of,
  plans_of_line, repeated,
}
import ./references { contains_itself, pieces_used, uses_piece }
import ./sizing { sizing_of }

part lemmas/expand

// A few lines of lists within lists could otherwise ask for more than any browser can draw.
pub const max_parts = 1500
pub const max_nesting = 40
const max_filled_label = 2000

// Where the expansion has got to.
type Scope {
  nesting: Int = 0,
  open_pieces: List<Size> = [],
  used_at: List<Int> = [],
  blanks: Map<Text, Text> = Map(),
  link: Text? = none,  // The link on a `use` line goes to the outermost parts of its piece.
}

type Expander { definitions: [Definition], parts_left: Int = max_parts, is_cut_short: Bool = false }

pub data Expansion { root: Part, is_cut_short: Bool }

pub fn expand_screen(definitions: [Definition], screen: Definition) -> Expansion {
  proved require definitions.has(screen)
  claim fills_its_frame(result.root)
  claim result.is_cut_short or is_built_from(definitions, screen, result.root)
  claim every part in result.root.children { is_sized_as_stated(definitions, part) }

  var expander = Expander { definitions }
  children = expander.parts_of(screen.body, Scope {})
  root = Part(Sketch { kind: :column, line: screen.line }, Sizing { gap: 16, pad: 16 }, children)
  Expansion { root, is_cut_short: expander.is_cut_short }
}

fn Expander.may_add_part(edit self, scope: Scope) -> Bool {
  may_add = @parts_left > 0 and scope.nesting < max_nesting
  if may_add { @parts_left -= 1 } else { @is_cut_short = true }
  may_add
}

fn Expander.parts_of(edit self, lines: [Line], scope: Scope) -> List<Part> {
  proved require is_chain(@definitions, scope.open_pieces)
  proved require every line in lines { scope.has_line(@definitions, line) }
  claim every part in result { is_sized_as_stated(@definitions, part) }
  claim @carries_on_from(old self)
  claim @is_cut_short or all_follow(result, plans_of(@definitions, lines, scope.context()))

  spec var done: [plan.Plan] = []
  var made = List<Part>(), rest = lines
  while rest.first() is some(line) and @may_add_part(scope) {
    invariant done + plans_of(@definitions, rest, scope.context())
      == plans_of(@definitions, lines, scope.context())
    invariant @is_cut_short or all_follow(made, done)

    below = rest[1..]
    end = below.find_where(other => other.depth <= line.depth) else below.size
    match line.item.subject {
      :piece(name) => made.append(@piece(name, line, scope))
      :part(kind) => made.push(@part(kind, line, below[..end], scope))
    }

    spec done = done + plans_of_line(@definitions, line, below[..end], scope.context())
    rest = below[end..]
  }

  made
}

fn Expander.part(edit self, kind: Kind, line: Line, inside: [Line], scope: Scope) -> Part {
  proved require line.item.subject == :part(kind) and scope.nesting < max_nesting
  proved require is_chain(@definitions, scope.open_pieces) and scope.has_line(@definitions, line)
  proved require every other in inside { scope.has_line(@definitions, other) }
  claim is_sized_as_stated(@definitions, result)
  claim @carries_on_from(old self)
  claim @is_cut_short
    or all_follow([result], plans_of_line(@definitions, line, inside, scope.context()))

  settings = line.item.settings
  label = if kind.holds {
    ""
  } else {
    scope.fill(line.item.labels.first() else default_label(kind))
  }

  inner = Scope { ..scope, nesting: scope.nesting + 1, link: none }
  children = match kind {
    :list => @entries(line, inside, inner)
    :grid => @repeat(inside, settings.repeats else 1, inner)
    else => @parts_of(inside, inner)
  }

  sketch = Sketch {
    ..scope.sketch(kind, line, label),
    link: scope.link_for(line),
    height: settings.height,
    from: settings.from,
    under: settings.under,
    is_primary: settings.is_primary,
  }

  Part(sketch, sizing_of(kind, label, settings), children)
}

fn Expander.repeat(edit self, lines: [Line], times: u16, scope: Scope) -> List<Part> {
  proved require is_chain(@definitions, scope.open_pieces)
  proved require every line in lines { scope.has_line(@definitions, line) }
  spec written = plans_of(old @definitions, lines, scope.context())
  claim every part in result { is_sized_as_stated(@definitions, part) }
  claim @carries_on_from(old self)
  claim @is_cut_short or all_follow(result, repeated(written, times))

  var made = List<Part>()
  for round in 0..times {
    invariant @is_cut_short or all_follow(made, repeated(written, round))

    made.append(@parts_of(lines, scope))
  }

  made
}

// A list has its labels and then its lines, repeated. With neither, it has some dummy text.
fn Expander.entries(edit self, line: Line, inside: [Line], scope: Scope) -> List<Part> {
  proved require line.item.subject == :part(:list)
  proved require is_chain(@definitions, scope.open_pieces) and scope.has_line(@definitions, line)
  proved require every other in inside { scope.has_line(@definitions, other) }
  spec written = plans_of(old @definitions, inside, scope.context())
  claim every part in result { is_sized_as_stated(@definitions, part) }
  claim @carries_on_from(old self)
  claim @is_cut_short
    or all_follow(result, list_entries(line, inside.is_empty(), written, scope.context()))

  is_dummy = inside.is_empty() and line.item.labels.is_empty()
  labels: List<Text> = if is_dummy { [""] } else { line.item.labels }
  repeats = line.item.settings.repeats else if is_dummy { 3 } else { 1 }
  var made = List<Part>()
  spec text = [plain_text(line, scope.context())]
  spec entry = repeated(text, labels.size) + written
  for round in 0..repeats {
    invariant @is_cut_short or all_follow(made, repeated(entry, round))

    for at, label in labels {
      invariant @carries_on_from(old self)
      invariant every part in made { is_sized_as_stated(@definitions, part) }
      invariant @is_cut_short or all_follow(made, repeated(entry, round) + repeated(text, at))

      if not @may_add_part(scope) { return made }
      made.push(plain_part(scope.sketch(:text, line, scope.fill(label))))
    }

    made.append(@parts_of(inside, scope))
  }

  made
}

fn Expander.piece(edit self, name: Str, line: Line, scope: Scope) -> List<Part> {
  proved require line.item.subject is :piece(used) and used == name and scope.nesting < max_nesting
  proved require is_chain(@definitions, scope.open_pieces) and scope.has_line(@definitions, line)
  claim every part in result { is_sized_as_stated(@definitions, part) }
  claim @carries_on_from(old self)
  claim @is_cut_short or all_follow(result, plans_of_line(@definitions, line, [], scope.context()))

  at = find_named(@definitions, :piece, name)
    else return [scope.stand_in(line, "No piece “{name}”")]
  if scope.open_pieces.has(at) {
    proof closes_a_loop(@definitions, scope.open_pieces, at)
    return [scope.stand_in(line, "“{name}” contains itself")]
  }

  piece = @definitions[at]
  var blanks = Map<Text, Text>()
  for i, blank in piece.blanks {
    if line.item.labels.get(i) is some(label) { blanks[blank] = scope.fill(label) }
  }

  inner = Scope {
    nesting: scope.nesting + 1,
    open_pieces: scope.open_pieces + [at],
    used_at: scope.used_at + [line.number],
    blanks,
    link: scope.link_for(line),
  }

  @parts_of(piece.body, inner)
}

fn plain_part(sketch: Sketch) -> Part {
  Part(sketch, sizing_of(sketch.kind, sketch.label, Settings {}), [])
}

fn Scope.sketch(self, kind: Kind, line: Line, label: Str) -> Sketch {
  Sketch { kind, line: line.number, used_at: @used_at, label }
}

// Takes the place of a piece that can't be drawn.
fn Scope.stand_in(self, line: Line, why: Str) -> Part {
  plain_part(Sketch { ..@sketch(:text, line, why), is_stand_in: true })
}

fn Scope.link_for(self, line: Line) -> Text? {
  if line.item.link is none { @link } else { line.item.link }
}

fn Scope.fill(self, label: Str) -> Text {
  var filled = "", rest = label
  while rest.cut('{') is (before, some(after)) {
    filled.add(before)
    if after.cut('}') is (name, some(tail)) and @blanks.get("\{{name}}") is some(words) {
      filled.add(words)
      if filled.size > max_filled_label { return "{filled.first_bytes(max_filled_label)}…" }
      rest = tail
    } else {
      filled.push('{')
      rest = after
    }
  }

  filled + rest
}
