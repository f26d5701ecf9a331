// The parts that a screen's lines ask for, which is what building its tree is proved against. None
// of this is ever run.
import ./expand { max_nesting }
import ./items { Settings }
import ./kinds { Kind }
import ./outline { Definition, Line, find_named }
import ./parts { Part, Sizing }
import ./sizing { is_sized_by }

pub spec data Plan {
  kind: Kind,
  line: Int,
  used_at: List<Int>,
  link: Text? = none,
  settings: Settings = Settings {},
  is_stand_in: Bool = false,
  is_too_deep: Bool = false,
  children: List<Plan> = [],
}

// What a line takes from those around it.
pub spec data Context {
  levels_left: Int = max_nesting,
  open_pieces: List<Size> = [],
  used_at: List<Int> = [],
  link: Text? = none,
}

// A screen is a stretchy column, with no minimum or maximum of its own.
pub spec fn fills_its_frame(root: Part) -> Bool {
  root.sizing is Sizing { min: 0, max: none, weight: 1, label_width: 0, flow: :down, .. }
}

pub spec fn is_built_from(definitions: [Definition], screen: Definition, root: Part) -> Bool {
  all_follow(root.children, plans_of(definitions, screen.body, Context {}))
}

// Whether there's one part for each plan, in the same order.
pub spec fn all_follow(parts: [Part], plans: [Plan]) -> Bool {
  parts.size == plans.size and every i, part in parts { follows(part, plans[i]) }
}

pub spec fn follows(part: Part, plan: Plan) -> Bool {
  not plan.is_too_deep
    and part.sketch.kind == plan.kind
    and part.sketch.line == plan.line
    and part.sketch.used_at == plan.used_at
    and part.sketch.link == plan.link
    and part.sketch.from == plan.settings.from
    and part.sketch.under == plan.settings.under
    and part.sketch.is_stand_in == plan.is_stand_in
    and is_sized_by(plan.kind, plan.settings, part.sizing)
    and part.children.size == plan.children.size
    and every i, child in part.children { follows(child, plan.children[i]) }
}

// The deeper lines that come straight after a line are inside it.
pub spec fn plans_of(definitions: [Definition], lines: [Line], context: Context) -> [Plan] {
  decreases (max(0, context.levels_left), 1, lines.size)

  line = lines.first() else return []
  below = lines[1..]
  end = below.find_where(other => other.depth <= line.depth) else below.size
  plans_of_line(definitions, line, below[..end], context)
    + plans_of(definitions, below[end..], context)
}

pub spec fn plans_of_line(
  definitions: [Definition],
  line: Line,
  inside: [Line],
  context: Context,
) -> [Plan] {
  decreases (max(0, context.levels_left), 0, 0)

  text = plain_text(line, context)
  if context.levels_left <= 0 { return [text] }
  levels_left = context.levels_left - 1
  link = if line.item.link is none { context.link } else { line.item.link }
  match line.item.subject {
    :piece(name) => {
      at = find_named(definitions, :piece, name) else return [Plan { ..text, is_stand_in: true }]
      if context.open_pieces.has(at) { return [Plan { ..text, is_stand_in: true }] }
      open_pieces = context.open_pieces + [at]
      used_at = context.used_at + [line.number]
      plans_of(definitions, definitions[at].body, Context {
        levels_left,
        open_pieces,
        used_at,
        link,
      })
    }
    :part(kind) => {
      inner = Context { ..context, levels_left, link: none }
      written = plans_of(definitions, inside, inner)
      children = if kind == :list {
        list_entries(line, inside.is_empty(), written, inner)
      } else if kind == :grid {
        repeated(written, line.item.settings.repeats else 1)
      } else {
        written
      }

      [Plan { ..text, kind, link, settings: line.item.settings, children }]
    }
  }
}

pub spec fn list_entries(
  line: Line,
  has_no_lines: Bool,
  written: [Plan],
  context: Context,
) -> [Plan] {
  text = plain_text(line, context)
  if has_no_lines and line.item.labels.is_empty() {
    repeated([text], line.item.settings.repeats else 3)
  } else {
    repeated(repeated([text], line.item.labels.size) + written, line.item.settings.repeats else 1)
  }
}

pub spec fn plain_text(line: Line, context: Context) -> Plan {
  Plan {
    kind: :text,
    line: line.number,
    used_at: context.used_at,
    is_too_deep: context.levels_left <= 0,
  }
}

pub spec fn repeated(plans: [Plan], times: Int) -> [Plan] {
  if times <= 0 { [] } else { repeated(plans, times - 1) + plans }
}
