// Reads a whole outline into its screens and pieces.
import ./items { Item, read_item }
import ./problems { Fault, Problem }
import ./tokens { Token, is_blank, name_of, split_line }
import ./wording { is_read_from, keeps_every_size, name_in }

part outline_rules

const tab_size = 2  // As in editor.css.

pub type Role = screen | piece

// Lines count from 1. One that's directly inside its screen or piece has a depth of 0.
pub data Line { number: Int, depth: Int, item: Item }

pub data Definition {
  role: Role,
  name: Text,
  line: Int,
  blanks: List<Text> = [],  // These keep their braces, as in "{title}".
  body: List<Line> = [],
}

pub data Outline { definitions: List<Definition> = [], problems: List<Problem> = [] }

// An earlier line that later ones may still be indented under.
type Ancestor { indent: Int, keyword: Text, holds: Bool }

type Reader { definitions: List<Definition> = [], ancestors: List<Ancestor> = [] }

pub fn read_outline(text: Str) -> Outline {
  claim every problem in result.problems { not problem.fault.is_loop_or_broken_link() }
  claim loses_no_line(text.lines(), text.lines().size, result.definitions, result.problems)
  claim invents_no_line(text.lines(), result.definitions)
  claim reports_lost_sizes(text.lines(), result.definitions, result.problems)
  claim ignores_no_arrow(text.lines(), text.lines().size, result.definitions, result.problems)
  claim are_in_order(result.definitions, text.lines().size)
  claim every definition in result.definitions { is_well_nested(definition.body) }

  var reader = Reader {}, found = List<Problem>()
  lines = text.lines()
  for index, line in lines {
    invariant loses_no_line(lines, index, reader.definitions, found)
    invariant invents_no_line(lines, reader.definitions)
    invariant reports_lost_sizes(lines, reader.definitions, found)
    invariant ignores_no_arrow(lines, index, reader.definitions, found)
    invariant are_in_order(reader.definitions, index)
    invariant reader.nests_well()

    faults = reader.add_line(index + 1, line)
    found.append(faults.map(fault => Problem { line: index + 1, fault }))
  }

  Outline { definitions: reader.definitions, problems: found }
}

// If a name is defined twice, the first definition is the one that counts.
pub fn find_named(definitions: [Definition], role: Role, name: Str) -> Size? {
  claim match result {
    some(at) =>
      at < definitions.size and definitions[at].role == role and definitions[at].name == name
    none => every other in definitions { other.role != role or other.name != name }
  }

  claim if result is some(at) {
    every other in definitions[..at] { other.role != role or other.name != name }
  }

  definitions.find_where(definition => definition.role == role and definition.name == name)
}

fn Reader.add_line(edit self, number: Int, line: Str) -> List<Fault> {
  proved require @nests_well()
  claim @nests_well()
  claim every fault in result { not fault.is_loop_or_broken_link() }
  claim is_added(number, split_line(line), old @definitions, @definitions, result)
  claim result.size > 0 or heeds_arrow(number, split_line(line), @definitions)

  var faults = List<Fault>()
  words = split_line(line)
  first = words.first() else return faults
  keyword = first.text().lower_ascii()
  if Role.from_name(keyword) is some(role) {
    @definitions.push(read_header(role, number, words[1..], edit faults))
    @ancestors.clear()
  } else if @definitions.is_empty() {
    faults.push(:outside_any_screen)
  } else {
    item = read_item(words, edit faults)
    holds = item.subject is :part(kind) and kind.holds
    depth = @nest(Ancestor { indent: indent_of(line), keyword, holds }, edit faults)
    @definitions[@definitions.size - 1].body.push(Line { number, depth, item })
  }

  faults
}

// Returns the new line's depth. One that's under a control is put beside that control.
fn Reader.nest(edit self, line: Ancestor, edit faults: List<Fault>) -> Int {
  @ancestors.retain(ancestor => ancestor.indent < line.indent)
  if @ancestors.last() is some(parent) and not parent.holds {
    faults.push(:misplaced("lines indented under it", parent.keyword))
  }

  depth = @ancestors.count(ancestor => ancestor.holds)
  @ancestors.push(line)
  depth
}

fn indent_of(line: Str) -> Int {
  var indent = 0
  for c in line.chars {
    if not is_blank(c) { break }
    indent += if c == '\t' { tab_size - indent % tab_size } else { 1 }
  }

  indent
}

fn read_header(role: Role, line: Int, words: [Token], edit faults: List<Fault>) -> Definition {
  blanks = words.filter(is_braced).map(word => word.text())
  name = name_of(words.filter(word => not is_braced(word)))
  if name.is_empty() { faults.push(:nameless(role.name)) }
  if words.has(:arrow) { faults.push(:link_on_header(role.name)) }
  if role == :screen and not blanks.is_empty() { faults.push(:misplaced("blanks", "screen")) }
  Definition { role, name: if name.is_empty() { "Untitled" } else { name }, line, blanks }
}

fn is_braced(token: Token) -> Bool {
  token is :word(word) and word.starts_with(`{`) and word.ends_with(`}`)
}
