// What the proofs about building a tree keep track of as they go.
part of expand

spec fn Scope.context(self) -> Context {
  Context {
    levels_left: max_nesting - @nesting,
    open_pieces: @open_pieces,
    used_at: @used_at,
    link: @link,
  }
}

spec fn Expander.carries_on_from(self, earlier: Expander) -> Bool {
  @definitions == earlier.definitions and if earlier.is_cut_short { @is_cut_short }
}

// Whether the line is in the outline, and in the innermost open piece if there is one.
spec fn Scope.has_line(self, definitions: [Definition], line: Line) -> Bool {
  (any definition in definitions { definition.body.has(line) })
    and if @open_pieces.last() is some(at) {
      at < definitions.size and definitions[at].body.has(line)
    }
}

// Whether each of these pieces uses the next.
spec fn is_chain(definitions: [Definition], pieces: [Size]) -> Bool {
  every i in 1..pieces.size {
    pieces[i - 1] < definitions.size
      and uses_piece(definitions, definitions[pieces[i - 1]], pieces[i])
  }
}

// If the last piece of a chain uses an earlier one, the chain from there on is a loop.
proof fn closes_a_loop(definitions: [Definition], pieces: List<Size>, used: Size) {
  require is_chain(definitions, pieces) and pieces.has(used)
  require pieces.last() is some(last)
    and last < definitions.size
    and uses_piece(definitions, definitions[last], used)
  claim contains_itself(definitions, used)

  if pieces.find(used) is some(start) {
    prove is_loop(pieces_used(definitions), used, pieces[start..])
  }
}
