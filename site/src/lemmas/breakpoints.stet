// Why a screen's layout depends only on which of its parts show.
part of breakpoints

// What a part needs follows from its sizing and its children, so the two trees are equal.
pub proof fn same_parts_show(part: Part, width: Int, shown: Part, other_width: Int, other: Part) {
  require is_without_hidden(part, width, shown) and is_without_hidden(part, other_width, other)
  require width == other_width or hides_alike(part, width, other_width)
  claim shown == other

  spec kept = shown_children(part, width)
  prove kept == shown_children(part, other_width)
  prove every i in 0..shown.children.size { shown.children[i] == other.children[i] } by {
    same_parts_show(kept[i], width, shown.children[i], other_width, other.children[i])
  }

  prove shown.children == other.children
}

proof fn placing_shows_nothing_hidden(part: Part, width: Int, shown: Part, placed: Placed) {
  require is_without_hidden(part, width, shown) and mirrors(shown, placed)
  claim has_nothing_hidden(placed, width)

  spec kept = shown_children(part, width)
  prove every i in 0..placed.children.size { has_nothing_hidden(placed.children[i], width) } by {
    placing_shows_nothing_hidden(kept[i], width, shown.children[i], placed.children[i])
  }
}
