// Spells out how each row's or grid's width was shared.
import ./layout { Placed }
import ./shares { Pixels }

pub data RowSum { key line: Int, text: Text }

// One that's repeated by a list, a grid or a piece is described where it first appears.
pub fn sums_in(root: Placed) -> List<RowSum> {
  var sums = List<RowSum>()
  add_sums(root, edit sums)
  sums
}

fn add_sums(placed: Placed, edit sums: List<RowSum>) {
  line = placed.sketch.line
  if placed.sketch.kind is :row | :grid
      and (placed.children.size > 1 or placed.columns.size > 1)
      and not sums.any(sum => sum.line == line) {
    sums.push(RowSum { line, text: describe(placed) })
  }

  for child in placed.children { add_sums(child, edit sums) }
}

fn describe(row: Placed) -> Text {
  if row.is_stacked() { return "Stacked, since it doesn't fit in {row.width} px" }

  shares = if row.is_across { row.children.map(child => child.width) } else { row.columns }
  padding: List<Pixels> = if row.sizing.pad > 0 { [row.sizing.pad] } else { [] }
  terms = padding + shares.flat_map(share => [row.sizing.gap, share])[1..] + padding
  sum = "{terms.map(term => "{term}").join(" + ")} = {terms.sum()} px"
  spare = row.width - terms.sum()
  if spare == 0 { sum } else { "{sum}, with {spare} to spare" }
}
