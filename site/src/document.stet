// The outline that's being written, and the design that follows from it.
import extra/code_view
import ./design { read_design }

const first_outline: Str = embed "examples/walks.txt"

pub var text: Text = first_outline
pub live current = read_design(@text)

// The field is here because only this file can change `text`. JSON's colors suit an outline, since
// they pick out labels, numbers, comments and capitalized names.
pub view Field(marks: [code_view.Mark], ...textarea) {
  <code_view.CodeField
    id="outline"
    aria-label="Outline"
    language="json"
    value={edit @text}
    marks={marks}
    ...
  />
}
