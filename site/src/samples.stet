// The outlines that someone can start from.

const walks: Str = embed "examples/walks.txt"
const invoices: Str = embed "examples/invoices.txt"
const blank: Str = embed "examples/blank.txt"

pub table Sample | title: Str                | outline: Str {
  blank          | "New outline"             | blank
  walks          | "Example: booking a walk" | walks
  invoices       | "Example: invoices"       | invoices
}
