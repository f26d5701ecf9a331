// A shared link carries the whole outline in its fragment, which a browser never sends to a server.
import codec

pub type Shared = nothing | damaged | outline(Text)

// The size comes first, so that a link that a chat or an email has cut short is noticed.
pub fn to_fragment(outline: Str) -> Text { "outline/{outline.size}/{codec.base64_url(outline)}" }

pub fn from_fragment(fragment: Str) -> Shared {
  rest = fragment.strip_prefix("outline/") else return :nothing
  (size, some(encoded)) = rest.cut('/') else return :damaged
  bytes = codec.from_base64(encoded) else return :damaged
  outline = bytes.utf8() else return :damaged
  if size.to_int() == outline.size { :outline(outline) } else { :damaged }
}

test "any outline comes back from its link" (outline: Text) {
  expect from_fragment(to_fragment(outline)) == :outline(outline)
}

test "a link that's cut short anywhere is damaged" {
  fragment = to_fragment("screen Home")
  expect from_fragment(fragment.first_bytes(each(8..fragment.size))) == :damaged
}

expect from_fragment("") == :nothing
