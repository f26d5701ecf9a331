import ./helpers { screen_of }

test "each sort of screen has its case, and its top if one says it all" {
  (body, extent, top) = each(
    ("space", Extent.nowhere(true), some(31)),
    ("field from 700", :nowhere(false), 31),
    ("field", :up_to(151), 151),
    ("image width 800 under 700", :up_to(699), 699),
    ("field max 100", :everywhere(false), none),
    ("field max 100\ntext from 700", :everywhere(true), none),
    ("field from 100", :in_ranges, none),
    ("field max 100 from 700\nfield", :in_ranges, none),
  )

  found = findings_for(screen_of(body))
  expect found.extent == extent and found.only_top() == top
  expect found.shaded() == if body == "space" { [Range { top: 31 }] } else { found.ranges }
}
