// Change any line, and the sketches follow.

screen Walks
  use TopBar
  heading "Where will you walk?"
  row
    field "Hill, glen or village" grow 3
    select "Any length" max 200
    button "Search" primary
  grid across 3 gap 16
    use WalkCard "Ben Lomond" "12 km"
    use WalkCard "The Cobbler" "11 km"
    use WalkCard "Conic Hill" "4 km"
    use WalkCard "Ben Ledi" "10 km"
    use WalkCard "Dumgoyne" "5 km"
    use WalkCard "Ben Venue" "14 km"

screen Walk
  use TopBar
  link "Back to all walks" -> Walks
  row gap 24
    column grow 2 min 300
      image "Route map" height 240
      heading "Ben Lomond"
      text
    card min 240
      list "12 km" "990 m up" "5 hours"
      button "Book" primary grow -> Book

screen Book
  use TopBar
  heading "Book a guide"
  row
    field "Your name" min 200
    field "Email" min 200
  row nostack
    select "Saturday" min 150
    select "2 walkers" min 150
  checkbox "I'd like to borrow boots"
  row
    button "Confirm" primary -> Booked
    button "Cancel" -> Walk

screen Booked
  use TopBar
  card primary max 400
    icon "check"
    heading "See you on Saturday"
    text "We'll meet at the pier at nine."
    button "Find another walk" -> Walks

// A piece is written once, and used anywhere.

piece TopBar
  row nostack
    icon "map" -> Walks
    heading "Hillwalk" -> Walks
    link "Walks" from 700 -> Walks
    link "My trips" from 700 -> Booked
    avatar
    icon "menu" under 700 -> Booked
  divider

piece WalkCard {name} {length}
  card min 200 -> Walk
    image height 130
    row
      text "{name}" primary
      tag "{length}"
    text
