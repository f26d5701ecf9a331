// A short guide to the outline's language.
import icons { Icon }
import extra/code_view
import widgets/dialog

data Topic { key title: Str, example: Str, explanation: Str }

const topics = [
  Topic {
    title: "Screens and links",
    example: """
      screen Home
        button "Sign in" primary -> Sign in
      screen Sign in
        link "Cancel" -> Home  // A comment
      """,
    explanation: "Indent a line to put it inside the one above. End any part with an arrow to make it lead to a screen, and it shows blue. A blue ring counts as part of its link. Where links overlap, a click goes to the inner one, or else to the one that sticks out. Outside quotes, // always begins a comment, so a name that has // needs quotes.",
  },
  Topic {
    title: "Rows, columns, cards and lists",
    example: """
      row gap 24
        column pad 8
          list "Inbox" "Sent"
        list 3
          card
            text
      """,
    explanation: "A row stacks its parts when they no longer fit side by side, unless it says nostack. A list with a number repeats what's in it. Past 1,500 parts or 40 levels, a screen is cut short, and says so.",
  },
  Topic {
    title: "Widths",
    example: """
      row nostack
        image width 80 height 80
        field grow 2
        field min 160
      """,
    explanation: "A part with a width is fixed. Stretchy parts share what's left in proportion to their grow, which is 1 unless you say, and none goes below its min. Buttons, links, tags, icons and avatars only stretch if they say grow. A row with only fixed parts leaves the rest empty.",
  },
  Topic {
    title: "Minimums",
    example: """
      field min 40
      avatar min 60
      avatar width 20
      """,
    explanation: "On a stretchy part, min replaces the usual minimum, up or down. On any other it only widens the part, so use width to make that smaller. Of several mins on a line the largest counts, and for other options the last does. A min or a width above 4000 counts as 4000.",
  },
  Topic {
    title: "A greatest width",
    example: """
      text max 600
      row
        space
        card grow 9 max 400
          field "Email"
        space
      """,
    explanation: "With max 400, a stretchy part stops stretching at 400 px, padding included, and what's in it is laid out for the width that it gets. In a row, the other stretchy parts share what it leaves, so the spaces here put the card in the middle. Anywhere else, the part sits at the left. A max squeezes nothing: a minimum wins, even a usual one, and whatever needs more room is flagged. So for a narrow field, write field min 60 max 80. On a part that doesn't stretch, max is reported and ignored.",
  },
  Topic {
    title: "Rows that stop stretching",
    example: """
      row
        row
          field max 200
          field max 200
        field
      """,
    explanation: "If a row has stretchy parts showing, and they all have a max, the row stops where they do. The inner row here stops at 412 px, which acts as its max, so the last field takes the rest. A width, or a larger min, holds such a row wider, and the rest of it is empty.",
  },
  Topic {
    title: "Rows inside rows",
    example: """
      row
        row
          link "Women"
          link "Children"
        field "Search" grow 9
      """,
    explanation: "A stretchy part's unstacked width is the least at which it fits with no row stacked, whether itself or one anywhere inside it. When a row has room for all its parts' unstacked widths, none gets less, and the rest is shared by grow. That goes for nostack rows too. With less room, the rows inside may stack. A fixed part counts at its own width, and one with a max at no more than that, so rows in either may still stack.",
  },
  Topic {
    title: "Grids",
    example: """
      grid 6 gap 16
        card min 240
          image
      grid across 4
        image
        image
      """,
    explanation: "A grid puts its parts in equal columns, line after line, and a number repeats what's in it. It has as many columns as fit when each has the largest unstacked width among its parts, but no more than it has parts. With across 4 the limit is 4 instead, even if some columns are left empty. A stretchy part fills its column, up to its max, and any other keeps its width.",
  },
  Topic {
    title: "Breakpoints",
    example: """
      row nostack
        heading "Shop"
        link "Sale" from 700
        icon "menu" under 700
      text from 400 under 900
      """,
    explanation: "With from 700, a part only shows in a frame that's 700 px or wider, and with under 700, only in a narrower one. The rest is laid out as if a hidden part and its contents weren't there, but its problems are still reported, and it counts toward the limits. A use can't have either, so put them inside the piece. All screens says if a screen can't be reached at 375, 768 or 1100 px.",
  },
  Topic {
    title: "Overflows",
    example: """
      image width 800 from 700
      field min 300
      """,
    explanation: "With breakpoints, a screen can fit on the phone and the desktop, yet overflow between them. This one overflows from 700 to 831 px, and at 331 px and below. Each range is listed under the preview and shaded on the ruler, and a drag catches at the top of each, whenever it comes in from above.",
  },
  Topic {
    title: "Controls",
    example: """
      heading "Title"
      text "Some words"
      field "Email"
      select "Country"
      checkbox "Remember me" primary
      switch "Alerts"
      tag "New"
      icon "search"
      image "Map"
      avatar
      divider
      space
      """,
    explanation: "Add primary to stress a button, text, tag or card, or to turn on a checkbox or a switch. A space pushes its neighbors apart. Emoji wrap wherever words would. The icons are back, bell, cart, check, close, heart, home, mail, map, menu, plus, search, settings and star, and any other name draws a dashed square. A label can't hold double quotes, even curly ones.",
  },
  Topic {
    title: "Pieces",
    example: """
      use Person "Ada"
      use Person "Grace"

      piece Person \{name}
        row
          avatar
          text "Hello, \{name}"
      """,
    explanation: "Write a piece once, and use it on any screen or in another piece. The labels that you give it fill in its blanks, in order. A misspelled blank is drawn as it's written.",
  },
]

pub view GuideButton() {
  var is_open = false

  <button class="ghost" aria-label="Guide" on.click={@is_open = true}>
    <Icon name={icons.book_open}/><span class="wide-only">"Guide"</span>
  </button>
  if @is_open { <Guide on.close={@is_open = false}/> }
}

view Guide(on.close) {
  <dialog.Sheet side={:right} aria-label="How to write an outline" on.close={on.close()}>
    <div class="row">
      <h2>"How to write an outline"</h2>
      <button class="ghost icon end" aria-label="Close" on.click={on.close()}>
        <Icon name={icons.x}/>
      </button>
    </div>
    for topic in topics {
      <section>
        <h3>{topic.title}</h3>
        <p>{topic.explanation}</p>
        <div class="example">
          <code_view.Lines text={topic.example} language="json" line_numbers={false}/>
        </div>
      </section>
    }
  </dialog.Sheet>
}
