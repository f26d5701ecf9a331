import icons { Icon }
import extra/panes { Pane, Panes }
import ./document
import ./editor { Editor }
import ./preview { Preview }

const side_by_side = [
  Pane { label: "Outline pane", size: 430, least: 240 },
  Pane { label: "Preview pane", least: 320 },
]

view Page() {
  <div class="app">
    <header>
      <h1><Icon name={icons.panels_top_left}/>"Scamp"</h1>
      <p class="tagline">"Wireframes from an outline"</p>
    </header>
    <main>
      <Panes panes={side_by_side}>
        view pane(index) {
          if index == 0 { <Editor/> } else { <Sketches/> }
        }
      </Panes>
    </main>
  </div>
}

view Sketches() {
  if document.current.screens.first() is some(screen) {
    <Preview screen={screen}/>
  } else {
    <div class="empty">
      <h2>"No screens yet"</h2>
      <p>"Type “screen Home”, and then some rows, text and buttons under it."</p>
    </div>
  }
}
