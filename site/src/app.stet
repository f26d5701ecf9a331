import icons { Icon }
import extra/panes { Pane, Panes }
import widgets/dialog
import widgets/tabs
import widgets/toasts
import ./document
import ./tour
import ./editor { Editor }
import ./mode
import ./overview { Overview }
import ./preview { Preview }
import ./saving
import ./top_bar { TopBar }
import ./writing { hear_undo_keys }

const side_by_side = [
  Pane { label: "Outline pane", size: 430, least: 240 },
  Pane { label: "Preview pane", least: 320 },
]

const stacked = [
  Pane { label: "Outline pane", size: 230, least: 100 },
  Pane { label: "Preview pane", least: 160 },
]

var window_width = Window.size().0
live is_narrow = @window_width < 760

task watch_window {
  loop {
    await Window.wait_for(["resize"])
    @window_width = Window.size().0
  }
}

view Page() {
  <div class="app" on.keydown={hear_undo_keys(event)}>
    <TopBar/>
    if document.shared == :damaged {
      <p class="alert warning" role="alert">
        "That link is incomplete, so this is your own outline."
      </p>
    }

    if saving.is_unsaved {
      <p class="alert warning" role="alert">
        "Your outline isn't saved in this browser. To keep it, download it from the File menu."
      </p>
    }

    <main>
      if mode.is_presenting { <Sketches/> }
      <Workspace/>
    </main>
    <dialog.ConfirmDialog/>
    <toasts.ToastList/>
  </div>
}

// This is only hidden in Present, so that the panes and the outline's field stay as they were.
view Workspace() {
  var sizes: List<Int> = []

  // A width that a pane was dragged to is no use as its height.
  task forget_sizes {
    restart on @is_narrow

    @sizes = []
  }

  <Panes
    hidden={mode.is_presenting}
    is_stacked={@is_narrow}
    panes={if @is_narrow { stacked } else { side_by_side }}
    sizes={edit @sizes}
  >
    view pane(index) {
      if index == 0 { <Editor/> } else if not mode.is_presenting { <Sketches/> }
    }
  </Panes>
}

view Sketches() {
  if tour.screen is some(screen) {
    <div class="sketches">
      <ScreenBar showing={screen.name}/>
      <tabs.Panel id="screens" class="screen-panel"><Preview screen={screen}/></tabs.Panel>
    </div>
  } else {
    <div class="empty">
      <h2>"No screens yet"</h2>
      <p>"Type “screen Home”, and then some rows, text and buttons under it."</p>
    </div>
  }
}

view ScreenBar(showing: Text) {
  var shows_overview = false

  <div class="screen-bar">
    <button
      class="ghost icon"
      aria-label="Back"
      disabled={not tour.can_go_back}
      on.click={tour.go_back()}
    >
      <Icon name={icons.arrow_left}/>
    </button>
    <tabs.Tabs
      id="screens"
      class="screen-tabs"
      aria-label="Screens"
      items={document.current.screens.map(screen => screen.name)}
      selected={showing}
      on.select={tour.go_to(value)}
    >
      view label(name) { {name} }
    </tabs.Tabs>
    <button class="ghost small" aria-label="All screens" on.click={@shows_overview = true}>
      <Icon name={icons.layout_grid}/><span class="wide-only">"All screens"</span>
    </button>
  </div>
  if @shows_overview { <Overview on.close={@shows_overview = false}/> }
}
