// Starts from a sample, opens an outline from a file, or saves one to a file.
import browser
import icons { Icon }
import widgets/menus
import widgets/toasts
import ./document
import ./mode
import ./samples { Sample }
import ./writing

action start_from(outline: Text) {
  skip if running

  if await document.replace_with(outline) { mode.start_writing() }
}

action open_file(file: File) {
  skip if running

  match await Files.read_text(file) {
    some(text) => start_from(text.strip_prefix("\u{feff}") else text)
    none => toasts.show("That file isn't plain text.", kind: :error)
  }
}

pub view FileMenu() {
  // A new key replaces the file field, so that the same file can be chosen again.
  var files_chosen = 0

  <menus.Menu class="ghost" aria-label="File">
    view label() {
      <Icon name={icons.folder_open}/><span class="wide-only">"File"</span>
    }
    for sample in Sample.all {
      <menus.MenuItem on.click={start_from(sample.outline)}>{sample.title}</menus.MenuItem>
    }

    <hr/>
    <menus.MenuItem on.click={Window.click_match("#file", 0)}>"Open a text file…"</menus.MenuItem>
    <menus.MenuItem on.click={Files.download(File([writing.text], "outline.txt"))}>
      "Download the outline"
    </menus.MenuItem>
  </menus.Menu>
  <input
    id="file"
    type="file"
    class="sr-only"
    tabindex="-1"
    aria-label="File to open"
    accept=".txt,text/plain"
    key={@files_chosen}
    on.change={
      for file in event.files { open_file(file) }
      @files_chosen += 1
    }
  />
}
