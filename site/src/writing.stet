// The person's own outline, the field that it's typed in, and Undo and Redo there.
import browser
import extra/code_view
import widgets/shortcuts
import ./caret
import ./drafts { Direction, Drafts }
import ./mode
import ./saving

var drafts = Drafts(saving.saved_text)

pub live text = @drafts.text

// Undo brings back the outline before.
pub fn replace_all(outline: Str) { @drafts.replace_all(outline) }

// The steps are forgotten, so there's no going back.
pub fn start_over(outline: Str) { @drafts = Drafts(outline) }

// JSON's colors suit an outline, since they pick out labels, numbers, comments and capitalized
// names.
pub view Field(marks: [code_view.Mark], ...textarea) {
  <code_view.CodeField
    id="outline"
    aria-label="Outline"
    language="json"
    value={edit @drafts.text}
    marks={marks}
    on.beforeinput={before_input(event)}
    on.input={
      at = event.selection?.1 else panic("a textarea has a selection")
      @drafts.finish_edit(at, input_type: event.input_type)
    }
    on.compositionstart={@drafts.end_step()}
    on.blur={@drafts.end_step()}
    ...
  />
}

// The browser's own Undo and Redo come here, from its menus or from keys that the page didn't hear.
fn before_input(event: TextEvent) {
  match event.input_type {
    "historyUndo" => take_step(:undo)
    "historyRedo" => take_step(:redo)
    else => return @drafts.begin_edit(event.selection)
  }

  event.prevent_default()
}

// These keys work wherever the focus is, except that any other field keeps them for itself.
pub fn hear_undo_keys(event: KeyEvent) {
  direction: Direction = match shortcuts.keys_of(event) else "" {
    "mod+z" => :undo
    "mod+shift+z" => :redo
    "mod+y" if event.ctrl => :redo
    else => return
  }

  if event.in_text_field and browser.document.active_element?.id != "outline" { return }
  event.prevent_default()
  take_step(direction)
}

// An outline that's hidden, or behind a dialog, is left alone.
fn take_step(direction: Direction) {
  if mode.is_presenting or browser.document.query_selector("dialog:modal") is not none { return }
  if @drafts.step(direction) is some(at) { caret.put_after(@text.first_bytes(at)) }
}
