// The outline, with its steps of Undo and Redo. Each is a whole outline, so no two can be mixed.
// The browser's own steps are changes to whatever is in the field, and it doesn't always redo them.
import extra/undo

// The outline as an edit left it. Positions are in bytes.
data Draft { text: Text, caret: Int }

// A run of the same keys is one step. So is a word from an input method, and so are the two halves
// of dragging some text.
type Edit = typing | composing | backspacing | deleting | lifting | dropping | other

table edit_named(input_type: Str) -> Edit {
  "insertText"            => :typing
  "insertCompositionText" => :composing
  "deleteContentBackward" => :backspacing
  "deleteContentForward"  => :deleting
  "deleteByDrag"          => :lifting
  "insertFromDrop"        => :dropping
  else                    => :other
}

pub type Drafts {
  // The outline. The field writes straight to this, between `begin_edit` and `finish_edit`.
  pub text: Text,
  // The last edit's result, which is what Undo goes back to once the field has written over it.
  kept: Draft,
  history: undo.History<Draft>,
  last_edit: Edit = :other,
  is_caret_unmoved: Bool = false,
}

pub fn Drafts.new(text: Str) -> Drafts {
  Drafts {
    text,
    kept: Draft { text, caret: text.size },
    history: undo.History<Draft>.new(max_steps: Size.largest()),
  }
}

// Takes note of what's selected as an edit begins. Without this, the edit begins a new step.
pub fn Drafts.begin_edit(edit self, selection: (Int, Int)?) {
  @is_caret_unmoved = selection == some((@kept.caret, @kept.caret))
}

// `input_type` is the browser's name for the edit, if it was made in the field.
pub fn Drafts.finish_edit(edit self, caret: Int, input_type: Str = "") {
  if @text == @kept.text { return }

  kind = edit_named(input_type)
  is_same_step = match kind {
    :typing | :backspacing | :deleting => kind == @last_edit and @is_caret_unmoved
    :composing => @last_edit == :composing
    :dropping => @last_edit == :lifting
    :lifting | :other => false
  }

  before = replace(edit @kept, Draft { text: @text, caret })
  if not is_same_step { @history.record(before) }
  @last_edit = kind
  @is_caret_unmoved = false
}

pub fn Drafts.end_step(edit self) { @last_edit = :other }

// This is a step of its own.
pub fn Drafts.replace_all(edit self, outline: Str) {
  @text = outline
  @finish_edit(outline.size)
}

pub type Direction = undo | redo

// Returns where the outline changed, for the caret to go to, or none if there's no step to take.
pub fn Drafts.step(edit self, direction: Direction) -> Int? {
  @end_step()

  // An earlier draft's caret is at its own edit, and not at the one that's being undone. That one
  // left alone what comes after its caret, so its place is found by counting from the end.
  after_caret = @kept.text.size - @kept.caret
  has_stepped = match direction {
    :undo => @history.undo(edit @kept)
    :redo => @history.redo(edit @kept)
  }

  if not has_stepped { return none }
  @text = @kept.text
  if direction == :undo { max(0, @text.size - after_caret) } else { @kept.caret }
}
