// The outline's steps of Undo and Redo. Each is a whole outline, so no two can be mixed. The
// browser's own steps are changes to whatever is in the field, and it doesn't always redo them.
import extra/undo

// The outline as an edit left it. Positions are in bytes.
pub data Draft { text: Text, caret: Int }

// A run of the same keys is one step. So is a word from an input method, and so are the two halves
// of dragging some text.
type Edit = typing | composing | backspacing | deleting | lifting | dropping | other

table edit_named(input_type: Str) -> Edit {
  "insertText"            => :typing
  "insertCompositionText" => :composing
  "deleteContentBackward" => :backspacing
  "deleteContentForward"  => :deleting
  "deleteByDrag"          => :lifting
  "insertFromDrop"        => :dropping
  else                    => :other
}

pub type Drafts {
  current: Draft,
  history: undo.History<Draft>,
  last_edit: Edit = :other,
  is_caret_unmoved: Bool = false,
}

pub fn Drafts.new(text: Str) -> Drafts {
  Drafts {
    current: Draft { text, caret: text.size },
    history: undo.History<Draft>.new(max_steps: Size.largest()),
  }
}

// Takes note of what's selected as an edit begins. Without this, the edit begins a new step.
pub fn Drafts.begin_edit(edit self, selection: (Int, Int)?) {
  @is_caret_unmoved = selection == some((@current.caret, @current.caret))
}

// `input_type` is the browser's name for the edit, if it was made in the field.
pub fn Drafts.keep(edit self, take draft: Draft, input_type: Str = "") {
  if draft.text == @current.text { return }

  kind = edit_named(input_type)
  is_same_step = match kind {
    :typing | :backspacing | :deleting => kind == @last_edit and @is_caret_unmoved
    :composing => @last_edit == :composing
    :dropping => @last_edit == :lifting
    :lifting | :other => false
  }

  before = replace(edit @current, draft)
  if not is_same_step { @history.record(before) }
  @last_edit = kind
  @is_caret_unmoved = false
}

pub fn Drafts.end_step(edit self) { @last_edit = :other }

pub type Direction = undo | redo

// Returns the outline that this brings back, with the caret where it changed.
pub fn Drafts.step(edit self, direction: Direction) -> Draft? {
  @end_step()
  after_caret = @current.text.size - @current.caret
  match direction {
    :undo if @history.undo(edit @current) => Draft {
      text: @current.text,
      caret: max(0, @current.text.size - after_caret),
    }
    :redo if @history.redo(edit @current) => @current
    else => none
  }
}
