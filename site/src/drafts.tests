// Does as the field does, and leaves the caret at the end.
fn write(edit drafts: Drafts, text: Str, input_type: Str) {
  drafts.text = text
  drafts.finish_edit(text.size, input_type: input_type)
}

// The outline that a step brings back, and where it puts the caret.
fn stepped(edit drafts: Drafts, direction: Direction) -> Draft? {
  caret = try drafts.step(direction)
  Draft { text: drafts.text, caret }
}

type Action = paste(u8) | step(Direction)

test "Undo and Redo move along a plain list of the outlines" (actions: List<Action>) {
  var drafts = Drafts(""), outlines: List<Text> = [""], at = 0
  for action in actions {
    match action {
      :paste(length) => {
        text = "x".repeat(length % 4)
        write(edit drafts, text, "insertFromPaste")
        if text != outlines[at] {
          outlines = outlines[..at + 1] + [text]
          at += 1
        }
      }
      :step(direction) => {
        next = if direction == :undo { at - 1 } else { at + 1 }
        expect stepped(edit drafts, direction)?.text == outlines.get(next)
        if 0 <= next < outlines.size { at = next }
      }
    }

    expect drafts.text == outlines[at]
  }
}

test "no step is forgotten, however many there are" {
  var drafts = Drafts("0")
  for number in 1..=3000 { drafts.replace_all("{number}") }
  for number in reverse 0..3000 { expect stepped(edit drafts, :undo)?.text == "{number}" }
}

test "typing over what has just been typed is a step of its own" {
  var drafts = Drafts("")
  for (selection, text) in [((0, 0), "a"), ((1, 1), "ab"), ((0, 2), "c"), ((1, 1), "cd")] {
    drafts.begin_edit(selection)
    write(edit drafts, text, "insertText")
  }

  expect stepped(edit drafts, :undo) == Draft { text: "ab", caret: 2 }
  expect stepped(edit drafts, :undo) == Draft { text: "", caret: 0 }
}

test "text that's dragged is never left out of the outline" {
  var drafts = Drafts("ab")
  write(edit drafts, "b", "deleteByDrag")
  write(edit drafts, "ba", "insertFromDrop")
  expect stepped(edit drafts, :undo)?.text == "ab"
}

test "each word from an input method is one step" {
  var drafts = Drafts("")
  for word in [["や", "やま", "山"], ["山k", "山か", "山川"]] {
    drafts.end_step()
    for text in word { write(edit drafts, text, "insertCompositionText") }
  }

  expect stepped(edit drafts, :undo)?.text == "山" and stepped(edit drafts, :undo)?.text == ""
}
