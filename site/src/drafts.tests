fn draft(text: Str) -> Draft { Draft { text, caret: text.size } }

type Action = paste(u8) | step(Direction)

test "Undo and Redo move along a plain list of the outlines" (actions: List<Action>) {
  var drafts = Drafts(""), outlines: List<Text> = [""], at = 0
  for action in actions {
    match action {
      :paste(length) => {
        text = "x".repeat(length % 4)
        drafts.keep(draft(text), input_type: "insertFromPaste")
        if text != outlines[at] {
          outlines = outlines[..at + 1] + [text]
          at += 1
        }
      }
      :step(direction) => {
        next = if direction == :undo { at - 1 } else { at + 1 }
        expect drafts.step(direction)?.text == outlines.get(next)
        if 0 <= next < outlines.size { at = next }
      }
    }
  }
}

test "no step is forgotten, however many there are" {
  var drafts = Drafts("0")
  for number in 1..=3000 { drafts.keep(draft("{number}")) }
  for number in reverse 0..3000 { expect drafts.step(:undo)?.text == "{number}" }
}

test "typing over what has just been typed is a step of its own" {
  var drafts = Drafts("")
  for (selection, text) in [((0, 0), "a"), ((1, 1), "ab"), ((0, 2), "c"), ((1, 1), "cd")] {
    drafts.begin_edit(selection)
    drafts.keep(draft(text), input_type: "insertText")
  }

  expect drafts.step(:undo) == draft("ab") and drafts.step(:undo) == draft("")
}

test "text that's dragged is never left out of the outline" {
  var drafts = Drafts("ab")
  drafts.keep(draft("b"), input_type: "deleteByDrag")
  drafts.keep(draft("ba"), input_type: "insertFromDrop")
  expect drafts.step(:undo)?.text == "ab"
}

test "each word from an input method is one step" {
  var drafts = Drafts("")
  for word in [["や", "やま", "山"], ["山k", "山か", "山川"]] {
    drafts.end_step()
    for text in word {
      drafts.keep(draft(text), input_type: "insertCompositionText")
    }
  }

  expect drafts.step(:undo)?.text == "山" and drafts.step(:undo)?.text == ""
}
