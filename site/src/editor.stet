// The outline's field, and the list of what's wrong with it.
import browser
import icons { Icon }
import extra/code_view { Mark }
import widgets/shortcuts
import ./caret
import ./document
import ./drafts { Direction }
import ./mode
import ./problems { Problem }
import ./viewport

pub view Editor() {
  // The field keeps the person's own outline while a shared one is shown.
  live found: List<Problem> = if document.shared is :outline(_) {
    []
  } else {
    document.current.problems.sorted_by(problem => problem.line)
  }

  <div class="editor">
    <div class="sheet" role="presentation" on.click={caret.follow()}>
      <document.Field
        marks={marks_on(document.text, @found.map(problem => problem.line))}
        on.beforeinput={before_input(event)}
        on.input={
          document.finish_edit(event)
          caret.follow()
        }
        on.compositionstart={document.end_step()}
        on.keyup={caret.follow()}
        on.blur={
          document.end_step()
          caret.leave()
        }
      />
      if caret.line is some(line) {
        <div class="band" id="caret-line" style.--line={line}></div>
      }
      for line in viewport.blamed_lines {
        <div class="band blamed" id="blamed-{line}" style.--line={line}></div>
      }
    </div>
    <section id="problems" aria-label="Problems">
      <h2 role="status" class.failing={not @found.is_empty()}>
        if @found.is_empty() {
          <Icon name={icons.circle_check}/>
          "No problems in the outline"
        } else {
          <Icon name={icons.triangle_alert}/>
          "{@found.size.with_noun("problem", "problems")} in the outline"
        }
      </h2>
      <ul>
        for i, problem in @found key i row_height 28 {
          <LineNote line={problem.line} message={problem.fault.message()}/>
        }
      </ul>
    </section>
  </div>
}

// The browser's own Undo and Redo come here, from its menus or from keys that the page didn't hear.
fn before_input(event: TextEvent) {
  match event.input_type {
    "historyUndo" => take_step(:undo)
    "historyRedo" => take_step(:redo)
    else => return document.begin_edit(event)
  }

  event.prevent_default()
}

// These keys work wherever the focus is, except that any other field keeps them for itself.
pub fn hear_undo_keys(event: KeyEvent) {
  direction: Direction = match shortcuts.keys_of(event) else "" {
    "mod+z" => :undo
    "mod+shift+z" => :redo
    "mod+y" if event.ctrl => :redo
    else => return
  }

  if event.in_text_field and browser.document.active_element?.id != "outline" { return }
  event.prevent_default()
  take_step(direction)
}

// An outline that's hidden, or behind a dialog, is left alone.
fn take_step(direction: Direction) {
  if mode.is_presenting or browser.document.query_selector("dialog:modal") is not none { return }
  if document.step(direction) is some(at) { caret.put_after(document.text.first_bytes(at)) }
}

// A remark about a line, which goes to that line when it's pressed.
pub view LineNote(line: Int, message: Str) {
  <li>
    <button class="plain note" on.click={caret.go_to(line)}>
      <b>"Line {line}"</b>" "<span>{message}</span>
    </button>
  </li>
}

fn marks_on(text: Str, numbers: [Int]) -> List<Mark> {
  lines = text.lines()
  numbers.map(number => {
    line = lines[number - 1]
    Mark { line: number, start: line.size - line.trim_start().size, end: line.size }
  })
}
