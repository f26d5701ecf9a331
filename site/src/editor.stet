// The outline's field, and the list of what's wrong with it.
import icons { Icon }
import extra/code_view { Mark }
import ./caret
import ./document
import ./problems { Problem }
import ./viewport
import ./writing

pub view Editor() {
  // The field keeps the person's own outline while a shared one is shown.
  live found: List<Problem> = if document.shared is :outline(_) {
    []
  } else {
    document.current.problems.sorted_by(problem => problem.line)
  }

  <div class="editor">
    <div class="sheet" role="presentation" on.click={caret.follow()}>
      <writing.Field
        marks={marks_on(writing.text, @found.map(problem => problem.line))}
        on.input={caret.follow()}
        on.keyup={caret.follow()}
        on.blur={caret.leave()}
      />
      if caret.line is some(line) {
        <div class="band" id="caret-line" style.--line={line}></div>
      }
      for line in viewport.blamed_lines {
        <div class="band blamed" id="blamed-{line}" style.--line={line}></div>
      }
    </div>
    <section id="problems" aria-label="Problems">
      <h2 role="status" class.failing={not @found.is_empty()}>
        if @found.is_empty() {
          <Icon name={icons.circle_check}/>
          "No problems in the outline"
        } else {
          <Icon name={icons.triangle_alert}/>
          "{@found.size.with_noun("problem", "problems")} in the outline"
        }
      </h2>
      <ul>
        for i, problem in @found key i row_height 28 {
          <LineNote line={problem.line} message={problem.fault.message()}/>
        }
      </ul>
    </section>
  </div>
}

// A remark about a line, which goes to that line when it's pressed.
pub view LineNote(line: Int, message: Str) {
  <li>
    <button class="plain note" on.click={caret.go_to(line)}>
      <b>"Line {line}"</b>" "<span>{message}</span>
    </button>
  </li>
}

fn marks_on(text: Str, numbers: [Int]) -> List<Mark> {
  lines = text.lines()
  numbers.map(number => {
    line = lines[number - 1]
    Mark { line: number, start: line.size - line.trim_start().size, end: line.size }
  })
}
