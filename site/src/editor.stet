// The outline's field, and the list of what's wrong with it.
import icons { Icon }
import extra/code_view { Mark }
import ./document

pub view Editor() {
  live found = document.current.problems.sorted_by(problem => problem.line)

  <div class="editor">
    <div class="sheet">
      <document.Field marks={marks_on(document.text, @found.map(problem => problem.line))}/>
    </div>
    <section id="problems" aria-label="Problems">
      <h2 role="status" class.failing={not @found.is_empty()}>
        if @found.is_empty() {
          <Icon name={icons.circle_check}/>
          "No problems in the outline"
        } else {
          <Icon name={icons.triangle_alert}/>
          "{@found.size.with_noun("problem", "problems")} in the outline"
        }
      </h2>
      <ul>
        for i, problem in @found key i {
          <LineNote line={problem.line} message={problem.fault.message()}/>
        }
      </ul>
    </section>
  </div>
}

// A remark about a line, which goes to that line when it's pressed.
pub view LineNote(line: Int, message: Str) {
  <li>
    <button class="plain note" on.click={go_to_line(line)}>
      <b>"Line {line}"</b>" "<span>{message}</span>
    </button>
  </li>
}

fn go_to_line(line: Int) {
  lines = document.text.lines()
  Window.focus("outline")
  Window.place_caret("outline", lines[..min(line, lines.size)].join("\n"))
}

fn marks_on(text: Str, numbers: [Int]) -> List<Mark> {
  lines = text.lines()
  numbers.map(number => {
    line = lines[number - 1]
    Mark { line: number, start: line.size - line.trim_start().size, end: line.size }
  })
}
