// The outline's field, and the list of what's wrong with it.
import browser
import icons { Icon }
import extra/code_view { Mark }
import ./document
import ./tour
import ./viewport

pub view Editor() {
  live found = document.current.problems.sorted_by(problem => problem.line)

  <div class="editor">
    <div class="sheet">
      <document.Field
        marks={marks_on(document.text, @found.map(problem => problem.line))}
        on.input={follow_caret()}
        on.keyup={follow_caret()}
        on.click={follow_caret()}
      />
      for line in viewport.blamed_lines {
        <div class="blamed" id="blamed-{line}" style.--line={line}></div>
      }
    </div>
    <section id="problems" aria-label="Problems">
      <h2 role="status" class.failing={not @found.is_empty()}>
        if @found.is_empty() {
          <Icon name={icons.circle_check}/>
          "No problems in the outline"
        } else {
          <Icon name={icons.triangle_alert}/>
          "{@found.size.with_noun("problem", "problems")} in the outline"
        }
      </h2>
      <ul>
        for i, problem in @found key i {
          <LineNote line={problem.line} message={problem.fault.message()}/>
        }
      </ul>
    </section>
  </div>
}

// A remark about a line, which goes to that line when it's pressed.
pub view LineNote(line: Int, message: Str) {
  <li>
    <button class="plain note" on.click={go_to_line(line)}>
      <b>"Line {line}"</b>" "<span>{message}</span>
    </button>
  </li>
}

fn follow_caret() {
  field = browser.document.get_element_by_id("outline")?.as<HTMLTextAreaElement>() else return
  before = String.slice(field.value, 0, field.selection_start)
  tour.follow_line(before.bytes.count(byte => byte == '\n') + 1)
}

fn go_to_line(line: Int) {
  lines = document.text.lines()
  tour.follow_line(line)
  Window.focus("outline")
  Window.place_caret("outline", lines[..min(line, lines.size)].join("\n"))
}

fn marks_on(text: Str, numbers: [Int]) -> List<Mark> {
  lines = text.lines()
  numbers.map(number => {
    line = lines[number - 1]
    Mark { line: number, start: line.size - line.trim_start().size, end: line.size }
  })
}
