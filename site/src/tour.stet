// Which screen is showing, and the screens that were passed on the way to it.
import widgets/toasts
import ./design { Screen }
import ./document

var visited: List<Text> = []

task start_over {
  restart on document.shared

  @visited = []
}

// A screen can be renamed or deleted after it has been visited.
live trail = @visited.filter(name => has_screen(name))

pub live screen: Screen? = match @trail.last() {
  some(name) => document.current.screen_named(name)
  none => document.current.screens.first()
}

pub live can_go_back = @trail.any(name => name != @screen?.name)

pub fn has_screen(name: Str) -> Bool { document.current.screen_named(name) is not none }

pub fn go_to(name: Str) {
  if not has_screen(name) {
    toasts.show("That leads to “{name}”, but there's no such screen.")
    return
  }

  from: Text = @screen?.name else return
  if from == name { return }
  if @visited.last() != from { @visited.push(from) }
  @visited.push(name)
  Window.scroll("stage", 0, 0)
}

pub fn go_back() {
  from = @screen?.name
  previous = @trail.find_last_where(name => name != from) else return
  @visited = @trail[..previous + 1]
  Window.scroll("stage", 0, 0)
}

// Shows the screen that a line of the outline belongs to, and begins a new tour from there. A
// piece's lines leave the tour alone.
pub fn follow_line(line: Int) {
  name = document.current.screen_at(line) else return
  if name == @screen?.name { return }
  @visited = [name]
  Window.scroll("stage", 0, 0)
}
