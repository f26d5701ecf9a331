// Whether the screens are being written, measured, or shown to someone.
import ./document

type Mode = writing | measuring | presenting

var chosen = Mode.writing

pub live is_presenting = @chosen == :presenting or document.shared is :outline(_)
pub live is_measuring = @chosen == :measuring and not @is_presenting

pub fn toggle_measuring() {
  @chosen = if @is_measuring { :writing } else { :measuring }
}

pub fn toggle_presenting() {
  @chosen = if @is_presenting { :writing } else { :presenting }
}

pub fn start_writing() { @chosen = :writing }
