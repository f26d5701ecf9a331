// How wide the preview is, and how the current screen is laid out at that width.
import ./breakpoints { lay_out }
import ./findings { findings_for, no_findings }
import ./layout { Placed }
import ./overflow { Spill, lines_to_blame, spills, worst_by_line }
import ./scale { Drag, Width, Zoom, to_width, zoom_to_fit }
import ./tour

pub const phone_width: Width = 375

pub table Device | label: Str | width: Width {
  both           | "Both"     | 1100
  phone          | "Phone"    | 375
  tablet         | "Tablet"   | 768
  desktop        | "Desktop"  | 1100
}

// The room on the stage that the frames can't have, as in preview.css.
const stage_margins = 64
const phone_margin = 36

pub var device: Device = if Window.size().0 < 1000 { :phone } else { :both }
pub var width: Width = @device.width

// The zoom makes room for this width. It holds still in a drag, so the edge stays with the pointer.
var fitted_width: Width = @width
var stage_width = 1000
var last_drag = Drag(@width)

pub live zoom: Zoom = if @device == :both {
  zoom_to_fit(@fitted_width + phone_width, @stage_width - stage_margins - phone_margin)
} else {
  zoom_to_fit(@fitted_width, @stage_width - stage_margins)
}

pub live main_layout: Placed? = tour.screen.map(screen => lay_out(screen.root, @width))

pub live phone_layout: Placed? = if @device == :both {
  tour.screen.map(screen => lay_out(screen.root, phone_width))
} else {
  none
}

pub live findings = tour.screen.map(screen => findings_for(screen.root)) else no_findings
pub live main_spills = spills_in(@main_layout)
pub live phone_spills = spills_in(@phone_layout)
pub live blamed_lines = lines_to_blame(@main_spills + @phone_spills)

fn spills_in(frame: Placed?) -> List<Spill> {
  frame.map(root => worst_by_line(spills(root))) else []
}

pub fn set_stage_width(pixels: Int) { @stage_width = pixels }

pub fn choose(chosen: Device) {
  @device = chosen
  @fitted_width = chosen.width
  set_width(chosen.width)
}

pub fn set_width(pixels: Int) {
  resize(to_width(pixels))
  release()
}

pub fn grab() { @last_drag = Drag(@width) }

pub fn drag(distance: Int) {
  tops = @findings.ranges.filter_map(range => range.top).map(top => Int(top))
  @last_drag = @last_drag.moved(distance, @zoom, tops)
  resize(@last_drag.width)
}

pub fn forget_catches() { @last_drag = Drag(@last_drag.from) }

pub fn release() { @fitted_width = max(@device.width, @width) }

fn resize(pixels: Width) {
  @width = pixels
  if @main_spills.first() is some(spill) { Window.scroll_into_view("blamed-{spill.sketch.line}") }
}
