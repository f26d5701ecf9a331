// Says where the current screen first overflows, and what's overflowing now.
import icons { Icon }
import ./design { Screen }
import ./editor { LineNote }
import ./layout { Placed }
import ./mode
import ./overflow { first_overflow, lines_blamed_at }
import ./row_sums { sums_in }
import ./scale
import ./viewport

pub view Verdict(screen: Screen) {
  overflows = not viewport.main_spills.is_empty()

  // The parts that were left out of a screen might not fit.
  fits = not overflows and not screen.is_cut_short

  <section id="verdict" aria-label="Overflow">
    <div class="summary">
      <strong class.failing={not fits}>
        <Icon name={if fits { icons.circle_check } else { icons.triangle_alert }}/>
        if fits {
          "Fits at {viewport.width} px"
        } else if overflows {
          "Overflows at {viewport.width} px"
        } else {
          "Cut short"
        }
      </strong>
      <FirstOverflow screen={screen}/>
    </div>
    <ul>
      for spill in viewport.main_spills key spill.sketch.line {
        <LineNote line={spill.sketch.line} message={spill.message()}/>
      }

      for spill in viewport.phone_spills key spill.sketch.line {
        if viewport.main_spills.any(listed => listed.sketch.line == spill.sketch.line) { continue }
        <LineNote line={spill.sketch.line} message="On the phone: {spill.message()}"/>
      }
    </ul>
    if mode.is_measuring and viewport.main_layout is some(root) { <Sums root={root}/> }
  </section>
}

view Sums(root: Placed) {
  <p class="hint">
    "Each row's padding, parts and gaps are added up here. Click a part to go to its line."
  </p>
  <ul id="sums">
    for sum in sums_in(root) { <LineNote line={sum.line} message={sum.text}/> }
  </ul>
}

view FirstOverflow(screen: Screen) {
  match first_overflow(screen.root) {
    :at_every_width => <p>"No width is wide enough."</p>
    :at_or_below(width) if width < scale.narrowest => <p>
      "Nothing {if screen.is_cut_short { "that's drawn" } else { "here" }} can overflow."
    </p>
    :at_or_below(width) => {
      lines = lines_blamed_at(screen.root, width).map(line => "{line}")
      noun = if lines.size == 1 { "line" } else { "lines" }
      <p>"The first overflow is at {width} px, on {noun} {lines.join(", ")}."</p>
      <button class="small" on.click={viewport.set_width(width)}>"Show me"</button>
    }
  }
}
