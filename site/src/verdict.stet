// Says where the current screen overflows, and what's overflowing now.
import icons { Icon }
import ./design { Screen }
import ./editor { LineNote }
import ./layout { Placed }
import ./mode
import ./overflow { lines_blamed_at }
import ./row_sums { sums_in }
import ./scale
import ./shares { Pixels }
import ./viewport

pub view Verdict(screen: Screen) {
  is_overflowing = not viewport.main_spills.is_empty()

  // The parts that were left out of a screen might not fit.
  fits = not is_overflowing and not screen.is_cut_short

  <section id="verdict" aria-label="Overflow">
    <div class="summary">
      <strong class.failing={not fits}>
        <Icon name={if fits { icons.circle_check } else { icons.triangle_alert }}/>
        if fits {
          "Fits at {viewport.width} px"
        } else if is_overflowing {
          "Overflows at {viewport.width} px"
        } else {
          "Cut short"
        }
      </strong>
      <Ranges screen={screen}/>
    </div>
    <ul>
      for spill in viewport.main_spills key spill.sketch.line {
        <LineNote line={spill.sketch.line} message={spill.message()}/>
      }

      for spill in viewport.phone_spills key spill.sketch.line {
        if viewport.main_spills.any(listed => listed.sketch.line == spill.sketch.line) { continue }
        <LineNote line={spill.sketch.line} message="On the phone: {spill.message()}"/>
      }
    </ul>
    if mode.is_measuring and viewport.main_layout is some(root) { <Sums root={root}/> }
  </section>
}

view Sums(root: Placed) {
  <p class="hint">
    "Each row's padding, parts and gaps are added up here. Click a part to go to its line."
  </p>
  <ul id="sums">
    for sum in sums_in(root) { <LineNote line={sum.line} message={sum.text}/> }
  </ul>
}

view Ranges(screen: Screen) {
  match viewport.findings.extent {
    :nowhere(_) if screen.is_cut_short => <p>"Nothing that's drawn can overflow."</p>
    :nowhere(_) => <p>"Nothing here can overflow."</p>
    :up_to(top) => <Blame screen={screen} lead="The first overflow is at {top} px" width={top}/>
    :everywhere(blames_narrowest) => {
      <p>"No width is wide enough."</p>
      if blames_narrowest {
        <Blame screen={screen} lead="It overflows at {scale.narrowest} px" width={scale.narrowest}/>
      }
    }
    :in_ranges => for range in viewport.findings.ranges {
      <div class="range">
        <Blame screen={screen} lead="It overflows {range.text()}" width={range.blamed_width()}/>
      </div>
    }
  }
}

view Blame(screen: Screen, lead: Str, width: Pixels) {
  lines = lines_blamed_at(screen.root, width).map(line => "{line}")
  noun = if lines.size == 1 { "line" } else { "lines" }

  <p id="overflow-{width}">"{lead}, on {noun} {lines.join(", ")}."</p>
  <button class="small" aria-describedby="overflow-{width}" on.click={viewport.set_width(width)}>
    "Show me"
  </button>
}
