// The current screen in a frame that can be resized, and beside it at a phone's width.
import browser
import icons { Icon }
import extra/panes/divider { Divider }
import ./design { Screen }
import ./layout { Placed }
import ./mode
import ./ranges { Range }
import ./scale
import ./sketch { Drawing }
import ./verdict { Verdict }
import ./viewport { Device }

// How much of the display a label on the ruler needs, to be clear of the next.
const label_room = 110

pub view Preview(screen: Screen) {
  <div class="preview">
    if screen.is_cut_short {
      <p class="alert warning cut-short" role="status">
        "This screen is cut short. Parts are missing."
      </p>
    }

    <Toolbar/>
    <div id="stage" on.mount={watch_width(element)} style.--zoom={F64(viewport.zoom) / 100.0}>
      if viewport.phone_layout is some(root) {
        <div class="phone-slot">
          <p class="caption">"Phone, {viewport.phone_width} px"</p>
          <Frame id="phone" name={screen.name} root={root}/>
        </div>
      }

      if viewport.main_layout is some(root) {
        <div class="main-slot">
          <Ruler/>
          <div class="resizable" on.mount={watch_for_cancel(element)}>
            <Frame id="main" name={screen.name} root={root}/>
            <Handle/>
          </div>
        </div>
      }
    </div>
    if not mode.is_presenting { <Verdict screen={screen}/> }
  </div>
}

fn watch_width(stage: HTMLElement) {
  ResizeObserver(_ => viewport.set_stage_width(stage.client_width)).observe(stage)
}

view Toolbar() {
  <div class="toolbar">
    <div class="segmented" role="group" aria-label="Device">
      for device in Device.all {
        is_chosen =
          viewport.device == device and (device == :both or viewport.width == device.width)
        <button class="small" aria-pressed={is_chosen} on.click={viewport.choose(device)}>
          {device.label}
        </button>
      }
    </div>
    <label class="width">
      <input
        type="number"
        aria-label="Width"
        value={Int(viewport.width)}
        on.change={viewport.set_width(value)}
      />
      <span>"px"<span id="zoom" class="wide-only">", shown at {viewport.zoom}%"</span></span>
    </label>
    if not mode.is_presenting {
      <button
        class="small ghost end measure"
        aria-label="Measure"
        aria-pressed={mode.is_measuring}
        on.click={mode.toggle_measuring()}
      >
        <Icon name={icons.ruler}/><span class="wide-only">"Measure"</span>
      </button>
    }
  </div>
}

// It can take the focus, which would otherwise be lost when a link is replaced by the next screen.
view Frame(name: Text, root: Placed, ...div) {
  <div class="frame" role="group" aria-label="{name} at {root.room} px" tabindex="-1" ...>
    <Drawing key={name} root={root}/>
  </div>
}

view Handle() {
  <Divider
    class="handle"
    label="Preview's edge"
    data-width="{viewport.width} px"
    size={viewport.width}
    least={scale.narrowest}
    most={scale.widest}
    step={scale.key_step}
    on.grab={viewport.grab()}
    on.move={viewport.drag(value)}
    on.release={viewport.release()}
  />
}

// The divider sends a canceled drag back to its start, as if the pointer had gone there, so it
// could catch on the way. These listeners hear of that before it does.
fn watch_for_cancel(around: HTMLElement) {
  around.on_keydown(key => if key.key == "Escape" { viewport.forget_catches() }, capture: true)
  around.on_pointercancel(_ => viewport.forget_catches(), capture: true)
}

view Ruler() {
  live shaded = viewport.findings.shaded()

  step = 100 * 50.ceil_div(viewport.zoom)

  <div class="ruler" aria-hidden="true" style.--step="{step}px">
    for at, range in @shaded {
      is_crowded = at > 0
        and (@shaded[at - 1].blamed_width() - range.blamed_width()) * viewport.zoom
          < label_room * 100
      <DangerZone range={range} has_label={not is_crowded}/>
    }

    for tick in 0..40 {
      <span class="tick" style.--at="{tick * step}px">{tick * step}</span>
    }
  </div>
}

view DangerZone(range: Range, has_label: Bool) {
  <span
    class="danger-zone"
    class.has-bottom={range.bottom > 0}
    class.endless={range.top is none}
    style.--from="{range.bottom}px"
    style.--at="{range.top else 0}px"
  >
    if has_label and range.top is some(top) {
      <b>{top}</b>
    } else if has_label and range.bottom > 0 {
      <b>"{range.bottom} and up"</b>
    }
  </span>
}
