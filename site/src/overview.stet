// Every screen at once, with where each one leads and where it overflows.
import icons { Icon }
import widgets/dialog
import ./breakpoints { lay_out }
import ./design { Screen }
import ./document
import ./findings { Findings, findings_for }
import ./flow { reachable_names, targets_of }
import ./sketch { Drawing }
import ./tour
import ./viewport { Device, phone_width }

const checked_widths = [Device.phone.width, Device.tablet.width, Device.desktop.width]

pub view Overview(on.close) {
  live reachable = reachable_names(document.current.screens)
  live reachable_by_width =
    checked_widths.map(width => (width, reachable_names(document.current.screens, at: width)))
  live cut_short = document.current.screens.filter(it => it.is_cut_short).map(it => "“{it.name}”")

  <dialog.Dialog class="overview" aria-label="Overview" on.close={on.close()}>
    <div class="row">
      <h2>"All screens"</h2>
      <button class="ghost icon end" aria-label="Close" on.click={on.close()}>
        <Icon name={icons.x}/>
      </button>
    </div>
    // Their own thumbnails may be too far down to see.
    if not @cut_short.is_empty() {
      <p class="alert warning">
        "{@cut_short.size.with_noun("screen is", "screens are")} cut short, with parts missing: {@cut_short.join(", ")}."
      </p>
    }

    <ul>
      for screen in document.current.screens {
        missed = @reachable_by_width.filter(((_, names)) => not names.has(screen.name))
        <Thumbnail
          screen={screen}
          is_reachable={@reachable.has(screen.name)}
          unreachable_at={missed.map(((width, _)) => Int(width))}
          on.choose={
            tour.go_to(screen.name)
            on.close()
          }
        />
      }
    </ul>
  </dialog.Dialog>
}

view Thumbnail(screen: Screen, is_reachable: Bool, unreachable_at: [Int], on.choose) {
  live on_phone = lay_out(screen.root, phone_width)
  live findings = findings_for(screen.root)

  targets = targets_of(screen.root)
    .map(name => if tour.has_screen(name) { name } else { "{name} (missing)" })

  <li>
    if screen.is_cut_short { <p class="cut-short">"Cut short"</p> }
    <div class="thumbnail" inert><div class="shrunk"><Drawing root={@on_phone}/></div></div>
    <button class="plain" aria-label="Open {screen.name}" on.click={on.choose()}>
      {screen.name}
    </button>
    <p>
      if targets.is_empty() { "Leads nowhere" } else { "Leads to {targets.join(", ")}" }
    </p>
    <p class.failing={@findings.ranges.any(range => range.reaches(phone_width))}>
      {describe(@findings, screen.is_cut_short)}
    </p>
    if not is_reachable {
      <p class="failing">"Can't be reached from the first screen"</p>
    } else if not unreachable_at.is_empty() {
      <p class="failing">"Can't be reached at {any_of(unreachable_at)} px"</p>
    }
  </li>
}

fn describe(findings: Findings, is_cut_short: Bool) -> Text {
  match findings.only_top() {
    some(top) if is_cut_short => "What's drawn overflows at {top} px"
    some(top) => "Fits down to {top + 1} px"
    none => "Overflows {findings.ranges.map(range => range.text()).join(", and ")}"
  }
}

fn any_of(widths: [Int]) -> Text {
  numbers = widths.map(width => "{width}")
  last = numbers.size - 1
  if last == 0 { numbers[0] } else { "{numbers[..last].join(", ")} or {numbers[last]}" }
}
