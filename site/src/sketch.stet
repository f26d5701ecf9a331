// Draws a screen that has been laid out. Every width and gap is set from the layout, so the
// browser only decides the heights.
import icons { Icon }
import unicode
import ./caret
import ./layers { Layer, layers_of }
import ./layout { Placed }
import ./lettering { may_break_anywhere }
import ./mode
import ./parts { Sketch }
import ./tour

const smallest_clear_picture = 16

pub view Drawing(root: Placed) {
  live layer = layers_of(root)

  <div class="drawing" class.measured={mode.is_measuring}>
    <DrawnPart placed={root} layer={@layer}/>
  </div>
}

view DrawnPart(placed: Placed, layer: Layer, has_gauge: Bool = false) {
  sketch = placed.sketch

  // A grid's wider columns come first, and its last is never one of them.
  narrow = placed.columns.last() else 0
  wide_count = placed.columns.count(column => column > narrow)
  narrow_count = placed.columns.size - wide_count

  <div
    class="part kind-{sketch.kind.name}"
    class.across={placed.is_across}
    class.stressed={sketch.is_primary}
    class.stand-in={sketch.is_stand_in}
    class.has-max={placed.sizing.max is not none}
    class.flagged={placed.is_flagged()}
    class.at-caret={caret.line == sketch.line}
    role="presentation"
    data-line={sketch.line}
    style.width="{placed.width}px"
    style.min-height={if sketch.height is some(height) { "{height}px" }}
    style.--part-gap="{placed.sizing.gap}px"
    style.--part-pad="{placed.sizing.pad}px"
    style.grid-template-columns={
      if wide_count > 0 {
        "repeat({wide_count}, {narrow + 1}px) repeat({narrow_count}, {narrow}px)"
      } else if narrow_count > 0 {
        "repeat({narrow_count}, {narrow}px)"
      }
    }
    on.click={if mode.is_measuring and event.target_is_self { caret.go_to(sketch.line) }}
  >
    if not mode.is_measuring and sketch.link is some(target) {
      <Hotspot placed={placed} level={layer.level} target={target}/>
    }
    if sketch.kind.holds {
      for i, child in placed.children key i {
        <DrawnPart
          placed={child}
          layer={layer.children[i]}
          has_gauge={placed.is_across or sketch.kind == :grid}
        />
      }
    } else {
      <Control sketch={sketch}/>
    }

    if mode.is_measuring and has_gauge { <span class="gauge"><b>{placed.width}</b></span> }
    if placed.is_flagged() {
      <span class="spill" style.width="{placed.width - placed.room}px"></span>
    }
  </div>
}

view Hotspot(placed: Placed, level: Int, target: Str) {
  sketch = placed.sketch
  name = if sketch.label.is_empty() { sketch.kind.name } else { sketch.label[..] }

  <button
    class="hotspot"
    class.broken={not tour.has_screen(target)}
    class.ringed={not has_ink(placed)}
    style.--level={level}
    aria-label="{name}, leads to {target}"
    on.click={tour.go_to(target)}
  ></button>
}

// Whether the part itself has a border, a picture or letters, which its link turns blue.
fn has_ink(placed: Placed) -> Bool {
  match placed.sketch.kind {
    :card | :button | :field | :select | :checkbox | :switch | :image => true
    :avatar | :icon => placed.width >= smallest_clear_picture
    :heading | :text | :link | :tag => has_letters(placed.sketch.label)
    :row | :column | :grid | :list | :divider | :space => false
  }
}

// Emoji keep their own colors, and these two marks can make one of a letter or a digit.
fn has_letters(label: Str) -> Bool {
  if label.contains("\u{fe0f}") or label.contains("\u{20e3}") { return false }
  label.chars.any(
    c => (unicode.is_letter(c) or c.is_digit()) and not unicode.is_default_ignorable(c)
  )
}

view Control(sketch: Sketch) {
  match sketch.kind {
    :icon => <Icon class="picture" name={icon_named(sketch.label)}/>
    :avatar => <Icon class="picture" name={icons.user}/>
    :text if sketch.label.is_empty() => <span class="dummy-text"></span>
    :checkbox | :switch => <span class="toggle"></span>
    else => {}
  }

  if sketch.kind != :icon and not sketch.label.is_empty() {
    <span class="words" class.breakable={may_break_anywhere(sketch.label)}>{sketch.label}</span>
  }
  if sketch.kind == :select { <Icon class="chevron" name={icons.chevron_down}/> }
}

table icon_named(name: Str) -> icons.Drawing {
  "back"     => icons.arrow_left
  "bell"     => icons.bell
  "cart"     => icons.shopping_cart
  "check"    => icons.circle_check
  "close"    => icons.x
  "heart"    => icons.heart
  "home"     => icons.house
  "mail"     => icons.mail
  "map"      => icons.map
  "menu"     => icons.menu
  "plus"     => icons.plus
  "search"   => icons.search
  "settings" => icons.settings
  "star"     => icons.star
  else       => icons.square_dashed
}
