// Draws a screen that has been laid out. Every width and gap is set from the layout, so the
// browser only decides the heights.
import icons { Icon }
import ./caret
import ./columns { runs_of }
import ./layers { Layer, layers_of }
import ./layout { Placed }
import ./lettering { may_break_anywhere }
import ./mode
import ./parts { Sketch }
import ./rings { Ring, Surroundings, ring_for }
import ./tour

pub view Drawing(root: Placed) {
  live layer = layers_of(root)

  <div class="drawing" class.measured={mode.is_measuring}>
    <DrawnPart placed={root} layer={@layer}/>
  </div>
}

view DrawnPart(
  placed: Placed,
  layer: Layer,
  around: Surroundings = :open,
  has_gauge: Bool = false,
) {
  sketch = placed.sketch
  inside = around.inside(placed)

  <div
    class="part kind-{sketch.kind.name}"
    class.across={placed.is_across}
    class.stressed={sketch.is_primary}
    class.stand-in={sketch.is_stand_in}
    class.flagged={placed.is_flagged()}
    class.at-caret={caret.line == sketch.line}
    role="presentation"
    data-line={sketch.line}
    style.width="{placed.width}px"
    style.min-height={if sketch.height is some(height) { "{height}px" }}
    style.--part-gap="{placed.sizing.gap}px"
    style.--part-pad="{placed.sizing.pad}px"
    style.grid-template-columns={match runs_of(placed.columns) {
      [all] => "repeat({all.count}, {all.width}px)"
      [wide, narrow] =>
        "repeat({wide.count}, {wide.width}px) repeat({narrow.count}, {narrow.width}px)"
      else => none
    }}
    on.click={if mode.is_measuring and event.target_is_self { caret.go_to(sketch.line) }}
  >
    if not mode.is_measuring and sketch.link is some(target) {
      <Hotspot sketch={sketch} target={target} level={layer.level} ring={ring_for(placed, inside)}/>
    }
    if sketch.kind.holds {
      for i, child in placed.children key i {
        <DrawnPart
          placed={child}
          layer={layer.children[i]}
          around={inside}
          has_gauge={placed.sets_side_by_side()}
        />
      }
    } else {
      <Control sketch={sketch}/>
    }

    if mode.is_measuring and has_gauge { <span class="gauge"><b>{placed.width}</b></span> }
    if placed.is_flagged() {
      <span class="spill" style.width="{placed.width - placed.room}px"></span>
    }
  </div>
}

// A broken link has a dashed line in place of any ring.
view Hotspot(sketch: Sketch, target: Str, level: Int, ring: Ring) {
  is_broken = not tour.has_screen(target)
  name = if sketch.label.is_empty() { sketch.kind.name } else { sketch.label[..] }

  <button
    class="hotspot"
    class.broken={is_broken}
    class.ringed={not is_broken and ring != :absent}
    class.around-flag={not is_broken and ring == :around_flag}
    style.--level={level}
    aria-label="{name}, leads to {target}"
    on.click={tour.go_to(target)}
  ></button>
}

view Control(sketch: Sketch) {
  match sketch.kind {
    :icon => <Icon class="picture" name={icon_named(sketch.label)}/>
    :avatar => <Icon class="picture" name={icons.user}/>
    :text if sketch.label.is_empty() => <span class="dummy-text"></span>
    :checkbox | :switch => <span class="toggle"></span>
    else => {}
  }

  if sketch.kind != :icon and not sketch.label.is_empty() {
    <span class="words" class.breakable={may_break_anywhere(sketch.label)}>{sketch.label}</span>
  }
  if sketch.kind == :select { <Icon class="chevron" name={icons.chevron_down}/> }
}

table icon_named(name: Str) -> icons.Drawing {
  "back"     => icons.arrow_left
  "bell"     => icons.bell
  "cart"     => icons.shopping_cart
  "check"    => icons.circle_check
  "close"    => icons.x
  "heart"    => icons.heart
  "home"     => icons.house
  "mail"     => icons.mail
  "map"      => icons.map
  "menu"     => icons.menu
  "plus"     => icons.plus
  "search"   => icons.search
  "settings" => icons.settings
  "star"     => icons.star
  else       => icons.square_dashed
}
