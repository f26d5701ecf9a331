// The arithmetic of the resizable preview, which is drawn smaller than life when it has to be.

pub const narrowest = 32
pub const widest = 9999
pub type Width = Int where narrowest <= it <= widest

// The preview's size on the display, as a percentage of its real size.
pub type Zoom = Int where 10 <= it <= 100

// How far an arrow key moves the preview's edge across the display.
pub const key_step = 10

// A drag pauses at the top of an overflow for this far across the display, or it would usually
// skip that exact width.
const catch_distance = 12

pub fn to_width(pixels: Int) -> Width { pixels.clamp(narrowest, widest) }

pub fn zoom_to_fit(content: Int, available: Int) -> Zoom {
  require content > 0

  (available * 100 / content).clamp(10, 100)
}

// The edge stays at `top` until the pointer is narrower than `until`.
data Catch { top: Int, until: Int }

// Catches that would overlap take turns, so that each one lasts as long as it would alone.
fn catches_below(ceiling: Width, zoom: Zoom, tops: [Int]) -> List<Catch> {
  claim are_catches(result, ceiling, zoom, tops)

  reach = catch_distance * 100 / zoom
  var catches = List<Catch>()
  for top in tops {
    if top >= ceiling { continue }
    start = if catches.last() is some(before) { min(top, before.until - 1) } else { top }
    catches.push(Catch { top, until: start - reach })
  }

  catches
}

// Each top below `ceiling` has a catch, in order. None is cut short, or lasts longer than its turn.
spec fn are_catches(catches: [Catch], ceiling: Int, zoom: Zoom, tops: [Int]) -> Bool {
  reach = catch_distance * 100 / zoom
  (every top in tops {
    top >= ceiling or any it in catches { it.top == top }
  })
    and (every it in catches {
      it.top < ceiling
        and it.until <= it.top - reach
        and is_caught(it.top, (it.top - it.until + 1) * zoom, zoom, tops)
    })
    and every later in 0..catches.size {
      every earlier in 0..later {
        catches[later].until < catches[earlier].until - reach
          and if are_descending(tops) { catches[later].top < catches[earlier].top }
      }
    }
}

// A drag of the preview's edge, which began at `from`. It catches at the tops below `ceiling`.
// That's where the edge last moved freely, unless the drag began wider.
pub type Drag { pub readonly from: Width, ceiling: Width, pub readonly width: Width }
  claim @ceiling >= @from and @ceiling >= @width

pub fn Drag.new(from: Width) -> Drag { Drag { from, ceiling: from, width: from } }

// The drag once the pointer is `distance` pixels across the display from where it began. It catches
// at each of `tops`, which go from the widest down.
pub fn Drag.moved(self, distance: Int, zoom: Zoom, tops: [Int]) -> Drag {
  claim if distance >= 0 { result.width >= @from }

  // One that goes straight in moves on, even from a top.
  claim if distance <= 0 and @ceiling == @from { result.ceiling == @from }
  claim if distance < 0 and @ceiling == @from { result.width < @from or @from == narrowest }

  // The edge is within a pixel of the pointer, unless that has gone past a limit, or just past a
  // catch. This is how far it is to the pointer's right, in hundredths of the display's pixels.
  spec lead = (result.width - @from) * zoom - distance * 100
  claim lead > -zoom or result.width == widest
  claim lead < zoom or result.width == narrowest or is_caught(result.width, lead, zoom, tops)

  wanted = @from + distance * 100 / zoom
  next = catches_below(@ceiling, zoom, tops).first_where(it => wanted >= it.until)
  if next is some(caught) and caught.top >= wanted {
    return Drag { ..self, width: to_width(caught.top) }
  }

  width = to_width(wanted)
  Drag { from: @from, ceiling: max(@from, width), width }
}

// The edge is at a top, and the pointer is less than 20 px past it. Or else this top ends a run of
// them, and the pointer is less than 20 px for each one past the first of that run.
spec fn is_caught(width: Int, lead: Int, zoom: Int, tops: [Int]) -> Bool {
  any last in 0..tops.size {
    tops[last] == width and any first in 0..=last {
      lead + (tops[first] - width) * zoom < 20 * 100 * (last - first + 1)
    }
  }
}

pub spec fn are_descending(tops: [Int]) -> Bool {
  every later in 0..tops.size {
    every earlier in 0..later { tops[earlier] > tops[later] }
  }
}

// At any zoom, a move inward of up to a key's step can't take the edge past any top, wherever the
// drag began and whatever it has done since.
pub proof fn small_moves_are_caught(
  drag: Drag,
  before: Int,
  after: Int,
  zoom: Zoom,
  tops: [Int],
  top: Int,
) {
  spec above = drag.moved(before, zoom, tops)

  require are_descending(tops) and tops.has(top)
  require before - key_step <= after <= before
  require above.width > top

  claim above.moved(after, zoom, tops).width >= top

  // That covers a drag's first move too.
  claim Drag(drag.from).moved(0, zoom, tops) == Drag(drag.from)

  // The move is no longer than a catch.
  spec reach = catch_distance * 100 / zoom
  prove before * 100 / zoom - after * 100 / zoom <= reach

  // So it can't get past the end of this top's.
  prove top < narrowest or any it in catches_below(above.ceiling, zoom, tops) {
    it.top == top and drag.from + after * 100 / zoom >= it.until
  }
}

expect zoom_to_fit(1200, 900) == 75 and zoom_to_fit(375, 900) == 100 and zoom_to_fit(375, -8) == 10

test "a drag goes by the zoom, and catches for 12 px" {
  (from, distance, zoom, width) = each(
    (1000, -100, 50, 800),
    (100, -500, 100, 32),
    (400, -110, 100, 300),
    (400, -113, 100, 287),
    (300, -1, 100, 299),
  )

  expect Drag(from).moved(distance, zoom, [300]).width == width
}

test "tops that are close together take turns, and then the edge goes back to the pointer" {
  from = each(400, 100)
  var drag = Drag(from), widths = List<Int>()
  for pointer in [301, 300, 288, 287, 275, 274, 201, 188, 187] {
    drag = drag.moved(pointer - from, 100, [500, 300, 298, 200])
    widths.push(drag.width)
  }

  expect widths == [301, 300, 300, 298, 298, 274, 201, 200, 187]
}
