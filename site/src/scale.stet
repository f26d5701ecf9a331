// The arithmetic of the resizable preview, which is drawn smaller than life when it has to be.

pub const narrowest = 32
pub const widest = 9999
pub type Width = Int where narrowest <= it <= widest

// The preview's size on the display, as a percentage of its real size.
pub type Zoom = Int where 10 <= it <= 100

// How far an arrow key moves the preview's edge across the display.
pub const key_step = 10

// A drag pauses at the first overflow for this far across the display, or it would usually skip
// that exact width.
const catch_distance = 12

pub fn to_width(pixels: Int) -> Width { pixels.clamp(narrowest, widest) }

pub fn zoom_to_fit(content: Int, available: Int) -> Zoom {
  require content > 0

  (available * 100 / content).clamp(10, 100)
}

// The width once the preview's edge has been dragged `distance` pixels across the display.
pub fn dragged_width(from: Width, distance: Int, zoom: Zoom, catch_at: Int?) -> Width {
  claim if distance <= 0 { result <= from }
  claim if distance >= 0 { result >= from }

  // The edge is within a pixel of the pointer, unless that has gone past a limit, or just past the
  // catch. This is how far it is to the pointer's right, in hundredths of the display's pixels.
  spec lead = (result - from) * zoom - distance * 100
  claim lead > -zoom or result == widest
  claim lead < zoom or result == narrowest or (catch_at == Int(result) and lead < 20 * 100)

  wanted = from + distance * 100 / zoom
  reach = catch_distance * 100 / zoom
  if catch_at is some(first) and first < from and first - reach <= wanted <= first {
    return to_width(first)
  }

  to_width(wanted)
}

// At any zoom, a move inward of up to a key's step can't take the edge past the first overflow.
pub proof fn small_moves_are_caught(from: Width, before: Int, after: Int, zoom: Zoom, first: Int) {
  require first < from and before - key_step <= after <= before
  require dragged_width(from, before, zoom, first) > first
  claim dragged_width(from, after, zoom, first) >= first
}

expect zoom_to_fit(1200, 900) == 75 and zoom_to_fit(375, 900) == 100 and zoom_to_fit(375, -8) == 10
expect dragged_width(1000, -100, 50, none) == 800 and dragged_width(100, -500, 100, none) == 32
expect dragged_width(400, -110, 100, 300) == 300 and dragged_width(400, -113, 100, 300) == 287
expect dragged_width(300, -1, 100, 300) == 299
