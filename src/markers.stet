// Pickup pins: which are on screen, where, and how they're painted.

import ./camera { Projection }
import ./color { Share, mix }
import ./grid { Position }

pub data Pin { position: Position, color: u32 = 0xffe5_3935 }

// A pin that's on screen, for labels and taps. Its tip is at x and y, in pixels from the top left.
pub data ShownPin {
  // Which of the pins that were given it is.
  index: Size,
  x: F64,
  y: F64,
  height: F64,
  // How far it is from the camera, where the car is at 1.
  depth: F64,
}

const white: u32 = 0xffff_ffff

// Distant pins shrink only this far, so that a pickup on the horizon can still be seen.
const smallest_scale = 0.5

// The shape is a round head on a cone. These are fractions of its height.
const head_radius = 0.36
const head_center = 1.0 - head_radius
const dot_radius = 0.13
const rim_width = 0.045

// Of the angle between the cone's side and its axis.
const cone_sin = head_radius / head_center
const cone_cos = (1.0 - cone_sin * cone_sin).sqrt()

// The pins that are at least partly on screen, farthest first, which is the order to paint them in.
pub fn place(pins: [Pin], view: Projection, full_height: F64) -> List<ShownPin> {
  claim every shown in result {
    shown.index < pins.size and view.depth(pins[shown.index].position) > 0.0
  }

  var on_screen = List<ShownPin>()
  for index, pin in pins {
    tip = view.project(pin.position) else continue
    height = full_height * (1.0 / tip.depth).clamp(smallest_scale, 1.0)
    shown = ShownPin { index, x: tip.x, y: tip.y, height, depth: tip.depth }
    if not shown.box(view).is_empty() { on_screen.push(shown) }
  }

  on_screen.sort_by(shown => -shown.depth)
  on_screen
}

// Whole pixels. `right` and `bottom` are just outside it.
data PixelBox { left: Int, right: Int, top: Int, bottom: Int }

fn PixelBox.is_empty(self) -> Bool { @left >= @right or @top >= @bottom }

// The part of the screen that the pin may touch.
fn ShownPin.box(self, view: Projection) -> PixelBox {
  radius = @height * head_radius
  PixelBox {
    left: (@x - radius).floor().to_int_clamped(0, view.width),
    right: (@x + radius).ceil().to_int_clamped(0, view.width),
    top: (@y - @height).floor().to_int_clamped(0, view.height),
    bottom: @y.ceil().to_int_clamped(0, view.height),
  }
}

// Paints the part of the pin that's in `pixels`, which holds the rows from `top` up to `bottom`.
pub fn paint(
  pin: ShownPin,
  color: u32,
  view: Projection,
  top: Int,
  bottom: Int,
  edit pixels: [u32],
) {
  if pin.y <= F64(top) or pin.y - pin.height >= F64(bottom) { return }
  box = pin.box(view)
  first_x = F32(F64(box.left) + 0.5 - pin.x)
  for row in max(box.top, top)..min(box.bottom, bottom) {
    start = (row - top) * view.width
    up = F32(pin.y - (F64(row) + 0.5))
    paint_row(F32(pin.height), color, first_x, up, edit pixels[start + box.left..start + box.right])
  }
}

// The first pixel is `first_x` to the right of the pin's tip, and they're all `up` above it. Edges
// are smoothed by each pixel's distance from them, so a pin glides and doesn't jump between pixels.
simd fn paint_row(height: F32, color: u32, first_x: F32, up: F32, edit out: [u32]) {
  above_center = up - height * F32(head_center)
  for i, edit pixel in out {
    x = (first_x + F32(i32.wrap(i))).abs()
    from_center = (x * x + above_center * above_center).sqrt()
    is_in_head = x * F32(cone_sin) + above_center * F32(cone_cos) > 0.0
    inside = if is_in_head {
      height * F32(head_radius) - from_center
    } else {
      up * F32(cone_sin) - x * F32(cone_cos)
    }

    inside_rim = coverage(inside - height * F32(rim_width))
    outside_dot = coverage(from_center - height * F32(dot_radius))
    pixel = mix(pixel, mix(white, color, min(inside_rim, outside_dot)), coverage(inside))
  }
}

// How much of a pixel is covered by a shape, if its middle is this far inside the edge.
inline fn coverage(inside: F32) -> Share { u32((inside * 256.0 + 128.0).to_int_clamped(0, 256)) }
