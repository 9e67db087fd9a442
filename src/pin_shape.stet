// A pin's shape: how much of a pixel it covers, and the box that holds it.

part of pins

// The shape is a round head on a cone. These are fractions of its height.
const head_radius = 0.36
const head_center = 1.0 - head_radius
const dot_radius = 0.13
const rim_width = 0.045

// Of the angle between the cone's side and its axis.
const cone_sin = head_radius / head_center
const cone_cos = (1.0 - cone_sin * cone_sin).sqrt()

// The soft edge is half a pixel wide, which rounding out to whole pixels allows for. But under the
// tip, the edges of the cone's two sides meet this many pixels lower still.
const tip_overhang = 0.5 / cone_sin - 0.5

// How much of a pixel the pin covers, and how much of that is its color and not white.
data PinShares { covered: Share, colored: Share }

// The pixel is `x` to one side of the pin's tip, and `up` above it. Edges are smoothed by each
// pixel's distance from them, so a pin glides and doesn't jump between pixels.
inline fn pin_shares(height: F32, x: F32, up: F32) -> PinShares {
  above_center = up - height * F32(head_center)
  from_center = (x * x + above_center * above_center).sqrt()
  is_in_head = x * F32(cone_sin) + above_center * F32(cone_cos) > 0.0
  inside = if is_in_head {
    height * F32(head_radius) - from_center
  } else {
    up * F32(cone_sin) - x * F32(cone_cos)
  }

  inside_rim = inside - height * F32(rim_width)
  outside_dot = from_center - height * F32(dot_radius)
  PinShares {
    covered: coverage(inside),
    colored: coverage(if inside_rim < outside_dot { inside_rim } else { outside_dot }),
  }
}

// How much of a pixel is covered by a shape, if its middle is this far inside the edge.
inline fn coverage(inside: F32) -> Share { u32((inside * 256.0 + 128.0).to_int_clamped(0, 256)) }

// How far a pixel's middle is to one side of the pin's tip, if it's this many `columns` from
// `left`.
inline fn ShownPin.aside(self, left: Int, columns: i32) -> F32 {
  (F32(F64(left) + 0.5 - @x) + F32(columns)).abs()
}

// How far a row's middle is above the pin's tip.
inline fn ShownPin.up(self, row: Int) -> F32 { F32(@y - (F64(row) + 0.5)) }

// Whole pixels. `right` and `bottom` are just outside it.
data PixelBox { left: Int, right: Int, top: Int, bottom: Int }

fn PixelBox.is_empty(self) -> Bool { @left >= @right or @top >= @bottom }

// The part of the screen that the pin may touch.
fn ShownPin.box(self, view: Projection) -> PixelBox {
  claim 0 <= result.left <= view.width and 0 <= result.right <= view.width
  claim 0 <= result.top <= view.height and 0 <= result.bottom <= view.height
  claim if is_on(@x, @y, view) and 0.4 <= @height <= 2e4 { not result.is_empty() }

  radius = @height * head_radius
  proof if is_on(@x, @y, view) and 0.4 <= @height <= 2e4 {
    prove 0.1 <= radius <= 1e4
    some_pixel_is_between(@x - radius, @x + radius, view.width)
    some_pixel_is_between(@y - @height, @y + tip_overhang, view.height)
  }

  PixelBox {
    left: (@x - radius).floor().to_int_clamped(0, view.width),
    right: (@x + radius).ceil().to_int_clamped(0, view.width),
    top: (@y - @height).floor().to_int_clamped(0, view.height),
    bottom: (@y + tip_overhang).ceil().to_int_clamped(0, view.height),
  }
}

// A pixel that the box cut off would pop on when the box reached it. Rounding is allowed a 256th.
pub proof fn box_holds_the_whole_pin(pin: ShownPin, view: Projection, column: Int, row: Int) {
  spec box = pin.box(view)
  spec x = F32((F64(column) + 0.5 - pin.x).abs())

  require 0.5 <= pin.height <= 16_384.0, pin.x.abs() <= 5e4, pin.y.abs() <= 5e4
  require 0 <= column < view.width, 0 <= row < view.height
  require not (box.top <= row < box.bottom and box.left <= column < box.right)

  claim pin_shares(F32(pin.height), x, pin.up(row)).covered <= 1

  spec radius = pin.height * head_radius
  middle_is_outside(pin.x, radius, radius, column, view.width)
  middle_is_outside(pin.y, pin.height, tip_overhang, row, view.height)
  soft_edge_ends(pin.height, (F64(column) + 0.5 - pin.x).abs(), pin.y - (F64(row) + 0.5))
}
