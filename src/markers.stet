// Pickup pins: which are on screen, where, and how they're painted.

import cpu/simd512
import ./camera { Projection }
import ./color { Share, lanes, mix_lanes }
import ./grid { Position }

pub data Pin { position: Position, color: u32 = 0xffe5_3935 }

// A pin that's on screen, for labels and taps. Its tip is at x and y, in pixels from the top left.
pub data ShownPin {
  // Which of the pins that were given it is.
  index: Size,
  x: F64,
  y: F64,
  height: F64,
  // How far it is from the camera, where the car is at 1.
  depth: F64,
}

const white: u32 = 0xffff_ffff

// Distant pins shrink only this far, so that a pickup on the horizon can still be seen.
const smallest_scale = 0.5

// The shape is a round head on a cone. These are fractions of its height.
const head_radius = 0.36
const head_center = 1.0 - head_radius
const dot_radius = 0.13
const rim_width = 0.045

// Of the angle between the cone's side and its axis.
const cone_sin = head_radius / head_center
const cone_cos = (1.0 - cone_sin * cone_sin).sqrt()

// The pins that are at least partly on screen, farthest first, which is the order to paint them in.
pub fn place(pins: [Pin], view: Projection, full_height: F64) -> List<ShownPin> {
  claim every shown in result {
    shown.index < pins.size and view.depth(pins[shown.index].position) > 0.0
  }

  var on_screen = List<ShownPin>()
  for index, pin in pins {
    tip = view.project(pin.position) else continue
    height = full_height * (1.0 / tip.depth).clamp(smallest_scale, 1.0)
    shown = ShownPin { index, x: tip.x, y: tip.y, height, depth: tip.depth }
    if not shown.box(view).is_empty() { on_screen.push(shown) }
  }

  on_screen.sort_by(shown => -shown.depth)
  on_screen
}

// Whole pixels. `right` and `bottom` are just outside it.
data PixelBox { left: Int, right: Int, top: Int, bottom: Int }

fn PixelBox.is_empty(self) -> Bool { @left >= @right or @top >= @bottom }

// The part of the screen that the pin may touch.
fn ShownPin.box(self, view: Projection) -> PixelBox {
  radius = @height * head_radius
  PixelBox {
    left: (@x - radius).floor().to_int_clamped(0, view.width),
    right: (@x + radius).ceil().to_int_clamped(0, view.width),
    top: (@y - @height).floor().to_int_clamped(0, view.height),
    bottom: @y.ceil().to_int_clamped(0, view.height),
  }
}

// Paints the part of the pin that's in `pixels`, which holds the rows from `top` up to `bottom`.
pub fn paint(
  pin: ShownPin,
  color: u32,
  view: Projection,
  top: Int,
  bottom: Int,
  edit pixels: [u32],
) {
  if pin.y <= F64(top) or pin.y - pin.height >= F64(bottom) { return }
  whole = pin.box(view)
  box = PixelBox { ..whole, top: max(whole.top, top), bottom: min(whole.bottom, bottom) }
  if box.is_empty() { return }
  paint_box(pin, color, box, view.width, edit pixels[(box.top - top) * view.width..])
}

// `pixels` starts with the box's top row. It goes down one group of columns at a time, so that what
// depends only on the column is worked out once.
simd fn paint_box(pin: ShownPin, color: u32, box: PixelBox, width: Size, edit pixels: [u32]) {
  simd512.enable()
  first_x = F32(F64(box.left) + 0.5 - pin.x)
  for left in box.left..box.right by lanes {
    (skipped, count) = (i32(left - box.left), min(box.right - left, lanes))
    var xs = [F32(0); lanes], in_box = [u32(0); lanes]
    for k in 0..lanes { xs[k] = (first_x + F32(skipped + i32(k))).abs() }
    for k in 0..lanes {
      in_box[k] = if i32(k) < i32(count) { 0xffff_ffff } else { 0 }
    }

    for row in box.top..box.bottom {
      up = F32(pin.y - (F64(row) + 0.5))
      edit out = pixels[(row - box.top) * width + left..]
      var group = [u32(0); lanes]
      if out.size >= lanes {
        for k in 0..lanes { group[k] = out[k] }
        group = pin_over(group, F32(pin.height), color, xs, up, in_box)
        for k in 0..lanes { out[k] = group[k] }
      } else {
        var last = [u32(0); lanes]
        last[..count].copy_from(out[..count])
        last = pin_over(last, F32(pin.height), color, xs, up, in_box)
        out[..count].copy_from(last[..count])
      }
    }
  }
}

// The pixels are `xs` to one side of the pin's tip, and `up` above it. Edges are smoothed by each
// pixel's distance from them, so a pin glides and doesn't jump between pixels.
inline fn pin_over(
  under: [u32; lanes],
  height: F32,
  color: u32,
  xs: [F32; lanes],
  up: F32,
  in_box: [u32; lanes],
) -> [u32; lanes] {
  above_center = up - height * F32(head_center)
  var colored = [u32(0); lanes], covered = [u32(0); lanes]
  for k in 0..lanes {
    x = xs[k]
    from_center = (x * x + above_center * above_center).sqrt()
    is_in_head = x * F32(cone_sin) + above_center * F32(cone_cos) > 0.0
    inside = if is_in_head {
      height * F32(head_radius) - from_center
    } else {
      up * F32(cone_sin) - x * F32(cone_cos)
    }

    inside_rim = inside - height * F32(rim_width)
    outside_dot = from_center - height * F32(dot_radius)
    colored[k] = coverage(if inside_rim < outside_dot { inside_rim } else { outside_dot })
    covered[k] = coverage(inside) & in_box[k]
  }

  mix_lanes(under, mix_lanes([white; lanes], [color; lanes], colored), covered)
}

// How much of a pixel is covered by a shape, if its middle is this far inside the edge.
inline fn coverage(inside: F32) -> Share { u32((inside * 256.0 + 128.0).to_int_clamped(0, 256)) }
