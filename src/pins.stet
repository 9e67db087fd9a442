// Pickup pins: which are on screen, where, and how they're painted.

import cpu/simd512
import ./camera { Projection, ScreenPoint, ScreenSize, farther_ahead_is_no_nearer }
import ./color {
  Share, alpha, channel, faded, faded_share_goes_part_way, is_premultiplied, lanes, mix_lanes,
  mix_stays_premultiplied, mixed, solid,
}
import ./grid { Position }

part proofs/outline, proofs/painting, proofs/sticky

pub data Pin {
  position: Position,
  // Its alpha is how solid the whole pin is, with its white rim and dot. It isn't premultiplied.
  color: u32 = 0xffe5_3935,
  // A sticky pin is moved just enough to fit on the screen, unless it's behind the camera.
  is_sticky: Bool = false,
}

// A pin that's on screen, for labels and taps. Its tip is at x and y, in pixels from the top left.
pub data ShownPin {
  // Which of the pins that were given it is.
  index: Size,
  x: F64,
  y: F64,
  height: F64,
  // How far its own place is from the camera, where the car is at 1.
  depth: F64,
  // Whether its tip is off its own place, which only a sticky pin's can be.
  is_moved: Bool = false,
}

const white: u32 = 0xffff_ffff

// Distant pins shrink only this far, so that a pickup on the horizon can still be seen.
const smallest_scale = 0.5

// The shape is a round head on a cone. These are fractions of its height.
const head_radius = 0.36
const head_center = 1.0 - head_radius
const dot_radius = 0.13
const rim_width = 0.045

// Of the angle between the cone's side and its axis.
const cone_sin = head_radius / head_center
const cone_cos = (1.0 - cone_sin * cone_sin).sqrt()

// The soft edge is half a pixel wide, which rounding out to whole pixels allows for. But under the
// tip, the edges of the cone's two sides meet this many pixels lower still.
const tip_overhang = 0.5 / cone_sin - 0.5

// The pins that are at least partly on screen, farthest first, which is the order to paint them in.
pub fn place_pins(pins: [Pin], view: Projection, full_height: ScreenSize) -> List<ShownPin> {
  claim are_placed(result, pins, view, full_height)

  var on_screen = List<ShownPin>()
  for index, pin in pins {
    invariant every shown in on_screen {
      shown.index < index and shown.stands_for(pins, view, full_height)
    }

    invariant every j in 0..on_screen.size {
      every i in 0..j { on_screen[i].index < on_screen[j].index }
    }

    invariant every i in 0..index {
      if is_in_view(pins[i], i, view, full_height) {
        any shown in on_screen { shown.index == i }
      }
    }

    tip = view.project(pin.position) else continue
    height = F64(full_height) * (1.0 / tip.depth).clamp(smallest_scale, 1.0)
    prove 0.5 <= (1.0 / tip.depth).clamp(smallest_scale, 1.0) <= 1.0
    standing = ShownPin { index, x: tip.x, y: tip.y, height, depth: tip.depth }
    proof settling_fits(standing, view)
    shown = if pin.is_sticky { standing.moved_to_fit(view) } else { standing }
    if not shown.box(view).is_empty() { on_screen.push(shown) }
  }

  // This also sorts them by depth, which can't tell them apart from straight above.
  on_screen.sort_by(shown => -view.ahead(pins[shown.index].position))
  prove every far in on_screen {
    every near in on_screen {
      if goes_under(pins, far.index, near.index, view) { far.depth >= near.depth }
    }
  } by {
    farther_ahead_is_no_nearer(view, pins[far.index].position, pins[near.index].position)
  }

  on_screen
}

fn ShownPin.moved_to_fit(self, view: Projection) -> ShownPin {
  claim if @makes_sense() { identical(result, @settled(view)) }

  radius = @height * head_radius
  x = kept_between(@x, radius, F64(view.width) - radius)
  y = kept_between(@y, @height, F64(view.height))
  ShownPin { ..self, x, y, is_moved: x != @x or y != @y }
}

// The limits cross on a screen that's too small for the pin, and halfway between them centers it.
fn kept_between(tip: F64, low: F64, high: F64) -> F64 {
  if low <= high { tip.clamp(low, high) } else { (low + high) / 2.0 }
}

// Whether the list has each pin that's in view, and has each just once, farthest first.
pub spec fn are_placed(
  shown: [ShownPin],
  pins: [Pin],
  view: Projection,
  full_height: ScreenSize,
) -> Bool {
  (every each in shown { each.stands_for(pins, view, full_height) })
    and (every index, pin in pins {
      if is_in_view(pin, index, view, full_height) {
        any each in shown { each.index == index }
      }
    })
    and every j in 0..shown.size {
      every i in 0..j {
        shown[i].index != shown[j].index
          and shown[i].depth >= shown[j].depth
          and goes_under(pins, shown[i].index, shown[j].index, view)
      }
    }
}

// Whether one pin's own place is farther ahead than another's, or they're level and it was given
// first.
spec fn goes_under(pins: [Pin], one: Size, other: Size, view: Projection) -> Bool {
  one < pins.size and other < pins.size and {
    (its, others) = (view.ahead(pins[one].position), view.ahead(pins[other].position))
    its > others or (its == others and one < other)
  }
}

// Whether its pin is in front of the camera, and it's shown as that pin should be.
spec fn ShownPin.stands_for(self, pins: [Pin], view: Projection, full_height: ScreenSize) -> Bool {
  @index < pins.size
    and view.depth(pins[@index].position) > 0.0
    and view.project(pins[@index].position) is some(tip)
    and identical(self, pins[@index].shown_as(standing_at(tip, @index, full_height), view))
    and not @box(view).is_empty()
}

spec fn standing_at(tip: ScreenPoint, index: Size, full_height: ScreenSize) -> ShownPin {
  height = F64(full_height) * (1.0 / tip.depth).clamp(0.5, 1.0)
  ShownPin { index, x: tip.x, y: tip.y, height, depth: tip.depth, is_moved: false }
}

spec fn Pin.shown_as(self, standing: ShownPin, view: Projection) -> ShownPin {
  if @is_sticky { standing.settled(view) } else { standing }
}

// Whether a pin is in front of the camera, and either is sticky or has its tip or any of its box on
// the screen.
spec fn is_in_view(pin: Pin, index: Size, view: Projection, full_height: ScreenSize) -> Bool {
  view.project(pin.position) is some(tip)
    and (pin.is_sticky
      or is_on(tip.x, tip.y, view)
      or not standing_at(tip, index, full_height).box(view).is_empty())
}

spec fn is_on(x: F64, y: F64, view: Projection) -> Bool {
  0.0 <= x <= F64(view.width) and 0.0 < y <= F64(view.height)
}

// Whole pixels. `right` and `bottom` are just outside it.
data PixelBox { left: Int, right: Int, top: Int, bottom: Int }

fn PixelBox.is_empty(self) -> Bool { @left >= @right or @top >= @bottom }

// The part of the screen that the pin may touch.
fn ShownPin.box(self, view: Projection) -> PixelBox {
  claim 0 <= result.left <= view.width and 0 <= result.right <= view.width
  claim 0 <= result.top <= view.height and 0 <= result.bottom <= view.height
  claim if is_on(@x, @y, view) and 0.4 <= @height <= 2e4 { not result.is_empty() }

  radius = @height * head_radius
  proof if is_on(@x, @y, view) and 0.4 <= @height <= 2e4 {
    prove 0.1 <= radius <= 1e4
    some_pixel_is_between(@x - radius, @x + radius, view.width)
    some_pixel_is_between(@y - @height, @y + tip_overhang, view.height)
  }

  PixelBox {
    left: (@x - radius).floor().to_int_clamped(0, view.width),
    right: (@x + radius).ceil().to_int_clamped(0, view.width),
    top: (@y - @height).floor().to_int_clamped(0, view.height),
    bottom: (@y + tip_overhang).ceil().to_int_clamped(0, view.height),
  }
}

// A pixel that the box cut off would pop on when the box reached it. Rounding is allowed a 256th.
pub proof fn box_holds_the_whole_pin(pin: ShownPin, view: Projection, column: Int, row: Int) {
  spec box = pin.box(view)
  spec x = F32((F64(column) + 0.5 - pin.x).abs())

  require 0.5 <= pin.height <= 16_384.0, pin.x.abs() <= 5e4, pin.y.abs() <= 5e4
  require 0 <= column < view.width, 0 <= row < view.height
  require not (box.top <= row < box.bottom and box.left <= column < box.right)

  claim pin_shares(F32(pin.height), x, pin.up(row)).covered <= 1

  spec radius = pin.height * head_radius
  middle_is_outside(pin.x, radius, radius, column, view.width)
  middle_is_outside(pin.y, pin.height, tip_overhang, row, view.height)
  soft_edge_ends(pin.height, (F64(column) + 0.5 - pin.x).abs(), pin.y - (F64(row) + 0.5))
}

// What one of the screen's pixels becomes when the pin is painted over it. Outside its box, that's
// what it was. `at` counts pixels row by row from the top left.
internal spec fn ShownPin.over(self, color: u32, view: Projection, at: Int, under: u32) -> u32 {
  opaque
  (box, row, column) = (@box(view), at / view.width, at % view.width)
  if not (box.top <= row < box.bottom and box.left <= column < box.right) { return under }
  shares = pin_shares(F32(@height), @aside(box.left, i32(column - box.left)), @up(row))
  shares.over(color, under)
}

// What a pin's alpha does to any pixel, whether that was ground, sky or another pin.
pub proof fn alpha_fades_the_whole_pin(
  pin: ShownPin,
  color: u32,
  view: Projection,
  at: Int,
  under: u32,
) {
  spec painted = pin.over(color, view, at, under)
  spec if_solid = pin.over(solid(color), view, at, under)

  // It never cuts a hole in the picture, and a clear pin leaves no trace.
  claim if alpha(under) == 255 { alpha(painted) == 255 }
  claim if alpha(color) == 0 { painted == under }

  // Each channel goes alpha/255 of the way that a solid pin would take it, to within 2.
  claim every k in 0..4 {
    gone = channel(painted, k) - channel(under, k)
    whole_way = channel(if_solid, k) - channel(under, k)
    (255 * gone - alpha(color) * whole_way).abs() <= 2 * 255
  } by {
    spec (left, row, column) = (pin.box(view).left, at / view.width, at % view.width)
    spec shares = pin_shares(F32(pin.height), pin.aside(left, i32(column - left)), pin.up(row))
    faded_share_goes_part_way(
      under,
      mixed(white, solid(color), shares.colored),
      shares.covered,
      alpha(color),
      k,
    )
  }
}

pub proof fn pin_keeps_a_pixel_premultiplied(
  pin: ShownPin,
  color: u32,
  view: Projection,
  at: Int,
  under: u32,
) {
  require is_premultiplied(under)
  claim is_premultiplied(pin.over(color, view, at, under))

  prove every shares: PinShares { is_premultiplied(shares.over(color, under)) } by {
    mix_stays_premultiplied(white, solid(color), shares.colored)
  }
}

// Paints the part of the pin that's in `pixels`, which holds the rows from `top` up to `bottom`.
pub fn paint_pin(
  pin: ShownPin,
  color: u32,
  view: Projection,
  top: Int,
  bottom: Int,
  edit pixels: [u32],
) {
  spec first = top * view.width
  proved require 0 <= top <= bottom <= view.height, pixels.size == (bottom - top) * view.width
  claim every i in 0..pixels.size {
    pixels[i] == pin.over(color, view, first + i, (old pixels)[i])
  }

  proof pin_misses_other_rows(pin, color, view, top, bottom, pixels)
  if pin.is_far_from(top, bottom) { return }
  whole = pin.box(view)
  box = PixelBox { ..whole, top: max(whole.top, top), bottom: min(whole.bottom, bottom) }
  if box.is_empty() { return }
  paint_box(pin, color, box, view.width, top, edit pixels)
}

// A quick test that rules out most pins. It leaves a row to spare, so rounding doesn't matter.
inline fn ShownPin.is_far_from(self, top: Int, bottom: Int) -> Bool {
  @y + tip_overhang <= F64(top - 1) or @y - @height >= F64(bottom + 1)
}

// `pixels` starts with row `top`. It goes down one group of columns at a time, so that what depends
// only on the column is worked out once.
simd fn paint_box(
  pin: ShownPin,
  color: u32,
  box: PixelBox,
  width: ScreenSize,
  top: Int,
  edit pixels: [u32],
) {
  spec job = Painting { pin, color, box, width, top, before: old pixels }
  proved require job.fits()
  claim job.has_reached(box.right, box.top, pixels)

  simd512.enable()

  // With a `while` here, the compiler falls back on 32-byte vectors.
  for left in box.left..box.right by lanes {
    invariant job.has_reached(left, box.top, pixels)

    (skipped, count) = (i32(left - box.left), min(box.right - left, lanes))
    var xs = [F32(0); lanes], in_box = [u32(0); lanes]
    for k in 0..lanes { xs[k] = pin.aside(box.left, skipped + i32(k)) }
    for k in 0..lanes {
      in_box[k] = if i32(k) < i32(count) { 0xffff_ffff } else { 0 }
    }

    for row in box.top..box.bottom {
      invariant job.has_reached(left, row, pixels)

      proof group_is_inside(job, row)
      spec last = pixels
      paint_group(
        F32(pin.height),
        color,
        xs,
        pin.up(row),
        in_box,
        count,
        edit pixels[(row - top) * width + left..],
      )
      proof painting_moves_down(job, left, row, xs, last, pixels)
    }
  }
}

// How far a pixel's middle is to one side of the pin's tip, if it's this many `columns` from
// `left`.
inline fn ShownPin.aside(self, left: Int, columns: i32) -> F32 {
  (F32(F64(left) + 0.5 - @x) + F32(columns)).abs()
}

// How far a row's middle is above the pin's tip.
inline fn ShownPin.up(self, row: Int) -> F32 { F32(@y - (F64(row) + 0.5)) }

// Paints the first `count` of `out`, which are the lanes that are `in_box`.
inline fn paint_group(
  height: F32,
  color: u32,
  xs: [F32; lanes],
  up: F32,
  in_box: [u32; lanes],
  count: Int,
  edit out: [u32],
) {
  proved require 0 <= count <= min(lanes, out.size)
  proved require every k in 0..lanes {
    in_box[k] == if k < count { 0xffff_ffff } else { 0 }
  }

  claim every k in 0..count {
    out[k] == pin_shares(height, xs[k], up).over(color, (old out)[k])
  }

  claim every k in count..out.size { out[k] == (old out)[k] }

  if out.size >= lanes {
    var group = [u32(0); lanes]
    for k in 0..lanes { group[k] = out[k] }
    group = pin_over(group, height, color, xs, up, in_box)
    for k in 0..lanes { out[k] = group[k] }
  } else {
    var last = [u32(0); lanes]
    last[..count].copy_from(out[..count])
    last = pin_over(last, height, color, xs, up, in_box)
    out[..count].copy_from(last[..count])
  }
}

inline fn pin_over(
  under: [u32; lanes],
  height: F32,
  color: u32,
  xs: [F32; lanes],
  up: F32,
  in_box: [u32; lanes],
) -> [u32; lanes] {
  proved require every k in 0..lanes { in_box[k] == 0 or in_box[k] == 0xffff_ffff }
  claim every k in 0..lanes {
    result[k]
      == if in_box[k] == 0 { under[k] } else { pin_shares(height, xs[k], up).over(color, under[k]) }
  }

  var colored = [u32(0); lanes], covered = [u32(0); lanes]
  for k in 0..lanes {
    shares = pin_shares(height, xs[k], up)
    colored[k] = shares.colored
    covered[k] = shares.covered & in_box[k]
  }

  // Most pins are solid, and can skip this.
  if alpha(color) < 255 {
    for k in 0..lanes { covered[k] = faded(covered[k], alpha(color)) }
  }

  mix_lanes(under, mix_lanes([white; lanes], [solid(color); lanes], colored), covered)
}

// How much of a pixel the pin covers, and how much of that is its color and not white.
data PinShares { covered: Share, colored: Share }

spec fn PinShares.over(self, color: u32, under: u32) -> u32 {
  mixed(under, mixed(white, solid(color), @colored), faded(@covered, alpha(color)))
}

// The pixel is `x` to one side of the pin's tip, and `up` above it. Edges are smoothed by each
// pixel's distance from them, so a pin glides and doesn't jump between pixels.
inline fn pin_shares(height: F32, x: F32, up: F32) -> PinShares {
  above_center = up - height * F32(head_center)
  from_center = (x * x + above_center * above_center).sqrt()
  is_in_head = x * F32(cone_sin) + above_center * F32(cone_cos) > 0.0
  inside = if is_in_head {
    height * F32(head_radius) - from_center
  } else {
    up * F32(cone_sin) - x * F32(cone_cos)
  }

  inside_rim = inside - height * F32(rim_width)
  outside_dot = from_center - height * F32(dot_radius)
  PinShares {
    covered: coverage(inside),
    colored: coverage(if inside_rim < outside_dot { inside_rim } else { outside_dot }),
  }
}

// How much of a pixel is covered by a shape, if its middle is this far inside the edge.
inline fn coverage(inside: F32) -> Share { u32((inside * 256.0 + 128.0).to_int_clamped(0, 256)) }
