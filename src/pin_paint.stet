// Paints a pin over a band of rows, 16 pixels at a time.

part of pins

const white: u32 = 0xffff_ffff

// What one of the screen's pixels becomes when the pin is painted over it. Outside its box, that's
// what it was. `at` counts pixels row by row from the top left.
internal spec fn ShownPin.over(self, color: u32, view: Projection, at: Int, under: u32) -> u32 {
  opaque
  (box, row, column) = (@box(view), at / view.width, at % view.width)
  if not (box.top <= row < box.bottom and box.left <= column < box.right) { return under }
  shares = pin_shares(F32(@height), @aside(box.left, i32(column - box.left)), @up(row))
  shares.over(color, under)
}

spec fn PinShares.over(self, color: u32, under: u32) -> u32 {
  mixed(under, mixed(white, solid(color), @colored), faded(@covered, alpha(color)))
}

// What a pin's alpha does to any pixel, whether that was ground, sky or another pin.
pub proof fn alpha_fades_the_whole_pin(
  pin: ShownPin,
  color: u32,
  view: Projection,
  at: Int,
  under: u32,
) {
  spec painted = pin.over(color, view, at, under)
  spec if_solid = pin.over(solid(color), view, at, under)

  // It never cuts a hole in the picture, and a clear pin leaves no trace.
  claim if alpha(under) == 255 { alpha(painted) == 255 }
  claim if alpha(color) == 0 { painted == under }

  // Each channel goes alpha/255 of the way that a solid pin would take it, to within 2.
  claim every k in 0..4 {
    gone = channel(painted, k) - channel(under, k)
    whole_way = channel(if_solid, k) - channel(under, k)
    (255 * gone - alpha(color) * whole_way).abs() <= 2 * 255
  } by {
    spec (left, row, column) = (pin.box(view).left, at / view.width, at % view.width)
    spec shares = pin_shares(F32(pin.height), pin.aside(left, i32(column - left)), pin.up(row))
    faded_share_goes_part_way(
      under,
      mixed(white, solid(color), shares.colored),
      shares.covered,
      alpha(color),
      k,
    )
  }
}

pub proof fn pin_keeps_a_pixel_premultiplied(
  pin: ShownPin,
  color: u32,
  view: Projection,
  at: Int,
  under: u32,
) {
  require is_premultiplied(under)
  claim is_premultiplied(pin.over(color, view, at, under))

  prove every shares: PinShares { is_premultiplied(shares.over(color, under)) } by {
    mix_stays_premultiplied(white, solid(color), shares.colored)
  }
}

// Paints the part of the pin that's in `pixels`, which holds the rows from `top` up to `bottom`.
pub fn paint_pin(
  pin: ShownPin,
  color: u32,
  view: Projection,
  top: Int,
  bottom: Int,
  edit pixels: [u32],
) {
  spec first = top * view.width
  proved require 0 <= top <= bottom <= view.height, pixels.size == (bottom - top) * view.width
  claim every i in 0..pixels.size {
    pixels[i] == pin.over(color, view, first + i, (old pixels)[i])
  }

  proof pin_misses_other_rows(pin, color, view, top, bottom, pixels)
  if pin.is_far_from(top, bottom) { return }
  whole = pin.box(view)
  box = PixelBox { ..whole, top: max(whole.top, top), bottom: min(whole.bottom, bottom) }
  if box.is_empty() { return }
  paint_box(pin, color, box, view.width, top, edit pixels)
}

// A quick test that rules out most pins. It leaves a row to spare, so rounding doesn't matter.
inline fn ShownPin.is_far_from(self, top: Int, bottom: Int) -> Bool {
  @y + tip_overhang <= F64(top - 1) or @y - @height >= F64(bottom + 1)
}

// `pixels` starts with row `top`. It goes down one group of columns at a time, so that what depends
// only on the column is worked out once.
simd fn paint_box(
  pin: ShownPin,
  color: u32,
  box: PixelBox,
  width: ScreenSize,
  top: Int,
  edit pixels: [u32],
) {
  spec job = Painting { pin, color, box, width, top, before: old pixels }
  proved require job.fits()
  claim job.has_reached(box.right, box.top, pixels)

  simd512.enable()

  // With a `while` here, the compiler falls back on 32-byte vectors.
  for left in box.left..box.right by lanes {
    invariant job.has_reached(left, box.top, pixels)

    (skipped, count) = (i32(left - box.left), min(box.right - left, lanes))
    var xs = [F32(0); lanes], in_box = [u32(0); lanes]
    for k in 0..lanes { xs[k] = pin.aside(box.left, skipped + i32(k)) }
    for k in 0..lanes {
      in_box[k] = if i32(k) < i32(count) { 0xffff_ffff } else { 0 }
    }

    for row in box.top..box.bottom {
      invariant job.has_reached(left, row, pixels)

      proof group_is_inside(job, row)
      spec last = pixels
      paint_group(
        F32(pin.height),
        color,
        xs,
        pin.up(row),
        in_box,
        count,
        edit pixels[(row - top) * width + left..],
      )
      proof painting_moves_down(job, left, row, xs, last, pixels)
    }
  }
}

// Paints the first `count` of `out`, which are the lanes that are `in_box`.
inline fn paint_group(
  height: F32,
  color: u32,
  xs: [F32; lanes],
  up: F32,
  in_box: [u32; lanes],
  count: Int,
  edit out: [u32],
) {
  proved require 0 <= count <= min(lanes, out.size)
  proved require every k in 0..lanes {
    in_box[k] == if k < count { 0xffff_ffff } else { 0 }
  }

  claim every k in 0..count {
    out[k] == pin_shares(height, xs[k], up).over(color, (old out)[k])
  }

  claim every k in count..out.size { out[k] == (old out)[k] }

  repaint_group(edit out, under => pin_over(under, height, color, xs, up, in_box))
}

inline fn pin_over(
  under: [u32; lanes],
  height: F32,
  color: u32,
  xs: [F32; lanes],
  up: F32,
  in_box: [u32; lanes],
) -> [u32; lanes] {
  proved require every k in 0..lanes { in_box[k] == 0 or in_box[k] == 0xffff_ffff }
  claim every k in 0..lanes {
    result[k]
      == if in_box[k] == 0 { under[k] } else { pin_shares(height, xs[k], up).over(color, under[k]) }
  }

  var colored = [u32(0); lanes], covered = [u32(0); lanes]
  for k in 0..lanes {
    shares = pin_shares(height, xs[k], up)
    colored[k] = shares.colored
    covered[k] = shares.covered & in_box[k]
  }

  // Most pins are solid, and can skip this.
  if alpha(color) < 255 {
    for k in 0..lanes { covered[k] = faded(covered[k], alpha(color)) }
  }

  mix_lanes(under, mix_lanes([white; lanes], [solid(color); lanes], colored), covered)
}
