// Why painting a pin by groups of columns changes just the pixels in its box, and each just once.

part of pins

proof fn some_pixel_is_between(low: F64, high: F64, size: ScreenSize) {
  spec (first, end) = (low.floor().to_int_clamped(0, size), high.ceil().to_int_clamped(0, size))

  require -1e6 <= low < high <= 1e6, low < F64(size), 0.0 < high

  claim first < end

  prove F64(first) <= low or first == 0
  prove F64(end) >= high or end == size
}

// A call of `paint_box`, with the pixels that it was given.
spec data Painting {
  pin: ShownPin,
  color: u32,
  box: PixelBox,
  width: ScreenSize,
  top: Int,
  before: List<u32>,
}

spec fn Painting.fits(self) -> Bool {
  0 <= @box.left < @box.right <= @width
    and 0 <= @top <= @box.top < @box.bottom <= 16_384
    and (@box.bottom - @top) * @width <= @before.size
}

// What a pixel is once the columns before `left` are done, and the next group down to `row`.
spec fn Painting.pixel(self, left: Int, row: Int, i: Int) -> u32 {
  opaque

  require @fits(), 0 <= i < @before.size

  (y, x) = (@top + i / @width, i % @width)
  is_inside = @box.top <= y < @box.bottom and @box.left <= x < @box.right
  if not (is_inside and (x < left or (x < left + lanes and y < row))) { return @before[i] }
  pin_shares(F32(@pin.height), @pin.aside(@box.left, i32(x - @box.left)), @pin.up(y))
    .over(@color, @before[i])
}

spec fn Painting.has_reached(self, left: Int, row: Int, pixels: [u32]) -> Bool {
  @fits()
    and pixels.size == @before.size
    and every i in 0..pixels.size { pixels[i] == @pixel(left, row, i) }
}

proof fn group_is_inside(job: Painting, row: Int) {
  require job.fits(), job.box.top <= row < job.box.bottom
  claim 0 <= (row - job.top) * job.width
    and (row - job.top) * job.width + job.width <= job.before.size
}

proof fn painting_moves_down(
  job: Painting,
  left: Int,
  row: Int,
  xs: [F32; lanes],
  last: [u32],
  next: [u32],
) {
  spec (box, start) = (job.box, (row - job.top) * job.width + left)
  spec count = min(box.right - left, lanes)

  require job.has_reached(left, row, last),
    next.size == last.size,
    0 <= start,
    start + count <= last.size
  require box.left <= left < box.right, box.top <= row < box.bottom
  require every k in 0..count {
    identical(xs[k], job.pin.aside(box.left, i32(left - box.left + k)))
  }

  require every i in 0..next.size {
    next[i]
      == if start <= i < start + count {
        pin_shares(F32(job.pin.height), xs[i - start], job.pin.up(row)).over(job.color, last[i])
      } else {
        last[i]
      }
  }

  claim job.has_reached(left, row + 1, next)
}

proof fn pin_misses_other_rows(
  pin: ShownPin,
  color: u32,
  view: Projection,
  top: Int,
  bottom: Int,
  pixels: [u32],
) {
  spec box = pin.box(view)
  spec is_apart = box.left >= box.right or max(box.top, top) >= min(box.bottom, bottom)

  require 0 <= top <= bottom <= view.height, pixels.size == (bottom - top) * view.width

  claim if pin.is_far_from(top, bottom) { is_apart }
  claim if is_apart {
    every i in 0..pixels.size {
      pin.over(color, view, top * view.width + i, pixels[i]) == pixels[i]
    }
  }

  rounding_keeps_sides(pin.y + tip_overhang, top, view.height)
  rounding_keeps_sides(pin.y - pin.height, bottom, view.height)
}

proof fn rounding_keeps_sides(y: F64, row: Int, height: ScreenSize) {
  require 0 <= row <= height
  claim if y <= F64(row - 1) { y.ceil().to_int_clamped(0, height) <= row }
  claim if y >= F64(row + 1) { y.floor().to_int_clamped(0, height) >= row }

  cases y < -1.0, y > 1e6
}
