// Why painting a pin by groups of columns changes just the pixels in its box, and each just once.

part of markers

proof fn some_pixel_is_between(low: F64, high: F64, size: ScreenSize) {
  spec (first, end) = (low.floor().to_int_clamped(0, size), high.ceil().to_int_clamped(0, size))

  require -1e6 <= low < high <= 1e6, low < F64(size), 0.0 < high

  claim first < end

  prove F64(first) <= low or first == 0
  prove F64(end) >= high or end == size
  prove first < size
  prove end > 0
  prove if first > 0 and end < size { F64(first) < F64(end) }
}

// A call of `paint_box`, with the pixels that it was given.
spec data Painting {
  pin: ShownPin,
  color: u32,
  box: PixelBox,
  width: ScreenSize,
  top: Int,
  before: List<u32>,
}

spec fn Painting.fits(self) -> Bool {
  0 <= @box.left < @box.right <= @width
    and 0 <= @top <= @box.top < @box.bottom <= 16_384
    and (@box.bottom - @top) * @width <= @before.size
}

// What a pixel is once the columns before `left` are done, and the next group down to `row`.
spec fn Painting.pixel(self, left: Int, row: Int, i: Int) -> u32 {
  opaque

  require @fits(), 0 <= i < @before.size

  (y, x) = (@top + i / @width, i % @width)
  is_inside = @box.top <= y < @box.bottom and @box.left <= x < @box.right
  if not (is_inside and (x < left or (x < left + lanes and y < row))) { return @before[i] }
  pin_shares(F32(@pin.height), @pin.aside(@box.left, i32(x - @box.left)), @pin.up(y))
    .over(@color, @before[i])
}

spec fn Painting.has_reached(self, left: Int, row: Int, pixels: [u32]) -> Bool {
  @fits()
    and pixels.size == @before.size
    and every i in 0..pixels.size { pixels[i] == @pixel(left, row, i) }
}

proof fn painting_starts(job: Painting) {
  require job.fits()
  claim job.has_reached(job.box.left, job.box.top, job.before)

  prove every i in 0..job.before.size {
    job.before[i] == job.pixel(job.box.left, job.box.top, i)
  } by {
    unfold job.pixel(job.box.left, job.box.top, i)
  }
}

proof fn group_is_inside(job: Painting, row: Int) {
  require job.fits(), job.box.top <= row < job.box.bottom
  claim 0 <= (row - job.top) * job.width
    and (row - job.top) * job.width + job.width <= job.before.size

  mul_monotonic(row + 1 - job.top, job.box.bottom - job.top, job.width)
}

proof fn painting_moves_down(
  job: Painting,
  left: Int,
  row: Int,
  xs: [F32; lanes],
  last: [u32],
  next: [u32],
) {
  spec (box, start) = (job.box, (row - job.top) * job.width + left)
  spec count = min(box.right - left, lanes)

  require job.has_reached(left, row, last),
    next.size == last.size,
    0 <= start,
    start + count <= last.size
  require box.left <= left < box.right, box.top <= row < box.bottom
  require every k in 0..count {
    identical(xs[k], job.pin.aside(box.left, i32(left - box.left + k)))
  }

  require every i in 0..next.size {
    next[i]
      == if start <= i < start + count {
        pin_shares(F32(job.pin.height), xs[i - start], job.pin.up(row)).over(job.color, last[i])
      } else {
        last[i]
      }
  }

  claim job.has_reached(left, row + 1, next)

  prove every i in 0..next.size { next[i] == job.pixel(left, row + 1, i) } by {
    run_is_in_one_row(i, row - job.top, left, count, job.width)
    unfold job.pixel(left, row, i)
    unfold job.pixel(left, row + 1, i)
    cases start <= i < start + count
  }
}

proof fn run_is_in_one_row(i: Int, row: Int, left: Int, count: Int, width: Int) {
  require 0 <= i, 0 <= row, 0 <= left, 0 < count, left + count <= width
  claim (row * width + left <= i < row * width + left + count)
    == (i / width == row and left <= i % width < left + count)
  claim if i / width == row { i % width == i - row * width }

  if row * width <= i < row * width + width { index_splits(row, i - row * width, width) }
}

proof fn painting_moves_right(job: Painting, left: Int, pixels: [u32]) {
  spec next = min(left + lanes, job.box.right)

  require job.has_reached(left, job.box.bottom, pixels)

  claim job.has_reached(next, job.box.top, pixels)

  prove every i in 0..pixels.size { pixels[i] == job.pixel(next, job.box.top, i) } by {
    unfold job.pixel(left, job.box.bottom, i)
    unfold job.pixel(next, job.box.top, i)
  }
}

proof fn pixel_is_in_the_band(i: Int, top: Int, bottom: Int, width: Int) {
  require 0 <= top, 0 < width, 0 <= i < (bottom - top) * width
  claim (top * width + i) / width == top + i / width and (top * width + i) % width == i % width
  claim top <= top + i / width < bottom

  index_splits(top + i / width, i % width, width)
  quotient_bound(i, width, bottom - top)
}

proof fn pin_misses_other_rows(
  pin: ShownPin,
  color: u32,
  view: Projection,
  top: Int,
  bottom: Int,
  pixels: [u32],
) {
  spec box = pin.box(view)
  spec is_apart = box.left >= box.right or max(box.top, top) >= min(box.bottom, bottom)

  require 0 <= top <= bottom <= view.height, pixels.size == (bottom - top) * view.width

  claim if pin.is_far_from(top, bottom) { is_apart }
  claim if is_apart {
    every i in 0..pixels.size {
      pin.over(color, view, top * view.width + i, pixels[i]) == pixels[i]
    }
  }

  rounding_keeps_sides(pin.y, top, view.height)
  rounding_keeps_sides(pin.y - pin.height, bottom, view.height)
  prove every i in 0..pixels.size {
    if is_apart {
      pin.over(color, view, top * view.width + i, pixels[i]) == pixels[i]
    }
  } by {
    pixel_is_in_the_band(i, top, bottom, view.width)
    unfold pin.over(color, view, top * view.width + i, pixels[i])
  }
}

proof fn rounding_keeps_sides(y: F64, row: Int, height: ScreenSize) {
  require 0 <= row <= height
  claim if y <= F64(row - 1) { y.ceil().to_int_clamped(0, height) <= row }
  claim if y >= F64(row + 1) { y.floor().to_int_clamped(0, height) >= row }

  cases y < -1.0, y > 1e6
}

proof fn box_is_the_whole_pin(
  pin: ShownPin,
  color: u32,
  view: Projection,
  box: PixelBox,
  top: Int,
  bottom: Int,
  before: [u32],
  after: [u32],
) {
  spec whole = pin.box(view)
  spec job = Painting { pin, color, box, width: view.width, top, before }

  require 0 <= top <= bottom <= view.height, before.size == (bottom - top) * view.width
  require box == PixelBox { ..whole, top: max(whole.top, top), bottom: min(whole.bottom, bottom) }
  require job.has_reached(box.right, box.top, after)

  claim every i in 0..after.size {
    after[i] == pin.over(color, view, top * view.width + i, before[i])
  } by {
    pixel_is_in_the_band(i, top, bottom, view.width)
    unfold job.pixel(box.right, box.top, i)
    unfold pin.over(color, view, top * view.width + i, before[i])
  }
}
