// Reads a texture along a line, 16 pixels at a time. Most of a frame's time is spent here.

part of texture

// What a pixel of a line should be.
pub spec fn Texture.seen(self, span_bits: SpanBits, line: Line, haze: Haze, pixel: Int) -> u32 {
  opaque
  mixed(@color_at(span_bits, line.x_at(pixel), line.y_at(pixel)), haze.color, haze.share)
}

// Writes the texels along a line, under the haze, to the first `count` of `out`. It's quickest if
// `out` goes on past them, and then spoils up to 15 more. The texture repeats in every direction,
// so the line can be in the whole map's coordinates.
pub inline fn Texture.sample(
  self,
  span_bits: SpanBits,
  line: Line,
  haze: Haze,
  count: ScreenSize,
  edit out: [u32],
) {
  require count <= out.size
  proved require line.starts_within(3 << 61)
  claim every i in 0..count { out[i] == @seen(span_bits, line, haze, i) }

  padded = count.round_up(lanes)
  if padded > out.size {
    @sample_exactly(span_bits, line, haze, edit out[..count])
  } else {
    @sample_groups(span_bits, line, haze, edit out[..padded])
  }
}

fn Texture.sample_exactly(self, span_bits: SpanBits, line: Line, haze: Haze, edit out: [u32]) {
  proved require out.size <= max_screen_size, line.starts_within(3 << 61)
  claim every i in 0..out.size { out[i] == @seen(span_bits, line, haze, i) }

  grouped = out.size - out.size % lanes
  var last = [u32(0); lanes]
  @sample_groups(span_bits, line, haze, edit out[..grouped])
  @sample_groups(span_bits, line.after(grouped), haze, edit last)
  out[grouped..].copy_from(last[..out.size - grouped])
  prove every i in grouped..out.size { out[i] == @seen(span_bits, line, haze, i) } by {
    later_line_sees_the_same(self, span_bits, line, haze, grouped, i - grouped)
  }
}

const usual_layout = Layout(8, 3)

// Fills each whole group of `lanes` pixels in `out`. Most maps' tiles have the one layout that has
// its own copy of the loops, with constant shifts and no guard.
inline fn Texture.sample_groups(
  self,
  span_bits: SpanBits,
  line: Line,
  haze: Haze,
  edit out: [u32],
) {
  proved require out.size <= max_screen_size, out.size % lanes == 0
  claim every i in 0..out.size { out[i] == @seen(span_bits, line, haze, i) }

  (across, down) = (Axis(line.x, line.step_x, span_bits), Axis(line.y, line.step_y, span_bits))
  if @layout == usual_layout {
    @walk_usual(across, down, haze, edit out)
  } else {
    @walk_any(across, down, haze, edit out)
  }

  prove every i in 0..out.size { out[i] == @seen(span_bits, line, haze, i) } by {
    axes_follow_the_line(self, span_bits, line, haze, i)
  }
}

simd fn Texture.walk_usual(self, across: Axis, down: Axis, haze: Haze, edit out: [u32]) {
  proved require out.size <= max_screen_size, out.size % lanes == 0, @layout == usual_layout
  claim every i in 0..out.size { out[i] == @walked(across, down, haze, i) }

  usual = Texture {
    layout: usual_layout,
    alpha: @alpha,
    bytes: @bytes[..usual_layout.byte_count()],
  }

  usual.walk(across, down, haze, edit out)
}

simd fn Texture.walk_any(self, across: Axis, down: Axis, haze: Haze, edit out: [u32]) {
  proved require out.size <= max_screen_size, out.size % lanes == 0
  claim every i in 0..out.size { out[i] == @walked(across, down, haze, i) }

  @walk(across, down, haze, edit out)
}

// A distance in 2^48ths of a texture's width, split so that each part fits a narrow lane.
data Split { high: u32, low: u32 where it < 1 << 16 }

// The bits that say which tile a coordinate is in are meant to be lost.
inline fn Split.new(distance: Int, span_bits: SpanBits) -> Split {
  claim result.value() == in_48ths(distance, span_bits)

  bits = u64.wrap(distance) <<% (64 - span_bits)
  Split { high: u32(bits >> 32), low: u32((bits >> 16) & 0xffff) }
}

// One axis of a line.
data Axis { start: Split, step: Split }

inline fn Axis.new(start: Int, step: Int, span_bits: SpanBits) -> Axis {
  Axis { start: Split(start, span_bits), step: Split(step, span_bits) }
}

// Where a group of pixels is along an axis, and what's added to reach the next group. `low` keeps
// its own carries, which the widest screen can't overflow.
data Places { high: [u32; lanes], low: [u32; lanes], stride: Split }

inline fn Places.new(axis: Axis) -> Places {
  claim result.is_at(axis, 0)

  var high = [u32(0); lanes], low = [u32(0); lanes]
  for k in 0..lanes { high[k] = axis.start.high +% axis.step.high *% u32(k) }
  for k in 0..lanes { low[k] = axis.start.low + axis.step.low * u32(k) }
  low_stride = axis.step.low * lanes
  stride = Split { high: axis.step.high *% lanes +% (low_stride >> 16), low: low_stride & 0xffff }
  prove every k in 0..lanes { is_place(axis, k, high[k], low[k]) } by { first_places(axis, k) }
  Places { high, low, stride }
}

inline fn Places.rounded_down(self) -> [u32; lanes] {
  claim every k in 0..lanes { result[k] == @high[k] +% (@low[k] >> 16) }

  var places = [u32(0); lanes]
  for k in 0..lanes { places[k] = @high[k] +% (@low[k] >> 16) }
  places
}

inline fn Places.advance(edit self) {
  add_to_each(edit @high, @stride.high)
  add_to_each(edit @low, @stride.low)
}

inline fn add_to_each(edit row: [u32; lanes], amount: u32) {
  claim every k in 0..lanes { row[k] == (old row)[k] +% amount }

  for k in 0..lanes { row[k] = row[k] +% amount }
}

// The first of these calls would give the right pixels for any line. The other two are for speed:
// each becomes its own copy of a loop, without the work that most rows don't need. With AVX-512, a
// group takes 36, 30 or 22 instructions.
inline fn Texture.walk(self, across: Axis, down: Axis, haze: Haze, edit out: [u32]) {
  proved require out.size <= max_screen_size, out.size % lanes == 0
  claim every i in 0..out.size { out[i] == @walked(across, down, haze, i) }

  simd.enable_gathers()
  simd512.enable()

  // From level 12 up, a stride has no low part, so 32 bits are exact. Near rows have no haze.
  start = (Places(across), Places(down))
  if (start.0.stride.low | start.1.stride.low) != 0 {
    @walk_in_48_bits(across, down, start, haze, edit out)
  } else if haze.share > 0 {
    @walk_in_32_bits(across, down, start, haze, is_hazy: true, edit out)
  } else {
    @walk_in_32_bits(across, down, start, haze, is_hazy: false, edit out)
  }
}

inline fn Texture.walk_in_48_bits(
  self,
  across: Axis,
  down: Axis,
  start: (Places, Places),
  haze: Haze,
  edit out: [u32],
) {
  proved require out.size <= max_screen_size, out.size % lanes == 0
  proved require start.0.is_at(across, 0), start.1.is_at(down, 0)
  claim every i in 0..out.size { out[i] == @walked(across, down, haze, i) }

  var x = copy start.0, y = copy start.1, at: Size = 0
  while at + lanes <= out.size {
    invariant at <= out.size and at % lanes == 0
    invariant every i in 0..at { out[i] == @walked(across, down, haze, i) }

    // Each lane is exactly where multiplying would put it.
    invariant x.is_at(across, at) and y.is_at(down, at)

    texels = haze.over(@gather(x.rounded_down(), y.rounded_down()))
    spec (last_x, last_y) = (x, y)
    for k in 0..lanes { out[at + k] = texels[k] }
    x.advance()
    y.advance()
    proof places_advance(last_x, x, across, at)
    proof places_advance(last_y, y, down, at)
    at += lanes
  }
}

inline fn Texture.walk_in_32_bits(
  self,
  across: Axis,
  down: Axis,
  start: (Places, Places),
  haze: Haze,
  is_hazy: Bool,
  edit out: [u32],
) {
  proved require out.size <= max_screen_size, out.size % lanes == 0
  proved require start.0.is_at(across, 0), start.1.is_at(down, 0)
  proved require start.0.stride.low == 0, start.1.stride.low == 0, is_hazy or haze.share == 0
  claim every i in 0..out.size { out[i] == @walked(across, down, haze, i) }

  (x, y) = start
  var xs = x.rounded_down(), ys = y.rounded_down(), at: Size = 0
  while at + lanes <= out.size {
    invariant at <= out.size and at % lanes == 0
    invariant across.has_group(at, xs) and down.has_group(at, ys)

    var texels = @gather(xs, ys)
    if is_hazy { texels = haze.over(texels) }
    for k in 0..lanes { out[at + k] = texels[k] }
    add_to_each(edit xs, x.stride.high)
    add_to_each(edit ys, y.stride.high)
    at += lanes
  }
}

// The texels at these places, which are in 2^32nds of the texture's width.
inline fn Texture.gather(self, xs: [u32; lanes], ys: [u32; lanes]) -> [u32; lanes] {
  claim every k in 0..lanes { result[k] == @under(xs[k], ys[k]) }

  stored: u32 = if @layout.texel_size == 3 { 0xff_ffff } else { 0xffff_ffff }
  var starts = [i32(0); lanes], texels = [u32(0); lanes]
  for k in 0..lanes { starts[k] = @layout.texel_start(xs[k], ys[k]) }

  for k in 0..lanes {
    proof load_gives_texel(self, xs[k], ys[k])
    texels[k] = pick(stored, @bytes.load_le32(Int(starts[k])), @alpha)
  }

  texels
}

// From its top bit down, a texel's index has its shelf, its strip, its row in the shelf and its
// column in the strip.
inline fn Layout.texel_start(self, x: u32, y: u32) -> i32 {
  claim result == @start_under(x, y)

  height_bits = min(@bits, shelf_bits)
  strip_mask = ((u32(1) << (@bits - 2)) - 1) << (2 + height_bits)
  shelf_mask = ~((u32(1) << (@bits + height_bits)) - 1)
  in_strip = pick(strip_width - 1, x >> (32 - @bits), y >> (30 - @bits))
  in_shelf = pick(strip_mask, x >> (32 - @bits - height_bits), in_strip)
  index = pick(shelf_mask, y >> (32 - 2 * @bits), in_shelf)
  i32(if @texel_size == 3 { index + index + index } else { index * 4 })
}

// Takes the mask's bits from `inside`, and the rest from `outside`.
inline fn pick(mask: u32, inside: u32, outside: u32) -> u32 { (inside & mask) | (outside & ~mask) }
