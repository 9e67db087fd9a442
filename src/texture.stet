// One tile's picture, laid out so that a straight line across it is quick to read.
//
// Drawing is limited by how fast texels come from memory, so they're kept small and close together:
// - If they all have the same alpha, as on most maps, each takes 3 bytes and not 4.
// - The picture is cut into shelves 32 texels tall, and each shelf into strips 4 texels wide, which
//   are kept row by row. A cache line is then about 4 texels by 5, and a page about 40 by 32, so a
//   row costs about the same at any heading and the processor fetches the next rows' texels early.

import parallel
import cpu/simd
import cpu/simd512
import ./camera { ScreenSize, max_screen_size }
import ./color { Haze, lanes, mixed }

part proofs/packing, proofs/sampling

// A picture is `1 << bits` pixels wide.
pub type SizeBits = Int where 0 <= it <= 12

// A texture is `1 << span_bits` units wide on the map.
pub type SpanBits = Int where 24 <= it <= 48

const strip_width = 4
const shelf_bits = 5

pub type TexelSize = Int where 3 <= it <= 4

pub type Layout { bits: Int where 2 <= it <= 12, pub readonly texel_size: TexelSize }

// A picture that's narrower than a strip is enlarged to fill one.
pub fn Layout.new(bits: SizeBits, texel_size: TexelSize) -> Layout {
  Layout { bits: max(bits, 2), texel_size }
}

const usual_layout = Layout(8, 3)

// A picture needs a fourth byte in each texel only if its alpha varies.
pub spec fn needed_texel_size(pixels: [u32]) -> TexelSize {
  if (every pixel in pixels { pixel >> 24 == pixels[0] >> 24 }) { 3 } else { 4 }
}

pub simd fn texel_size_for(pixels: [u32]) -> TexelSize {
  require not pixels.is_empty()
  claim result == needed_texel_size(pixels)

  var differences: u32 = 0
  for pixel in pixels { differences |= (pixel >> 24) ^ (pixels[0] >> 24) }

  if differences == 0 { 3 } else { 4 }
}

// A texel is read as 4 bytes even if it has 3, so the last one needs a byte after it.
pub inline fn Layout.byte_count(self) -> Size { (@texel_size << (2 * @bits)) + 4 - @texel_size }

// How many texels come before this one.
spec fn Layout.index(self, column: Int, row: Int) -> Int {
  opaque

  require 0 <= column < 1 << @bits, 0 <= row < 1 << @bits
  claim 0 <= result and result * @texel_size + 4 <= @byte_count() by { cases @bits, @texel_size }

  height = 1 << min(@bits, shelf_bits)
  in_strip = row % height * strip_width + column % strip_width
  row / height * height * (1 << @bits) + column / strip_width * strip_width * height + in_strip
}

// If its texels take 3 bytes, the top byte of `alpha` is their fourth.
pub data Texture { layout: Layout, alpha: u32, bytes: [u8] } where bytes.size == layout.byte_count()

spec fn Texture.texel(self, column: Int, row: Int) -> u32 {
  opaque

  require 0 <= column < 1 << @layout.bits, 0 <= row < 1 << @layout.bits

  at = @layout.index(column, row) * @layout.texel_size
  alpha: Int = if @layout.texel_size == 3 { @alpha >> 24 } else { @bytes[at + 3] }
  u32(@bytes[at] + @bytes[at + 1] * 0x100 + @bytes[at + 2] * 0x1_0000 + alpha * 0x100_0000)
}

// Which column or row of a picture a coordinate is in, if the picture repeats all over the map.
pub spec fn cell(coordinate: Int, span_bits: SpanBits, bits: SizeBits) -> Int {
  opaque

  claim 0 <= result < 1 << bits by { cases span_bits, bits }

  coordinate.floor_mod(1 << span_bits) / (1 << (span_bits - bits))
}

// The texture's color at a place on the map.
pub spec fn Texture.color_at(self, span_bits: SpanBits, x: Int, y: Int) -> u32 {
  @texel(cell(x, span_bits, @layout.bits), cell(y, span_bits, @layout.bits))
}

// A straight line: where its first pixel is, and what's added to reach each next one.
pub data Line { x: Int, y: Int, step_x: Int, step_y: Int }

// Where a pixel is, by multiplying.
pub spec fn Line.x_at(self, pixel: Int) -> Int { @x + pixel * @step_x }
pub spec fn Line.y_at(self, pixel: Int) -> Int { @y + pixel * @step_y }

// Whether it starts within this many units of 0, and takes steps that a row can add up in an Int.
pub spec fn Line.starts_within(self, reach: Int) -> Bool {
  @x.abs() <= reach and @y.abs() <= reach and @step_x.abs() < 1 << 47 and @step_y.abs() < 1 << 47
}

// The line that starts this many pixels further on.
pub inline fn Line.after(self, pixels: Int) -> Line {
  proved require @starts_within(3 << 61), 0 <= pixels <= max_screen_size

  proof steps_fit(self, pixels)
  Line { ..self, x: @x + pixels * @step_x, y: @y + pixels * @step_y }
}

// The pixel of a picture that's at a place on the map, if the picture is `1 << bits` pixels wide.
pub spec fn pixel_at(pixels: [u32], bits: SizeBits, span_bits: SpanBits, x: Int, y: Int) -> u32? {
  pixels.get(cell(y, span_bits, bits) * (1 << bits) + cell(x, span_bits, bits))
}

// Whether the texture is this picture. `shows_everywhere` says what that means for its colors.
pub spec fn Texture.shows(self, pixels: [u32], bits: SizeBits) -> Bool {
  opaque
  scale = @layout.bits - bits
  scale >= 0 and every row in 0..1 << @layout.bits {
    every column in 0..1 << @layout.bits {
      pixels.get((row >> scale) * (1 << bits) + (column >> scale)) == @texel(column, row)
    }
  }
}

// Lays out pixels that are given row by row, from the north-west corner.
pub fn Layout.pack(self, pixels: [u32], bits: SizeBits, edit bytes: [u8]) {
  require bytes.size == @byte_count(),
    pixels.size == 1 << (2 * bits),
    self == Layout(bits, @texel_size)
  proved require @texel_size >= needed_texel_size(pixels)
  claim Texture { layout: self, alpha: pixels[0], bytes }.shows(pixels, bits)

  if bits >= 2 { return @pack_shelves(pixels, edit bytes) }
  enlarged = List.filled_by(16, i => pixels[if bits == 0 { 0 } else { i / 8 * 2 + i % 4 / 2 }])
  @pack_shelves(enlarged, edit bytes)
}

fn Layout.pack_shelves(self, pixels: [u32], edit bytes: [u8]) {
  proved require bytes.size == @byte_count(), pixels.size == 1 << (2 * @bits)
  proved require @texel_size >= needed_texel_size(pixels)
  claim Texture { layout: self, alpha: pixels[0], bytes }.shows(pixels, @bits)

  shelf = @shelf_size()
  shelves = pixels.size / shelf
  proof shelves_fill_the_texture(self, shelves)
  parallel.each_index(shelves, k => {
    invariant @is_packed(pixels, bytes, k * shelf)

    proof shelf_is_inside(self, k, shelves)
    spec before = bytes
    @pack_shelf(pixels.chunk(k, shelf), edit bytes.chunk(k, shelf * @texel_size))
    proof shelf_adds_to_the_texture(self, pixels, k, before, bytes)
  })

  proof packed_picture_shows(Texture { layout: self, alpha: pixels[0], bytes }, pixels)
}

inline fn Layout.shelf_size(self) -> Size { 1 << (@bits + min(@bits, shelf_bits)) }

// Moves a block of 4 by 4 at a time.
simd fn Layout.pack_shelf(self, pixels: [u32], edit bytes: [u8]) {
  proved require pixels.size == @shelf_size(), bytes.size == @shelf_size() * @texel_size
  claim @is_packed(pixels, bytes, pixels.size)

  simd512.enable()
  (size, height) = (1 << @bits, pixels.size >> @bits)
  prove height == @shelf_height() and size * height == pixels.size
  for strip in 0..size / strip_width {
    invariant @is_packed(pixels, bytes, strip * strip_width * height)

    left = strip * strip_width
    for down in 0..height / 4 {
      invariant @is_packed(pixels, bytes, left * height + down * 16)

      (top, done) = (down * 4, left * height + down * 16)
      proof block_is_next(self, pixels, left, top)
      block = read_block(pixels[top * size + left..], size)
      spec before = bytes
      @write_block(block, edit bytes[done * @texel_size..])
      proof block_adds_to_the_shelf(self, pixels, done, block, before, bytes)
    }
  }
}

// The 4 by 4 pixels at the start of `pixels`, whose rows have this size.
inline fn read_block(pixels: [u32], size: Size) -> [u32; 16] {
  proved require 3 * size + 4 <= pixels.size
  claim every k in 0..16 { result[k] == pixels[k / 4 * size + k % 4] }

  var block = [u32(0); 16]
  for y in 0..4 {
    row = pixels[y * size..][..strip_width]
    for x in 0..strip_width { block[strip_width * y + x] = row[x] }
  }

  block
}

inline fn Layout.write_block(self, block: [u32; 16], edit bytes: [u8]) {
  proved require 16 * @texel_size <= bytes.size
  claim every b in 0..16 * @texel_size {
    bytes[b] == byte_of(block[b / @texel_size], b % @texel_size)
  }

  if @texel_size == 3 {
    var wide = [u8(0); 64], narrow = [u8(0); 64]
    for k in 0..16 {
      for byte in 0..4 { wide[4 * k + byte] = u8.wrap(block[k] >> (8 * byte)) }
    }

    for k in 0..48 { narrow[k] = wide[k + k / 3] }
    bytes[..48].copy_from(narrow[..48])
  } else {
    edit out = bytes[..64]
    for k in 0..16 { out.store_le32(4 * k, block[k]) }
  }
}

// What a pixel of a line should be.
pub spec fn Texture.seen(self, span_bits: SpanBits, line: Line, haze: Haze, pixel: Int) -> u32 {
  opaque
  mixed(@color_at(span_bits, line.x_at(pixel), line.y_at(pixel)), haze.color, haze.share)
}

// Writes the texels along a line, under the haze, to the first `count` of `out`. It's quickest if
// `out` goes on past them, and then spoils up to 15 more. The texture repeats in every direction,
// so the line can be in the whole map's coordinates.
pub inline fn Texture.sample(
  self,
  span_bits: SpanBits,
  line: Line,
  haze: Haze,
  count: ScreenSize,
  edit out: [u32],
) {
  require count <= out.size
  proved require line.starts_within(3 << 61)
  claim every i in 0..count { out[i] == @seen(span_bits, line, haze, i) }

  padded = count.round_up(lanes)
  if padded > out.size {
    @sample_exactly(span_bits, line, haze, edit out[..count])
  } else {
    @sample_groups(span_bits, line, haze, edit out[..padded])
  }
}

fn Texture.sample_exactly(self, span_bits: SpanBits, line: Line, haze: Haze, edit out: [u32]) {
  proved require out.size <= max_screen_size, line.starts_within(3 << 61)
  claim every i in 0..out.size { out[i] == @seen(span_bits, line, haze, i) }

  grouped = out.size - out.size % lanes
  var last = [u32(0); lanes]
  @sample_groups(span_bits, line, haze, edit out[..grouped])
  @sample_groups(span_bits, line.after(grouped), haze, edit last)
  out[grouped..].copy_from(last[..out.size - grouped])
  prove every i in grouped..out.size { out[i] == @seen(span_bits, line, haze, i) } by {
    later_line_sees_the_same(self, span_bits, line, haze, grouped, i - grouped)
  }
}

// Fills each whole group of `lanes` pixels in `out`. Most maps' tiles have the one layout that has
// its own copy of the loops, with constant shifts and no guard.
inline fn Texture.sample_groups(
  self,
  span_bits: SpanBits,
  line: Line,
  haze: Haze,
  edit out: [u32],
) {
  proved require out.size <= max_screen_size, out.size % lanes == 0
  claim every i in 0..out.size { out[i] == @seen(span_bits, line, haze, i) }

  (across, down) = (Axis(line.x, line.step_x, span_bits), Axis(line.y, line.step_y, span_bits))
  if @layout == usual_layout {
    @walk_usual(across, down, haze, edit out)
  } else {
    @walk_any(across, down, haze, edit out)
  }

  prove every i in 0..out.size { out[i] == @seen(span_bits, line, haze, i) } by {
    axes_follow_the_line(self, span_bits, line, haze, i)
  }
}

simd fn Texture.walk_usual(self, across: Axis, down: Axis, haze: Haze, edit out: [u32]) {
  proved require out.size <= max_screen_size, out.size % lanes == 0, @layout == usual_layout
  claim every i in 0..out.size { out[i] == @walked(across, down, haze, i) }

  walk(@bytes[..usual_layout.byte_count()], usual_layout, @alpha, across, down, haze, edit out)
}

simd fn Texture.walk_any(self, across: Axis, down: Axis, haze: Haze, edit out: [u32]) {
  proved require out.size <= max_screen_size, out.size % lanes == 0
  claim every i in 0..out.size { out[i] == @walked(across, down, haze, i) }

  walk(@bytes, @layout, @alpha, across, down, haze, edit out)
}

// A distance in 2^48ths of a texture's width, split so that each part fits a narrow lane.
data Split { high: u32, low: u32 where it < 1 << 16 }

// The bits that say which tile a coordinate is in are meant to be lost.
inline fn Split.new(distance: Int, span_bits: SpanBits) -> Split {
  claim result.value() == in_48ths(distance, span_bits)

  bits = u64.wrap(distance) <<% (64 - span_bits)
  Split { high: u32(bits >> 32), low: u32((bits >> 16) & 0xffff) }
}

// One axis of a line.
data Axis { start: Split, step: Split }

inline fn Axis.new(start: Int, step: Int, span_bits: SpanBits) -> Axis {
  Axis { start: Split(start, span_bits), step: Split(step, span_bits) }
}

// Where a group of pixels is along an axis, and what's added to reach the next group. `low` keeps
// its own carries, which the widest screen can't overflow.
data Places { high: [u32; lanes], low: [u32; lanes], stride: Split }

inline fn Places.new(axis: Axis) -> Places {
  claim result.is_at(axis, 0)

  var high = [u32(0); lanes], low = [u32(0); lanes]
  for k in 0..lanes { high[k] = axis.start.high +% axis.step.high *% u32(k) }
  for k in 0..lanes { low[k] = axis.start.low + axis.step.low * u32(k) }
  low_stride = axis.step.low * lanes
  stride = Split { high: axis.step.high *% lanes +% (low_stride >> 16), low: low_stride & 0xffff }
  prove every k in 0..lanes { is_place(axis, k, high[k], low[k]) } by { first_places(axis, k) }
  Places { high, low, stride }
}

inline fn Places.rounded_down(self) -> [u32; lanes] {
  claim every k in 0..lanes { result[k] == @high[k] +% (@low[k] >> 16) }

  var places = [u32(0); lanes]
  for k in 0..lanes { places[k] = @high[k] +% (@low[k] >> 16) }
  places
}

inline fn add_to_each(edit row: [u32; lanes], amount: u32) {
  claim every k in 0..lanes { row[k] == (old row)[k] +% amount }

  for k in 0..lanes { row[k] = row[k] +% amount }
}

inline fn walk(
  bytes: [u8],
  layout: Layout,
  alpha: u32,
  across: Axis,
  down: Axis,
  haze: Haze,
  edit out: [u32],
) {
  spec texture = Texture { layout, alpha, bytes }
  proved require bytes.size == layout.byte_count()
  proved require out.size <= max_screen_size, out.size % lanes == 0
  claim every i in 0..out.size { out[i] == texture.walked(across, down, haze, i) }

  simd.enable_gathers()
  simd512.enable()
  var x = Places(across), y = Places(down), at: Size = 0
  if (x.stride.low | y.stride.low) != 0 {
    while at + lanes <= out.size {
      invariant at <= out.size and at % lanes == 0
      invariant every i in 0..at { out[i] == texture.walked(across, down, haze, i) }

      // Each lane is exactly where multiplying would put it.
      invariant x.is_at(across, at) and y.is_at(down, at)

      texels = haze.over(gather(bytes, layout, alpha, x.rounded_down(), y.rounded_down()))
      proof places_round_down(x, across, at)
      proof group_is_walked(texture, across, down, haze, at, x.rounded_down(), y.rounded_down())
      spec (last_x, last_y) = (x, y)
      for k in 0..lanes { out[at + k] = texels[k] }
      add_to_each(edit x.high, x.stride.high)
      add_to_each(edit x.low, x.stride.low)
      add_to_each(edit y.high, y.stride.high)
      add_to_each(edit y.low, y.stride.low)
      proof places_advance(last_x, x, across, at)
      proof places_advance(last_y, y, down, at)
      at += lanes
    }

    return
  }

  // From level 12 up, a stride has no low part, so 32 bits are exact.
  var xs = x.rounded_down(), ys = y.rounded_down()
  if haze.share > 0 {
    while at + lanes <= out.size {
      invariant at <= out.size and at % lanes == 0

      texels = haze.over(gather(bytes, layout, alpha, xs, ys))
      proof group_is_walked(texture, across, down, haze, at, xs, ys)
      proof group_advances(across, at, xs, x.stride)
      proof group_advances(down, at, ys, y.stride)
      for k in 0..lanes { out[at + k] = texels[k] }
      add_to_each(edit xs, x.stride.high)
      add_to_each(edit ys, y.stride.high)
      at += lanes
    }
  } else {
    while at + lanes <= out.size {
      invariant at <= out.size and at % lanes == 0
      invariant across.has_group(at, xs) and down.has_group(at, ys)

      texels = gather(bytes, layout, alpha, xs, ys)
      for k in 0..lanes { out[at + k] = texels[k] }
      add_to_each(edit xs, x.stride.high)
      add_to_each(edit ys, y.stride.high)
      at += lanes
    }
  }
}

// The texels at these places, which are in 2^32nds of the texture's width.
inline fn gather(
  bytes: [u8],
  layout: Layout,
  alpha: u32,
  xs: [u32; lanes],
  ys: [u32; lanes],
) -> [u32; lanes] {
  proved require bytes.size == layout.byte_count()
  claim every k in 0..lanes {
    result[k] == Texture { layout, alpha, bytes }.under(xs[k], ys[k])
  }

  stored: u32 = if layout.texel_size == 3 { 0xff_ffff } else { 0xffff_ffff }
  var starts = [i32(0); lanes], texels = [u32(0); lanes]
  for k in 0..lanes {
    invariant every j in 0..k { starts[j] == layout.start_under(xs[j], ys[j]) }

    starts[k] = layout.texel_start(xs[k], ys[k])
  }

  for k in 0..lanes {
    invariant every j in 0..k {
      texels[j] == Texture { layout, alpha, bytes }.under(xs[j], ys[j])
    }

    proof load_gives_texel(Texture { layout, alpha, bytes }, xs[k], ys[k])
    texels[k] = pick(stored, bytes.load_le32(Int(starts[k])), alpha)
  }

  texels
}

// From its top bit down, a texel's index has its shelf, its strip, its row in the shelf and its
// column in the strip.
inline fn Layout.texel_start(self, x: u32, y: u32) -> i32 {
  claim result == @start_under(x, y)

  height_bits = min(@bits, shelf_bits)
  strip_mask = ((u32(1) << (@bits - 2)) - 1) << (2 + height_bits)
  shelf_mask = ~((u32(1) << (@bits + height_bits)) - 1)
  in_strip = pick(strip_width - 1, x >> (32 - @bits), y >> (30 - @bits))
  in_shelf = pick(strip_mask, x >> (32 - @bits - height_bits), in_strip)
  index = pick(shelf_mask, y >> (32 - 2 * @bits), in_shelf)
  i32(if @texel_size == 3 { index + index + index } else { index * 4 })
}

// Takes the mask's bits from `inside`, and the rest from `outside`.
inline fn pick(mask: u32, inside: u32, outside: u32) -> u32 { (inside & mask) | (outside & ~mask) }
