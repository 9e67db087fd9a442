// Why stepping by split additions, 16 pixels at a time, reads the texels that multiplying would.

part of texture

// A whole texture's width, in the units of a Split.
const lap = 1 << 48

spec fn Split.value(self) -> Int { @high * 0x1_0000 + @low }

spec fn in_48ths(distance: Int, span_bits: SpanBits) -> Int {
  (distance * (1 << (48 - span_bits))).floor_mod(lap)
}

// Where a pixel is in the texture, in 2^48ths of its width.
spec fn Axis.exact(self, pixel: Int) -> Int {
  opaque

  claim 0 <= result < lap

  (@start.value() + pixel * @step.value()).floor_mod(lap)
}

// The same in 2^32nds.
spec fn Axis.place(self, pixel: Int) -> u32 { u32(@exact(pixel) / 0x1_0000) }

spec fn Axis.stride(self) -> Int { lanes * @step.value() % lap }

spec fn Axis.has_group(self, at: Int, places: [u32; lanes]) -> Bool {
  every k in 0..lanes { places[k] == @place(at + k) }
}

// The last limit is why `low` never overflows.
spec fn is_place(axis: Axis, pixel: Int, high: u32, low: u32) -> Bool {
  (high * 0x1_0000 + low) % lap == axis.exact(pixel) and low < (pixel + 1) * 0x1_0000
}

spec fn Places.is_at(self, axis: Axis, at: Int) -> Bool {
  @stride.value() == axis.stride()
    and every k in 0..lanes { is_place(axis, at + k, @high[k], @low[k]) }
}

// The first byte of the texel that's under a place.
spec fn Layout.start_under(self, x: u32, y: u32) -> Int {
  opaque

  claim 0 <= result and result + 4 <= @byte_count()

  @index(x >> (32 - @bits), y >> (32 - @bits)) * @texel_size
}

spec fn Texture.under(self, x: u32, y: u32) -> u32 {
  opaque
  @texel(x >> (32 - @layout.bits), y >> (32 - @layout.bits))
}

spec fn Texture.walked(self, across: Axis, down: Axis, haze: Haze, pixel: Int) -> u32 {
  opaque
  mixed(@under(across.place(pixel), down.place(pixel)), haze.color, haze.share)
}

proof fn load_gives_texel(texture: Texture, x: u32, y: u32) {
  spec stored = u32(if texture.layout.texel_size == 3 { 0xff_ffff } else { 0xffff_ffff })
  spec word = texture.bytes.load_le32(texture.layout.start_under(x, y))
  claim pick(stored, word, texture.alpha) == texture.under(x, y)

  unfold texture.texel(x >> (32 - texture.layout.bits), y >> (32 - texture.layout.bits))
}

proof fn first_places(axis: Axis, k: Int) {
  require 0 <= k < lanes

  spec high = axis.start.high +% axis.step.high *% u32(k)
  claim is_place(axis, k, high, u32(axis.start.low + axis.step.low * k))
}

proof fn places_advance(before: Places, after: Places, axis: Axis, at: Int) {
  require before.is_at(axis, at), at + lanes <= max_screen_size, after.stride == before.stride
  require every k in 0..lanes { after.high[k] == before.high[k] +% before.stride.high }
  require every k in 0..lanes { after.low[k] == before.low[k] +% before.stride.low }
  claim after.is_at(axis, at + lanes)
}

// The bits that were lost from the start and the step were whole laps, so their sum loses only
// laps.
proof fn axis_is_exact(axis: Axis, start: Int, step: Int, span_bits: SpanBits, pixel: Int) {
  require axis.start.value() == in_48ths(start, span_bits)
  require axis.step.value() == in_48ths(step, span_bits)
  claim axis.exact(pixel) == in_48ths(start + pixel * step, span_bits)
}

proof fn top_bits_are_the_cell(coordinate: Int, span_bits: SpanBits, bits: SizeBits) {
  claim (in_48ths(coordinate, span_bits) / 0x1_0000) >> (32 - bits)
    == cell(coordinate, span_bits, bits)
}

proof fn axes_follow_the_line(
  texture: Texture,
  span_bits: SpanBits,
  line: Line,
  haze: Haze,
  pixel: Int,
) {
  spec across = Axis(line.x, line.step_x, span_bits)
  spec down = Axis(line.y, line.step_y, span_bits)
  claim texture.walked(across, down, haze, pixel) == texture.seen(span_bits, line, haze, pixel)

  axis_is_exact(across, line.x, line.step_x, span_bits, pixel)
  axis_is_exact(down, line.y, line.step_y, span_bits, pixel)
  top_bits_are_the_cell(line.x_at(pixel), span_bits, texture.layout.bits)
  top_bits_are_the_cell(line.y_at(pixel), span_bits, texture.layout.bits)
  unfold texture.walked(across, down, haze, pixel)
}

proof fn later_line_sees_the_same(
  texture: Texture,
  span_bits: SpanBits,
  line: Line,
  haze: Haze,
  skipped: Int,
  pixel: Int,
) {
  require line.starts_within(3 << 61), 0 <= skipped <= max_screen_size
  claim texture.seen(span_bits, line.after(skipped), haze, pixel)
    == texture.seen(span_bits, line, haze, skipped + pixel)
}
