// One tile's picture, laid out so that a straight line across it is quick to read.
//
// Drawing is limited by how fast texels come from memory, so they're kept small and close together:
// - If they all have the same alpha, as on most maps, each takes 3 bytes and not 4.
// - The picture is cut into shelves 32 texels tall, and each shelf into strips 4 texels wide, which
//   are kept row by row. A cache line is then about 4 texels by 5, and a page about 40 by 32, so a
//   row costs about the same at any heading and the processor fetches the next rows' texels early.
//
// This file says where each texel is. packing.stet writes them, and sampling.stet reads them.

import parallel
import cpu/simd
import cpu/simd512
import ./camera { Line, ScreenSize, max_screen_size }
import ./color { Haze, lanes, mixed }

part packing, sampling, proofs/packing, proofs/sampling

// A picture is `1 << bits` pixels wide.
pub type SizeBits = Int where 0 <= it <= 12

// A texture is `1 << span_bits` units wide on the map.
pub type SpanBits = Int where 24 <= it <= 48

const strip_width = 4
const shelf_bits = 5

pub type TexelSize = Int where 3 <= it <= 4

pub type Layout { bits: Int where 2 <= it <= 12, pub readonly texel_size: TexelSize }

// A picture that's narrower than a strip is enlarged to fill one.
pub fn Layout.new(bits: SizeBits, texel_size: TexelSize) -> Layout {
  Layout { bits: max(bits, 2), texel_size }
}

// A picture needs a fourth byte in each texel only if its alpha varies.
pub spec fn needed_texel_size(pixels: [u32]) -> TexelSize {
  if (every pixel in pixels { pixel >> 24 == pixels[0] >> 24 }) { 3 } else { 4 }
}

pub simd fn texel_size_for(pixels: [u32]) -> TexelSize {
  require not pixels.is_empty()
  claim result == needed_texel_size(pixels)

  var differences: u32 = 0
  for pixel in pixels { differences |= (pixel >> 24) ^ (pixels[0] >> 24) }

  if differences == 0 { 3 } else { 4 }
}

// A texel is read as 4 bytes even if it has 3, so the last one needs a byte after it.
pub inline fn Layout.byte_count(self) -> Size { (@texel_size << (2 * @bits)) + 4 - @texel_size }

// How many texels come before this one.
spec fn Layout.index(self, column: Int, row: Int) -> Int {
  opaque

  require 0 <= column < 1 << @bits, 0 <= row < 1 << @bits
  claim 0 <= result and result * @texel_size + 4 <= @byte_count() by { cases @bits, @texel_size }

  height = 1 << min(@bits, shelf_bits)
  in_strip = row % height * strip_width + column % strip_width
  row / height * height * (1 << @bits) + column / strip_width * strip_width * height + in_strip
}

// If its texels take 3 bytes, the top byte of `alpha` is their fourth.
pub data Texture { layout: Layout, alpha: u32, bytes: [u8] } where bytes.size == layout.byte_count()

spec fn Texture.texel(self, column: Int, row: Int) -> u32 {
  opaque

  require 0 <= column < 1 << @layout.bits, 0 <= row < 1 << @layout.bits

  at = @layout.index(column, row) * @layout.texel_size
  alpha: Int = if @layout.texel_size == 3 { @alpha >> 24 } else { @bytes[at + 3] }
  u32(@bytes[at] + @bytes[at + 1] * 0x100 + @bytes[at + 2] * 0x1_0000 + alpha * 0x100_0000)
}

// Which column or row of a picture a coordinate is in, if the picture repeats all over the map.
pub spec fn cell(coordinate: Int, span_bits: SpanBits, bits: SizeBits) -> Int {
  opaque

  claim 0 <= result < 1 << bits by { cases span_bits, bits }

  coordinate.floor_mod(1 << span_bits) / (1 << (span_bits - bits))
}

// The texture's color at a place on the map.
pub spec fn Texture.color_at(self, span_bits: SpanBits, x: Int, y: Int) -> u32 {
  @texel(cell(x, span_bits, @layout.bits), cell(y, span_bits, @layout.bits))
}

// The pixel of a picture that's at a place on the map, if the picture is `1 << bits` pixels wide.
pub spec fn pixel_at(pixels: [u32], bits: SizeBits, span_bits: SpanBits, x: Int, y: Int) -> u32? {
  pixels.get(cell(y, span_bits, bits) * (1 << bits) + cell(x, span_bits, bits))
}

// Whether the texture is this picture. `shows_everywhere` says what that means for its colors.
pub spec fn Texture.shows(self, pixels: [u32], bits: SizeBits) -> Bool {
  opaque
  scale = @layout.bits - bits
  scale >= 0 and every row in 0..1 << @layout.bits {
    every column in 0..1 << @layout.bits {
      pixels.get((row >> scale) * (1 << bits) + (column >> scale)) == @texel(column, row)
    }
  }
}
