// Why a packed picture can be read back. Packing writes texels in order, so these facts go by a
// texel's index, and only the last few are about columns and rows.

part of texture

spec fn Layout.shelf_height(self) -> Int { 1 << min(@bits, shelf_bits) }

// Where the texel at an index was in the picture. It undoes `index`.
spec fn Layout.source(self, index: Int) -> Int {
  opaque
  in_shelf = index % @shelf_size()
  in_strip = in_shelf % (strip_width * @shelf_height())
  column = in_shelf / (strip_width * @shelf_height()) * strip_width + in_strip % strip_width
  index - in_shelf + in_strip / strip_width * (1 << @bits) + column
}

spec fn Layout.pixel_for(self, pixels: [u32], index: Int) -> u32 {
  opaque
  pixels.get(@source(index)) else 0
}

spec fn byte_of(pixel: u32, byte: Int) -> Int {
  match byte {
    0 => pixel % 256
    1 => pixel / 0x100 % 256
    2 => pixel / 0x1_0000 % 256
    else => pixel / 0x100_0000
  }
}

spec fn Layout.byte_for(self, pixels: [u32], at: Int) -> Int {
  opaque
  byte_of(@pixel_for(pixels, at / @texel_size), at % @texel_size)
}

// Whether the first `count` texels have been written.
spec fn Layout.is_packed(self, pixels: [u32], bytes: [u8], count: Int) -> Bool {
  count * @texel_size <= bytes.size
    and every at in 0..count * @texel_size { bytes[at] == @byte_for(pixels, at) }
}

proof fn source_in_block(layout: Layout, left: Int, top: Int, k: Int) {
  require 0 <= left < 1 << layout.bits,
    left % 4 == 0,
    0 <= top < layout.shelf_height(),
    top % 4 == 0
  require 0 <= k < 16

  spec index = left * layout.shelf_height() + top * 4 + k
  claim layout.source(index) == top * (1 << layout.bits) + left + k / 4 * (1 << layout.bits) + k % 4
}

proof fn block_is_next(layout: Layout, pixels: [u32], left: Int, top: Int) {
  require 0 <= left < 1 << layout.bits,
    left % 4 == 0,
    0 <= top < layout.shelf_height(),
    top % 4 == 0
  require pixels.size == layout.shelf_size()

  spec size = 1 << layout.bits
  spec done = left * layout.shelf_height() + top * 4
  claim 0 <= top * size and top * size + left + 3 * size + 4 <= pixels.size
  claim 0 <= done and done + 16 <= pixels.size
  claim every k in 0..16 {
    pixels.get(top * size + left + k / 4 * size + k % 4) == layout.pixel_for(pixels, done + k)
  } by {
    source_in_block(layout, left, top, k)
  }
}

proof fn block_adds_to_the_shelf(
  layout: Layout,
  pixels: [u32],
  done: Int,
  block: [u32; 16],
  before: [u8],
  after: [u8],
) {
  spec size = layout.texel_size

  require 0 <= done, (done + 16) * size <= after.size, layout.is_packed(pixels, before, done)
  require every at in 0..done * size { after[at] == before[at] }
  require every k in 0..16 { block[k] == layout.pixel_for(pixels, done + k) }
  require every b in 0..16 * size { after[done * size + b] == byte_of(block[b / size], b % size) }

  claim layout.is_packed(pixels, after, done + 16)
}

proof fn shelves_fill_the_texture(layout: Layout, shelves: Int) {
  require shelves == (1 << (2 * layout.bits)) / layout.shelf_size()
  claim shelves * layout.shelf_size() == 1 << (2 * layout.bits)
}

proof fn shelf_is_inside(layout: Layout, k: Int, shelves: Int) {
  require 0 <= k < shelves, shelves * layout.shelf_size() == 1 << (2 * layout.bits)
  claim 0 <= k * layout.shelf_size() and (k + 1) * layout.shelf_size() <= 1 << (2 * layout.bits)

  claim (k + 1) * layout.shelf_size() * layout.texel_size <= layout.byte_count()
}

proof fn shelves_are_alike(layout: Layout, pixels: [u32], k: Int, index: Int) {
  spec shelf = layout.shelf_size()

  require 0 <= k, 0 <= k * shelf, k * shelf + shelf <= pixels.size, 0 <= index < shelf

  claim layout.pixel_for(pixels, k * shelf + index)
    == layout.pixel_for(pixels[k * shelf..k * shelf + shelf], index)

  prove 0 <= layout.source(index) < shelf
}

proof fn shelf_adds_to_the_texture(
  layout: Layout,
  pixels: [u32],
  k: Int,
  before: [u8],
  after: [u8],
) {
  spec (shelf, size) = (layout.shelf_size(), layout.texel_size)
  spec done = k * shelf

  require 0 <= k, 0 <= done, done + shelf <= pixels.size, (done + shelf) * size <= after.size
  require layout.is_packed(pixels, before, done),
    every at in 0..done * size { after[at] == before[at] }
  require every b in 0..shelf * size {
    after[done * size + b] == layout.byte_for(pixels[done..done + shelf], b)
  }

  claim layout.is_packed(pixels, after, done + shelf)

  prove every index in done..done + shelf {
    layout.pixel_for(pixels, index) == layout.pixel_for(pixels[done..done + shelf], index - done)
  } by {
    shelves_are_alike(layout, pixels, k, index - done)
  }
}

proof fn source_undoes_index(layout: Layout, column: Int, row: Int) {
  require 0 <= column < 1 << layout.bits, 0 <= row < 1 << layout.bits

  spec index = layout.index(column, row)
  claim layout.source(index) == row * (1 << layout.bits) + column

  claim index < 1 << (2 * layout.bits)
    and 0 <= row * (1 << layout.bits) + column < 1 << (2 * layout.bits)
}

proof fn texel_reads_back(texture: Texture, pixels: [u32], column: Int, row: Int) {
  spec layout = texture.layout

  require pixels.size == 1 << (2 * layout.bits),
    layout.is_packed(pixels, texture.bytes, pixels.size)
  require layout.texel_size >= needed_texel_size(pixels), texture.alpha == pixels[0]
  require 0 <= column < 1 << layout.bits, 0 <= row < 1 << layout.bits

  claim pixels.get(row * (1 << layout.bits) + column) == texture.texel(column, row)

  spec (index, size) = (layout.index(column, row), layout.texel_size)
  spec pixel = layout.pixel_for(pixels, index)
  source_undoes_index(layout, column, row)

  prove every b in 0..size { texture.bytes[index * size + b] == byte_of(pixel, b) }
}

proof fn packed_picture_shows(texture: Texture, pixels: [u32]) {
  spec layout = texture.layout

  require pixels.size == 1 << (2 * layout.bits),
    layout.is_packed(pixels, texture.bytes, pixels.size)
  require layout.texel_size >= needed_texel_size(pixels), texture.alpha == pixels[0]

  claim texture.shows(pixels, layout.bits)

  prove every row in 0..1 << layout.bits {
    every column in 0..1 << layout.bits {
      pixels.get(row * (1 << layout.bits) + column) == texture.texel(column, row)
    }
  } by {
    texel_reads_back(texture, pixels, column, row)
  }
}

proof fn cell_coarsens(coordinate: Int, span_bits: SpanBits, fine: SizeBits, coarse: SizeBits) {
  require coarse <= fine
  claim cell(coordinate, span_bits, fine) >> (fine - coarse) == cell(coordinate, span_bits, coarse)

  top_bits_are_the_cell(coordinate, span_bits, fine)
  spec place = in_48ths(coordinate, span_bits) / 0x1_0000
  prove (place >> (32 - fine)) >> (fine - coarse) == place >> (32 - coarse)
}

pub proof fn a_cell_has_its_coordinate(coordinate: Int, span_bits: SpanBits, bits: SizeBits) {
  spec texel_width = 1 << (span_bits - bits)
  spec start =
    ((coordinate >> span_bits) << span_bits) + cell(coordinate, span_bits, bits) * texel_width

  require 0 <= coordinate < 1 << 48

  claim start <= coordinate < start + texel_width
}

// A texture that shows a picture has the right pixel of it at every place, whatever it covers.
pub proof fn shows_everywhere(
  texture: Texture,
  pixels: [u32],
  bits: SizeBits,
  span_bits: SpanBits,
  x: Int,
  y: Int,
) {
  require texture.shows(pixels, bits)
  claim pixel_at(pixels, bits, span_bits, x, y) == texture.color_at(span_bits, x, y)

  cell_coarsens(x, span_bits, texture.layout.bits, bits)
  cell_coarsens(y, span_bits, texture.layout.bits, bits)
}
