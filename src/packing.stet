// Packs a tile's picture into a texture's layout. It's done once, when the tile is put.

part of texture

// Lays out pixels that are given row by row, from the north-west corner.
pub fn Layout.pack(self, pixels: [u32], bits: SizeBits, edit bytes: [u8]) {
  require bytes.size == @byte_count(),
    pixels.size == 1 << (2 * bits),
    self == Layout(bits, @texel_size)
  proved require @texel_size >= needed_texel_size(pixels)
  claim Texture { layout: self, alpha: pixels[0], bytes }.shows(pixels, bits)

  if bits >= 2 { return @pack_shelves(pixels, edit bytes) }
  enlarged = List.filled_by(16, i => pixels[if bits == 0 { 0 } else { i / 8 * 2 + i % 4 / 2 }])
  @pack_shelves(enlarged, edit bytes)
}

fn Layout.pack_shelves(self, pixels: [u32], edit bytes: [u8]) {
  proved require bytes.size == @byte_count(), pixels.size == 1 << (2 * @bits)
  proved require @texel_size >= needed_texel_size(pixels)
  claim Texture { layout: self, alpha: pixels[0], bytes }.shows(pixels, @bits)

  shelf = @shelf_size()
  shelves = pixels.size / shelf
  proof shelves_fill_the_texture(self, shelves)
  parallel.each_index(shelves, k => {
    invariant @is_packed(pixels, bytes, k * shelf)

    proof shelf_is_inside(self, k, shelves)
    spec before = bytes
    @pack_shelf(pixels.chunk(k, shelf), edit bytes.chunk(k, shelf * @texel_size))
    proof shelf_adds_to_the_texture(self, pixels, k, before, bytes)
  })

  proof packed_picture_shows(Texture { layout: self, alpha: pixels[0], bytes }, pixels)
}

inline fn Layout.shelf_size(self) -> Size { 1 << (@bits + min(@bits, shelf_bits)) }

// Moves a block of 4 by 4 at a time.
simd fn Layout.pack_shelf(self, pixels: [u32], edit bytes: [u8]) {
  proved require pixels.size == @shelf_size(), bytes.size == @shelf_size() * @texel_size
  claim @is_packed(pixels, bytes, pixels.size)

  simd512.enable()
  (size, height) = (1 << @bits, pixels.size >> @bits)
  prove height == @shelf_height() and size * height == pixels.size
  for strip in 0..size / strip_width {
    invariant @is_packed(pixels, bytes, strip * strip_width * height)

    left = strip * strip_width
    for down in 0..height / 4 {
      invariant @is_packed(pixels, bytes, left * height + down * 16)

      (top, done) = (down * 4, left * height + down * 16)
      proof block_is_next(self, pixels, left, top)
      block = read_block(pixels[top * size + left..], size)
      spec before = bytes
      @write_block(block, edit bytes[done * @texel_size..])
      proof block_adds_to_the_shelf(self, pixels, done, block, before, bytes)
    }
  }
}

// The 4 by 4 pixels at the start of `pixels`, whose rows have this size.
inline fn read_block(pixels: [u32], size: Size) -> [u32; 16] {
  proved require 3 * size + 4 <= pixels.size
  claim every k in 0..16 { result[k] == pixels[k / 4 * size + k % 4] }

  var block = [u32(0); 16]
  for y in 0..4 {
    row = pixels[y * size..][..strip_width]
    for x in 0..strip_width { block[strip_width * y + x] = row[x] }
  }

  block
}

inline fn Layout.write_block(self, block: [u32; 16], edit bytes: [u8]) {
  proved require 16 * @texel_size <= bytes.size
  claim every b in 0..16 * @texel_size {
    bytes[b] == byte_of(block[b / @texel_size], b % @texel_size)
  }

  if @texel_size == 3 {
    var wide = [u8(0); 64], narrow = [u8(0); 64]
    for k in 0..16 {
      for byte in 0..4 { wide[4 * k + byte] = u8.wrap(block[k] >> (8 * byte)) }
    }

    for k in 0..48 { narrow[k] = wide[k + k / 3] }
    bytes[..48].copy_from(narrow[..48])
  } else {
    edit out = bytes[..64]
    for k in 0..16 { out.store_le32(4 * k, block[k]) }
  }
}
