// One tile's picture, laid out so that a straight line across it is quick to read.
//
// Texels are kept in Z-order: an index has the bits of x in its even places and those of y in its
// odd ones. Each cache line is then a 4 by 4 block, so a row costs about the same at any heading.
// With texels kept row by row, driving east took twice as long as driving north.

// A texture is `1 << bits` texels wide.
pub type SizeBits = Int where 0 <= it <= 12

// How many of a coordinate's low bits say where it is within one texel.
pub type FractionBits = Int where 0 <= it <= 48

const lanes = 8

pub type Texture { pub readonly bits: SizeBits, texels: List<u32> }

// A straight line: where its first pixel is, and what's added to reach each next one.
pub data Line { x: Int, y: Int, step_x: Int, step_y: Int }

// The line that starts this many pixels further on.
pub fn Line.after(self, pixels: Int) -> Line {
  Line { ..self, x: @x + pixels * @step_x, y: @y + pixels * @step_y }
}

// Takes the pixels row by row, from the north-west corner.
pub fn Texture.new(bits: SizeBits, pixels: [u32]) -> Texture {
  require pixels.size == 1 << (2 * bits)

  size = 1 << bits
  columns = List.filled_by(size, x => Int(spread(u64(x))))
  var texels = List.filled(pixels.size, u32(0))
  for y, row in columns {
    for x, column in columns { texels[2 * row + column] = pixels[y * size + x] }
  }

  Texture { bits, texels }
}

// Moves each of the low 16 bits to twice its place.
fn spread(n: u64) -> u64 {
  var bits = n & 0xffff
  bits = (bits | (bits << 8)) & 0x00ff_00ff
  bits = (bits | (bits << 4)) & 0x0f0f_0f0f
  bits = (bits | (bits << 2)) & 0x3333_3333
  (bits | (bits << 1)) & 0x5555_5555
}

// One axis of a walk over a texture. A coordinate keeps its fraction as it is, and above that has
// its texel's bits in the places that they take in an index, which are those of `mask`.
type Axis { fraction: FractionBits, place: Int, mask: u64 } where 0 <= place <= 1

inline fn Axis.new(bits: SizeBits, fraction: FractionBits, place: Int) -> Axis {
  require 0 <= place <= 1

  texel_mask = spread((u64(1) << bits) - 1) << (fraction + place)
  Axis { fraction, place, mask: texel_mask | ((u64(1) << fraction) - 1) }
}

// The bits that say which tile the coordinate is in are meant to be lost.
inline fn Axis.encode(self, coordinate: Int) -> u64 {
  bits = u64.wrap(coordinate)
  texel = spread(bits >> @fraction) <<% (@fraction + @place)
  (texel | (bits & ((u64(1) << @fraction) - 1))) & @mask
}

// A step has ones in the other axis's places, so that an addition carries straight across them.
inline fn Axis.encode_step(self, step: Int) -> u64 { @encode(step) | ~@mask }

inline fn Axis.add(self, at: u64, step: u64) -> u64 { (at +% step) & @mask }

// Fills `out` with the texels along a line, on which a texel is `1 << fraction` units wide. The
// texture repeats in every direction, so the line can be in the whole map's coordinates.
pub simd fn Texture.sample(self, fraction: FractionBits, line: Line, edit out: [u32]) {
  require fraction + 2 * @bits <= 64

  texels = @texels[..]
  across = Axis(@bits, fraction, 0)
  down = Axis(@bits, fraction, 1)

  // Each lane takes every eighth pixel, so they start one step apart.
  var xs = [u64(0); lanes], ys = [u64(0); lanes]
  var x = across.encode(line.x), y = down.encode(line.y)
  step_x = across.encode_step(line.step_x)
  step_y = down.encode_step(line.step_y)
  for k in 0..lanes {
    (xs[k], ys[k]) = (x, y)
    (x, y) = (across.add(x, step_x), down.add(y, step_y))
  }

  stride_x = across.encode_step(line.step_x * lanes)
  stride_y = down.encode_step(line.step_y * lanes)
  var indexes = [u64(0); lanes], at: Size = 0
  loop {
    for k in 0..lanes { indexes[k] = (xs[k] | ys[k]) >> fraction }
    if at + lanes > out.size { break }
    for k in 0..lanes { out[at + k] = texels[Int.wrap(indexes[k])] }
    for k in 0..lanes { xs[k] = across.add(xs[k], stride_x) }
    for k in 0..lanes { ys[k] = down.add(ys[k], stride_y) }
    at += lanes
  }

  for k, edit pixel in out[at..] { pixel = texels[Int(indexes[k])] }
}
