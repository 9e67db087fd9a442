import random

data Packed { layout: Layout, bytes: List<u8> }

// Each texel's color is its position in the picture that was given, times `spacing`. A wide spacing
// reaches the alpha, so that it varies.
fn numbered(bits: SizeBits, spacing: u32 = 1) -> Packed {
  layout = Layout(bits, if spacing == 1 { 3 } else { 4 })
  var bytes = List.filled(layout.byte_count(), u8(0xaa))
  layout.pack(List.filled_by(1 << (2 * bits), i => u32(i) *% spacing), bits, edit bytes)
  Packed { layout, bytes }
}

fn sampled(
  packed: Packed,
  span_bits: SpanBits,
  line: Line,
  count: ScreenSize,
  spare: Size = 0,
) -> List<u32> {
  var out = List.filled(count + spare, u32(0xdead))
  texture = Texture { layout: packed.layout, alpha: 0, bytes: packed.bytes }
  texture.sample(span_bits, line, Haze { color: 0, share: 0 }, count, edit out)
  expect out[min(count + 15, out.size)..].all(pixel => pixel == 0xdead)
  out.truncate(count)
  out
}

// Works out each pixel by itself, with multiplication and division.
fn plain_sampled(size: Int, texel_width: Int, line: Line, count: Size) -> List<u32> {
  List.filled_by(count, i => {
    x = (line.x + i * line.step_x).floor_div(texel_width).floor_mod(size)
    y = (line.y + i * line.step_y).floor_div(texel_width).floor_mod(size)
    u32(y * size + x)
  })
}

test "a line reads a row, a column or a diagonal" {
  (texture, one) = (numbered(2), 1 << 22)
  expect sampled(texture, 24, Line { x: 0, y: one, step_x: one, step_y: 0 }, 4) == [4, 5, 6, 7]
  expect sampled(texture, 24, Line { x: 2 * one, y: 3 * one, step_x: 0, step_y: -one }, 4)
    == [14, 10, 6, 2]
  expect sampled(texture, 25, Line { x: one, y: 0, step_x: one, step_y: one }, 4) == [0, 1, 5, 6]
}

test "stepping by additions gives the texels that multiplying does" (seed: u32) {
  var rng = random.new(seed)
  (bits, spacing) = (rng.below(9), u32(rng.choice([1, 0x9e37_79b1]) else 1))
  texture = numbered(bits, spacing)
  for _ in 0..20 {
    span_bits = rng.between(24, 48)
    reach = 1 << rng.below(span_bits + 2)
    line = Line {
      x: rng.between(-(1 << 50), 1 << 50),
      y: rng.between(-(1 << 50), 1 << 50),
      step_x: rng.between(-reach, reach),
      step_y: rng.between(-reach, reach),
    }

    count = rng.between(1, 70)
    expected = plain_sampled(1 << bits, 1 << (span_bits - bits), line, count)
    expect sampled(texture, span_bits, line, count, rng.below(20))
      == expected.map(n => n *% spacing)
  }
}

test "a pixel that's on a texel's edge, or one unit short of it, gets the right texel" {
  (texture, pixel) = (numbered(8), each(5, 16, 37, 16_383))
  for span_bits in 24..=48 {
    texel_width = 1 << (span_bits - 8)
    for step in [1, -1, texel_width - 1, texel_width / 3] {
      edge = 9 * texel_width - pixel * step
      line = Line { x: edge, y: edge - 1, step_x: step, step_y: step }
      expect sampled(texture, span_bits, line, pixel + 1)[pixel] == 8 * 256 + 9
    }
  }
}

test "the largest texture can cover the whole map" {
  line = Line { x: (1 << 48) - 1, y: 0, step_x: -987_654_321_012, step_y: 1_234_567_890_123 }
  expect sampled(numbered(12), 48, line, 203) == plain_sampled(4096, 1 << 36, line, 203)
}
