import random

// Each texel's color is its position in the picture that was given.
fn numbered(bits: SizeBits) -> Texture {
  Texture(bits, List.filled_by(1 << (2 * bits), i => u32(i)))
}

fn sampled(texture: Texture, fraction: FractionBits, line: Line, count: Size) -> List<u32> {
  var out = List.filled(count, u32(0xdead))
  texture.sample(fraction, line, edit out)
  out
}

// Works out each pixel by itself, with multiplication and division.
fn plain_sampled(size: Int, texel_width: Int, line: Line, count: Size) -> List<u32> {
  List.filled_by(count, i => {
    x = (line.x + i * line.step_x).floor_div(texel_width).floor_mod(size)
    y = (line.y + i * line.step_y).floor_div(texel_width).floor_mod(size)
    u32(y * size + x)
  })
}

test "a line reads a row, a column or a diagonal" {
  texture = numbered(2)
  expect sampled(texture, 0, Line { x: 0, y: 1, step_x: 1, step_y: 0 }, 4) == [4, 5, 6, 7]
  expect sampled(texture, 0, Line { x: 2, y: 3, step_x: 0, step_y: -1 }, 4) == [14, 10, 6, 2]
  expect sampled(texture, 1, Line { x: 1, y: 0, step_x: 1, step_y: 1 }, 4) == [0, 1, 5, 6]
}

test "stepping by additions gives the texels that multiplying does" (seed: u32) {
  var rng = random.new(seed)
  bits = rng.below(7)
  texture = numbered(bits)
  for _ in 0..20 {
    fraction = rng.below(49 - bits)
    reach = 1 << rng.below(fraction + bits + 2)
    line = Line {
      x: rng.between(-(1 << 50), 1 << 50),
      y: rng.between(-(1 << 50), 1 << 50),
      step_x: rng.between(-reach, reach),
      step_y: rng.between(-reach, reach),
    }

    count = rng.below(40)
    expected = plain_sampled(1 << bits, 1 << fraction, line, count)
    expect sampled(texture, fraction, line, count) == expected
  }
}

test "the largest texture can cover the whole map" {
  line = Line { x: (1 << 48) - 1, y: 0, step_x: -987_654_321_012, step_y: 1_234_567_890_123 }
  expect sampled(numbered(12), 36, line, 203) == plain_sampled(4096, 1 << 36, line, 203)
}
