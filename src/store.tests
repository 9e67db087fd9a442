import random
import ./camera { Line }
import ./color { Haze }

fn picture(bits: SizeBits, edit rng: random.Rng) -> List<u32> {
  colors = rng.choice([1 << 24, 1 << 32]) else 1
  List.filled_by(1 << (2 * bits), _ => u32(rng.below(colors)))
}

// Reads a texture back, row by row.
pub fn pixels_of(store: Store, stored: Stored) -> List<u32> {
  (size, step) = (1 << store.bits, 1 << (24 - store.bits))
  var pixels = List.filled(size * size, u32(0))
  for y in 0..size {
    line = Line { x: 0, y: y * step, step_x: step, step_y: 0 }
    store.texture(stored)
      .sample(24, line, Haze { color: 0, share: 0 }, size, edit pixels.chunk(y, size))
  }

  pixels
}

test "each texture keeps its own pixels, as others come and go across several slabs" (seed: u32) {
  var rng = random.new(seed)
  var store = Store(rng.below(4)), held = List<(Stored, List<u32>)>()
  for _ in 0..rng.below(500) {
    if held.size > 0 and rng.chance(0.25) {
      store.remove(held.swap_remove(rng.below(held.size)).0)
    } else {
      pixels = picture(store.bits, edit rng)
      held.push((store.add(pixels), pixels))
    }
  }

  var other = Store(store.bits)
  for (stored, pixels) in reverse held {
    expect pixels_of(store, stored) == pixels
    copied = other.add_copy(store, stored)
    expect pixels_of(other, copied) == pixels
  }
}

test "a texel takes 3 bytes unless the alpha varies, in any shelf" {
  var store = Store(6), pixels = List.filled(64 * 64, u32(0xff12_3456))
  opaque = store.add(pixels)
  expect store.texture(opaque).bytes.size == 3 * 64 * 64 + 1

  pixels[each(0, 77, 64 * 64 - 1)] = 0xfe12_3456
  varied = store.add(pixels)
  expect store.texture(varied).bytes.size == 4 * 64 * 64
  expect pixels_of(store, varied) == pixels
}

test "a removed texture's place is used again" {
  var store = Store(0)
  for _ in 0..100 { store.remove(store.add([1])) }
  expect store.pools[0].made == 1
}
