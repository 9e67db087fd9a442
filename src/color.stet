// Mixing 0xAARRGGBB colors. All four channels are treated alike.

// How much of another color is mixed in, in 256ths.
pub type Share = u32 where it <= 256

pub const whole: Share = 256

const channels: u32 = 0x00ff_00ff

// A fraction outside 0 to 1 counts as the nearer end.
pub fn share(fraction: F64) -> Share { u32((fraction * 256.0 + 0.5).to_int_clamped(0, 256)) }

// Works on two channels at a time, each in 16 bits, which 255 * 256 can't overflow.
pub inline fn mix(base: u32, other: u32, share: Share) -> u32 {
  kept = whole - share
  low = (base & channels) *% kept +% (other & channels) *% share
  high = ((base >> 8) & channels) *% kept +% ((other >> 8) & channels) *% share
  ((low >> 8) & channels) | (high & ~channels)
}

// How many pixels are worked on side by side.
pub const lanes = 16

// One color that's mixed into many others, with its part of each sum worked out once.
pub type Haze { pub readonly share: Share, low: u32, high: u32 }

pub inline fn Haze.new(color: u32, share: Share) -> Haze {
  Haze { share, low: (color & channels) *% share, high: ((color >> 8) & channels) *% share }
}

// Gives what `mix` does. Multiplying 16-bit lanes is twice as quick as multiplying 32-bit ones.
pub inline fn Haze.over(self, pixels: [u32; lanes]) -> [u32; lanes] {
  kept = u16(whole - @share)
  (low, high) = (halves([@low; lanes]), halves([@high; lanes]))
  var pairs = halves(pixels), mixed = [u32(0); lanes]
  for k in 0..2 * lanes {
    pairs[k] =
      (((pairs[k] & 255) *% kept +% low[k]) >> 8) | (((pairs[k] >> 8) *% kept +% high[k]) & 0xff00)
  }

  for k in 0..lanes { mixed[k] = u32(pairs[2 * k]) | u32(pairs[2 * k + 1]) << 16 }
  mixed
}

inline fn halves(words: [u32; lanes]) -> [u16; 2 * lanes] {
  var parts = [u16(0); 2 * lanes]
  for k in 0..lanes {
    parts[2 * k] = u16.wrap(words[k])
    parts[2 * k + 1] = u16(words[k] >> 16)
  }

  parts
}
