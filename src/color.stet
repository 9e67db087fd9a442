// Mixing 0xAARRGGBB colors. All four channels are treated alike.

// How much of another color is mixed in, in 256ths.
pub type Share = u32 where it <= 256

pub const whole: Share = 256

// A fraction outside 0 to 1 counts as the nearer end.
pub fn share(fraction: F64) -> Share { u32((fraction * 256.0 + 0.5).to_int_clamped(0, 256)) }

// Works on two channels at a time, each in 16 bits, which 255 * 256 can't overflow.
pub inline fn mix(base: u32, other: u32, share: Share) -> u32 {
  channels: u32 = 0x00ff_00ff
  kept = whole - share
  low = (base & channels) *% kept +% (other & channels) *% share
  high = ((base >> 8) & channels) *% kept +% ((other >> 8) & channels) *% share
  ((low >> 8) & channels) | (high & ~channels)
}

// How many pixels are worked on side by side.
pub const lanes = 16

// Does `mix` in each lane. Multiplying 16-bit lanes is twice as quick as multiplying 32-bit ones.
pub inline fn mix_lanes(
  bases: [u32; lanes],
  others: [u32; lanes],
  shares: [u32; lanes],
) -> [u32; lanes] {
  var twice = [u32(0); lanes], mixed = [u32(0); lanes]
  for k in 0..lanes { twice[k] = shares[k] | (shares[k] <<% 16) }
  (base, other, share) = (halves(bases), halves(others), halves(twice))
  var pairs = [u16(0); 2 * lanes]
  for k in 0..2 * lanes {
    kept = u16(whole) -% share[k]
    low = (base[k] & 255) *% kept +% (other[k] & 255) *% share[k]
    high = (base[k] >> 8) *% kept +% (other[k] >> 8) *% share[k]
    pairs[k] = (low >> 8) | (high & 0xff00)
  }

  for k in 0..lanes { mixed[k] = u32(pairs[2 * k]) | u32(pairs[2 * k + 1]) << 16 }
  mixed
}

// One color that's mixed into a whole row.
pub data Haze { color: u32, share: Share }

pub inline fn Haze.over(self, pixels: [u32; lanes]) -> [u32; lanes] {
  mix_lanes(pixels, [@color; lanes], [u32(@share); lanes])
}

inline fn halves(words: [u32; lanes]) -> [u16; 2 * lanes] {
  var parts = [u16(0); 2 * lanes]
  for k in 0..lanes {
    parts[2 * k] = u16.wrap(words[k])
    parts[2 * k + 1] = u16(words[k] >> 16)
  }

  parts
}
