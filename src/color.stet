// Mixing 0xAARRGGBB colors. All four channels are treated alike.

part proofs/color

// How much of another color is mixed in, in 256ths.
pub type Share = u32 where it <= 256

pub const whole: Share = 256

// A fraction outside 0 to 1 counts as the nearer end.
pub fn share(fraction: F64) -> Share { u32((fraction * 256.0 + 0.5).to_int_clamped(0, 256)) }

// How solid a color is, in 255ths.
pub type Alpha = u32 where it <= 255

pub inline fn alpha(color: u32) -> Alpha { color >> 24 }

pub inline fn solid(color: u32) -> u32 { color | 0xff00_0000 }

// Takes `alpha` 255ths of a share, to the nearest. Multiplying by 257 / 65,536 saves a division.
pub inline fn faded(share: Share, alpha: Alpha) -> Share {
  claim -127 <= 255 * result - share * alpha <= 127

  ((share * alpha + 128) * 257) >> 16
}

// Blue is channel 0, and alpha is channel 3.
pub spec fn channel(color: u32, k: Int) -> Int {
  require 0 <= k < 4

  (color >> (8 * k)) % 256
}

// Whether none of its red, green and blue is above its alpha.
pub spec fn is_premultiplied(color: u32) -> Bool {
  every k in 0..3 { channel(color, k) <= channel(color, 3) }
}

// What mixing means: each channel is a weighted mean of the two colors', rounded down.
pub spec fn mixed(base: u32, other: u32, share: Share) -> u32 {
  opaque

  claim if share == 0 { result == base }

  u32(
    weighted(base % 256, other % 256, share) / 256
      + weighted((base >> 8) % 256, (other >> 8) % 256, share) / 256 * 0x100
      + weighted((base >> 16) % 256, (other >> 16) % 256, share) / 256 * 0x1_0000
      + weighted(base >> 24, other >> 24, share) / 256 * 0x100_0000
  )
}

spec fn weighted(base: Int, other: Int, share: Int) -> Int {
  require 0 <= base < 256, 0 <= other < 256, 0 <= share <= 256
  claim 0 <= result <= 255 * 256

  base * (256 - share) + other * share
}

// Works on two channels at a time, each in 16 bits, which 255 * 256 can't overflow.
pub inline fn mix(base: u32, other: u32, share: Share) -> u32 {
  claim result == mixed(base, other, share)

  channels: u32 = 0x00ff_00ff
  kept = whole - share
  low = (base & channels) *% kept +% (other & channels) *% share
  high = ((base >> 8) & channels) *% kept +% ((other >> 8) & channels) *% share
  proof two_channels_at_once(base, other, share)
  proof two_channels_at_once(base >> 8, other >> 8, share)
  proof high_bytes_interleave(low, high)
  ((low >> 8) & channels) | (high & ~channels)
}

// How many pixels are worked on side by side.
pub const lanes = 16

// Does `mix` in each lane. Multiplying 16-bit lanes is twice as quick as multiplying 32-bit ones.
pub inline fn mix_lanes(
  bases: [u32; lanes],
  others: [u32; lanes],
  shares: [u32; lanes],
) -> [u32; lanes] {
  proved require every k in 0..lanes { shares[k] <= whole }
  claim every k in 0..lanes { result[k] == mixed(bases[k], others[k], shares[k]) }

  var twice = [u32(0); lanes], words = [u32(0); lanes]
  for k in 0..lanes { twice[k] = shares[k] | (shares[k] <<% 16) }
  (base, other, share) = (halves(bases), halves(others), halves(twice))
  prove every k in 0..lanes { share[2 * k] == shares[k] and share[2 * k + 1] == shares[k] }

  var pairs = [u16(0); 2 * lanes]
  for k in 0..2 * lanes { pairs[k] = mix_half(base[k], other[k], share[k]) }

  for k in 0..lanes { words[k] = u32(pairs[2 * k]) | u32(pairs[2 * k + 1]) << 16 }
  prove every k in 0..lanes { words[k] == mixed(bases[k], others[k], shares[k]) } by {
    halves_mix_apart(bases[k], others[k], shares[k])
  }

  words
}

inline fn mix_half(base: u16, other: u16, share: u16) -> u16 {
  kept = u16(whole) -% share
  low = (base & 255) *% kept +% (other & 255) *% share
  high = (base >> 8) *% kept +% (other >> 8) *% share
  (low >> 8) | (high & 0xff00)
}

// One color that's mixed into a whole row.
pub data Haze { color: u32, share: Share }

pub inline fn Haze.over(self, pixels: [u32; lanes]) -> [u32; lanes] {
  claim every k in 0..lanes { result[k] == mixed(pixels[k], @color, @share) }

  mix_lanes(pixels, [@color; lanes], [u32(@share); lanes])
}

inline fn halves(words: [u32; lanes]) -> [u16; 2 * lanes] {
  claim every k in 0..lanes {
    result[2 * k] == u16.wrap(words[k]) and result[2 * k + 1] == words[k] >> 16
  }

  var parts = [u16(0); 2 * lanes]
  for k in 0..lanes {
    parts[2 * k] = u16.wrap(words[k])
    parts[2 * k + 1] = u16(words[k] >> 16)
  }

  parts
}
