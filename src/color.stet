// Mixing 0xAARRGGBB colors. All four channels are treated alike.

// How much of another color is mixed in, in 256ths.
pub type Share = u32 where it <= 256

pub const whole: Share = 256

// A fraction outside 0 to 1 counts as the nearer end.
pub fn share(fraction: F64) -> Share { u32((fraction * 256.0 + 0.5).to_int_clamped(0, 256)) }

// Works on two channels at a time, each in 16 bits, which 255 * 256 can't overflow.
pub inline fn mix(base: u32, other: u32, share: Share) -> u32 {
  channels: u32 = 0x00ff_00ff
  kept = whole - share
  low = (base & channels) *% kept +% (other & channels) *% share
  high = ((base >> 8) & channels) *% kept +% ((other >> 8) & channels) *% share
  ((low >> 8) & channels) | (high & ~channels)
}

pub simd fn mix_into(edit pixels: [u32], other: u32, share: Share) {
  for edit pixel in pixels { pixel = mix(pixel, other, share) }
}
