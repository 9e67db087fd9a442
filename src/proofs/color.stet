// Why mixing several channels with one multiplication gives what mixing each by itself does.

part of color

proof fn two_channels_at_once(base: u32, other: u32, share: Share) {
  spec low = weighted(base % 256, other % 256, share)
  spec high = weighted((base >> 16) % 256, (other >> 16) % 256, share)
  claim (base & 0x00ff_00ff) *% u32(whole - share) +% (other & 0x00ff_00ff) *% share
    == low + high * 0x1_0000

  prove base & 0x00ff_00ff == base % 256 + (base >> 16) % 256 * 0x1_0000 by bits
  prove other & 0x00ff_00ff == other % 256 + (other >> 16) % 256 * 0x1_0000 by bits
}

proof fn high_bytes_interleave(low: u32, high: u32) {
  claim ((low >> 8) & 0x00ff_00ff) | (high & 0xff00_ff00)
    == low % 0x1_0000 / 256
      + high % 0x1_0000 / 256 * 0x100
      + low / 0x1_0000 / 256 * 0x1_0000
      + high / 0x1_0000 / 256 * 0x100_0000 by bits
}

proof fn half_mixes_two_channels(base: u16, other: u16, share: u16) {
  require share <= whole

  spec low = weighted(base % 256, other % 256, share)
  spec high = weighted(base >> 8, other >> 8, share)
  claim mix_half(base, other, share) == low / 256 + high / 256 * 0x100

  spec kept = u16(whole) -% share
  prove (base & 255) *% kept +% (other & 255) *% share == low
  prove (base >> 8) *% kept +% (other >> 8) *% share == high
  high_bytes_join(u16(low), u16(high))
}

proof fn high_bytes_join(low: u16, high: u16) {
  claim (low >> 8) | (high & 0xff00) == low / 256 + high / 256 * 0x100
}

proof fn halves_mix_apart(base: u32, other: u32, share: u32) {
  require share <= whole

  spec low = mix_half(u16.wrap(base), u16.wrap(other), u16(share))
  spec high = mix_half(u16(base >> 16), u16(other >> 16), u16(share))
  claim u32(low) | u32(high) << 16 == mixed(base, other, share)

  half_mixes_two_channels(u16.wrap(base), u16.wrap(other), u16(share))
  half_mixes_two_channels(u16(base >> 16), u16(other >> 16), u16(share))
  channels_of_halves(base)
  channels_of_halves(other)
  prove u32(low) | u32(high) << 16 == low + high * 0x1_0000
}

proof fn channels_of_halves(color: u32) {
  claim u16.wrap(color) % 256 == color % 256 and u16.wrap(color) >> 8 == (color >> 8) % 256
  claim (color >> 16) >> 8 == color >> 24
}
