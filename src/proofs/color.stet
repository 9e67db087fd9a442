// Why mixing several channels with one multiplication gives what mixing each by itself does, why
// a faded share goes the right part of the way, and why a mix stays premultiplied.

part of color

proof fn two_channels_at_once(base: u32, other: u32, share: Share) {
  spec low = weighted(base % 256, other % 256, share)
  spec high = weighted((base >> 16) % 256, (other >> 16) % 256, share)
  claim (base & 0x00ff_00ff) *% u32(whole - share) +% (other & 0x00ff_00ff) *% share
    == low + high * 0x1_0000

  prove base & 0x00ff_00ff == base % 256 + (base >> 16) % 256 * 0x1_0000 by bits
  prove other & 0x00ff_00ff == other % 256 + (other >> 16) % 256 * 0x1_0000 by bits
}

proof fn high_bytes_interleave(low: u32, high: u32) {
  claim ((low >> 8) & 0x00ff_00ff) | (high & 0xff00_ff00)
    == low % 0x1_0000 / 256
      + high % 0x1_0000 / 256 * 0x100
      + low / 0x1_0000 / 256 * 0x1_0000
      + high / 0x1_0000 / 256 * 0x100_0000 by bits
}

proof fn half_mixes_two_channels(base: u16, other: u16, share: u16) {
  require share <= whole

  spec low = weighted(base % 256, other % 256, share)
  spec high = weighted(base >> 8, other >> 8, share)
  claim mix_half(base, other, share) == low / 256 + high / 256 * 0x100

  spec kept = u16(whole) -% share
  prove (base & 255) *% kept +% (other & 255) *% share == low
  prove (base >> 8) *% kept +% (other >> 8) *% share == high
  high_bytes_join(u16(low), u16(high))
}

proof fn high_bytes_join(low: u16, high: u16) {
  claim (low >> 8) | (high & 0xff00) == low / 256 + high / 256 * 0x100
}

proof fn halves_mix_apart(base: u32, other: u32, share: u32) {
  require share <= whole

  spec low = mix_half(u16.wrap(base), u16.wrap(other), u16(share))
  spec high = mix_half(u16(base >> 16), u16(other >> 16), u16(share))
  claim u32(low) | u32(high) << 16 == mixed(base, other, share)

  half_mixes_two_channels(u16.wrap(base), u16.wrap(other), u16(share))
  half_mixes_two_channels(u16(base >> 16), u16(other >> 16), u16(share))
  channels_of_halves(base)
  channels_of_halves(other)
  prove u32(low) | u32(high) << 16 == low + high * 0x1_0000
}

proof fn channels_of_halves(color: u32) {
  claim u16.wrap(color) % 256 == color % 256 and u16.wrap(color) >> 8 == (color >> 8) % 256
  claim (color >> 16) >> 8 == color >> 24
}

pub proof fn faded_share_goes_part_way(base: u32, other: u32, share: Share, alpha: Alpha, k: Int) {
  require 0 <= k < 4

  claim {
    gone = channel(mixed(base, other, faded(share, alpha)), k) - channel(base, k)
    whole_way = channel(mixed(base, other, share), k) - channel(base, k)
    (255 * gone - alpha * whole_way).abs() <= 2 * 255
  }

  channels_mix_apart(base, other, share, k)
  channels_mix_apart(base, other, faded(share, alpha), k)
  roundings_add_up(channel(other, k) - channel(base, k), share, faded(share, alpha), alpha)
}

proof fn channels_mix_apart(base: u32, other: u32, share: Share, k: Int) {
  require 0 <= k < 4

  claim channel(mixed(base, other, share), k) - channel(base, k)
    == ((channel(other, k) - channel(base, k)) * share).floor_div(256)

  cases k
}

proof fn roundings_add_up(gap: Int, share: Int, part: Int, alpha: Int) {
  require gap.abs() <= 255, 0 <= alpha <= 255, (255 * part - share * alpha).abs() <= 127

  claim (255 * (gap * part).floor_div(256) - alpha * (gap * share).floor_div(256)).abs() <= 2 * 255

  // Rounding the share costs up to half a step of the channel.
  prove (gap * (255 * part - share * alpha)).abs() <= 255 * 127

  // Both mixes round down by less than a step, so between them they cost at most one more.
  prove 0 <= alpha * (gap * share - 256 * (gap * share).floor_div(256)) <= 255 * 255
}

pub proof fn mix_stays_premultiplied(base: u32, other: u32, share: Share) {
  require is_premultiplied(base), is_premultiplied(other)
  claim is_premultiplied(mixed(base, other, share))

  prove every k in 0..3 {
    channel(mixed(base, other, share), k) <= channel(mixed(base, other, share), 3)
  } by {
    channels_mix_apart(base, other, share, k)
    channels_mix_apart(base, other, share, 3)
    mixing_keeps_order(
      channel(base, k),
      channel(other, k),
      channel(base, 3),
      channel(other, 3),
      share,
    )
  }
}

proof fn mixing_keeps_order(low: Int, to_low: Int, high: Int, to_high: Int, share: Share) {
  require low <= high, to_low <= to_high
  claim 256 * low + (to_low - low) * share <= 256 * high + (to_high - high) * share
}
