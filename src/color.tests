test mix {
  0xff10_2030, 0xff50_a0f0, 0   => 0xff10_2030
  0xff10_2030, 0xff50_a0f0, 128 => 0xff30_6090
  0xff10_2030, 0xff50_a0f0, 256 => 0xff50_a0f0
  0xffff_ffff, 0xffff_ffff, 77  => 0xffff_ffff
}

test "each channel is hazy by itself" (bases: [u32; lanes], other: u32, amount: Share) {
  hazy = Haze { color: other, share: amount }.over(bases)
  for i, base in bases {
    expect mix(base, other, amount) == hazy[i]
    for channel in 0..4 {
      (from, to) = (Int(base.le_bytes()[channel]), Int(other.le_bytes()[channel]))
      expect Int(hazy[i].le_bytes()[channel]) == (from * (256 - amount) + to * amount) / 256
    }
  }
}
