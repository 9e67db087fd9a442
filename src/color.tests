test mix {
  0xff10_2030, 0xff50_a0f0, 0   => 0xff10_2030
  0xff10_2030, 0xff50_a0f0, 128 => 0xff30_6090
  0xff10_2030, 0xff50_a0f0, 256 => 0xff50_a0f0
  0xffff_ffff, 0xffff_ffff, 77  => 0xffff_ffff
}

test "each channel is mixed by itself" (bases: List<u32>, other: u32, amount: Share) {
  var mixed = copy bases
  mix_into(edit mixed, other, amount)
  for i, base in bases {
    for channel in 0..4 {
      (from, to) = (Int(base.le_bytes()[channel]), Int(other.le_bytes()[channel]))
      expect Int(mixed[i].le_bytes()[channel]) == (from * (256 - amount) + to * amount) / 256
    }
  }
}
