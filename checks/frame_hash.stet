// The hash that test/largest.sh and slow/drive.sh have recorded answers for.

import tiltmap { Frame }

pub fn hash_of(frame: Frame, so_far: u64) -> u64 {
  var hash = so_far
  for pixel in frame.pixels { hash = (hash ^ pixel) *% 0x100_0000_01b3 }

  // Only a moved pin adds its flag, so hashes that were recorded before there was one still hold.
  pins = "{frame.pins}".replace(", is_moved: false", "")
  for byte in "{frame.fetch} {frame.drawn} {pins}".bytes { hash = (hash ^ byte) *% 0x100_0000_01b3 }

  hash
}
