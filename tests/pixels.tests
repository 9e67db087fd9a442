// Helpers that read a frame's pixels, and compare colors.

import ../tiltmap { Frame }

pub fn pixel_at(frame: Frame, column: Int, row: Int) -> u32 {
  frame.pixels[row * frame.width + column]
}

pub fn expect_color(frame: Frame, color: u32, pixels: [(Int, Int)]) {
  for (x, y) in pixels { expect (x, y, pixel_at(frame, x, y)) == (x, y, color) }
}

// The most that two colors differ by in any channel.
pub fn gap(a: u32, b: u32) -> Int {
  var most = 0
  for k in 0..4 {
    most = max(most, (Int(a.le_bytes()[k]) - Int(b.le_bytes()[k])).abs())
  }

  most
}

// The largest gap between a pixel and the same one in another picture.
pub fn largest_jump(before: [u32], after: [u32]) -> Int {
  var most = 0
  for i, pixel in after {
    if pixel != before[i] { most = max(most, gap(pixel, before[i])) }
  }

  most
}

pub fn is_opaque(color: u32) -> Bool { color >> 24 == 0xff }
