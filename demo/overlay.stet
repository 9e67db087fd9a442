// README.md's helpers for see-through frames, which the tests run from here.

// Converts a pixel of a PNG, by scaling its red, green and blue by its alpha.
pub fn premultiplied(pixel: u32) -> u32 {
  var converted = pixel & 0xff00_0000
  for shift in [0, 8, 16] {
    converted |= ((((pixel >> shift) & 255) * (pixel >> 24) + 127) / 255) << shift
  }

  converted
}

// Lays a frame's pixel over a picture's, which is opaque or else premultiplied too.
pub fn laid_over(pixel: u32, under: u32) -> u32 {
  var sum = pixel
  for shift in [0, 8, 16, 24] {
    sum += ((((under >> shift) & 255) * (255 - (pixel >> 24)) + 127) / 255) << shift
  }

  sum
}
