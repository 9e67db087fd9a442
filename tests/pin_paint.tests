// How a pin's pixels blend with what's under them, and change as it moves.

import math { tau }
import random
import ../tiltmap { Camera, Frame, Pin, Position, Style, Tiles }
import ./fixtures { black, blank, drawn, green, no_tiles, pin, pixel_width, red, sticky, tilted }
import ./model { any_camera, on_ground }
import ./pixels { gap, is_opaque, largest_jump, pixel_at }
import ./scenes { any_style, pins_in_view }

test "the ground shows through a half-clear pin's body and its dot" {
  frame = drawn([pin(0, 0, 0x80ff_0000)])
  expect gap(pixel_at(frame, 100, 125), 0xff80_007f) <= 2
  expect gap(pixel_at(frame, 100, 109), 0xff80_80ff) <= 2
  expect frame.pixels.all(is_opaque)
}

test "a clear pin changes no pixel, and is still listed" {
  frame = drawn([pin(0, 0, 0x00ff_0000)])
  expect frame.pixels.all(pixel => pixel == blank)
  expect frame.pins.map(shown => (shown.x, shown.y)) == [(100.5, 150.0)]
}

test "a solid pin has just its own color, and a white dot" {
  frame = drawn([pin(0, 0)])
  expect pixel_at(frame, 100, 125) == red
  expect pixel_at(frame, 100, 109) == 0xffff_ffff
}

test "a farther pin shows through a half-clear one" {
  (near, far) = (pin(0, 0, 0x80ff_0000), pin(0, 0.932, green))
  frame = drawn(each([near, far], [far, near]), tilted(60.0))
  expect gap(pixel_at(frame, 100, 125), 0xff80_7f00) <= 2
  expect frame.pixels.all(is_opaque)
}

test "any pin fades by its alpha, over ground, sky and farther pins" (seed: u32, alpha: u8) {
  var rng = random.new(seed)
  (camera, tiles) = (any_camera(edit rng, 6.0 + rng.float() * 18.0), Tiles(1, [0]))
  var style = any_style(edit rng)
  if rng.chance(0.5) {
    style.sky |= 0xff00_0000
    style.haze |= 0xff00_0000
    style.blank |= 0xff00_0000
  }

  var under = Frame(rng.between(1, 40), rng.between(1, 30))
  others = pins_in_view(camera, under, 4, edit rng)
  under.draw(tiles, camera, others, style)
  farther = under.pins.filter(shown => shown.depth > 1.0).map(shown => others[shown.index])
  under.draw(tiles, camera, farther, style)

  (position, rgb) = (camera.position, u32(rng.below(1 << 24)))
  var solid = Frame(under.width, under.height), faded = Frame(under.width, under.height)
  solid.draw(tiles, camera, farther + [Pin { position, color: 0xff00_0000 | rgb }], style)
  faded.draw(tiles, camera, farther + [Pin { position, color: (u32(alpha) << 24) | rgb }], style)
  expect faded.pins == solid.pins
  if alpha == 0 { expect faded.pixels == under.pixels }
  for i, pixel in faded.pixels {
    if is_opaque(under.pixels[i]) { expect is_opaque(pixel) }
    for k, found in pixel.le_bytes() {
      (from, to) = (F64(under.pixels[i].le_bytes()[k]), F64(solid.pixels[i].le_bytes()[k]))
      expect (F64(found) - (from + (to - from) * F64(alpha) / 255.0)).abs() <= 2.0
    }
  }
}

test "the pixel under a pin's tip doesn't pop on at a new row, or at the screen's top" {
  (from, to) = each((0.75, 0.750005), (0.0, 0.000005))
  frames = [from, to].map(car_row => drawn([pin(0, 0)], Camera { ..tilted(0.0), car_row }))
  expect largest_jump(frames[0].pixels, frames[1].pixels) <= 2
  for frame in frames {
    expect frame.pins.size == 1 or frame.pixels.all(pixel => pixel == blank)
  }
}

// A point on one of a pin's edges, in pin heights to the right of its tip and below it.
fn any_edge_point(edit rng: random.Rng) -> (F64, F64) {
  (side, way) = (if rng.chance(0.5) { -1.0 } else { 1.0 }, rng.float())
  (sin, cos) = ((way * tau).sin(), (way * tau).cos())
  match rng.below(8) {
    0 | 1 => (0.0, 0.0)                           // The tip.
    2 => (0.0, -1.0)                              // The top.
    3 => (side * 0.36, -0.64)                     // The widest part.
    4 => (side * way * 0.297_647, way * -0.4375)  // The cone.
    5 => (sin * 0.36, cos * 0.36 - 0.64)          // The head.
    6 => (sin * 0.315, cos * 0.315 - 0.64)        // The inside of the rim.
    else => (sin * 0.13, cos * 0.13 - 0.64)       // The dot.
  }
}

// Moves a pin through its own place in any direction, a thousandth of a pixel at a time, with this
// many `steps` on each side. The camera looks straight down on plain ground.
fn expect_glide(
  halfway: Pin,
  steps: Int,
  car_row: F64,
  style: Style,
  edit frame: Frame,
  edit rng: random.Rng,
) {
  (tiles, camera) = (no_tiles(), Camera { ..tilted(0.0), car_row })
  (place, direction) = (on_ground(halfway.position), rng.float() * tau)
  var before = List<u32>()
  for step in -steps..=steps {
    moved = F64(step) / 1000.0 * pixel_width
    position = Position.on_map(place.x + moved * direction.cos(), place.y + moved * direction.sin())
    frame.draw(tiles, camera, [Pin { ..halfway, position }], style)
    expect frame.pins.size == 1 or frame.pixels.all(pixel => pixel == style.blank)
    if not before.is_empty() { expect largest_jump(before, frame.pixels) <= 2 }
    before = frame.pixels
  }
}

test "no pixel jumps as any pin glides in any direction" (seed: u32) {
  set_time_limit(120s)
  var rng = random.new(seed)
  height = min((rng.float() * 15.0).exp2().floor(), 16_384.0)

  // Solid black on black has the sharpest edges, since the rim is white.
  (color, ground) = if rng.chance(0.5) {
    (black, black)
  } else {
    (u32(rng.below(1 << 32)), u32(rng.below(1 << 32)))
  }

  // The screen is tiny, so that the pin often crosses its edges.
  var frame = Frame(rng.between(1, 4), rng.between(1, 4))
  style = Style { blank: ground, pin_height: height.to_int() else panic("not a height") }

  // Halfway along, this point of the pin is somewhere on the screen.
  (right, down) = any_edge_point(edit rng)
  x = (rng.float() - 0.5) * F64(frame.width) - right * height
  y = (rng.float() - 0.5) * F64(frame.height) - down * height
  expect_glide(pin(x, -y, color), 1000, 0.5, style, edit frame, edit rng)
}

test "no pixel jumps as a sticky pin reaches an edge, and slides along it" (seed: u32) {
  var rng = random.new(seed), frame = Frame(rng.between(1, 12), rng.between(1, 12))
  style = Style { blank: black, pin_height: rng.between(1, 12) }

  // Halfway along, the pin just touches two of the screen's edges.
  x = each(-1.0, 1.0) * (F64(frame.width) / 2.0 - 0.36 * F64(style.pin_height))
  y = F64(each(style.pin_height, frame.height))
  expect_glide(sticky(x, -y, black), 20, 0.0, style, edit frame, edit rng)
}
