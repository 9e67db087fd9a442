// How a pin's pixels blend with what's under them, and change as it moves.

import math { tau }
import random
import ../tiltmap { Camera, Frame, Pin, Position, Style, Tiles }
import ./model { any_camera }
import ./pixels { gap, is_opaque, largest_jump, pixel_at }
import ./scenes { any_style, pins_in_view }

const ground: u32 = 0xff00_00ff

// The car is at (100.5, 150).
fn overhead() -> Camera {
  Camera { position: Position(0.0, 0.0), heading: 0.0, tilt: 0.0 }
}

fn at_car(color: u32) -> Pin { Pin { position: overhead().position, color } }

fn drawn(pins: [Pin], camera: Camera = overhead()) -> Frame {
  tiltmap.render(Tiles(256, [0]), camera, 201, 200, pins, Style { blank: ground })
}

test "the ground shows through a half-clear pin's body and its dot" {
  frame = drawn([at_car(0x80ff_0000)])
  expect gap(pixel_at(frame, 100, 125), 0xff80_007f) <= 2
  expect gap(pixel_at(frame, 100, 109), 0xff80_80ff) <= 2
  expect frame.pixels.all(is_opaque)
}

test "a clear pin changes no pixel, and is still listed" {
  frame = drawn([at_car(0x00ff_0000)])
  expect frame.pixels.all(pixel => pixel == ground)
  expect frame.pins.map(shown => (shown.x, shown.y)) == [(100.5, 150.0)]
}

test "a solid pin has just its own color, and a white dot" {
  frame = drawn([at_car(0xffff_0000)])
  expect pixel_at(frame, 100, 125) == 0xffff_0000
  expect pixel_at(frame, 100, 109) == 0xffff_ffff
}

test "a farther pin shows through a half-clear one" {
  (near, far) = (at_car(0x80ff_0000), Pin { position: Position(0.00001, 0.0), color: 0xff00_ff00 })
  frame = drawn(each([near, far], [far, near]), Camera { ..overhead(), tilt: 60.0 })
  expect gap(pixel_at(frame, 100, 125), 0xff80_7f00) <= 2
  expect frame.pixels.all(is_opaque)
}

test "any pin fades by its alpha, over ground, sky and farther pins" (seed: u32, alpha: u8) {
  var rng = random.new(seed)
  (camera, tiles) = (any_camera(edit rng, 6.0 + rng.float() * 18.0), Tiles(1, [0]))
  var style = any_style(edit rng)
  if rng.chance(0.5) {
    style.sky |= 0xff00_0000
    style.haze |= 0xff00_0000
    style.blank |= 0xff00_0000
  }

  var under = Frame(rng.between(1, 40), rng.between(1, 30))
  others = pins_in_view(camera, under, 4, edit rng)
  under.draw(tiles, camera, others, style)
  farther = under.pins.filter(shown => shown.depth > 1.0).map(shown => others[shown.index])
  under.draw(tiles, camera, farther, style)

  (position, rgb) = (camera.position, u32(rng.below(1 << 24)))
  var solid = Frame(under.width, under.height), faded = Frame(under.width, under.height)
  solid.draw(tiles, camera, farther + [Pin { position, color: 0xff00_0000 | rgb }], style)
  faded.draw(tiles, camera, farther + [Pin { position, color: (u32(alpha) << 24) | rgb }], style)
  expect faded.pins == solid.pins
  if alpha == 0 { expect faded.pixels == under.pixels }
  for i, pixel in faded.pixels {
    if is_opaque(under.pixels[i]) { expect is_opaque(pixel) }
    for k, found in pixel.le_bytes() {
      (from, to) = (F64(under.pixels[i].le_bytes()[k]), F64(solid.pixels[i].le_bytes()[k]))
      expect (F64(found) - (from + (to - from) * F64(alpha) / 255.0)).abs() <= 2.0
    }
  }
}

test "the pixel under a pin's tip doesn't pop on at a new row, or at the screen's top" {
  (from, to) = each((0.75, 0.750005), (0.0, 0.000005))
  frames = [from, to].map(car_row => drawn([at_car(0xffff_0000)], Camera { ..overhead(), car_row }))
  expect largest_jump(frames[0].pixels, frames[1].pixels) <= 2
  for frame in frames {
    expect frame.pins.size == 1 or frame.pixels.all(pixel => pixel == ground)
  }
}

// A point on one of a pin's edges, in pin heights to the right of its tip and below it.
fn any_edge_point(edit rng: random.Rng) -> (F64, F64) {
  (side, way) = (if rng.chance(0.5) { -1.0 } else { 1.0 }, rng.float())
  (sin, cos) = ((way * tau).sin(), (way * tau).cos())
  match rng.below(8) {
    0 | 1 => (0.0, 0.0)                           // The tip.
    2 => (0.0, -1.0)                              // The top.
    3 => (side * 0.36, -0.64)                     // The widest part.
    4 => (side * way * 0.297_647, way * -0.4375)  // The cone.
    5 => (sin * 0.36, cos * 0.36 - 0.64)          // The head.
    6 => (sin * 0.315, cos * 0.315 - 0.64)        // The inside of the rim.
    else => (sin * 0.13, cos * 0.13 - 0.64)       // The dot.
  }
}

test "no pixel jumps as any pin glides in any direction" (seed: u32) {
  set_time_limit(120s)
  var rng = random.new(seed)
  height = min((rng.float() * 15.0).exp2().floor(), 16_384.0)

  // Solid black on black has the sharpest edges, since the rim is white.
  (color, blank) = if rng.chance(0.5) {
    (u32(0xff00_0000), u32(0xff00_0000))
  } else {
    (u32(rng.below(1 << 32)), u32(rng.below(1 << 32)))
  }

  // The screen is tiny, so that the pin often crosses its edges. The map is 65,536 pixels wide.
  var frame = Frame(rng.between(1, 4), rng.between(1, 4))
  (tiles, camera) = (Tiles(1, [0]), Camera { ..overhead(), zoom: 8.0, car_row: 0.5 })
  style = Style { blank, pin_height: height.to_int() else panic("not a height") }

  // Halfway along, this point of the pin is somewhere on the screen.
  (right, down) = any_edge_point(edit rng)
  x = (rng.float() - 0.5) * F64(frame.width) - right * height
  y = (rng.float() - 0.5) * F64(frame.height) - down * height
  direction = rng.float() * tau
  var before = List<u32>()
  for step in -1000..=1000 {
    moved = F64(step) / 1000.0
    (east, south) = (x + moved * direction.cos(), y + moved * direction.sin())
    position = Position.on_map(0.5 + east / 65_536.0, 0.5 + south / 65_536.0)
    frame.draw(tiles, camera, [Pin { position, color }], style)
    expect frame.pins.size == 1 or frame.pixels.all(pixel => pixel == blank)
    if not before.is_empty() { expect largest_jump(before, frame.pixels) <= 2 }
    before = frame.pixels
  }
}

test "no pixel jumps as a sticky pin reaches an edge, and slides along it" (seed: u32) {
  var rng = random.new(seed), frame = Frame(rng.between(1, 12), rng.between(1, 12))
  (tiles, camera) = (Tiles(1, [0]), Camera { ..overhead(), zoom: 8.0, car_row: 0.0 })
  style = Style { blank: 0xff00_0000, pin_height: rng.between(1, 12) }

  // Halfway along, the pin just touches two of the screen's edges.
  x = each(-1.0, 1.0) * (F64(frame.width) / 2.0 - 0.36 * F64(style.pin_height))
  y = F64(each(style.pin_height, frame.height))
  direction = rng.float() * tau
  var before = List<u32>()
  for step in -20..=20 {
    moved = F64(step) / 1000.0
    (east, south) = (x + moved * direction.cos(), y + moved * direction.sin())
    position = Position.on_map(0.5 + east / 65_536.0, 0.5 + south / 65_536.0)
    frame.draw(tiles, camera, [Pin { position, color: style.blank, is_sticky: true }], style)
    if not before.is_empty() { expect largest_jump(before, frame.pixels) <= 2 }
    before = frame.pixels
  }
}
