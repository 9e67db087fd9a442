// How a pin's pixels blend with what's under them.

import ../tiltmap { Camera, Frame, Pin, Position, Style, Tiles }

const ground: u32 = 0xff00_00ff

// The car is at (100.5, 150).
fn overhead() -> Camera {
  Camera { position: Position(0.0, 0.0), heading: 0.0, tilt: 0.0 }
}

fn at_car(color: u32) -> Pin { Pin { position: overhead().position, color } }

fn drawn(pins: [Pin], camera: Camera = overhead()) -> Frame {
  tiltmap.render(Tiles(256, [0]), camera, 201, 200, pins, Style { blank: ground })
}

fn pixel_at(frame: Frame, column: Int, row: Int) -> u32 { frame.pixels[row * frame.width + column] }

// The most that two colors differ by in any channel.
fn gap(a: u32, b: u32) -> Int {
  var most = 0
  for k in 0..4 {
    most = max(most, (Int(a.le_bytes()[k]) - Int(b.le_bytes()[k])).abs())
  }

  most
}

fn is_opaque(color: u32) -> Bool { color >> 24 == 0xff }

test "the ground shows through a half-clear pin's body and its dot" {
  frame = drawn([at_car(0x80ff_0000)])
  expect gap(pixel_at(frame, 100, 125), 0xff80_007f) <= 2
  expect gap(pixel_at(frame, 100, 109), 0xff80_80ff) <= 2
  expect frame.pixels.all(is_opaque)
}

test "a clear pin changes no pixel, and is still listed" {
  frame = drawn([at_car(0x00ff_0000)])
  expect frame.pixels.all(pixel => pixel == ground)
  expect frame.pins.map(shown => (shown.x, shown.y)) == [(100.5, 150.0)]
}

test "a solid pin has just its own color, and a white dot" {
  frame = drawn([at_car(0xffff_0000)])
  expect pixel_at(frame, 100, 125) == 0xffff_0000
  expect pixel_at(frame, 100, 109) == 0xffff_ffff
}

test "a farther pin shows through a half-clear one" {
  (near, far) = (at_car(0x80ff_0000), Pin { position: Position(0.00001, 0.0), color: 0xff00_ff00 })
  frame = drawn(each([near, far], [far, near]), Camera { ..overhead(), tilt: 60.0 })
  expect gap(pixel_at(frame, 100, 125), 0xff80_7f00) <= 2
  expect frame.pixels.all(is_opaque)
}
