// Which of two pins is on top.

import ../tiltmap { Camera, Frame, Pin }
import ./pin_paint { pixel_at }
import ./routes { from_car, no_tiles, tilted }

const red: u32 = 0xffff_0000
const green: u32 = 0xff00_ff00

fn pin(east: Int, north: Int, color: u32 = red, is_sticky: Bool = false) -> Pin {
  Pin { position: from_car(east, north), color, is_sticky }
}

fn drawn(pins: [Pin], camera: Camera) -> Frame {
  tiltmap.render(no_tiles(), camera, 201, 200, pins)
}

fn order(frame: Frame) -> List<Int> { frame.pins.map(shown => Int(shown.index)) }

test "the pin that's farther ahead is underneath, even from straight above" {
  (pins, camera) = ([pin(0, 0), pin(0, 10, green)], tilted(each(0.0, 0.001)))
  frame = drawn(pins, camera)
  expect order(frame) == [1, 0] and pixel_at(frame, 100, 130) == red
  expect camera.tilt > 0.0 or frame.pins.all(shown => shown.depth == 1.0 and shown.height == 64.0)
  expect pixel_at(drawn(pins.reversed(), camera), 100, 130) == red

  turned = drawn(pins, Camera { ..camera, heading: 180.0 })
  expect order(turned) == [0, 1] and pixel_at(turned, 100, 130) == green
}

test "of two pins that are level, the first given is underneath" {
  frame = drawn([pin(0, 0), pin(10, 0, green)], tilted(each(0.0, 0.001)))
  expect order(frame) == [0, 1] and pixel_at(frame, 100, 125) == green
}

test "moved pins are stacked by their own places" {
  frame = drawn([pin(0, 500, red, true), pin(0, 1000, green, true)], tilted(0.0))
  expect frame.pins.all(shown => shown.is_moved and (shown.x, shown.y) == (100.5, 64.0))
  expect order(frame) == [1, 0] and pixel_at(frame, 100, 39) == red
}
