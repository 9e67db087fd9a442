// Where sticky pins are shown.

import ../tiltmap { Camera, ShownPin }
import ./fixtures { drawn, green, pin, red, sticky, through, tilted }
import ./pixels { gap, is_opaque, pixel_at }

fn is_near(found: F64, expected: F64) -> Bool { (found - expected).abs() <= 0.01 }

fn stands_at(shown: ShownPin, x: F64, y: F64) -> Bool {
  not shown.is_moved and is_near(shown.x, x) and is_near(shown.y, y)
}

fn is_moved_to(shown: ShownPin, x: F64, y: F64) -> Bool {
  shown.is_moved and is_near(shown.x, x) and is_near(shown.y, y)
}

test "a sticky pin that fits is shown as an ordinary one is, even if it touches an edge" {
  (north, y) = each((30.0, 120.0), (86.0, 64.0), (-50.0, 200.0))
  (frame, expected) = (drawn([sticky(20, north)]), drawn([pin(20, north)]))
  expect stands_at(frame.pins[0], 120.5, y)
  expect frame.pins == expected.pins and frame.pixels == expected.pixels
}

test "a sticky pin stops at the screen's side, however far past it its place is" {
  frame = drawn([sticky(each(90, 500, 1_000_000), 30)])
  expect is_moved_to(frame.pins[0], 177.96, 120.0)
  expect pixel_at(frame, 177, 95) == red
  expect is_moved_to(drawn([sticky(-500, 30)]).pins[0], 23.04, 120.0)
}

test "an ordinary pin slides off the screen's side" {
  expect stands_at(drawn([pin(90, 30)]).pins[0], 190.5, 120.0)
  expect drawn([pin(500, 30)]).pins.is_empty()
}

test "a sticky pin stops at the top, the bottom or a corner" {
  frame = drawn([sticky(10, 1000)])
  expect is_moved_to(frame.pins[0], 110.5, 64.0)
  expect pixel_at(frame, 110, 39) == red
  expect is_moved_to(drawn([sticky(10, -60)]).pins[0], 110.5, 200.0)
  expect is_moved_to(drawn([sticky(-1000, 1000)]).pins[0], 23.04, 64.0)
}

test "a sticky pin's edge goes by the heading" {
  frame = drawn([sticky(0, 500)], Camera { ..tilted(0.0), heading: 90.0 })
  expect is_moved_to(frame.pins[0], 23.04, 150.0)
}

test "a moved pin keeps the height and the depth of its own place" {
  frame = drawn([sticky(2000, 100)], tilted(60.0))
  near = frame.pins[0]
  expect is_moved_to(near, 184.92, 115.11)
  expect is_near(near.height, 44.66) and is_near(near.depth, 1.43)
  expect pixel_at(frame, 184, 99) == red

  far = drawn([sticky(2000, 1000)], tilted(60.0)).pins[0]
  expect is_moved_to(far, 189.48, 56.19)
  expect is_near(far.height, 32.0) and is_near(far.depth, 5.33)
}

test "a nearer pin covers a moved one" {
  frame = drawn([pin(110, 80, green), sticky(2000, 100)], tilted(60.0))
  expect frame.pins.map(shown => shown.index) == [1, 0]
  expect is_moved_to(frame.pins[0], 184.92, 115.11)
  expect stands_at(frame.pins[1], 182.2, 120.29)
  expect pixel_at(frame, 184, 99) == green
}

test "a sticky pin is centered in each direction that has no room for it" {
  pins = [sticky(500, 0)]
  frame = drawn(pins, width: 20, height: 40)
  expect is_moved_to(frame.pins[0], 10.0, 52.0) and frame.pins[0].height == 64.0
  expect pixel_at(frame, 10, 27) == red
  expect is_moved_to(drawn(pins, width: 20).pins[0], 10.0, 150.0)
  expect is_moved_to(drawn(pins, height: 40).pins[0], 177.96, 52.0)
}

test "a sticky pin that's already centered on a narrow screen isn't moved" {
  width = each(1..=47)
  expect stands_at(drawn([sticky(0, 0)], width: width, height: 100).pins[0], F64(width) / 2.0, 75.0)
}

test "a route's line shows through a moved pin, and its lists are as with no pin" {
  route = through([(0, 55), (500, 55)])
  (frame, bare) = (drawn([sticky(500, 30, 0x80ff_0000)], route: route), drawn(route: route))
  expect is_moved_to(frame.pins[0], 177.96, 120.0)
  expect gap(pixel_at(frame, 177, 95), 0xff8d_3973) <= 2 and is_opaque(pixel_at(frame, 177, 95))
  expect frame.fetch == bare.fetch and frame.ahead == bare.ahead
}

// At this tilt, the camera's plane meets the ground 230.9 pixels behind the car.
test "a sticky pin that's been passed waits at the bottom edge, until it's behind the camera" {
  camera = tilted(60.0)
  expect is_moved_to(drawn([sticky(0, each(-100, -230))], camera).pins[0], 100.5, 200.0)

  frame = drawn([sticky(each(0, 500), each(-231, -1000, -1_000_000))], camera)
  expect frame.pins.is_empty() and frame.pixels == drawn([], camera).pixels
}

test "looking straight down, no sticky pin is behind the camera" {
  expect is_moved_to(drawn([sticky(0, -1_000_000)]).pins[0], 100.5, 200.0)
}
