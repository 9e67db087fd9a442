// Which of two pins is on top.

import random
import ../tiltmap { Camera, Frame }
import ./fixtures { drawn, green, pin, red, sticky, tilted }
import ./pixels { pixel_at }

fn order(frame: Frame) -> List<Int> { frame.pins.map(shown => Int(shown.index)) }

test "the pin that's farther ahead is underneath, even from straight above" {
  (pins, camera) = ([pin(0, 0), pin(0, 10, green)], tilted(each(0.0, 0.001)))
  frame = drawn(pins, camera)
  expect order(frame) == [1, 0] and pixel_at(frame, 100, 130) == red
  expect camera.tilt > 0.0 or frame.pins.all(shown => shown.depth == 1.0 and shown.height == 64.0)
  expect pixel_at(drawn(pins.reversed(), camera), 100, 130) == red

  turned = drawn(pins, Camera { ..camera, heading: 180.0 })
  expect order(turned) == [0, 1] and pixel_at(turned, 100, 130) == green
}

test "of two pins that are level, the first given is underneath" {
  frame = drawn([pin(0, 0), pin(10, 0, green)], tilted(each(0.0, 0.001)))
  expect order(frame) == [0, 1] and pixel_at(frame, 100, 125) == green
}

test "moved pins are stacked by their own places" {
  frame = drawn([sticky(0, 500), sticky(0, 1000, green)], tilted(0.0))
  expect frame.pins.all(shown => shown.is_moved and (shown.x, shown.y) == (100.5, 64.0))
  expect order(frame) == [1, 0] and pixel_at(frame, 100, 39) == red
}

// East and north, for each 45 degrees of heading.
const compass = [(0, 1), (1, 1), (1, 0), (1, -1), (0, -1), (-1, -1), (-1, 0), (-1, 1)]

test "any pins are stacked by how far ahead they are, and then as given, at any tilt" (seed: u32) {
  var rng = random.new(seed)

  // On a grid, many are level at a point of the compass. Whole numbers say exactly which.
  (spacing, point) = (1 + rng.below(1 << rng.below(18)), rng.between(-8, 16))
  places = List.filled_by(24, _ => (spacing * rng.between(-3, 3), spacing * rng.between(-3, 3)))
  pins = places.map(((east, north)) => sticky(F64(east), F64(north)))
  (x, y) = compass[point.floor_mod(8)]
  turn = if rng.chance(0.5) { 0.0 } else { rng.float() }
  aheads = places.map(
    ((east, north)) => F64(east * x + north * y) * turn.cos()
      + F64(east * y - north * x) * turn.sin()
  )

  expected = List.filled_by(pins.size, index => index).sorted_by(index => (-aheads[index], index))
  (heading, zoom) = (45.0 * F64(point) + turn.to_degrees(), 24.0 * rng.float())
  for tilt in [0.0, 1e-300, 1e-12, 0.001, 85.0 * rng.float()] {
    found = order(drawn(pins, Camera { ..tilted(tilt), heading, zoom }, width: 1, height: 9))
    expect found == expected.filter(index => tilt == 0.0 or found.has(index))
  }
}
