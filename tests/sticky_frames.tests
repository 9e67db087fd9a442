// Compares sticky pins with a model that casts rays, and with the same pins when they're ordinary.

import random
import ../tiltmap { Camera, Frame, Pin, Position, Route }
import ./model { Eye, any_camera, on_ground }
import ./scenes { any_levels, any_style }

// They're from a pixel to a whole world away from the car, in any direction.
fn pins_around(camera: Camera, count: Int, edit rng: random.Rng) -> List<Pin> {
  car = on_ground(camera.position)
  List.filled_by(count, _ => {
    bits = rng.float() * if rng.chance(0.6) { 6.0 } else { camera.zoom + 8.0 }
    reach = (bits - camera.zoom - 8.0).exp2()
    (east, south) = (car.x + rng.normal() * reach, car.y + rng.normal() * reach)
    Pin { position: Position.on_map(east, south.floor_mod(1.0)), color: u32(rng.below(1 << 32)) }
  })
}

// How far a pin has to go in one direction, if it reaches from `start` to `end`.
fn push_needed(start: F64, end: F64, screen: Int) -> F64 {
  if end - start > F64(screen) { return F64(screen) / 2.0 - (start + end) / 2.0 }
  if start < 0.0 { return -start }
  if end > F64(screen) { return F64(screen) - end }
  0.0
}

test "any sticky pin in front of the camera is moved just enough to fit" (seed: u32) {
  var rng = random.new(seed)
  (camera, style) = (any_camera(edit rng, rng.float() * 24.0), any_style(edit rng))
  (width, height) = (rng.between(1, 70), rng.between(1, 50))
  pins = pins_around(camera, 30, edit rng).map(pin => Pin { ..pin, is_sticky: true })
  frame = tiltmap.render(any_levels(camera, 4, edit rng).tiles, camera, width, height, pins, style)
  expect frame.pins.map(shown => -shown.depth).is_sorted()

  (eye, car) = (Eye(camera, width, height), on_ground(camera.position))
  for index, pin in pins {
    var place = on_ground(pin.position)
    place.x = car.x + (place.x - car.x + 0.5).floor_mod(1.0) - 0.5
    (depth, listed) = (eye.depth(place), frame.pins.filter(shown => shown.index == index))
    expect listed.size == if depth > 0.0 { 1 } else { 0 }
    shown = listed.first() else continue

    (x, y) = eye.on_screen(place)
    tall = F64(style.pin_height) / depth.clamp(1.0, 2.0)
    across = push_needed(x - 0.36 * tall, x + 0.36 * tall, width)
    down = push_needed(y - tall, y, height)
    expect (shown.x - (x + across)).hypot(shown.y - (y + down)) < 0.01
    expect (shown.height - tall).abs() < 0.01 and (shown.depth - depth).abs() < 0.01
  }
}

test "making a pin sticky changes nothing else, and nothing at all if it fits" (seed: u32) {
  set_time_limit(120s)
  var rng = random.new(seed)
  (camera, style) = (any_camera(edit rng, rng.float() * 24.0), any_style(edit rng))
  var both = any_levels(camera, rng.below(5), edit rng), pins = pins_around(camera, 6, edit rng)
  route = Route([camera.position, pins[0].position])
  var frame = Frame(rng.between(1, 70), rng.between(1, 50))
  frame.draw_with_route(both.tiles, camera, route, 0.0, pins, style, 1.0)
  both.put_covers(frame.fetch.first_items(4) + frame.ahead.first_items(4), edit rng)
  frame.draw_with_route(both.tiles, camera, route, 0.0, pins, style, 1.0)

  for index in 0..pins.size {
    before = frame
    pins[index].is_sticky = true
    frame.draw_with_route(both.tiles, camera, route, 0.0, pins, style, 1.0)
    expect frame.fetch == before.fetch and frame.ahead == before.ahead
    expect frame.drawn == before.drawn and frame.keep == before.keep
    expect frame.pins.filter(shown => shown.index != index)
      == before.pins.filter(shown => shown.index != index)

    was = before.pins.first_where(shown => shown.index == index)
    if frame.pins.first_where(shown => shown.index == index) is some(now) {
      expect now.is_moved == not (was is some(own) and own.x == now.x and own.y == now.y)
    }

    own = was else continue
    expect not own.is_moved
    room = min(own.x, F64(frame.width) - own.x)
    if room >= 0.36 * own.height and own.height <= own.y <= F64(frame.height) {
      expect frame.pins == before.pins and frame.pixels == before.pixels
    }
  }
}
