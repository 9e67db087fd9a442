import random
import ../tiltmap { Camera, Frame, Pin, Position, Style }
import ./fixtures { black, blue, drawn, pin, tilted }
import ./model { Eye, any_camera, on_ground }

const dark = Style { sky: black, haze: black, blank: black, pin_height: 20 }

// A frame that's small enough to sketch. The car is at (40, 45), and at tilt 60 the camera's plane
// meets the ground 69.3 pixels behind it.
fn on_black(pins: [Pin], camera: Camera = tilted(60.0)) -> Frame {
  drawn(pins, camera, dark, 80, 60)
}

fn sketch(frame: Frame, left: Int, right: Int, top: Int, bottom: Int) -> Text {
  var text = ""
  for y in top..bottom {
    for pixel in frame.pixels[y * frame.width + left..y * frame.width + right] {
      [_, green, red_part, _] = pixel.le_bytes()
      text.add(if red_part < 128 { "." } else if green < 128 { "#" } else { "o" })
    }

    text.add("\n")
  }

  text.trim_end()
}

test "a pin stands upright on its tip, whatever the heading and the tilt" {
  camera = Camera { ..tilted(each(0.0, 60.0)), heading: each(0.0, 77.0, 180.0) }
  expect sketch(on_black([pin(0.0, 0.0)], camera), 32, 48, 24, 46) == """
    ................
    .....oooooo.....
    ....o######o....
    ...o########o...
    ..o##########o..
    .o############o.
    .o####oooo####o.
    .o###oooooo###o.
    .o###oooooo###o.
    .o####oooo####o.
    .o#####oo#####o.
    ..o##########o..
    ..o##########o..
    ...o########o...
    ....o######o....
    ....o######o....
    .....o####o.....
    ......o##o......
    ......o##o......
    .......oo.......
    ................
    ................
    """
}

test "a pin behind the camera isn't mirrored into the sky" {
  frame = on_black([pin(0.0, each(-69.3, -70.0, -100.0, -500.0, -30_000.0))])
  expect frame.pins.is_empty() and frame.pixels.all(pixel => pixel == black)
}

test "a pin just behind the car is still in front of the camera" {
  expect on_black([pin(0.0, -10.0)]).pins.size == 1
}

test "a pin that's almost under the lens doesn't swell to fill the screen" {
  expect on_black([pin(0.0, each(-60.0, -69.282))]).pixels.all(pixel => pixel == black)
}

test "nearer pins are larger, and cover farther ones" {
  frame = on_black([pin(0.0, 0.0, blue), pin(0.0, 30_000.0), pin(0.0, 4.0)])
  expect frame.pins.map(shown => (shown.index, shown.height.round()))
    == [(1, 10.0), (2, 19.0), (0, 20.0)]

  expect frame.pixels[38 * 80 + 40] == blue
}

test "a pin is cut off at the screen's edges, and doesn't wrap to the other side" {
  flat = tilted(0.0)
  whole = on_black([pin(0.0, 0.0)], flat)
  (right, down) = (each(-43, 0, 43), each(-38, 0, 25))
  moved = on_black([pin(F64(right), F64(-down))], flat)
  expect moved.pins.size == 1
  for i, pixel in moved.pixels {
    (x, y) = (i % 80 - right, i / 80 - down)
    expect pixel == if 0 <= x < 80 and 0 <= y < 60 { whole.pixels[y * 80 + x] } else { black }
  }
}

test "a pin just across the date line is seen" {
  camera = Camera { position: Position(0.0, 179.99), heading: 90.0, zoom: 8.0 }
  expect on_black([Pin { position: Position(0.0, -179.99) }], camera).pins.size == 1
}

test "a pin's height has to make sense" {
  expect drawn(style: Style { pin_height: each(-1, 0, 16_385) }) fails :bad_pin_height
}

test "pins are where ray casting puts them, and those behind change nothing" (seed: u32) {
  var rng = random.new(seed)
  camera = any_camera(edit rng, 6.0 + rng.float() * 10.0)
  eye = Eye(camera, 80, 60)

  // A pin on the ground under any pixel is shown at that pixel.
  (x, y) = (0.5 + rng.float() * 79.0, 0.5 + rng.float() * 59.0)
  var in_front = List<Pin>()
  if eye.ground(x, y) is some(hit) and eye.depth(hit) < 20.0 and 0.0 <= hit.y < 1.0 {
    in_front.push(Pin { position: Position.on_map(hit.x, hit.y) })
    shown = on_black(in_front, camera).pins[0]
    expect (shown.x - x).hypot(shown.y - y) < 0.001
  }

  var behind = List<Pin>()
  car = on_ground(camera.position)
  for _ in 0..100 {
    reach = eye.distance * rng.float() * 20.0
    place = model.Vector {
      x: car.x + rng.normal() * reach,
      y: car.y + rng.normal() * reach,
      z: 0.0,
    }

    if eye.depth(place) < 0.0 and 0.0 <= place.y < 1.0 and (place.x - car.x).abs() < 0.5 {
      behind.push(Pin { position: Position.on_map(place.x, place.y) })
    }
  }

  (without, with_them) = (on_black(in_front, camera), on_black(in_front + behind, camera))
  expect with_them.pixels == without.pixels and with_them.pins == without.pins
}
