// Draws into one Frame again and again, as tiles come and go, and compares it with the plain
// version.

import random
import ../tiltmap { Camera, Frame, Pin, Position, Style }
import ../src/band { Scene, pixels_in_band }
import ../src/camera { Projection }
import ./fixtures { no_tiles }
import ./model { any_camera }
import ./plain
import ./scenes { Both, any_levels, any_style, pins_in_view }

fn Both.compare(self, edit frame: Frame, camera: Camera, pins: [Pin], style: Style) {
  frame.draw(@tiles, camera, pins, style)
  expected = plain.draw(@atlas, camera, frame.width, frame.height, pins, style)
  expect frame.fetch == expected.fetch
  expect frame.drawn.keys() == expected.drawn
  expect frame.pins == expected.pins
  expect frame.pixels.common_prefix(expected.pixels).size == expected.pixels.size
}

test "any frames are exactly the plain version's" (seed: u32) {
  set_time_limit(120s)
  var rng = random.new(seed)
  var camera = any_camera(edit rng, rng.float() * 24.0), style = any_style(edit rng)
  var both = any_levels(camera, rng.below(7), edit rng)
  var frame = Frame(rng.between(1, 70), rng.between(1, 50))
  for _ in 0..4 {
    both.compare(edit frame, camera, pins_in_view(camera, frame, rng.below(4), edit rng), style)
    for id in both.tiles.ids() {
      if rng.chance(0.2) { both.remove(id) } else if rng.chance(0.1) { both.put(id, edit rng) }
    }

    both.put_covers(frame.fetch.first_items(12), edit rng)
    match rng.below(4) {
      0 => style = any_style(edit rng)
      1 => camera = Camera { ..any_camera(edit rng, camera.zoom), position: camera.position }
      else => camera.heading += rng.normal()
    }
  }
}

test "a frame of several bands is exactly the plain version's" (seed: u32) {
  set_time_limit(120s)
  var rng = random.new(seed)
  (camera, style) = (any_camera(edit rng, rng.float() * 24.0), any_style(edit rng))
  width = (2 << rng.below(10)) + rng.below(16)
  scene = Scene {
    tiles: no_tiles(),
    view: Projection(camera, width, 1),
    style,
    pins: [],
    shown: [],
  }

  var frame = Frame(width, scene.rows_for(pixels_in_band) + rng.between(1, 20))
  var both = any_levels(camera, rng.between(3, 6), edit rng)
  frame.draw(both.tiles, camera, style: style)
  both.put_covers(frame.fetch.first_items(12), edit rng)
  both.compare(edit frame, camera, pins_in_view(camera, frame, 6, edit rng), style)
}

test "a tall pin is painted across the bands that the screen is drawn in" {
  camera = Camera { position: Position(0.0, 0.0), heading: 0.0, car_row: each(0.4, 0.81) }
  var frame = Frame(1030, 80)
  Both(1, [0])
    .compare(edit frame, camera, [Pin { position: camera.position }], Style { pin_height: 48 })
}

test "a phone's frames are exactly the plain version's" {
  set_time_limit(120s)
  var rng = random.new(1)
  var both = Both(256, [10, 11, 12, 13, 14, 15, 16, 17, 18]), frame = Frame(360, 800)
  var camera = Camera { position: Position(51.5074, -0.1278), heading: 37.0, zoom: 16.4 }
  frame.draw(both.tiles, camera)
  for id in frame.fetch {
    if rng.chance(0.8) { both.put(id, edit rng) }
  }

  both.put(camera.position.tile(9), edit rng)
  for _ in 0..2 {
    both.compare(edit frame, camera, pins_in_view(camera, frame, 30, edit rng), Style {})
    camera.heading += 4.0
  }
}
