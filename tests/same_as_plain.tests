// Draws into one Frame again and again, as tiles come and go, and compares it with the plain
// version.

import random
import ../tiltmap { Camera, Frame, Pin, Position, Style, TileId, Tiles, Zoom }
import ./model { Eye, any_camera }
import ./plain { Atlas }

// The same tiles, held both ways.
data Both { tiles: Tiles, atlas: Atlas }

fn Both.new(size: Int, zooms: [Zoom]) -> Both {
  Both { tiles: Tiles(size, zooms), atlas: Atlas { size, zooms: copy zooms } }
}

// Most pictures are opaque, or have some other one alpha. In the rest one pixel differs, or all do.
fn Both.put(edit self, id: TileId, edit rng: random.Rng) {
  alpha = u32(rng.choice([0xff, 0xff, 0, 0x80]) else 0) << 24
  colors: u32 = if rng.chance(0.15) { 0xffff_ffff } else { 0xff_ffff }
  salt = u32(rng.below(1 << 32))
  var picture = List.filled_by(
    @atlas.size * @atlas.size,
    i => alpha ^ (((u32(i) +% salt) *% 0x9e37_79b1) & colors),
  )

  if rng.chance(0.15) { picture[rng.below(picture.size)] ^= 0x0100_0000 }
  @tiles.put(id, picture)
  @atlas.pictures[id] = picture
}

fn Both.remove(edit self, id: TileId) {
  @tiles.remove(id)
  _ = @atlas.pictures.swap_remove(id)
}

fn Both.compare(self, edit frame: Frame, camera: Camera, pins: [Pin], style: Style) {
  frame.draw(@tiles, camera, pins, style)
  expected = plain.draw(@atlas, camera, frame.width, frame.height, pins, style)
  expect frame.fetch == expected.fetch
  expect frame.drawn.keys() == expected.drawn
  expect frame.pins == expected.pins
  expect frame.pixels.common_prefix(expected.pixels).size == expected.pixels.size
}

fn pins_in_view(camera: Camera, frame: Frame, count: Int, edit rng: random.Rng) -> List<Pin> {
  eye = Eye(camera, frame.width, frame.height)
  var pins = List<Pin>()
  for _ in 0..count {
    (x, y) = (rng.float() * F64(frame.width), rng.float() * F64(frame.height))
    hit = eye.ground(x, y) else continue
    if not (0.0 <= hit.y < 1.0) { continue }
    pins.push(Pin { position: Position.on_map(hit.x, hit.y), color: u32(rng.below(1 << 32)) })
  }

  pins
}

fn any_style(edit rng: random.Rng) -> Style {
  haze_start = 0.3 + rng.float() * 3.0
  Style {
    sky: u32(rng.below(1 << 32)),
    haze: u32(rng.below(1 << 32)),
    blank: u32(rng.below(1 << 32)),
    haze_start,
    haze_end: haze_start + 0.01 + rng.float().powi(2) * 90.0,
    pin_height: rng.between(1, 40),
  }
}

test "any frames are exactly the plain version's" (seed: u32) {
  set_time_limit(120s)
  var rng = random.new(seed)
  var camera = any_camera(edit rng, rng.float() * 24.0), style = any_style(edit rng)
  size_bits = rng.below(7)
  near = camera.zoom.to_int_clamped(0, 24) + 8 - size_bits
  zooms = List.filled_by(rng.between(1, 6), _ => Zoom((near + rng.between(-8, 1)).clamp(0, 24)))
  var both = Both(1 << size_bits, zooms), frame = Frame(rng.between(1, 70), rng.between(1, 50))
  for _ in 0..4 {
    both.compare(edit frame, camera, pins_in_view(camera, frame, rng.below(4), edit rng), style)
    for id in both.tiles.ids() {
      if rng.chance(0.2) { both.remove(id) } else if rng.chance(0.1) { both.put(id, edit rng) }
    }

    for wanted in frame.fetch.first_items(12) {
      levels_up = if rng.chance(0.6) { 0 } else { rng.below(wanted.zoom + 1) }
      both.put(wanted.ancestor(wanted.zoom - levels_up), edit rng)
    }

    match rng.below(4) {
      0 => style = any_style(edit rng)
      1 => camera = Camera { ..any_camera(edit rng, camera.zoom), position: camera.position }
      else => camera.heading += rng.normal()
    }
  }
}

test "a tall pin is painted across the bands that the screen is drawn in" {
  camera = Camera { position: Position(0.0, 0.0), heading: 0.0, car_row: each(0.4, 0.81) }
  var frame = Frame(1030, 80)
  Both(1, [0])
    .compare(edit frame, camera, [Pin { position: camera.position }], Style { pin_height: 48 })
}

test "a phone's frames are exactly the plain version's" {
  set_time_limit(120s)
  var rng = random.new(1)
  var both = Both(256, [10, 11, 12, 13, 14, 15, 16, 17, 18]), frame = Frame(360, 800)
  var camera = Camera { position: Position(51.5074, -0.1278), heading: 37.0, zoom: 16.4 }
  frame.draw(both.tiles, camera)
  for id in frame.fetch {
    if rng.chance(0.8) { both.put(id, edit rng) }
  }

  both.put(camera.position.tile(9), edit rng)
  for _ in 0..2 {
    both.compare(edit frame, camera, pins_in_view(camera, frame, 30, edit rng), Style {})
    camera.heading += 4.0
  }
}
