// Generates the tiles, pins and styles that frames are tested with.

import random
import ../tiltmap { Camera, Frame, Pin, Position, Style, TileId, Tiles, Zoom }
import ./model { Eye }
import ./plain { Atlas }

// The same tiles, held both ways.
pub data Both { tiles: Tiles, atlas: Atlas }

pub fn Both.new(size: Int, zooms: [Zoom]) -> Both {
  Both { tiles: Tiles(size, zooms), atlas: Atlas { size, zooms: copy zooms } }
}

// Most pictures are opaque, or have some other one alpha. In the rest one pixel differs, or all do.
pub fn Both.put(edit self, id: TileId, edit rng: random.Rng) {
  alpha = u32(rng.choice([0xff, 0xff, 0, 0x80]) else 0) << 24
  colors: u32 = if rng.chance(0.15) { 0xffff_ffff } else { 0xff_ffff }
  salt = u32(rng.below(1 << 32))
  var picture = List.filled_by(
    @atlas.size * @atlas.size,
    i => alpha ^ (((u32(i) +% salt) *% 0x9e37_79b1) & colors),
  )

  if rng.chance(0.15) { picture[rng.below(picture.size)] ^= 0x0100_0000 }
  @put_picture(id, picture)
}

pub fn Both.put_picture(edit self, id: TileId, take picture: List<u32>) {
  @tiles.put(id, picture)
  @atlas.pictures[id] = picture
}

pub fn Both.remove(edit self, id: TileId) {
  @tiles.remove(id)
  _ = @atlas.pictures.swap_remove(id)
}

pub fn pins_in_view(camera: Camera, frame: Frame, count: Int, edit rng: random.Rng) -> List<Pin> {
  eye = Eye(camera, frame.width, frame.height)
  var pins = List<Pin>()
  for _ in 0..count {
    (x, y) = (rng.float() * F64(frame.width), rng.float() * F64(frame.height))
    hit = eye.ground(x, y) else continue
    if not (0.0 <= hit.y < 1.0) { continue }
    position = Position.on_map(hit.x, hit.y)
    pins.push(Pin { position, color: u32(rng.below(1 << 32)), is_sticky: rng.chance(0.25) })
  }

  pins
}

pub fn any_style(edit rng: random.Rng) -> Style {
  haze_start = 0.3 + rng.float() * 3.0
  Style {
    sky: u32(rng.below(1 << 32)),
    haze: u32(rng.below(1 << 32)),
    blank: u32(rng.below(1 << 32)),
    haze_start,
    haze_end: haze_start + 0.01 + rng.float().powi(2) * 90.0,
    pin_height: rng.between(1, 40),
  }
}

// No tiles yet, with a few levels that are near the one that suits the camera.
pub fn any_levels(camera: Camera, size_bits: Int, edit rng: random.Rng) -> Both {
  near = camera.zoom.to_int_clamped(0, 24) + 8 - size_bits
  zooms = List.filled_by(rng.between(1, 6), _ => Zoom((near + rng.between(-8, 1)).clamp(0, 24)))
  Both(1 << size_bits, zooms)
}

// Each tile arrives itself, or else a coarser one that can stand in for it.
pub fn Both.put_covers(edit self, wanted: [TileId], edit rng: random.Rng) {
  for id in wanted {
    levels_up = if rng.chance(0.6) { 0 } else { rng.below(id.zoom + 1) }
    @put(id.ancestor(id.zoom - levels_up), edit rng)
  }
}
