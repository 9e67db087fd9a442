// Compares whole frames with a model that casts a ray for each pixel, and looks it up by itself.

import random
import ../tiltmap { Camera, Frame, Position, Style, TileId, Zoom }
import ./model { Eye, Vector, any_camera, on_ground }
import ./plain { Atlas }
import ./scenes { any_levels }

// Every texel of every tile has its own color, all but certainly.
fn texel(id: TileId, index: Int) -> u32 {
  u32.wrap(id.zoom * 0x9e37_79b1 + id.x * 0x85eb_ca6b + id.y * 0xc2b2_ae35 + index * 0x27d4_eb2f)
}

// The tile that a point is in, and which of its texels.
fn Atlas.texel_under(self, zoom: Zoom, point: Vector) -> (TileId, Int)? {
  texels_across = 2.pow(zoom) * @size
  x = (try (point.x * F64(texels_across)).floor().to_int()).floor_mod(texels_across)
  y = try (point.y * F64(texels_across)).floor().to_int(0, texels_across - 1)
  (TileId { zoom, x: x / @size, y: y / @size }, y % @size * @size + x % @size)
}

// The finest tile that's held at a point, and its color there.
fn Atlas.color_under(self, zoom: Zoom, point: Vector) -> (TileId, u32)? {
  for level in reverse 0..=zoom {
    (id, index) = try @texel_under(level, point)
    if @pictures.get(id) is some(picture) { return (id, picture[index]) }
  }

  none
}

fn Atlas.zoom_for(self, camera: Camera, depth: F64) -> Zoom {
  ideal = (camera.zoom.exp2() * 256.0 / F64(@size) / depth.pow(1.5)).log2()
  @zooms.min_by(zoom => (F64(zoom) - ideal).abs()) else panic("no levels")
}

// The package rounds each step to 2^-48 of the map, so a pixel that close to the edge of a texel
// may fall on either side. This is 2 millionths of a pixel at zoom 12.
fn corners_around(point: Vector) -> List<Vector> {
  slack = 1.0.ldexp(-39)
  [(-slack, -slack), (-slack, slack), (slack, -slack), (slack, slack)].map(((x, y)) => Vector {
    x: point.x + x,
    y: point.y + y,
    z: 0.0,
  })
}

fn distance(car: Position, id: TileId) -> F64 {
  (from, width) = (on_ground(car), 1.0.ldexp(-id.zoom))
  north = F64(id.y) * width
  distances = [-1.0, 0.0, 1.0].map(lap => {
    west = F64(id.x) * width + lap
    (from.x.clamp(west, west + width) - from.x).hypot(from.y.clamp(north, north + width) - from.y)
  })

  distances.sorted_by(each => each)[0]
}

fn check_frame(frame: Frame, atlas: Atlas, camera: Camera, style: Style) {
  eye = Eye(camera, frame.width, frame.height)
  listed = Set.of(frame.fetch)
  var maybe_wanted = Set<TileId>(), maybe_drawn = Set<TileId>()
  for i, pixel in frame.pixels {
    hit = eye.ground(F64(i % frame.width) + 0.5, F64(i / frame.width) + 0.5)
    point = hit else {
      expect pixel == style.sky
      continue
    }

    if eye.depth(point) >= style.haze_end {
      expect pixel == style.haze
      continue
    }

    zoom = atlas.zoom_for(camera, eye.depth(point))
    var matches = false
    for corner in corners_around(point) {
      wanted = atlas.texel_under(zoom, corner)?.0
      if wanted is some(id) { maybe_wanted.add(id) }
      is_asked_for = wanted.map(id => atlas.pictures.has(id) or listed.has(id)) else true
      if atlas.color_under(zoom, corner) is some((id, color)) {
        maybe_drawn.add(id)
        matches |= is_asked_for and pixel == color and frame.drawn.has(id)
      } else {
        matches |= is_asked_for and pixel == style.blank
      }
    }

    expect matches
  }

  expect maybe_drawn.has_all(frame.drawn)
  expect frame.fetch.all(id => maybe_wanted.has(id) and not atlas.pictures.has(id))
  expect listed.size == frame.fetch.size
  distances = frame.fetch.map(id => distance(camera.position, id))
  for i in 1..distances.size { expect distances[i - 1] <= distances[i] + 1.0.ldexp(-46) }
}

test "frames agree with ray casting, as tiles arrive" (seed: u32) {
  var rng = random.new(seed)
  camera = any_camera(edit rng, rng.float() * 19.0)

  // Tiles are tiny, so the levels are finer than the camera's zoom.
  var both = any_levels(camera, rng.below(4), edit rng)

  // The haze is a wall, so that the ground in front of it keeps its colors.
  haze_end = 0.5 + rng.float().powi(2) * 99.0
  style = Style { sky: 1, haze: 1, blank: 2, haze_start: haze_end - 1e-9, haze_end }
  var frame = Frame(rng.between(1, 32), rng.between(1, 24))
  for _ in 0..3 {
    frame.draw(both.tiles, camera, style: style)
    check_frame(frame, both.atlas, camera, style)
    for wanted in frame.fetch {
      if rng.chance(0.5) { continue }
      id = wanted.ancestor(max(wanted.zoom - rng.below(4), 0))
      both.put_picture(id, List.filled_by(both.atlas.size.pow(2), index => texel(id, index)))
    }
  }
}
