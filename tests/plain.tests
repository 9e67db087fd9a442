// The plain version of a frame, which the fast one has to match exactly. It looks up each pixel by
// itself, in pictures that are kept as they were given, and shares only the camera's geometry and
// the pins' places.

import ../src/camera { Camera, Projection }
import ../src/grid { Position, TileId, Zoom, eastward, world_size }
import ../src/pins { Pin, ShownPin, place_pins }
import ../src/style { Style }

pub data Atlas { size: Int, zooms: List<Zoom>, pictures: Map<TileId, List<u32>> = Map() }

pub data Picture {
  pixels: List<u32>,
  fetch: List<TileId>,
  drawn: List<TileId>,
  pins: List<ShownPin>,
}

pub fn mix(base: u32, other: u32, share: Int) -> u32 {
  var mixed: u32 = 0
  for channel in 0..4 {
    (from, to) = (Int(base.le_bytes()[channel]), Int(other.le_bytes()[channel]))
    mixed |= u32((from * (256 - share) + to * share) / 256) << (8 * channel)
  }

  mixed
}

fn share(fraction: F64) -> Int { (fraction * 256.0 + 0.5).to_int_clamped(0, 256) }

fn leveled(nearness: F64) -> F64 { min(nearness, 1.0) + max(1.0 - 1.0 / nearness, 0.0) }

pub fn haze_share(style: Style, nearness: F64) -> Int {
  (clear, hidden) = (1.0 / style.haze_start, 1.0 / style.haze_end)
  if nearness <= hidden { return 256 }
  if nearness >= clear { return 0 }
  way = 1.0 - (leveled(nearness) - leveled(hidden)) / (leveled(clear) - leveled(hidden))
  share(way * way * (3.0 - 2.0 * way))
}

fn backdrop(style: Style, nearness: F64) -> u32 {
  if nearness >= 0.0 {
    style.haze
  } else {
    mix(style.sky, style.haze, share((4.0 * nearness).exp()))
  }
}

// The tile that a place is in, and which of its texels.
fn Atlas.locate(self, zoom: Zoom, x: Int, y: Int) -> (TileId, Int) {
  texel_width = world_size / 2.pow(zoom) / @size
  (column, row) = (x.floor_mod(world_size) / texel_width, y / texel_width)
  (TileId { zoom, x: column / @size, y: row / @size }, row % @size * @size + column % @size)
}

fn Atlas.look_up(self, zoom: Zoom, x: Int, y: Int, edit drawn: Set<TileId>) -> u32? {
  for level in reverse 0..=zoom {
    (id, index) = @locate(level, x, y)
    picture = @pictures.get(id) else continue
    drawn.add(id)
    return picture[index]
  }

  none
}

fn squared_distance(car: Position, id: TileId) -> i128 {
  width = world_size / 2.pow(id.zoom)
  (west, north) = (id.x * width, id.y * width)
  across = if west <= car.x < west + width {
    0
  } else {
    min(eastward(car.x, west).abs(), eastward(car.x, west + width - 1).abs())
  }

  down = car.y.clamp(north, north + width - 1) - car.y
  i128(across) * across + i128(down) * down
}

pub fn draw(
  atlas: Atlas,
  camera: Camera,
  width: Int,
  height: Int,
  pins: [Pin],
  style: Style,
) -> Picture {
  view = Projection(camera, width, height)
  var pixels = List<u32>(), wanted = Set<TileId>(), drawn = Set<TileId>()
  for row in 0..height {
    haze = haze_share(style, view.nearness(row))
    if haze == 256 {
      pixels.grow_by(width, backdrop(style, view.nearness(row)))
      continue
    }

    ideal = view.map_bits(row) - F64(atlas.size.trailing_zeros())
    zoom = atlas.zooms.min_by(zoom => ((F64(zoom) - ideal).abs(), zoom)) else panic("no levels")
    line = view.line(row)
    for column in 0..width {
      (x, y) = (line.x + column * line.step_x, line.y + column * line.step_y)
      var color = style.blank
      if 0 <= y < world_size {
        wanted.add(atlas.locate(zoom, x, y).0)
        color = atlas.look_up(zoom, x, y, edit drawn) else style.blank
      }

      pixels.push(mix(color, style.haze, haze))
    }
  }

  shown = place_pins(pins, view, style.pin_height)
  for pin in shown {
    paint(pin, pins[pin.index].color, width, height, edit pixels)
  }

  missing = wanted.keys().filter(id => not atlas.pictures.has(id))
  fetch = missing.sorted_by(id => (squared_distance(camera.position, id), id.zoom))
  Picture { pixels, fetch, drawn: drawn.keys(), pins: shown }
}

// It tries every pixel near the pin, so that only the shape says which are painted.
fn paint(pin: ShownPin, color: u32, width: Int, height: Int, edit pixels: [u32]) {
  // Distances are measured from this column, to round as the fast version's do.
  left = (pin.x - pin.height * 0.36).floor().to_int_clamped(0, width)
  reach = pin.height + 3.0
  for row in (pin.y - reach).to_int_clamped(0, height)..(pin.y + reach).to_int_clamped(0, height) {
    for column in (pin.x - reach).to_int_clamped(0, width)..(pin.x + reach).to_int_clamped(
      0,
      width,
    ) {
      x = (F32(F64(left) + 0.5 - pin.x) + F32(column - left)).abs()
      up = F32(pin.y - (F64(row) + 0.5))
      edit pixel = pixels[row * width + column]
      pixel = pin_over(pixel, color, F32(pin.height), x, up)
    }
  }
}

const cone_sin = 0.36 / (1.0 - 0.36)
const cone_cos = (1.0 - cone_sin * cone_sin).sqrt()

fn pin_over(under: u32, color: u32, height: F32, x: F32, up: F32) -> u32 {
  above_center = up - height * F32(1.0 - 0.36)
  from_center = (x * x + above_center * above_center).sqrt()
  inside = if x * F32(cone_sin) + above_center * F32(cone_cos) > 0.0 {
    height * 0.36 - from_center
  } else {
    up * F32(cone_sin) - x * F32(cone_cos)
  }

  colored = min(coverage(inside - height * 0.045), coverage(from_center - height * 0.13))
  covered = share(F64(coverage(inside)) / 256.0 * F64(color >> 24) / 255.0)
  mix(under, mix(0xffff_ffff, color | 0xff00_0000, colored), covered)
}

fn coverage(inside: F32) -> Int { (inside * 256.0 + 128.0).to_int_clamped(0, 256) }
