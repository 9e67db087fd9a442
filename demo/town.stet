// Stands in for a tile server, by painting an endless town of streets, parks and rivers.

import tiltmap { Position, TileId }

pub const tile_size = 256

// The town is measured in pixels of zoom 17, east and south from the middle of the map.
const map_width = 256.0 * 131_072.0
const block = 120.0

pub fn place(east: F64, south: F64) -> Position {
  Position.on_map(0.5 + east / map_width, 0.5 + south / map_width)
}

pub fn tile(id: TileId) -> List<u32> {
  pixel = map_width / F64(tile_size << id.zoom)
  List.filled_by(tile_size * tile_size, i => {
    east = (F64(id.x * tile_size + i % tile_size) + 0.5) * pixel - map_width / 2.0
    south = (F64(id.y * tile_size + i / tile_size) + 0.5) * pixel - map_width / 2.0
    color_at(east, south, pixel)
  })
}

fn color_at(east: F64, south: F64, pixel: F64) -> u32 {
  to_street = min(to_multiple(east, block), to_multiple(south, block))
  to_avenue = min(to_multiple(east, 5.0 * block), to_multiple(south, 5.0 * block))
  to_river = to_multiple(south + 930.0 + 170.0 * (east / 410.0).sin() + east * 0.3, 5200.0)
  to_alley = min(to_multiple(east, block / 2.0), to_multiple(south, block / 2.0))

  var color: u32 = 0xffb4_dca0
  if not is_park(east, south) {
    color = stripe(0xffd3_ccc2, 0xffec_e8df, min(to_alley + 10.0, to_street), 15.0, pixel)
  }

  color = stripe(color, 0xffb9_b4aa, to_street, 8.5, pixel)
  color = stripe(color, 0xffff_ffff, to_street, 7.0, pixel)
  color = stripe(color, 0xffb4_dca0, to_river, 125.0, pixel)
  color = stripe(color, 0xff86_bdea, to_river, 95.0, pixel)
  color = stripe(color, 0xffd9_9f3c, to_avenue, 15.0, pixel)
  stripe(color, 0xffff_d873, to_avenue, 13.0, pixel)
}

fn to_multiple(n: F64, spacing: F64) -> F64 { (n - (n / spacing).round() * spacing).abs() }

fn is_park(east: F64, south: F64) -> Bool {
  (((east / block).floor() * 12.9898 + (south / block).floor() * 78.233).sin() * 437.585).floor_mod(
    1.0
  ) < 0.13
}

// Paints a stripe that reaches `reach` each way from its middle, as much as it covers the pixel.
fn stripe(under: u32, over: u32, from_middle: F64, reach: F64, pixel: F64) -> u32 {
  overlap = min(from_middle + pixel / 2.0, reach) - max(from_middle - pixel / 2.0, -reach)
  if overlap <= 0.0 { return under }
  var mixed: u32 = 0
  for byte in 0..4 {
    (from, to) = (F64(under.le_bytes()[byte]), F64(over.le_bytes()[byte]))
    mixed |= u32((from + (to - from) * overlap / pixel).round().to_int_clamped(0, 255))
      << (8 * byte)
  }

  mixed
}
