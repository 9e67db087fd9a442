// Puts, replaces and removes tiles that are too large for the unoptimized tests, and checks each of
// their pixels by drawing it. Only a few of these fit in a slab, or one. It needs 450 MB.

import tiltmap { Camera, Position, TileId, Tiles }

data WrongPixels { size: Int, id: TileId }

// In an odd version the alpha varies, so that its texels take 4 bytes.
fn picture(size: Int, version: u32) -> List<u32> {
  alpha: u32 = if version % 2 == 0 { 0xff00_0000 } else { 0 }
  List.filled_by(size * size, i => ((u32(i) +% version) *% 0x9e37_79b1) | alpha)
}

// Looks straight down at the tile, with one texel to a pixel.
fn check(tiles: Tiles, id: TileId, version: u32) {
  size = tiles.tile_size()
  camera = Camera {
    position: Position.on_map((F64(id.x) + 0.5) / 8.0, (F64(id.y) + 0.5) / 8.0),
    heading: 0.0,
    zoom: F64(id.zoom + size.trailing_zeros() - 8),
    tilt: 0.0,
    car_row: 0.5,
  }

  frame = tiltmap.render(tiles, camera, size, size)
  if frame.pixels != picture(size, version) { fail WrongPixels { size, id } }
}

fn tile(x: Int) -> TileId { TileId { zoom: 3, x, y: 2 } }

fn main() {
  for size in [512, 1024, 2048, 4096] {
    var tiles = Tiles(size, [3])
    for x in 0..5 { tiles.put(tile(x), picture(size, u32(2 * x))) }
    tiles.put(tile(1), picture(size, 11))
    tiles.put(tile(3), picture(size, 12))
    for x, version in [u32(0), 11, 4, 12, 8] { check(tiles, tile(x), version) }

    // This leaves so few that they're moved to a new store.
    for x in [0, 2, 3, 4] { tiles.remove(tile(x)) }
    check(tiles, tile(1), 11)
  }
}
